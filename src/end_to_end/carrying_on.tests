// Campaigns that carry on from a ledger, after an edit, a stop, a kill or a power cut.
import server/scenarios { CommandResult, main_host, write_file }
import ../campaign { Sample }
import ../made_up { DrawnCampaign, HalfMinutes }
import ../main { expect_refusal, run_today, start_today, with_tool, write_campaign }
import ./judge { expect_true_days }
import ./samples { gel, melt, new_test, one_rheometer, paste }

test "an empty file starts a ledger, and every sample has a row for what's left" with scenarios {
  with_tool(() => {
    write_file("lab.ledger", "")
    write_campaign(one_rheometer([
      Sample { ..paste, aliquots: 3, tests: paste.tests[..1] },
      Sample { ..gel, tests: [] },
    ]))
    result = run_today()
    expect result.exit_code == 0
    expect result.stdout == """
      Results
      sample  test  viscosity (Pa·s)            aliquot  fixture   rheometer
      paste   low   300 at 1 mm, 300 at 0.5 mm  2        serrated  north

      Wall slip and repeats
      sample  test  viscosity (Pa·s)            difference  aliquot  fixture  rheometer  repeat
      paste   low   200 at 1 mm, 150 at 0.5 mm  25% > 5%    1        plate    north      aliquot 2 with serrated

      Samples that ran out: none

      Aliquots left
      sample  left  cut short
      paste   1     0
      gel     4     0

      Tests with a result: 1 of 1

      """
    expect run_today() == CommandResult { stdout: result.stdout }
  })
}

test "a campaign goes on over three days, as its file is edited" with scenarios {
  with_tool(() => {
    write_campaign(one_rheometer([paste, gel, melt]))
    first = run_today()
    expect first.exit_code == 1
    expect first.stdout == """
      Results
      sample  test  viscosity (Pa·s)                                   aliquot  fixture  rheometer
      paste   low   none (out of aliquots)
      paste   mid   none (out of aliquots)
      paste   high  none (out of aliquots)
      gel     flow  none (slipped again when repeated)
      melt    slow  1200 at 1 mm, 1200 at 0.5 mm                       1        plate    north
      melt    fast  none (slipped, and no roughened fixture suits it)

      Wall slip and repeats
      sample  test  viscosity (Pa·s)            difference   aliquot  fixture   rheometer  repeat
      paste   low   200 at 1 mm, 150 at 0.5 mm  25% > 5%     1        plate     north      none (out of aliquots)
      paste   mid   200 at 1 mm, 150 at 0.5 mm  25% > 5%     2        plate     north      none (out of aliquots)
      gel     flow  30 at 1 mm, 20 at 0.5 mm    33.34% > 5%  1        plate     north      aliquot 2 with serrated
      gel     flow  40 at 1 mm, 30 at 0.5 mm    25% > 5%     2        serrated  north      none (slipped again when repeated)
      melt    fast  800 at 1 mm, 600 at 0.5 mm  25% > 5%     2        plate     north      none (slipped, and no roughened fixture suits it)

      Samples that ran out
      sample  aliquots  tests that needed more
      paste   2         low, mid, high

      Aliquots left
      sample  left  cut short
      paste   0     0
      gel     2     0
      melt    1     0

      Tests with a result: 1 of 6

      """

    var more_paste = Sample { ..paste, aliquots: 4 }
    write_campaign(one_rheometer([more_paste, gel, melt], "south"))
    second = run_today()
    expect second.exit_code == 1
    expect second.stderr == """
      running paste high on south (aliquot 3, plate)
      running paste low on south (aliquot 4, serrated)

      """
    expect second.stdout == """
      Results
      sample  test  viscosity (Pa·s)                                   aliquot  fixture   rheometer
      paste   low   300 at 1 mm, 300 at 0.5 mm                         4        serrated  south
      paste   mid   none (out of aliquots)
      paste   high  none (out of aliquots)
      gel     flow  none (slipped again when repeated)
      melt    slow  1200 at 1 mm, 1200 at 0.5 mm                       1        plate     north
      melt    fast  none (slipped, and no roughened fixture suits it)

      Wall slip and repeats
      sample  test  viscosity (Pa·s)            difference   aliquot  fixture   rheometer  repeat
      paste   low   200 at 1 mm, 150 at 0.5 mm  25% > 5%     1        plate     north      aliquot 4 with serrated
      paste   mid   200 at 1 mm, 150 at 0.5 mm  25% > 5%     2        plate     north      none (out of aliquots)
      paste   high  200 at 1 mm, 150 at 0.5 mm  25% > 5%     3        plate     south      none (out of aliquots)
      gel     flow  30 at 1 mm, 20 at 0.5 mm    33.34% > 5%  1        plate     north      aliquot 2 with serrated
      gel     flow  40 at 1 mm, 30 at 0.5 mm    25% > 5%     2        serrated  north      none (slipped again when repeated)
      melt    fast  800 at 1 mm, 600 at 0.5 mm  25% > 5%     2        plate     north      none (slipped, and no roughened fixture suits it)

      Samples that ran out
      sample  aliquots  tests that needed more
      paste   4         mid, high

      Aliquots left
      sample  left  cut short
      paste   0     0
      gel     2     0
      melt    1     0

      Tests with a result: 2 of 6

      """

    // With nothing left to run, the report is printed again.
    more_paste.tests[0].seconds_per_gap = 60
    write_campaign(one_rheometer([more_paste, gel, melt], "west"))
    expect run_today() == CommandResult { exit_code: 1, stdout: second.stdout }

    var other_rate = melt
    other_rate.tests[0].shear_rate = 2.0
    write_campaign(one_rheometer([more_paste, gel, other_rate], "south"))
    expect_refusal("melt/slow: it has a run in the ledger, so its shear rate must stay 1")
    write_campaign(one_rheometer([Sample { ..paste, aliquots: 3 }, gel, melt], "south"))
    expect_refusal("paste: the ledger has aliquot 4 as spent, but `aliquots` is 3")

    var samples: List<Sample> = [
      Sample { ..paste, aliquots: 7, tests: paste.tests.reversed() },
      Sample { ..gel, tests: gel.tests + [new_test("creep", 0.1)] },
      melt,
    ]
    for edit sample in samples {
      for edit test in sample.tests { test.fixtures = ["plate", "sanded"] }
    }

    var refitted = one_rheometer(samples, "east")
    refitted.fixtures = Map.of_pairs([("plate", :smooth), ("sanded", :roughened)])
    write_campaign(refitted)
    third = run_today()
    expect third.exit_code == 1
    expect third.stdout == """
      Results
      sample  test   viscosity (Pa·s)                    aliquot  fixture   rheometer
      paste   high   300 at 1 mm, 300 at 0.5 mm          6        sanded    east
      paste   mid    300 at 1 mm, 300 at 0.5 mm          5        sanded    east
      paste   low    300 at 1 mm, 300 at 0.5 mm          4        serrated  south
      gel     flow   none (slipped again when repeated)
      gel     creep  60 at 1 mm, 60 at 0.5 mm            3        plate     east
      melt    slow   1200 at 1 mm, 1200 at 0.5 mm        1        plate     north
      melt    fast   1200 at 1 mm, 1200 at 0.5 mm        3        sanded    east

      Wall slip and repeats
      sample  test  viscosity (Pa·s)            difference   aliquot  fixture   rheometer  repeat
      paste   high  200 at 1 mm, 150 at 0.5 mm  25% > 5%     3        plate     south      aliquot 6 with sanded
      paste   mid   200 at 1 mm, 150 at 0.5 mm  25% > 5%     2        plate     north      aliquot 5 with sanded
      paste   low   200 at 1 mm, 150 at 0.5 mm  25% > 5%     1        plate     north      aliquot 4 with serrated
      gel     flow  30 at 1 mm, 20 at 0.5 mm    33.34% > 5%  1        plate     north      aliquot 2 with serrated
      gel     flow  40 at 1 mm, 30 at 0.5 mm    25% > 5%     2        serrated  north      none (slipped again when repeated)
      melt    fast  800 at 1 mm, 600 at 0.5 mm  25% > 5%     2        plate     north      aliquot 3 with sanded

      Samples that ran out
      sample  aliquots  tests that needed more
      melt    3         -

      Aliquots left
      sample  left  cut short
      paste   1     0
      gel     1     0
      melt    0     0

      Tests with a result: 6 of 7

      """
  })
}

test "a repeat that a stop, a kill or a power cut ends is done over on a fresh aliquot"
    with scenarios {
  how = each("stop", "kill", "power cut")
  with_tool(() => {
    write_campaign(one_rheometer([Sample { ..paste, aliquots: 4, tests: paste.tests[..1] }]))
    process = start_today(9m)
    if how == "power cut" {
      main_host().power_loss()
      main_host().start()
    } else {
      process.signal(if how == "stop" { :int } else { :kill })
    }

    expect process.wait_for_exit(1s) == if how == "stop" { 130 } else { 137 }
    expect run_today() == CommandResult {
      stdout: """
        Results
        sample  test  viscosity (Pa·s)            aliquot  fixture   rheometer
        paste   low   300 at 1 mm, 300 at 0.5 mm  3        serrated  north

        Wall slip and repeats
        sample  test  viscosity (Pa·s)            difference  aliquot  fixture  rheometer  repeat
        paste   low   200 at 1 mm, 150 at 0.5 mm  25% > 5%    1        plate    north      aliquot 3 with serrated

        Samples that ran out: none

        Aliquots left
        sample  left  cut short
        paste   1     1

        Tests with a result: 1 of 1

        """,
      stderr: "running paste low on north (aliquot 3, serrated)\n",
    }
  })
}

test "a kill in the warm-up spends nothing, and a later one can use up a sample" with scenarios {
  with_tool(() => {
    write_campaign(one_rheometer([Sample { ..paste, aliquots: 1, tests: paste.tests[..1] }]))
    start_today(1m).signal(:kill)
    process = start_today(3m)
    process.signal(:kill)
    expect process.stderr() == "running paste low on north (aliquot 1, plate)\n"
    expect run_today() == CommandResult {
      exit_code: 1,
      stdout: """
        Results
        sample  test  viscosity (Pa·s)        aliquot  fixture  rheometer
        paste   low   none (out of aliquots)  1        plate    north

        Wall slip and repeats: none

        Samples that ran out
        sample  aliquots  tests that needed more
        paste   1         low

        Aliquots left
        sample  left  cut short
        paste   0     1

        Tests with a result: 0 of 1

        """,
    }
  })
}

test "whatever fails, no aliquot is loaded twice and no settled test changes" with scenarios {
  plan = made_up.lab(2, [
    made_up.sample("sticky", 3, [["smooth-a"]]),
    made_up.sample("slick", 4, [["smooth-b", "rough-a"]]),
  ])
  with_tool(() => {
    write_campaign(plan)
    days = simulate(() => [run_today(), run_today()])
    before_cut = run_today()
    main_host().power_loss()
    main_host().start()
    expect run_today() == CommandResult { stdout: before_cut.stdout }
    expect_true_days(plan, [days[0], days[1], before_cut])
  })
}

data Break { after: HalfMinutes, is_kill: Bool }
type Breaks = List<Break> where it.size <= 3

test "no aliquot is loaded twice and no settled test changes, through any stops and kills" (
  drawn: DrawnCampaign,
  breaks: Breaks,
) with scenarios {
  with_tool(() => {
    write_campaign(drawn.plan())
    var days = List<CommandResult>()
    for next in breaks {
      process = start_today(30s * next.after + 10s)
      process.signal(if next.is_kill { :kill } else { :int })
      exit_code = process.wait_for_exit(1s) else panic("it has been stopped")
      days.push(CommandResult { exit_code, stdout: process.stdout(), stderr: process.stderr() })
    }

    expect_true_days(drawn.plan(), days + [run_today()])
  })
}
