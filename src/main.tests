// Runs the real main on a simulated machine. The tests that do so are in end_to_end/, by topic.
import file_details
import json
import unix { SignalKind }
import server/scenarios {
  CommandResult, main_host, read_file, run_command, set_disk_fault, start_command, wait, write_file,
}
import ./campaign { Campaign, Material, Name, Sample, Test }
import ./made_up { DrawnCampaign, HalfMinutes }
import ./end_to_end/judge { expect_true_days, read_log }
import ./end_to_end/samples { gel, melt, new_test, oil, one_rheometer, paste }

pub const example: Str = embed "../examples/campaign.json"

// Runs the scene on a machine whose campaign.json is the example.
pub fn with_tool(scene: fn()) {
  scenarios.run(main, autostart: false, files: [("campaign.json", example)], scene)
}

pub fn write_campaign(plan: Campaign) { write_file("campaign.json", json.encode(plan)) }

// Edits campaign.json as text, so it can make a mistake that a Campaign can't hold.
pub fn replace_in_campaign(piece: Str, replacement: Str) {
  written = read_file("campaign.json") else panic("every scene has one")
  expect written.contains(piece)
  write_file("campaign.json", written.replace(piece, replacement))
}

// Runs campaign.json with no ledger.
pub fn run_once() -> CommandResult { run_command("campaign.json --speed 1000000") }

// Runs campaign.json, carrying on from lab.ledger.
pub fn run_today() -> CommandResult {
  run_command("campaign.json --ledger lab.ledger --speed 1000000")
}

// Starts the same at the lab's own speed, at which a run takes six minutes, and waits.
pub fn start_today(time: Duration) -> scenarios.HostProcess {
  process = start_command("campaign.json --ledger lab.ledger --speed 1")
  wait(time)
  process
}

// Expects today's campaign to be refused with this message, and the ledger to be left alone.
pub fn expect_refusal(message: Str) {
  before = read_file("lab.ledger")
  expect run_today() == CommandResult { exit_code: 2, stderr: "labrun: {message}\n" }
  expect read_file("lab.ledger") == before
}

test "a campaign goes on over three days, as its file is edited" with scenarios {
  with_tool(() => {
    write_campaign(one_rheometer([paste, gel, melt]))
    first = run_today()
    expect first.exit_code == 1
    expect first.stdout == """
      Results
      sample  test  viscosity (Pa·s)                                   aliquot  fixture  rheometer
      paste   low   none (out of aliquots)
      paste   mid   none (out of aliquots)
      paste   high  none (out of aliquots)
      gel     flow  none (slipped again when repeated)
      melt    slow  1200 at 1 mm, 1200 at 0.5 mm                       1        plate    north
      melt    fast  none (slipped, and no roughened fixture suits it)

      Wall slip and repeats
      sample  test  viscosity (Pa·s)            difference   aliquot  fixture   rheometer  repeat
      paste   low   200 at 1 mm, 150 at 0.5 mm  25% > 5%     1        plate     north      none (out of aliquots)
      paste   mid   200 at 1 mm, 150 at 0.5 mm  25% > 5%     2        plate     north      none (out of aliquots)
      gel     flow  30 at 1 mm, 20 at 0.5 mm    33.34% > 5%  1        plate     north      aliquot 2 with serrated
      gel     flow  40 at 1 mm, 30 at 0.5 mm    25% > 5%     2        serrated  north      none (slipped again when repeated)
      melt    fast  800 at 1 mm, 600 at 0.5 mm  25% > 5%     2        plate     north      none (slipped, and no roughened fixture suits it)

      Samples that ran out
      sample  aliquots  tests that needed more
      paste   2         low, mid, high

      Aliquots left
      sample  left  cut short
      paste   0     0
      gel     2     0
      melt    1     0

      Tests with a result: 1 of 6

      """

    var more_paste = Sample { ..paste, aliquots: 4 }
    write_campaign(one_rheometer([more_paste, gel, melt], "south"))
    second = run_today()
    expect second.exit_code == 1
    expect second.stderr == """
      running paste high on south (aliquot 3, plate)
      running paste low on south (aliquot 4, serrated)

      """
    expect second.stdout == """
      Results
      sample  test  viscosity (Pa·s)                                   aliquot  fixture   rheometer
      paste   low   300 at 1 mm, 300 at 0.5 mm                         4        serrated  south
      paste   mid   none (out of aliquots)
      paste   high  none (out of aliquots)
      gel     flow  none (slipped again when repeated)
      melt    slow  1200 at 1 mm, 1200 at 0.5 mm                       1        plate     north
      melt    fast  none (slipped, and no roughened fixture suits it)

      Wall slip and repeats
      sample  test  viscosity (Pa·s)            difference   aliquot  fixture   rheometer  repeat
      paste   low   200 at 1 mm, 150 at 0.5 mm  25% > 5%     1        plate     north      aliquot 4 with serrated
      paste   mid   200 at 1 mm, 150 at 0.5 mm  25% > 5%     2        plate     north      none (out of aliquots)
      paste   high  200 at 1 mm, 150 at 0.5 mm  25% > 5%     3        plate     south      none (out of aliquots)
      gel     flow  30 at 1 mm, 20 at 0.5 mm    33.34% > 5%  1        plate     north      aliquot 2 with serrated
      gel     flow  40 at 1 mm, 30 at 0.5 mm    25% > 5%     2        serrated  north      none (slipped again when repeated)
      melt    fast  800 at 1 mm, 600 at 0.5 mm  25% > 5%     2        plate     north      none (slipped, and no roughened fixture suits it)

      Samples that ran out
      sample  aliquots  tests that needed more
      paste   4         mid, high

      Aliquots left
      sample  left  cut short
      paste   0     0
      gel     2     0
      melt    1     0

      Tests with a result: 2 of 6

      """

    // With nothing left to run, the report is printed again.
    more_paste.tests[0].seconds_per_gap = 60
    write_campaign(one_rheometer([more_paste, gel, melt], "west"))
    expect run_today() == CommandResult { exit_code: 1, stdout: second.stdout }

    var other_rate = melt
    other_rate.tests[0].shear_rate = 2.0
    write_campaign(one_rheometer([more_paste, gel, other_rate], "south"))
    expect_refusal("melt/slow: it has a run in the ledger, so its shear rate must stay 1")
    write_campaign(one_rheometer([Sample { ..paste, aliquots: 3 }, gel, melt], "south"))
    expect_refusal("paste: the ledger has aliquot 4 as spent, but `aliquots` is 3")

    var samples: List<Sample> = [
      Sample { ..paste, aliquots: 7, tests: paste.tests.reversed() },
      Sample { ..gel, tests: gel.tests + [new_test("creep", 0.1)] },
      melt,
    ]
    for edit sample in samples {
      for edit test in sample.tests { test.fixtures = ["plate", "sanded"] }
    }

    var refitted = one_rheometer(samples, "east")
    refitted.fixtures = Map.of_pairs([("plate", :smooth), ("sanded", :roughened)])
    write_campaign(refitted)
    third = run_today()
    expect third.exit_code == 1
    expect third.stdout == """
      Results
      sample  test   viscosity (Pa·s)                    aliquot  fixture   rheometer
      paste   high   300 at 1 mm, 300 at 0.5 mm          6        sanded    east
      paste   mid    300 at 1 mm, 300 at 0.5 mm          5        sanded    east
      paste   low    300 at 1 mm, 300 at 0.5 mm          4        serrated  south
      gel     flow   none (slipped again when repeated)
      gel     creep  60 at 1 mm, 60 at 0.5 mm            3        plate     east
      melt    slow   1200 at 1 mm, 1200 at 0.5 mm        1        plate     north
      melt    fast   1200 at 1 mm, 1200 at 0.5 mm        3        sanded    east

      Wall slip and repeats
      sample  test  viscosity (Pa·s)            difference   aliquot  fixture   rheometer  repeat
      paste   high  200 at 1 mm, 150 at 0.5 mm  25% > 5%     3        plate     south      aliquot 6 with sanded
      paste   mid   200 at 1 mm, 150 at 0.5 mm  25% > 5%     2        plate     north      aliquot 5 with sanded
      paste   low   200 at 1 mm, 150 at 0.5 mm  25% > 5%     1        plate     north      aliquot 4 with serrated
      gel     flow  30 at 1 mm, 20 at 0.5 mm    33.34% > 5%  1        plate     north      aliquot 2 with serrated
      gel     flow  40 at 1 mm, 30 at 0.5 mm    25% > 5%     2        serrated  north      none (slipped again when repeated)
      melt    fast  800 at 1 mm, 600 at 0.5 mm  25% > 5%     2        plate     north      aliquot 3 with sanded

      Samples that ran out
      sample  aliquots  tests that needed more
      melt    3         -

      Aliquots left
      sample  left  cut short
      paste   1     0
      gel     1     0
      melt    0     0

      Tests with a result: 6 of 7

      """
  })
}

test "an empty file starts a ledger, and every sample has a row for what's left" with scenarios {
  with_tool(() => {
    write_file("lab.ledger", "")
    write_campaign(one_rheometer([
      Sample { ..paste, aliquots: 3, tests: paste.tests[..1] },
      Sample { ..gel, tests: [] },
    ]))
    result = run_today()
    expect result.exit_code == 0
    expect result.stdout == """
      Results
      sample  test  viscosity (Pa·s)            aliquot  fixture   rheometer
      paste   low   300 at 1 mm, 300 at 0.5 mm  2        serrated  north

      Wall slip and repeats
      sample  test  viscosity (Pa·s)            difference  aliquot  fixture  rheometer  repeat
      paste   low   200 at 1 mm, 150 at 0.5 mm  25% > 5%    1        plate    north      aliquot 2 with serrated

      Samples that ran out: none

      Aliquots left
      sample  left  cut short
      paste   1     0
      gel     4     0

      Tests with a result: 1 of 1

      """
    expect run_today() == CommandResult { stdout: result.stdout }
  })
}

test "a file that isn't a ledger, or can't be made, runs nothing" with scenarios {
  with_tool(() => {
    write_campaign(one_rheometer([paste]))
    write_file("lab.ledger", "order more serrated plates")
    expect_refusal("lab.ledger: it isn't a ledger")
    expect run_command("campaign.json --ledger campaign.json")
      == CommandResult { exit_code: 2, stderr: "labrun: campaign.json: it isn't a ledger\n" }
    expect run_command("campaign.json --ledger no/lab")
      == CommandResult { exit_code: 2, stderr: "labrun: \"no/lab\": no such file or folder\n" }
  })
}

test "a repeat that a stop, a kill or a power cut ends is done over on a fresh aliquot"
    with scenarios {
  how = each("stop", "kill", "power cut")
  with_tool(() => {
    write_campaign(one_rheometer([Sample { ..paste, aliquots: 4, tests: paste.tests[..1] }]))
    process = start_today(9m)
    if how == "power cut" {
      main_host().power_loss()
      main_host().start()
    } else {
      process.signal(if how == "stop" { :int } else { :kill })
    }

    expect process.wait_for_exit(1s) == if how == "stop" { 130 } else { 137 }
    expect run_today() == CommandResult {
      stdout: """
        Results
        sample  test  viscosity (Pa·s)            aliquot  fixture   rheometer
        paste   low   300 at 1 mm, 300 at 0.5 mm  3        serrated  north

        Wall slip and repeats
        sample  test  viscosity (Pa·s)            difference  aliquot  fixture  rheometer  repeat
        paste   low   200 at 1 mm, 150 at 0.5 mm  25% > 5%    1        plate    north      aliquot 3 with serrated

        Samples that ran out: none

        Aliquots left
        sample  left  cut short
        paste   1     1

        Tests with a result: 1 of 1

        """,
      stderr: "running paste low on north (aliquot 3, serrated)\n",
    }
  })
}

test "a kill in the warm-up spends nothing, and a later one can use up a sample" with scenarios {
  with_tool(() => {
    write_campaign(one_rheometer([Sample { ..paste, aliquots: 1, tests: paste.tests[..1] }]))
    start_today(1m).signal(:kill)
    process = start_today(3m)
    process.signal(:kill)
    expect process.stderr() == "running paste low on north (aliquot 1, plate)\n"
    expect run_today() == CommandResult {
      exit_code: 1,
      stdout: """
        Results
        sample  test  viscosity (Pa·s)        aliquot  fixture  rheometer
        paste   low   none (out of aliquots)  1        plate    north

        Wall slip and repeats: none

        Samples that ran out
        sample  aliquots  tests that needed more
        paste   1         low

        Aliquots left
        sample  left  cut short
        paste   0     1

        Tests with a result: 0 of 1

        """,
    }
  })
}

test "a ledger that another campaign is using is refused, and that one goes on" with scenarios {
  with_tool(() => {
    write_campaign(one_rheometer([gel]))
    first = start_today(each(1m, 3m))
    expect_refusal("lab.ledger: the ledger is in use by another campaign")
    expect first.wait_for_exit(1h) == 1
    expect run_today() == CommandResult { exit_code: 1, stdout: first.stdout() }
  })
}

test "a ledger that can't be written stops the campaign, with a report and code 3" with scenarios {
  with_tool(() => {
    write_campaign(one_rheometer([Sample { ..melt, tests: melt.tests[..1] }]))
    process = start_today(3m)
    set_disk_fault(:full)
    expect process.wait_for_exit(1h) == 3
    expect process.stderr().ends_with(
      "labrun: stopped, as the ledger can't be written: \"lab.ledger\": the disk is full\n"
    )

    // The run's readings weren't saved, so they aren't shown.
    expect process.stdout().contains("melt    slow  none (stopped)    1        plate    north\n")
    expect process.stdout().contains("melt    2     1\n")
    set_disk_fault(:ok)
    expect run_today().stderr == "running melt slow on north (aliquot 2, plate)\n"
  })
}

const ledger_warning = "labrun: stopped, as the ledger can't be written: \"lab.ledger\": "

test "a ledger that's set aside, with a copy in its place, stops the campaign" with scenarios {
  with_tool(() => {
    process = start_today(1m)  // Both rheometers are warming up.
    main_host().run_function(() => {
      io.rename("lab.ledger", "lab.bak")
      io.copy_file("lab.bak", "lab.ledger")
    })

    expect process.wait_for_exit(1h) == 3
    expect process.stderr().starts_with(ledger_warning) and process.stderr().lines().size == 1
    expect process.stdout().ends_with("Tests with a result: 0 of 3\n")
  })
}

test "a stop doesn't hide a ledger that was removed" with scenarios {
  with_tool(() => {
    process = start_today(3m)  // Two aliquots are loaded, and neither run has ended.
    main_host().run_function(() => io.remove("lab.ledger"))
    wait(1m)
    process.signal(:term)
    expect process.wait_for_exit(1s) == 3
    expect process.stderr().ends_with("{ledger_warning}no such file or folder\n")
    expect process.stdout().ends_with("Tests with a result: 0 of 3\n")
  })
}

type LedgerName = only_name | hard_link | symbolic_link

fn LedgerName.create(self) {
  if self is :only_name { return }
  io.save("real.ledger", "")
  if self is :hard_link {
    file_details.make_hard_link("real.ledger", "lab.ledger")
  } else {
    file_details.make_symlink("real.ledger", "lab.ledger")
  }
}

// What someone may do to a ledger that's in use.
table Meddling       | loses_ledger: Bool {
  back_up            | false
  move_and_move_back | false
  move_and_link_back | false
  remove             | true
  move               | true
  move_and_copy_back | true
  replace_with_copy  | true
  link_to_copy       | true
  empty              | true
  lengthen           | true
}

fn Meddling.apply(self) {
  io.copy_file("lab.ledger", "copy")
  match self {
    :back_up => {}
    :move_and_move_back => {
      io.rename("lab.ledger", "moved")
      io.rename("moved", "lab.ledger")
    }
    :move_and_link_back => {
      io.rename("lab.ledger", "moved")
      file_details.make_symlink("moved", "lab.ledger")
    }
    :remove => io.remove("lab.ledger")
    :move => io.rename("lab.ledger", "moved")
    :move_and_copy_back => {
      io.rename("lab.ledger", "moved")
      io.copy_file("moved", "lab.ledger")
    }
    :replace_with_copy => io.rename("copy", "lab.ledger")
    :link_to_copy => {
      io.remove("lab.ledger")
      file_details.make_symlink("copy", "lab.ledger")
    }
    :empty => io.open_to_write("lab.ledger").resize(0)
    :lengthen => io.open_to_write("lab.ledger").add("\n")
  }
}

table StopSignal | signal: SignalKind {
  ctrl_c         | :int
  terminate      | :term
  hang_up        | :hup
}

test "whatever is done to the ledger, the next day has every run or the exit code is 3" (
  drawn: DrawnCampaign,
  name: LedgerName,
  meddling: Meddling,
  after: HalfMinutes,
  stop: StopSignal?,
) with scenarios {
  with_tool(() => {
    write_campaign(drawn.plan())
    main_host().run_function(() => name.create())
    process = start_today(30s * after + 10s)
    if process.exit_code() is not none { return }

    log = process.stderr()
    main_host().run_function(() => meddling.apply())
    if stop is some(how) { process.signal(how.signal) }
    exit_code = process.wait_for_exit(24h) else panic("every campaign ends")
    expect process.stdout().contains("Tests with a result")
    expect (exit_code == 3) == meddling.loses_ledger
    if meddling.loses_ledger {
      [warning] = process.stderr()[log.size..].lines() else panic("nothing more is loaded")
      expect warning.starts_with(ledger_warning)
    } else {
      today = CommandResult { exit_code, stdout: process.stdout(), stderr: process.stderr() }
      expect_true_days(drawn.plan(), [today, run_today()])
    }
  })
}

test "whatever fails, no aliquot is loaded twice and no settled test changes" with scenarios {
  plan = made_up.lab(2, [
    made_up.sample("sticky", 3, [["smooth-a"]]),
    made_up.sample("slick", 4, [["smooth-b", "rough-a"]]),
  ])
  with_tool(() => {
    write_campaign(plan)
    days = simulate(() => [run_today(), run_today()])
    before_cut = run_today()
    main_host().power_loss()
    main_host().start()
    expect run_today() == CommandResult { stdout: before_cut.stdout }
    expect_true_days(plan, [days[0], days[1], before_cut])
  })
}

data Break { after: HalfMinutes, is_kill: Bool }
type Breaks = List<Break> where it.size <= 3

test "so it is for any campaign that's stopped or killed again and again" (
  drawn: DrawnCampaign,
  breaks: Breaks,
) with scenarios {
  with_tool(() => {
    write_campaign(drawn.plan())
    var days = List<CommandResult>()
    for next in breaks {
      process = start_today(30s * next.after + 10s)
      process.signal(if next.is_kill { :kill } else { :int })
      exit_code = process.wait_for_exit(1s) else panic("it has been stopped")
      days.push(CommandResult { exit_code, stdout: process.stdout(), stderr: process.stderr() })
    }

    expect_true_days(drawn.plan(), days + [run_today()])
  })
}

const wax = Sample { ..oil, name: "wax", material: Material { viscosity: 40.0 } }

fn Sample.having(self, aliquots: Size, tests: List<Test>) -> Sample {
  Sample { ..self, aliquots, tests }
}

const any_25_mm: List<Name> = ["plate-25", "serrated-25"]
const only_40_mm: List<Name> = ["plate-40"]

test "a test runs on the aliquot that it names, and in its turn" with scenarios {
  with_tool(() => {
    write_campaign(one_rheometer([
      oil.having(5, [
        new_test("a", 1.0, any_25_mm),
        new_test("wide", 2.0, only_40_mm, aliquot: 1),
        new_test("bottom", 5.0, any_25_mm, aliquot: 5),
        new_test("b", 10.0, any_25_mm),
      ]),
      wax.having(2, [new_test("a", 1.0, any_25_mm), new_test("b", 2.0, any_25_mm, aliquot: 1)]),
    ]))
    result = run_once()
    expect result == CommandResult {
      stdout: """
        Results
        sample  test    viscosity (Pa·s)            aliquot  fixture   rheometer
        oil     a       250 at 1 mm, 250 at 0.5 mm  2        plate-25  north
        oil     wide    250 at 1 mm, 250 at 0.5 mm  1        plate-40  north
        oil     bottom  250 at 1 mm, 250 at 0.5 mm  5        plate-25  north
        oil     b       250 at 1 mm, 250 at 0.5 mm  3        plate-25  north
        wax     a       40 at 1 mm, 40 at 0.5 mm    2        plate-25  north
        wax     b       40 at 1 mm, 40 at 0.5 mm    1        plate-25  north

        Wall slip and repeats: none

        Samples that ran out
        sample  aliquots  tests that needed more
        wax     2         -

        Tests with a result: 6 of 6

        """,
      stderr: """
        running oil a on north (aliquot 2, plate-25)
        running oil wide on north (aliquot 1, plate-40)
        running oil bottom on north (aliquot 5, plate-25)
        running oil b on north (aliquot 3, plate-25)
        running wax a on north (aliquot 2, plate-25)
        running wax b on north (aliquot 1, plate-25)

        """,
    }
  })
}

test "with too few aliquots, a test that names one gets it first" with scenarios {
  with_tool(() => {
    write_campaign(one_rheometer([
      oil.having(2, [
        new_test("a", 1.0, any_25_mm),
        new_test("b", 2.0, any_25_mm),
        new_test("wide", 5.0, only_40_mm, aliquot: 1),
      ]),
    ]))
    result = run_once()
    expect result.exit_code == 1
    expect result.stdout == """
      Results
      sample  test  viscosity (Pa·s)            aliquot  fixture   rheometer
      oil     a     250 at 1 mm, 250 at 0.5 mm  2        plate-25  north
      oil     b     none (out of aliquots)
      oil     wide  250 at 1 mm, 250 at 0.5 mm  1        plate-40  north

      Wall slip and repeats: none

      Samples that ran out
      sample  aliquots  tests that needed more
      oil     2         b

      Tests with a result: 2 of 3

      """
  })
}

test "a first run and its repeat both pass over the aliquots that are named" with scenarios {
  hdpe = campaign.parse(example).samples[0]
  with_tool(() => {
    write_campaign(one_rheometer([
      hdpe.having(4, [
        new_test("fast", 10.0, any_25_mm),
        new_test("slow", 0.1, any_25_mm, aliquot: 1),
        new_test("medium", 1.0, any_25_mm, aliquot: 3),
      ]),
    ]))
    result = run_once()
    expect result.exit_code == 0
    expect result.stdout == """
      Results
      sample  test    viscosity (Pa·s)                    aliquot  fixture      rheometer
      hdpe    fast    3184.86 at 1 mm, 3184.86 at 0.5 mm  4        serrated-25  north
      hdpe    slow    20095.1 at 1 mm, 20095.1 at 0.5 mm  1        plate-25     north
      hdpe    medium  8000 at 1 mm, 8000 at 0.5 mm        3        plate-25     north

      Wall slip and repeats
      sample  test  viscosity (Pa·s)                    difference  aliquot  fixture   rheometer  repeat
      hdpe    fast  2602.63 at 1 mm, 2238.34 at 0.5 mm  14% > 5%    2        plate-25  north      aliquot 4 with serrated-25

      Samples that ran out
      sample  aliquots  tests that needed more
      hdpe    4         -

      Tests with a result: 3 of 3

      """
  })
}

test "an aliquot that the sample doesn't have runs nothing" with scenarios {
  (value, message) = each(
    ("5", "oil/wide: its sample has no aliquot 5"),
    ("0", "oil/wide: its sample has no aliquot 0"),
    ("1.5", `"samples[0].tests[1].aliquot": must be a whole number`),
  )
  with_tool(() => {
    write_campaign(one_rheometer([
      oil.having(4, [new_test("a", 1.0, any_25_mm), new_test("wide", 2.0, any_25_mm, aliquot: 99)]),
    ]))
    replace_in_campaign("99", value)
    expect run_once() == CommandResult { exit_code: 2, stderr: "labrun: {message}\n" }
  })
}

test "aliquots can be named from one day to the next" with scenarios {
  bottom = new_test("bottom", 1.0, any_25_mm, aliquot: 3)
  with_tool(() => {
    write_campaign(one_rheometer([
      oil.having(5, [bottom]),
      wax.having(1, [new_test("a", 1.0, any_25_mm), new_test("b", 2.0, any_25_mm)]),
    ]))
    first = run_today()
    expect first.exit_code == 1
    expect first.stdout == """
      Results
      sample  test    viscosity (Pa·s)            aliquot  fixture   rheometer
      oil     bottom  250 at 1 mm, 250 at 0.5 mm  3        plate-25  north
      wax     a       40 at 1 mm, 40 at 0.5 mm    1        plate-25  north
      wax     b       none (out of aliquots)

      Wall slip and repeats: none

      Samples that ran out
      sample  aliquots  tests that needed more
      wax     1         b

      Aliquots left
      sample  left  cut short
      oil     4     0
      wax     0     0

      Tests with a result: 2 of 3

      """

    write_campaign(one_rheometer([
      oil.having(5, [
        bottom,
        new_test("a", 2.0, any_25_mm),
        new_test("wide", 5.0, only_40_mm, aliquot: 1),
        new_test("b", 10.0, any_25_mm),
      ]),
      wax.having(3, [new_test("a", 1.0, any_25_mm), new_test("b", 2.0, any_25_mm, aliquot: 3)]),
    ]))
    second = run_today()
    expect second.exit_code == 0
    expect second.stdout == """
      Results
      sample  test    viscosity (Pa·s)            aliquot  fixture   rheometer
      oil     bottom  250 at 1 mm, 250 at 0.5 mm  3        plate-25  north
      oil     a       250 at 1 mm, 250 at 0.5 mm  2        plate-25  north
      oil     wide    250 at 1 mm, 250 at 0.5 mm  1        plate-40  north
      oil     b       250 at 1 mm, 250 at 0.5 mm  4        plate-25  north
      wax     a       40 at 1 mm, 40 at 0.5 mm    1        plate-25  north
      wax     b       40 at 1 mm, 40 at 0.5 mm    3        plate-25  north

      Wall slip and repeats: none

      Samples that ran out: none

      Aliquots left
      sample  left  cut short
      oil     1     0
      wax     1     0

      Tests with a result: 6 of 6

      """
  })
}

// What today's run of the command loads, as in "low 2".
fn load_today(sample: Sample) -> List<Text> {
  write_campaign(one_rheometer([sample]))
  read_log(run_today().stderr).map(run => "{run.test} {run.aliquot}")
}

test "a test that slips on its named aliquot is repeated on a fresh one that isn't kept"
    with scenarios {
  with_tool(() => {
    tests: List<Test> = [new_test("low", 1.0, aliquot: 3), new_test("mid", 2.0, aliquot: 1)]
    expect load_today(paste.having(3, tests)) == ["low 3", "mid 1", "low 2"]

    // The next day's repeat runs on an aliquot that it names, if that's unspent.
    expect load_today(paste.having(3, tests)) == []
    expect load_today(paste.having(6, [tests[0], Test { ..tests[1], aliquot: 6 }])) == ["mid 6"]
  })
}

test "a named aliquot is spent by a kill once it's loaded, and not before" with scenarios {
  (time, number) = each((1m, 3), (3m, 1))
  with_tool(() => {
    sample = melt.having(3, [Test { ..melt.tests[0], aliquot: 3 }])
    write_campaign(one_rheometer([sample]))
    start_today(time).signal(:kill)
    expect load_today(sample) == ["slow {number}"]
  })
}

test "a repeat that names an aliquot gets it before a first run does" with scenarios {
  low_rate = new_test("low", 1.0)
  with_tool(() => {
    expect load_today(paste.having(1, [low_rate])) == ["low 1"]
    expect load_today(paste.having(2, [new_test("mid", 2.0), Test { ..low_rate, aliquot: 2 }]))
      == ["low 2"]
  })
}

test "nothing is kept for a test that's settled or has no fixture for its repeat" with scenarios {
  with_tool(() => {
    expect load_today(melt) == ["slow 1", "fast 2"]
    sample = melt.having(4, [
      Test { ..melt.tests[0], aliquot: 3 },
      Test { ..melt.tests[1], aliquot: 4 },
      new_test("creep", 0.1),
      new_test("flow", 0.2),
    ])
    expect load_today(sample) == ["creep 3", "flow 4"]

    // The file is still accepted, though other tests have now spent both.
    expect run_today().exit_code == 1
  })
}

test "an aliquot can't be named by two tests, or by a new one once it's spent" with scenarios {
  creep = new_test("creep", 0.1, aliquot: 2)
  with_tool(() => {
    write_campaign(one_rheometer([melt.having(3, [Test { ..melt.tests[0], aliquot: 2 }, creep])]))
    expect_refusal("melt/creep: melt/slow names aliquot 2 too")
    expect load_today(melt) == ["slow 1", "fast 2"]
    write_campaign(one_rheometer([melt.having(3, melt.tests + [creep])]))
    expect_refusal("melt/creep: the ledger has aliquot 2 as spent on melt/fast")
  })
}

test "the last of very many aliquots can be named" with scenarios {
  many = 1_000_000_000_000_000
  with_tool(() => {
    slow = Test { ..melt.tests[0], aliquot: many }
    expect load_today(melt.having(many, [slow])) == ["slow {many}"]
    expect load_today(melt.having(many, [slow, new_test("creep", 0.1)])) == ["creep 1"]
  })
}

// A melt whose fast test slips on a smooth plate, and has these fixtures and this aliquot.
fn melt_with(fixtures: List<Name>, aliquot: Int?) -> Sample {
  material = Material { viscosity: 100.0, slips_above_pa: 500.0, slip_length_mm: 0.2 }
  tests: List<Test> = [
    new_test("fast", 10.0, fixtures, aliquot),
    new_test("slow", 1.0, ["plate-25"]),
  ]
  Sample { ..melt, aliquots: 4, material, tests }
}

test "a test that's due a repeat can't name an aliquot that another spent" with scenarios {
  with_tool(() => {
    write_campaign(one_rheometer([melt_with(["plate-25"], aliquot: none)]))
    first = run_today()
    expect first.exit_code == 1
    expect first.stdout == """
      Results
      sample  test  viscosity (Pa·s)                                   aliquot  fixture   rheometer
      melt    fast  none (slipped, and no roughened fixture suits it)
      melt    slow  100 at 1 mm, 100 at 0.5 mm                         2        plate-25  north

      Wall slip and repeats
      sample  test  viscosity (Pa·s)                    difference   aliquot  fixture   rheometer  repeat
      melt    fast  71.4286 at 1 mm, 55.5556 at 0.5 mm  22.23% > 5%  1        plate-25  north      none (slipped, and no roughened fixture suits it)

      Samples that ran out: none

      Aliquots left
      sample  left  cut short
      melt    2     0

      Tests with a result: 1 of 2

      """

    before = read_file("lab.ledger")
    write_campaign(one_rheometer([melt_with(any_25_mm, aliquot: 2)]))
    expect run_today() == CommandResult {
      exit_code: 2,
      stderr: "labrun: melt/fast: the ledger has aliquot 2 as spent on melt/slow\n",
    }

    expect read_file("lab.ledger") == before

    // It may while it has no roughened fixture, and once it's settled.
    write_campaign(one_rheometer([melt_with(["plate-25"], aliquot: 2)]))
    expect run_today() == CommandResult { exit_code: 1, stdout: first.stdout }
    write_campaign(one_rheometer([melt_with(any_25_mm, aliquot: 4)]))
    second = run_today()
    expect second.exit_code == 0
    expect second.stdout == """
      Results
      sample  test  viscosity (Pa·s)            aliquot  fixture      rheometer
      melt    fast  100 at 1 mm, 100 at 0.5 mm  4        serrated-25  north
      melt    slow  100 at 1 mm, 100 at 0.5 mm  2        plate-25     north

      Wall slip and repeats
      sample  test  viscosity (Pa·s)                    difference   aliquot  fixture   rheometer  repeat
      melt    fast  71.4286 at 1 mm, 55.5556 at 0.5 mm  22.23% > 5%  1        plate-25  north      aliquot 4 with serrated-25

      Samples that ran out: none

      Aliquots left
      sample  left  cut short
      melt    1     0

      Tests with a result: 2 of 2

      """
    write_campaign(one_rheometer([melt_with(any_25_mm, aliquot: 2)]))
    expect run_today() == CommandResult { stdout: second.stdout }
  })
}

test "it may go on naming the one that it spent itself, and gets the lowest free one"
    with scenarios {
  with_tool(() => {
    write_campaign(one_rheometer([melt_with(["plate-25"], aliquot: 3)]))
    first = run_today()
    expect first.exit_code == 1
    expect first.stdout == """
      Results
      sample  test  viscosity (Pa·s)                                   aliquot  fixture   rheometer
      melt    fast  none (slipped, and no roughened fixture suits it)
      melt    slow  100 at 1 mm, 100 at 0.5 mm                         1        plate-25  north

      Wall slip and repeats
      sample  test  viscosity (Pa·s)                    difference   aliquot  fixture   rheometer  repeat
      melt    fast  71.4286 at 1 mm, 55.5556 at 0.5 mm  22.23% > 5%  3        plate-25  north      none (slipped, and no roughened fixture suits it)

      Samples that ran out: none

      Aliquots left
      sample  left  cut short
      melt    2     0

      Tests with a result: 1 of 2

      """

    write_campaign(one_rheometer([melt_with(any_25_mm, aliquot: 3)]))
    second = run_today()
    expect second.exit_code == 0
    expect second.stdout == """
      Results
      sample  test  viscosity (Pa·s)            aliquot  fixture      rheometer
      melt    fast  100 at 1 mm, 100 at 0.5 mm  2        serrated-25  north
      melt    slow  100 at 1 mm, 100 at 0.5 mm  1        plate-25     north

      Wall slip and repeats
      sample  test  viscosity (Pa·s)                    difference   aliquot  fixture   rheometer  repeat
      melt    fast  71.4286 at 1 mm, 55.5556 at 0.5 mm  22.23% > 5%  3        plate-25  north      aliquot 2 with serrated-25

      Samples that ran out: none

      Aliquots left
      sample  left  cut short
      melt    1     0

      Tests with a result: 2 of 2

      """
  })
}
