// The report of a campaign that runs to its end.
import server/scenarios { CommandResult, run_command, write_file }
import ../campaign { Material, Sample }
import ../made_up { DrawnCampaign }
import ../main { replace_in_campaign, run_once, run_today, with_tool, write_campaign }
import ./judge { expect_true_report }
import ./samples { new_test, oil, one_rheometer }

test "the example has a result for every test, and one repeat" with scenarios {
  with_tool(() => {
    expect run_command("campaign.json") == CommandResult {
      stdout: """
        Results
        sample      test  viscosity (Pa·s)                    aliquot  fixture      rheometer
        hdpe        slow  20095.1 at 1 mm, 20095.1 at 0.5 mm  1        plate-25     north
        hdpe        fast  3184.86 at 1 mm, 3184.86 at 0.5 mm  2        serrated-25  south
        clay-paste  flow  242.953 at 2 mm, 236.693 at 1 mm    2        serrated-25  south

        Wall slip and repeats
        sample      test  viscosity (Pa·s)                  difference  aliquot  fixture   rheometer  repeat
        clay-paste  flow  221.367 at 2 mm, 203.063 at 1 mm  8.27% > 3%  1        plate-40  south      aliquot 2 with serrated-25

        Samples that ran out
        sample      aliquots  tests that needed more
        clay-paste  2         -

        Tests with a result: 3 of 3

        """,
      stderr: """
        running hdpe slow on north (aliquot 1, plate-25)
        running hdpe fast on south (aliquot 2, serrated-25)
        running clay-paste flow on south (aliquot 1, plate-40)
        running clay-paste flow on south (aliquot 2, serrated-25)

        """,
    }
  })
}

test "a test with no result is reported with its reason" with scenarios {
  with_tool(() => {
    replace_in_campaign(`, "south"`, "")
    replace_in_campaign(`"shear_rate": 0.1`, `"shear_rate": 1e-30`)
    replace_in_campaign(`["plate-25", "serrated-25"]`, `["plate-25"]`)
    replace_in_campaign(`"tolerance_percent": 3`, `"tolerance_percent": 2.5`)
    result = run_once()
    expect result.exit_code == 1
    expect result.stdout == """
      Results
      sample      test  viscosity (Pa·s)                                   aliquot  fixture   rheometer
      hdpe        slow  none (outside the rheometer's range)               1        plate-25  north
      hdpe        fast  none (slipped, and no roughened fixture suits it)
      clay-paste  flow  none (slipped again when repeated)

      Wall slip and repeats
      sample      test  viscosity (Pa·s)                    difference    aliquot  fixture      rheometer  repeat
      hdpe        fast  2602.63 at 1 mm, 2238.34 at 0.5 mm  14% > 5%      2        plate-25     north      none (slipped, and no roughened fixture suits it)
      clay-paste  flow  221.367 at 2 mm, 203.063 at 1 mm    8.27% > 2.5%  1        plate-40     north      aliquot 2 with serrated-25
      clay-paste  flow  242.953 at 2 mm, 236.693 at 1 mm    2.58% > 2.5%  2        serrated-25  north      none (slipped again when repeated)

      Samples that ran out
      sample      aliquots  tests that needed more
      clay-paste  2         -

      Tests with a result: 0 of 3

      """
  })
}

test "a sample that starts with no aliquots is reported, and the others still run" with scenarios {
  with_tool(() => {
    replace_in_campaign(`, "south"`, "")
    replace_in_campaign(`"aliquots": 4`, `"aliquots": 0`)
    result = run_once()
    expect result.exit_code == 1 and not result.stderr.contains("hdpe")
    expect result.stdout.contains("hdpe        0         slow, fast\n")
    expect result.stdout.ends_with("Tests with a result: 1 of 3\n")
  })
}

test "a reading just below the range is no result, and one at its edge is" with scenarios {
  flow = Sample { ..oil, tests: [new_test("flow", 1.0)] }
  with_tool(() => {
    write_campaign(one_rheometer([
      Sample { ..flow, name: "vapor", aliquots: 3, material: Material { viscosity: 0.0009 } },
      Sample { ..flow, name: "thin-oil", aliquots: 2, material: Material { viscosity: 0.001 } },
      Sample {
        ..oil,
        name: "lost",
        aliquots: 0,
        tests: [new_test("low", 1.0), new_test("high", 10.0)],
      },
    ]))
    result = run_once()
    expect result.exit_code == 1
    expect result.stdout == """
      Results
      sample    test  viscosity (Pa·s)                      aliquot  fixture  rheometer
      vapor     flow  none (outside the rheometer's range)  1        plate    north
      thin-oil  flow  0.001 at 1 mm, 0.001 at 0.5 mm        1        plate    north
      lost      low   none (out of aliquots)
      lost      high  none (out of aliquots)

      Wall slip and repeats: none

      Samples that ran out
      sample  aliquots  tests that needed more
      lost    0         low, high

      Tests with a result: 1 of 4

      """
  })
}

test "a campaign with no samples has an empty report" with scenarios {
  with_tool(() => {
    write_file("empty.json", `{"rheometers": ["north"], "fixtures": {}, "samples": []}`)
    expect run_command("empty.json") == CommandResult {
      stdout: """
        Results: none

        Wall slip and repeats: none

        Samples that ran out: none

        Tests with a result: 0 of 0

        """,
    }
  })
}

test "with a ledger, an empty report also says that no aliquots are left" with scenarios {
  with_tool(() => {
    write_campaign(one_rheometer([]))
    expect run_today() == CommandResult {
      stdout: """
        Results: none

        Wall slip and repeats: none

        Samples that ran out: none

        Aliquots left: none

        Tests with a result: 0 of 0

        """,
    }
  })
}

test "any report has every test, every slipped run and every sample that ran out" (
  drawn: DrawnCampaign,
) with scenarios {
  with_tool(() => {
    write_campaign(drawn.plan())
    result = run_command("campaign.json")
    is_complete = expect_true_report(drawn.plan(), result.stdout, result.stderr)
    expect result.exit_code == if is_complete { 0 } else { 1 }
    expect not result.stdout.contains("stopped")
  })
}
