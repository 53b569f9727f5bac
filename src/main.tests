// These tests run the real main on a simulated machine.
import server/scenarios { CommandResult, run_command, start_command, wait, write_file }

const example: Str = embed "../examples/campaign.json"

fn with_tool(scene: fn()) {
  scenarios.run(main, autostart: false, files: [("campaign.json", example)], scene)
}

// Runs the example on one rheometer, once each piece of it is replaced.
fn run_changed(changes: [(Str, Str)]) -> CommandResult {
  var changed = example.replace(`, "south"`, "")
  for (piece, replacement) in changes { changed = changed.replace(piece, replacement) }
  write_file("changed.json", changed)
  run_command("changed.json")
}

test "the example" with scenarios {
  with_tool(() => {
    expect run_command("campaign.json") == CommandResult {
      stdout: """
        Results
        sample      test  viscosity (Pa·s)                    aliquot  fixture      rheometer
        hdpe        slow  20095.1 at 1 mm, 20095.1 at 0.5 mm  1        plate-25     north
        hdpe        fast  3184.86 at 1 mm, 3184.86 at 0.5 mm  2        serrated-25  south
        clay-paste  flow  242.953 at 2 mm, 236.693 at 1 mm    2        serrated-25  south

        Wall slip and repeats
        sample      test  viscosity (Pa·s)                  difference  aliquot  fixture   rheometer  repeat
        clay-paste  flow  221.367 at 2 mm, 203.063 at 1 mm  8.27% > 3%  1        plate-40  south      aliquot 2 with serrated-25

        Samples that ran out
        sample      aliquots  tests that needed more
        clay-paste  2         -

        Tests with a result: 3 of 3

        """,
      stderr: """
        running hdpe slow on north (aliquot 1, plate-25)
        running hdpe fast on south (aliquot 2, serrated-25)
        running clay-paste flow on south (aliquot 1, plate-40)
        running clay-paste flow on south (aliquot 2, serrated-25)

        """,
    }
  })
}

test "each reason for having no result is reported" with scenarios {
  with_tool(() => {
    result = run_changed([
      (`"shear_rate": 0.1`, `"shear_rate": 1e-30`),
      (`["plate-25", "serrated-25"]`, `["plate-25"]`),
      (`"tolerance_percent": 3`, `"tolerance_percent": 2.5`),
    ])
    expect result.exit_code == 1
    expect result.stdout == """
      Results
      sample      test  viscosity (Pa·s)                                   aliquot  fixture   rheometer
      hdpe        slow  none (outside the rheometer's range)               1        plate-25  north
      hdpe        fast  none (slipped, and no roughened fixture suits it)
      clay-paste  flow  none (out of aliquots)

      Wall slip and repeats
      sample      test  viscosity (Pa·s)                    difference    aliquot  fixture      rheometer  repeat
      hdpe        fast  2602.63 at 1 mm, 2238.34 at 0.5 mm  14% > 5%      2        plate-25     north      none (slipped, and no roughened fixture suits it)
      clay-paste  flow  221.367 at 2 mm, 203.063 at 1 mm    8.27% > 2.5%  1        plate-40     north      aliquot 2 with serrated-25
      clay-paste  flow  242.953 at 2 mm, 236.693 at 1 mm    2.58% > 2.5%  2        serrated-25  north      none (out of aliquots)

      Samples that ran out
      sample      aliquots  tests that needed more
      clay-paste  2         flow

      Tests with a result: 0 of 3

      """
  })
}

test "a sample that starts with no aliquots is reported, and the others still run" with scenarios {
  with_tool(() => {
    result = run_changed([(`"aliquots": 4`, `"aliquots": 0`)])
    expect result.exit_code == 1 and not result.stderr.contains("hdpe")
    expect result.stdout.contains("hdpe        0         slow, fast\n")
    expect result.stdout.ends_with("Tests with a result: 1 of 3\n")
  })
}

test "a campaign with no samples has an empty report" with scenarios {
  with_tool(() => {
    write_file("empty.json", `{"rheometers": ["north"], "fixtures": {}, "samples": []}`)
    expect run_command("empty.json") == CommandResult {
      stdout: """
        Results: none

        Wall slip and repeats: none

        Samples that ran out: none

        Tests with a result: 0 of 0

        """,
    }
  })
}

test "a mistake in the file or the options runs nothing" with scenarios {
  with_tool(() => {
    expect run_changed([(`["plate-25"]`, `["cone"]`)]) == CommandResult {
      exit_code: 2,
      stderr: "labrun: hdpe/slow: there's no fixture named cone\n",
    }

    expect run_command("missing")
      == CommandResult { exit_code: 2, stderr: "labrun: \"missing\": no such file or folder\n" }
    expect run_command("campaign.json --speed 0") == CommandResult {
      exit_code: 2,
      stderr: "labrun: --speed: must be at least 1 (see --help)\n",
    }
  })
}

test "Ctrl-C stops the campaign, and the report says which aliquots were loaded" with scenarios {
  with_tool(() => {
    process = start_command("campaign.json --speed 1")
    wait(7m)  // The slow test is being read, and the paste's rheometer is warming up.
    process.signal(:int)
    expect process.wait_for_exit(1s) == 130
    expect process.stdout() == """
      Results
      sample      test  viscosity (Pa·s)                    aliquot  fixture      rheometer
      hdpe        slow  none (stopped)                      1        plate-25     north
      hdpe        fast  3184.86 at 1 mm, 3184.86 at 0.5 mm  2        serrated-25  south
      clay-paste  flow  none (stopped)

      Wall slip and repeats: none

      Samples that ran out: none

      Tests with a result: 1 of 3

      """
  })
}
