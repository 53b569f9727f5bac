// Mistakes in the campaign file or the options, which are refused before anything is loaded.
import server/scenarios { CommandResult, run_command, write_file }
import ../campaign { Material, Sample, Test }
import ../main { example, expect_refusal, replace_in_campaign, run_once, with_tool, write_campaign }
import ./samples { new_test, one_rheometer, paste }

test "a mistake in the file or the options runs nothing" with scenarios {
  with_tool(() => {
    replace_in_campaign(`["plate-25"]`, `["cone"]`)
    expect run_once() == CommandResult {
      exit_code: 2,
      stderr: "labrun: hdpe/slow: there's no fixture named cone\n",
    }

    write_file("campaign.json", example.replace(`"roughened"`, `"rough"`))
    expect run_once() == CommandResult {
      exit_code: 2,
      stderr: "labrun: \"fixtures.serrated-25\": must be smooth or roughened\n",
    }

    write_file("campaign.json", example)
    expect run_command("missing")
      == CommandResult { exit_code: 2, stderr: "labrun: \"missing\": no such file or folder\n" }
    expect run_command("campaign.json --speed 0") == CommandResult {
      exit_code: 2,
      stderr: "labrun: --speed: must be at least 1 (see --help)\n",
    }
  })
}

test "a fixture with a mistake is named without the file's escapes" with scenarios {
  with_tool(() => {
    replace_in_campaign(`"roughened"`, `"roughened", "c\u00f4ne": "rough"`)
    expect run_once() == CommandResult {
      exit_code: 2,
      stderr: "labrun: \"fixtures.cône\": must be smooth or roughened\n",
    }
  })
}

test "a mistake in the campaign file creates no ledger" with scenarios {
  with_tool(() => {
    write_campaign(one_rheometer([paste, paste]))
    expect_refusal("two samples are named paste")
  })
}

const slips_on_smooth = Sample {
  ..paste,
  material: Material { viscosity: 300.0, slip_length_mm: 1.0 },
}

test "gaps that are too close to show slip run nothing" with scenarios {
  flow = Test { ..new_test("flow", 1.0), gaps_mm: [1.0, 0.95] }
  high = Test { ..new_test("high", 10.0), gaps_mm: [1.0, 1.49] }
  rule = "the wider gap must be at least 1.5 times the narrower, or slip can't be seen"
  with_tool(() => {
    write_campaign(one_rheometer([Sample { ..slips_on_smooth, tests: [flow] }]))
    expect run_once() == CommandResult { exit_code: 2, stderr: "labrun: paste/flow: {rule}\n" }
    write_campaign(one_rheometer([
      Sample { ..slips_on_smooth, tests: [new_test("low", 1.0), high] },
    ]))
    expect run_once() == CommandResult { exit_code: 2, stderr: "labrun: paste/high: {rule}\n" }
  })
}

test "one gap may be just 1.5 times the other, in either order" with scenarios {
  with_tool(() => {
    tests: List<Test> = [
      Test { ..new_test("low", 1.0, ["plate", "grit"]), gaps_mm: [0.2, 0.3] },
      Test { ..new_test("high", 10.0, ["plate", "grit"]), gaps_mm: [1.2, 0.8] },
    ]
    write_campaign(one_rheometer([Sample { ..slips_on_smooth, aliquots: 4, tests }]))
    result = run_once()
    expect result.exit_code == 0
    expect result.stdout == """
      Results
      sample  test  viscosity (Pa·s)              aliquot  fixture  rheometer
      paste   low   300 at 0.2 mm, 300 at 0.3 mm  3        grit     north
      paste   high  300 at 1.2 mm, 300 at 0.8 mm  4        grit     north

      Wall slip and repeats
      sample  test  viscosity (Pa·s)                      difference   aliquot  fixture  rheometer  repeat
      paste   low   27.2727 at 0.2 mm, 39.1304 at 0.3 mm  30.31% > 5%  1        plate    north      aliquot 3 with grit
      paste   high  112.5 at 1.2 mm, 85.7143 at 0.8 mm    23.81% > 5%  2        plate    north      aliquot 4 with grit

      Samples that ran out
      sample  aliquots  tests that needed more
      paste   4         -

      Tests with a result: 2 of 2

      """
  })
}
