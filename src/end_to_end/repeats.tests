// Which tests are repeated, and the limit of one repeat.
import server/scenarios
import ../campaign { Material, Name, Sample, Test }
import ../main { run_once, with_tool, write_campaign }
import ./samples { new_test, one_rheometer, paste }

const slips_on_any = Sample {
  ..paste,
  material: Material { viscosity: 300.0, slip_length_mm: 0.5, roughened_slip_length_mm: 0.25 },
}

const plate_or_grit: List<Name> = ["plate", "grit"]

test "readings that differ by just the tolerance aren't repeated" with scenarios {
  flow = Sample { ..paste, tests: [new_test("flow", 1.0)] }
  with_tool(() => {
    write_campaign(one_rheometer([
      Sample { ..flow, name: "at-limit", tolerance_percent: 25 },
      Sample { ..flow, name: "over-limit", tolerance_percent: 24.99 },
    ]))
    result = run_once()
    expect result.exit_code == 0
    expect result.stdout == """
      Results
      sample      test  viscosity (Pa·s)            aliquot  fixture   rheometer
      at-limit    flow  200 at 1 mm, 150 at 0.5 mm  1        plate     north
      over-limit  flow  300 at 1 mm, 300 at 0.5 mm  2        serrated  north

      Wall slip and repeats
      sample      test  viscosity (Pa·s)            difference    aliquot  fixture  rheometer  repeat
      over-limit  flow  200 at 1 mm, 150 at 0.5 mm  25% > 24.99%  1        plate    north      aliquot 2 with serrated

      Samples that ran out
      sample      aliquots  tests that needed more
      over-limit  2         -

      Tests with a result: 2 of 2

      """
  })
}

test "a test whose repeat slips too isn't run a third time" with scenarios {
  with_tool(() => {
    tests: List<Test> = [new_test("flow", 1.0, plate_or_grit)]
    write_campaign(one_rheometer([Sample { ..slips_on_any, aliquots: 6, tests }]))
    result = run_once()
    expect result.exit_code == 1
    expect result.stdout == """
      Results
      sample  test  viscosity (Pa·s)                    aliquot  fixture  rheometer
      paste   flow  none (slipped again when repeated)

      Wall slip and repeats
      sample  test  viscosity (Pa·s)            difference   aliquot  fixture  rheometer  repeat
      paste   flow  150 at 1 mm, 100 at 0.5 mm  33.34% > 5%  1        plate    north      aliquot 2 with grit
      paste   flow  200 at 1 mm, 150 at 0.5 mm  25% > 5%     2        grit     north      none (slipped again when repeated)

      Samples that ran out: none

      Tests with a result: 0 of 1

      """
  })
}

test "a test that slipped again didn't need more, even if none is left" with scenarios {
  with_tool(() => {
    tests: List<Test> = [new_test("low", 1.0, plate_or_grit), new_test("high", 10.0, plate_or_grit)]
    write_campaign(one_rheometer([Sample { ..slips_on_any, aliquots: 3, tests }]))
    result = run_once()
    expect result.exit_code == 1
    expect result.stdout == """
      Results
      sample  test  viscosity (Pa·s)                    aliquot  fixture  rheometer
      paste   low   none (slipped again when repeated)
      paste   high  none (out of aliquots)

      Wall slip and repeats
      sample  test  viscosity (Pa·s)            difference   aliquot  fixture  rheometer  repeat
      paste   low   150 at 1 mm, 100 at 0.5 mm  33.34% > 5%  1        plate    north      aliquot 3 with grit
      paste   low   200 at 1 mm, 150 at 0.5 mm  25% > 5%     3        grit     north      none (slipped again when repeated)
      paste   high  150 at 1 mm, 100 at 0.5 mm  33.34% > 5%  2        plate    north      none (out of aliquots)

      Samples that ran out
      sample  aliquots  tests that needed more
      paste   3         high

      Tests with a result: 0 of 2

      """
  })
}

test "a first run that slipped on a roughened fixture still gets its repeat" with scenarios {
  with_tool(() => {
    tests: List<Test> = [new_test("flow", 1.0, ["grit", "serrated"])]
    write_campaign(one_rheometer([Sample { ..slips_on_any, aliquots: 5, tests }]))
    result = run_once()
    expect result.exit_code == 1
    expect result.stdout == """
      Results
      sample  test  viscosity (Pa·s)                    aliquot  fixture  rheometer
      paste   flow  none (slipped again when repeated)

      Wall slip and repeats
      sample  test  viscosity (Pa·s)            difference  aliquot  fixture  rheometer  repeat
      paste   flow  200 at 1 mm, 150 at 0.5 mm  25% > 5%    1        grit     north      aliquot 2 with grit
      paste   flow  200 at 1 mm, 150 at 0.5 mm  25% > 5%    2        grit     north      none (slipped again when repeated)

      Samples that ran out: none

      Tests with a result: 0 of 1

      """
  })
}
