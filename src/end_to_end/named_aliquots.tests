// Tests that name the aliquot that they're to run on.
import server/scenarios { CommandResult, read_file }
import ../campaign { Material, Name, Sample, Test }
import ../main {
  example, expect_refusal, replace_in_campaign, run_once, run_today, start_today, with_tool,
  write_campaign,
}
import ./judge { read_log }
import ./samples { melt, new_test, oil, one_rheometer, paste }

const wax = Sample { ..oil, name: "wax", material: Material { viscosity: 40.0 } }

const any_25_mm: List<Name> = ["plate-25", "serrated-25"]
const only_40_mm: List<Name> = ["plate-40"]

fn Sample.having(self, aliquots: Size, tests: List<Test>) -> Sample {
  Sample { ..self, aliquots, tests }
}

// What today's run of the command loads, as in "low 2".
fn load_today(sample: Sample) -> List<Text> {
  write_campaign(one_rheometer([sample]))
  read_log(run_today().stderr).map(run => "{run.test} {run.aliquot}")
}

test "a test runs on the aliquot that it names, and in its turn" with scenarios {
  with_tool(() => {
    write_campaign(one_rheometer([
      oil.having(5, [
        new_test("a", 1.0, any_25_mm),
        new_test("wide", 2.0, only_40_mm, aliquot: 1),
        new_test("bottom", 5.0, any_25_mm, aliquot: 5),
        new_test("b", 10.0, any_25_mm),
      ]),
      wax.having(2, [new_test("a", 1.0, any_25_mm), new_test("b", 2.0, any_25_mm, aliquot: 1)]),
    ]))
    result = run_once()
    expect result == CommandResult {
      stdout: """
        Results
        sample  test    viscosity (Pa·s)            aliquot  fixture   rheometer
        oil     a       250 at 1 mm, 250 at 0.5 mm  2        plate-25  north
        oil     wide    250 at 1 mm, 250 at 0.5 mm  1        plate-40  north
        oil     bottom  250 at 1 mm, 250 at 0.5 mm  5        plate-25  north
        oil     b       250 at 1 mm, 250 at 0.5 mm  3        plate-25  north
        wax     a       40 at 1 mm, 40 at 0.5 mm    2        plate-25  north
        wax     b       40 at 1 mm, 40 at 0.5 mm    1        plate-25  north

        Wall slip and repeats: none

        Samples that ran out
        sample  aliquots  tests that needed more
        wax     2         -

        Tests with a result: 6 of 6

        """,
      stderr: """
        running oil a on north (aliquot 2, plate-25)
        running oil wide on north (aliquot 1, plate-40)
        running oil bottom on north (aliquot 5, plate-25)
        running oil b on north (aliquot 3, plate-25)
        running wax a on north (aliquot 2, plate-25)
        running wax b on north (aliquot 1, plate-25)

        """,
    }
  })
}

test "with too few aliquots, a test that names one gets it first" with scenarios {
  with_tool(() => {
    write_campaign(one_rheometer([
      oil.having(2, [
        new_test("a", 1.0, any_25_mm),
        new_test("b", 2.0, any_25_mm),
        new_test("wide", 5.0, only_40_mm, aliquot: 1),
      ]),
    ]))
    result = run_once()
    expect result.exit_code == 1
    expect result.stdout == """
      Results
      sample  test  viscosity (Pa·s)            aliquot  fixture   rheometer
      oil     a     250 at 1 mm, 250 at 0.5 mm  2        plate-25  north
      oil     b     none (out of aliquots)
      oil     wide  250 at 1 mm, 250 at 0.5 mm  1        plate-40  north

      Wall slip and repeats: none

      Samples that ran out
      sample  aliquots  tests that needed more
      oil     2         b

      Tests with a result: 2 of 3

      """
  })
}

test "a first run and its repeat both pass over the aliquots that are named" with scenarios {
  hdpe = campaign.parse(example).samples[0]
  with_tool(() => {
    write_campaign(one_rheometer([
      hdpe.having(4, [
        new_test("fast", 10.0, any_25_mm),
        new_test("slow", 0.1, any_25_mm, aliquot: 1),
        new_test("medium", 1.0, any_25_mm, aliquot: 3),
      ]),
    ]))
    result = run_once()
    expect result.exit_code == 0
    expect result.stdout == """
      Results
      sample  test    viscosity (Pa·s)                    aliquot  fixture      rheometer
      hdpe    fast    3184.86 at 1 mm, 3184.86 at 0.5 mm  4        serrated-25  north
      hdpe    slow    20095.1 at 1 mm, 20095.1 at 0.5 mm  1        plate-25     north
      hdpe    medium  8000 at 1 mm, 8000 at 0.5 mm        3        plate-25     north

      Wall slip and repeats
      sample  test  viscosity (Pa·s)                    difference  aliquot  fixture   rheometer  repeat
      hdpe    fast  2602.63 at 1 mm, 2238.34 at 0.5 mm  14% > 5%    2        plate-25  north      aliquot 4 with serrated-25

      Samples that ran out
      sample  aliquots  tests that needed more
      hdpe    4         -

      Tests with a result: 3 of 3

      """
  })
}

test "an aliquot that the sample doesn't have runs nothing" with scenarios {
  (value, message) = each(
    ("5", "oil/wide: its sample has no aliquot 5"),
    ("0", "oil/wide: its sample has no aliquot 0"),
    ("99999999999999999999", "oil/wide: its sample has no aliquot 99999999999999999999"),
    ("1.5", `"samples[0].tests[1].aliquot": must be a whole number`),
  )
  with_tool(() => {
    write_campaign(one_rheometer([
      oil.having(4, [new_test("a", 1.0, any_25_mm), new_test("wide", 2.0, any_25_mm, aliquot: 99)]),
    ]))
    replace_in_campaign("99", value)
    expect run_once() == CommandResult { exit_code: 2, stderr: "labrun: {message}\n" }
  })
}

test "the last of very many aliquots can be named" with scenarios {
  many = 1_000_000_000_000_000
  with_tool(() => {
    slow = Test { ..melt.tests[0], aliquot: many }
    expect load_today(melt.having(many, [slow])) == ["slow {many}"]
    expect load_today(melt.having(many, [slow, new_test("creep", 0.1)])) == ["creep 1"]
  })
}

test "aliquots can be named from one day to the next" with scenarios {
  bottom = new_test("bottom", 1.0, any_25_mm, aliquot: 3)
  with_tool(() => {
    write_campaign(one_rheometer([
      oil.having(5, [bottom]),
      wax.having(1, [new_test("a", 1.0, any_25_mm), new_test("b", 2.0, any_25_mm)]),
    ]))
    first = run_today()
    expect first.exit_code == 1
    expect first.stdout == """
      Results
      sample  test    viscosity (Pa·s)            aliquot  fixture   rheometer
      oil     bottom  250 at 1 mm, 250 at 0.5 mm  3        plate-25  north
      wax     a       40 at 1 mm, 40 at 0.5 mm    1        plate-25  north
      wax     b       none (out of aliquots)

      Wall slip and repeats: none

      Samples that ran out
      sample  aliquots  tests that needed more
      wax     1         b

      Aliquots left
      sample  left  cut short
      oil     4     0
      wax     0     0

      Tests with a result: 2 of 3

      """

    write_campaign(one_rheometer([
      oil.having(5, [
        bottom,
        new_test("a", 2.0, any_25_mm),
        new_test("wide", 5.0, only_40_mm, aliquot: 1),
        new_test("b", 10.0, any_25_mm),
      ]),
      wax.having(3, [new_test("a", 1.0, any_25_mm), new_test("b", 2.0, any_25_mm, aliquot: 3)]),
    ]))
    second = run_today()
    expect second.exit_code == 0
    expect second.stdout == """
      Results
      sample  test    viscosity (Pa·s)            aliquot  fixture   rheometer
      oil     bottom  250 at 1 mm, 250 at 0.5 mm  3        plate-25  north
      oil     a       250 at 1 mm, 250 at 0.5 mm  2        plate-25  north
      oil     wide    250 at 1 mm, 250 at 0.5 mm  1        plate-40  north
      oil     b       250 at 1 mm, 250 at 0.5 mm  4        plate-25  north
      wax     a       40 at 1 mm, 40 at 0.5 mm    1        plate-25  north
      wax     b       40 at 1 mm, 40 at 0.5 mm    3        plate-25  north

      Wall slip and repeats: none

      Samples that ran out: none

      Aliquots left
      sample  left  cut short
      oil     1     0
      wax     1     0

      Tests with a result: 6 of 6

      """
  })
}

test "a test that slips on its named aliquot is repeated on a fresh one that isn't kept"
    with scenarios {
  with_tool(() => {
    tests: List<Test> = [new_test("low", 1.0, aliquot: 3), new_test("mid", 2.0, aliquot: 1)]
    expect load_today(paste.having(3, tests)) == ["low 3", "mid 1", "low 2"]

    // The next day's repeat runs on an aliquot that it names, if that's unspent.
    expect load_today(paste.having(3, tests)) == []
    expect load_today(paste.having(6, [tests[0], Test { ..tests[1], aliquot: 6 }])) == ["mid 6"]
  })
}

test "a named aliquot is spent by a kill once it's loaded, and not before" with scenarios {
  (time, number) = each((1m, 3), (3m, 1))
  with_tool(() => {
    sample = melt.having(3, [Test { ..melt.tests[0], aliquot: 3 }])
    write_campaign(one_rheometer([sample]))
    start_today(time).signal(:kill)
    expect load_today(sample) == ["slow {number}"]
  })
}

test "a repeat that names an aliquot gets it before a first run does" with scenarios {
  low_rate = new_test("low", 1.0)
  with_tool(() => {
    expect load_today(paste.having(1, [low_rate])) == ["low 1"]
    expect load_today(paste.having(2, [new_test("mid", 2.0), Test { ..low_rate, aliquot: 2 }]))
      == ["low 2"]
  })
}

test "nothing is kept for a test that's settled or has no fixture for its repeat" with scenarios {
  with_tool(() => {
    expect load_today(melt) == ["slow 1", "fast 2"]
    sample = melt.having(4, [
      Test { ..melt.tests[0], aliquot: 3 },
      Test { ..melt.tests[1], aliquot: 4 },
      new_test("creep", 0.1),
      new_test("flow", 0.2),
    ])
    expect load_today(sample) == ["creep 3", "flow 4"]

    // The file is still accepted, though other tests have now spent both.
    expect run_today().exit_code == 1
  })
}

test "an aliquot can't be named by two tests, or by a new one once it's spent" with scenarios {
  creep = new_test("creep", 0.1, aliquot: 2)
  with_tool(() => {
    write_campaign(one_rheometer([melt.having(3, [Test { ..melt.tests[0], aliquot: 2 }, creep])]))
    expect_refusal("melt/creep: melt/slow names aliquot 2 too")
    expect load_today(melt) == ["slow 1", "fast 2"]
    write_campaign(one_rheometer([melt.having(3, melt.tests + [creep])]))
    expect_refusal("melt/creep: the ledger has aliquot 2 as spent on melt/fast")
  })
}

// A melt whose fast test slips on a smooth plate, and has these fixtures and this aliquot.
fn melt_with(fixtures: List<Name>, aliquot: Int?) -> Sample {
  material = Material { viscosity: 100.0, slips_above_pa: 500.0, slip_length_mm: 0.2 }
  tests: List<Test> = [
    new_test("fast", 10.0, fixtures, aliquot),
    new_test("slow", 1.0, ["plate-25"]),
  ]
  Sample { ..melt, aliquots: 4, material, tests }
}

test "a test that's due a repeat can't name an aliquot that another spent" with scenarios {
  with_tool(() => {
    write_campaign(one_rheometer([melt_with(["plate-25"], aliquot: none)]))
    first = run_today()
    expect first.exit_code == 1
    expect first.stdout == """
      Results
      sample  test  viscosity (Pa·s)                                   aliquot  fixture   rheometer
      melt    fast  none (slipped, and no roughened fixture suits it)
      melt    slow  100 at 1 mm, 100 at 0.5 mm                         2        plate-25  north

      Wall slip and repeats
      sample  test  viscosity (Pa·s)                    difference   aliquot  fixture   rheometer  repeat
      melt    fast  71.4286 at 1 mm, 55.5556 at 0.5 mm  22.23% > 5%  1        plate-25  north      none (slipped, and no roughened fixture suits it)

      Samples that ran out: none

      Aliquots left
      sample  left  cut short
      melt    2     0

      Tests with a result: 1 of 2

      """

    before = read_file("lab.ledger")
    write_campaign(one_rheometer([melt_with(any_25_mm, aliquot: 2)]))
    expect run_today() == CommandResult {
      exit_code: 2,
      stderr: "labrun: melt/fast: the ledger has aliquot 2 as spent on melt/slow\n",
    }

    expect read_file("lab.ledger") == before

    // It may while it has no roughened fixture, and once it's settled.
    write_campaign(one_rheometer([melt_with(["plate-25"], aliquot: 2)]))
    expect run_today() == CommandResult { exit_code: 1, stdout: first.stdout }
    write_campaign(one_rheometer([melt_with(any_25_mm, aliquot: 4)]))
    second = run_today()
    expect second.exit_code == 0
    expect second.stdout == """
      Results
      sample  test  viscosity (Pa·s)            aliquot  fixture      rheometer
      melt    fast  100 at 1 mm, 100 at 0.5 mm  4        serrated-25  north
      melt    slow  100 at 1 mm, 100 at 0.5 mm  2        plate-25     north

      Wall slip and repeats
      sample  test  viscosity (Pa·s)                    difference   aliquot  fixture   rheometer  repeat
      melt    fast  71.4286 at 1 mm, 55.5556 at 0.5 mm  22.23% > 5%  1        plate-25  north      aliquot 4 with serrated-25

      Samples that ran out: none

      Aliquots left
      sample  left  cut short
      melt    1     0

      Tests with a result: 2 of 2

      """
    write_campaign(one_rheometer([melt_with(any_25_mm, aliquot: 2)]))
    expect run_today() == CommandResult { stdout: second.stdout }
  })
}

test "a test may go on naming the aliquot that it spent itself, and gets the lowest free one"
    with scenarios {
  with_tool(() => {
    write_campaign(one_rheometer([melt_with(["plate-25"], aliquot: 3)]))
    first = run_today()
    expect first.exit_code == 1
    expect first.stdout == """
      Results
      sample  test  viscosity (Pa·s)                                   aliquot  fixture   rheometer
      melt    fast  none (slipped, and no roughened fixture suits it)
      melt    slow  100 at 1 mm, 100 at 0.5 mm                         1        plate-25  north

      Wall slip and repeats
      sample  test  viscosity (Pa·s)                    difference   aliquot  fixture   rheometer  repeat
      melt    fast  71.4286 at 1 mm, 55.5556 at 0.5 mm  22.23% > 5%  3        plate-25  north      none (slipped, and no roughened fixture suits it)

      Samples that ran out: none

      Aliquots left
      sample  left  cut short
      melt    2     0

      Tests with a result: 1 of 2

      """

    write_campaign(one_rheometer([melt_with(any_25_mm, aliquot: 3)]))
    second = run_today()
    expect second.exit_code == 0
    expect second.stdout == """
      Results
      sample  test  viscosity (Pa·s)            aliquot  fixture      rheometer
      melt    fast  100 at 1 mm, 100 at 0.5 mm  2        serrated-25  north
      melt    slow  100 at 1 mm, 100 at 0.5 mm  1        plate-25     north

      Wall slip and repeats
      sample  test  viscosity (Pa·s)                    difference   aliquot  fixture   rheometer  repeat
      melt    fast  71.4286 at 1 mm, 55.5556 at 0.5 mm  22.23% > 5%  3        plate-25  north      aliquot 2 with serrated-25

      Samples that ran out: none

      Aliquots left
      sample  left  cut short
      melt    1     0

      Tests with a result: 2 of 2

      """
  })
}
