// The ledger's bytes, which have to stay the same from one version to the next.
import server/scenarios { CommandResult, read_file, write_file }
import ../campaign { Campaign, Material, Sample, Test }
import ../main { expect_refusal, run_today, start_today, with_tool, write_campaign }
import ./samples { new_test, one_rheometer, paste }

// An earlier version wrote this for the campaign below, until its long test was cut short.
const old_ledger: Str = embed "old.ledger"

fn paste_campaign(long_aliquot: Int) -> Campaign {
  material = Material { ..paste.material, slips_above_pa: 500.0 }
  tests: List<Test> = [
    new_test("slow", 1.0),
    new_test("fast", 10.0, aliquot: 4),
    Test { ..new_test("long", 0.5, aliquot: long_aliquot), seconds_per_gap: 36_000 },
    new_test("creep", 0.1, aliquot: 2),
  ]
  one_rheometer([Sample { ..paste, aliquots: 7, material, tests }])
}

test "a ledger is written just as an earlier version wrote it" with scenarios {
  with_tool(() => {
    write_campaign(paste_campaign(long_aliquot: 5))
    start_today(1h).signal(:kill)
    expect read_file("lab.ledger") == old_ledger
  })
}

test "an earlier version's ledger is refused once a reading is edited" with scenarios {
  with_tool(() => {
    write_campaign(paste_campaign(long_aliquot: 5))
    write_file("lab.ledger", old_ledger.replace(`"first":200.`, `"first":150.`))
    expect_refusal("lab.ledger: the ledger is damaged")
  })
}

test "a campaign carries on from an earlier version's ledger with a torn end" with scenarios {
  with_tool(() => {
    write_file("lab.ledger", old_ledger + `{"sample":"pas`)
    write_campaign(paste_campaign(long_aliquot: 1))
    expect_refusal("paste/long: the ledger has aliquot 1 as spent on paste/slow")

    write_campaign(paste_campaign(long_aliquot: 5))
    result = run_today()
    expect result.exit_code == 0
    expect result.stdout == """
      Results
      sample  test   viscosity (Pa·s)            aliquot  fixture   rheometer
      paste   slow   300 at 1 mm, 300 at 0.5 mm  1        plate     north
      paste   fast   300 at 1 mm, 300 at 0.5 mm  6        serrated  north
      paste   long   300 at 1 mm, 300 at 0.5 mm  3        plate     north
      paste   creep  300 at 1 mm, 300 at 0.5 mm  2        plate     north

      Wall slip and repeats
      sample  test  viscosity (Pa·s)            difference  aliquot  fixture  rheometer  repeat
      paste   fast  200 at 1 mm, 150 at 0.5 mm  25% > 5%    4        plate    north      aliquot 6 with serrated

      Samples that ran out: none

      Aliquots left
      sample  left  cut short
      paste   1     1

      Tests with a result: 4 of 4

      """
  })
}
