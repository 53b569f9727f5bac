import ./runs { Outcome, Readings, Run }

const example: Str = embed "../examples/campaign.json"

// The example's hdpe/fast, cut short on aliquot 3.
const earlier = PastRun {
  sample: "hdpe",
  test: "fast",
  shear_rate: 10.0,
  gaps_mm: [1.0, 0.5],
  tolerance: 5,
  run: Run { rheometer: "north", aliquot: 3, fixture: "plate-25", outcome: :cut_short },
}

// Why the example is refused once a piece of it is replaced, or none if it isn't.
fn complaint(piece: Str, replacement: Str) -> Text? {
  expect example.contains(piece)
  plan = campaign.parse(example.replace(piece, replacement))
  check(plan, [earlier]) catch e { return e.message }
  none
}

test "a test that has been run can't be removed, or have other settings" {
  rate = `"shear_rate": 10`
  (piece, replacement, rule) = each(
    (`"fast"`, `"quick"`, "it can't be removed"),
    (`"hdpe"`, `"HDPE"`, "it can't be removed"),
    (rate, "{rate}.000000000000002", "its shear rate must stay 10"),
    (rate, "{rate}, \"gaps_mm\": [1, 0.4]", "its gaps must stay 1 and then 0.5 mm"),
    (rate, "{rate}, \"gaps_mm\": [0.5, 1]", "its gaps must stay 1 and then 0.5 mm"),
    (`"tolerance_percent": 5`, `"tolerance_percent": 5.01`, "its sample's tolerance must stay 5%"),
  )
  expect complaint(piece, replacement) == "hdpe/fast: it has a run in the ledger, so {rule}"
}

test "a sample's aliquots go by the highest number that's spent, and not by how many are" {
  expect complaint(`"aliquots": 4`, `"aliquots": 3`) is none
  expect complaint(`"aliquots": 4`, `"aliquots": 2`)
    == "hdpe: the ledger has aliquot 3 as spent, but `aliquots` is 2"
}

test "a test that has had no run can't name an aliquot that's spent" {
  expect complaint(`"slow"`, `"slow", "aliquot": 3`)
    == "hdpe/slow: the ledger has aliquot 3 as spent on hdpe/fast"
}

const clean = Outcome.readings(Readings { first: 100, second: 100 })
const slipped = Outcome.readings(Readings { first: 100, second: 50 })

// Whether hdpe/slow may name aliquot 3, after runs that ended in these ways.
fn may_name_spent(outcomes: [Outcome], lists_roughened: Bool) -> Bool {
  var plan = campaign.parse(example), past: List<PastRun> = [earlier]
  plan.samples[0].tests[0].aliquot = 3
  if lists_roughened { plan.samples[0].tests[0].fixtures.push("serrated-25") }
  for index, outcome in outcomes {
    run = Run { ..earlier.run, aliquot: index + 1, outcome }
    past.push(PastRun { ..earlier, test: "slow", shear_rate: 0.1, run })
  }

  check(plan, past) catch _ { return false }
  true
}

test may_name_spent {
  [:cut_short], false          => false
  [slipped], true              => false
  [slipped, :cut_short], true  => false
  [slipped], false             => true
  [slipped, :cut_short], false => true
  [clean], true                => true
  [:out_of_range], true        => true
  [slipped, slipped], true     => true
}

test "an edit that goes against no earlier run is accepted" {
  (piece, replacement) = each(
    (`"north"`, `"east"`),
    (`"plate-25"`, `"cone"`),
    (`"viscosity": 8000`, `"viscosity": 9000`),
    (`"shear_rate": 10`, `"shear_rate": 1e1, "gaps_mm": [1.0, 0.50], "seconds_per_gap": 1`),
    (`"tolerance_percent": 5`, `"tolerance_percent": 5.00`),
    (`"slow"`, `"creep"`),
    (`"slow"`, `"slow", "aliquot": 2`),
    (`"fast"`, `"fast", "aliquot": 3`),
    (`"fast"`, `"fast", "aliquot": 4`),
    (`"shear_rate": 0.1`, `"shear_rate": 0.2`),
    (`"tolerance_percent": 3`, `"tolerance_percent": 4`),
  )
  expect complaint(piece, replacement) is none
}
