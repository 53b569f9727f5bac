import ./runs { Outcome, Readings }

const example: Str = embed "../examples/campaign.json"
const clean = Outcome.readings(Readings { first: 100, second: 99 })
const slipped = Outcome.readings(Readings { first: 100, second: 50 })
const all_fixtures: Set<Text> = Set.of(["plate-25", "plate-40", "serrated-25"])

// The example's schedule, with this many aliquots for hdpe's tests, which are slow and fast.
// `past` has those tests' runs on earlier days.
fn new_schedule(aliquots: Int, past: [(Str, Outcome)] = []) -> Schedule {
  plan = campaign.parse(example.replace(`"aliquots": 4`, "\"aliquots\": {aliquots}"))
  Schedule.new(plan, List.filled_by(past.size, index => {
    (name, outcome) = past[index]
    test = plan.samples[0].tests.first_where(test => test.name == name) else panic("slow or fast")
    PastRun {
      sample: "hdpe",
      test: name,
      shear_rate: test.shear_rate,
      gaps_mm: test.gaps_mm,
      tolerance: 5,
      run: Run { rheometer: "sold", aliquot: index + 1, fixture: "lost", outcome },
    }
  }))
}

// Starts the next test and finishes it at once. Returns what was run.
fn Schedule.play(edit self, outcome: Outcome, free: Set<Text> = all_fixtures) -> Text {
  job = @start_next(free) else return "nothing"
  @finish(job.id, Run { rheometer: "north", aliquot: 1, fixture: job.fixture, outcome })
  "{job.test.name} on {job.fixture}"
}

test "tests run in the file's order, and a repeat follows on a roughened fixture" {
  var schedule = new_schedule(4)
  expect schedule.play(clean) == "slow on plate-25"
  expect schedule.play(slipped) == "fast on plate-25"
  expect schedule.play(clean) == "flow on plate-40"
  expect schedule.play(clean, Set.of(["plate-25", "plate-40"])) == "nothing"
  expect schedule.play(clean) == "fast on serrated-25"
  expect not schedule.has_waiting_tests()
  expect schedule.records.all(record => record.status is :measured(_))
}

test "a repeat that slips ends the test, whether or not an aliquot is left" {
  var schedule = new_schedule(each(3, 4))
  expect schedule.play(slipped, Set.of(["serrated-25"])) == "fast on serrated-25"
  expect schedule.play(clean) == "slow on plate-25"
  expect schedule.play(clean) == "flow on plate-40"
  expect schedule.play(slipped) == "fast on serrated-25"
  expect not schedule.has_waiting_tests() and schedule.records[1].status is :slipped_again
}

test "a test whose fixtures are busy doesn't hold up the others" {
  var schedule = new_schedule(4)
  expect schedule.play(clean, Set()) == "nothing"
  expect schedule.play(clean, Set.of(["plate-40"])) == "flow on plate-40"
  expect schedule.play(clean, Set.of(["serrated-25"])) == "fast on serrated-25"
  expect schedule.play(clean) == "slow on plate-25"
}

test "a repeat doesn't take the aliquot that a first run is waiting to use" {
  var schedule = new_schedule(2)
  expect schedule.play(slipped, Set.of(["serrated-25"])) == "fast on serrated-25"
  expect schedule.records[1].status is :out_of_aliquots
  expect schedule.play(clean) == "slow on plate-25"
}

test "with too few aliquots, the tests that are listed last go without" {
  expect new_schedule(1).records.map(record => record.status) == [:open, :out_of_aliquots, :open]
}

test "a test that no roughened fixture suits isn't repeated, and costs no second aliquot" {
  var schedule = new_schedule(3)
  expect schedule.play(slipped) == "slow on plate-25"
  expect schedule.records[0].status is :no_roughened_fixture
  expect schedule.play(slipped) == "fast on plate-25"
  expect schedule.records[1].status is :open
}

test "only slip leads to a repeat" {
  var schedule = new_schedule(4)
  for outcome in [Outcome.out_of_range, :cut_short, clean] { _ = schedule.play(outcome) }
  expect not schedule.has_waiting_tests()
  expect schedule.records[..2].map(record => record.status) == [:out_of_range, :cut_short]
}

test "a test that's put back runs next" {
  var schedule = new_schedule(2)
  job = schedule.start_next(all_fixtures) else panic("every fixture is free")
  schedule.put_back(job.id)
  expect schedule.play(clean) == "slow on plate-25"
}
