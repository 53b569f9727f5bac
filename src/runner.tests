import sim
import ./campaign { Material, Sample, Surface, Test }
import ./stock { Aliquot }

data Mount { rheometer: Text, aliquot: Aliquot, fixture: Text }

// Rheometers that accept any order, so that a wrong one shows in `mounted` or `history`. A sample's
// name says where it slips.
shared type FakeRheometers { mounted: List<Mount> = [], history: List<Mount> = [] }

FakeRheometers is Rheometers {
  fn load(edit self, rheometer: Str, aliquot: Aliquot, fixture: Str) {
    @mounted.push(Mount { rheometer, aliquot, fixture })
    @history.push(Mount { rheometer, aliquot, fixture })
  }

  fn measure(self, rheometer: Str, _shear_rate: F64, gap_mm: F64) -> Viscosity? {
    mount = @mounted.first_where(mount => mount.rheometer == rheometer) else panic("it's empty")
    if gap_mm < 1.0 and slips(mount.aliquot.sample, mount.fixture) { 50 } else { 100 }
  }

  fn unload(edit self, rheometer: Str) { @mounted.retain(mount => mount.rheometer != rheometer) }
}

with Rheometers = FakeRheometers {}

fn is_rough(fixture: Str) -> Bool { fixture.starts_with("rough") }

fn slips(sample: Str, fixture: Str) -> Bool {
  sample == "greasy" or (sample == "slick" and not is_rough(fixture))
}

// A sample with one test for each list of fixtures.
fn sample(name: Str, aliquots: Size, suited: [List<Text>]) -> Sample {
  tests = List.filled_by(suited.size, index => Test {
    name: "test-{index}",
    shear_rate: 1.0,
    fixtures: suited[index].map(fixture => campaign.Name(fixture)),
  })

  Sample { name, aliquots, tolerance_percent: 5, material: Material { viscosity: 1.0 }, tests }
}

fn lab(rheometers: Size, samples: List<Sample>) -> Campaign {
  var fixtures = Map<campaign.Name, Surface>()
  for name in ["smooth-a", "smooth-b", "rough-a", "rough-b"] {
    fixtures[name] = if is_rough(name) { :roughened } else { :smooth }
  }

  Campaign { rheometers: List.filled_by(rheometers, index => "r{index}"), fixtures, samples }
}

// Three rheometers, and samples that compete for one roughened fixture.
fn busy_lab() -> Campaign {
  lab(3, [
    sample("sticky", 2, [["smooth-a"], ["smooth-a", "smooth-b"], ["smooth-b"]]),
    sample("slick", 4, [["smooth-a", "rough-a"], ["smooth-b", "rough-a"]]),
    sample("greasy", 3, [["smooth-b", "rough-a"]]),
  ])
}

fn is_safe() -> Bool {
  mounted = Rheometers.mounted
  history = Rheometers.history
  Set.of(mounted.map(mount => mount.fixture)).size == mounted.size
    and Set.of(mounted.map(mount => mount.rheometer)).size == mounted.size
    and Set.of(history.map(mount => mount.aliquot)).size == history.size
}

// Every rheometer is empty, and the records name just the runs that the rheometers saw.
fn expect_tidy_end(records: [Record]) {
  expect Rheometers.mounted.is_empty()
  expect records.sum(record => record.runs.size) == Rheometers.history.size
  for record in records {
    for run in record.runs {
      aliquot = Aliquot { sample: record.sample, number: run.aliquot }
      expect Rheometers.history.has(Mount {
        rheometer: run.rheometer,
        aliquot,
        fixture: run.fixture,
      })
    }
  }
}

test "in any order of events, no fixture is on two rheometers and no aliquot is loaded twice" {
  records = always(is_safe, () => simulate(() => run_campaign(busy_lab(), 1)))
  expect_tidy_end(records)
  expect records.map(record => record.status is :measured(_))
    == [true, true, false, true, true, false]
  expect records[2].status is :out_of_aliquots and records[2].runs.is_empty()
  expect records[5].status is :out_of_aliquots and records[5].runs.size == 3
}

test "a campaign that's stopped at any time leaves every rheometer empty" {
  records = always(is_safe, () => simulate(() => {
    tasks.limit_waits(30s * Sim.below(60), () => run_campaign(busy_lab(), 1))
  }))

  expect_tidy_end(records)
}

test "a stop during the warm-up spends no aliquot, and one after it does" {
  plan = lab(1, [sample("sticky", 1, [["smooth-a"]])])
  expect tasks.limit_waits(1m, () => run_campaign(plan, 1))[0].runs.is_empty()
  expect Rheometers.history.is_empty()

  record = tasks.limit_waits(3m, () => run_campaign(plan, 1))[0]
  expect record.status is :unfinished and record.runs.map(run => run.outcome) == [:interrupted]
}

fn minutes_to_run(plan: Campaign) -> Int {
  sim.set_max_delay(0ms)
  start = Clock.monotonic()
  _ = run_campaign(plan, 1)
  (Clock.monotonic() - start) / 1m
}

test "tests run at once, unless they need the same fixture or rheometer" {
  apart = sample("sticky", 3, [["smooth-a"], ["smooth-b"], ["rough-a"]])
  expect minutes_to_run(lab(3, [apart])) == 6
  expect minutes_to_run(lab(1, [apart])) == 18
  expect minutes_to_run(lab(3, [sample("sticky", 2, [["smooth-a"], ["smooth-a"]])])) == 12
}

test "repeats run at once too" {
  slick = sample("slick", 4, [["smooth-a", "rough-a"], ["smooth-b", "rough-b"]])
  expect minutes_to_run(lab(3, [slick])) == 12
}

table DrawnFixture | label: Str {
  smooth_a         | "smooth-a"
  smooth_b         | "smooth-b"
  rough_a          | "rough-a"
  rough_b          | "rough-b"
}

type Few = Int where 0 <= it <= 6
type DrawnTests = List<(DrawnFixture, DrawnFixture)> where it.size <= 4
data DrawnSample { aliquots: Few, tests: DrawnTests }

fn DrawnSample.named(self, name: Str) -> Sample {
  sample(name, @aliquots, @tests.map(((best, other)) => [Text(best.label), Text(other.label)]))
}

// The spec's rules for one test, judged by what the rheometers saw.
fn expect_rules_kept(record: Record, aliquots: Size) {
  for index, run in record.runs {
    expect record.test.fixtures.has(run.fixture) and 1 <= run.aliquot <= aliquots
    if index > 0 {
      expect slips(record.sample, record.runs[index - 1].fixture) and is_rough(run.fixture)
    }
  }

  is_done = record.runs.last() is some(run) and not slips(record.sample, run.fixture)
  match record.status {
    :measured(pair) => expect is_done and pair == Readings { first: 100, second: 100 }
    :out_of_aliquots => {
      used = Rheometers.history.count(mount => mount.aliquot.sample == record.sample)
      expect not is_done and used == aliquots
    }
    :no_roughened_fixture => {
      expect not is_done and record.runs.size == 1
      expect not record.test.fixtures.any(fixture => is_rough(fixture))
    }
    :unfinished | :out_of_range => panic("nothing stopped the run, and every reading is in range")
  }
}

test "any campaign ends, and keeps the rules" (
  extra_rheometers: Few,
  sticky: DrawnSample,
  slick: DrawnSample,
  greasy: DrawnSample,
) {
  plan = lab(1 + extra_rheometers, [
    greasy.named("greasy"),
    slick.named("slick"),
    sticky.named("sticky"),
  ])
  records = always(is_safe, () => simulate(() => run_campaign(plan, 1)))
  expect_tidy_end(records)

  for planned in plan.samples {
    own = records.filter(record => record.sample == planned.name)
    expect own.map(record => record.test) == planned.tests
    for index, record in own {
      expect record.runs.is_empty() == (index >= planned.aliquots)
      expect_rules_kept(record, planned.aliquots)
    }
  }
}
