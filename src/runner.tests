import io
import sim
import ./campaign { Sample, Test }
import ./edits
import ./made_up { DrawnCampaign, HalfMinutes, foresee, is_in_range, is_rough, lab, sample, slips }
import ./slip { Millionths }
import ./stock { Aliquot }

data Mount { rheometer: Text, aliquot: Aliquot, fixture: Text }

// Rheometers that accept any order, so that a wrong one shows in `mounted` or `history`.
shared type FakeRheometers { mounted: List<Mount> = [], history: List<Mount> = [] }

FakeRheometers is Rheometers {
  fn load(edit self, rheometer: Str, aliquot: Aliquot, fixture: Str) {
    @mounted.push(Mount { rheometer, aliquot, fixture })
    @history.push(Mount { rheometer, aliquot, fixture })
  }

  fn measure(self, rheometer: Str, shear_rate: F64, gap_mm: F64) -> Viscosity? {
    mount = @mounted.first_where(mount => mount.rheometer == rheometer) else panic("it's empty")
    if not is_in_range(mount.aliquot.sample, mount.fixture, shear_rate, gap_mm) { return none }
    pair = readings_of(mount.aliquot, mount.fixture)
    if gap_mm == 1.0 { pair.first } else { pair.second }
  }

  fn unload(edit self, rheometer: Str) { @mounted.retain(mount => mount.rheometer != rheometer) }
}

// A ledger that can be written `room` more times.
shared type FakeLedger { runs: List<PastRun> = [], room: Size = 1000, is_full: Bool = false }

FakeLedger is Ledger {
  fn record(edit self, entry: PastRun) -> Bool {
    @is_full = @room == 0
    if @is_full { return false }
    @room -= 1
    @runs.retain(other => other.sample != entry.sample or other.run.aliquot != entry.run.aliquot)
    @runs.push(entry)
    true
  }

  fn check_for_failure(self) -> io.Error? {
    if @is_full { io.error("ledger", :full) } else { none }
  }
}

with Rheometers = FakeRheometers {}, Ledger = FakeLedger {}

// These differ by aliquot and by gap, so that readings from another run or in the wrong order show.
fn readings_of(aliquot: Aliquot, fixture: Str) -> Readings {
  Readings {
    first: Millionths(100 + aliquot.number),
    second: Millionths(if slips(aliquot.sample, fixture) { 50 } else { 99 + aliquot.number }),
  }
}

// Three rheometers, and samples that compete for one roughened fixture.
fn busy_lab() -> Campaign {
  lab(3, [
    sample("sticky", 2, [["smooth-a"], ["smooth-a", "smooth-b"], ["smooth-b"]]),
    sample("slick", 4, [["smooth-a", "rough-a"], ["smooth-b", "rough-a"]]),
    sample("greasy", 3, [["smooth-b", "rough-a"]]),
  ])
}

fn is_safe() -> Bool {
  mounted = Rheometers.mounted
  history = Rheometers.history
  Set.of(mounted.map(mount => mount.fixture)).size == mounted.size
    and Set.of(mounted.map(mount => mount.rheometer)).size == mounted.size
    and Set.of(history.map(mount => mount.aliquot)).size == history.size
}

// Every rheometer is empty, and the records and the ledger name just the runs that the rheometers
// saw.
fn expect_tidy_end(records: [Record]) {
  expect Rheometers.mounted.is_empty()
  expect records.sum(record => record.runs.size) == Rheometers.history.size
  expect Ledger.runs.size == Rheometers.history.size
  for record in records {
    own = Ledger.runs.filter(past => past.sample == record.sample and past.test == record.test.name)
    expect own.map(past => past.run) == record.runs
    for run in record.runs {
      aliquot = Aliquot { sample: record.sample, number: run.aliquot }
      expect Rheometers.history.has(Mount {
        rheometer: run.rheometer,
        aliquot,
        fixture: run.fixture,
      })
    }
  }
}

test "in any order of events, no fixture is on two rheometers and no aliquot is loaded twice" {
  records = always(is_safe, () => simulate(() => run_campaign(busy_lab(), 1)))
  expect_tidy_end(records)
  expect records.map(record => record.status is :measured(_))
    == [true, true, false, true, true, false]
  expect records[2].status is :out_of_aliquots and records[2].runs.is_empty()
  expect records[5].status is :slipped_again and records[5].runs.size == 2
}

test "a campaign that's stopped at any time leaves every rheometer empty" {
  records = always(is_safe, () => simulate(() => {
    tasks.limit_waits(30s * Sim.below(60), () => run_campaign(busy_lab(), 1))
  }))

  expect_rules_kept(busy_lab(), records, was_stopped: true)
}

test "a stop during the warm-up spends no aliquot, and one after it does" {
  plan = lab(1, [sample("sticky", 1, [["smooth-a"]])])
  expect tasks.limit_waits(1m, () => run_campaign(plan, 1))[0].runs.is_empty()
  expect Rheometers.history.is_empty()

  record = tasks.limit_waits(3m, () => run_campaign(plan, 1))[0]
  expect record.status is :cut_short and record.runs.map(run => run.outcome) == [:cut_short]
}

fn minutes_to_run(plan: Campaign) -> Int {
  sim.set_max_delay(0ms)
  start = Clock.monotonic()
  _ = run_campaign(plan, 1)
  (Clock.monotonic() - start) / 1m
}

test "tests run at once, unless they need the same fixture or rheometer" {
  apart = sample("sticky", 3, [["smooth-a"], ["smooth-b"], ["rough-a"]])
  expect minutes_to_run(lab(3, [apart])) == 6
  expect minutes_to_run(lab(1, [apart])) == 18
  expect minutes_to_run(lab(3, [sample("sticky", 2, [["smooth-a"], ["smooth-a"]])])) == 12
}

test "repeats run at once on different fixtures" {
  slick = sample("slick", 4, [["smooth-a", "rough-a"], ["smooth-b", "rough-b"]])
  expect minutes_to_run(lab(3, [slick])) == 12
}

// Each run has the outcome that its own aliquot gave, and only slip led to a second.
fn expect_true_runs(record: Record, planned: Sample, was_stopped: Bool) {
  expect record.runs.size <= 2
  for index, run in record.runs {
    expect record.test.fixtures.has(run.fixture) and 1 <= run.aliquot <= planned.aliquots
    if index > 0 { expect is_rough(run.fixture) }

    ending = foresee(record.sample, record.test, run.fixture)
    aliquot = Aliquot { sample: record.sample, number: run.aliquot }
    match run.outcome {
      :readings(pair) =>
        expect ending != :out_of_range and pair == readings_of(aliquot, run.fixture)
      :out_of_range => expect ending == :out_of_range
      :cut_short => expect was_stopped
    }

    if index < record.runs.size - 1 { expect ending == :slipped and run.outcome != :cut_short }
  }
}

// Whether the test has had no run, or its last one slipped.
fn needs_run(record: Record) -> Bool {
  run = record.runs.last() else return true
  run.outcome != :cut_short and foresee(record.sample, record.test, run.fixture) == :slipped
}

// The status follows from the test's last run. `own` is all of its sample's records.
fn expect_true_status(record: Record, own: [Record], planned: Sample, was_stopped: Bool) {
  outcome = record.runs.last()?.outcome
  has_rough_fixture = record.test.fixtures.any(fixture => is_rough(fixture))
  match record.status {
    :measured(pair) => expect not needs_run(record) and outcome == :readings(pair)
    :out_of_range => expect outcome == :out_of_range
    :slipped_again => expect needs_run(record) and record.runs.size == 2
    :out_of_aliquots => {
      used = Rheometers.history.count(mount => mount.aliquot.sample == record.sample)
      set_aside = own.count(other => other.status is :open and needs_run(other))
      expect needs_run(record) and record.runs.size < 2 and used + set_aside == planned.aliquots
    }
    :no_roughened_fixture => {
      expect needs_run(record) and record.runs.size == 1 and not has_rough_fixture
    }
    :open => {
      expect was_stopped
      awaits_repeat = needs_run(record) and record.runs.size == 1 and has_rough_fixture
      expect outcome is none or awaits_repeat
    }
    :cut_short => expect was_stopped and outcome == :cut_short
    :unjudged => panic("every test has been judged")
  }
}

// Whether the test isn't settled by these runs, and lists a fixture that it may use.
fn is_due(sample_name: Str, test: Test, past: [PastRun]) -> Bool {
  endings = past
    .filter(earlier => earlier.sample == sample_name and earlier.test == test.name)
    .filter(earlier => earlier.run.outcome != :cut_short)
    .map(earlier => foresee(sample_name, test, earlier.run.fixture))
  endings.is_empty() or (endings == [:slipped] and test.fixtures.any(fixture => is_rough(fixture)))
}

// The test that spent the aliquot that this one names.
fn spender(sample_name: Str, test: Test, past: [PastRun]) -> Text? {
  past.first_where(it => it.sample == sample_name and it.run.aliquot == test.aliquot)?.test
}

// The aliquot that the test names, if that's unspent after these runs and the test is due another.
fn awaited_aliquot(record: Record, past: [PastRun]) -> Int? {
  if spender(record.sample, record.test, past) is not none { return none }
  if is_due(record.sample, record.test, past) { record.test.aliquot } else { none }
}

// A test that awaits an aliquot runs on it. Any other run since `past` takes the lowest that's
// left, though a stop may have a lower one handed back.
fn expect_true_aliquots(records: [Record], past: [PastRun], was_stopped: Bool) {
  for record in records {
    own = records.filter(other => other.sample == record.sample)
    kept = own.filter_map(other => awaited_aliquot(other, past))
    spent = own.flat_map(other => other.runs.map(run => run.aliquot))
    awaited = awaited_aliquot(record, past)
    today = record.runs[record.recalled..]
    if awaited is not none and today.is_empty() { expect was_stopped and record.status is :open }

    // A test that names an aliquot only gets another once it has had that one.
    if record.test.aliquot is some(number) and not today.is_empty() {
      expect record.runs[..=record.recalled].any(run => run.aliquot == number)
    }

    for index, run in today {
      if index == 0 and awaited is not none {
        expect run.aliquot == awaited
      } else {
        expect not kept.has(run.aliquot)
        for lower in 1..run.aliquot { expect was_stopped or spent.has(lower) }
      }
    }
  }
}

// The spec's rules, judged by what the rheometers saw.
fn expect_rules_kept(plan: Campaign, records: [Record], was_stopped: Bool) {
  expect_tidy_end(records)
  expect_true_aliquots(records, [], was_stopped)
  for planned in plan.samples {
    own = records.filter(record => record.sample == planned.name)
    expect own.map(record => record.test) == planned.tests
    shared_out = planned.aliquots - planned.tests.count(test => test.aliquot is not none)
    for index, record in own {
      went_without = record.runs.is_empty() and record.status is :out_of_aliquots
      place = planned.tests[..index].count(test => test.aliquot is none)
      expect went_without == (record.test.aliquot is none and place >= shared_out)
      expect_true_runs(record, planned, was_stopped)
      expect_true_status(record, own, planned, was_stopped)
    }
  }
}

test "any campaign ends, and keeps the rules" (drawn: DrawnCampaign) {
  plan = drawn.plan()
  records = always(is_safe, () => simulate(() => run_campaign(plan, 1)))
  expect_rules_kept(plan, records, was_stopped: false)
}

test "any campaign keeps the rules if it's stopped" (drawn: DrawnCampaign, stop: HalfMinutes) {
  plan = drawn.plan()
  records = always(is_safe, () => simulate(() => {
    tasks.limit_waits(30s * stop, () => run_campaign(plan, 1))
  }))

  expect_rules_kept(plan, records, was_stopped: true)
}

test "a ledger that can't be written stops every rheometer, and only what it saved is a result" {
  Ledger.room = each(0..16)  // The campaign has up to eight runs, and writes each twice.
  records = always(is_safe, () => simulate(() => run_campaign(busy_lab(), 1)))
  expect Ledger.is_full == records.any(record => record.status is :unjudged | :open | :cut_short)
  expect_rules_kept(busy_lab(), records, was_stopped: Ledger.is_full)
}

test "a ledger that can't be written stops the rheometers at once, and not when their runs end" {
  var sticky = sample("sticky", 2, [["smooth-a"], ["smooth-b"]])
  sticky.tests[1].seconds_per_gap = 3600
  Ledger.room = 2
  expect minutes_to_run(lab(2, [sticky])) == 6
}

// A day that's stopped at this time, or when its ledger has been written this often. Then the
// aliquots that the tests name move up by `shift`, and every test may be given other fixtures.
data Day { stop: HalfMinutes, room: Writes, shift: Shift, fixtures: Fixtures }
type Fixtures = unchanged | only_smooth | smooth_and_rough
type Shift = Int where 0 <= it <= 2
type Writes = Int where 0 <= it <= 30
type Days = List<Day> where it.size <= 3

// Past a sample's last aliquot comes naming none, from which one test may move on to the first.
fn Day.edit_file(self, take plan: Campaign) -> Campaign {
  for edit planned in plan.samples {
    var taken = Set<Int>()
    for edit test in planned.tests {
      number = ((test.aliquot else 0) + @shift) % (planned.aliquots + 1)
      test.aliquot = if number > 0 and taken.add(number) { number } else { none }
      match @fixtures {
        :unchanged => {}
        :only_smooth => test.fixtures = ["smooth-a"]
        :smooth_and_rough => test.fixtures = ["smooth-a", "rough-a"]
      }
    }
  }

  plan
}

fn is_accepted(plan: Campaign, past: [PastRun]) -> Bool {
  edits.check(plan, past) catch _ { return false }
  true
}

fn should_be_refused(plan: Campaign, past: [PastRun]) -> Bool {
  plan.samples.any(planned => planned.tests.any(test => {
    spender(planned.name, test, past) is some(other)
      and other != test.name
      and is_due(planned.name, test, past)
  }))
}

test "any campaign keeps the rules over several days" (drawn: DrawnCampaign, days: Days) {
  var plan = drawn.plan()
  var settled = Map<Int, Record>()
  for day in days.map(day => some(day)) + [none] {
    (Ledger.room, Ledger.is_full) = (day?.room else 1000, false)
    past = copy Ledger.runs
    records = always(is_safe, () => simulate(() => {
      tasks.limit_waits(
        day.map(it => 30s * it.stop) else forever,
        () => run_campaign(plan, 1, past),
      )
    }))

    expect_tidy_end(records)
    expect_true_aliquots(records, past, was_stopped: day is not none)
    for id, record in settled {
      expect records[id].runs == record.runs and records[id].status == record.status
    }

    for id, record in records {
      expect record.runs.count(run => run.outcome != :cut_short) <= 2
      if day is none { expect record.status is not :unjudged | :open | :cut_short }
      if record.status is :measured(_) | :slipped_again | :out_of_range { settled[id] = record }
    }

    // A file that hasn't been edited is never refused.
    expect is_accepted(plan, Ledger.runs)
    edited = (day else break).edit_file(plan)
    expect is_accepted(edited, Ledger.runs) == not should_be_refused(edited, Ledger.runs)
    if is_accepted(edited, Ledger.runs) { plan = edited }
  }
}

test "an aliquot that's handed back is still kept for its test" {
  var sticky = sample("sticky", 2, [["smooth-a"], ["smooth-b"]])
  sticky.tests[1].aliquot = 1
  var shared_lab = Lab.new(lab(2, [sticky]), [])
  for _ in 0..2 {
    (_, unnamed) = shared_lab.reserve_next("r0") else panic("both tests are queued")
    (_, named) = shared_lab.reserve_next("r1") else panic("both tests are queued")
    numbers = [unnamed.aliquot.number, named.aliquot.number]
    shared_lab.hand_back("r1", take named)
    shared_lab.hand_back("r0", take unnamed)
    expect numbers == [2, 1]
  }
}
