// The queue: which test runs next, and whether one that slips is repeated. Nothing here waits or
// uses a port. `Schedule.new` is in recall.stet.
part recall

import ./campaign { Campaign, Sample, Test }
import ./record { Record, Status, fits, has_fitting_fixture }
import ./runs { PastRun, Run }
import ./slip { Percent }

// A test that has left the queue, the fixture that it's to run on and any aliquot that's kept for
// it.
pub data Job { id: Size, sample: Text, test: Test, fixture: Text, kept: Int? }

// A test is promised an aliquot as it joins the queue. So a repeat can't take the one that a first
// run is waiting to use, and no test waits for an aliquot that will never come. An aliquot
// that's kept for a test is promised before any other.
pub type Schedule {
  pub readonly records: List<Record> = [],  // indexed by a Job's id
  pub readonly queue: List<Size> = [],
  spare: Map<Text, Size>,  // how many aliquots are neither promised nor spent, by sample
  roughened: Set<Text>,
  pub readonly plan: ProofOnly<Campaign>,
}
  claim @plan.is_valid()
  claim every name: Text { @roughened.has(name) == @plan.is_roughened(name) }
  // A test keeps its place in the list, its sample and its settings.
  claim every method except [add_test] {
    identical(@plan, old @plan) and identical(list_entries(@records), list_entries(old @records))
  }
  // A settled test's record, from which its row in Results is made, never changes.
  claim every method {
    every id, record in old @records {
      if record.is_settled() { identical(@records.get(id), some(record)) }
    }
  }
  // Only open tests are queued, and each at most once.
  claim every id in @queue { id < @records.size and @records[id].is_open() }
  claim @queue.all_distinct(id => id)
  // Each of a sample's aliquots is spare, promised to a test, or spent on a run.
  claim every sample in @plan.samples {
    @spare.get(sample.name) is some(count)
      and count + spoken_for(@records, sample.name) == sample.aliquots
  }
  claim every record in @records {
    any sample in @plan.samples { sample.name == record.sample }
  }
  // A test only goes without when its sample has none to spare.
  claim every record in @records {
    @spare.get(record.sample) is some(count)
      and (record.status is not :out_of_aliquots or count == 0)
  }
  // Each of today's runs had a fixture that suits its test, and each repeat a roughened one.
  claim every record in @records {
    every index in record.recalled..record.runs.size {
      fits(@plan, record, record.runs[index].fixture, index)
    }
  }
  // A test is only given up for lack of a roughened fixture if it slipped and lists none.
  claim every record in @records {
    if record.status is :no_roughened_fixture {
      record.has_slipped() and every name in record.test.fixtures { not @plan.is_roughened(name) }
    }
  }
  // A test that's been promised an aliquot has a fixture to wait for.
  claim every record in @records { record.test.can_run_on(@plan.fixtures) }
  claim every record in @records {
    if record.is_promised() { has_fitting_fixture(@plan, record) }
  }

pub fn Schedule.list_records(self) -> List<Record> { @records }

pub fn Schedule.has_waiting_tests(self) -> Bool { not @queue.is_empty() }

pub fn Schedule.can_start(self, free_fixtures: Set<Text>) -> Bool {
  claim result == any id in @queue { @is_ready(id, free_fixtures) }

  @queue.any(id => @choose_fixture(id, free_fixtures) is not none)
}

// Takes the first test in the queue that has a free fixture.
pub fn Schedule.start_next(edit self, free_fixtures: Set<Text>) -> Job? {
  // Which test starts: the first in the queue that's ready, if any is.
  spec first_ready = (old @queue).find_where(id => (old self).is_ready(id, free_fixtures))
  claim (result is none) == (first_ready is none)
  claim if result is some(job) and first_ready is some(position) {
    job.id == (old @queue)[position] and @queue == (old @queue).without(position)
  }

  // So with every fixture free, no queue is stuck.
  claim if not (old @queue).is_empty()
      and every name: Text { not @plan.has_fixture(name) or free_fixtures.has(name) } {
    result is not none
  }

  // What its job has: a free fixture that fits, and the test's own settings and kept aliquot.
  claim if result is some(job) {
    free_fixtures.has(job.fixture) and @fits_next_run(job.id, job.fixture)
  }

  claim if result is some(job) {
    job.sample == @records[job.id].sample
      and identical(job.test, @records[job.id].test)
      and job.kept == @records[job.id].kept
  }

  // What changes: only the queue. That test is now running, and takes its promised aliquot with it.
  claim identical(self, Schedule { ..old self, queue: @queue })
  claim if result is none { @queue == old @queue }
  claim every id: Int {
    @is_running(id) == ((old self).is_running(id) or (result is some(job) and job.id == id))
  }

  claim if result is some(job) {
    @expected_stock(job.sample) >= 0 and every sample: Text {
      @expected_stock(sample)
        == (old self).expected_stock(sample) - Int(@records[job.id].draws_on(sample))
    }
  }

  position = try @queue.find_where(id => @choose_fixture(id, free_fixtures) is not none)
  id = @queue.remove(position)
  fixture = @choose_fixture(id, free_fixtures) else panic("it was chosen for having a fixture")
  Job { id, sample: @records[id].sample, test: @records[id].test, fixture, kept: @records[id].kept }
}

// Returns a test that was never loaded to the head of the queue. It keeps its promised aliquot.
pub fn Schedule.put_back(edit self, id: Size) {
  proved require @is_running(id)
  claim @queue == [id] + old @queue
  claim every sample: Text {
    @expected_stock(sample)
      == (old self).expected_stock(sample) + Int(@records[id].draws_on(sample))
  }

  claim identical(self, Schedule { ..old self, queue: @queue })

  @queue.insert(0, id)
}

// Records a run, and queues a repeat if it's the test's first to slip.
pub fn Schedule.finish(edit self, id: Size, run: Run) {
  proved require @is_running(id) and @fits_next_run(id, run.fixture)
  spec record = (old self).records[id]
  spec first_slip = record.slipped_in(run) and not record.has_slipped()
  spec has_aliquot = (old self).spare[record.sample] > 0
  spec has_fixture = record.test.fixtures.any(name => (old self).roughened.has(name))

  // What changes: this test's record gains the run, and a repeat joins the back of the queue.
  claim @records[id].runs == record.runs + [run] and @records[id].kept is none
  claim @has_only_changed(old @records, id)
  claim @queue
    == if first_slip and has_aliquot and has_fixture { old @queue + [id] } else { old @queue }
  claim every sample: Text { @expected_stock(sample) == (old self).expected_stock(sample) }

  // The status of a test that isn't repeated. A clean run's own readings are the result.
  claim if run.outcome is :readings(pair) and not record.slipped_in(run) {
    @records[id].status == :measured(pair)
  }

  claim if run.outcome is :out_of_range { @records[id].status is :out_of_range }
  claim if run.outcome is :cut_short { @records[id].status is :cut_short }
  claim if record.slipped_in(run) and not first_slip { @records[id].status is :slipped_again }
  claim if first_slip and not has_aliquot { @records[id].status is :out_of_aliquots }
  claim if first_slip and has_aliquot and not has_fixture {
    @records[id].status is :no_roughened_fixture
  }

  @records[id].finish(run)
  @judge(id)
}

// Queues a test that's unjudged, or marks why it can't run. Any other is left alone.
fn Schedule.judge(edit self, id: Size) {
  proved require id < @records.size
  spec record = (old @records)[id]
  spec was_unjudged = record.status is :unjudged
  spec has_aliquot = record.kept is not none or (old @spare)[record.sample] > 0
  spec has_fixture =
    not record.has_slipped() or record.test.fixtures.any(name => (old self).roughened.has(name))
  claim @queue
    == if was_unjudged and has_aliquot and has_fixture { old @queue + [id] } else { old @queue }
  claim @records[id].status
    == if not was_unjudged {
      record.status
    } else if not has_aliquot {
      :out_of_aliquots
    } else if not has_fixture {
      :no_roughened_fixture
    } else {
      :open
    }

  claim @records[id].matches_apart_from_status(record) and @has_only_changed(old @records, id)
  claim every other: Int { @is_running(other) == (old self).is_running(other) }
  claim every name: Text { @expected_stock(name) == (old self).expected_stock(name) }

  if @records[id].status is not :unjudged { return }
  verdict = @verdict(id)
  @records[id].accept_verdict(verdict)
  if verdict is :open {
    if @records[id].kept is none { @spare[@records[id].sample] -= 1 }
    @queue.push(id)
  }
}

// The status that judging the test gives it, which is open if it can have its next run.
fn Schedule.verdict(self, id: Size) -> Status {
  if @records[id].kept is none and @spare[@records[id].sample] == 0 { return :out_of_aliquots }
  if not @has_fitting_fixture(id) { return :no_roughened_fixture }

  :open
}

// Whether the test lacks nothing for a run, except perhaps an aliquot.
pub fn Schedule.is_due(self, id: Size) -> Bool {
  require id < @records.size
  claim result == @records[id].is_due(@plan)

  @records[id].status is not :measured(_) | :slipped_again | :out_of_range
    and @has_fitting_fixture(id)
}

fn Schedule.has_fitting_fixture(self, id: Size) -> Bool {
  @records[id].test.fixtures.any(name => @surface_fits(id, name))
}

fn Schedule.choose_fixture(self, id: Size, free_fixtures: Set<Text>) -> Str? {
  try @records[id].test.fixtures.first_where(
    name => free_fixtures.has(name) and @surface_fits(id, name)
  )
}

// Once a test has slipped, only the roughened ones among its fixtures fit.
fn Schedule.surface_fits(self, id: Size, fixture: Str) -> Bool {
  @roughened.has(fixture) or not @records[id].has_slipped()
}

// The rest are terms for claims.

// Whether a fixture that fits the test's next run is free.
spec fn Schedule.is_ready(self, id: Int, free_fixtures: Set<Text>) -> Bool {
  @records.get(id) is some(record)
    and any name in record.test.fixtures { free_fixtures.has(name) and @fits_next_run(id, name) }
}

pub spec fn Schedule.fits_next_run(self, id: Int, fixture: Str) -> Bool {
  @records.get(id) is some(record) and fits(@plan, record, fixture, record.runs.size)
}

// How many of the sample's aliquots have been spent or promised.
pub spec fn spoken_for(records: [Record], sample: Str) -> Int {
  records.sum(record => {
    if record.sample == sample { record.runs.size + Int(record.is_promised()) } else { 0 }
  })
}

// How many of the sample's aliquots should be on its shelf: the spare ones, and one for each queued
// test that has none kept for it.
pub spec fn Schedule.expected_stock(self, sample: Str) -> Int {
  (@spare.get(sample) else 0)
    + @queue.count(id => @records.get(id) is some(record) and record.draws_on(sample))
}

// Whether the test has left the queue for a run that hasn't ended.
pub spec fn Schedule.is_running(self, id: Int) -> Bool {
  @records.get(id) is some(record)
    and record.is_open()
    and not any queued in @queue { queued == id }
}

// Whether every record but one is as it was.
spec fn Schedule.has_only_changed(self, before: [Record], id: Int) -> Bool {
  @records.size == before.size
    and every other in 0..@records.size { other == id or identical(@records[other], before[other]) }
}

// What the file says about one test.
pub spec data Entry { sample: Text, test: Test, tolerance: Percent }

pub spec fn list_entries(records: [Record]) -> [Entry] {
  records.map(record => Entry {
    sample: record.sample,
    test: record.test,
    tolerance: record.tolerance,
  })
}
