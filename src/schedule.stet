// Which test runs next, and what follows from its readings. Nothing here waits or uses a port.
import ./campaign { Campaign, Test }
import ./slip { Percent, Viscosity }

// One reading for each of a test's gaps.
pub data Readings { first: Viscosity, second: Viscosity }

pub type Outcome = readings(Readings) | out_of_range | interrupted

// One aliquot's time in a rheometer.
pub data Run { rheometer: Text, aliquot: Int, fixture: Text, outcome: Outcome }

pub type Status =
  | unfinished
  | measured(Readings)
  | out_of_aliquots
  | no_roughened_fixture
  | out_of_range

// A test, and what has become of it so far.
pub type Record {
  pub readonly sample: Text,
  pub readonly test: Test,
  pub readonly tolerance: Percent,
  pub readonly runs: List<Run> = [],
  pub readonly status: Status = :unfinished,
}
  // Readings that slipped are never a result.
  claim if @status is :measured(pair) { not slip.is_slip(pair.first, pair.second, @tolerance) }

spec fn shows_slip(run: Run, tolerance: Percent) -> Bool {
  match run.outcome {
    :readings(pair) => slip.is_slip(pair.first, pair.second, tolerance)
    :out_of_range | :interrupted => false
  }
}

pub fn Record.slipped_in(self, run: Run) -> Bool {
  claim result == shows_slip(run, @tolerance)

  run.outcome is :readings(pair) and slip.is_slip(pair.first, pair.second, @tolerance)
}

pub fn Record.has_slipped(self) -> Bool {
  claim result == any run in @runs { shows_slip(run, @tolerance) }

  @runs.any(run => @slipped_in(run))
}

// A test that has left the queue, and the fixture that it's to run on.
pub data Job { id: Size, sample: Text, test: Test, fixture: Text }

// A test is promised an aliquot as it joins the queue. So a repeat can't take the one that a first
// run is waiting to use, and no test waits for an aliquot that will never come.
pub type Schedule {
  records: List<Record> = [],  // indexed by a Job's id
  queue: List<Size> = [],
  unpromised: Map<Text, Size>,  // aliquots, by sample
  roughened: Set<Text>,
}
  claim every id in @queue { id < @records.size }

pub fn Schedule.new(plan: Campaign) -> Schedule {
  var schedule = Schedule {
    unpromised: Map.of(plan.samples, sample => (sample.name, sample.aliquots)),
    roughened: Set.of(plan.fixtures.keys().filter(name => plan.fixtures[name] is :roughened)),
  }

  for sample in plan.samples {
    for test in sample.tests {
      id = schedule.records.size
      schedule.records.push(Record {
        sample: sample.name,
        test,
        tolerance: sample.tolerance_percent,
      })

      schedule.request_run(id)
    }
  }

  schedule
}

// Whether the fixture is free and suits the test, and is roughened if the test has slipped.
spec fn Schedule.could_use(self, id: Int, fixture: Str, free_fixtures: Set<Text>) -> Bool {
  @records.get(id) is some(record)
    and record.test.fixtures.any(name => name == fixture)
    and free_fixtures.has(fixture)
    and (@roughened.has(fixture) or not record.runs.any(run => shows_slip(run, record.tolerance)))
}

spec fn Schedule.is_ready(self, id: Int, free_fixtures: Set<Text>) -> Bool {
  @records.get(id) is some(record)
    and any name in record.test.fixtures { @could_use(id, name, free_fixtures) }
}

pub fn Schedule.list_records(self) -> List<Record> { @records }

pub fn Schedule.has_waiting_tests(self) -> Bool { not @queue.is_empty() }

pub fn Schedule.can_start(self, free_fixtures: Set<Text>) -> Bool {
  claim result == any id in @queue { @is_ready(id, free_fixtures) }

  @queue.any(id => @choose_fixture(id, free_fixtures) is not none)
}

// Takes the first test in the queue that has a free fixture.
pub fn Schedule.start_next(edit self, free_fixtures: Set<Text>) -> Job? {
  // No test is kept waiting while a fixture that it could use is free.
  claim if result is none {
    every id in @queue {
      every name in @records[id].test.fixtures {
        not free_fixtures.has(name) or (@records[id].has_slipped() and not @roughened.has(name))
      }
    }
  }

  claim if result is some(job) {
    free_fixtures.has(job.fixture) and @records[job.id].test.fixtures.has(job.fixture)
  }

  claim if result is some(job) { job.sample == @records[job.id].sample }
  claim if result is some(job) and @records[job.id].has_slipped() { @roughened.has(job.fixture) }
  claim if result is some(job) { identical(job.test, @records[job.id].test) }

  // The first test that's ready leaves the queue, and nothing else changes.
  spec first_ready = (old @queue).find_where(id => (old self).is_ready(id, free_fixtures))
  claim (result is none) == (first_ready is none)
  claim if result is some(job) and first_ready is some(position) {
    job.id == (old @queue)[position] and @queue == (old @queue).without(position)
  }

  claim if result is none { @queue == old @queue }
  claim identical(self, Schedule { ..old self, queue: @queue })

  position = try @queue.find_where(id => @choose_fixture(id, free_fixtures) is not none)
  id = @queue.remove(position)
  fixture = @choose_fixture(id, free_fixtures) else panic("it was chosen for having a fixture")
  Job { id, sample: @records[id].sample, test: @records[id].test, fixture }
}

// Returns a test that was never loaded to the head of the queue. It keeps its promised aliquot.
pub fn Schedule.put_back(edit self, id: Size) {
  require id < @records.size
  claim @queue == [id] + old @queue
  claim identical(self, Schedule { ..old self, queue: @queue })

  @queue.insert(0, id)
}

// Records a run, and queues a repeat if it slipped.
pub fn Schedule.finish(edit self, id: Size, run: Run) {
  spec record = (old self).records[id]
  spec has_aliquot = (old self).unpromised[record.sample] > 0
  spec has_fixture = record.test.fixtures.any(name => (old self).roughened.has(name))
  claim @records[id].runs == record.runs + [run]
  claim @queue
    == if record.slipped_in(run) and has_aliquot and has_fixture {
      old @queue + [id]
    } else {
      old @queue
    }

  claim if record.slipped_in(run) and not has_aliquot { @records[id].status is :out_of_aliquots }
  claim if record.slipped_in(run) and has_aliquot and not has_fixture {
    @records[id].status is :no_roughened_fixture
  }

  // A clean run's own readings are the result.
  claim if run.outcome is :readings(pair) and not record.slipped_in(run) {
    @records[id].status == :measured(pair)
  }

  claim if run.outcome is :out_of_range { @records[id].status is :out_of_range }

  // No other test's record changes.
  claim @records.size == old @records.size and every other in 0..@records.size {
    other == id or identical(@records[other], (old @records)[other])
  }

  @records[id].runs.push(run)
  match run.outcome {
    :readings(_) if @records[id].slipped_in(run) => @request_run(id)
    :readings(pair) => @records[id].status = :measured(pair)
    :out_of_range => @records[id].status = :out_of_range
    :interrupted => {}
  }
}

// Queues the test, or else records why it can't be run.
fn Schedule.request_run(edit self, id: Size) {
  sample = @records[id].sample
  if @unpromised[sample] == 0 {
    @records[id].status = :out_of_aliquots
  } else if not @records[id].test.fixtures.any(name => @may_use(id, name)) {
    @records[id].status = :no_roughened_fixture
  } else {
    @unpromised[sample] -= 1
    @queue.push(id)
  }
}

fn Schedule.choose_fixture(self, id: Size, free_fixtures: Set<Text>) -> Str? {
  try @records[id].test.fixtures.first_where(name => free_fixtures.has(name) and @may_use(id, name))
}

// Once a test has slipped, only the roughened ones among its fixtures will do.
fn Schedule.may_use(self, id: Size, fixture: Str) -> Bool {
  @roughened.has(fixture) or not @records[id].has_slipped()
}
