// One test's runs so far, and the status that they lead to. A test is settled once it has a result,
// has slipped again or has read out of range, and until then it needs a run.
import ./campaign { Campaign, Sample, Test }
import ./runs { PastRun, Readings, Run, runs_of, shows_slip }
import ./slip { Percent }

pub type Status =
  | unjudged   // It needs a run, and whether it can have one is about to be decided.
  | open       // It's in the queue, or on a rheometer.
  | cut_short  // Its run was cut short today, so it waits for another day.
  | measured(Readings)
  | slipped_again
  | out_of_aliquots
  | no_roughened_fixture
  | out_of_range

// A test, and what has become of it so far.
pub type Record {
  pub readonly sample: Text,
  pub readonly test: Test,
  pub readonly tolerance: Percent,
  pub readonly runs: List<Run> = [],
  pub readonly recalled: Size = 0,  // how many of those runs are from earlier days
  pub readonly status: Status = :unjudged,
  pub readonly kept: Int? = none,  // the aliquot that its next run must use
}
  // Only the aliquot that a test names is kept for it, and only for its first run of the day.
  claim if @kept is not none {
    @kept == @test.aliquot and @runs.size == @recalled and @status is :open | :unjudged
  }
  // Readings that slipped are never a result.
  claim if @status is :measured(pair) { not slip.is_slip(pair.first, pair.second, @tolerance) }
  // No test has more than two runs that weren't cut short, or uses more than two aliquots in a day.
  // Both count the run that it's waiting for or is in.
  claim @count_full_runs() + Int(@is_open()) <= 2
  claim @recalled <= @runs.size and @runs.size - @recalled + Int(@is_open()) <= 2
  // Only slip leads to another run, unless the last one was cut short on an earlier day.
  claim every index in 0..@runs.size - 1 + Int(@is_open()) {
    shows_slip(@runs[index], @tolerance) or (index < @recalled and @runs[index].is_cut_short())
  }
  // The status follows from the last run, so a result is that run's own readings.
  claim match @status {
    :measured(pair) => @runs.last()?.outcome == :readings(pair)
    :out_of_range => @runs.last()?.outcome == :out_of_range
    :slipped_again =>
      @count_full_runs() == 2 and @runs.last() is some(run) and shows_slip(run, @tolerance)
    :unjudged | :open | :cut_short | :out_of_aliquots | :no_roughened_fixture =>
      @needs_run() and @count_full_runs() < 2
  }
  claim (@status is :cut_short) == @was_cut_short_today()

pub fn Record.new(sample: Sample, test: Test) -> Record {
  Record { sample: sample.name, test, tolerance: sample.tolerance_percent }
}

// Adds a run from an earlier day. One that was cut short then can be done over today.
pub fn Record.recall(edit self, run: Run) {
  proved require @status is :unjudged and @kept is none and @runs.size == @recalled

  status = @status_after(run)
  @runs.push(run)
  @recalled += 1
  @status = if status is :cut_short { :unjudged } else { status }
}

pub fn Record.keep_named_aliquot(edit self) {
  proved require @status is :unjudged and @runs.size == @recalled

  @kept = @test.aliquot
}

// A test that has an aliquot kept for it lacks nothing, so it can only become open.
pub fn Record.accept_verdict(edit self, verdict: Status) {
  proved require @status is :unjudged
  proved require verdict is :open
    or (verdict is :out_of_aliquots | :no_roughened_fixture and @kept is none)

  @status = verdict
}

// Adds the run that the test was open for. If that's its first to slip, it's left unjudged.
pub fn Record.finish(edit self, run: Run) {
  proved require @is_open()

  status = @status_after(run)
  @runs.push(run)
  @status = status
  @kept = none
}

// The status that this run leads to, if it's the test's next.
fn Record.status_after(self, run: Run) -> Status {
  match run.outcome {
    :readings(pair) if not @slipped_in(run) => :measured(pair)
    :readings(_) => if @has_slipped() { :slipped_again } else { :unjudged }
    :out_of_range => :out_of_range
    :cut_short => :cut_short
  }
}

pub fn Record.slipped_in(self, run: Run) -> Bool {
  claim result == shows_slip(run, @tolerance)

  run.outcome is :readings(pair) and slip.is_slip(pair.first, pair.second, @tolerance)
}

pub fn Record.has_slipped(self) -> Bool {
  claim result == any run in @runs { shows_slip(run, @tolerance) }

  @runs.any(run => @slipped_in(run))
}

pub fn Record.to_past_run(self, run: Run) -> PastRun {
  PastRun {
    sample: @sample,
    test: @test.name,
    shear_rate: @test.shear_rate,
    gaps_mm: @test.gaps_mm,
    tolerance: @tolerance,
    run,
  }
}

// The rest are terms for claims.

// Whether the test is waiting for a run, or is in one.
pub spec fn Record.is_open(self) -> Bool { @status is :open }

pub spec fn Record.is_settled(self) -> Bool {
  @status is :measured(_) | :slipped_again | :out_of_range
}

// Whether each of the test's runs, if it has had any, slipped or was cut short.
pub spec fn Record.needs_run(self) -> Bool {
  every run in @runs { shows_slip(run, @tolerance) or run.is_cut_short() }
}

pub spec fn Record.count_full_runs(self) -> Int { @runs.count(run => not run.is_cut_short()) }

pub spec fn Record.was_cut_short_today(self) -> Bool {
  @runs.size > @recalled and @runs.last()?.outcome == :cut_short
}

// Whether the fixture fits the test once it has had this many of its runs. It must be one that the
// test lists, and roughened if any of those runs slipped.
pub spec fn fits(plan: Campaign, record: Record, fixture: Str, earlier_runs: Int) -> Bool {
  record.test.fixtures.any(name => name == fixture)
    and (plan.is_roughened(fixture) or every index, run in record.runs {
      index >= earlier_runs or not shows_slip(run, record.tolerance)
    })
}

pub spec fn has_fitting_fixture(plan: Campaign, record: Record) -> Bool {
  any name in record.test.fixtures { fits(plan, record, name, record.runs.size) }
}

// Whether the test lacks nothing for a run, except perhaps an aliquot.
pub spec fn Record.is_due(self, plan: Campaign) -> Bool {
  not @is_settled() and has_fitting_fixture(plan, self)
}

// Whether the test is due, and names an aliquot that's unspent.
pub spec fn Record.awaits_named_aliquot(self, plan: Campaign, past: [PastRun]) -> Bool {
  @test.aliquot is some(number)
    and not past.any(earlier => earlier.sample == @sample and earlier.run.aliquot == number)
    and @is_due(plan)
}

// Whether the test is sure of an aliquot for its next run, be that a kept one or any on the shelf.
pub spec fn Record.is_promised(self) -> Bool { @is_open() or @kept is not none }

pub spec fn Record.keeps(self, sample: Str, number: Int) -> Bool {
  @sample == sample and @kept == number
}

// Whether the test's next aliquot comes from this sample's shelf.
pub spec fn Record.draws_on(self, sample: Str) -> Bool { @sample == sample and @kept is none }

pub spec fn Record.matches_apart_from_status(self, other: Record) -> Bool {
  identical(self, Record { ..other, status: @status })
}

pub spec fn Record.owns(self, earlier: PastRun) -> Bool {
  earlier.sample == @sample and earlier.test == @test.name
}

// Whether the test has had just the runs that are its own among these.
pub spec fn Record.recalls(self, past: [PastRun]) -> Bool {
  @runs == runs_of(past, @sample, @test.name)
}

// Whether the run is saved under this test's name, and with its settings.
pub spec fn Record.is_saved_as(self, saved: PastRun) -> Bool {
  @owns(saved)
    and identical(saved.shear_rate, @test.shear_rate)
    and identical(saved.gaps_mm, @test.gaps_mm)
    and saved.tolerance == @tolerance
}
