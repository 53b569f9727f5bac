// The stock, the schedule and what each rheometer holds, as one value that the rheometers share.
// Each method is one step that no other task can come between, so a claim on Lab holds in any order
// of events.
import ./campaign { Campaign }
import ./ledger { Ledger }
import ./record { Record }
import ./rheometers { Rheometers }
import ./runs { Outcome, PastRun, Run, runs_of }
import ./schedule { Job, Schedule, count_kept, list_entries, planned_entries }
import ./stock { Aliquot, Inventory, Reservation }

// What one rheometer has reserved, and for which test.
data Holding { id: Size, aliquot: Aliquot, fixture: Text, is_kept: Bool, is_loaded: Bool = false }

// It's unique, since a copy could give out the same aliquots again.
pub unique type Lab {
  stock: Inventory,
  schedule: Schedule,
  holdings: Map<Text, Holding> = Map(),               // by rheometer
  loaded: ProofOnly<List<Aliquot>> = proof_only([]),  // every aliquot that was ever loaded
}
  // No aliquot is loaded twice, and no fixture is on two rheometers.
  claim @loaded.all_distinct(aliquot => aliquot)
  claim every one, first in @holdings {
    every other, second in @holdings {
      one == other
        or (first.id != second.id
          and first.fixture != second.fixture
          and first.aliquot != second.aliquot)
    }
  }
  // Those are about the real rheometers: `loaded` and `is_loaded` follow the calls that they get.
  claim every method {
    @loaded == old @loaded + Rheometers.load.calls.map(call => call.args.aliquot)
  }
  claim every method {
    every rheometer: Text {
      if Rheometers.load(rheometer) called {
        every Rheometers.load(name, _, fixture) returned _ { @mounted_on(name) == fixture }
      } else if Rheometers.unload(rheometer) called {
        @mounted_on(rheometer) is none
      } else {
        @mounted_on(rheometer) == (old self).mounted_on(rheometer)
      }
    }
  }
  // What's held or was ever loaded is out of the stock.
  claim every aliquot in @loaded { not @stock.has(aliquot) }
  claim every _, held in @holdings {
    @stock.knows(held.aliquot)
      and not @stock.has(held.aliquot)
      and not @stock.free_fixtures.has(held.fixture)
      and held.is_loaded == @loaded.has(held.aliquot)
  }
  // No fixture is lost: each of the campaign's is free or held.
  claim every name: Text {
    @schedule.plan.has_fixture(name)
      == (@stock.free_fixtures.has(name) or any _, held in @holdings { held.fixture == name })
  }
  // The tests are the same from start to end.
  claim every method {
    identical(@schedule.plan, old @schedule.plan)
      and identical(list_entries(@schedule.records), list_entries(old @schedule.records))
  }
  // A settled test's record never changes, and no test is left unjudged.
  claim every method {
    every id, record in old @schedule.records {
      if record.is_settled() { identical(@schedule.records.get(id), some(record)) }
    }
  }
  claim every record in @schedule.records { record.status is not :unjudged }
  // No test is lost or run twice at once: one that's open is in the queue or on just one rheometer.
  claim every id in 0..@schedule.records.size {
    @schedule.is_running(id) == any _, held in @holdings { held.id == id }
  }
  // What's held for a test is an aliquot of its sample, and a fixture that fits this run.
  claim every _, held in @holdings {
    @schedule.records.get(held.id) is some(record) and record.sample == held.aliquot.sample
  }
  claim every _, held in @holdings { @schedule.fits_next_run(held.id, held.fixture) }
  // Each recorded run names an aliquot that was loaded, and that no other run names or ever will.
  claim every record in @schedule.records {
    every run in record.runs {
      @is_spent(Aliquot { sample: record.sample, number: run.aliquot })
    }
  }
  claim every record in @schedule.records { record.runs.all_distinct(run => run.aliquot) }
  claim every id, record in @schedule.records {
    every earlier in 0..id { are_apart(@schedule.records[earlier], record) }
  }
  // The schedule and the stock each record a kept aliquot, as each knows half. The schedule says
  // which test it's for, but only counts the other aliquots. The stock picks those by number, so it
  // has to know which to pass over, but it knows nothing of tests. These claims keep the two in
  // step: a test's kept aliquot is among the stock's, or is reserved for that test.
  claim every id in @schedule.queue {
    @schedule.records.get(id) is some(record) and is_kept_in(@stock, record)
  }
  claim every _, held in @holdings {
    @schedule.records.get(held.id) is some(record)
      and record.kept == if held.is_kept { held.aliquot.number } else { none }
  }
  claim are_kept_apart(@schedule.records)
  // It stays kept until the test has run on it.
  claim every method {
    every id, before in old @schedule.records {
      @schedule.records.get(id) is some(record)
        and (record.kept == before.kept
          or (record.kept is none and record.runs.last()?.aliquot == before.kept))
    }
  }
  // The shelves have the spare aliquots, and one for each queued test that has none kept for it.
  claim every sample in @schedule.plan.samples {
    @stock.count(sample.name) == @schedule.expected_stock(sample.name)
  }

spec fn Lab.is_spent(self, aliquot: Aliquot) -> Bool {
  @loaded.has(aliquot) and every _, held in @holdings { held.aliquot != aliquot }
}

spec fn is_kept_in(stock: Inventory, record: Record) -> Bool {
  number = record.kept else return true
  stock.kept_aliquots.has(Aliquot { sample: record.sample, number })
}

// Whether no aliquot is kept for two tests.
spec fn are_kept_apart(records: [Record]) -> Bool {
  every id, record in records {
    if record.kept is some(number) {
      every earlier in 0..id { not records[earlier].keeps(record.sample, number) }
    }
  }
}

// Whether the two tests have no aliquot in common.
spec fn are_apart(one: Record, other: Record) -> Bool {
  one.sample != other.sample or every first in one.runs {
    every second in other.runs { first.aliquot != second.aliquot }
  }
}

// The fixture that's on the rheometer, if it's loaded.
spec fn Lab.mounted_on(self, rheometer: Str) -> Text? {
  if @holdings.get(rheometer) is some(held) and held.is_loaded { held.fixture } else { none }
}

// Carries on from the runs of earlier days, which are in the order that they ended.
pub fn Lab.new(plan: Campaign, past: [PastRun]) -> Lab {
  proved require plan.is_valid()
  claim result.loaded == past.map(spent_on) and result.holdings.is_empty()
  claim identical(result.schedule.plan, plan)
  claim identical(list_entries(result.schedule.records), planned_entries(plan.samples))
  claim every record in result.schedule.records { record.recalls(past) }
  claim every record in result.schedule.records {
    record.kept == if record.awaits_named_aliquot(plan, past) { record.test.aliquot } else { none }
  }

  var stock = Inventory.new(plan)
  for done, earlier in past {
    invariant past[..done].all_distinct(spent_on)
    invariant every sample in plan.samples {
      stock.count(sample.name)
        == sample.aliquots - past[..done].count(other => other.sample == sample.name)
    }

    stock.write_off(spent_on(earlier))
  }

  schedule = Schedule.new(plan, past)
  prove every record in schedule.records { record.runs.all_distinct(run => run.aliquot) } by {
    spends_each_once(past, record.sample, record.test.name)
  }

  for done, record in schedule.records {
    invariant every other in schedule.records[..done] { is_kept_in(stock, other) }
    invariant are_kept_apart(schedule.records[..done])
    invariant every sample in plan.samples {
      stock.count(sample.name)
        == sample.aliquots
          - past.count(other => other.sample == sample.name)
          - count_kept(schedule.records[..done], sample.name)
    }

    if record.kept is some(number) { stock.keep(Aliquot { sample: record.sample, number }) }
  }

  Lab { stock, schedule, loaded: proof_only(past.map(spent_on)) }
}

proof fn spends_each_once(past: [PastRun], sample: Str, test: Str) {
  require past.all_distinct(spent_on)
  claim runs_of(past, sample, test).all_distinct(run => run.aliquot)

  if not past.is_empty() { spends_each_once(past[..past.size - 1], sample, test) }
}

fn spent_on(earlier: PastRun) -> Aliquot {
  Aliquot { sample: earlier.sample, number: earlier.run.aliquot }
}

pub fn Lab.list_records(self) -> List<Record> {
  claim identical(result, @schedule.records)

  @schedule.list_records()
}

pub fn Lab.has_waiting_tests(self) -> Bool { @schedule.has_waiting_tests() }

pub fn Lab.can_start(self) -> Bool { @schedule.can_start(@stock.free_fixtures) }

// Takes the next test that has a free fixture, and reserves that and an aliquot for the rheometer.
pub fn Lab.reserve_next(edit self, rheometer: Str) -> (Job, Reservation)? {
  require not @holdings.has(rheometer)
  claim never panics

  // The rheometers can't all be idle and waiting while a test is queued.
  claim if (old @holdings).is_empty() and not (old @schedule.queue).is_empty() {
    result is not none
  }

  // The job has the settings of the test that the run will be recorded for.
  claim if result is some((job, reservation)) {
    @holdings.get(rheometer) is some(held)
      and held.is_for(reservation)
      and not held.is_loaded
      and identical(job.test, @schedule.records[held.id].test)
  }

  job = try @schedule.start_next(@stock.free_fixtures)
  reservation = @stock.reserve(job.sample, job.fixture, job.kept)
    else panic("a queued test has been promised an aliquot")
  @holdings[rheometer] = Holding {
    id: job.id,
    aliquot: reservation.aliquot,
    fixture: job.fixture,
    is_kept: reservation.is_kept,
  }

  prove every id in @schedule.queue { id != job.id and (old @schedule.queue).has(id) }
  prove every id, record in @schedule.records {
    id == job.id or not record.keeps(job.sample, reservation.aliquot.number) or job.kept is none
  }

  prove every id in @schedule.queue { is_kept_in((old self).stock, @schedule.records[id]) }
  prove every id in @schedule.queue { is_kept_in(@stock, @schedule.records[id]) }
  prove every sample in @schedule.plan.samples {
    @stock.count(sample.name) == @schedule.expected_stock(sample.name)
  }

  prove every id in 0..@schedule.records.size {
    @schedule.is_running(id) == any _, held in @holdings { held.id == id }
  }

  prove every name: Text {
    @schedule.plan.has_fixture(name)
      == (@stock.free_fixtures.has(name) or any _, held in @holdings { held.fixture == name })
  }

  (job, reservation)
}

// Puts on the rheometer what it has reserved. Returns false, and loads nothing, if the ledger can't
// be written.
pub fn Lab.load(edit self, rheometer: Str) -> Bool {
  require @holdings.get(rheometer) is some(held) and not held.is_loaded
  spec reserved = (old @holdings)[rheometer]
  claim Rheometers.load.calls.size == Int(result)
  claim before Rheometers.load(loaded, aliquot, fixture) {
    loaded == rheometer and aliquot == reserved.aliquot and fixture == reserved.fixture
  }

  // The rheometer is empty, the aliquot is fresh and the fixture is on no other.
  claim before Rheometers.load(loaded, aliquot, fixture) {
    (old self).mounted_on(loaded) is none
      and not (old @loaded).has(aliquot)
      and every other: Text { (old self).mounted_on(other) != fixture }
  }

  // An aliquot that's kept for a test is loaded for that one and no other, and it gets no other.
  claim before Rheometers.load(_, aliquot, _) {
    every id, record in old @schedule.records {
      record.keeps(aliquot.sample, aliquot.number)
        == (id == reserved.id and record.kept is not none)
    }
  }

  // The ledger has the aliquot before the rheometer does, as a run that was cut short.
  claim result == (Ledger.record returned true) and Ledger.record.calls.size == 1
  claim before Rheometers.load(_, aliquot, _) {
    any Ledger.record(saved) returned true { spent_on(saved) == aliquot }
  }

  claim before Ledger.record(saved) {
    (old @schedule.records)[reserved.id].is_saved_as(saved)
      and saved.run == reserved.run_on(rheometer, :cut_short)
  }

  if not @save_run(rheometer, :cut_short) { return false }
  edit holding = @holdings[rheometer]
  holding.is_loaded = true
  @loaded = proof_only(@loaded + [holding.aliquot])
  Rheometers.load(rheometer, holding.aliquot, holding.fixture)
  true
}

// Unloads the rheometer, frees its fixture and records the run. If the ledger can't be written, the
// run will be done over, so it's recorded as cut short.
pub fn Lab.finish(edit self, rheometer: Str, take reservation: Reservation, outcome: Outcome) {
  require @holdings.get(rheometer) is some(held) and held.is_for(reservation) and held.is_loaded
  claim never panics
  claim before Inventory.finish(_, _) { Rheometers.unload(rheometer) called }
  claim Rheometers.unload(rheometer) called

  // The run goes in its own test's record, and names the aliquot and the fixture that were loaded.
  spec held = (old @holdings)[rheometer]
  claim @schedule.records[held.id].sample == held.aliquot.sample
  claim @schedule.records[held.id].runs
    == (old @schedule.records)[held.id].runs
      + [held.run_on(rheometer, if Ledger.record returned false { :cut_short } else { outcome })]

  // What a run showed is only kept if the ledger has it too.
  claim outcome is :cut_short or Ledger.record called
  claim before Ledger.record(saved) {
    (old @schedule.records)[held.id].is_saved_as(saved)
      and saved.run == held.run_on(rheometer, outcome)
  }

  is_saved = outcome is :cut_short or @save_run(rheometer, outcome)
  holding = @holdings[rheometer]
  Rheometers.unload(rheometer)
  @stock.finish(take reservation)
  @schedule.finish(
    holding.id,
    holding.run_on(rheometer, if is_saved { outcome } else { :cut_short }),
  )
  @holdings.swap_remove(rheometer)
}

// Returns an aliquot that was never loaded, its fixture and its test. If it was kept, it still is.
pub fn Lab.hand_back(edit self, rheometer: Str, take reservation: Reservation) {
  require @holdings.get(rheometer) is some(held) and held.is_for(reservation) and not held.is_loaded
  claim never panics

  @stock.hand_back(take reservation)
  @schedule.put_back(@holdings[rheometer].id)
  @holdings.swap_remove(rheometer)
}

fn Lab.save_run(self, rheometer: Str, outcome: Outcome) -> Bool {
  holding = @holdings[rheometer]
  Ledger.record(@schedule.records[holding.id].to_past_run(holding.run_on(rheometer, outcome)))
}

fn Holding.run_on(self, rheometer: Str, outcome: Outcome) -> Run {
  claim result.rheometer == rheometer and result.outcome == outcome
  claim result.aliquot == @aliquot.number and result.fixture == @fixture

  Run { rheometer, aliquot: @aliquot.number, fixture: @fixture, outcome }
}

fn Holding.is_for(self, reservation: Reservation) -> Bool {
  @aliquot == reservation.aliquot
    and @fixture == reservation.fixture
    and @is_kept == reservation.is_kept
}
