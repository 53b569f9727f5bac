// The stock, the schedule and what each rheometer holds, as one value that the rheometers share.
// Each method is one step that no other task can come between, so a claim on Lab holds in any order
// of events.
import ./campaign { Campaign }
import ./rheometers { Rheometers }
import ./schedule { Job, Outcome, Record, Run, Schedule }
import ./stock { Aliquot, Inventory, Reservation }

// What one rheometer has reserved, and for which test.
data Holding { id: Size, aliquot: Aliquot, fixture: Text, is_loaded: Bool = false }

// It's unique, since a copy could give out the same aliquots again.
pub unique type Lab {
  stock: Inventory,
  schedule: Schedule,
  holdings: Map<Text, Holding> = Map(),  // by rheometer
}

pub fn Lab.new(plan: Campaign) -> Lab {
  Lab { stock: Inventory.new(plan), schedule: Schedule.new(plan) }
}

pub fn Lab.list_records(self) -> List<Record> { @schedule.list_records() }

pub fn Lab.has_waiting_tests(self) -> Bool { @schedule.has_waiting_tests() }

pub fn Lab.can_start(self) -> Bool { @schedule.can_start(@stock.free_fixtures) }

// Takes the next test that has a free fixture, and reserves that and an aliquot for the rheometer.
pub fn Lab.reserve_next(edit self, rheometer: Str) -> (Job, Reservation)? {
  require not @holdings.has(rheometer)

  job = try @schedule.start_next(@stock.free_fixtures)
  reservation =
    @stock.reserve(job.sample, job.fixture) else panic("a queued test has been promised an aliquot")
  @holdings[rheometer] = Holding { id: job.id, aliquot: reservation.aliquot, fixture: job.fixture }
  (job, reservation)
}

// Puts on the rheometer what it has reserved.
pub fn Lab.load(edit self, rheometer: Str) {
  require @holdings.get(rheometer) is some(held) and not held.is_loaded
  spec reserved = (old @holdings)[rheometer]
  claim Rheometers.load.calls.size == 1
  claim before Rheometers.load(loaded, aliquot, fixture) {
    loaded == rheometer and aliquot == reserved.aliquot and fixture == reserved.fixture
  }

  edit holding = @holdings[rheometer]
  holding.is_loaded = true
  Rheometers.load(rheometer, holding.aliquot, holding.fixture)
}

// Unloads the rheometer, frees its fixture and records the run.
pub fn Lab.finish(edit self, rheometer: Str, take reservation: Reservation, outcome: Outcome) {
  require @holdings.get(rheometer) is some(held) and held.is_for(reservation) and held.is_loaded
  claim before Inventory.finish(_, _) { Rheometers.unload(rheometer) called }
  claim Rheometers.unload(rheometer) called

  Holding { id, aliquot, fixture, .. } = @holdings[rheometer]
  Rheometers.unload(rheometer)
  @stock.finish(take reservation)
  @schedule.finish(id, Run { rheometer, aliquot: aliquot.number, fixture, outcome })
  @holdings.swap_remove(rheometer)
}

// Returns an aliquot that was never loaded, its fixture and its test.
pub fn Lab.hand_back(edit self, rheometer: Str, take reservation: Reservation) {
  require @holdings.get(rheometer) is some(held) and held.is_for(reservation) and not held.is_loaded

  @stock.hand_back(take reservation)
  @schedule.put_back(@holdings[rheometer].id)
  @holdings.swap_remove(rheometer)
}

fn Holding.is_for(self, reservation: Reservation) -> Bool {
  @aliquot == reservation.aliquot and @fixture == reservation.fixture
}
