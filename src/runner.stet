// Drives the rheometers together, with one task for each.
import tasks
import ./campaign { Campaign }
import ./rheometers { Rheometers }
import ./schedule { Job, Outcome, Readings, Record, Run, Schedule }
import ./slip { Viscosity }
import ./stock { Inventory, Reservation }

// How many of the lab's seconds pass in each real one.
pub type Speed = Int where it >= 1, "must be at least 1"

// A rheometer comes to temperature before each run, while it's still empty.
const warm_up_time = 2m

// Woken when a fixture comes free, which is also the only time that a test joins the queue.
const fixture_freed = tasks.Notify.new()

shared port Stock = Inventory { list_free_fixtures, reserve, finish, hand_back }

shared port Queue = Schedule {
  has_waiting_tests,
  can_start,
  start_next,
  put_back,
  finish,
  list_records,
}

// Returns what became of each test. If it's canceled, it unloads the rheometers and returns early.
pub fn run_campaign(plan: Campaign, speed: Speed) -> List<Record> {
  with Stock = Inventory.new(plan), Queue = Schedule.new(plan) {
    tasks.each_index(plan.rheometers.size, index => drive(plan.rheometers[index], speed))
    Queue.list_records()
  }
}

// A rheometer can retire as soon as the queue is empty. Each run that's still going adds at most
// one repeat, and its own rheometer is free to take that.
fn drive(rheometer: Str, speed: Speed) {
  while Queue.has_waiting_tests() and not tasks.is_canceled() {
    if reserve_next() is some((job, reservation)) {
      run_job(rheometer, job, take reservation, speed)
    } else {
      _ = fixture_freed.wait_until(() => {
        not Queue.has_waiting_tests() or Queue.can_start(Stock.list_free_fixtures())
      })
    }
  }
}

// Nobody else can take the fixture between its being seen free and its being reserved.
fn reserve_next() -> (Job, Reservation)? {
  atomic Stock {
    job = try Queue.start_next(Stock.list_free_fixtures())
    reservation = Stock.reserve(job.sample, job.fixture)
      else panic("a queued test has been promised an aliquot")
    (job, reservation)
  }
}

fn run_job(rheometer: Str, job: Job, take reservation: Reservation, speed: Speed) {
  // What's loaded is what was reserved, and it's loaded once.
  claim before Rheometers.load(loaded, aliquot, fixture) {
    loaded == rheometer
      and aliquot == old reservation.aliquot
      and fixture == old reservation.fixture
  }

  claim Rheometers.load.calls.size <= 1

  // A loaded aliquot never returns to the stock, and a fixture only once it has come off.
  claim if Rheometers.load called { Stock.hand_back never called }
  claim before Stock.finish(_) { Rheometers.unload(rheometer) called }
  claim before Rheometers.load(_, _, _) { Rheometers.unload never called }
  claim after Rheometers.load(loaded, _, _) returned _ { Rheometers.unload(loaded) called }

  if wait(warm_up_time, speed) {
    aliquot = reservation.aliquot.number
    Rheometers.load(rheometer, reservation.aliquot, reservation.fixture)
    Log.line(
      "running {job.sample} {job.test.name} on {rheometer} (aliquot {aliquot}, {job.fixture})"
    )
    outcome = read_both_gaps(rheometer, job, speed)
    Rheometers.unload(rheometer)
    Stock.finish(take reservation)
    Queue.finish(job.id, Run { rheometer, aliquot, fixture: job.fixture, outcome })
  } else {
    Stock.hand_back(take reservation)
    Queue.put_back(job.id)
  }

  fixture_freed.wake_all()
}

fn read_both_gaps(rheometer: Str, job: Job, speed: Speed) -> Outcome {
  test = job.test
  var readings = List<Viscosity>()
  for gap_mm in test.gaps_mm {
    if not wait(Duration.from_seconds(test.seconds_per_gap), speed) { return :interrupted }
    readings.push(Rheometers.measure(rheometer, test.shear_rate, gap_mm) else return :out_of_range)
  }

  :readings(Readings { first: readings[0], second: readings[1] })
}

// Returns false if it was interrupted.
fn wait(lab_time: Duration, speed: Speed) -> Bool { tasks.sleep(lab_time / speed) is :woke }
