// Drives the rheometers together, with one task for each.
import tasks
import ./campaign { Campaign }
import ./lab { Lab }
import ./ledger { Ledger }
import ./record { Record }
import ./rheometers { Rheometers }
import ./runs { Outcome, PastRun, Readings }
import ./schedule { Job }
import ./slip { Viscosity }
import ./stock { Reservation }

// How many of the lab's seconds pass in each real one.
pub type Speed = Int where it >= 1, "must be at least 1"

// A rheometer comes to temperature before each run, while it's still empty.
const warm_up_time = 2m

// Woken when a fixture comes free, which is also the only time that a test joins the queue.
const fixture_freed = tasks.Notify.new()

shared port SharedLab = Lab {
  has_waiting_tests,
  can_start,
  reserve_next,
  load,
  finish,
  hand_back,
  list_records,
}

// Returns what became of each test. If it's canceled, or the ledger can't be written, it unloads
// the rheometers and returns early.
pub fn run_campaign(plan: Campaign, speed: Speed, past: [PastRun] = []) -> List<Record> {
  proved require plan.is_valid()

  // The Lab has the campaign as it was given, and its final records are returned as they are.
  claim before Lab.new(given, recalled) { identical(given, plan) and identical(recalled, past) }
  claim last Lab.list_records returned records and identical(result, records)
  claim before drive(_, _) { Lab.list_records never called }

  with SharedLab = Lab.new(plan, past) {
    tasks.each_index(plan.rheometers.size, index => drive(plan.rheometers[index], speed))
    SharedLab.list_records()
  }
}

// A rheometer can retire as soon as the queue is empty. Each run that's still going adds at most
// one repeat, and its own rheometer is free to take that.
fn drive(rheometer: Str, speed: Speed) {
  // It runs just the job that the Lab gave to this rheometer with this reservation.
  claim before run_job(name, job, reservation, _) {
    name == rheometer
      and any SharedLab.reserve_next(asker) returned some((given, held)) {
        asker == rheometer and identical(job, given) and held.aliquot == reservation.aliquot
      }
  }

  while SharedLab.has_waiting_tests() and not tasks.is_canceled() {
    if SharedLab.reserve_next(rheometer) is some((job, reservation)) {
      run_job(rheometer, job, take reservation, speed)
      if Ledger.check_for_failure() is not none { return tasks.cancel_siblings() }
    } else {
      _ = fixture_freed.wait_until(() => {
        not SharedLab.has_waiting_tests() or SharedLab.can_start()
      })
    }
  }
}

fn run_job(rheometer: Str, job: Job, take reservation: Reservation, speed: Speed) {
  // It loads its own rheometer at most once, and then finishes the run. Otherwise it hands back.
  claim before SharedLab.load(loaded) { loaded == rheometer and SharedLab.finish never called }
  claim SharedLab.load.calls.size <= 1
  claim if SharedLab.load returned true { SharedLab.hand_back never called }
  claim before SharedLab.finish(_, _, _) { SharedLab.load(rheometer) returned true }
  claim after SharedLab.load(loaded) returned true { SharedLab.finish(loaded) called }
  claim SharedLab.finish(rheometer) called or SharedLab.hand_back(rheometer) called

  // The outcome that's recorded is what this rheometer read for this job.
  claim before read_both_gaps(name, asked, _) { name == rheometer and identical(asked, job) }
  claim before SharedLab.finish(_, _, outcome) {
    last read_both_gaps returned found and found == outcome
  }

  if wait(warm_up_time, speed) and SharedLab.load(rheometer) {
    aliquot = reservation.aliquot.number
    Log.line(
      "running {job.sample} {job.test.name} on {rheometer} (aliquot {aliquot}, {job.fixture})"
    )
    outcome = read_both_gaps(rheometer, job, speed)
    SharedLab.finish(rheometer, take reservation, outcome)
  } else {
    SharedLab.hand_back(rheometer, take reservation)
  }

  fixture_freed.wake_all()
}

fn read_both_gaps(rheometer: Str, job: Job, speed: Speed) -> Outcome {
  // It reads at the test's own rate, and at each of its gaps in turn.
  claim before Rheometers.measure(name, shear_rate, gap_mm) {
    name == rheometer
      and identical(shear_rate, job.test.shear_rate)
      and identical(job.test.gaps_mm.get(Rheometers.measure.calls.size), some(gap_mm))
  }

  claim if result is :readings(pair) {
    Rheometers.measure.calls.size == 2
      and Rheometers.measure.calls[0].result == some(some(pair.first))
      and Rheometers.measure.calls[1].result == some(some(pair.second))
  }

  claim (result is :out_of_range) == (Rheometers.measure returned none)

  test = job.test
  var readings = List<Viscosity>()
  for gap_mm in test.gaps_mm {
    if not wait(Duration.from_seconds(test.seconds_per_gap), speed) { return :cut_short }
    readings.push(Rheometers.measure(rheometer, test.shear_rate, gap_mm) else return :out_of_range)
  }

  :readings(Readings { first: readings[0], second: readings[1] })
}

// Returns false if a stop cut it short.
fn wait(lab_time: Duration, speed: Speed) -> Bool { tasks.sleep(lab_time / speed) is :woke }
