import cli
import io
import sockets { Signals }
import system
import tasks
import ./campaign { Campaign }
import ./lab { Lab }
import ./ledger { Ledger, RealLedger }
import ./report
import ./rheometers { Rheometers, Simulator }
import ./runner
import ./runs { PastRun }
import ./stop { Stop }

// Runs a campaign of flow tests on simulated rheometers, repeats those that show wall slip, and
// prints a report.
data Options {
  file: cli.File,             // the campaign, in JSON
  speed: runner.Speed = 600,  // run N times as fast as a real lab
  ledger: cli.File?,          // remember spent aliquots and results in FILE, and carry on from it
}

Options is cli.Cli { file as "CAMPAIGN", ledger as "--ledger FILE" }

// There's one Lab, and nothing else loads or unloads a rheometer. So its claims cover the campaign.
claim before Lab.new(_, _) { Lab.new never called }
claim never uses Rheometers.load except [Lab.load]
claim never uses Rheometers.unload except [Lab.finish]
claim never uses Ledger.record except [Lab.load, Lab.finish]

// Once signals are caught, they stay caught. Letting go at any point would leave a time in which
// one could cut off the report, or replace the exit code.
claim never uses Signals.release
claim never uses Signals.catch except [Stop.listen]
claim never uses io.write_stdout except [Stop.print]

fn main() -> u8 {
  // A file with no mistake is run, just as it was read.
  claim campaign.parse never returned _ or ledger.open failed _ or runner.run_campaign called
  claim before runner.run_campaign(plan, _, _) {
    last campaign.parse returned parsed and identical(parsed, plan)
  }

  // It carries on from just the runs in the ledger, which were checked against that file.
  claim before runner.run_campaign(plan, _, past) {
    if ledger.open called {
      any ledger.open(_, checked) returned opened {
        identical(checked, plan) and identical(opened.1, past)
      }
    } else {
      past.is_empty()
    }
  }

  // Signals are caught before anything is loaded.
  claim before runner.run_campaign(_, _, _) { Stop.listen returned _ }

  // A campaign that has run is always reported, and exits with 0 only if every test has a result.
  claim after runner.run_campaign(_, _, _) returned _ { Stop.print called }
  claim before Stop.print(_, printed) {
    any runner.run_campaign(plan, _, _) returned records {
      printed == report.render(plan.samples, records, ledger.open called).bytes
    }
  }

  claim every runner.run_campaign(_, _, _) returned records {
    (result == 0)
      == (Stop.print returned _
        and check_ledger returned :sound
        and records.all(record => record.status is :measured(_)))
  }

  claim if result == 0 { Signals.exit_with_signal never called }

  // However the campaign ends, the ledger is checked afterward, and its failure decides the exit
  // code.
  claim after runner.run_campaign(_, _, _) returned _ { check_ledger called }
  claim if check_ledger returned :failed { result == 3 and Signals.exit_with_signal never called }

  options = cli.read<Options>("labrun") catch e { return cli.report(e) }
  (plan, real_ledger, past) = prepare(options) catch e {
    return match e {
      campaign.Invalid(invalid) => io.report(2, "labrun: {system.unquoted_line(invalid.message)}")
      io.Error(error) => io.report(2, "labrun: {error}")
    }
  }

  // A signal stops the rheometers. The report is still printed, to say which aliquots are spent.
  with Rheometers = Simulator.new(plan), Ledger = take real_ledger {
    stop = Stop.listen()
    records =
      tasks.cancel_when(() => runner.run_campaign(plan, options.speed, past), () => stop.wait())

    ledger_state = check_ledger()
    stop.print(report.render(plan.samples, records, options.ledger is not none)) catch e {
      return io.report(3, "labrun: the report was lost: {e}")
    }

    if ledger_state is :failed { return 3 }
    if records.all(record => record.status is :measured(_)) { return 0 }
    if stop.signal() is some(signal) { Signals.exit_with_signal(signal) }
    1
  }
}

// Reads the campaign and then any ledger, so that a mistake in the campaign creates no ledger.
fn prepare(options: Options) -> (Campaign, RealLedger, List<PastRun>) {
  plan = campaign.parse(io.read_text(options.file.path()))
  file = options.ledger else return (plan, RealLedger.new(none), [])
  (ledger_file, past) = ledger.open(file.path(), plan)
  (plan, RealLedger.new(take ledger_file), past)
}

type LedgerState = sound | failed

// The ledger has failed if a write to it did, or it's no longer in place. The log then says why.
fn check_ledger() -> LedgerState {
  claim (result is :sound) == (Ledger.check_for_failure returned none)

  failure = Ledger.check_for_failure() else return :sound
  Log.line("labrun: stopped, as the ledger can't be written: {failure}")
  :failed
}
