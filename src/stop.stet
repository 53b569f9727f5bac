// Ctrl-C, SIGTERM and SIGHUP, which ask the command to stop and report.
import io
import sockets { Signals }
import tasks
import unix { SignalKind }

// After a stop, the report's reader has this long to take each piece. A pipe frees its room a page
// at a time, so a smaller piece wouldn't show progress any sooner.
const patience = 30s
const piece_size = 4096

// The system keeps a stack of requests to catch signals. `level` is this one's place in it, by
// which we ask what has been caught. It's none if the system couldn't catch signals.
pub type Stop { level: Int? }

// From now until the command exits, the only signal that ends it is a Ctrl-C after an earlier one.
// `sockets.until_signal` would let go of them when it returned, and give a slow reader no more
// time.
pub fn Stop.listen() -> Stop {
  claim Signals.catch.calls.size == 1
  claim before Signals.catch(signals, mutes, grace_ms) {
    signals == [:int, :term, :hup] and not mutes and grace_ms == forever.ms()
  }

  // With `mutes`, a signal would just be dropped. `ms` is how long the command may go on after one.
  match Signals.catch([:int, :term, :hup], mutes: false, ms: forever.ms()) {
    :held(level, _) => Stop { level }
    :failed(_) => Stop { level: none }
  }
}

// The strongest signal that has come so far. It doesn't wait for one.
pub fn Stop.signal(self) -> SignalKind? {
  :ok(signal) = Signals.received(try @level, ms: 0) else return none
  signal
}

// Returns once a signal has come, or the task is canceled.
pub fn Stop.wait(self) {
  if @level is some(level) {
    while Signals.received(level, ms: forever.ms()) is :quiet {}
  } else {
    _ = tasks.sleep(forever)
  }
}

// Prints all of the report, unless a signal has come and nobody is reading it.
pub fn Stop.print(self, report: [u8]) {
  claim if succeeds { io.printed() == report }

  for piece in report.chunks(piece_size) {
    tasks.cancel_when(
      () => io.write_stdout(piece),
      () => {
        @wait()
        _ = tasks.sleep(patience)
      },
    )
  }
}
