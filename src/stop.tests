import sockets { FakeSignals }
import system { Stdout }

// Takes `pace` over each write, as a full pipe does.
type SlowReader { pace: Duration = 0s, taken: List<u8> = [] }

SlowReader is Stdout {
  fn write(edit self, data: [u8]) { @taken.extend(data) }
  fn flush(self) -> Stdout.flush { :done }

  fn write_unbuffered(edit self, data: [u8], _more_ms: Int) -> Stdout.write_unbuffered {
    if tasks.sleep(@pace) is not :woke { return :canceled }
    @taken.extend(data)
    :done
  }
}

with Signals = FakeSignals.new(), Stdout = SlowReader {}

const report = List.filled_by(40_000, index => u8(index % 251))

test "a report that's being read is printed whole, whenever a signal comes" {
  signal = each(SignalKind.int, SignalKind.term, SignalKind.hup)
  Stdout.pace = 25s
  stop = Stop.listen()
  Signals.after(each(0s, 1s, 25s, 2m, 249s), signal)
  stop.print(report)
  expect Stdout.taken == report and stop.signal() == signal
}

test "with no signal, the report waits for any reader" {
  Stdout.pace = 24h
  stop = Stop.listen()
  stop.print(report)
  expect Stdout.taken == report and stop.signal() is none
}

test "a stop gives up on a report that nobody reads" {
  Stdout.pace = forever
  start = Clock.monotonic()
  stop = Stop.listen()
  Signals.after(1h, :term)
  expect stop.print(report) fails io.Error { reason: :canceled, .. }
  expect (Clock.monotonic() - start).seconds() == 3630
}
