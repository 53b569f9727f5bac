// The ledger's file, which remembers every aliquot that's spent and what its run showed.
//
// It's a header, and then lines of JSON. A run is written as cut short before its aliquot is
// loaded, and again if it ends otherwise. Only the lines that the header counts are part of the
// ledger, and each is on the disk before the header counts it. So a kill or a power cut can only
// leave extra bytes at the end, and any other flaw is damage. That relies on the disk to write a
// sector whole.
import crc
import io
import json
import system
import ./campaign { Campaign, Invalid }
import ./edits
import ./runs { PastRun }

// The ledger as a running campaign sees it. RealLedger provides it, and tests can use a fake.
pub port Ledger {
  // Returns whether the run is saved. Once that has failed, nothing more is saved.
  record(run: PastRun) -> Bool

  // Returns why it can't be written. Unless that's already known, it looks at the disk, since the
  // file may have been moved or changed. A failure that it finds is remembered, so nothing more is
  // saved.
  check_for_failure() -> io.Error?
}

// Shares one LedgerFile among the rheometers, and remembers its first failure. Without --ledger it
// has no file, and accepts every run but saves none.
pub shared type RealLedger { file: LedgerFile?, failure: io.Error? = none }

pub fn RealLedger.new(take file: LedgerFile?) -> RealLedger { RealLedger { file } }

pub RealLedger is Ledger {
  fn record(edit self, run: PastRun) -> Bool {
    claim result == (@failure is none)
    claim result == ((old @failure) is none and ((old @file) is none or LedgerFile.add returned _))

    if @failure is none and edit @file is some(file) {
      file.add(run) catch e { @failure = e }
    }

    @failure is none
  }

  fn check_for_failure(edit self) -> io.Error? {
    // All is only well if nothing has failed before, and the ledger is in place now.
    claim if result is none { (old @failure) is none }
    claim if result is none and @file is some(file) { file.was_seen_in_place() }

    if @failure is none and @file is some(file) {
      file.check_in_place() catch e { @failure = e }
    }

    @failure
  }
}

const title = "labrun ledger 1 "

// The lines' size in bytes, and their checksum.
data Header { size: Int = 0, checksum: u32 = 0 }

// It's always the same length, so that it can be written over in place.
fn Header.line(self) -> Text { "{title}{@size.hex(16)} {@checksum.hex(8)}\n" }

const header_size = Header {}.line().size

fn Header.adding(self, lines: [u8]) -> Header {
  Header { size: @size + lines.size, checksum: crc.crc32(@checksum, lines) }
}

// The open file, and what its header says. Its methods fail if it can't be written. No other
// campaign can open it until this is dropped.
pub unique type LedgerFile { path: Path, file: io.File, header: Header }

// Returns the ledger and its runs, in the order that they ended. If it fails, as it does when the
// campaign goes against one of those runs, the ledger holds what it did before.
pub fn open(path: Path, plan: Campaign) -> (LedgerFile, List<PastRun>) {
  proved require plan.is_valid()
  claim if succeeds {
    every earlier in result.1 { edits.is_still_planned(plan, earlier) }
  }

  claim if succeeds { not edits.names_spent_aliquot(plan, result.1) }

  // The name that's watched is the one that was given, and not where a link led at the time.
  claim if succeeds { identical(result.0.path, path) }

  file = io.open_to_write(path)
  if file.stat().kind is not :file { fail file.error(:not_file) }
  file.lock(wait: 0s) catch io.Error { reason: :busy, .. } {
    fail refusal(file, "the ledger is in use by another campaign")
  }

  size = file.size()
  lines = if is_blank(file, size) { [] } else { read_lines(file, size) }
  past = parse_runs(lines) else fail damage(file)
  edits.check(plan, past)

  // Even an old header is saved again. Its writer may have ended before it reached the disk, and
  // then a power cut would take back a run that today's report has shown.
  header = Header {}.adding(lines)
  if size > 0 { save(file, 0, header.line()) }
  if size <= header_size {
    create(file)
  } else if size > header_size + header.size {
    file.resize(header_size + header.size)
  }

  (LedgerFile { path, file, header }, past)
}

// Even a ledger that only has a header is made again. If its first sync failed, the disk may lose
// whatever is written there until the file has been emptied.
fn create(file: io.File) {
  file.resize(0)
  file.resize(header_size)
  save(file, 0, Header {}.line()) catch e {
    _ = Disk.truncate_and_reopen(file.handle, 0)
    fail e
  }
}

// A new ledger is filled with zeros before its header is written. So one whose creation was cut off
// can be told from one that has lost its end.
fn is_blank(file: io.File, size: Size) -> Bool {
  if size != header_size { return size == 0 }
  Header {}.line().bytes.starts_with(file.read_all().trim_chars("\0"))
}

// Returns the lines that the header counts.
fn read_lines(file: io.File, size: Size) -> List<u8> {
  start = file.read_exact(0, min(size, header_size)) else fail file.error(:changed)
  fields = start.strip_prefix(title) else fail refusal(file, "it isn't a ledger")
  counted = fields.cut(' ').0.parse_digits(16) else fail damage(file)
  if counted > size - header_size { fail damage(file) }

  lines = file.read_exact(header_size, Int(counted)) else fail file.error(:changed)
  if start != Header {}.adding(lines).line().bytes { fail damage(file) }
  lines
}

// The last line for an aliquot says how its run ended.
fn parse_runs(lines: [u8]) -> List<PastRun>? {
  var runs = List<PastRun>(), seen = Set<(Text, Int)>()
  for line in reverse (try lines.utf8()).lines() {
    earlier = json.decode_saved<PastRun>(line) catch _ { return none }
    if seen.add((earlier.sample, earlier.run.aliquot)) { runs.push(earlier) }
  }

  runs.reverse()
  runs
}

// Once this returns, the run will outlast a kill or a power cut. If it fails, the run may be in the
// ledger or not. It doesn't let other tasks run.
fn LedgerFile.add(edit self, run: PastRun) {
  // A run only counts as saved if it's in the file that the ledger's name leads to afterward.
  claim if succeeds {
    after save(_, _, _) returned _ { @was_seen_in_place() }
  }

  @check_in_place()
  line = "{json.encode(run)}\n"
  header = @header.adding(line)
  save(@file, header_size + @header.size, line)
  save(@file, 0, header.line()) catch e {
    // A write that failed may have left half a header, which would be taken for damage.
    save(@file, 0, @header.line()) catch _ {}
    fail e
  }

  @header = header

  // A sync is slow, so the file may well have been moved during one.
  @check_in_place()
}

// Whether the ledger's name was seen to lead to its open file, at the size that its header gives.
spec fn LedgerFile.was_seen_in_place(self) -> Bool {
  any io.stat(path) returned some(named) {
    identical(path, @path)
      and any io.File.stat(file) returned own { identical(file, @file) and named.is_same_file(own) }
  }
    and any io.File.size(file) returned size {
      identical(file, @file) and size == header_size + @header.size
    }
}

// Fails unless the ledger's name still leads to this file, and the file ends where its header says.
// An open file can still be written once it has been moved, but the next day only has the name.
fn LedgerFile.check_in_place(self) {
  named = io.stat(@path) else fail @file.error(:missing)
  size = @file.size()
  if not named.is_same_file(@file.stat()) or size - header_size != @header.size {
    fail @file.error(:changed)
  }
}

// File.sync would let other tasks run, and would give up once the campaign is stopped.
fn save(file: io.File, at: Size, text: Str) {
  file.write_at(at, text)
  if Disk.sync(file.handle, false) is :failed(reason) { fail file.error(reason) }
}

fn damage(file: io.File) -> Invalid { refusal(file, "the ledger is damaged") }

fn refusal(file: io.File, why: Str) -> Invalid { Invalid { message: "{file.name}: {why}" } }
