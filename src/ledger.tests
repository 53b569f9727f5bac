import system { FakeDisk }
import tasks
import ./made_up
import ./runs { Outcome, Readings, Run }

with Fs, Disk, FileInfo, FileControl = FakeDisk.new()

fn plan() -> Campaign {
  made_up.lab(1, [made_up.sample("slick", 9, [["smooth-a"], ["smooth-a"], ["smooth-a"]])])
}

fn run_of(test: Int, aliquot: Int, outcome: Outcome) -> PastRun {
  PastRun {
    sample: "slick",
    test: "test-{test}",
    shear_rate: 1.0,
    gaps_mm: [1.0, 0.5],
    tolerance: 5,
    run: Run { rheometer: "r0", aliquot, fixture: "smooth-a", outcome },
  }
}

// Three runs start, and then the third ends, and the first.
const writes: List<PastRun> = [
  run_of(0, 1, :cut_short),
  run_of(1, 2, :cut_short),
  run_of(2, 3, :cut_short),
  run_of(2, 3, :readings(Readings { first: 0.001, second: 999_999_999_999.999999 })),
  run_of(0, 1, :out_of_range),
]

// What the ledger holds after that many of the writes.
fn runs_after(count: Int) -> List<PastRun> {
  match count {
    4 => [writes[0], writes[1], writes[3]]
    5 => [writes[1], writes[3], writes[4]]
    else => writes[..count]
  }
}

// Adds the writes from `first` on, until one fails. Returns how many are then known to be saved.
fn write_from(first: Int) -> Int {
  var opened = (open("lab", plan()) catch _ { return first }).0
  for index in first..writes.size {
    opened.add(writes[index]) catch _ { return index }
  }

  writes.size
}

fn read_back() -> List<PastRun> { open("lab", plan()).1 }

// Expects these contents to be refused and left alone, and returns the message.
fn complaint(contents: [u8], given: Campaign = plan()) -> Text {
  Fs.files["lab"] = contents
  _ = open("lab", given) catch Invalid(invalid) {
    expect Fs.files["lab"] == contents
    return invalid.message
  }

  panic("it was accepted")
}

test "a missing or empty file starts a ledger, which keeps its runs in the order that they ended" {
  if each(false, true) { Fs.files["lab"] = [] }
  expect read_back().is_empty()
  expect write_from(0) == 5
  expect read_back() == runs_after(5)
}

test "a ledger that the first version wrote still opens" {
  line = `{"sample":"slick","test":"test-0","shear_rate":1,"gaps_mm":[1,0.5],"tolerance":5.00,"run":{"rheometer":"r0","aliquot":1,"fixture":"smooth-a","outcome":{"readings":{"first":100.000000,"second":99.500000}}}}`
  Fs.files["lab"] = "labrun ledger 1 00000000000000ce 6c319ae5\n{line}\n".bytes
  expect read_back() == [run_of(0, 1, :readings(Readings { first: 100, second: 99.5 }))]
}

test "a ledger opens after a power cut at any point, with all that was saved, and can go on" {
  Disk.power_loss_after = each(0..=26)
  saved = write_from(0)
  Disk.restart(each(0..8))
  found = read_back()
  expect found == runs_after(saved) or (saved < 5 and found == runs_after(saved + 1))

  expect write_from(saved) == 5
  Disk.restart(0)
  expect read_back() == runs_after(5)
}

test "a ledger opens after a write or a sync that fails, with all that was saved, and can go on" {
  failing = each(0..26)
  Fs.failing_changes = [failing]
  saved = write_from(0)
  found = read_back()

  // Opening makes six changes, and each run four. The last syncs the header, which still reads
  // back if that fails.
  expect saved == max(failing - 6, 0) / 4
  expect found == runs_after(saved + Int(failing > 6 and (failing - 6) % 4 == 3))

  expect write_from(saved) == 5
  Disk.restart(0)
  expect read_back() == runs_after(5)
}

test "what was read from a ledger isn't lost to a later power cut" {
  Fs.syncs_before_failure = each(0..=10)
  _ = write_from(0)
  Fs.syncs_before_failure = none
  found = read_back()
  Disk.restart(each(0..4))
  expect read_back() == found
}

test "a ledger is refused if any byte has changed, or it has lost its end" {
  expect write_from(0) == 5
  whole = copy Fs.files["lab"]
  for at in 0..whole.size {
    why = if at < title.size { "lab: it isn't a ledger" } else { "lab: the ledger is damaged" }
    if at > 0 { expect complaint(whole[..at]) == why }
    for bit in [u8(0x01), 0x20] {
      var changed = copy whole
      changed[at] ^= bit
      expect complaint(changed) == why
    }
  }

  expect complaint(List.filled(whole.size, u8(0))) == "lab: it isn't a ledger"
}

test "a ledger whose creation was cut off is new" {
  Fs.files["lab"] = Header {}.line().bytes[..each(0..header_size)]
  Fs.files["lab"].grow_to(header_size, 0)
  expect write_from(0) == 5 and read_back() == runs_after(5)
}

test "a ledger whose first sync failed just before a kill is new" {
  file = io.open_to_write("lab")
  Fs.failing_syncs = 1
  expect save(file, 0, Header {}.line()) fails io.Error { .. }
  _ = take file

  expect write_from(0) == 5
  Disk.restart(0)
  expect read_back() == runs_after(5)
}

test "a ledger with no runs opens after a power cut as it's opened again" {
  expect read_back().is_empty()
  torn_end = each("", `{"sam`)
  Fs.files["lab"].extend(torn_end)
  io.sync("lab")
  Disk.power_loss_after = each(0..12)
  _ = write_from(writes.size)
  Disk.restart(each(0..16))
  expect read_back().is_empty()
}

test "a refused edit leaves even a torn end alone" {
  expect write_from(0) == 5
  expect complaint(Fs.files["lab"] + `{"sam`.bytes, made_up.lab(1, [])).starts_with("slick/test-1:")
  expect read_back() == runs_after(5)
}

test "a ledger that's open can't be opened again" {
  var opened = open("lab", plan()).0
  expect open("lab", plan()) fails Invalid {
    message: "lab: the ledger is in use by another campaign",
  }

  opened.add(writes[0])
}

test "a ledger that's removed, replaced or cut while it's open can't be written" {
  var opened = open("lab", plan()).0
  opened.add(writes[0])
  match each("remove", "replace", "cut") {
    "remove" => io.remove("lab")
    "replace" => io.save("lab", io.read("lab"))
    else => io.open_to_write("lab").resize(header_size)
  }

  expect opened.add(writes[1]) fails io.Error { path: "lab", .. }
}

test "a run that ends just as the campaign is stopped is still saved" {
  var opened = open("lab", plan()).0
  tasks.limit_waits(0s, () => opened.add(writes[0]))
  _ = take opened
  expect read_back() == runs_after(1)
}
