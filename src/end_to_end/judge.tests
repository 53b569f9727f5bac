// Judges what the command printed for a made-up campaign, by that campaign and the log alone.
import server/scenarios { CommandResult }
import ../campaign { Campaign, Sample, Test }
import ../made_up { foresee, is_rough }

// A run, as the log gave it while the campaign was going.
pub data Logged { sample: Text, test: Text, rheometer: Text, aliquot: Text, fixture: Text }

// A line is "running SAMPLE TEST on RHEOMETER (aliquot N, FIXTURE)".
pub fn read_log(log: Str) -> List<Logged> {
  log.lines().map(line => {
    words = line.words().map(word => Text(word.trim_chars(ascii_set("(,)"))))
    Logged {
      sample: words[1],
      test: words[2],
      rheometer: words[4],
      aliquot: words[6],
      fixture: words[7],
    }
  })
}

// The rows of one of the report's tables. Two spaces or more come between its cells.
fn read_rows(section: Str) -> List<List<Text>> {
  lines = section.lines()
  if lines[0].ends_with(": none") { return [] }
  lines[2..].map(line => {
    line.split_text("  ").filter(cell => not cell.is_blank()).map(cell => Text(cell.trim()))
  })
}

// Judges a report by the campaign and the log. Returns whether every test has a result.
pub fn expect_true_report(plan: Campaign, report: Str, log: Str) -> Bool {
  [results, repeats, ran_out, total] = report.split_text("\n\n").list() else panic("four parts")
  rows = read_rows(results)
  runs = read_log(log)
  expect rows.size == plan.samples.sum(sample => sample.tests.size)

  var stories = List<Story>()
  for sample in plan.samples {
    for test in sample.tests {
      own = runs.filter(run => run.sample == sample.name and run.test == test.name)
      stories.push(Story { sample: sample.name, test, runs: own, result: rows[stories.size] })
    }
  }

  for story in stories { expect_true_result(story) }
  expect read_rows(repeats) == stories.flat_map(expected_slip_rows)
  expect read_rows(ran_out)
    == plan.samples.filter_map(sample => expected_ran_out_row(sample, stories))

  measured = rows.count(row => not row[2].starts_with("none"))
  expect total == "Tests with a result: {measured} of {rows.size}\n"
  measured == rows.size
}

// One test's part of the report, and the runs that the log has for it.
data Story { sample: Text, test: Test, runs: List<Logged>, result: List<Text> }

// The result that the test's last run gives if it isn't cut short, or none if it slips or there
// was no run.
fn Story.verdict(self) -> Text? {
  run = try @runs.last()
  match foresee(@sample, @test, run.fixture) {
    :clean => "100 at 1 mm, 100 at {@test.gaps_mm[1]} mm"
    :out_of_range => "none (outside the rheometer's range)"
    :slipped => none
  }
}

fn Story.is_stopped(self) -> Bool { @result[2] == "none (stopped)" }

// Only the report can say whether a stop came before the last run's second reading.
fn Story.was_cut_short(self) -> Bool { @is_stopped() and @result.size > 3 }

fn Story.slipped_runs(self) -> List<Logged> {
  finished = if @was_cut_short() { @runs[..@runs.size - 1] } else { @runs[..] }
  finished.filter(run => foresee(@sample, @test, run.fixture) == :slipped)
}

fn expect_true_result(story: Story) {
  expect story.runs.size <= 2
  expect story.result[..2] == [story.sample, Text(story.test.name)]
  if story.was_cut_short() or story.verdict() is not none {
    run = story.runs[story.runs.size - 1]
    expect story.result[3..] == [run.aliquot, run.fixture, run.rheometer]
    expect story.was_cut_short() or story.result[2] == story.verdict()
  } else if story.runs.size == 2 {
    expect story.result[2..] == ["none (slipped again when repeated)"]
  } else {
    expect story.result.size == 3
    could_run = story.runs.is_empty() or story.test.fixtures.any(fixture => is_rough(fixture))
    expect story.result[2] == "none (out of aliquots)"
      or story.result[2]
        == if could_run {
          "none (stopped)"
        } else {
          "none (slipped, and no roughened fixture suits it)"
        }
  }
}

fn expected_slip_rows(story: Story) -> List<List<Text>> {
  // 100 Pa·s at the ordinary rate, which slip scales by (1 / 2)^0.5 and (0.5 / 1.5)^0.5
  readings = if story.test.shear_rate == 1.0 {
    "70.7107 at 1 mm, 57.735 at 0.5 mm"
  } else {
    "845154254729 at 1 mm, 690065559342 at 0.5 mm"
  }

  var rows = List<List<Text>>()
  for index, run in story.slipped_runs() {
    repeat = story.runs.get(index + 1).map(next => "aliquot {next.aliquot} with {next.fixture}")
    rows.push([
      run.sample,
      run.test,
      readings,
      "18.36% > 5%",
      run.aliquot,
      run.fixture,
      run.rheometer,
      repeat else story.result[2],
    ])
  }

  rows
}

// A sample is listed exactly when the log has each of its aliquots. A test only goes without if all
// of them were loaded or set aside.
fn expected_ran_out_row(sample: Sample, stories: [Story]) -> List<Text>? {
  own = stories.filter(story => story.sample == sample.name)
  set_aside = own.count(story => story.is_stopped() and not story.was_cut_short())
  short = own.filter(story => story.result[2] == "none (out of aliquots)")
  loaded = own.flat_map(story => story.runs.map(run => run.aliquot))
  is_used_up = Set.of(loaded).size == sample.aliquots
  if is_used_up or not short.is_empty() { expect loaded.size + set_aside == sample.aliquots }
  if not is_used_up { return none }

  names = if short.is_empty() { "-" } else { short.map(story => story.test.name).join(", ") }
  [sample.name, "{sample.aliquots}", names]
}

// Judges a campaign by what each of its days printed. The last day ran to its end.
pub fn expect_true_days(plan: Campaign, days: [CommandResult]) {
  runs = days.flat_map(day => {
    read_log(day.stderr.lines().filter(line => line.starts_with("running")).join("\n"))
  })

  expect Set.of(runs.map(run => (run.sample, run.aliquot))).size == runs.size

  // A settled test keeps its row, and isn't in the log again.
  var settled = List<List<Text>>()
  for day in days {
    for row in settled { expect not day.stderr.contains("running {row[0]} {row[1]} ") }
    if not day.stdout.contains("Tests with a result") { continue }
    rows = read_rows(day.stdout.cut_text("\n\n").0)
    for row in settled { expect rows.has(row) }
    settled = rows.filter(row => {
      not row[2].starts_with("none") or row[2].contains("again") or row[2].contains("range")
    })
  }

  // Each aliquot is left, or was cut short, or has a row that says what its run showed.
  last = days[days.size - 1]
  expect last.exit_code is 0 | 1 and not last.stdout.contains("stopped")
  [results, slips, _, left, _] = last.stdout.split_text("\n\n").list() else panic("five parts")
  ended = read_rows(slips) + settled.filter(row => row.size > 3)
  for index, sample in plan.samples {
    row = read_rows(left)[index]
    (some(unspent), some(cut_short)) = (row[1].to_int(), row[2].to_int()) else panic("two counts")
    expect unspent + cut_short + ended.count(other => other[0] == sample.name) == sample.aliquots
    expect runs.count(run => run.sample == sample.name) <= sample.aliquots - unspent
  }

  for row in read_rows(results) { expect ended.count(other => other[..2] == row[..2]) <= 2 }
}
