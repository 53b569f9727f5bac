// The report that ends a campaign: the results, the repeats and the samples that ran out.
import unicode
import ./campaign { Sample }
import ./record { Record, Status }
import ./runs { Readings, Run, shows_slip }
import ./slip

pub fn render(samples: [Sample], records: [Record], has_ledger: Bool) -> Text {
  results = section(
    "Results",
    ["sample", "test", "viscosity (Pa·s)", "aliquot", "fixture", "rheometer"],
    records.map(result_row),
  )
  repeats = section(
    "Wall slip and repeats",
    [
      "sample", "test", "viscosity (Pa·s)", "difference", "aliquot", "fixture", "rheometer",
      "repeat",
    ],
    records.flat_map(slip_rows),
  )
  ran_out = section(
    "Samples that ran out",
    ["sample", "aliquots", "tests that needed more"],
    ran_out_rows(samples, records),
  )

  var sections: List<Text> = [results, repeats, ran_out]
  if has_ledger {
    headings: List<Text> = ["sample", "left", "cut short"]
    sections.push(section("Aliquots left", headings, left_rows(samples, records)))
  }

  measured = records.count(record => record.status is :measured(_))
  "{sections.join("\n")}\nTests with a result: {measured} of {records.size}\n"
}

fn section(title: Str, headings: List<Text>, rows: List<List<Text>>) -> Text {
  if rows.is_empty() { return "{title}: none\n" }
  "{title}\n{unicode.format_table([headings] + rows, [])}"
}

fn result_row(record: Record) -> List<Text> {
  claim result.size >= 3 and result[0] == record.sample and result[1] == record.test.name

  // It only shows the readings of a run that didn't slip, beside that run's aliquot and fixture.
  claim before describe_readings(_, pair) {
    record.runs.last() is some(run)
      and run.outcome == :readings(pair)
      and not shows_slip(run, record.tolerance)
  }

  claim if record.status is :measured(pair) and record.runs.last() is some(run) {
    result[2] == describe_readings(record, pair) and result[3..] == setup_cells(run)
  }

  // A test with no result only says why.
  claim if record.status is not :measured(_) {
    result[2] == "none ({describe_status(record.status)})"
      and (result.size == 3
        or (record.runs.last() is some(run) and result[3..] == setup_cells(run)))
  }

  viscosity = if record.status is :measured(pair) {
    describe_readings(record, pair)
  } else {
    "none ({describe_status(record.status)})"
  }

  var row: List<Text> = [record.sample, record.test.name, viscosity]
  if record.runs.last() is some(run) and not record.slipped_in(run) { row += setup_cells(run) }
  row
}

spec fn is_row_for(row: [Text], record: Record, run: Run) -> Bool {
  row.size == 8
    and row[0] == record.sample
    and row[1] == record.test.name
    and row[4] == "{run.aliquot}"
    and row[5] == run.fixture
    and row[6] == run.rheometer
}

// One row for each run that slipped, which ends with what was done about it.
fn slip_rows(record: Record) -> List<List<Text>> {
  spec slipped = record.runs.filter(run => shows_slip(run, record.tolerance))
  claim result.size == slipped.size
  claim every index, row in result { is_row_for(row, record, slipped[index]) }

  var rows = List<List<Text>>()
  for index, run in record.runs {
    spec done = record.runs[..index].filter(earlier => shows_slip(earlier, record.tolerance))

    invariant rows.size == done.size and every at, row in rows { is_row_for(row, record, done[at]) }

    if run.outcome is :readings(pair) and record.slipped_in(run) {
      difference = slip.difference(pair.first, pair.second).text().without_trailing_zeros()
      tolerance = record.tolerance.text().without_trailing_zeros()
      repeat = if record.runs[index + 1..].last() is some(latest) {
        "aliquot {latest.aliquot} with {latest.fixture}"
      } else {
        "none ({describe_status(record.status)})"
      }

      var row: List<Text> = [record.sample, record.test.name, describe_readings(record, pair)]
      row.push("{difference}% > {tolerance}%")
      rows.push(row + setup_cells(run) + [repeat])
    }
  }

  rows
}

spec fn count_runs(records: [Record], sample: Str) -> Int {
  records.sum(record => if record.sample == sample { record.runs.size } else { 0 })
}

// Each aliquot that's loaded is recorded as one run.
spec fn has_run_out(sample: Sample, records: [Record]) -> Bool {
  count_runs(records, sample.name) == sample.aliquots
}

// A sample that had just enough is listed too, since there's none of it left. One with a test that
// went without may not be, since a stop leaves unused the aliquots that queued tests were promised.
fn ran_out_rows(samples: [Sample], records: [Record]) -> List<List<Text>> {
  claim result.map(row => row.first() else "")
    == samples.filter(sample => has_run_out(sample, records)).map(sample => sample.name)

  used = count_spent(records)
  var short = Map<Text, List<Text>>()
  for record in records {
    if record.status is :out_of_aliquots {
      short.get_or_insert(record.sample, []).push(record.test.name)
    }
  }

  var rows = List<List<Text>>()
  for sample in samples {
    if (used.get(sample.name) else 0) == sample.aliquots {
      needed_more = if short.get(sample.name) is some(tests) { tests.join(", ") } else { "-" }
      rows.push([sample.name, "{sample.aliquots}", needed_more])
    }
  }

  rows
}

spec fn count_cut_short(records: [Record], sample: Str) -> Int {
  records.sum(record => {
    if record.sample == sample { record.runs.count(run => run.is_cut_short()) } else { 0 }
  })
}

fn left_rows(samples: [Sample], records: [Record]) -> List<List<Text>> {
  claim result.size == samples.size
  claim every index, sample in samples {
    result[index] == [
      sample.name,
      "{sample.aliquots - count_runs(records, sample.name)}",
      "{count_cut_short(records, sample.name)}",
    ]
  }

  used = count_spent(records)
  var cut_short = Map<Text, Int>()
  for done, record in records {
    invariant every name: Text {
      (cut_short.get(name) else 0) == count_cut_short(records[..done], name)
    }

    cut_short.get_or_insert(record.sample, 0) += record.runs.count(run => run.outcome is :cut_short)
  }

  samples.map(sample => [
    sample.name,
    "{sample.aliquots - (used.get(sample.name) else 0)}",
    "{cut_short.get(sample.name) else 0}",
  ])
}

// How many aliquots have been loaded, by sample.
fn count_spent(records: [Record]) -> Map<Text, Int> {
  claim every name: Text { (result.get(name) else 0) == count_runs(records, name) }

  var used = Map<Text, Int>()
  for done, record in records {
    invariant every name: Text { (used.get(name) else 0) == count_runs(records[..done], name) }

    used.get_or_insert(record.sample, 0) += record.runs.size
  }

  used
}

fn setup_cells(run: Run) -> List<Text> { ["{run.aliquot}", run.fixture, run.rheometer] }

fn describe_readings(record: Record, pair: Readings) -> Text {
  first = pair.first.text().without_trailing_zeros()
  second = pair.second.text().without_trailing_zeros()
  "{first} at {record.test.gaps_mm[0]} mm, {second} at {record.test.gaps_mm[1]} mm"
}

table describe_status(status: Status) -> Str {
  :unjudged or :open or :cut_short => "stopped"
  :measured(_)                     => "measured"
  :slipped_again                   => "slipped again when repeated"
  :out_of_aliquots                 => "out of aliquots"
  :no_roughened_fixture            => "slipped, and no roughened fixture suits it"
  :out_of_range                    => "outside the rheometer's range"
}
