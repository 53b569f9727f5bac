// The report that ends a campaign: the results, the repeats and the samples that ran out.
import unicode
import ./campaign { Sample }
import ./schedule { Readings, Record, Run, Status }
import ./slip

pub fn render(samples: [Sample], records: [Record]) -> Text {
  results = section(
    "Results",
    ["sample", "test", "viscosity (Pa·s)", "aliquot", "fixture", "rheometer"],
    records.map(result_row),
  )
  repeats = section(
    "Wall slip and repeats",
    [
      "sample", "test", "viscosity (Pa·s)", "difference", "aliquot", "fixture", "rheometer",
      "repeat",
    ],
    records.flat_map(slip_rows),
  )
  ran_out = section(
    "Samples that ran out",
    ["sample", "aliquots", "tests that needed more"],
    ran_out_rows(samples, records),
  )

  measured = records.count(record => record.status is :measured(_))
  "{results}\n{repeats}\n{ran_out}\nTests with a result: {measured} of {records.size}\n"
}

fn section(title: Str, headings: List<Text>, rows: List<List<Text>>) -> Text {
  if rows.is_empty() { return "{title}: none\n" }
  "{title}\n{unicode.format_table([headings] + rows, [])}"
}

fn result_row(record: Record) -> List<Text> {
  result = if record.status is :measured(pair) {
    describe_readings(record, pair)
  } else {
    "none ({describe_status(record.status)})"
  }

  var row: List<Text> = [record.sample, record.test.name, result]
  if record.runs.last() is some(run) and not record.slipped_in(run) { row += setup_cells(run) }
  row
}

// One row for each run that slipped, which ends with what was done about it.
fn slip_rows(record: Record) -> List<List<Text>> {
  var rows = List<List<Text>>()
  for index, run in record.runs {
    if run.outcome is :readings(pair) and record.slipped_in(run) {
      difference = slip.difference(pair.first, pair.second).text().without_trailing_zeros()
      tolerance = record.tolerance.text().without_trailing_zeros()
      repeat = if record.runs.get(index + 1) is some(next) {
        "aliquot {next.aliquot} with {next.fixture}"
      } else {
        "none ({describe_status(record.status)})"
      }

      var row: List<Text> = [record.sample, record.test.name, describe_readings(record, pair)]
      row.push("{difference}% > {tolerance}%")
      rows.push(row + setup_cells(run) + [repeat])
    }
  }

  rows
}

// A sample that had just enough is listed too, since there's none of it left.
fn ran_out_rows(samples: [Sample], records: [Record]) -> List<List<Text>> {
  var used = Map<Text, Int>(), short = Map<Text, List<Text>>()
  for record in records {
    used.get_or_insert(record.sample, 0) += record.runs.size
    if record.status is :out_of_aliquots {
      short.get_or_insert(record.sample, []).push(record.test.name)
    }
  }

  var rows = List<List<Text>>()
  for sample in samples {
    if short.get(sample.name) is some(tests) {
      rows.push([sample.name, "{sample.aliquots}", tests.join(", ")])
    } else if used.get_or_insert(sample.name, 0) == sample.aliquots {
      rows.push([sample.name, "{sample.aliquots}", "-"])
    }
  }

  rows
}

fn setup_cells(run: Run) -> List<Text> { ["{run.aliquot}", run.fixture, run.rheometer] }

fn describe_readings(record: Record, pair: Readings) -> Text {
  first = pair.first.text().without_trailing_zeros()
  second = pair.second.text().without_trailing_zeros()
  "{first} at {record.test.gaps_mm[0]} mm, {second} at {record.test.gaps_mm[1]} mm"
}

table describe_status(status: Status) -> Str {
  :unfinished           => "stopped"
  :measured(_)          => "measured"
  :out_of_aliquots      => "out of aliquots"
  :no_roughened_fixture => "slipped, and no roughened fixture suits it"
  :out_of_range         => "outside the rheometer's range"
}
