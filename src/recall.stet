// How a day's schedule is made. Each test in the file gets a record, and recalls its runs from
// earlier days. The named aliquots are then kept, and last of all each unsettled test is judged.
part of schedule

// Carries on from the runs of earlier days, which are in the order that they ended.
pub fn Schedule.new(plan: Campaign, past: [PastRun]) -> Schedule {
  proved require plan.is_valid()
  claim result.is_unstarted() and identical(result.plan, plan)
  claim identical(list_entries(result.records), planned_entries(plan.samples))
  claim every sample in plan.samples {
    result.expected_stock(sample.name)
      == sample.aliquots
        - past.count(earlier => earlier.sample == sample.name)
        - count_kept(result.records, sample.name)
  }

  // A test gets the aliquot that it names, however few the sample has.
  claim every record in result.records {
    (record.kept is not none) == record.awaits_named_aliquot(plan, past)
  }

  // Each test has its own earlier runs, and has been judged.
  claim are_named_apart(result.records)
  claim every record in result.records { record.recalls(past) and record.status is not :unjudged }

  var schedule = Schedule {
    spare: Map.of(plan.samples, sample => (sample.name, sample.aliquots)),
    roughened: Set.of(plan.fixtures.keys().filter(name => plan.fixtures[name] is :roughened)),
    plan: proof_only(plan),
  }

  for done, sample in plan.samples {
    invariant identical(list_entries(schedule.records), planned_entries(plan.samples[..done]))
    invariant every other in plan.samples { schedule.expected_stock(other.name) == other.aliquots }

    for added, test in sample.tests {
      invariant identical(
        list_entries(schedule.records),
        planned_entries(plan.samples[..done])
          + sample.tests[..added].map(earlier => planned_entry(sample, earlier)),
      )
      invariant schedule.is_unstarted() and identical(schedule.plan, plan)
      invariant are_named_apart(schedule.records) and schedule.is_unjudged()
      invariant every record in schedule.records {
        record.runs.is_empty()
          and (plan.samples[..done].any(other => other.name == record.sample)
            or (record.sample == sample.name
              and sample.tests[..added].any(other => other.name == record.test.name)))
      }

      schedule.add_test(sample, test)
    }
  }

  slipped = schedule.recall_all(past)
  schedule.keep_named_aliquots(past)
  schedule.judge_all(slipped)
  schedule
}

fn Schedule.add_test(edit self, sample: Sample, test: Test) {
  proved require any planned in @plan.samples { planned.name == sample.name }
  proved require test.can_run_on(@plan.fixtures)
  claim if (old self).is_unstarted() { @is_unstarted() }
  claim if (old self).is_unjudged() { @is_unjudged() }
  claim identical(
    list_entries(@records),
    list_entries(old @records) + [planned_entry(sample, test)],
  )
  claim every name: Text { @expected_stock(name) == (old self).expected_stock(name) }

  @records.push(Record.new(sample, test))
}

// Returns the tests that slipped, in the order that they did.
fn Schedule.recall_all(edit self, past: [PastRun]) -> List<Size> {
  proved require @is_unstarted() and @is_unjudged() and are_named_apart(@records)
  proved require every record in @records { record.runs.is_empty() }
  claim @is_unstarted() and @is_unjudged() and are_named_apart(@records)
  claim every record in @records { record.recalls(past) }
  claim every id in result { id < @records.size }
  claim every id, record in @records {
    not record.has_slipped() or result.any(other => other == id)
  }

  claim every name: Text {
    @expected_stock(name)
      == (old self).expected_stock(name) - past.count(earlier => earlier.sample == name)
  }

  var ids = Map<(Text, Text), Size>()
  for id, record in @records {
    invariant every names, other in ids {
      other < @records.size and names == (@records[other].sample, @records[other].test.name)
    }

    ids[(record.sample, record.test.name)] = id
  }

  var slipped = List<Size>()
  for done, earlier in past {
    // Each test has its own share of the runs so far.
    invariant every record in @records { record.recalls(past[..done]) }
    invariant every id, record in @records {
      not record.has_slipped() or slipped.any(other => other == id)
    }

    invariant every name: Text {
      @expected_stock(name)
        == (old self).expected_stock(name) - past[..done].count(other => other.sample == name)
    }

    id = ids.get((earlier.sample, earlier.test)) else panic("a test with a run is still planned")
    prove every other, record in @records { record.owns(earlier) == (other == id) }
    @recall(id, earlier.run)
    if @records[id].slipped_in(earlier.run) { slipped.push(id) }
  }

  slipped
}

// Records a run from an earlier day, whose fixture need no longer suit the test.
fn Schedule.recall(edit self, id: Size, run: Run) {
  require @records.get(id) is some(record) and record.status is :unjudged
  proved require @is_unstarted() and @is_unjudged()
  claim @is_unstarted() and @is_unjudged() and @queue == old @queue
  claim @records[id].runs == (old @records)[id].runs + [run] and @has_only_changed(old @records, id)
  claim every name: Text {
    @expected_stock(name) == (old self).expected_stock(name) - Int(name == @records[id].sample)
  }

  edit record = @records[id]
  @spare[record.sample] -= 1
  record.recall(run)
}

// Keeps for each test that's due a run the aliquot that it names. If that one is spent, as it is
// after slip, the test shares the rest with those that name none.
fn Schedule.keep_named_aliquots(edit self, past: [PastRun]) {
  proved require @is_unstarted() and @is_unjudged()
  claim @is_unstarted()
  claim every id, record in @records {
    record.runs == (old @records)[id].runs
      and (record.kept is not none) == record.awaits_named_aliquot(@plan, past)
  }

  claim every name: Text {
    @expected_stock(name) == (old self).expected_stock(name) - count_kept(@records, name)
  }

  spent = Set.of(past.map(earlier => (earlier.sample, earlier.run.aliquot)))
  for id in 0..@records.size {
    number = @records[id].test.aliquot else continue
    if @is_due(id) and not spent.has((@records[id].sample, number)) {
      @spare[@records[id].sample] -= 1
      @records[id].keep_named_aliquot()
    }
  }
}

// First runs come first, in the order of the file, and then repeats, in the order of their slips.
fn Schedule.judge_all(edit self, slipped: [Size]) {
  proved require @is_unstarted() and every id in slipped { id < @records.size }
  proved require every id, record in @records {
    not record.has_slipped() or slipped.any(other => other == id)
  }

  claim @is_unstarted()
  claim every id, record in @records {
    record.runs == (old @records)[id].runs and record.status is not :unjudged
  }

  claim every id, record in @records {
    record.kept == (old @records)[id].kept
      and record.is_settled() == (old @records)[id].is_settled()
  }

  claim every name: Text { @expected_stock(name) == (old self).expected_stock(name) }

  var order = List<Size>()
  for id, record in @records {
    invariant every other in 0..id {
      @records[other].has_slipped() or order.any(it => it == other)
    }

    if not record.has_slipped() { order.push(id) }
  }

  order.extend(slipped)
  for done, id in order {
    invariant every other, record in @records { record.runs == (old @records)[other].runs }
    invariant every other in order[..done] { @records[other].status is not :unjudged }

    @judge(id)
  }
}

// The rest are terms for claims.

// Whether no test has had a run today, and every open one is in the queue.
pub spec fn Schedule.is_unstarted(self) -> Bool {
  every id, record in @records { record.runs.size == record.recalled and not @is_running(id) }
}

// Whether every test is settled or unjudged, and has no aliquot kept for it.
spec fn Schedule.is_unjudged(self) -> Bool {
  every record in @records {
    record.kept is none and (record.status is :unjudged or record.is_settled())
  }
}

pub spec fn are_named_apart(records: [Record]) -> Bool {
  every id, record in records {
    every earlier in 0..id {
      records[earlier].sample != record.sample or records[earlier].test.name != record.test.name
    }
  }
}

pub spec fn planned_entries(samples: [Sample]) -> [Entry] {
  samples.flat_map(sample => sample.tests.map(test => planned_entry(sample, test)))
}

spec fn planned_entry(sample: Sample, test: Test) -> Entry {
  Entry { sample: sample.name, test, tolerance: sample.tolerance_percent }
}

pub spec fn count_kept(records: [Record], sample: Str) -> Int {
  records.count(record => record.sample == sample and record.kept is not none)
}
