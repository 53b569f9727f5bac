// Which edits to the campaign file can stand, once some of its tests have been run.
import ./campaign { Campaign, Invalid, Sample, Test, test_label }
import ./record { Record }
import ./runs { PastRun }
import ./schedule { Schedule }

// Whether the file still has the run's aliquot, and its test with the settings that it was run at.
pub spec fn is_still_planned(plan: Campaign, earlier: PastRun) -> Bool {
  any sample in plan.samples {
    sample.name == earlier.sample
      and sample.tolerance_percent == earlier.tolerance
      and earlier.run.aliquot <= sample.aliquots
      and any test in sample.tests {
        test.name == earlier.test
          and test.shear_rate == earlier.shear_rate
          and test.gaps_mm == earlier.gaps_mm
      }
  }
}

// Whether a test that's due a run names an aliquot that another has spent.
pub spec fn names_spent_aliquot(plan: Campaign, past: [PastRun]) -> Bool {
  require plan.is_valid()

  any record in Schedule.new(plan, past).records {
    record.is_due(plan)
      and past.any(it => it.sample == record.sample and it.run.aliquot == record.test.aliquot)
      and not record.runs.any(run => run.aliquot == record.test.aliquot)
  }
}

// Whether each queued test that names an aliquot will run on it, unless it has done so already.
pub spec fn honors_named_aliquots(records: [Record]) -> Bool {
  every record in records {
    if record.is_open() and record.test.aliquot is some(number) {
      record.kept == number or record.runs.any(run => run.aliquot == number)
    }
  }
}

// Fails with the first edit that goes against an earlier run.
pub fn check(plan: Campaign, past: [PastRun]) {
  proved require plan.is_valid()
  claim if succeeds {
    every earlier in past { is_still_planned(plan, earlier) }
  }

  claim if succeeds { not names_spent_aliquot(plan, past) }
  claim if succeeds { honors_named_aliquots(Schedule.new(plan, past).records) }

  var places = Map<(Text, Text), (Size, Size)>()
  for sample_index, sample in plan.samples {
    invariant are_true_places(plan, places)

    for test_index, test in sample.tests {
      places[(sample.name, test.name)] = (sample_index, test_index)
    }
  }

  for earlier in past {
    (sample_index, test_index) =
      places.get((earlier.sample, earlier.test)) else fail refusal(earlier, "it can't be removed")
    sample = plan.samples[sample_index]
    check_run(earlier, sample, sample.tests[test_index])
  }

  check_named_aliquots(plan, past)
}

// Nothing is kept for a test that isn't due a run. So another may spend the aliquot that it names,
// and refusing that would refuse a file that hasn't changed.
fn check_named_aliquots(plan: Campaign, past: [PastRun]) {
  proved require plan.is_valid()
  claim fails == names_spent_aliquot(plan, past)

  spenders = Map.of(past, earlier => ((earlier.sample, earlier.run.aliquot), earlier.test))

  // Whether a test is due depends on its earlier runs, so this asks a Schedule, and the rule is
  // only written once. The Lab can't lend its own, which is made later: a refusal has to come
  // before anything is written to the ledger.
  schedule = Schedule.new(plan, past)
  for id, record in schedule.records {
    number = record.test.aliquot else continue
    spender = spenders.get((record.sample, number)) else continue
    if schedule.is_due(id) and not record.runs.any(run => run.aliquot == number) {
      spent = "the ledger has aliquot {number} as spent on {test_label(record.sample, spender)}"
      fail Invalid { message: "{test_label(record.sample, record.test.name)}: {spent}" }
    }
  }
}

spec fn are_true_places(plan: Campaign, places: Map<(Text, Text), (Size, Size)>) -> Bool {
  every names, place in places {
    plan.samples.get(place.0) is some(sample)
      and sample.name == names.0
      and sample.tests.get(place.1)?.name == names.1
  }
}

fn check_run(earlier: PastRun, sample: Sample, test: Test) {
  if test.shear_rate != earlier.shear_rate {
    fail refusal(earlier, "its shear rate must stay {earlier.shear_rate}")
  }

  if test.gaps_mm != earlier.gaps_mm {
    fail refusal(
      earlier,
      "its gaps must stay {earlier.gaps_mm[0]} and then {earlier.gaps_mm[1]} mm",
    )
  }

  if sample.tolerance_percent != earlier.tolerance {
    tolerance = earlier.tolerance.text().without_trailing_zeros()
    fail refusal(earlier, "its sample's tolerance must stay {tolerance}%")
  }

  if sample.aliquots < earlier.run.aliquot {
    spent = "the ledger has aliquot {earlier.run.aliquot} as spent"
    fail Invalid { message: "{sample.name}: {spent}, but `aliquots` is {sample.aliquots}" }
  }
}

fn refusal(earlier: PastRun, rule: Str) -> Invalid {
  label = test_label(earlier.sample, earlier.test)
  Invalid { message: "{label}: it has a run in the ledger, so {rule}" }
}
