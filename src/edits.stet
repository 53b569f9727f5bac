// Which edits to the campaign file can stand, once some of its tests have been run.
import ./campaign { Campaign, Invalid, Sample, Test }
import ./schedule { PastRun }

// Whether the file still has the run's aliquot, and its test with the settings that it was run at.
pub spec fn is_still_planned(plan: Campaign, earlier: PastRun) -> Bool {
  any sample in plan.samples {
    sample.name == earlier.sample
      and sample.tolerance_percent == earlier.tolerance
      and earlier.run.aliquot <= sample.aliquots
      and any test in sample.tests {
        test.name == earlier.test
          and test.shear_rate == earlier.shear_rate
          and test.gaps_mm == earlier.gaps_mm
      }
  }
}

// Fails with the first edit that goes against an earlier run.
pub fn check(plan: Campaign, past: [PastRun]) {
  claim if succeeds {
    every earlier in past { is_still_planned(plan, earlier) }
  }

  var places = Map<(Text, Text), (Size, Size)>()
  for sample_index, sample in plan.samples {
    invariant are_true_places(plan, places)

    for test_index, test in sample.tests {
      places[(sample.name, test.name)] = (sample_index, test_index)
    }
  }

  for earlier in past {
    (sample_index, test_index) =
      places.get((earlier.sample, earlier.test)) else fail refusal(earlier, "it can't be removed")
    sample = plan.samples[sample_index]
    check_run(earlier, sample, sample.tests[test_index])
  }
}

spec fn are_true_places(plan: Campaign, places: Map<(Text, Text), (Size, Size)>) -> Bool {
  every names, place in places {
    plan.samples.get(place.0) is some(sample)
      and sample.name == names.0
      and sample.tests.get(place.1)?.name == names.1
  }
}

fn check_run(earlier: PastRun, sample: Sample, test: Test) {
  if test.shear_rate != earlier.shear_rate {
    fail refusal(earlier, "its shear rate must stay {earlier.shear_rate}")
  }

  if test.gaps_mm != earlier.gaps_mm {
    fail refusal(
      earlier,
      "its gaps must stay {earlier.gaps_mm[0]} and then {earlier.gaps_mm[1]} mm",
    )
  }

  if sample.tolerance_percent != earlier.tolerance {
    tolerance = earlier.tolerance.text().without_trailing_zeros()
    fail refusal(earlier, "its sample's tolerance must stay {tolerance}%")
  }

  if sample.aliquots < earlier.run.aliquot {
    spent = "the ledger has aliquot {earlier.run.aliquot} as spent"
    fail Invalid { message: "{sample.name}: {spent}, but `aliquots` is {sample.aliquots}" }
  }
}

fn refusal(earlier: PastRun, rule: Str) -> Invalid {
  Invalid { message: "{earlier.sample}/{earlier.test}: it has a run in the ledger, so {rule}" }
}
