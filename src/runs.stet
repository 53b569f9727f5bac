// A run and how it ended. The ledger saves these types, so their names in JSON can't change.
import json { Json }
import ./campaign { Positive }
import ./slip { Percent, Viscosity }

// One reading for each of a test's gaps.
pub data Readings { first: Viscosity, second: Viscosity }

pub type Outcome = readings(Readings) | out_of_range | cut_short

// One aliquot's time in a rheometer.
pub data Run { rheometer: Text, aliquot: Int, fixture: Text, outcome: Outcome }

// A run as it's remembered from day to day, with the settings that its readings depend on.
pub data PastRun {
  sample: Text,
  test: Text,
  shear_rate: Positive,
  gaps_mm: [Positive; 2],
  tolerance: Percent,
  run: Run,
}

pub PastRun is Json { is_saved = true }
pub Outcome is Json { cut_short as "interrupted" }

pub spec fn Run.is_cut_short(self) -> Bool { @outcome is :cut_short }

pub spec fn shows_slip(run: Run, tolerance: Percent) -> Bool {
  match run.outcome {
    :readings(pair) => slip.is_slip(pair.first, pair.second, tolerance)
    :out_of_range | :cut_short => false
  }
}

// One test's share of the runs of earlier days.
pub spec fn runs_of(past: [PastRun], sample: Str, test: Str) -> [Run] {
  claim every run in result {
    any earlier in past {
      earlier.sample == sample and earlier.test == test and earlier.run == run
    }
  }

  last = past.last() else return []
  before = runs_of(past[..past.size - 1], sample, test)
  if last.sample == sample and last.test == test { before + [last.run] } else { before }
}
