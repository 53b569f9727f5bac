// The wall slip check. A sample that sticks to the plates reads the same at any gap, and one that
// slips reads lower at the narrower gap. Readings are exact decimals, so no rounding decides a tie.

pub type Millionths = Decimal(6)
pub type Hundredths = Decimal(2)

// In Pa·s. The range is what the rheometers can measure.
pub type Viscosity = Millionths where 0.001 <= it <= 1_000_000_000_000
pub type Percent = Hundredths where 0 <= it <= 100

// Whether the readings differ by more than `tolerance`, as a share of the larger one.
pub fn is_slip(first: Viscosity, second: Viscosity, tolerance: Percent) -> Bool {
  // |first - second| / max(first, second) > tolerance / 100, with the fractions multiplied out.
  claim result
    == ((first.units - second.units).abs() * 10_000
      > tolerance.units * max(first.units, second.units))

  difference(first, second) > tolerance
}

// The readings' relative difference. It's rounded up, so the figure in the report is above a
// tolerance exactly when the true one is.
pub fn difference(first: Viscosity, second: Viscosity) -> Percent {
  high = i128(max(first.units, second.units))
  low = i128(min(first.units, second.units))
  Hundredths.units(Int(((high - low) * 10_000 + high - 1) / high))
}

// No aliquot is wasted on repeating a test whose readings agree.
pub proof fn equal_readings_pass(reading: Viscosity, tolerance: Percent) {
  claim not is_slip(reading, reading, tolerance)
}

// Bad slip can't get through a check that catches mild slip, whichever gap was read first.
pub proof fn worse_slip_is_flagged(
  high: Viscosity,
  low: Viscosity,
  lower: Viscosity,
  limit: Percent,
) {
  require lower <= low <= high, is_slip(high, low, limit)
  claim is_slip(high, lower, limit) and is_slip(lower, high, limit)
}

test is_slip {
  100, 100, 0                     => false
  100, 99.999999, 0               => true
  100, 95, 5                      => false
  100, 94.999999, 5               => true
  95, 100, 5                      => false
  94.999999, 100, 5               => true
  0.3, 0.27, 10                   => false
  1_000_000_000_000, 0.001, 99.99 => true
  1_000_000_000_000, 0.001, 100   => false
}

test difference {
  100, 100       => 0
  100, 95        => 5
  100, 94.999999 => 5.01
  2, 3           => 33.34
}
