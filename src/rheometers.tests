const example: Str = embed "../examples/campaign.json"

fn reading(sample: Str, fixture: Str, shear_rate: F64, gap_mm: F64) -> Viscosity? {
  with Rheometers = Simulator.new(campaign.parse(example)) {
    Rheometers.load("north", Aliquot { sample, number: 1 }, fixture)
    Rheometers.measure("north", shear_rate, gap_mm)
  }
}

test "below its critical stress, a melt reads the same at any gap" {
  // 8000 × 0.1^-0.4
  expect reading("hdpe", "plate-25", 0.1, each(1.0, 0.5)) == 20095.1
}

test "above a melt's critical stress, a smooth plate reads low, and lower at the narrow gap" {
  // 8000 × 10^-0.4, which slip scales by (1 / 1.4)^0.6 and (0.5 / 0.9)^0.6
  expect reading("hdpe", "serrated-25", 10.0, each(1.0, 0.5)) == 3184.86
  expect reading("hdpe", "plate-25", 10.0, 1.0) == 2602.63
  expect reading("hdpe", "plate-25", 10.0, 0.5) == 2238.34
}

test "a paste can slip on a roughened plate too" {
  // 250 × (1 / 1.2)^0.3
  expect reading("clay-paste", "serrated-25", 1.0, 1.0) == 236.693
}

// What a material whose viscosity is the same at any rate reads on a smooth plate. Its slip length
// is the gap, so slip leaves a third of the reading.
fn newtonian_reading(
  viscosity: F64,
  shear_rate: F64,
  slips_above_pa: F64,
  gap_mm: F64 = 1.0,
) -> Viscosity? {
  material = Material { viscosity, slips_above_pa, slip_length_mm: gap_mm }
  to_reading(apparent_viscosity(Load { material, surface: :smooth }, shear_rate, gap_mm))
}

test "a sample at just its critical stress doesn't slip" {
  expect newtonian_reading(100.0, shear_rate: 1.1, slips_above_pa: 110.0) == 100
}

type Hundredths = Int where 1 <= it <= 100_000

test "any sample slips above its critical stress, and not at it" (
  thickness: Hundredths,
  pace: Hundredths,
) {
  viscosity = F64(thickness) / 100.0
  shear_rate = F64(pace) / 100.0
  stress = thickness * pace  // exact, in ten-thousandths of a pascal
  expect newtonian_reading(viscosity, shear_rate, F64(stress) / 1e4) == to_reading(viscosity)
  expect newtonian_reading(viscosity, shear_rate, F64(stress - 1) / 1e4)
    == to_reading(viscosity / 3.0)
}

test "an extreme rate or gap doesn't change a Newtonian sample's reading" {
  expect newtonian_reading(1.3, shear_rate: 5e-324, slips_above_pa: 1.0) == 1.3
  expect newtonian_reading(300.0, shear_rate: 1e307, slips_above_pa: 0.0) == 100
  expect newtonian_reading(300.0, shear_rate: 1.0, slips_above_pa: 0.0, gap_mm: 1e308) == 100
}

type Setting = F64 where 0.0 < it <= F64.max_value()  // all that the file accepts

test "no rate or gap changes a Newtonian sample's reading" (
  thickness: Hundredths,
  shear_rate: Setting,
  gap_mm: Setting,
) {
  viscosity = F64(thickness) / 100.0
  expect newtonian_reading(viscosity, shear_rate, F64.infinity(), gap_mm) == to_reading(viscosity)
  expect newtonian_reading(viscosity, shear_rate, 0.0, gap_mm) == to_reading(viscosity / 3.0)
}

test "a viscosity outside the range gives no reading" {
  expect reading("hdpe", "plate-25", each(1e-300, 1e300), 1.0) is none
}

test to_reading {
  0.0009         => none
  0.001          => 0.001
  0.12345678     => 0.123457
  1.2345678      => 1.23457
  1.2345651      => 1.23457
  1.2345749      => 1.23457
  12345678.9     => 12345679
  1e12           => 1_000_000_000_000
  1.1e12         => none
  F64.infinity() => none
}

type SixDigits = Int where 100_000 < it <= 999_999

test "a reading is the nearest figure that the rheometer can show" (digits: SixDigits) {
  for places in 0..=6 {
    scale = Int(10).pow(places)
    for off_by in [0.0, 0.1, 0.46, 0.496, 0.499_999] {  // in units of the last digit
      for value in [F64(digits) - off_by, F64(digits) + off_by] {
        expect to_reading(value / F64(scale))?.units == digits * (1_000_000 / scale)
      }
    }
  }
}

test "no material or setting makes the simulation panic" (
  load: Load,
  shear_rate: campaign.Positive,
  gap_mm: campaign.Positive,
) {
  if to_reading(apparent_viscosity(load, shear_rate, gap_mm)) is some(value) { expect value > 0 }
}
