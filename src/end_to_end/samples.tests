// Samples and campaigns for the tests that spell out their answers. ../made_up has generated ones.
import ../campaign { Campaign, Material, Name, Positive, Sample, Surface, Test }

// A campaign for one rheometer, with every fixture that these tests use.
pub fn one_rheometer(samples: List<Sample>, name: Name = "north") -> Campaign {
  var fixtures = Map<Name, Surface>()
  for fixture in ["plate", "plate-25", "plate-40"] { fixtures[fixture] = :smooth }
  for fixture in ["grit", "serrated", "serrated-25"] { fixtures[fixture] = :roughened }
  Campaign { rheometers: [name], fixtures, samples }
}

pub fn new_test(
  name: Name,
  shear_rate: Positive,
  fixtures: List<Name> = ["plate", "serrated"],
  aliquot: Int? = none,
) -> Test {
  Test { name, shear_rate, fixtures, aliquot }
}

// It slips on a smooth fixture.
pub const paste = Sample {
  name: "paste",
  aliquots: 2,
  tolerance_percent: 5,
  material: Material { viscosity: 300.0, slip_length_mm: 0.25 },
  tests: [new_test("low", 1.0), new_test("mid", 2.0), new_test("high", 4.0)],
}

// At the rate of its test, it slips on any fixture.
pub const gel = Sample {
  name: "gel",
  aliquots: 4,
  tolerance_percent: 5,
  material: Material {
    viscosity: 60.0,
    slips_above_pa: 30.0,
    slip_length_mm: 0.5,
    roughened_slip_length_mm: 0.25,
  },
  tests: [new_test("flow", 1.0)],
}

// It slips in its fast test, which no roughened fixture suits.
pub const melt = Sample {
  name: "melt",
  aliquots: 3,
  tolerance_percent: 5,
  material: Material { viscosity: 1200.0, slips_above_pa: 5000.0, slip_length_mm: 0.25 },
  tests: [new_test("slow", 1.0, ["plate"]), new_test("fast", 10.0, ["plate"])],
}

// It never slips.
pub const oil = Sample {
  name: "oil",
  aliquots: 5,
  tolerance_percent: 5,
  material: Material { viscosity: 250.0 },
  tests: [],
}
