// Made-up campaigns for the tests. A sample's name says where it slips: "sticky" never does,
// "slick" does on a smooth fixture, and "greasy" on any.
import ./campaign { Campaign, Material, Name, Sample, Surface, Test }

pub fn is_rough(fixture: Str) -> Bool { fixture.starts_with("rough") }

pub fn slips(sample: Str, fixture: Str) -> Bool {
  sample == "greasy" or (sample == "slick" and not is_rough(fixture))
}

// `too_slow` reads above the range unless the sample slips, so a repeat can be out of range.
// `too_narrow` reads below it if the sample does slip, and only at the second gap.
table Setting | shear_rate: F64 | narrow_gap_mm: F64 {
  ordinary    | 1.0             | 0.5
  too_slow    | 7e-21           | 0.5
  too_narrow  | 1.0             | 1e-30
}

pub fn is_in_range(sample: Str, fixture: Str, shear_rate: F64, gap_mm: F64) -> Bool {
  if slips(sample, fixture) {
    gap_mm != Setting.too_narrow.narrow_gap_mm
  } else {
    shear_rate != Setting.too_slow.shear_rate
  }
}

pub type Ending = clean | slipped | out_of_range

// How a run ends if nothing stops it.
pub fn foresee(sample: Str, test: Test, fixture: Str) -> Ending {
  if not test.gaps_mm.all(gap_mm => is_in_range(sample, fixture, test.shear_rate, gap_mm)) {
    return :out_of_range
  }

  if slips(sample, fixture) { :slipped } else { :clean }
}

fn new_test(index: Int, fixtures: [Text], setting: Setting) -> Test {
  Test {
    name: "test-{index}",
    shear_rate: setting.shear_rate,
    fixtures: fixtures.map(fixture => Name(fixture)),
    gaps_mm: [1.0, setting.narrow_gap_mm],
  }
}

// A sample with one test for each list of fixtures.
pub fn sample(name: Str, aliquots: Size, suited: [List<Text>]) -> Sample {
  material = Material {
    viscosity: 100.0,
    flow_index: 0.5,
    slip_length_mm: if slips(name, "smooth") { 0.5 } else { 0.0 },
    roughened_slip_length_mm: if slips(name, "rough") { 0.5 } else { 0.0 },
  }

  tests = List.filled_by(suited.size, index => new_test(index, suited[index], :ordinary))
  Sample { name, aliquots, tolerance_percent: 5, material, tests }
}

pub fn lab(rheometers: Size, samples: List<Sample>) -> Campaign {
  var fixtures = Map<Name, Surface>()
  for name in ["smooth-a", "smooth-b", "rough-a", "rough-b"] {
    fixtures[name] = if is_rough(name) { :roughened } else { :smooth }
  }

  Campaign { rheometers: List.filled_by(rheometers, index => "r{index}"), fixtures, samples }
}

table DrawnFixture | label: Str {
  smooth_a         | "smooth-a"
  smooth_b         | "smooth-b"
  rough_a          | "rough-a"
  rough_b          | "rough-b"
}

type Few = Int where 0 <= it <= 6
data DrawnTest { best: DrawnFixture, other: DrawnFixture, setting: Setting, aliquot: Few? }
type DrawnTests = List<DrawnTest> where it.size <= 4
data DrawnSample { aliquots: Few, tests: DrawnTests }

fn DrawnSample.named(self, name: Str) -> Sample {
  var tests = List<Test>()
  for index, drawn in @tests {
    var test = new_test(index, [Text(drawn.best.label), Text(drawn.other.label)], drawn.setting)

    // A file that names a missing aliquot, or one twice, would be refused.
    if drawn.aliquot is some(number)
        and 1 <= number <= @aliquots
        and not tests.any(other => other.aliquot == number) {
      test.aliquot = number
    }

    tests.push(test)
  }

  Sample { ..sample(name, @aliquots, []), tests }
}

pub type DrawnCampaign {
  extra_rheometers: Few,
  greasy: DrawnSample,
  slick: DrawnSample,
  sticky: DrawnSample,
}

pub fn DrawnCampaign.plan(self) -> Campaign {
  samples: List<Sample> = [@greasy.named("greasy"), @slick.named("slick"), @sticky.named("sticky")]
  lab(1 + @extra_rheometers, samples)
}

// When to stop a campaign. A run takes six minutes, so this can fall in any part of the first few.
pub type HalfMinutes = Int where 0 <= it <= 60
