// The campaign file, which says what the lab has and what's to be tested.
import json { Json }
import unicode
import ./decode_errors
import ./slip { Percent }

pub type Name = Text where is_name(it), "must be printable, with no space at either end"
pub type Positive = F64 where it > 0.0, "must be above 0"
pub type NonNegative = F64 where it >= 0.0, "can't be negative"
pub type Surface = smooth | roughened

pub data Campaign { rheometers: List<Name>, fixtures: Map<Name, Surface>, samples: List<Sample> }

pub data Sample {
  name: Name,
  aliquots: Size,
  tolerance_percent: Percent,
  material: Material,
  tests: List<Test>,
}

// How a sample behaves on the simulated rheometers.
pub data Material {
  viscosity: Positive,  // in Pa·s, at a shear rate of 1/s
  flow_index: Positive = 1.0,
  slips_above_pa: NonNegative = 0.0,
  slip_length_mm: NonNegative = 0.0,
  roughened_slip_length_mm: NonNegative = 0.0,
}

pub data Test {
  name: Name,
  shear_rate: Positive,  // in 1/s
  fixtures: List<Name>,  // those that suit the test, best first
  gaps_mm: [Positive; 2] = [1.0, 0.5],
  seconds_per_gap: Size = 120,
  aliquot: Int? = none,  // the one that it's to run on
}

pub Campaign is Json
pub Test is Json { null_is_none = false }

pub data Invalid { message: Text }

// How a message names a test.
pub fn test_label(sample: Str, test: Str) -> Text { "{sample}/{test}" }

// What the rest of the program relies on. The stock is kept by name, so two samples with one name
// would share their aliquots. Two tests with one name would share their past, and a test with no
// known fixture would wait forever. An aliquot can only be kept if it exists, and for one test.
pub spec fn Campaign.is_valid(self) -> Bool {
  not @rheometers.is_empty()
    and @rheometers.all_distinct(name => name)
    and @samples.all_distinct(sample => sample.name)
    and every sample in @samples {
      sample.tests.all_distinct(test => test.name)
        and sample.can_keep_aliquots()
        and every test in sample.tests { test.can_run_on(@fixtures) }
    }
}

// Whether each test that names an aliquot names one of the sample's, which no other test does.
pub spec fn Sample.can_keep_aliquots(self) -> Bool {
  every index, test in @tests {
    if test.aliquot is some(number) {
      1 <= number <= @aliquots and every earlier in 0..index { @tests[earlier].aliquot != number }
    }
  }
}

pub spec fn Test.can_run_on(self, fixtures: Map<Name, Surface>) -> Bool {
  can_show_slip(@gaps_mm)
    and not @fixtures.is_empty()
    and every name in @fixtures { fixtures.has(name) }
}

pub spec fn Campaign.has_fixture(self, fixture: Str) -> Bool {
  any name, _ in @fixtures { name == fixture }
}

pub spec fn Campaign.is_roughened(self, fixture: Str) -> Bool {
  any name, surface in @fixtures { name == fixture and surface is :roughened }
}

// Fails with the first mistake in the file.
pub fn parse(source: Str) -> Campaign {
  claim if succeeds { result.is_valid() }

  campaign = json.decode_strict<Campaign>(source, accepts_non_finite: false) catch e {
    fail Invalid { message: decode_errors.describe(e, source) }
  }

  if campaign.rheometers.is_empty() { fail Invalid { message: "there are no rheometers" } }
  check_distinct(campaign.rheometers, "two rheometers are named")
  check_distinct(campaign.samples.map(sample => sample.name), "two samples are named")
  for sample in campaign.samples {
    check_distinct(sample.tests.map(test => test.name), "{sample.name} has two tests named")
    for test in sample.tests { check_test(sample.name, test, campaign.fixtures) }

    check_aliquots(sample)
  }

  campaign
}

fn check_aliquots(sample: Sample) {
  claim succeeds == sample.can_keep_aliquots()

  var owners = Map<Int, Size>()
  for index, test in sample.tests {
    invariant every number, owner in owners {
      owner < index and sample.tests[owner].aliquot == number
    }

    number = test.aliquot else continue
    label = test_label(sample.name, test.name)
    if not (1 <= number <= sample.aliquots) {
      fail Invalid { message: no_such_aliquot(label, "{number}") }
    }

    if owners.get(number) is some(owner) {
      other = test_label(sample.name, sample.tests[owner].name)
      fail Invalid { message: "{label}: {other} names aliquot {number} too" }
    }

    owners[number] = index
  }
}

pub fn no_such_aliquot(label: Str, number: Str) -> Text {
  "{label}: its sample has no aliquot {number}"
}

fn check_test(sample: Str, test: Test, fixtures: Map<Name, Surface>) {
  claim succeeds == test.can_run_on(fixtures)

  label = test_label(sample, test.name)
  if not can_show_slip(test.gaps_mm) {
    rule = "the wider gap must be at least 1.5 times the narrower"
    fail Invalid { message: "{label}: {rule}, or slip can't be seen" }
  }

  if test.fixtures.is_empty() { fail Invalid { message: "{label}: no fixture suits it" } }
  if test.fixtures.first_where(name => not fixtures.has(name)) is some(unknown) {
    fail Invalid { message: "{label}: there's no fixture named {unknown}" }
  }
}

// Whether the wider gap is at least 1.5 times the narrower. It compares their decimal digits, since
// in floats 1.5 × 0.2 is above 0.3.
fn can_show_slip(gaps_mm: [Positive; 2]) -> Bool {
  (wide, wide_exponent) = max(gaps_mm[0], gaps_mm[1]).decimal_digits() else return false
  (narrow, narrow_exponent) = min(gaps_mm[0], gaps_mm[1]).decimal_digits() else return false

  // Neither has more than 17 digits, so a shift of 18 places decides it as any longer one would.
  shift = wide_exponent - narrow_exponent
  scale = i128(Int(10).pow(min(shift.abs(), 18)))
  if shift >= 0 { 2 * wide * scale >= 3 * narrow } else { 2 * wide >= 3 * narrow * scale }
}

fn check_distinct(names: [Name], complaint: Str) {
  claim succeeds == names.all_distinct(name => name)

  var seen = Set<Text>()
  for name in names {
    if not seen.add(name) { fail Invalid { message: "{complaint} {name}" } }
  }
}

fn is_name(text: Str) -> Bool {
  not text.is_empty()
    and text == unicode.trim(text)
    and not text.chars.any(c => c.is_unsafe_to_print())
}
