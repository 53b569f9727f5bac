const example: Str = embed "../examples/campaign.json"

// What's said about the example once a piece of it is replaced.
fn complaint(piece: Str, replacement: Str) -> Text {
  _ = parse(example.replace(piece, replacement)) catch e { return e.message }
  "accepted"
}

test "the example is read, with defaults for what it leaves out" {
  campaign = parse(example)
  expect campaign.rheometers == ["north", "south"]
  expect campaign.fixtures.get("serrated-25") == :roughened
  expect campaign.samples.map(sample => sample.aliquots) == [4, 2]
  expect campaign.samples[0].tests[1] == Test {
    name: "fast",
    shear_rate: 10.0,
    fixtures: ["plate-25", "serrated-25"],
    gaps_mm: [1.0, 0.5],
    seconds_per_gap: 120,
  }
}

test complaint {
  `"north", "south"`, ""                                 => "there are no rheometers"
  "south", "north"                                       => "two rheometers are named north"
  "clay-paste", "hdpe"                                   => "two samples are named hdpe"
  "fast", "slow"                                         => "hdpe has two tests named slow"
  "[2, 1]", "[1, 1]"                                     => "clay-paste/flow: the wider gap must be at least 1.5 times the narrower, or slip can't be seen"
  `["plate-25"]`, "[]"                                   => "hdpe/slow: no fixture suits it"
  `["plate-25"]`, `["cone"]`                             => "hdpe/slow: there's no fixture named cone"
  `"aliquots": 4`, `"aliquots": 0`                       => "accepted"
  `"aliquots": 4`, `"aliquots": -1`                      => `"samples[0].aliquots": must be at least 0, and not too large`
  `"plate-40": "smooth"`, `"plate-25": "smooth"`         => `"fixtures.plate-25": appears twice`
  `"tolerance_percent": 5`, `"tolerance_percent": 101`   => `"samples[0].tolerance_percent": must be 0 to 100`
  `"tolerance_percent": 5`, `"tolerance_percent": 5.001` => `"samples[0].tolerance_percent": must have at most 2 digits after the point`
  "[2, 1]", "[2, 0]"                                     => `"samples[1].tests[0].gaps_mm[1]": must be above 0`
  "[2, 1]", "[3, 2, 1]"                                  => `"samples[1].tests[0].gaps_mm[2]": has the wrong number of items`
  "8000", "1e999"                                        => `"samples[0].material.viscosity": is out of range`
  "gaps_mm", "gap_mm"                                    => `"samples[1].tests[0]": line 21: gap_mm isn't allowed here. Did you mean gaps_mm?`
  "south", `so\nuth`                                     => `"rheometers[1]": must be printable, with no space at either end`
  "south", "north "                                      => `"rheometers[1]": must be printable, with no space at either end`
}

expect complaint(`"aliquots": 4,`, `"aliquots": 4`).contains("line 8")

// What's said about the example once it has this fixture too.
fn fixture_complaint(entry: Str) -> Text { complaint(`"plate-40":`, "{entry}, \"plate-40\":") }

test fixture_complaint {
  `"serrated-8": "rough"` => `"fixtures.serrated-8": must be smooth or roughened`
  `"serrated-8": null`    => `"fixtures.serrated-8": is null`
  `"c\u00f4ne 2°": 3`     => `"fixtures.cône 2°": must be smooth or roughened`
  `"1\" plate": "rough"`  => `"fixtures.1\" plate": must be smooth or roughened`
  `"cone ": "smooth"`     => `"fixtures.cone ": its name must be printable, with no space at either end`
  `"co\nne": "smooth"`    => `"fixtures.co\nne": its name must be printable, with no space at either end`
}

test "a name can't begin or end with a space of any kind" {
  space = each(" ", "\u{a0}", "\u{2009}", "\u{3000}")
  name = each("{space}hdpe", "hdpe{space}", "{space}")
  expect complaint("clay-paste", name)
    == `"samples[1].name": must be printable, with no space at either end`
  expect complaint("clay-paste", "clay{space}paste") == "accepted"
}

test "names are matched exactly, however alike they look" {
  expect complaint(`"north", "south"`, each(`"north", "North"`, "\"\u{e9}\", \"e\u{301}\""))
    == "accepted"
  expect complaint(`["plate-25"]`, `["Plate-25"]`) == "hdpe/slow: there's no fixture named Plate-25"
}

fn accepts_gaps(first: Str, second: Str) -> Bool {
  complaint("[2, 1]", "[{first}, {second}]") == "accepted"
}

// A float keeps any figure of up to 15 digits, at any of these powers of ten.
type Digits = Int where 1 <= it <= 666_666_666_666_666
type Exponent = Int where -307 <= it <= 293

test "any gaps are accepted exactly when the wider is at least 1.5 times the narrower" (
  narrow: Digits,
  other: Digits,
  exponent: Exponent,
) {
  least_wide = (3 * narrow).ceil_div(2)
  for wide in [least_wide - 1, least_wide, other] {
    is_enough = 2 * max(narrow, wide) >= 3 * min(narrow, wide)
    expect accepts_gaps("{narrow}e{exponent}", "{wide}e{exponent}") == is_enough
    expect accepts_gaps("{wide}e{exponent}", "{narrow}e{exponent}") == is_enough
  }
}

test accepts_gaps {
  "0.2", "0.3"                       => true
  "0.30", "2e-1"                     => true
  "0.2", "0.29999999999999993"       => false
  "1", "1.4999999999999998"          => false
  "0.6666666666666666", "1"          => true
  "0.6666666666666667", "1"          => false
  "0.00012345678901234567", "1"      => true
  "1", "1.5000000000000002"          => true
  "1e-323", "1.5e-323"               => true
  "5e-324", "1.7976931348623157e308" => true
  "1e308", "1.5e308"                 => true
  "1.2e308", "1.7e308"               => false
}

// What's said about the example once hdpe/fast names this aliquot. The sample has four.
fn aliquot_complaint(value: Str) -> Text { complaint(`"fast"`, "\"fast\", \"aliquot\": {value}") }

test aliquot_complaint {
  "1"                     => "accepted"
  "4"                     => "accepted"
  "5"                     => "hdpe/fast: its sample has no aliquot 5"
  "0"                     => "hdpe/fast: its sample has no aliquot 0"
  "-1"                    => "hdpe/fast: its sample has no aliquot -1"
  "99999999999999999999"  => "hdpe/fast: its sample has no aliquot 99999999999999999999"
  "-99999999999999999999" => "hdpe/fast: its sample has no aliquot -99999999999999999999"
}

test "a huge aliquot gets the decoder's own message if its test's name can't be read" {
  replacement = each(
    `"aliquot": 99999999999999999999`,
    `"aliquot": 99999999999999999999, "name": 3`,
    `"name": "fast", "aliquot": 99999999999999999999, "name": "quick"`,
  )
  expect complaint(`"name": "fast"`, replacement)
    == `"samples[0].tests[1].aliquot": is out of range`
}

test "an aliquot that isn't a whole number is refused as it is in other fields" {
  value = each("1.5", "2.0", "1e0", `"2"`, "null", "true", "[1]")
  other = complaint(`"fast"`, "\"fast\", \"seconds_per_gap\": {value}")
  expect other != "accepted"
  expect aliquot_complaint(value) == other.replace("seconds_per_gap", "aliquot")
}

test "two tests can only name the same number if their samples differ" {
  expect complaint(`"shear_rate"`, `"aliquot": 2, "shear_rate"`)
    == "hdpe/fast: hdpe/slow names aliquot 2 too"
  expect complaint(`"shear_rate": 1`, `"aliquot": 2, "shear_rate": 1`) == "accepted"
}
