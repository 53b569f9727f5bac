// The message for a campaign file that the JSON decoder refuses.
import json
import ./campaign { no_such_aliquot, test_label }

// It's the decoder's own message, unless one of the functions below has a better one.
pub fn describe(error: json.Error, source: Str) -> Text {
  describe_fixture(error) else describe_huge_aliquot(error, source) else "{error}"
}

// The decoder's own message has * for a fixture's name. Its path has the name with the file's
// escapes, or just the start of a very long one.
fn describe_fixture(error: json.Error) -> Text? {
  if not error.path.starts_with("fixtures.") { return none }
  path = json.try_decode<Text>("\"{error.path}\"") else error.path
  "{json.quote(path)}: {error.reason}"
}

// An aliquot that's too long for an Int gets the message that a shorter one would. The error has
// neither the number nor the names, so they're looked up in the file.
fn describe_huge_aliquot(error: json.Error, source: Str) -> Text? {
  if not error.path.ends_with(".aliquot") { return none }

  // If a second mistake hides them, the decoder's message for the first still stands.
  (label, number) = try (find_aliquot(source, error.path) catch json.Error(_) { none })
  if not number.trim_prefix("-").bytes.all(byte => byte.is_digit()) { return none }
  no_such_aliquot(label, number)
}

// Returns the label of the test whose aliquot is at `path`, and that number as it's written.
fn find_aliquot(source: Str, path: Str) -> (Text, Text)? {
  file = json.parse(source)
  for sample_index, sample in file.at("samples").items().list() {
    for test_index, test in sample.at("tests").items().list() {
      if path == "samples[{sample_index}].tests[{test_index}].aliquot"
          and test.at("aliquot").value() is :number(number) {
        return (test_label(sample.at("name").text(), test.at("name").text()), Text(number))
      }
    }
  }

  none
}
