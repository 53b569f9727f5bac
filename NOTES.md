# Notes

## Open questions
- **What is the relative difference relative to?** The spec doesn't say. It's the difference divided
  by the larger reading, since slip only lowers a reading, and the order of the gaps then doesn't matter.
- **What if a repeat slips too?** The spec repeats "any test that shows wall slip", so it's repeated
  again, until it's clean or the sample runs out. A paste that slips on every fixture uses up all
  its spare aliquots that way. Should there be a limit?
- **Who gets the last aliquot?** Each test's first run comes before any repeat, in the order of the
  file. Repeats get what's left, in the order that they slipped.
- **What if no roughened fixture suits a test that slipped?** It's reported and not repeated.

## Rules that must always hold
1. An aliquot is loaded into at most one test, ever.
2. A fixture is never mounted on two rheometers at once.
3. No rheometer ever holds an aliquot without a fixture, or a fixture without an aliquot.
4. A test that slipped is repeated on a fresh aliquot, with a roughened fixture that suits it.
5. A sample with no aliquots left is reported, not retried.
6. A pair of readings is flagged exactly when their relative difference exceeds the tolerance.
7. A reading that slipped is never reported as a result, and no test is missing from the report.
