# Notes

## Open questions
- **What is the relative difference relative to?** The spec doesn't say. It's the difference divided
  by the larger reading, since slip only lowers a reading, and the order of the gaps then doesn't matter.
- **What if a repeat slips too?** The spec repeats "any test that shows wall slip", so it's repeated
  again, until it's clean or the sample runs out. A paste that slips on every fixture uses up all
  its spare aliquots that way. Should there be a limit?
- **Who gets the last aliquot?** Each test's first run comes before any repeat, in the order of the
  file. Repeats get what's left, in the order that they slipped.
- **What if no roughened fixture suits a test that slipped?** It's reported and not repeated.

## Rules that must always hold
1. An aliquot is loaded into at most one test, ever.
2. A fixture is never mounted on two rheometers at once.
3. No rheometer ever holds an aliquot without a fixture, or a fixture without an aliquot.
4. A test that slipped is repeated on a fresh aliquot, with a roughened fixture that suits it.
5. A sample with no aliquots left is reported, not retried.
6. A pair of readings is flagged exactly when their relative difference exceeds the tolerance.
7. A reading that slipped is never reported as a result, and no test is missing from the report.

## Other rules
- The first test in the queue that has a free fixture starts next, on the first such fixture in its
  list. So a first run may get a roughened one. Repeats join the back of the queue.
- Which rheometer, fixture and aliquot a test gets can depend on timing, and so can whether it slips.
- A rheometer warms up for two lab minutes before each run. A stop during that time hands the aliquot
  back unused. A stop after it spends the aliquot, and gives no result.
- An aliquot is set aside for each queued test. So after a stop, a sample can be reported as having
  run out while some that were set aside are still unused.
- A sample is listed as having run out if none of it is left, even if all its tests have results.
- A test that slipped and has neither an aliquot nor a roughened fixture is reported as out of aliquots.
- The rheometers read 0.001 to 10^12 Pa·s, to six significant digits (whole numbers above a million,
  and six places below 0.1). A test outside that range spends its aliquot, and isn't repeated.
- The report's relative difference is rounded up to 0.01%.
- Names are matched exactly, and can't be repeated among rheometers, fixtures, samples or one
  sample's tests. An unknown field in the file is a mistake.
- Nothing is saved between runs of the command, so each starts with all the aliquots in the file.
