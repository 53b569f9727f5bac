# Notes

## Open questions
None.

## Rules that must always hold
1. An aliquot is loaded into at most one test, ever.
2. A fixture is never mounted on two rheometers at once.
3. No rheometer ever holds an aliquot without a fixture, or a fixture without an aliquot.
4. A test whose first run slipped is repeated on a fresh aliquot, with a roughened fixture that
   suits it.
5. A sample with no aliquots left is reported, not retried.
6. A pair of readings is flagged exactly when their relative difference exceeds the tolerance.
7. A reading that slipped is never reported as a result, and no test is missing from the report.
8. No test uses more than two aliquots.
9. No test is run with its wider gap less than one and a half times its narrower.
10. A sample is listed as having run out exactly when none of its aliquots is unused, wherever the
    campaign stops.

## Other rules
- Each test's first run gets an aliquot before any repeat, in the order of the file. Repeats get
  what's left, in the order that they slipped.
- The first test in the queue that has a free fixture starts next, on the first such fixture in its
  list. So a first run may get a roughened one. Repeats join the back of the queue.
- Which rheometer, fixture and aliquot a test gets can depend on timing, and so can whether it slips.
- A rheometer warms up for two lab minutes before each run. A stop during that time hands the aliquot
  back unused. A stop after it spends the aliquot, and gives no result.
- A sample with none left is listed as having run out even if all its tests have results, or it had
  no aliquots to begin with.
- An aliquot is set aside for each queued test. So after a stop, a test can show
  `none (out of aliquots)` while its sample has some unused, and isn't listed as having run out.
- A test whose repeat slips ends as `none (slipped again when repeated)`, whether or not aliquots are
  left, and isn't among the tests that needed more.
- A first run that slipped on a roughened fixture still gets its repeat, which may be on the same one.
- A test that slipped, and that no roughened fixture suits, is reported and not repeated. If there's
  no aliquot for it either, it's reported as out of aliquots.
- The rheometers read 0.001 to 10^12 Pa·s, to six significant digits (whole numbers above a million,
  and six places below 0.1). A test with a reading outside that range spends its aliquot, doesn't
  count as slip and isn't repeated.
- A stress within one part in 10^12 of `slips_above_pa` counts as at it, so the sample doesn't slip.
- Gaps are compared exactly, as the figures that they're run at and that the report shows. Those are
  the file's own, unless a float can't hold one (over 15 digits, or below 1e-307) and it's rounded.
- The relative difference is taken against the larger reading. The report rounds it up to 0.01%.
- A name can't begin or end with any kind of space, or be repeated among rheometers, fixtures,
  samples or one sample's tests. An unknown field in the file is a mistake.
- Names are matched exactly, however alike they look.
- Nothing is saved between runs of the command, so each starts with all the aliquots in the file.
