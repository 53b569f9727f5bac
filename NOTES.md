# Notes

## Rules that must always hold
1. An aliquot is loaded into at most one test, ever. With a ledger, that holds across all runs of the
   command, however and whenever each one ends.
2. An aliquot that's kept for one test is never loaded for another.
3. A fixture is never mounted on two rheometers at once.
4. No rheometer ever holds an aliquot without a fixture, or a fixture without an aliquot.
5. A pair of readings is flagged exactly when their relative difference exceeds the tolerance.
6. No test is run with its wider gap less than one and a half times its narrower.
7. A test whose first run slipped is repeated on a fresh aliquot, with a roughened fixture that
   suits it.
8. No test has more than two runs that weren't cut short, or uses more than two aliquots in one run
   of the command.
9. A test that has a result, slipped again when repeated or read outside the rheometer's range is
   settled. It's never run again, and its row in Results never changes.
10. A reading that slipped is never reported as a result, and no test is missing from the report.
11. A sample with no aliquots left is reported, not retried. It's listed as having run out exactly
    when none of its aliquots is unused, wherever the campaign stops.
12. A refusal loads nothing, and leaves an existing ledger as it was.
13. A campaign file that was accepted is accepted again, unchanged, with the ledger that it left.
14. If, when a campaign ends or is stopped, its ledger is no longer under its name or has been changed
    in size, the exit code is 3.
15. Once an aliquot is loaded, one Ctrl-C, SIGTERM or SIGHUP never loses the report or cuts it off,
    whenever it comes, so long as the report is being read.

## Other rules

### The campaign file
- A name can't begin or end with any kind of space, or be repeated among rheometers, fixtures,
  samples or one sample's tests. Names are matched exactly, however alike they look.
- An unknown field is a mistake, and so is `null` in any field.
- Two tests can't name the same aliquot even if one is settled. Naming one that another test spent is
  refused even if the sample has none left to run on.
- Gaps are compared exactly, as the figures that they're run at and that the report shows. Those are
  the file's own, unless a float can't hold one (over 15 digits, or below 1e-307) and it's rounded.

### Which test runs, and on what
- The first test in the queue that has a free fixture starts next, on the first such fixture in its
  list. Repeats join the back of the queue. So a first run may get a roughened fixture, and if it
  slips it still gets its repeat, which may be on the same one.
- A sample's aliquots are promised first to the tests that name an unspent one, even for a repeat,
  then to first runs in the order of the file, and then to repeats in the order that they slipped. A
  run that's done over keeps its place in that order. Nothing is kept for a test that's settled, or
  that slipped and lists no roughened fixture, so another test may spend the aliquot that it names.
- Which rheometer, fixture and aliquot a test gets can depend on timing, and so can whether it slips.
- A rheometer warms up for two lab minutes before each run. A stop during that time hands the aliquot
  back unused.

### Readings
- The rheometers read 0.001 to 10^12 Pa·s, to six significant digits (whole numbers above a million,
  and six places below 0.1). A reading outside that range spends its aliquot, and doesn't count as slip.
- The simulation works in floats, so a reading above 10^7 can be out by 1 in its last digit. A stress
  within one part in 10^12 of `slips_above_pa` counts as at it, so the sample doesn't slip.

### The report
- The relative difference is shown rounded up to 0.01%.
- A sample is listed as having run out even if all its tests have results, or it had no aliquots to
  begin with. After a stop, one that isn't listed can still have a test that shows
  `none (out of aliquots)`, since its unused aliquots were promised to queued tests.
- A test whose repeat slips ends as `none (slipped again when repeated)`, whether or not aliquots are
  left, and isn't among the tests that needed more.
- A test that slipped, and that no roughened fixture suits, is reported as such. If there's no aliquot
  for it either, it's reported as out of aliquots. So its reason can change on a later day, with the
  same file, once the others have used up its sample.
- A test's row in Results names its latest run unless that slipped, even if it was cut short on an
  earlier day. A `repeat` cell names a repeat that was cut short too, until it's done over.

### The ledger
- A run whose ending can't be written to the ledger is reported as cut short, and one whose start
  can't be isn't loaded. A failing disk or a ledger that was just moved may have kept the entry even
  so, and the next day goes by it.
- The ledger's name and size are checked as each run starts and ends, and as the campaign ends or is
  stopped. So one that's moved and put back in between is fine.
- A ledger that has lost its end, or in which any byte has changed, is damaged. Extra bytes after its
  end are taken for what a kill or a power cut left, and dropped.

### Signals and the log
- A signal that comes after the last run still takes the place of exit code 1.
- A log that nobody reads holds up the campaign. From 5 s after a signal, its lines are dropped instead.
