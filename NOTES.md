# Notes

## Open questions
None.

## Rules that must always hold
1. An aliquot is loaded into at most one test, ever. With a ledger, that holds across all runs of the
   command, however and whenever each one ends.
2. A fixture is never mounted on two rheometers at once.
3. No rheometer ever holds an aliquot without a fixture, or a fixture without an aliquot.
4. A test whose first run slipped is repeated on a fresh aliquot, with a roughened fixture that
   suits it.
5. A sample with no aliquots left is reported, not retried.
6. A pair of readings is flagged exactly when their relative difference exceeds the tolerance.
7. A reading that slipped is never reported as a result, and no test is missing from the report.
8. No test has more than two runs that weren't cut short, or uses more than two aliquots in one run
   of the command.
9. No test is run with its wider gap less than one and a half times its narrower.
10. A sample is listed as having run out exactly when none of its aliquots is unused, wherever the
    campaign stops.
11. A test that has a result, slipped again when repeated or read outside the rheometer's range is
    settled. It's never run again, and its row in Results never changes.
12. A refusal loads nothing, and leaves an existing ledger as it was.
13. An aliquot that's kept for one test is never loaded for another.
14. A campaign in which no test names an aliquot runs and reports as it would if there were no such
    field.
15. If, when a campaign ends or is stopped, its ledger is no longer under its name or has been changed
    in size, the exit code is 3.
16. Once an aliquot is loaded, one Ctrl-C, SIGTERM or SIGHUP never loses the report or cuts it off,
    whenever it comes, so long as the report is being read.
17. A campaign file that was accepted is accepted again, unchanged, with the ledger that it left.

## Other rules
- A test that spent its own named aliquot, by slip or by being cut short, goes on with the lowest free
  one that isn't kept. It doesn't wait for another to be named.
- A file in which two of a sample's tests name one aliquot is refused, even if one is settled.
- A test that names an aliquot that another test spent is refused with its whole file, if it isn't
  settled and lists a fixture that it may use. That goes for a test that has had no run or was cut
  short, and whether or not its sample has any left.
- A test that names an unspent aliquot gets it first, even for a repeat. Of the other tests, each
  first run gets an aliquot before any repeat, in the order of the file. Repeats get what's left, in
  the order that they slipped. A run that's done over keeps its place in that order.
- A run that has no aliquot kept for it takes its sample's lowest-numbered free one that isn't kept,
  even if a higher one is already spent.
- Nothing is kept for a test that's settled, or that slipped and has no roughened fixture, since it
  isn't waiting to run. So another test may spend the aliquot that it names.
- An `aliquot` of `null` is a mistake, as it is in other fields.
- The first test in the queue that has a free fixture starts next, on the first such fixture in its
  list. So a first run may get a roughened one. Repeats join the back of the queue.
- Which rheometer, fixture and aliquot a test gets can depend on timing, and so can whether it slips.
- A rheometer warms up for two lab minutes before each run. A stop during that time hands the aliquot
  back unused. A stop after it spends the aliquot, and gives no result.
- A sample with none left is listed as having run out even if all its tests have results, or it had
  no aliquots to begin with.
- An aliquot is set aside for each queued test. So after a stop, a test can show
  `none (out of aliquots)` while its sample has some unused, and isn't listed as having run out.
- A test whose repeat slips ends as `none (slipped again when repeated)`, whether or not aliquots are
  left, and isn't among the tests that needed more.
- A first run that slipped on a roughened fixture still gets its repeat, which may be on the same one.
- A test that slipped, and that no roughened fixture suits, is reported and not repeated. If there's
  no aliquot for it either, it's reported as out of aliquots.
- The rheometers read 0.001 to 10^12 Pa·s, to six significant digits (whole numbers above a million,
  and six places below 0.1). A test with a reading outside that range spends its aliquot, doesn't
  count as slip and isn't repeated.
- A stress within one part in 10^12 of `slips_above_pa` counts as at it, so the sample doesn't slip.
- Gaps are compared exactly, as the figures that they're run at and that the report shows. Those are
  the file's own, unless a float can't hold one (over 15 digits, or below 1e-307) and it's rounded.
- The relative difference is taken against the larger reading. The report rounds it up to 0.01%.
- A name can't begin or end with any kind of space, or be repeated among rheometers, fixtures,
  samples or one sample's tests. An unknown field in the file is a mistake.
- Names are matched exactly, however alike they look.
- Without `--ledger`, nothing is saved, so each run of the command starts with all the aliquots in
  the file.
- A run that was cut short counts as a run in the ledger, so its test can't be removed or changed.
- A test's row in Results names its latest run unless that slipped, even if it was cut short on an
  earlier day. A `repeat` cell names a repeat that was cut short too, until it's done over.
- A test that isn't settled can show another reason the next day, with the same file. One that no
  roughened fixture suits becomes `none (out of aliquots)` once the others have used up its sample.
- A run whose ending can't be written to the ledger is reported as cut short, and one whose start
  can't be isn't loaded. A failing disk or a ledger that was just moved may have kept the entry even
  so, and the next day goes by it.
- A ledger counts as one that can't be written once its name no longer leads to it, or it has been
  changed in size. That's looked at as each run starts and ends, and as the campaign ends or is
  stopped, so one that's moved and put back in between is fine. Exit code 3 comes before a signal's.
- A signal that comes after the last run still takes the place of exit code 1.
- A log that nobody reads holds up the campaign. From 5 s after a signal, its lines are dropped instead.
- A ledger that has lost its end, or in which any byte has changed, is damaged. Extra bytes after its
  end are taken for what a kill or a power cut left, and dropped.
