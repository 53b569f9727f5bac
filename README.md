# labrun

Runs a campaign of flow tests on several simulated rheometers at once. A test starts when an aliquot
and a fixture that suits it are both free, and reads the viscosity at two gaps. If the readings
differ by more than the sample's tolerance, that's wall slip, and the test is repeated once, on a
fresh aliquot with a roughened fixture. It ends with a report of the results, the repeats and the
samples that ran out.

    stet build
    tmp/main examples/campaign.json
    tmp/main examples/campaign.json --speed 6000

The report goes to standard output, and a line for each run to standard error. `--speed N` runs N
times as fast as a real lab, and is 600 by default. Ctrl-C, SIGTERM or SIGHUP unloads the rheometers
and reports what was done so far. The exit code is 0 if every test has a result, 1 if some don't, 2
for a mistake in the file or the options or a ledger that's refused, and 3 if the report or the
ledger couldn't be written. In place of 1, a stopped campaign ends by its signal, which a shell shows
as 130 for Ctrl-C.

Once an aliquot is loaded, a signal doesn't lose the report or cut it off, even if it comes after the
last run or while the report is being printed. There are two limits:
- A second Ctrl-C ends the command at once, and so does a first one that follows SIGTERM or SIGHUP.
  One that comes within 0.2 s of the first signal doesn't count.
- After a signal, the command gives up on a report that nobody reads, and exits with 3. That takes 30 s
  in which the reader makes no room for the next 4 KB. A pager that's left waiting counts as nobody.

## Stopping and carrying on
`--ledger FILE` remembers every aliquot that's spent and what its run showed. A missing or empty FILE
starts a new ledger. Without the option, nothing is saved. Here a campaign is stopped, and then the
same command carries it on, with both reports shortened.

    $ tmp/main examples/campaign.json --ledger lab.ledger
    running hdpe slow on north (aliquot 1, plate-25)
    running hdpe fast on south (aliquot 2, serrated-25)
    ^C
    Results
    sample      test  viscosity (Pa·s)                    aliquot  fixture      rheometer
    hdpe        slow  none (stopped)                      1        plate-25     north
    hdpe        fast  3184.86 at 1 mm, 3184.86 at 0.5 mm  2        serrated-25  south
    clay-paste  flow  none (stopped)
    …
    Aliquots left
    sample      left  cut short
    hdpe        2     1
    clay-paste  2     0

    Tests with a result: 1 of 3

    $ tmp/main examples/campaign.json --ledger lab.ledger
    running hdpe slow on north (aliquot 3, plate-25)
    running clay-paste flow on south (aliquot 1, plate-40)
    running clay-paste flow on south (aliquot 2, serrated-25)
    Results
    sample      test  viscosity (Pa·s)                    aliquot  fixture      rheometer
    hdpe        slow  20095.1 at 1 mm, 20095.1 at 0.5 mm  3        plate-25     north
    hdpe        fast  3184.86 at 1 mm, 3184.86 at 0.5 mm  2        serrated-25  south
    clay-paste  flow  242.953 at 2 mm, 236.693 at 1 mm    2        serrated-25  south
    …
    Aliquots left
    sample      left  cut short
    hdpe        1     1
    clay-paste  0     0

    Tests with a result: 3 of 3

- A test that has a result, slipped again when repeated or read outside the rheometer's range is
  settled, and never runs again. The others are judged afresh against today's file, so raising
  `aliquots` or listing a roughened fixture lets them go on.
- A run that a stop, a kill or a power cut ends after loading is cut short. Its aliquot is spent, and
  it's done over on a fresh one. It doesn't count toward the test's limit of two.
- The report and the exit code cover the whole campaign. The log has only the new runs.
- Samples and tests are matched by name. A test that has a run in the ledger can't be removed, and
  nor can its shear rate, its gaps, their order or its sample's tolerance change. A sample's
  `aliquots` can't be below the number on a spent one. A test can't name one that another test spent,
  unless it's settled, or it slipped and lists no roughened fixture. Anything else may change,
  including a test's `aliquot`.
- A FILE that can't be opened, isn't a ledger, is damaged or is in use by another campaign is refused,
  and left as it was. FILE may be a link.

Don't edit a ledger, which would count as damage. An older copy of one still opens, but doesn't know
of the aliquots that have been spent since.

### If it says that the ledger can't be written
The disk has failed or is full, or during the campaign the ledger was moved, removed, replaced or
changed in size. The command loads nothing more, prints its report and exits with 3, even after a stop.

**Don't just run it again.** A missing or empty ledger still starts afresh, with no warning, and would
load the spent aliquots a second time. Keep the report and the log, which say what was spent, and then:
- If the disk was at fault, mend that and carry on with the same ledger.
- If the ledger was moved, or a link to it was changed, put the original back under its name, or give
  `--ledger` its new one. Don't use a copy that was made during the campaign, which may lack runs.
- If something was added to its end, carry on with it. The extra bytes are dropped.
- If it's gone, or was emptied or cut, no file knows all that's spent. Start a new ledger, with a
  campaign file that has only the tests still to be done and the aliquots that are left. Those are
  numbered from 1 again, so relabel them.

## The campaign file
It's JSON, like [examples/campaign.json](examples/campaign.json). A field with no default is required.

| In | Field | Meaning | Default |
|-|-|-|-|
| the file | `rheometers` | Their names | |
| | `fixtures` | Each fixture's name, with `"smooth"` or `"roughened"`. There's one of each | |
| | `samples` | A list of samples | |
| a sample | `name`, `aliquots` | Its name, and how many aliquots it was split into | |
| | `tolerance_percent` | How far two readings may differ, as a share of the larger. 0 to 100, in steps of 0.01 | |
| | `material`, `tests` | How it behaves in the simulation, and a list of its tests | |
| a test | `name`, `shear_rate` | Its name, and its rate in 1/s | |
| | `fixtures` | Those that suit it, best first. Include a roughened one, or it can't be repeated | |
| | `gaps_mm` | Two gaps, in either order. The wider must be at least 1.5 times the narrower | `[1, 0.5]` |
| | `seconds_per_gap` | How long each reading takes | 120 |
| | `aliquot` | The one that it runs on, from 1 to its sample's `aliquots`. No two of a sample's tests can name the same one | The lowest free one that isn't kept |
| a material | `viscosity` | In Pa·s, at a rate of 1/s | |
| | `flow_index` | The power law's exponent. Below 1, it thins with shear | 1 |
| | `slips_above_pa` | The stress above which it slips | 0 |
| | `slip_length_mm` | Its slip length on a smooth fixture | 0 |
| | `roughened_slip_length_mm` | The same on a roughened one | 0 |

While a test waits to run, the aliquot that it names is kept for it. If the sample has too few, the
tests that name one get theirs first, and the others share the rest. Naming one doesn't change a
test's place in the queue, or its fixture. An aliquot is only ever loaded once, so if that run slips
or is cut short, the next takes the lowest free one that isn't kept. To choose the aliquot for a run
on a later day, change the field before you carry on.

Slip lowers the readings at two close gaps almost alike, so a file with such gaps is refused. Exactly
1.5 times is enough, as with 0.2 and 0.3. Even with such gaps, a pair of readings that agree doesn't
rule out all slip, which can lower both and still leave them within the tolerance.

## What's proved
Here "slipped" means that a run's two readings were flagged. Slip that the check misses isn't covered.

Wherever a rule speaks of earlier runs, it means those that were read from the ledger. That the file
really keeps each run, and gives it back the next day, is only tested.

**For the whole campaign,** with any number of rheometers, in any order of events, and wherever it's
stopped ([src/lab.stet](src/lab.stet)):
- No aliquot is loaded twice, or after an earlier run spent it. No fixture is on two rheometers, and no
  rheometer is loaded while it's already loaded.
- A campaign starts with just the file's fixtures, tests and unspent aliquots. Each test starts with
  just its own earlier runs, and is settled, queued or marked with why it can't run.
- No fixture or test is lost, and no test is on two rheometers.
- A settled test is never run again, and its runs and result don't change during a campaign.
- Each aliquot is spare, set aside for one test, or spent on a run. A queued test always finds one.
- When the command starts, it keeps an aliquot for a test exactly when the test names it, it's unspent,
  and the test is unsettled and lists a fixture that it may use. That test is queued, however few
  aliquots there are, and its next run is on that one. No other test gets it. A run after that one,
  such as a repeat, is on another aliquot.
- Every new run has a fresh aliquot and a fixture that suits its test, and a roughened one if the test
  has ever slipped.
- A test only runs again after a run that slipped, or that was cut short on an earlier day.
- No test has more than two runs that weren't cut short, or uses more than two aliquots in one run of
  the command. It's marked as having slipped again exactly when two slipped.
- A test is only marked as out of aliquots if all of its sample's are spent or set aside for others.
- A test has a result exactly when its last run gave two readings that didn't slip, and the result
  is those readings.
- If every rheometer is idle and a test is queued, a rheometer that asks for a test gets one.

**For each step:**
- Two readings are flagged exactly when their relative difference exceeds the tolerance.
- A campaign file is only accepted if it has a rheometer, and no two rheometers or samples share a
  name. Each test must list at least one fixture, and no unknown one. Any aliquot that it names must
  be one of its sample's that no other test names.
- No test is run unless its gaps passed the 1.5 times check. That check's arithmetic is only tested.
- A ledger only opens if the campaign file still has each earlier run's aliquot and test, with the same
  rate, gaps and tolerance. No test that's unsettled and lists a fixture that it may use can name an
  aliquot that another spent. So each queued test that names one has it kept, or spent it itself.
- An aliquot is only loaded once the ledger has accepted its run as cut short. The run only counts as
  finished once the ledger has accepted its ending too.
- The ledger's file only accepts a run if, after writing it, the name was seen to lead to that file,
  and the file to have the size that it should.
- Once a campaign has ended or stopped, the ledger is looked at in that way again. If that check or
  any earlier write failed, the exit code is 3.
- An aliquot and a fixture are reserved together or not at all, and only if both are free. Neither is
  free again until the reservation ends, and the aliquot only if it was never loaded.
- The test that starts next is the first in the queue that has a free fixture that it may use.
- A run loads just what it reserved, at most once, and unloads the rheometer before it frees the
  fixture.
- A run reads at its test's rate and gaps. It's recorded for that test, with the rheometer, aliquot
  and fixture that were loaded, and with those readings if the ledger accepted them.
- After a run, a test is queued again exactly when that was its first slip, its sample has an aliquot
  to spare and a roughened fixture suits it. A first slip with no aliquot to spare marks it as out of
  aliquots.
- A test's row in Results names it, and shows no readings that slipped. It has one row of wall slip
  for each run that slipped, with that run's aliquot, fixture and rheometer.
- A sample gets a row for running out exactly when each of its aliquots has a recorded run. Its counts
  of those left and cut short are true to those runs.
- Once a campaign has ended or stopped, the command tries to write its report. It chooses exit code 0
  exactly when all of it was written, it noticed no failure of the ledger and every test has a result.
- It asks the system to catch Ctrl-C, SIGTERM and SIGHUP, with no time limit, before anything is
  loaded, and never lets go of them.

The types ensure that a rheometer is loaded and unloaded with an aliquot and a fixture together, and
that every reservation is finished or handed back.

## What's checked at run time
If one of these checks fails, the program ends with no report, and doesn't break a rule above.
- Each rheometer takes its steps in order. It reserves while it holds nothing, loads or hands back
  what it has reserved, and finishes what it has loaded.
- A ledger with a good checksum has no run that can't have happened, such as one after its test was
  settled. That's checked before anything is loaded.
- Each aliquot that's kept for a test is in stock, as the checks on the file should have ensured.

## What's only tested
Generated campaigns run in many orders of events, with readings in and out of range, both to their
end and with a stop. They also go through the whole command, whose report is compared with its log,
and over several days with stops and kills. Some of their tests name aliquots, which may change from
day to day. A small campaign meets kills, power cuts and disk failures as its ledger is written.
Generated ones have their ledger moved, replaced or changed, and the built program gets signals as a
large one ends. Those tests, and some fixed ones, are all that covers the following.
- That the ledger keeps every run through a kill or a power cut, so that the rules above hold from one
  day to the next. That relies on the disk to write a sector whole, and to keep what it has synced.
- That a damaged or busy ledger is refused and left alone, and that one that can't be written stops the
  campaign. That an unchanged campaign file is accepted again, and so is one with any other edit.
- That a signal stops the campaign, and that the report then gets to a reader, however slow, within
  the two limits above. That a ledger that's moved, removed or changed on a real disk is noticed.
- That waiting rheometers are woken, so that the campaign ends with no test left waiting, and that a
  stop leaves every rheometer empty.
- That the report's rows all end up in its tables, how they're worded and laid out, and that each
  reading is printed beside its own gap. Also the figures and the `repeat` cell in a row of wall slip,
  which tests are named as needing more, and the count in the last line.
- That the check on gaps accepts just those where the wider is at least 1.5 times the narrower.
- That the aliquots that aren't kept go to first runs in the order of the file, and then to repeats in
  the order that they slipped. That each of those runs gets the lowest that's free.
- That naming an aliquot doesn't move a test in the queue, that a run gets the first free fixture in
  its list, and that a campaign that names no aliquot runs as it did before there was such a field.
- Decoding the JSON, that a good file is accepted, the simulated readings and the other exit codes.
