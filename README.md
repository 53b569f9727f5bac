# labrun

labrun runs a lab's flow tests on several simulated rheometers at once, and repeats the tests that wall
slip spoils. You list the samples and their tests in a campaign file, and it ends with a report of the
results, the repeats and the samples that ran out.

- An **aliquot** is one portion of a sample. A sample's aliquots are numbered from 1, and each is spent
  once it has been loaded.
- A **fixture** is the set of plates that holds an aliquot in a rheometer. It's smooth or roughened,
  and the rheometers share the lab's fixtures.
- **Wall slip** is the sample sliding along the plates, which makes its viscosity read too low, and
  lower still at a narrow gap.

A test starts when a rheometer, an aliquot and a fixture that suits it are all free. Each run reads the
viscosity at two gaps. If the readings differ by more than the sample's tolerance, the run has slipped,
and the test is repeated once, on a fresh aliquot with a roughened fixture.

## Running a campaign
Build the program, and run the example, which takes a few seconds.

    stet build
    tmp/main examples/campaign.json

It logs each run to standard error as it starts, and then prints the report to standard output.

    running hdpe slow on north (aliquot 1, plate-25)
    running hdpe fast on south (aliquot 2, serrated-25)
    running clay-paste flow on south (aliquot 1, plate-40)
    running clay-paste flow on south (aliquot 2, serrated-25)
    Results
    sample      test  viscosity (Pa·s)                    aliquot  fixture      rheometer
    hdpe        slow  20095.1 at 1 mm, 20095.1 at 0.5 mm  1        plate-25     north
    hdpe        fast  3184.86 at 1 mm, 3184.86 at 0.5 mm  2        serrated-25  south
    clay-paste  flow  242.953 at 2 mm, 236.693 at 1 mm    2        serrated-25  south

    Wall slip and repeats
    sample      test  viscosity (Pa·s)                  difference  aliquot  fixture   rheometer  repeat
    clay-paste  flow  221.367 at 2 mm, 203.063 at 1 mm  8.27% > 3%  1        plate-40  south      aliquot 2 with serrated-25

    Samples that ran out
    sample      aliquots  tests that needed more
    clay-paste  2         -

    Tests with a result: 3 of 3

Here the clay paste slipped on a smooth plate, so its result comes from a repeat on its last aliquot.
`--speed N` runs N times as fast as a real lab, and is 600 by default.

| Exit code | Meaning |
|-|-|
| 0 | Every test has a result. |
| 1 | Some tests have no result. A stopped campaign ends by its signal instead, which a shell shows as 130 for Ctrl-C. |
| 2 | The file or the options have a mistake, or the ledger was refused. |
| 3 | The report or the ledger couldn't be written. |

### Stopping it
Ctrl-C, SIGTERM or SIGHUP unloads the rheometers and reports what was done so far. A run that was
already loaded is **cut short**, which spends its aliquot and gives no result. Once an aliquot is
loaded, a signal doesn't lose the report, even while that's being printed. There are two limits:
- A second Ctrl-C ends the command at once, and so does a first one that follows SIGTERM or SIGHUP.
  One that comes within 0.2 s of the first signal doesn't count.
- After a signal, the command gives up on a report that nobody reads, and exits with 3. That takes 30 s
  in which the reader makes no room for the next 4 KB. A pager that's left waiting counts as nobody.

## The campaign file
It's JSON, like [examples/campaign.json](examples/campaign.json). A field with no default is required.

| In | Field | Meaning | Default |
|-|-|-|-|
| the file | `rheometers` | Their names | |
| | `fixtures` | Each fixture's name, with `"smooth"` or `"roughened"`. There's one of each | |
| | `samples` | A list of samples | |
| a sample | `name`, `aliquots` | Its name, and how many aliquots it was split into | |
| | `tolerance_percent` | How far two readings may differ, as a share of the larger. 0 to 100, in steps of 0.01 | |
| | `material`, `tests` | How it behaves in the simulation, and a list of its tests | |
| a test | `name`, `shear_rate` | Its name, and its rate in 1/s | |
| | `fixtures` | Those that suit it, best first. Include a roughened one, or it can't be repeated | |
| | `gaps_mm` | Two gaps, in either order. The wider must be at least 1.5 times the narrower | `[1, 0.5]` |
| | `seconds_per_gap` | How long each reading takes | 120 |
| | `aliquot` | The one that it runs on, from 1 to its sample's `aliquots`. No two of a sample's tests can name the same one | The lowest free one that isn't kept |
| a material | `viscosity` | In Pa·s, at a rate of 1/s | |
| | `flow_index` | The power law's exponent. Below 1, it thins with shear | 1 |
| | `slips_above_pa` | The stress above which it slips | 0 |
| | `slip_length_mm` | Its slip length on a smooth fixture | 0 |
| | `roughened_slip_length_mm` | The same on a roughened one | 0 |

While a test waits to run, the aliquot that it names is **kept** for it. Naming one doesn't change the
test's place in the queue, or its fixture. If that run slips or is cut short, the next takes the lowest
free aliquot that isn't kept, without waiting or warning. To choose the aliquot for a run on a later
day, change the field before you carry on.

Readings that agree don't rule out slip, since heavy slip can lower both by a fifth and still leave
them within a tolerance of 5%. Close gaps hide even more, which is why one must be at least 1.5 times
the other.

A very large campaign is slow if its rheometers compete for fixtures. With 20,000 tests that slip, and
eight rheometers that share two fixtures, it takes about 40 s however high `--speed` is.

## Carrying on another day
Without a ledger nothing is saved, so the command always starts with all of the file's aliquots. With
one, it remembers every aliquot that's spent and what its run showed, and the same command carries on
from where it left off. A missing or empty file starts a new ledger.

    tmp/main examples/campaign.json --ledger lab.ledger

- The report and the exit code cover the whole campaign, and the report also says how many aliquots
  are left. The log has only the new runs.
- A test that has a result, slipped again when repeated or read outside the rheometer's range is
  **settled**, and never runs again. The others are judged afresh against today's file, so raising
  `aliquots` or listing a roughened fixture lets them go on.
- A run that a stop, a kill or a power cut has cut short is done over on a fresh aliquot. It doesn't
  count toward the test's limit of two runs.
- Samples and tests are matched by name. A test that has any run in the ledger can't be removed, and
  nor can its shear rate, its gaps, their order or its sample's tolerance change. A sample's
  `aliquots` can't be below the number on a spent one. A test can't name one that another test spent,
  unless it's settled, or it slipped and lists no roughened fixture. Anything else may change.
- A file that can't be opened, isn't a ledger, is damaged or is in use by another campaign is refused,
  and left as it was. The ledger may be a link.

The command gives no warning of these mistakes:
- Editing a ledger damages it, and you can't carry on from a damaged one. An edit during a campaign
  that leaves its size alone isn't noticed until the next day.
- An older copy of a ledger still opens, but doesn't know of the aliquots that have been spent since.
- Sending the report to the ledger's file, as with `> lab.ledger`, destroys the ledger.
- If `--ledger` is given twice, as it may be through an alias, only the last one is used.

### If it says that the ledger can't be written
The disk has failed or is full, or during the campaign the ledger was moved, removed, replaced or
changed in size. The command loads nothing more, prints its report and exits with 3, even after a stop.

**Don't just run it again.** A missing or empty ledger still starts afresh, with no warning, and would
load the spent aliquots a second time. Keep the report and the log, which say what was spent, and then:
- If the disk was at fault, mend that and carry on with the same ledger.
- If the ledger was moved, or a link to it was changed, put the original back under its name, or give
  `--ledger` its new one. Don't use a copy that was made during the campaign, which may lack runs.
- If something was added to its end, carry on with it. The extra bytes are dropped.
- If it's gone, or was emptied or cut, no file knows all that's spent. Start a new ledger, with a
  campaign file that has only the tests still to be done and the aliquots that are left. Those are
  numbered from 1 again, so relabel them.

## What's proved, and what's only tested
These rules are proved for any number of rheometers, in any order of events, and wherever the campaign
is stopped. Where they speak of earlier days, they go by the runs that were read from the ledger.
- No aliquot is loaded twice. With a ledger, none is loaded until that has accepted it as spent.
- No fixture is on two rheometers. An aliquot and a fixture go on and come off together.
- A run counts as slipped exactly when its readings differ by more than the tolerance.
- A test has a result exactly when its last run is recorded with readings that didn't slip, and the
  result is those readings.
- After a run, a test is queued again exactly when that was its first slip, its sample has an aliquot
  to spare and a roughened fixture suits it. Every repeat is on such a fixture.
- No test has more than two runs that weren't cut short, and a settled test never runs again.
- An unspent aliquot that a queued test names goes to that test's next run, and to no other test.
- A test only goes without an aliquot if all of its sample's are spent or promised to other tests.
- A ledger only opens if the file still has each earlier run's aliquot and test, with the same shear
  rate, gaps and tolerance.
- A campaign that has run exits with 0 exactly when every test has a result, the whole report was
  written and no failure of the ledger was noticed.

A few things are checked as the program runs, such as that a ledger has no impossible run. If one of
those checks fails, the program ends with no report, and doesn't break a rule above.

The following are only tested, on fixed and generated campaigns, with stops, kills, power cuts and
failing disks.
- The ledger's file keeps every run from one day to the next, and a damaged, busy or lost one is
  noticed. That relies on the disk to write a sector whole, and to keep what it has synced.
- Every campaign comes to an end, and a signal stops it, empties the rheometers and leaves a report.
- The printed report has all of its rows, with the right words and figures.
- A good campaign file is accepted and read rightly, and the check on its gaps is exact.
- Scarce aliquots are shared out in the right order, and a run gets the lowest free aliquot and the
  best free fixture.
- The simulated readings are right, and so are the other exit codes.

`stet prove` checks the proofs, and `stet test --scripts` runs the tests. Those that run the whole
command are in src/end_to_end, by topic. [NOTES.md](NOTES.md) has the finer rules.
