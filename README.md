# labrun

Runs a campaign of flow tests on several simulated rheometers at once. A test starts when an aliquot
and a fixture that suits it are both free, and reads the viscosity at two gaps. If the readings
differ by more than the sample's tolerance, that's wall slip, and the test is repeated on a fresh
aliquot with a roughened fixture. It ends with a report of the results, the repeats and the samples
that ran out.

    stet build
    tmp/main examples/campaign.json
    tmp/main examples/campaign.json --speed 6000

The report goes to standard output, and a line for each run to standard error. `--speed N` runs N
times as fast as a real lab, and is 600 by default. Ctrl-C unloads the rheometers and reports what
was done so far. The exit code is 0 if every test has a result, 1 if some don't, 2 for a mistake in
the file or the options, and 3 if the report couldn't be written.

## The campaign file
It's JSON, like [examples/campaign.json](examples/campaign.json). A field with no default is required.

| In | Field | Meaning | Default |
|-|-|-|-|
| the file | `rheometers` | Their names | |
| | `fixtures` | Each fixture's name, with `"smooth"` or `"roughened"`. There's one of each | |
| | `samples` | A list of samples | |
| a sample | `name`, `aliquots` | Its name, and how many aliquots it was split into | |
| | `tolerance_percent` | How far two readings may differ, as a share of the larger. 0 to 100, in steps of 0.01 | |
| | `material`, `tests` | How it behaves in the simulation, and a list of its tests | |
| a test | `name`, `shear_rate` | Its name, and its rate in 1/s | |
| | `fixtures` | Those that suit it, best first. Include a roughened one, or it can't be repeated | |
| | `gaps_mm` | Two different gaps | `[1, 0.5]` |
| | `seconds_per_gap` | How long each reading takes | 120 |
| a material | `viscosity` | In Pa·s, at a rate of 1/s | |
| | `flow_index` | The power law's exponent. Below 1, it thins with shear | 1 |
| | `slips_above_pa` | The stress above which it slips | 0 |
| | `slip_length_mm` | Its slip length on a smooth fixture | 0 |
| | `roughened_slip_length_mm` | The same on a roughened one | 0 |

## What's proved
- Two readings are flagged exactly when their relative difference exceeds the tolerance, and a
  flagged pair is never recorded as a test's result.
- The stock gives out an aliquot and a fixture together or not at all, and only ones that are free.
  Neither is free again until the reservation ends, and the aliquot only if it's handed back.
- A run loads just the aliquot and the fixture that it reserved, at most once. It never hands back
  an aliquot that it loaded, and it unloads the rheometer before it frees the fixture.
- The schedule only picks a free fixture that suits the test, and a roughened one once the test has
  slipped. It only comes up empty if no queued test has such a fixture.
- A finished run is queued again exactly when it slipped, the sample has an aliquot to spare and a
  roughened fixture suits it. With no aliquot to spare, it's marked as out of aliquots.

The types ensure that a rheometer is loaded and unloaded with an aliquot and a fixture together, and
that every reservation is finished or handed back.

## What's only tested
- That those parts add up: with all the rheometers running, no fixture is on two of them, no aliquot
  is loaded twice, and the campaign ends. This is simulated on generated campaigns, in many orders
  of events, and on one campaign with a stop at many different times.
- Reading the file, setting up the stock and the schedule from it, and counting the spare aliquots.
- The simulated readings, the report's text and the exit codes.

That a queued test finds an aliquot in the stock is checked at run time, on every reservation.
