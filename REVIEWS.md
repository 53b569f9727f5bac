# Reviews

## 2027-01-07, at 8d0cc36
One bug was found. The `aliquot` field itself did what README.md and NOTES.md say in every case tried.

### Bug: a ledger that's replaced during a campaign can go unnoticed, and aliquots are loaded twice
**Input.** While a campaign runs, the ledger is set aside and a copy is put in its place.

    tmp/main examples/campaign.json --ledger lab.ledger &
    sleep 0.1; mv lab.ledger lab.bak; cp lab.bak lab.ledger
    wait $!; echo $?
    tmp/main examples/campaign.json --ledger lab.ledger

**The right answer.** The first command stops with nothing more loaded, says that the ledger can't be
written and exits with 3. NOTES.md says that a ledger that's "removed, replaced or changed in size
during a campaign counts as one that can't be written", and rules 1 and 11 depend on that. A plain
`rm lab.ledger`, or `mv copy lab.ledger`, does stop it with 3.

**What it did.** The first command made all four runs, reported 3 of 3 and exited with 0, with no
warning. None of those runs was in `lab.ledger`. The second ran the three settled tests again, loaded
hdpe 1 and 2 and clay-paste 1 and 2 a second time, and also reported 3 of 3.

Each of these, in place of the `mv` and `cp`, also gave exit code 0 and aliquots loaded twice:
- `mv lab.ledger lab.bak` alone
- `cp lab.ledger copy; mv -b copy lab.ledger`, which replaces it and keeps a backup
- `rm lab.ledger` or `mv copy lab.ledger`, when the ledger also has a hard link

### For the owner to decide
README.md or NOTES.md allows each of these, but each could cost material or mislead. All were seen.
1. **A result can come from an aliquot that the test didn't name, with no warning.** A test names 4 of
   4, and Ctrl-C comes after it's loaded. The same command then runs it on aliquot 1 and exits with 0.
   After slip, the repeat likewise takes the lowest free one, and at once, so there's no way to choose
   it. Only the log and the report's `aliquot` columns show it. If the named one was the only 40 mm
   disc, that run is of no use, yet the test is settled for good. Should it wait for another to be named?
2. **Naming a spent aliquot by mistake is ignored once a test has had a run.** Test a slipped on 1, and
   b spent 2. The next day a is given `"aliquot": 2` and a roughened fixture. It runs on 3 and exits
   with 0. For a test with no run, the same mistake is refused. README.md tells the user to choose a
   later run's aliquot in just this way. Should another test's spent aliquot be refused here too?
3. **A test that's waiting for a roughened fixture can lose the aliquot that it names.** Test a slipped
   on 1, lists no roughened fixture yet, and now names 2. A test that names none takes 2, although 3
   is free. Does "while the test waits to run" include this wait?
4. **Heavy slip can pass as a result.** With `viscosity` 300, `flow_index` 0.1, `slip_length_mm` 5, a
   rate of 1 and a tolerance of 5%, gaps of 1.5 and 1 mm give 244.715 and 236.038, and exit code 0.
   That's about a fifth too low. README.md warns of it.
5. **An older copy of a ledger opens with no warning,** and the aliquots spent since are loaded again.
   README.md warns of this too.

### What else was tried
- About 2,000 random four-day campaigns on one to three rheometers, against a model written for this
  review. They had named aliquots, edits between days, SIGINT, SIGTERM and SIGKILL. The queue, the
  aliquots, the refusals and the report agreed. One exit code differed, and harmlessly: a signal just
  as a complete campaign exits can end it by that signal, after a full report.
- `aliquot` at and beyond each limit, as a fraction, text or `null`, given twice, and up to 2^56.
- Extreme rates, gaps, times and readings through a ledger and back. Names with quotes, slashes and
  emoji. No samples, no tests and no aliquots.
- A ledger cut at every length, with each byte changed, shared through a symbolic link, appended to
  while in use, or the same file as the campaign. Closed standard streams, and `nohup`.
- Large campaigns, which stop within 0.1 s of Ctrl-C. 20,000 slipping tests take 0.6 s on one
  rheometer, but 40 to 50 s on eight that share two fixtures. The owner has said that such times are fine.

## 2027-01-07, second review, at 2f07bcc
Two bugs were found, both where a signal meets something else. The first review's bug is still open.
It also happens when the ledger is a symbolic link that's pointed at a copy during a campaign.

### Bug 1: after a stop, a ledger that was removed or emptied goes unnoticed
**Input.** The ledger is removed while runs are under way, and the campaign is stopped before one ends.

    tmp/main examples/campaign.json --speed 60 --ledger lab.ledger &
    sleep 3; rm lab.ledger; sleep 1; kill $!
    wait $!; echo $?
    tmp/main examples/campaign.json --ledger lab.ledger

**The right answer.** The first command says that the ledger can't be written, and exits with 3.
NOTES.md says that a ledger that's "removed, replaced or changed in size during a campaign counts as
one that can't be written. That exit code, 3, comes before a signal's." Without the `kill`, it does so.

**What it did.** It exited with 143, as after any stop, with no warning. Its report counted hdpe 1 and
2 as cut short, as if they were saved. The second command loaded both again, and reported 3 of 3.

Ctrl-C did the same. So did `: > lab.ledger` or `mv other lab.ledger` in place of the `rm`. Unlike the
first review's cases, each of these is noticed when there's no stop. The chance lasts until the next
run starts or ends, which is minutes at `--speed 1`.

### Bug 2: a signal just after the last run loses the whole report
**Input.** One SIGTERM comes as a large campaign ends.

    python3 -c 'import json; print(json.dumps({"rheometers": ["a"], "fixtures": {"p": "smooth"},
      "samples": [{"name": f"s{i}", "aliquots": 1, "tolerance_percent": 5, "material": {"viscosity": 100},
      "tests": [{"name": "t", "shear_rate": 1, "fixtures": ["p"]}]} for i in range(20000)]}))' > big.json
    mkfifo log
    tmp/main big.json --speed 100000000 > report 2> log &
    head -n 20000 log > /dev/null; sleep 0.02; kill $!
    wait $!; echo $?; wc -c report

**The right answer.** A full report, and exit code 0. README.md says that Ctrl-C, SIGTERM or SIGHUP
"reports what was done so far", and that a signal's exit code only takes the place of 1. The same
signal a little earlier or later gives a full report.

**What it did.** It exited with 143 and left `report` empty, in 10 tries of 10. All 20,000 aliquots
were spent, and with no ledger, none of their results was kept. A slightly later signal once cut the
report off partway. Ctrl-C also left it empty. So did a SIGTERM in mid-campaign with a SIGHUP 10 ms
after it.

This is the signal that the first review called harmless, but a little earlier. It takes bad luck: the
chance lasts about 50 ms with 20,000 tests, and a few ms with 3,000. With the three tests of
examples/campaign.json it was seen once in several hundred tries, from two signals 0.2 ms apart.

### For the owner to decide
The documents allow each of these. All were seen, and the first review's five still stand.
1. **A ledger that's edited in place during a campaign, and keeps its size, isn't noticed that day.**
   With one byte changed, the campaign goes on spending aliquots and exits with 0. The next day the
   ledger is refused as damaged, and there's no way to carry on from it.
2. **The report can overwrite the ledger.** `--ledger lab.ledger > lab.ledger` exits with 0 and no
   warning, and the file is then no longer a ledger. Should that be refused?
3. **`--ledger a --ledger b` uses just `b`,** with no warning, and starts it afresh if it's missing.
   That could happen with an alias that already names one. Should a second be refused?

### What else was tried
- 20,000 random materials, rates, gaps and tolerances against 60-digit arithmetic, and back through a
  ledger. Every slip verdict agreed. Two readings of over 10^7 differed by 1 in
  their last digit. About 3,000 pairs of gaps at and beside 1.5 times were all judged rightly.
- The built program with each of the ledger's writes and syncs failing in turn, or killed there, in
  214 cases. The next day always carried on, kept each reported result and loaded no aliquot twice.
- A closed terminal, `timeout`, the same signal twice, a suspended campaign, a slow reader of the
  report, and a log that's unread, closed or on a full disk. Each gave a report.
- Campaign files from a pipe, with a byte-order mark, CRLF, UTF-16, repeated keys, deep nesting and
  odd forms of numbers and names. Odd values of `--speed` and `--ledger`, and a dangling link.
- 50,000 samples, 50,000 tests of one sample, and 100,000 rheometers each took under a second. 2,000
  slipping tests that each list 201 fixtures took 50 s on eight rheometers, much like the first
  review's slow case.
