# Reviews

## 2027-01-07, at 8d0cc36
One bug was found. The `aliquot` field itself did what README.md and NOTES.md say in every case tried.

### Bug: a ledger that's replaced during a campaign can go unnoticed, and aliquots are loaded twice
**Input.** While a campaign runs, the ledger is set aside and a copy is put in its place.

    tmp/main examples/campaign.json --ledger lab.ledger &
    sleep 0.1; mv lab.ledger lab.bak; cp lab.bak lab.ledger
    wait $!; echo $?
    tmp/main examples/campaign.json --ledger lab.ledger

**The right answer.** The first command stops with nothing more loaded, says that the ledger can't be
written and exits with 3. NOTES.md says that a ledger that's "removed, replaced or changed in size
during a campaign counts as one that can't be written", and rules 1 and 11 depend on that. A plain
`rm lab.ledger`, or `mv copy lab.ledger`, does stop it with 3.

**What it did.** The first command made all four runs, reported 3 of 3 and exited with 0, with no
warning. None of those runs was in `lab.ledger`. The second ran the three settled tests again, loaded
hdpe 1 and 2 and clay-paste 1 and 2 a second time, and also reported 3 of 3.

Each of these, in place of the `mv` and `cp`, also gave exit code 0 and aliquots loaded twice:
- `mv lab.ledger lab.bak` alone
- `cp lab.ledger copy; mv -b copy lab.ledger`, which replaces it and keeps a backup
- `rm lab.ledger` or `mv copy lab.ledger`, when the ledger also has a hard link

### For the owner to decide
README.md or NOTES.md allows each of these, but each could cost material or mislead. All were seen.
1. **A result can come from an aliquot that the test didn't name, with no warning.** A test names 4 of
   4, and Ctrl-C comes after it's loaded. The same command then runs it on aliquot 1 and exits with 0.
   After slip, the repeat likewise takes the lowest free one, and at once, so there's no way to choose
   it. Only the log and the report's `aliquot` columns show it. If the named one was the only 40 mm
   disc, that run is of no use, yet the test is settled for good. Should it wait for another to be named?
2. **Naming a spent aliquot by mistake is ignored once a test has had a run.** Test a slipped on 1, and
   b spent 2. The next day a is given `"aliquot": 2` and a roughened fixture. It runs on 3 and exits
   with 0. For a test with no run, the same mistake is refused. README.md tells the user to choose a
   later run's aliquot in just this way. Should another test's spent aliquot be refused here too?
3. **A test that's waiting for a roughened fixture can lose the aliquot that it names.** Test a slipped
   on 1, lists no roughened fixture yet, and now names 2. A test that names none takes 2, although 3
   is free. Does "while the test waits to run" include this wait?
4. **Heavy slip can pass as a result.** With `viscosity` 300, `flow_index` 0.1, `slip_length_mm` 5, a
   rate of 1 and a tolerance of 5%, gaps of 1.5 and 1 mm give 244.715 and 236.038, and exit code 0.
   That's about a fifth too low. README.md warns of it.
5. **An older copy of a ledger opens with no warning,** and the aliquots spent since are loaded again.
   README.md warns of this too.

### What else was tried
- About 2,000 random four-day campaigns on one to three rheometers, against a model written for this
  review. They had named aliquots, edits between days, SIGINT, SIGTERM and SIGKILL. The queue, the
  aliquots, the refusals and the report agreed. One exit code differed, and harmlessly: a signal just
  as a complete campaign exits can end it by that signal, after a full report.
- `aliquot` at and beyond each limit, as a fraction, text or `null`, given twice, and up to 2^56.
- Extreme rates, gaps, times and readings through a ledger and back. Names with quotes, slashes and
  emoji. No samples, no tests and no aliquots.
- A ledger cut at every length, with each byte changed, shared through a symbolic link, appended to
  while in use, or the same file as the campaign. Closed standard streams, and `nohup`.
- Large campaigns, which stop within 0.1 s of Ctrl-C. 20,000 slipping tests take 0.6 s on one
  rheometer, but 40 to 50 s on eight that share two fixtures. The owner has said that such times are fine.
