# Notes

## Open questions
None.

## Rules that must always hold
1. On a clean wire, any reply within the clock tolerance decodes exactly.
2. A part is never blamed for silence while the tester's own echo is failing. No part is blamed for
   anything on polls from a run in which any echo failed, nor when it's unplugged.
3. Every diagnosis cites the polls that support it, once each, and the report prints every one.
   Every poll that went wrong, in any run, is cited by exactly one finding.
4. A bicycle is never called healthy if a poll went wrong, nor faulty if none did.
5. Nothing on the wire can crash the decoder or make it use more memory.
6. The place that `--locate` names is that of the nearest fault that spoils the echo, and the cited
   polls show it. README.md gives the limits of that, under "When a report can mislead you".
7. A run stops early only with `--quick`, and only if its own polls give a FAULT. One that stops
   early with a FAULT for a cut or for wrong bits has made at least 20 rounds.
8. Every part that's plugged in is polled equally often in a run, and never more often than
   `--rounds` says. More than 200,000 rounds is a wrong command line.
9. `--quick` never changes the exit code.
10. No part is said to have a twin when its garbled replies in a run outnumber those out of step by
    five to one or more.

## Other rules
- The advice on a SUSPECTED finding is to test again: without `--quick` if any run in the report
  stopped early, and otherwise with more `--rounds`.
- A short is put down to ground or to the supply only if the wire never moved in the whole run.
  Any other short "comes and goes".
- Edges are called slow only if a poll's rises all take the same time, within 10%, and one takes
  over 10 us. If the run also shows a short, they all have to, or the poll counts toward the short.
- If the last two or more parts that are plugged in never answer, the cable is blamed and they
  aren't. But once `--locate` has felt a fault beyond them, the cable can't be cut, and each is
  blamed by itself. With `--quick`, that run still waits as it would for a cut.
- If an option that takes one value is given twice, or `--rate` or `--drift` names a part twice, the
  last one counts. A wire fault then has that one's place, or the default if it names none.
- A twin has none of its part's faults.
- A cut lies at its stretch's far end, so a fault on that same stretch is still felt. One that's
  beyond the cut, or unplugged, has no effect.
- `--unplug PART` leaves the other parts the clocks and luck that `--cut PART` gives them, and each
  run of `--locate` is, poll for poll, what that `--unplug` gives by hand.
- `--locate` joins the findings of its runs that have the same headline. Their total of polls
  decides between FAULT and SUSPECTED, but one failed echo is enough to name the place.
- The final watch takes the place of the last poll's usual probe. But if it was that probe that made
  a quick run's FAULT, the watch follows it, and the poll has two more edges sent.
