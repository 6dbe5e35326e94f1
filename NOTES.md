# Notes

## Open questions
None.

## Rules that must always hold
1. On a clean wire, any reply within the clock tolerance decodes exactly.
2. A part is never blamed for silence while the tester's own echo is failing. No part is blamed for
   anything on polls from a run in which any echo failed, nor when it's unplugged.
3. Every diagnosis cites the polls that support it, once each, and the report prints every one.
   Every poll that went wrong, in any run, is cited by exactly one finding.
4. A bicycle is never called healthy if a poll went wrong, nor faulty if none did.
5. Nothing on the wire can crash the decoder or make it use more memory.
6. The place that `--locate` names is that of the nearest fault that spoils the echo, and the cited
   polls show it. The limits of that are below.
7. A run stops early only with `--quick`, and only if its own polls give a FAULT. One that stops
   early with a FAULT for a cut or for wrong bits has made at least 20 rounds.
8. Every part that's plugged in is polled equally often in a run, and never more often than
   `--rounds` says. More than 200,000 rounds is a wrong command line.
9. `--quick` never changes the exit code.
10. No part is said to have a twin when its garbled replies in a run outnumber those out of step by
    five to one or more.

## Other rules
- A reply is within the clock tolerance if every bit of it is sent at 18,000 to 22,000 bit/s, and
  its longest bit is at most 5% longer than its shortest.
- A clean wire falls at once and rises in a steady time of up to 10 us, with each edge within
  0.25 us of that. The echo asks less, which is an accepted limit: it would pass a wire whose falls
  lag by several microseconds, or whose rises vary by that much, and a reply that such a wire
  spoiled would be put down to the part. Falls that lag by 4 us get a collision reported at every
  address. No option makes the simulated cable do that.
- A run ends by watching the wire for 50 ms low and 50 ms high, to outlast the simulated chafe,
  which touches at least every 30 ms. It's an accepted limit that a rarer short could miss every
  echo. A reply that it spoiled would be put down to the part, and `--locate` could place it too far
  along the cable.
- It's an accepted limit that colliding parts can rarely pass for a short. If a twinned part is also
  very slow, their collision can sound like a request to a third part, which then answers over the
  tester's probe. So `--locate --seed 1484 --rounds 24 --twin battery --garble battery
  --rate battery=-41 --drift battery=-20` names the light's stretch, on a sound cable. It can happen
  even when neither is slow, as in `--twin battery --garble battery --rounds 1000 --seed 143`.
- A finding with fewer than three polls is only SUSPECTED, and its advice is to test again: without
  `--quick` if any run in the report stopped early, and otherwise with more `--rounds`.
- A short is put down to ground or to the supply only if the wire never moved in the whole run.
  Any other short "comes and goes".
- Edges are called slow only if a poll's rises all take the same time, within 10%, and one takes
  over 10 us. If the run also shows a short, they all have to, or the poll counts toward the short.
- If the last two or more parts that are plugged in never answer, the cable is blamed and they
  aren't. But once `--locate` has felt a fault beyond them, the cable can't be cut, and each is
  blamed by itself.
- Garbled replies count toward a collision if more of that part's replies were out of step.
  Replies out of step count toward wrong bits if it has at least five times as many garbled ones in
  that run. Either way, a poll's own line still says GARBLED or OUT OF STEP.
- Noise on the edges can put a measured rate out by 30 bit/s, and the part gets the benefit of that
  doubt. So a measured rate is allowed from 17,970 to 22,030 bit/s.
- A reply that wanders by more than 5% is still good if it decodes, and its average rates over its
  first eight pulses and its last eight are both allowed. So it's an accepted limit that
  `--drift motor=-11`, whose last bits are at about 17,800 bit/s, is called healthy.
- If `--rate` or `--drift` names a part twice, the last one counts. A twin has none of its part's
  faults.
- If `--short`, `--chafe`, `--rise`, `--cut` or `--unplug` is given twice, the last one counts, with
  its own place or the default one.
- A cut lies at its stretch's far end, so a fault on that same stretch is still felt. One that's
  beyond the cut, or unplugged, has no effect.
- `--unplug PART` leaves the other parts the clocks and luck that `--cut PART` gives them, and each
  run of `--locate` is, poll for poll, what that `--unplug` gives by hand.
- `--locate` judges each run by itself, and then joins the findings that have the same headline.
  Their total of polls decides between FAULT and SUSPECTED, but one failed echo is enough to name
  the place.
- With `--quick`, a run stops after the first round, from the third on, after which its polls give a
  FAULT. But while they give one for a cut or for wrong bits, it doesn't stop before its 20th round,
  whatever other FAULT they give.
- Each run of a quick search stops by its own polls alone, as it would by hand. So its clean run
  waits on silences that would be a cut by hand, though the search then blames each part.
- A run that stops early still ends with the long watch, which is part of its last poll's echo and
  counts toward whether it stops. If it was that poll's usual short probe that made the FAULT, the
  watch follows that probe, and the poll has two more edges sent.
- If that watch fails and leaves no FAULT, the quick run goes on, and its remaining polls may have
  other luck than the full run's. That's accepted, even if it leaves a chafe only SUSPECTED, as in
  `--quick --chafe ground --dead battery --unplug motor --seed 17`.
