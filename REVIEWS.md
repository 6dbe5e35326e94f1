# Reviews

## 2027-01-07, at 7a9e1a6 (after `--quick`)

**No bug found.** Each misleading answer that I saw follows a rule, a limit or the open question in
NOTES.md. Those that could hurt a mechanic are listed here, worst first.

### For the owner to decide
1. **`--quick` can blame a sound cable.** `--quick --flaky display --dead light --rounds 1000
   --seed 4` stops after 3 rounds with "FAULT: nothing answers from the display on, so the cable is
   probably cut", and no advice to test again. Without `--quick`, it names the two parts. That
   happened for 41 of 400 seeds, and for none without `--quick`. Likewise, `--quick --flaky pedals
   --cut display --rounds 1000 --seed 10` puts a real cut one stretch too near (57 of 400 seeds).
   It's what the ticket asks. Should three rounds be enough to stop for a cut?
2. **Colliding parts can pass for a short even when neither is slow,** so the accepted limit is
   wider than NOTES.md describes. `--twin battery --garble battery --seed 143` finds the twin. With
   `--rounds 1000`, it suspects a short, never mentions the twin, and says "Mend the wire" (2 of 600
   seeds). `--locate` then names the light's stretch. With `--rate battery=-34` as well, 53 of 200
   seeds show a short in 1,000 rounds. It can be a FAULT, too: `--twin display --garble display
   --rate display=-16 --rise 10 --rounds 300 --seed 4876`. I saw it only with `--twin` and
   `--garble` on one part. Is that still rare enough?
3. **The open question in NOTES.md can cost a FAULT.** `--chafe ground --dead battery --unplug motor
   --seed 17` gives a FAULT for the chafe. With `--quick`, it makes all 8 rounds too, but with other
   luck, and the chafe is only SUSPECTED (24 of 1,000 seeds, and none without `--unplug`). The
   ticket says that the parts keep their luck. The exit code is the same.
4. **A failing part can be called HEALTHY.** `--drift motor=-11` is, as NOTES.md accepts. So are
   `--twin motor --dead motor`, since the twin answers and any serial number passes, and
   `--flaky motor --seed 76`, which happens to answer all 8 polls.

### What I tried
- Each fault alone on each part, over many seeds, and every value of `--rate`, `--drift` and
  `--rise`. No fault was named that hadn't been planted. A chafe was found even in a single poll.
- 30,000 random mixes of faults, places, cuts, `--unplug` and `--locate`, each with and without
  `--quick`. Every bad poll in `--log` was cited once, the place was the nearest planted one, each
  run of a search matched its `--unplug`, and `--quick` changed no exit code. On runs of a few
  rounds, a flaky part can pass for a cut, and a twin can be SUSPECTED of wrong bits.
- 12,000 runs of 300 rounds with a twin, most with other faults on the same part. No other part was
  ever blamed.
- Odd command lines: the largest `--rounds` and `--seed`, repeated options, empty or doubled places,
  bytes that aren't UTF-8, and output to a full device. Each was handled or refused with a message.
- 200,000 rounds. A sound bicycle takes 3.7 s and 85 MB, with or without `--quick`. The slowest was
  `--chafe ground --locate`, at 8 s and 320 MB, with a list of evidence that's one line of 7 MB.

No option makes falls lag, or a chafe touch less often than every 30 ms, so I didn't try those two
limits in NOTES.md.
