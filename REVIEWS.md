# Reviews

## 2027-01-07, at 7a9e1a6 (after `--quick`)

**No bug found.** Each misleading answer that I saw follows a rule, a limit or the open question in
NOTES.md. Those that could hurt a mechanic are listed here, worst first.

### For the owner to decide
1. **`--quick` can blame a sound cable.** `--quick --flaky display --dead light --rounds 1000
   --seed 4` stops after 3 rounds with "FAULT: nothing answers from the display on, so the cable is
   probably cut", and no advice to test again. Without `--quick`, it names the two parts. That
   happened for 41 of 400 seeds, and for none without `--quick`. Likewise, `--quick --flaky pedals
   --cut display --rounds 1000 --seed 10` puts a real cut one stretch too near (57 of 400 seeds).
   It's what the ticket asks. Should three rounds be enough to stop for a cut?
2. **Colliding parts can pass for a short even when neither is slow,** so the accepted limit is
   wider than NOTES.md describes. `--twin battery --garble battery --seed 143` finds the twin. With
   `--rounds 1000`, it suspects a short, never mentions the twin, and says "Mend the wire" (2 of 600
   seeds). `--locate` then names the light's stretch. With `--rate battery=-34` as well, 53 of 200
   seeds show a short in 1,000 rounds. It can be a FAULT, too: `--twin display --garble display
   --rate display=-16 --rise 10 --rounds 300 --seed 4876`. I saw it only with `--twin` and
   `--garble` on one part. Is that still rare enough?
3. **The open question in NOTES.md can cost a FAULT.** `--chafe ground --dead battery --unplug motor
   --seed 17` gives a FAULT for the chafe. With `--quick`, it makes all 8 rounds too, but with other
   luck, and the chafe is only SUSPECTED (24 of 1,000 seeds, and none without `--unplug`). The
   ticket says that the parts keep their luck. The exit code is the same.
4. **A failing part can be called HEALTHY.** `--drift motor=-11` is, as NOTES.md accepts. So are
   `--twin motor --dead motor`, since the twin answers and any serial number passes, and
   `--flaky motor --seed 76`, which happens to answer all 8 polls.

### What I tried
- Each fault alone on each part, over many seeds, and every value of `--rate`, `--drift` and
  `--rise`. No fault was named that hadn't been planted. A chafe was found even in a single poll.
- 30,000 random mixes of faults, places, cuts, `--unplug` and `--locate`, each with and without
  `--quick`. Every bad poll in `--log` was cited once, the place was the nearest planted one, each
  run of a search matched its `--unplug`, and `--quick` changed no exit code. On runs of a few
  rounds, a flaky part can pass for a cut, and a twin can be SUSPECTED of wrong bits.
- 12,000 runs of 300 rounds with a twin, most with other faults on the same part. No other part was
  ever blamed.
- Odd command lines: the largest `--rounds` and `--seed`, repeated options, empty or doubled places,
  bytes that aren't UTF-8, and output to a full device. Each was handled or refused with a message.
- 200,000 rounds. A sound bicycle takes 3.7 s and 85 MB, with or without `--quick`. The slowest was
  `--chafe ground --locate`, at 8 s and 320 MB, with a list of evidence that's one line of 7 MB.

No option makes falls lag, or a chafe touch less often than every 30 ms, so I didn't try those two
limits in NOTES.md.

## 2027-01-08, at 4b620b5 (a second look)

**One bug found.** I looked where the last review didn't: at long runs with no twin, at far more
seeds, and at earlier builds.

### Bug: a lone part gets a FAULT for two parts answering together
- **Input:** `--garble motor --drift motor=-20 --rounds 50000`
- **The right answer** blames the motor's bits or its clock, and gives no FAULT for a collision.
  There's no twin, and every echo is good. SPEC.md has the tester tell wrong rates from two parts
  answering together. README.md says that a reply that wanders too abruptly may go unread, but
  neither it nor NOTES.md allows a collision to be reported for one.
- **The program** gives the FAULT for wrong bits, from 49,992 polls. From the other 8 it also gives
  "FAULT: two parts answer together at the address of the motor", and sends the mechanic to "Look
  for a spare or an add-on that was given the same address."
- **How often:** for 88 of 100 seeds, and for 3 of 5,000 at `--rounds 1000`, such as `--seed 350`.
  More rounds make the wrong answer firmer. At the default 8, `--seed 429` has it as SUSPECTED and
  advises more `--rounds`, and at 50,000 it's a FAULT. I saw it only on the motor and the pedals,
  with `--garble` and a drift of -18 to -20, as in `--garble pedals --drift pedals=-19 --rise 10
  --rounds 50000`.

### For the owner to decide
1. **`--quick --locate` with a huge `--rounds` prints nothing and keeps growing.** The ticket has a
   case with `--quick --rounds 1000000000`. With `--locate --short ground@display` as the rest of
   the line, the clean run has no FAULT to stop for. I ended it after 30 s, at 874 MB and with no
   output. It's what the ticket asks. Should a search's clean run have a limit, or a warning?
2. **`--quick` can advise replacing a sound part.** `--quick --twin battery --seed 9258` stops on a
   FAULT for the battery's wrong bits, with "Reload its firmware, or replace it", and the twin is
   only SUSPECTED. That's 5 of 100,000 seeds, and none without `--quick`. It follows the rule for
   garbled replies in NOTES.md.
3. **A second `--cut` silently replaces the first.** `--cut motor --cut light` has the motor, pedals
   and display answering. NOTES.md says that the last one counts for the other wire faults, but
   leaves out `--cut`.
4. **A chafe can pass for slow edges.** `--chafe ground --rounds 200000 --seed 5` finds the chafe,
   and also suspects that the wire rises too slowly, from one poll (1 of 30 seeds).

### What I tried
- 15,580 pairs of `--rate` and `--drift` on one part, at 100 rounds, and 3,255 with `--garble` too,
  at 1,000. Without `--garble`, the extremes gave only a wrong rate, even at 200,000 rounds.
- 76 values of `--rise`, mostly near the limit or a whole number of bits, at 10,000 rounds. Twins
  alone at 20,000 rounds, and chafes at 200,000. Only case 4 named a fault that wasn't planted.
- 20,000 random command lines against the build from before `--locate`, and 20,000 against the one
  from before `--quick`. Each printed the same and had the same exit code, as the tickets ask.
- 20,000 quick runs against the logs of their full runs. Each early stop had a FAULT and polled the
  parts equally, and no exit code changed. Luck differed only with a chafe, as NOTES.md says.
- The 16 given cases, which match, and 29 odd command lines, such as `--short=ground@display`.
- `--log` at 200,000 rounds, which takes 4 s and 82 MB, or 10 s and 317 MB with `--chafe ground
  --locate`.
