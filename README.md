# bikebus

bikebus tells a mechanic why an electric bicycle's display has gone quiet, and whether the wiring or
a part is to blame. The bicycle is invented and simulated. Its battery, motor, pedals, display and
light share one wire, in that order. You plant faults in it with options. The tester isn't told
about them, and has to find them from the wire alone.

## Testing a bicycle

Build the program with `stet build`, which writes tmp/main. Then test a bicycle with a dead display:

    $ tmp/main --dead display
    wire     40 of 40 echoes good
    battery  8 of 8 replies good, 19,447 to 20,206 bit/s
    motor    8 of 8 replies good, 19,658 to 20,383 bit/s
    pedals   8 of 8 replies good, 19,642 to 20,327 bit/s
    display  0 of 8 replies good
    light    8 of 8 replies good, 19,639 to 20,304 bit/s

    FAULT: no reply from the display, though the tester's echo is good.
      Check its plug and its power, then replace it.
      Evidence, from 8 polls: #4, #9, #14, #19, #24, #29, #34, #39
        #4   display  echo good, rise 2.0 us | NO REPLY
        #9   display  echo good, rise 2.0 us | NO REPLY
        #14  display  echo good, rise 2.0 us | NO REPLY

In a **poll**, the tester asks one part for a reply. It also listens to its own signal, the
**echo**, to check the wire. A **round** polls each part once, and a **run** makes 8 rounds unless
you give `--rounds`. The report counts the good echoes and replies. It then gives each finding a
label, some advice, and the numbers of the polls that show it, of which it quotes the first three.

- **FAULT** means that three or more polls show the problem.
- **SUSPECTED** means that only one or two do, so test again before you act on it.
- **NOT JUDGED** means that replies were bad in a run in which an echo failed. The wire may be the
  cause, so no part is blamed for them.
- **LOCATED** says where a wire fault lies, if you asked for that with `--locate`.
- **HEALTHY** means that every echo and every reply was good.

The program exits with 0 for a healthy bicycle, 1 if it found anything, and 2 for a wrong command
line. These commands plant other faults, and `--help` lists every option:

    tmp/main --short ground        # The wire is shorted to ground.
    tmp/main --chafe supply        # The wire touches the supply now and then.
    tmp/main --rise 40             # The wire takes 40 microseconds (us) to rise.
    tmp/main --cut display         # The cable is cut just before the display.
    tmp/main --flaky display       # The display misses about half of its polls.
    tmp/main --garble display      # The display sends wrong bits.
    tmp/main --rate display=+20    # The display answers 20% too fast.
    tmp/main --drift display=-20   # The display slows down during each reply.
    tmp/main --twin display        # A second part, a twin, has the display's address.

Add `--log` to print every poll. `--rounds` goes up to 200,000, which makes a million polls and
takes about 4 seconds and 90 MB.

## Finding where a wire fault lies

The cable has five stretches, each named for the part that it leads to. `--short`, `--chafe` and
`--rise` may name theirs after an @, and the default is the battery's. `--unplug PART` takes off
that stretch, its part and everything beyond, and tests the rest.

If an echo fails, `--locate` does the unplugging for you, a part at a time, until a run has only
good echoes or polls just the battery. This output is shortened, and leaves out the finding at its
end:

    $ tmp/main --short ground@display --locate
    run 1    0 of 40 echoes good, from #1, as far as the light
    run 2    0 of 32 echoes good, from #41, as far as the display
    run 3    24 of 24 echoes good, from #73, as far as the pedals
    battery  8 of 8 replies good, 19,805 to 20,382 bit/s
    motor    8 of 8 replies good, 19,656 to 20,180 bit/s
    pedals   8 of 8 replies good, 19,626 to 20,188 bit/s
    display  unplugged
    light    unplugged

    LOCATED: the nearest wire fault is between the pedals and the display.
      Check that stretch, its plugs and the display, then test again.
      Echo failed with it, in 32 polls: #41, #42, ..., #72
      Echo good without it, in 24 polls: #73, #74, ..., #96

Each run is judged by itself, so the one with good echoes can blame a part. A search makes up to
three times as many polls as one full run.

## Stopping once a fault is certain

With `--quick`, a run stops after the first round, from the third on, after which its polls give a
FAULT. `--rounds` is then the most rounds that it makes. This output is shortened to three lines:

    $ tmp/main --quick --flaky motor --seed 2 --rounds 1000
    wire     25 of 25 echoes good, stopped after 5 of 1000 rounds
    battery  5 of 5 replies good, 19,578 to 20,342 bit/s
    motor    2 of 5 replies good, 19,626 to 19,969 bit/s

A few rounds can't settle a cut or wrong bits. So while its polls give a FAULT for either, a run
doesn't stop before its 20th round, whatever other FAULT they give. Raise `--rounds` to allow it
those 20.

`--quick` works with `--unplug`, and each run of `--locate` stops by its own polls. A sound bicycle
gets all its rounds in the usual time, and the exit code is the same as without `--quick`.

## How the tester judges the wire and the parts

The wire is high at rest, anyone can pull it low, and a bit lasts 50 us (20,000 bit/s). In a poll,
the tester sends a long low, a sync pattern and an address. A part's clock may be 14% out, so the
part times that pattern and answers at its rate, with its address, its serial number, a reading and
a checksum. The tester decodes the reply edge by edge, keeping only the last eight pulses. It then
sends one more pulse, the probe, to check the wire again.

**An echo is good** if the wire was high at rest, and each edge that the tester sent came back
within 10 us, with no others among them.

**Every run ends with a final watch,** since a short that comes and goes could fall between the
echoes. The tester holds the wire low for 50 ms and leaves it high for 50 ms, and any stray edge
fails the last poll's echo. If that leaves a quick run with no FAULT, the run goes on.

**A reply is within the clock tolerance** if every bit is sent at 18,000 to 22,000 bit/s, and its
longest bit is at most 5% longer than its shortest. Replies from half to double the rate are still
read, unless they wander too abruptly. A rate is reported as wrong if its average over a reply's
first or last eight pulses is more than 30 bit/s outside those limits.

**A reply that can't be read** is GARBLED if its edges keep time, which points to wrong bits, or
OUT OF STEP if they don't, which points to a twin. If a part has more replies out of step than
garbled in a run, they all count toward a twin. If it has at least five times as many garbled, they
all count toward wrong bits. Either way, each poll's own line says which it was.

## When a report can mislead you

Too few polls can give the wrong picture. Before you replace anything, test again with more
`--rounds` and without `--quick`.

- A flaky part can pass for a cut if it happens to miss every poll, or for a sound part if it
  happens to answer them all. A twin can pass for wrong bits.
- A quick run that stops for one fault may miss a second, rarer one, or have it only as SUSPECTED.
- A quick run that goes on after its final watch can have other luck than the full run. So
  `--quick --chafe ground --dead battery --unplug motor --seed 17` has the chafe only as SUSPECTED,
  though it's a FAULT without `--quick`.

More rounds don't help with these:

- A dead part passes if its twin answers, since the tester takes any reply from the right address.
- A part's rate is judged by averages, so one that only just drifts out of the tolerance can pass.
  `--drift motor=-11` is called healthy, though its last bits are at about 17,800 bit/s.
- Rarely, a faulty part and its twin together sound like a request to a third part, whose answer
  then spoils an echo. That's reported as a short that comes and goes, and `--locate` names a
  stretch of a sound cable. It's likelier in a long run, as in
  `--twin battery --garble battery --rounds 1000 --seed 143`, or if the part is very slow.
- In a very long run, a chafe can also be SUSPECTED of slow edges. Mend the chafe first, and then
  test again.

The echo would also miss two kinds of wire fault that no option plants. A reply that either of them
spoiled would be put down to the part.

- A short that comes less often than every 50 ms could miss every echo, and `--locate` could place
  it too far along the cable. The simulated chafe touches at least every 30 ms.
- A wire passes even if its falls lag by several microseconds, or its rises vary by that much. Falls
  that lag by 4 us get a twin reported at every address.

## What's proved, and what's only tested

`stet prove` checks the proofs, and `stet test --scripts` runs the tests. The proofs show that the
findings follow from what the polls recorded. They cover runs that finish, and not one that runs out
of memory or loses its output. These things are proved:

- **On a clean wire, any reply within the clock tolerance is read exactly and counted as good,** if
  it has the right address and begins within 1.2 ms. A clean wire carries nothing else, falls at
  once, and rises in the time that the echo measured, which is at most 10 us. Each edge may be
  0.25 us early or late. A good echo doesn't prove that a wire is that clean.
- **Nothing on the wire can make the decoder crash or allocate memory.**
- **An echo is called good exactly as described above,** given what was counted and timed.
- **No part is blamed on polls from a run in which an echo failed.**
- **Every finding cites polls that support it,** and every poll that went wrong is cited by exactly
  one finding. Each finding gets a paragraph in the report, with the right label.
- **A bicycle is called HEALTHY, with exit code 0, exactly when every echo and reply was good.**
- **The stretch that `--locate` chooses fits every run.** An echo failed in each run that had it
  plugged in, and in no other.
- **A run polls each part that's plugged in equally often,** never more often than `--rounds` says,
  and ends with the final watch. It stops early only with `--quick`, exactly as described above.

These things are only tested:

- The fault and the place that are named are the ones that were planted.
- The tester sends its request properly, and counts and times the echo's edges correctly.
- The simulated cable is clean, its parts calibrate their clocks, and replies have the right layout
  and checksum.
- Bad replies are rightly sorted into wrong rate, out of step, garbled and missing.
- `--quick` leaves the exit code as it is, and the parts their clocks and luck up to a final watch.
- A longer run takes back none of a quick run's FAULTs for a cut, a twin, or a dead, flaky or
  garbling part.
- The report's wording, its summary and its lists of poll numbers are right, and `--log` prints
  every poll.
- The command line is read as `--help` says.

NOTES.md has the rules that a programmer has to keep. The tests of the whole command are in
src/command, by subject, and the other tests are beside their modules.
