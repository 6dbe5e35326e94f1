# bikebus

A tester for the single-wire bus of an invented electric bicycle. It polls five simulated parts,
recovers each one's drifting bit rate, and tells wiring faults from failing parts. Options plant
faults in the bicycle. The tester isn't told about them, and sees only the wire's edges.

Build it with `stet build`, which writes tmp/main. Then ask why the display has gone quiet:

    $ tmp/main --dead display
    wire     40 of 40 echoes good
    battery  8 of 8 replies good, 19,447 to 20,206 bit/s
    motor    8 of 8 replies good, 19,658 to 20,383 bit/s
    pedals   8 of 8 replies good, 19,642 to 20,327 bit/s
    display  0 of 8 replies good
    light    8 of 8 replies good, 19,639 to 20,304 bit/s

    FAULT: no reply from the display, though the tester's echo is good.
      Check its plug and its power, then replace it.
      Evidence, from 8 polls: #4, #9, #14, #19, #24, #29, #34, #39
        #4   display  echo good, rise 2.0 us | NO REPLY
        #9   display  echo good, rise 2.0 us | NO REPLY
        #14  display  echo good, rise 2.0 us | NO REPLY

There are other ways for a display to go quiet, and each has its own diagnosis:

    tmp/main --short ground        # the echo never moves
    tmp/main --chafe supply        # the echo fails now and then
    tmp/main --rise 40             # every rising edge comes back 40 us late
    tmp/main --cut display         # nothing answers beyond one point
    tmp/main --rate display=+20    # the reply is read, but at the wrong rate
    tmp/main --drift display=-20   # its rate slides away in mid-reply
    tmp/main --twin display --log  # two parts answer together; print every poll

`--help` lists the rest. It exits with 0 for a healthy bicycle, 1 if it found anything, and 2 for a
wrong command line. `--rounds` goes up to 200,000, with or without `--quick`. That's a million
polls, which take about 4 seconds and 90 MB, since each poll's result is kept to be cited.

## Finding where a wire fault lies

The cable has five stretches, each named for the part that it leads to. `--short`, `--chafe` and
`--rise` may name theirs, and the default is the battery's. `--unplug PART` takes off that stretch,
its part and everything beyond, and tests the rest. If an echo fails, `--locate` does the unplugging
for you, a part at a time, until a run has only good echoes or polls just the battery:

    $ tmp/main --short ground@display --locate
    run 1    0 of 40 echoes good, from #1, as far as the light
    run 2    0 of 32 echoes good, from #41, as far as the display
    run 3    24 of 24 echoes good, from #73, as far as the pedals
    battery  8 of 8 replies good, 19,805 to 20,382 bit/s
    motor    8 of 8 replies good, 19,656 to 20,180 bit/s
    pedals   8 of 8 replies good, 19,626 to 20,188 bit/s
    display  unplugged
    light    unplugged

    LOCATED: the nearest wire fault is between the pedals and the display.
      Check that stretch, its plugs and the display, then test again.
      Echo failed with it, in 32 polls: #41, #42, ..., #72
      Echo good without it, in 24 polls: #73, #74, ..., #96

The findings of all the runs follow. Each run is judged by itself, so the clean one can blame a
part. A search makes up to three times as many polls as one run.

## Stopping once a fault is certain

With `--quick`, a run stops after the first round, from the third on, after which its polls give a
FAULT. SUSPECTED and NOT JUDGED don't stop it, and `--rounds` is the most rounds that it makes:

    $ tmp/main --quick --flaky motor --seed 2 --rounds 1000
    wire     25 of 25 echoes good, stopped after 5 of 1000 rounds
    battery  5 of 5 replies good, 19,578 to 20,342 bit/s
    motor    2 of 5 replies good, 19,626 to 19,969 bit/s
    ...

The report and `--log` cover the polls that were made, so a second, rarer fault may be missed or
only SUSPECTED.

A few rounds can't settle a cut or wrong bits. So while its polls give a FAULT for either, a run
doesn't stop before its 20th round, whatever other FAULT they give. It still makes no more than
`--rounds`, so raise that from its default of 8 to get the 20.

It works with `--unplug`, and each run of `--locate` stops by its own polls. A sound bicycle gets
all its rounds in the usual time, and the exit code is the same as without `--quick`.

## When a report can mislead you

Too few polls can give the wrong picture. Before you replace anything, test again with more
`--rounds` and without `--quick`.

- A flaky part can pass for a cut if it happens to miss every poll, or for a sound part if it
  happens to answer them all. A twin can pass for wrong bits.
- A quick run that stops for one fault may miss a second, rarer one, or have it only as SUSPECTED.
- A quick run that goes on after its final watch can have other luck than the full run. So
  `--quick --chafe ground --dead battery --unplug motor --seed 17` has the chafe only as SUSPECTED,
  though it's a FAULT without `--quick`.

More rounds don't help with these:

- A dead part passes if its twin answers, since the tester takes any reply from the right address.
- A part's rate is judged by averages, so one that only just drifts out of the tolerance can pass.
  `--drift motor=-11` is called healthy, though its last bits are at about 17,800 bit/s.
- Rarely, a faulty part and its twin together sound like a request to a third part, whose answer
  then spoils an echo. That's reported as a short that comes and goes, and `--locate` names a
  stretch of a sound cable. It's likelier in a long run, as in
  `--twin battery --garble battery --rounds 1000 --seed 143`, or if the part is very slow.
- In a very long run, a chafe can also be SUSPECTED of slow edges. Mend the chafe first, and then
  test again.

The echo would also miss two kinds of wire fault that no option plants. A reply that either of them
spoiled would be put down to the part.

- A short that comes less often than every 50 ms could miss every echo, and `--locate` could place
  it too far along the cable. The simulated chafe touches at least every 30 ms.
- A wire passes even if its falls lag by several microseconds, or its rises vary by that much. Falls
  that lag by 4 us get a twin reported at every address.

## The bus

The wire idles high, anyone can pull it low, and a bit lasts 50 us (20,000 bit/s). One poll is:

    tester  break, sync, address
    part    sync, address, serial number, reading, CRC-16
    tester  probe

A part's oscillator may be 14% out, so it times the sync pattern and answers at that rate. The
tester listens to each edge that it sends, before the reply and after it. Its echo is good if they
all come back within 10 us, with no others among them. It decodes a reply edge by edge, keeping
only the last eight pulses, from which it works out the sender's rate as it goes.

A short that comes and goes could fall between the echoes. So the last poll's probe holds the wire
low for 50 ms and then leaves it high for 50 ms, and any edge meanwhile fails that poll's echo.
A quick run does that before it stops, too. If the echo then fails and leaves no FAULT, it goes on.

**The clock tolerance:** every bit of a reply is sent at 18,000 to 22,000 bit/s, and its longest bit
is at most 5% longer than its shortest. Replies from half to double the rate are still read, unless
they wander too abruptly. A rate is reported as wrong if its average over a reply's first or last
eight pulses is more than 30 bit/s outside those limits.

## What's proved, and what's tested

### Proved

The proofs show that the findings and the place follow from what the polls recorded. That they match
what's really wrong with the bicycle is only tested.

**Reading a reply** (`listen` in src/tester.stet, which every poll calls). On a clean wire:
- Any reply within the tolerance is read exactly, and is good. That covers the timeouts, the
  correction for the wire's rise time, the decoder, and the checks of the address and the rate.
- Any other reply from half to double the rate that wanders by at most 5% is read exactly too. Its
  rate is called wrong if all of its bits are under 17,940 bit/s, or all are over 22,070.

Here a reply is one that has the polled part's address and begins within 1.2 ms. A clean wire
carries nothing else. It falls at once, and rises in the time that the echo measured, which is at
most 10 us. Each edge may be 0.25 us early or late. A good echo doesn't prove that a wire is that
clean.

On any wire, the steps that decode each edge and judge the reply never crash or allocate memory.
They need a clock that reads from 0 to 146 years, which is checked as the tester runs.

**Judging an echo** (src/echo.stet). Given what was counted and timed, an echo is:
- good exactly when the wire was high at rest, every edge came back within 10 us, and no others did.
- stuck exactly when no edge came back.
- slow exactly when a rise took over 10 us, and the rises all took the same time, within 10%. The
  wire also has to be high at rest, with no stray edge, late fall or rise that timed out.

**The diagnosis** of a single run (src/diagnosis.stet):
- If any echo in a run failed, no part is blamed.
- Every finding cites at least one poll. It cites all the polls that show its fault, once each, and
  no others.
- A part's garbled replies count toward a collision if it had more replies out of step than garbled.
  Its replies out of step count toward wrong bits if it had at least five times as many garbled, and
  it's then never said to have a twin.
- A slow echo that had a rise within 10 us counts toward a short if the run shows one.
- Every poll that went wrong is cited by exactly one finding, and no cause has two findings.
- A short is put down to ground or to the supply only if every echo in the run was stuck there.
- A cut is blamed in place of silent parts exactly when every echo was good, and the last two or
  more parts that are plugged in never answered in that run.

**The search** that `--locate` makes (src/locate.stet and src/diagnosis.stet):
- It happens exactly when it was asked for and an echo failed. Each run has one part fewer than the
  one before, until one has only good echoes or polls just the battery.
- An echo failed in every run that had the chosen stretch plugged in, and in no other. The place
  cites just the failed echoes of the run that ended at that stretch, and all the polls of the run
  that ended one short of it.
- No part is blamed on polls from a run in which any echo failed, nor when it's unplugged, and no
  cut is reported.
- Every poll that went wrong, in any run, is cited by exactly one finding, whose cause its own run
  bears out. No cause has two findings.

**When a run stops** (`survey` in src/tester.stet, and src/firmness.stet), alone or in a search:
- It polls each part that's plugged in equally often, never more often than `--rounds` says, and no
  other part. Without `--quick`, or if every poll goes well, it makes all its rounds.
- It's never asked for more than 200,000 rounds. The command line is checked for that as it's read.
- It stops early only if it has made at least three rounds, and the diagnosis of its own polls has
  a FAULT. If one is for a cut or for wrong bits, it has made at least 20.
- With `--quick`, it never goes on past a round at which that lets it stop.
- However it stops, its last probe is the long one. That probe's echo counts toward the diagnosis,
  so it can take a FAULT away and make a quick run go on.

**The report** (src/report.stet and src/main.stet):
- One report is printed on the polls that were made, with a paragraph for each finding, after the
  place if there's a search.
- A finding's paragraph gives the number of its polls, and quotes the first three. It's a FAULT
  with three or more, and SUSPECTED with fewer, unless blame was withheld and it's NOT JUDGED.
- The report says HEALTHY, and the run exits with 0, exactly when every echo and every reply was
  good. Any other run exits with 1.

These cover the runs that finish, and not one that runs out of memory or loses its output.

### Only tested
- Sending the request, and counting and timing the echo's edges. One test makes each edge of a poll
  late or lost in turn, and others sweep a stray pulse across a whole poll and across the long
  probe that ends a run.
- That the simulated cable is clean in the sense above, and that the echo's rise time is the right
  one to correct by. Replies at the limits of the tolerance are sent through whole polls, on wires
  that rise in 1 to 10 us.
- Sorting the replies that the proof leaves out into wrong rate, out of step, garbled and silent.
- That the fault that's named is the one that was planted, and that a chafed wire is found in a run
  of any length.
- That the place that's named is where the nearest fault was planted, that a fault has no effect
  when it's unplugged or beyond a cut, and that each run of a search is what `--unplug` gives.
- That on a sound wire, a longer run takes back none of a quick run's FAULTs. Dead, flaky, garbling
  and twinned parts are tried, with and without a cut.
- That `--quick` leaves the exit code as it is, and the parts their clocks and luck. The exception
  for luck is a run that goes on after its long probe.
- The report's words: headlines, advice, the summary with its "stopped after", the LOCATED
  paragraph, each poll's line, and the list of poll numbers with its "...". For generated faults,
  tests read the report back and check it against `--log`.
- That `--log` prints every poll.
- The frame's layout and checksum, the parts' calibration, and the command line.
