# bikebus

A tester for the single-wire bus of an invented electric bicycle. It polls five simulated parts,
recovers each one's drifting bit rate, and tells wiring faults from failing parts. Options plant
faults in the bicycle. The tester isn't told about them, and sees only the wire's edges.

Build it with `stet build`, which writes tmp/main. Then ask why the display has gone quiet:

    $ tmp/main --dead display
    wire     40 of 40 echoes good
    battery  8 of 8 replies good, 19,447 to 20,206 bit/s
    motor    8 of 8 replies good, 19,658 to 20,383 bit/s
    pedals   8 of 8 replies good, 19,642 to 20,327 bit/s
    display  0 of 8 replies good
    light    8 of 8 replies good, 19,639 to 20,304 bit/s

    FAULT: no reply from the display, though the tester's echo is good.
      Check its plug and its power, then replace it.
      Evidence, from 8 polls: #4, #9, #14, #19, #24, #29, #34, #39
        #4   display  echo good, rise 2.0 us | NO REPLY
        #9   display  echo good, rise 2.0 us | NO REPLY
        #14  display  echo good, rise 2.0 us | NO REPLY

There are other ways for a display to go quiet, and each has its own diagnosis:

    tmp/main --short ground        # the echo never moves
    tmp/main --chafe supply        # the echo fails now and then
    tmp/main --rise 40             # every rising edge comes back 40 us late
    tmp/main --cut display         # nothing answers beyond one point
    tmp/main --rate display=+20    # the reply is read, but at the wrong rate
    tmp/main --drift display=-20   # its rate slides away in mid-reply
    tmp/main --twin display --log  # two parts answer together; print every poll

`--help` lists the rest. It exits with 0 for a healthy bicycle, 1 if it found anything, and 2 for a
wrong command line. A million polls take about 4 seconds and 90 MB, since each poll's result is kept
to be cited.

## The bus

The wire idles high, anyone can pull it low, and a bit lasts 50 us (20,000 bit/s). One poll is:

    tester  break, sync, address
    part    sync, address, serial number, reading, CRC-16
    tester  probe

A part's oscillator may be 14% out, so it times the sync pattern and answers at that rate. The
tester listens to each edge that it sends, before the reply and after it. Its echo is good if they
all come back within 10 us, with no others among them. It decodes a reply edge by edge, keeping
only the last eight pulses, from which it works out the sender's rate as it goes.

**The clock tolerance:** every bit of a reply is sent at 18,000 to 22,000 bit/s, and its longest bit
is at most 5% longer than its shortest. Replies from half to double the rate are still read, and
reported as wrong.

## What's proved, and what's tested

Proved:
- Given the pulses of any reply within the tolerance, the decoder returns exactly its message, and
  measures an allowed rate (src/exactness.stet).
- No pulse can make the decoder crash or allocate memory.
- If any echo in a run failed, the diagnosis blames no part (src/diagnosis.stet, as are the next two).
- Every finding cites at least one poll, each cited poll shows a symptom of that fault, and every
  poll that went wrong is cited.
- There are no findings exactly when every echo and every reply was good.

Only tested, against the simulated bicycle:
- Timing the edges: measuring the echo, and correcting a reply's pulses for the wire's rise time.
- Sorting replies into good, wrong rate, out of step, garbled and silent, and decoding those outside
  the tolerance.
- That the fault that's named is the one that was planted.
- The frame's layout and checksum, the parts' calibration, and the printed report.
