// The log and the report of a single run, for each kind of fault.
import server/scenarios
import /src/main { checked_output, expect_headlines, expect_report, result_of }

test "the log gives each kind of bad reply its evidence" with scenarios {
  faults = "--drift battery=-20 --rate motor=+20 --twin pedals --dead display --garble light"
  log = """
    #1   battery  echo good, rise 2.0 us | WRONG RATE, 19,881 -> 16,786 bit/s, serial 17, 36,400 mV
    #2   motor    echo good, rise 2.0 us | WRONG RATE, 24,064 -> 23,891 bit/s, serial 34, 0 rpm
    #3   pedals   echo good, rise 2.0 us | OUT OF STEP, a pulse of 0.08 bits at bit 1
    #4   display  echo good, rise 2.0 us | NO REPLY
    #5   light    echo good, rise 2.0 us | GARBLED, bad checksum or framing
    """
  expect result_of("--log --rounds 1 {faults}").stdout.starts_with(log)
}

test "the log gives each kind of bad echo its evidence" with scenarios {
  (fault, words) = each(
    ("--rise 70", "echo SLOW, rise 69.8 us, 18 edges sent, 7 heard"),
    ("--short ground", "echo STUCK LOW, 18 edges sent, 0 heard"),
    ("--short supply", "echo STUCK HIGH, 18 edges sent, 0 heard"),
    ("--chafe ground --seed 300", "echo ERRATIC, worst rise 730.2 us, 20 edges sent, 19 heard"),
    ("--chafe ground --seed 300", "echo ERRATIC, 16 edges sent, 3 heard, 1 stray or missed"),
    ("--chafe ground --seed 300", "echo ERRATIC, low at rest, 18 edges sent, 17 heard"),
  )
  expect result_of("--log {fault}").stdout.contains(words)
}

test "a bicycle within its limits is healthy" with scenarios {
  arguments = each("", "--rise 10", "--rate display=-6 --rate motor=+6")
  expect_headlines(arguments, "HEALTHY: every echo and every reply was good.", exit_code: 0)
}

test "each fault is reported as what it is" with scenarios {
  (arguments, expected) = each(
    ("--dead display --short ground", "FAULT: the wire is shorted to ground."),
    ("--dead display --short supply", "FAULT: the wire is shorted to the supply."),
    ("--dead display --rise 40", "FAULT: the wire rises too slowly. The limit is 10 us."),
    (
      "--dead display --chafe ground",
      """
        FAULT: the wire has a short that comes and goes.
        NOT JUDGED: some replies were bad or missing, but the wire may be the cause.
        """,
    ),
    ("--cut display", "FAULT: nothing answers from the display on, so the cable is probably cut."),
    ("--flaky motor", "FAULT: no reply from the motor, though the tester's echo is good."),
    ("--rate motor=-15", "FAULT: the bit rate of the motor is outside 18,000 to 22,000 bit/s."),
    ("--drift light=20", "FAULT: the bit rate of the light is outside 18,000 to 22,000 bit/s."),
    ("--twin display", "FAULT: two parts answer together at the address of the display."),
    ("--garble light --rounds 3", "FAULT: replies from the light keep time, but have wrong bits."),
    (
      "--garble light --rounds 2",
      "SUSPECTED: replies from the light keep time, but have wrong bits.",
    ),
  )
  expect_headlines(arguments, expected, exit_code: 1)
}

test "the report on a dead display" with scenarios {
  arguments = "--dead display"
  expected = """
    wire     40 of 40 echoes good
    battery  8 of 8 replies good, 19,447 to 20,206 bit/s
    motor    8 of 8 replies good, 19,658 to 20,383 bit/s
    pedals   8 of 8 replies good, 19,642 to 20,327 bit/s
    display  0 of 8 replies good
    light    8 of 8 replies good, 19,639 to 20,304 bit/s

    FAULT: no reply from the display, though the tester's echo is good.
      Check its plug and its power, then replace it.
      Evidence, from 8 polls: #4, #9, #14, #19, #24, #29, #34, #39
        #4   display  echo good, rise 2.0 us | NO REPLY
        #9   display  echo good, rise 2.0 us | NO REPLY
        #14  display  echo good, rise 2.0 us | NO REPLY
    """
  expect_report(arguments, expected, exit_code: 1)
}

test "the report on a wrong rate and on one that drifts out" with scenarios {
  arguments = "--rate motor=+20 --drift light=-20 --rounds 3"
  expected = """
    wire     15 of 15 echoes good
    battery  3 of 3 replies good, 19,447 to 20,084 bit/s
    motor    0 of 3 replies good, 23,741 to 24,152 bit/s
    pedals   3 of 3 replies good, 19,643 to 20,064 bit/s
    display  3 of 3 replies good, 19,903 to 20,340 bit/s
    light    0 of 3 replies good, 16,246 to 19,932 bit/s

    FAULT: the bit rate of the motor is outside 18,000 to 22,000 bit/s.
      Its clock isn't holding its calibration. Replace it.
      Evidence, from 3 polls: #2, #7, #12
        #2   motor    echo good, rise 2.0 us | WRONG RATE, 24,064 -> 23,893 bit/s, serial 34, 0 rpm
        #7   motor    echo good, rise 2.0 us | WRONG RATE, 24,016 -> 24,152 bit/s, serial 34, 0 rpm
        #12  motor    echo good, rise 2.0 us | WRONG RATE, 23,850 -> 23,741 bit/s, serial 34, 0 rpm

    FAULT: the bit rate of the light is outside 18,000 to 22,000 bit/s.
      Its clock isn't holding its calibration. Replace it.
      Evidence, from 3 polls: #5, #10, #15
        #5   light    echo good, rise 2.0 us | WRONG RATE, 19,699 -> 16,291 bit/s, serial 85, 255 mA
        #10  light    echo good, rise 2.0 us | WRONG RATE, 19,649 -> 16,246 bit/s, serial 85, 255 mA
        #15  light    echo good, rise 2.0 us | WRONG RATE, 19,932 -> 16,494 bit/s, serial 85, 255 mA
    """
  expect_report(arguments, expected, exit_code: 1)
}

test "if no part answers, the report points to the tester's plug" with scenarios {
  arguments = "--cut battery --rounds 1"
  expected = """
    wire     5 of 5 echoes good
    battery  0 of 1 replies good
    motor    0 of 1 replies good
    pedals   0 of 1 replies good
    display  0 of 1 replies good
    light    0 of 1 replies good

    FAULT: nothing answers from the battery on, so the cable is probably cut.
      Check the tester's plug, and that the battery is switched on.
      Evidence, from 5 polls: #1, #2, #3, #4, #5
        #1   battery  echo good, rise 2.0 us | NO REPLY
        #2   motor    echo good, rise 2.0 us | NO REPLY
        #3   pedals   echo good, rise 2.0 us | NO REPLY
    """
  expect_report(arguments, expected, exit_code: 1)
}

test "nothing is to be replaced on a suspicion" with scenarios {
  output = result_of("--dead display --rounds 2").stdout
  expect output.contains("Test again with more --rounds.") and not output.contains("replace")
}

test "a report with many findings has them all" with scenarios {
  clocks = "--drift battery=-20 --rate motor=+20"
  others = "--flaky battery --twin pedals --dead display --garble light"
  cable = each("", "--chafe ground", "--chafe supply --rise 12")
  arguments = "--log --rounds {each(1, 2, 3, 20)} {clocks} {others} {cable}"
  _ = checked_output(arguments)
}

test "a rise that a short nudged past the limit is cited for the short" with scenarios {
  output = checked_output("--log --chafe ground --rise 10 --seed 714")
  expect output.contains("echo SLOW") and not output.contains("rises too slowly")
}
