// The search that --locate makes.
import server/scenarios
import /src/main { checked_output, expect_headlines, expect_report, logged_polls, result_of }

test "--locate changes nothing if every echo is good" with scenarios {
  arguments = "--short ground@light --cut pedals --locate"
  expected = """
    wire     40 of 40 echoes good
    battery  8 of 8 replies good, 19,448 to 20,206 bit/s
    motor    8 of 8 replies good, 19,658 to 20,383 bit/s
    pedals   0 of 8 replies good
    display  0 of 8 replies good
    light    0 of 8 replies good

    FAULT: nothing answers from the pedals on, so the cable is probably cut.
      Check the cable and plugs just before that part.
      Evidence, from 24 polls: #3, #4, #5, #8, #9, #10, #13, #14, #15, #18, #19, #20, #23, #24, #25, #28, #29, #30, #33, #34, #35, #38, #39, #40
        #3   pedals   echo good, rise 2.0 us | NO REPLY
        #4   display  echo good, rise 2.0 us | NO REPLY
        #5   light    echo good, rise 2.0 us | NO REPLY
    """
  expect_report(arguments, expected, exit_code: 1)
}

test "a short is located, and the log's numbers carry on from run to run" with scenarios {
  arguments = "--short ground@display --locate --log --rounds 1"
  expected = """
    #1   battery  echo STUCK LOW, 18 edges sent, 0 heard | NO REPLY
    #2   motor    echo STUCK LOW, 20 edges sent, 0 heard | NO REPLY
    #3   pedals   echo STUCK LOW, 18 edges sent, 0 heard | NO REPLY
    #4   display  echo STUCK LOW, 16 edges sent, 0 heard | NO REPLY
    #5   light    echo STUCK LOW, 20 edges sent, 0 heard | NO REPLY
    #6   battery  echo STUCK LOW, 18 edges sent, 0 heard | NO REPLY
    #7   motor    echo STUCK LOW, 20 edges sent, 0 heard | NO REPLY
    #8   pedals   echo STUCK LOW, 18 edges sent, 0 heard | NO REPLY
    #9   display  echo STUCK LOW, 16 edges sent, 0 heard | NO REPLY
    #10  battery  echo good, rise 2.0 us | 20,084 -> 19,970 bit/s, serial 17, 36,400 mV
    #11  motor    echo good, rise 2.0 us | 20,053 -> 19,910 bit/s, serial 34, 0 rpm
    #12  pedals   echo good, rise 2.0 us | 19,994 -> 20,065 bit/s, serial 51, 0 W

    run 1    0 of 5 echoes good, from #1, as far as the light
    run 2    0 of 4 echoes good, from #6, as far as the display
    run 3    3 of 3 echoes good, from #10, as far as the pedals
    battery  1 of 1 replies good, 19,970 to 20,084 bit/s
    motor    1 of 1 replies good, 19,910 to 20,053 bit/s
    pedals   1 of 1 replies good, 19,994 to 20,065 bit/s
    display  unplugged
    light    unplugged

    LOCATED: the nearest wire fault is between the pedals and the display.
      Check that stretch, its plugs and the display, then test again.
      Echo failed with it, in 4 polls: #6, #7, #8, #9
      Echo good without it, in 3 polls: #10, #11, #12

    FAULT: the wire is shorted to ground.
      Look for a pinched cable.
      Evidence, from 9 polls: #1, #2, ..., #9
        #1   battery  echo STUCK LOW, 18 edges sent, 0 heard | NO REPLY
        #2   motor    echo STUCK LOW, 20 edges sent, 0 heard | NO REPLY
        #3   pedals   echo STUCK LOW, 18 edges sent, 0 heard | NO REPLY
    """
  expect_report(arguments, expected, exit_code: 1)
}

test "a fault that no unplugging clears is next to the tester" with scenarios {
  arguments = "--short ground --locate"
  expected = """
    run 1    0 of 40 echoes good, from #1, as far as the light
    run 2    0 of 32 echoes good, from #41, as far as the display
    run 3    0 of 24 echoes good, from #73, as far as the pedals
    run 4    0 of 16 echoes good, from #97, as far as the motor
    run 5    0 of 8 echoes good, from #113, as far as the battery
    battery  0 of 8 replies good
    motor    unplugged
    pedals   unplugged
    display  unplugged
    light    unplugged

    LOCATED: the nearest wire fault is between the tester and the battery.
      Check that stretch, its plugs and the battery, then test again.
      Echo failed with it, in 8 polls: #113, #114, #115, #116, #117, #118, #119, #120

    FAULT: the wire is shorted to ground.
      Look for a pinched cable.
      Evidence, from 120 polls: #1, #2, ..., #120
        #1   battery  echo STUCK LOW, 18 edges sent, 0 heard | NO REPLY
        #2   motor    echo STUCK LOW, 20 edges sent, 0 heard | NO REPLY
        #3   pedals   echo STUCK LOW, 18 edges sent, 0 heard | NO REPLY
    """
  expect_report(arguments, expected, exit_code: 1)
}

test "of two wire faults, the nearer is located and both are reported" with scenarios {
  arguments = "--short ground@light --rise 40@pedals --locate --rounds 1"
  expected = """
    run 1    0 of 5 echoes good, from #1, as far as the light
    run 2    0 of 4 echoes good, from #6, as far as the display
    run 3    0 of 3 echoes good, from #10, as far as the pedals
    run 4    2 of 2 echoes good, from #13, as far as the motor
    battery  1 of 1 replies good, 19,969 to 20,084 bit/s
    motor    1 of 1 replies good, 19,910 to 20,053 bit/s
    pedals   unplugged
    display  unplugged
    light    unplugged

    LOCATED: the nearest wire fault is between the motor and the pedals.
      Check that stretch, its plugs and the pedals, then test again.
      Echo failed with it, in 3 polls: #10, #11, #12
      Echo good without it, in 2 polls: #13, #14

    FAULT: the wire is shorted to ground.
      Look for a pinched cable.
      Evidence, from 5 polls: #1, #2, #3, #4, #5
        #1   battery  echo STUCK LOW, 18 edges sent, 0 heard | NO REPLY
        #2   motor    echo STUCK LOW, 20 edges sent, 0 heard | NO REPLY
        #3   pedals   echo STUCK LOW, 18 edges sent, 0 heard | NO REPLY

    FAULT: the wire rises too slowly. The limit is 10 us.
      Look for water or corrosion in the plugs, or a weak pull-up.
      Evidence, from 7 polls: #6, #7, #8, #9, #10, #11, #12
        #6   battery  echo SLOW, rise 39.9 us, 18 edges sent, 18 heard | NO REPLY
        #7   motor    echo SLOW, rise 40.0 us, 20 edges sent, 20 heard | NO REPLY
        #8   pedals   echo SLOW, rise 40.0 us, 18 edges sent, 18 heard | NO REPLY
    """
  expect_report(arguments, expected, exit_code: 1)
}

test "a search goes by the last --rise and the last --cut" with scenarios {
  arguments = "--rise 40@motor --rise=11@light --cut motor --cut light --locate --rounds 1"
  expected = """
    run 1    0 of 5 echoes good, from #1, as far as the light
    run 2    4 of 4 echoes good, from #6, as far as the display
    battery  1 of 1 replies good, 19,970 to 20,084 bit/s
    motor    1 of 1 replies good, 19,910 to 20,053 bit/s
    pedals   1 of 1 replies good, 19,994 to 20,066 bit/s
    display  1 of 1 replies good, 20,025 to 20,341 bit/s
    light    unplugged

    LOCATED: the nearest wire fault is between the display and the light.
      Check that stretch, its plugs and the light, then test again.
      Echo failed with it, in 5 polls: #1, #2, #3, #4, #5
      Echo good without it, in 4 polls: #6, #7, #8, #9

    FAULT: the wire rises too slowly. The limit is 10 us.
      Look for water or corrosion in the plugs, or a weak pull-up.
      Evidence, from 5 polls: #1, #2, #3, #4, #5
        #1   battery  echo SLOW, rise 11.0 us, 18 edges sent, 18 heard | 20,084 -> 19,971 bit/s, serial 17, 36,400 mV
        #2   motor    echo SLOW, rise 11.0 us, 20 edges sent, 20 heard | 20,053 -> 19,912 bit/s, serial 34, 0 rpm
        #3   pedals   echo SLOW, rise 11.0 us, 18 edges sent, 18 heard | 19,994 -> 20,070 bit/s, serial 51, 0 W
    """
  expect_report(arguments, expected, exit_code: 1)
}

test "a search keeps to --unplug, and reports no cut" with scenarios {
  arguments = "--short supply@pedals --dead battery --dead motor --unplug light --locate"
  expected = """
    run 1    0 of 32 echoes good, from #1, as far as the display
    run 2    0 of 24 echoes good, from #33, as far as the pedals
    run 3    16 of 16 echoes good, from #57, as far as the motor
    battery  0 of 8 replies good
    motor    0 of 8 replies good
    pedals   unplugged
    display  unplugged
    light    unplugged

    LOCATED: the nearest wire fault is between the motor and the pedals.
      Check that stretch, its plugs and the pedals, then test again.
      Echo failed with it, in 24 polls: #33, #34, ..., #56
      Echo good without it, in 16 polls: #57, #58, ..., #72

    FAULT: the wire is shorted to the supply.
      Look for a bent pin in a plug.
      Evidence, from 56 polls: #1, #2, ..., #56
        #1   battery  echo STUCK HIGH, 18 edges sent, 0 heard | NO REPLY
        #2   motor    echo STUCK HIGH, 20 edges sent, 0 heard | NO REPLY
        #3   pedals   echo STUCK HIGH, 18 edges sent, 0 heard | NO REPLY

    FAULT: no reply from the battery, though the tester's echo is good.
      Check its plug and its power, then replace it.
      Evidence, from 8 polls: #57, #59, #61, #63, #65, #67, #69, #71
        #57  battery  echo good, rise 2.0 us | NO REPLY
        #59  battery  echo good, rise 2.0 us | NO REPLY
        #61  battery  echo good, rise 2.0 us | NO REPLY

    FAULT: no reply from the motor, though the tester's echo is good.
      Check its plug and its power, then replace it.
      Evidence, from 8 polls: #58, #60, #62, #64, #66, #68, #70, #72
        #58  motor    echo good, rise 2.0 us | NO REPLY
        #60  motor    echo good, rise 2.0 us | NO REPLY
        #62  motor    echo good, rise 2.0 us | NO REPLY
    """
  expect_report(arguments, expected, exit_code: 1)
}

test "each run of a search is what --unplug gives by hand" (seed: u32, is_quick: Bool)
    with scenarios {
  var arguments = "--log --seed {seed} --chafe ground@display --flaky motor --twin light"
  if is_quick { arguments.add(" --quick") }
  by_hand = ["", "--unplug light", "--unplug display"].flat_map(
    unplug => logged_polls(result_of("{arguments} {unplug}").stdout)
  )
  expect logged_polls(result_of("{arguments} --locate").stdout) == by_hand
}

test "only the clean run's polls count against a part" with scenarios {
  arguments = "--chafe ground@light --garble motor --seed 4 --locate --rounds 1"
  expected = """
    run 1    2 of 5 echoes good, from #1, as far as the light
    run 2    4 of 4 echoes good, from #6, as far as the display
    battery  1 of 1 replies good, 19,482 to 19,734 bit/s
    motor    0 of 1 replies good
    pedals   1 of 1 replies good, 19,870 to 20,062 bit/s
    display  1 of 1 replies good, 19,658 to 19,789 bit/s
    light    unplugged

    LOCATED: the nearest wire fault is between the display and the light.
      Check that stretch, its plugs and the light, then test again.
      Echo failed with it, in 3 polls: #3, #4, #5
      Echo good without it, in 4 polls: #6, #7, #8, #9

    FAULT: the wire has a short that comes and goes.
      Look for chafing where the cable bends or enters the frame.
      Evidence, from 3 polls: #3, #4, #5
        #3   pedals   echo ERRATIC, 18 edges sent, 4 heard, 1 stray or missed | NO REPLY
        #4   display  echo ERRATIC, 16 edges sent, 3 heard, 1 stray or missed | NO REPLY
        #5   light    echo ERRATIC, 20 edges sent, 24 heard, 4 stray or missed | GARBLED, bad checksum or framing

    SUSPECTED: replies from the motor keep time, but have wrong bits.
      That's too few polls to be sure. Test again with more --rounds.
      Evidence, from 1 poll: #7
        #7   motor    echo good, rise 2.0 us | GARBLED, bad checksum or framing

    NOT JUDGED: some replies were bad or missing, but the wire may be the cause.
      No part is blamed for these polls.
      Evidence, from 1 poll: #2
        #2   motor    echo good, rise 2.0 us | GARBLED, bad checksum or framing
    """
  expect_report(arguments, expected, exit_code: 1)
}

test "runs with too few polls each add up to a fault, and one poll names a place" with scenarios {
  (unplugged, label) = each(("pedals", "FAULT"), ("motor", "SUSPECTED"))
  arguments = "--short ground --locate --rounds 1 --unplug {unplugged}"
  expected = """
    LOCATED: the nearest wire fault is between the tester and the battery.
    {label}: the wire is shorted to ground.
    """
  expect_headlines(arguments, expected, exit_code: 1)
}

// The collision sounds like a request to another part, which answers over the tester's probe.
// README.md lists this among the ways that a report can mislead.
test "if parts spoil an echo on a sound wire, the report still agrees with the log" with scenarios {
  faults = "--rate battery=-41 --drift battery=-20 --garble battery --twin battery"
  output = checked_output("--locate --log --seed 1484 --rounds 24 {faults}")
  expect output.contains("echo ERRATIC")
  expect output.contains("FAULT: two parts answer together at the address of the battery.")
}
