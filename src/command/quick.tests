// When --quick stops a single run, and what its report then says.
import server/scenarios
import /src/main { expect_report }

test "--quick gives a sound bicycle all its rounds" with scenarios {
  arguments = "--quick"
  expected = """
    wire     40 of 40 echoes good
    battery  8 of 8 replies good, 19,447 to 20,205 bit/s
    motor    8 of 8 replies good, 19,657 to 20,383 bit/s
    pedals   8 of 8 replies good, 19,643 to 20,328 bit/s
    display  8 of 8 replies good, 19,560 to 20,348 bit/s
    light    8 of 8 replies good, 19,638 to 20,305 bit/s

    HEALTHY: every echo and every reply was good.
    """
  expect_report(arguments, expected, exit_code: 0)
}

test "--quick stops for a dead display after three rounds" with scenarios {
  arguments = "--quick --dead display"
  expected = """
    wire     15 of 15 echoes good, stopped after 3 of 8 rounds
    battery  3 of 3 replies good, 19,447 to 20,084 bit/s
    motor    3 of 3 replies good, 19,784 to 20,127 bit/s
    pedals   3 of 3 replies good, 19,642 to 20,064 bit/s
    display  0 of 3 replies good
    light    3 of 3 replies good, 19,639 to 20,304 bit/s

    FAULT: no reply from the display, though the tester's echo is good.
      Check its plug and its power, then replace it.
      Evidence, from 3 polls: #4, #9, #14
        #4   display  echo good, rise 2.0 us | NO REPLY
        #9   display  echo good, rise 2.0 us | NO REPLY
        #14  display  echo good, rise 2.0 us | NO REPLY
    """
  expect_report(arguments, expected, exit_code: 1)
}

test "--quick stops for a short after three rounds, even of one poll each" with scenarios {
  arguments = "--quick --short supply --unplug motor"
  expected = """
    wire     0 of 3 echoes good, stopped after 3 of 8 rounds
    battery  0 of 3 replies good
    motor    unplugged
    pedals   unplugged
    display  unplugged
    light    unplugged

    FAULT: the wire is shorted to the supply.
      Look for a bent pin in a plug, then unplug the parts one by one.
      Evidence, from 3 polls: #1, #2, #3
        #1   battery  echo STUCK HIGH, 18 edges sent, 0 heard | NO REPLY
        #2   battery  echo STUCK HIGH, 18 edges sent, 0 heard | NO REPLY
        #3   battery  echo STUCK HIGH, 18 edges sent, 0 heard | NO REPLY
    """
  expect_report(arguments, expected, exit_code: 1)
}

test "--quick waits for a flaky part's third silence, however many rounds it may make"
    with scenarios {
  arguments = "--quick --flaky motor --seed 2 --rounds 200000"
  expected = """
    wire     25 of 25 echoes good, stopped after 5 of 200000 rounds
    battery  5 of 5 replies good, 19,578 to 20,342 bit/s
    motor    2 of 5 replies good, 19,626 to 19,969 bit/s
    pedals   5 of 5 replies good, 19,819 to 20,398 bit/s
    display  5 of 5 replies good, 19,695 to 20,229 bit/s
    light    5 of 5 replies good, 19,716 to 20,259 bit/s

    FAULT: no reply from the motor, though the tester's echo is good.
      Check its plug and its power, then replace it.
      Evidence, from 3 polls: #7, #12, #22
        #7   motor    echo good, rise 2.0 us | NO REPLY
        #12  motor    echo good, rise 2.0 us | NO REPLY
        #22  motor    echo good, rise 2.0 us | NO REPLY
    """
  expect_report(arguments, expected, exit_code: 1)
}

test "--quick makes all of a few rounds for a cut, and keeps to --unplug" with scenarios {
  arguments = "--quick --cut motor --unplug light"
  expected = """
    wire     32 of 32 echoes good
    battery  8 of 8 replies good, 19,693 to 20,131 bit/s
    motor    0 of 8 replies good
    pedals   0 of 8 replies good
    display  0 of 8 replies good
    light    unplugged

    FAULT: nothing answers from the motor on, so the cable is probably cut.
      Check the cable and plugs just before that part.
      Evidence, from 24 polls: #2, #3, #4, #6, #7, #8, #10, #11, #12, #14, #15, #16, #18, #19, #20, #22, #23, #24, #26, #27, #28, #30, #31, #32
        #2   motor    echo good, rise 2.0 us | NO REPLY
        #3   pedals   echo good, rise 2.0 us | NO REPLY
        #4   display  echo good, rise 2.0 us | NO REPLY
    """
  expect_report(arguments, expected, exit_code: 1)
}

test "--quick doesn't take a flaky part and a dead one for a cut" with scenarios {
  arguments = "--quick --flaky display --dead light --rounds 1000 --seed 4"
  expected = """
    wire     20 of 20 echoes good, stopped after 4 of 1000 rounds
    battery  4 of 4 replies good, 19,482 to 19,949 bit/s
    motor    4 of 4 replies good, 19,637 to 19,945 bit/s
    pedals   4 of 4 replies good, 19,870 to 20,219 bit/s
    display  1 of 4 replies good, 19,712 to 20,024 bit/s
    light    0 of 4 replies good

    FAULT: no reply from the display, though the tester's echo is good.
      Check its plug and its power, then replace it.
      Evidence, from 3 polls: #4, #9, #14
        #4   display  echo good, rise 2.0 us | NO REPLY
        #9   display  echo good, rise 2.0 us | NO REPLY
        #14  display  echo good, rise 2.0 us | NO REPLY

    FAULT: no reply from the light, though the tester's echo is good.
      It's last on the cable, so check that stretch as well as the light.
      Evidence, from 4 polls: #5, #10, #15, #20
        #5   light    echo good, rise 2.0 us | NO REPLY
        #10  light    echo good, rise 2.0 us | NO REPLY
        #15  light    echo good, rise 2.0 us | NO REPLY
    """
  expect_report(arguments, expected, exit_code: 1)
}

test "--quick doesn't take a flaky part to lie beyond a cut" with scenarios {
  arguments = "--quick --flaky pedals --cut display --rounds 1000 --seed 10"
  expected = """
    wire     100 of 100 echoes good, stopped after 20 of 1000 rounds
    battery  20 of 20 replies good, 19,550 to 20,340 bit/s
    motor    20 of 20 replies good, 19,478 to 20,417 bit/s
    pedals   7 of 20 replies good, 19,618 to 20,116 bit/s
    display  0 of 20 replies good
    light    0 of 20 replies good

    FAULT: nothing answers from the display on, so the cable is probably cut.
      Check the cable and plugs just before that part.
      Evidence, from 40 polls: #4, #5, #9, #10, #14, #15, #19, #20, #24, #25, #29, #30, #34, #35, #39, #40, #44, #45, #49, #50, #54, #55, #59, #60, #64, #65, #69, #70, #74, #75, #79, #80, #84, #85, #89, #90, #94, #95, #99, #100
        #4   display  echo good, rise 2.0 us | NO REPLY
        #5   light    echo good, rise 2.0 us | NO REPLY
        #9   display  echo good, rise 2.0 us | NO REPLY

    FAULT: no reply from the pedals, though the tester's echo is good.
      Check its plug and its power, then replace it.
      Evidence, from 13 polls: #3, #8, #13, #33, #43, #48, #58, #63, #73, #83, #88, #93, #98
        #3   pedals   echo good, rise 2.0 us | NO REPLY
        #8   pedals   echo good, rise 2.0 us | NO REPLY
        #13  pedals   echo good, rise 2.0 us | NO REPLY
    """
  expect_report(arguments, expected, exit_code: 1)
}

test "a quick run that goes on after its watch can leave a chafe only suspected" with scenarios {
  arguments = "--quick --log --chafe ground --dead battery --unplug motor --seed 17"
  expected = """
    #1   battery  echo good, rise 2.0 us | NO REPLY
    #2   battery  echo good, rise 2.0 us | NO REPLY
    #3   battery  echo ERRATIC, 18 edges sent, 22 heard, 4 stray or missed | NO REPLY
    #4   battery  echo good, rise 2.0 us | NO REPLY
    #5   battery  echo good, rise 2.0 us | NO REPLY
    #6   battery  echo good, rise 2.0 us | NO REPLY
    #7   battery  echo good, rise 2.0 us | NO REPLY
    #8   battery  echo ERRATIC, 18 edges sent, 23 heard, 5 stray or missed | NO REPLY

    wire     6 of 8 echoes good
    battery  0 of 8 replies good
    motor    unplugged
    pedals   unplugged
    display  unplugged
    light    unplugged

    SUSPECTED: the wire has a short that comes and goes.
      That's too few polls to be sure. Test again with more --rounds.
      Evidence, from 2 polls: #3, #8
        #3   battery  echo ERRATIC, 18 edges sent, 22 heard, 4 stray or missed | NO REPLY
        #8   battery  echo ERRATIC, 18 edges sent, 23 heard, 5 stray or missed | NO REPLY

    NOT JUDGED: some replies were bad or missing, but the wire may be the cause.
      No part is blamed. Mend the wire, then test again.
      Evidence, from 6 polls: #1, #2, #4, #5, #6, #7
        #1   battery  echo good, rise 2.0 us | NO REPLY
        #2   battery  echo good, rise 2.0 us | NO REPLY
        #4   battery  echo good, rise 2.0 us | NO REPLY
    """
  expect_report(arguments, expected, exit_code: 1)
}

test "if the usual probe makes a quick run's fault, the watch follows it" with scenarios {
  arguments = "--quick --log --chafe supply --unplug pedals --seed 3"
  expected = """
    #1   battery  echo good, rise 2.0 us | 19,823 -> 20,079 bit/s, serial 17, 36,400 mV
    #2   motor    echo good, rise 2.0 us | 20,033 -> 20,050 bit/s, serial 34, 0 rpm
    #3   battery  echo ERRATIC, 18 edges sent, 16 heard, 1 stray or missed | GARBLED, bad checksum or framing
    #4   motor    echo ERRATIC, 20 edges sent, 20 heard, 2 stray or missed | 20,133 -> 20,050 bit/s, serial 34, 0 rpm
    #5   battery  echo good, rise 2.0 us | 19,815 -> 19,758 bit/s, serial 17, 36,400 mV
    #6   motor    echo ERRATIC, 22 edges sent, 24 heard, 7 stray or missed | GARBLED, bad checksum or framing

    wire     3 of 6 echoes good, stopped after 3 of 8 rounds
    battery  2 of 3 replies good, 19,758 to 20,079 bit/s
    motor    2 of 3 replies good, 20,033 to 20,133 bit/s
    pedals   unplugged
    display  unplugged
    light    unplugged

    FAULT: the wire has a short that comes and goes.
      Look for chafing where the cable bends or enters the frame.
      Evidence, from 3 polls: #3, #4, #6
        #3   battery  echo ERRATIC, 18 edges sent, 16 heard, 1 stray or missed | GARBLED, bad checksum or framing
        #4   motor    echo ERRATIC, 20 edges sent, 20 heard, 2 stray or missed | 20,133 -> 20,050 bit/s, serial 34, 0 rpm
        #6   motor    echo ERRATIC, 22 edges sent, 24 heard, 7 stray or missed | GARBLED, bad checksum or framing
    """
  expect_report(arguments, expected, exit_code: 1)
}

test "a suspicion from a run that stopped early is to be tested without --quick" with scenarios {
  arguments = "--quick --dead display --flaky motor"
  expected = """
    wire     15 of 15 echoes good, stopped after 3 of 8 rounds
    battery  3 of 3 replies good, 19,447 to 20,084 bit/s
    motor    1 of 3 replies good, 19,812 to 19,947 bit/s
    pedals   3 of 3 replies good, 19,642 to 20,065 bit/s
    display  0 of 3 replies good
    light    3 of 3 replies good, 19,638 to 20,304 bit/s

    SUSPECTED: no reply from the motor, though the tester's echo is good.
      That's too few polls to be sure. Test again without --quick.
      Evidence, from 2 polls: #2, #7
        #2   motor    echo good, rise 2.0 us | NO REPLY
        #7   motor    echo good, rise 2.0 us | NO REPLY

    FAULT: no reply from the display, though the tester's echo is good.
      Check its plug and its power, then replace it.
      Evidence, from 3 polls: #4, #9, #14
        #4   display  echo good, rise 2.0 us | NO REPLY
        #9   display  echo good, rise 2.0 us | NO REPLY
        #14  display  echo good, rise 2.0 us | NO REPLY
    """
  expect_report(arguments, expected, exit_code: 1)
}

test "a quick run that made all its rounds hasn't stopped early" with scenarios {
  arguments = "--quick --dead display --flaky motor --rounds 3"
  expected = """
    wire     15 of 15 echoes good
    battery  3 of 3 replies good, 19,447 to 20,084 bit/s
    motor    1 of 3 replies good, 19,812 to 19,947 bit/s
    pedals   3 of 3 replies good, 19,642 to 20,065 bit/s
    display  0 of 3 replies good
    light    3 of 3 replies good, 19,638 to 20,304 bit/s

    SUSPECTED: no reply from the motor, though the tester's echo is good.
      That's too few polls to be sure. Test again with more --rounds.
      Evidence, from 2 polls: #2, #7
        #2   motor    echo good, rise 2.0 us | NO REPLY
        #7   motor    echo good, rise 2.0 us | NO REPLY

    FAULT: no reply from the display, though the tester's echo is good.
      Check its plug and its power, then replace it.
      Evidence, from 3 polls: #4, #9, #14
        #4   display  echo good, rise 2.0 us | NO REPLY
        #9   display  echo good, rise 2.0 us | NO REPLY
        #14  display  echo good, rise 2.0 us | NO REPLY
    """
  expect_report(arguments, expected, exit_code: 1)
}
