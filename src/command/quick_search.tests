// --quick together with --locate.
import server/scenarios
import /src/bike/cable { Rail }
import /src/main { expect_report, result_of }

test "each run of a quick search stops by its own polls" with scenarios {
  arguments = "--quick --locate --short ground@display"
  expected = """
    run 1    0 of 15 echoes good, from #1, as far as the light, stopped after 3 of 8 rounds
    run 2    0 of 12 echoes good, from #16, as far as the display, stopped after 3 of 8 rounds
    run 3    24 of 24 echoes good, from #28, as far as the pedals
    battery  8 of 8 replies good, 19,805 to 20,382 bit/s
    motor    8 of 8 replies good, 19,656 to 20,180 bit/s
    pedals   8 of 8 replies good, 19,626 to 20,188 bit/s
    display  unplugged
    light    unplugged

    LOCATED: the nearest wire fault is between the pedals and the display.
      Check that stretch, its plugs and the display, then test again.
      Echo failed with it, in 12 polls: #16, #17, ..., #27
      Echo good without it, in 24 polls: #28, #29, ..., #51

    FAULT: the wire is shorted to ground.
      Look for a pinched cable.
      Evidence, from 27 polls: #1, #2, ..., #27
        #1   battery  echo STUCK LOW, 18 edges sent, 0 heard | NO REPLY
        #2   motor    echo STUCK LOW, 20 edges sent, 0 heard | NO REPLY
        #3   pedals   echo STUCK LOW, 18 edges sent, 0 heard | NO REPLY
    """
  expect_report(arguments, expected, exit_code: 1)
}

test "a quick search's clean run goes on for wrong bits, whatever else it has found"
    with scenarios {
  arguments = "--quick --locate --rise 40@light --garble pedals --flaky motor --rounds 20"
  expected = """
    run 1    0 of 15 echoes good, from #1, as far as the light, stopped after 3 of 20 rounds
    run 2    80 of 80 echoes good, from #16, as far as the display
    battery  20 of 20 replies good, 19,671 to 20,242 bit/s
    motor    11 of 20 replies good, 19,553 to 20,375 bit/s
    pedals   0 of 20 replies good
    display  20 of 20 replies good, 19,522 to 20,342 bit/s
    light    unplugged

    LOCATED: the nearest wire fault is between the display and the light.
      Check that stretch, its plugs and the light, then test again.
      Echo failed with it, in 15 polls: #1, #2, ..., #15
      Echo good without it, in 80 polls: #16, #17, ..., #95

    FAULT: the wire rises too slowly. The limit is 10 us.
      Look for water or corrosion in the plugs, or a weak pull-up.
      Evidence, from 15 polls: #1, #2, ..., #15
        #1   battery  echo SLOW, rise 39.9 us, 18 edges sent, 18 heard | NO REPLY
        #2   motor    echo SLOW, rise 40.0 us, 20 edges sent, 20 heard | NO REPLY
        #3   pedals   echo SLOW, rise 40.0 us, 18 edges sent, 18 heard | NO REPLY

    FAULT: no reply from the motor, though the tester's echo is good.
      Check its plug and its power, then replace it.
      Evidence, from 9 polls: #17, #21, #33, #41, #45, #65, #69, #73, #77
        #17  motor    echo good, rise 2.0 us | NO REPLY
        #21  motor    echo good, rise 2.0 us | NO REPLY
        #33  motor    echo good, rise 2.0 us | NO REPLY

    FAULT: replies from the pedals keep time, but have wrong bits.
      Reload its firmware, or replace it.
      Evidence, from 20 polls: #18, #22, ..., #94
        #18  pedals   echo good, rise 2.0 us | GARBLED, bad checksum or framing
        #22  pedals   echo good, rise 2.0 us | GARBLED, bad checksum or framing
        #26  pedals   echo good, rise 2.0 us | GARBLED, bad checksum or framing
    """
  expect_report(arguments, expected, exit_code: 1)
}

test "a quick search's clean run waits on what would be a cut by hand, and stops at 20"
    with scenarios {
  arguments =
    "--quick --locate --short ground@light --dead battery --dead pedals --dead display --rounds 30"
  expected = """
    run 1    0 of 15 echoes good, from #1, as far as the light, stopped after 3 of 30 rounds
    run 2    80 of 80 echoes good, from #16, as far as the display, stopped after 20 of 30 rounds
    battery  0 of 20 replies good
    motor    20 of 20 replies good, 19,545 to 20,219 bit/s
    pedals   0 of 20 replies good
    display  0 of 20 replies good
    light    unplugged

    LOCATED: the nearest wire fault is between the display and the light.
      Check that stretch, its plugs and the light, then test again.
      Echo failed with it, in 15 polls: #1, #2, ..., #15
      Echo good without it, in 80 polls: #16, #17, ..., #95

    FAULT: the wire is shorted to ground.
      Look for a pinched cable.
      Evidence, from 15 polls: #1, #2, ..., #15
        #1   battery  echo STUCK LOW, 18 edges sent, 0 heard | NO REPLY
        #2   motor    echo STUCK LOW, 20 edges sent, 0 heard | NO REPLY
        #3   pedals   echo STUCK LOW, 18 edges sent, 0 heard | NO REPLY

    FAULT: no reply from the battery, though the tester's echo is good.
      Check its plug and its power, then replace it.
      Evidence, from 20 polls: #16, #20, ..., #92
        #16  battery  echo good, rise 2.0 us | NO REPLY
        #20  battery  echo good, rise 2.0 us | NO REPLY
        #24  battery  echo good, rise 2.0 us | NO REPLY

    FAULT: no reply from the pedals, though the tester's echo is good.
      Check its plug and its power, then replace it.
      Evidence, from 20 polls: #18, #22, ..., #94
        #18  pedals   echo good, rise 2.0 us | NO REPLY
        #22  pedals   echo good, rise 2.0 us | NO REPLY
        #26  pedals   echo good, rise 2.0 us | NO REPLY

    FAULT: no reply from the display, though the tester's echo is good.
      Check its plug and its power, then replace it.
      Evidence, from 20 polls: #19, #23, ..., #95
        #19  display  echo good, rise 2.0 us | NO REPLY
        #23  display  echo good, rise 2.0 us | NO REPLY
        #27  display  echo good, rise 2.0 us | NO REPLY
    """
  expect_report(arguments, expected, exit_code: 1)
}

test "a dead part doesn't make a quick search miss a chafe" (seed: u32, rail: Rail) with scenarios {
  quick = result_of("--quick --locate --seed {seed} --chafe {rail.name} --dead battery")
  expect quick.stdout.contains("between the tester and the battery")
  expect not quick.stdout.contains("no reply from the battery")
}

test "one run that stopped early changes the advice on every suspicion" with scenarios {
  output = result_of("--quick --locate --rise 40@light --flaky motor --seed 2 --rounds 4").stdout
  expect output.contains("as far as the light, stopped after 3 of 4 rounds\n")
  expect output.contains("as far as the display\n")
  expect output.contains("Test again without --quick.")
}
