// These tests run the real main on a simulated machine.
import server/scenarios { CommandResult, run_command }
import ./reader
import ./bike/cable { Rail }

pub fn result_of(arguments: Str) -> CommandResult {
  var ended: CommandResult? = none
  scenarios.run(main, autostart: false, () => { ended = run_command(arguments) })
  ended else panic("the scene has run")
}

// `expected` is all that's printed, but for the last newline.
pub fn expect_report(arguments: Str, expected: Str, exit_code: Int) {
  expect result_of(arguments) == CommandResult { exit_code, stdout: "{expected}\n" }
}

pub fn expect_refusal(arguments: Str, message: Str) {
  stderr = "bikebus: {message} (see --help)\n"
  expect result_of(arguments) == CommandResult { exit_code: 2, stderr }
}

// `expected` has the line that opens each of the report's paragraphs, after the summary.
pub fn expect_headlines(arguments: Str, expected: Str, exit_code: Int) {
  ended = result_of(arguments)
  paragraphs = ended.stdout.split_text("\n\n").list()
  expect paragraphs[1..].map(paragraph => paragraph.cut('\n').0).join("\n") == expected
  expect ended.exit_code == exit_code
}

// What a command with --log prints, once its report and exit code are checked against that log.
pub fn checked_output(arguments: Str) -> Text {
  ended = result_of(arguments)
  reader.expect_report_fits_log(ended.stdout, ended.exit_code)
  ended.stdout
}

// The lines of the log, without their numbers.
pub fn logged_polls(output: Str) -> List<Text> {
  lines = output.cut_text("\n\n").0.lines()
  lines.map(line => "{line[line.find_or_end(' ')..].trim()}")
}

test "--quick stops for a dead display after three rounds" with scenarios {
  arguments = "--quick --dead display"
  expected = """
    wire     15 of 15 echoes good, stopped after 3 of 8 rounds
    battery  3 of 3 replies good, 19,447 to 20,084 bit/s
    motor    3 of 3 replies good, 19,784 to 20,127 bit/s
    pedals   3 of 3 replies good, 19,642 to 20,064 bit/s
    display  0 of 3 replies good
    light    3 of 3 replies good, 19,639 to 20,304 bit/s

    FAULT: no reply from the display, though the tester's echo is good.
      Check its plug and its power, then replace it.
      Evidence, from 3 polls: #4, #9, #14
        #4   display  echo good, rise 2.0 us | NO REPLY
        #9   display  echo good, rise 2.0 us | NO REPLY
        #14  display  echo good, rise 2.0 us | NO REPLY
    """
  expect_report(arguments, expected, exit_code: 1)
}

test "--quick gives a sound bicycle all its rounds" with scenarios {
  arguments = "--quick"
  expected = """
    wire     40 of 40 echoes good
    battery  8 of 8 replies good, 19,447 to 20,205 bit/s
    motor    8 of 8 replies good, 19,657 to 20,383 bit/s
    pedals   8 of 8 replies good, 19,643 to 20,328 bit/s
    display  8 of 8 replies good, 19,560 to 20,348 bit/s
    light    8 of 8 replies good, 19,638 to 20,305 bit/s

    HEALTHY: every echo and every reply was good.
    """
  expect_report(arguments, expected, exit_code: 0)
}

test "--quick waits for a flaky part's third silence, however many rounds it may make"
    with scenarios {
  arguments = "--quick --flaky motor --seed 2 --rounds 200000"
  expected = """
    wire     25 of 25 echoes good, stopped after 5 of 200000 rounds
    battery  5 of 5 replies good, 19,578 to 20,342 bit/s
    motor    2 of 5 replies good, 19,626 to 19,969 bit/s
    pedals   5 of 5 replies good, 19,819 to 20,398 bit/s
    display  5 of 5 replies good, 19,695 to 20,229 bit/s
    light    5 of 5 replies good, 19,716 to 20,259 bit/s

    FAULT: no reply from the motor, though the tester's echo is good.
      Check its plug and its power, then replace it.
      Evidence, from 3 polls: #7, #12, #22
        #7   motor    echo good, rise 2.0 us | NO REPLY
        #12  motor    echo good, rise 2.0 us | NO REPLY
        #22  motor    echo good, rise 2.0 us | NO REPLY
    """
  expect_report(arguments, expected, exit_code: 1)
}

test "--quick makes all of a few rounds for a cut, and keeps to --unplug" with scenarios {
  arguments = "--quick --cut motor --unplug light"
  expected = """
    wire     32 of 32 echoes good
    battery  8 of 8 replies good, 19,693 to 20,131 bit/s
    motor    0 of 8 replies good
    pedals   0 of 8 replies good
    display  0 of 8 replies good
    light    unplugged

    FAULT: nothing answers from the motor on, so the cable is probably cut.
      Check the cable and plugs just before that part.
      Evidence, from 24 polls: #2, #3, #4, #6, #7, #8, #10, #11, #12, #14, #15, #16, #18, #19, #20, #22, #23, #24, #26, #27, #28, #30, #31, #32
        #2   motor    echo good, rise 2.0 us | NO REPLY
        #3   pedals   echo good, rise 2.0 us | NO REPLY
        #4   display  echo good, rise 2.0 us | NO REPLY
    """
  expect_report(arguments, expected, exit_code: 1)
}

test "a suspicion from a run that stopped early is to be tested without --quick" with scenarios {
  arguments = "--quick --dead display --flaky motor"
  expected = """
    wire     15 of 15 echoes good, stopped after 3 of 8 rounds
    battery  3 of 3 replies good, 19,447 to 20,084 bit/s
    motor    1 of 3 replies good, 19,812 to 19,947 bit/s
    pedals   3 of 3 replies good, 19,642 to 20,065 bit/s
    display  0 of 3 replies good
    light    3 of 3 replies good, 19,638 to 20,304 bit/s

    SUSPECTED: no reply from the motor, though the tester's echo is good.
      That's too few polls to be sure. Test again without --quick.
      Evidence, from 2 polls: #2, #7
        #2   motor    echo good, rise 2.0 us | NO REPLY
        #7   motor    echo good, rise 2.0 us | NO REPLY

    FAULT: no reply from the display, though the tester's echo is good.
      Check its plug and its power, then replace it.
      Evidence, from 3 polls: #4, #9, #14
        #4   display  echo good, rise 2.0 us | NO REPLY
        #9   display  echo good, rise 2.0 us | NO REPLY
        #14  display  echo good, rise 2.0 us | NO REPLY
    """
  expect_report(arguments, expected, exit_code: 1)
}

test "a quick run that made all its rounds hasn't stopped early" with scenarios {
  arguments = "--quick --dead display --flaky motor --rounds 3"
  expected = """
    wire     15 of 15 echoes good
    battery  3 of 3 replies good, 19,447 to 20,084 bit/s
    motor    1 of 3 replies good, 19,812 to 19,947 bit/s
    pedals   3 of 3 replies good, 19,642 to 20,065 bit/s
    display  0 of 3 replies good
    light    3 of 3 replies good, 19,638 to 20,304 bit/s

    SUSPECTED: no reply from the motor, though the tester's echo is good.
      That's too few polls to be sure. Test again with more --rounds.
      Evidence, from 2 polls: #2, #7
        #2   motor    echo good, rise 2.0 us | NO REPLY
        #7   motor    echo good, rise 2.0 us | NO REPLY

    FAULT: no reply from the display, though the tester's echo is good.
      Check its plug and its power, then replace it.
      Evidence, from 3 polls: #4, #9, #14
        #4   display  echo good, rise 2.0 us | NO REPLY
        #9   display  echo good, rise 2.0 us | NO REPLY
        #14  display  echo good, rise 2.0 us | NO REPLY
    """
  expect_report(arguments, expected, exit_code: 1)
}

test "each run of a quick search stops by its own polls" with scenarios {
  arguments = "--quick --locate --short ground@display"
  expected = """
    run 1    0 of 15 echoes good, from #1, as far as the light, stopped after 3 of 8 rounds
    run 2    0 of 12 echoes good, from #16, as far as the display, stopped after 3 of 8 rounds
    run 3    24 of 24 echoes good, from #28, as far as the pedals
    battery  8 of 8 replies good, 19,805 to 20,382 bit/s
    motor    8 of 8 replies good, 19,656 to 20,180 bit/s
    pedals   8 of 8 replies good, 19,626 to 20,188 bit/s
    display  unplugged
    light    unplugged

    LOCATED: the nearest wire fault is between the pedals and the display.
      Check that stretch, its plugs and the display, then test again.
      Echo failed with it, in 12 polls: #16, #17, ..., #27
      Echo good without it, in 24 polls: #28, #29, ..., #51

    FAULT: the wire is shorted to ground.
      Look for a pinched cable.
      Evidence, from 27 polls: #1, #2, ..., #27
        #1   battery  echo STUCK LOW, 18 edges sent, 0 heard | NO REPLY
        #2   motor    echo STUCK LOW, 20 edges sent, 0 heard | NO REPLY
        #3   pedals   echo STUCK LOW, 18 edges sent, 0 heard | NO REPLY
    """
  expect_report(arguments, expected, exit_code: 1)
}

test "a quick search's clean run goes on for wrong bits, whatever else it has found"
    with scenarios {
  arguments = "--quick --locate --rise 40@light --garble pedals --flaky motor --rounds 20"
  expected = """
    run 1    0 of 15 echoes good, from #1, as far as the light, stopped after 3 of 20 rounds
    run 2    80 of 80 echoes good, from #16, as far as the display
    battery  20 of 20 replies good, 19,671 to 20,242 bit/s
    motor    11 of 20 replies good, 19,553 to 20,375 bit/s
    pedals   0 of 20 replies good
    display  20 of 20 replies good, 19,522 to 20,342 bit/s
    light    unplugged

    LOCATED: the nearest wire fault is between the display and the light.
      Check that stretch, its plugs and the light, then test again.
      Echo failed with it, in 15 polls: #1, #2, ..., #15
      Echo good without it, in 80 polls: #16, #17, ..., #95

    FAULT: the wire rises too slowly. The limit is 10 us.
      Look for water or corrosion in the plugs, or a weak pull-up.
      Evidence, from 15 polls: #1, #2, ..., #15
        #1   battery  echo SLOW, rise 39.9 us, 18 edges sent, 18 heard | NO REPLY
        #2   motor    echo SLOW, rise 40.0 us, 20 edges sent, 20 heard | NO REPLY
        #3   pedals   echo SLOW, rise 40.0 us, 18 edges sent, 18 heard | NO REPLY

    FAULT: no reply from the motor, though the tester's echo is good.
      Check its plug and its power, then replace it.
      Evidence, from 9 polls: #17, #21, #33, #41, #45, #65, #69, #73, #77
        #17  motor    echo good, rise 2.0 us | NO REPLY
        #21  motor    echo good, rise 2.0 us | NO REPLY
        #33  motor    echo good, rise 2.0 us | NO REPLY

    FAULT: replies from the pedals keep time, but have wrong bits.
      Reload its firmware, or replace it.
      Evidence, from 20 polls: #18, #22, ..., #94
        #18  pedals   echo good, rise 2.0 us | GARBLED, bad checksum or framing
        #22  pedals   echo good, rise 2.0 us | GARBLED, bad checksum or framing
        #26  pedals   echo good, rise 2.0 us | GARBLED, bad checksum or framing
    """
  expect_report(arguments, expected, exit_code: 1)
}

test "a quick search's clean run waits on what would be a cut by hand, and stops at 20"
    with scenarios {
  arguments =
    "--quick --locate --short ground@light --dead battery --dead pedals --dead display --rounds 30"
  expected = """
    run 1    0 of 15 echoes good, from #1, as far as the light, stopped after 3 of 30 rounds
    run 2    80 of 80 echoes good, from #16, as far as the display, stopped after 20 of 30 rounds
    battery  0 of 20 replies good
    motor    20 of 20 replies good, 19,545 to 20,219 bit/s
    pedals   0 of 20 replies good
    display  0 of 20 replies good
    light    unplugged

    LOCATED: the nearest wire fault is between the display and the light.
      Check that stretch, its plugs and the light, then test again.
      Echo failed with it, in 15 polls: #1, #2, ..., #15
      Echo good without it, in 80 polls: #16, #17, ..., #95

    FAULT: the wire is shorted to ground.
      Look for a pinched cable.
      Evidence, from 15 polls: #1, #2, ..., #15
        #1   battery  echo STUCK LOW, 18 edges sent, 0 heard | NO REPLY
        #2   motor    echo STUCK LOW, 20 edges sent, 0 heard | NO REPLY
        #3   pedals   echo STUCK LOW, 18 edges sent, 0 heard | NO REPLY

    FAULT: no reply from the battery, though the tester's echo is good.
      Check its plug and its power, then replace it.
      Evidence, from 20 polls: #16, #20, ..., #92
        #16  battery  echo good, rise 2.0 us | NO REPLY
        #20  battery  echo good, rise 2.0 us | NO REPLY
        #24  battery  echo good, rise 2.0 us | NO REPLY

    FAULT: no reply from the pedals, though the tester's echo is good.
      Check its plug and its power, then replace it.
      Evidence, from 20 polls: #18, #22, ..., #94
        #18  pedals   echo good, rise 2.0 us | NO REPLY
        #22  pedals   echo good, rise 2.0 us | NO REPLY
        #26  pedals   echo good, rise 2.0 us | NO REPLY

    FAULT: no reply from the display, though the tester's echo is good.
      Check its plug and its power, then replace it.
      Evidence, from 20 polls: #19, #23, ..., #95
        #19  display  echo good, rise 2.0 us | NO REPLY
        #23  display  echo good, rise 2.0 us | NO REPLY
        #27  display  echo good, rise 2.0 us | NO REPLY
    """
  expect_report(arguments, expected, exit_code: 1)
}

test "a dead part doesn't make a quick search miss a chafe" (seed: u32, rail: Rail) with scenarios {
  quick = result_of("--quick --locate --seed {seed} --chafe {rail.name} --dead battery")
  expect quick.stdout.contains("between the tester and the battery")
  expect not quick.stdout.contains("no reply from the battery")
}

test "one run that stopped early changes the advice on every suspicion" with scenarios {
  output = result_of("--quick --locate --rise 40@light --flaky motor --seed 2 --rounds 4").stdout
  expect output.contains("as far as the light, stopped after 3 of 4 rounds\n")
  expect output.contains("as far as the display\n")
  expect output.contains("Test again without --quick.")
}

test "--quick doesn't take a flaky part and a dead one for a cut" with scenarios {
  arguments = "--quick --flaky display --dead light --rounds 1000 --seed 4"
  expected = """
    wire     20 of 20 echoes good, stopped after 4 of 1000 rounds
    battery  4 of 4 replies good, 19,482 to 19,949 bit/s
    motor    4 of 4 replies good, 19,637 to 19,945 bit/s
    pedals   4 of 4 replies good, 19,870 to 20,219 bit/s
    display  1 of 4 replies good, 19,712 to 20,024 bit/s
    light    0 of 4 replies good

    FAULT: no reply from the display, though the tester's echo is good.
      Check its plug and its power, then replace it.
      Evidence, from 3 polls: #4, #9, #14
        #4   display  echo good, rise 2.0 us | NO REPLY
        #9   display  echo good, rise 2.0 us | NO REPLY
        #14  display  echo good, rise 2.0 us | NO REPLY

    FAULT: no reply from the light, though the tester's echo is good.
      It's last on the cable, so check that stretch as well as the light.
      Evidence, from 4 polls: #5, #10, #15, #20
        #5   light    echo good, rise 2.0 us | NO REPLY
        #10  light    echo good, rise 2.0 us | NO REPLY
        #15  light    echo good, rise 2.0 us | NO REPLY
    """
  expect_report(arguments, expected, exit_code: 1)
}

test "--quick doesn't take a flaky part to lie beyond a cut" with scenarios {
  arguments = "--quick --flaky pedals --cut display --rounds 1000 --seed 10"
  expected = """
    wire     100 of 100 echoes good, stopped after 20 of 1000 rounds
    battery  20 of 20 replies good, 19,550 to 20,340 bit/s
    motor    20 of 20 replies good, 19,478 to 20,417 bit/s
    pedals   7 of 20 replies good, 19,618 to 20,116 bit/s
    display  0 of 20 replies good
    light    0 of 20 replies good

    FAULT: nothing answers from the display on, so the cable is probably cut.
      Check the cable and plugs just before that part.
      Evidence, from 40 polls: #4, #5, #9, #10, #14, #15, #19, #20, #24, #25, #29, #30, #34, #35, #39, #40, #44, #45, #49, #50, #54, #55, #59, #60, #64, #65, #69, #70, #74, #75, #79, #80, #84, #85, #89, #90, #94, #95, #99, #100
        #4   display  echo good, rise 2.0 us | NO REPLY
        #5   light    echo good, rise 2.0 us | NO REPLY
        #9   display  echo good, rise 2.0 us | NO REPLY

    FAULT: no reply from the pedals, though the tester's echo is good.
      Check its plug and its power, then replace it.
      Evidence, from 13 polls: #3, #8, #13, #33, #43, #48, #58, #63, #73, #83, #88, #93, #98
        #3   pedals   echo good, rise 2.0 us | NO REPLY
        #8   pedals   echo good, rise 2.0 us | NO REPLY
        #13  pedals   echo good, rise 2.0 us | NO REPLY
    """
  expect_report(arguments, expected, exit_code: 1)
}
