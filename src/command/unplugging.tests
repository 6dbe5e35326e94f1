// Which faults and parts the tester can reach, given their places, a cut and --unplug.
import server/scenarios
import /src/main { expect_report, result_of }
import /src/parts { Part }

test "a wire fault acts alike on any stretch, unless it's beyond a cut" with scenarios {
  fault = each("--short ground", "--short=supply", "--chafe ground", "--rise 40", "--rise=7")
  (stretch, is_felt) = each(("battery", true), ("pedals", true), ("display", false))
  expect result_of("--log {fault}@{stretch}") == result_of("--log {fault}")
  expect result_of("--log --cut pedals {fault}@{stretch}")
    == result_of("--log --cut pedals {if is_felt { fault } else { "" }}")
}

test "--unplug leaves just the parts before the one that it names" with scenarios {
  unplugged = each(Part.all[1..])
  summary = result_of("--rounds 1 --unplug {unplugged.name}").stdout.lines()[1..6]
  for at, line in summary { expect line.ends_with("unplugged") == (at >= Int(unplugged)) }
}

test "faults that are unplugged leave the rest healthy" with scenarios {
  arguments = "--short ground@display --twin display --unplug display --rounds 1"
  expected = """
    wire     3 of 3 echoes good
    battery  1 of 1 replies good, 19,970 to 20,084 bit/s
    motor    1 of 1 replies good, 19,910 to 20,053 bit/s
    pedals   1 of 1 replies good, 19,994 to 20,065 bit/s
    display  unplugged
    light    unplugged

    HEALTHY as far as the pedals: every echo and every reply was good.
    """
  expect_report(arguments, expected, exit_code: 0)
}

test "the last part on the cable is the last that's plugged in" with scenarios {
  arguments = "--dead battery --unplug motor"
  expected = """
    wire     8 of 8 echoes good
    battery  0 of 8 replies good
    motor    unplugged
    pedals   unplugged
    display  unplugged
    light    unplugged

    FAULT: no reply from the battery, though the tester's echo is good.
      It's last on the cable, so check that stretch as well as the battery.
      Evidence, from 8 polls: #1, #2, #3, #4, #5, #6, #7, #8
        #1   battery  echo good, rise 2.0 us | NO REPLY
        #2   battery  echo good, rise 2.0 us | NO REPLY
        #3   battery  echo good, rise 2.0 us | NO REPLY
    """
  expect_report(arguments, expected, exit_code: 1)
}
