// What the command line takes, and how it refuses the rest.
import server/scenarios
import /src/bike/cable { Rail }
import /src/main { expect_refusal, result_of }
import /src/parts { Part }

test "a wrong command line is refused" with scenarios {
  (arguments, message) = each(
    ("--rate motor=101", "--rate: must be from -50 to 100"),
    ("--drift motor=-21", "--drift: must be from -20 to 20"),
    ("--rise 0", "--rise: must be from 1 to 1000"),
    ("--rounds 0", "--rounds: must be at least 1"),
    ("--rounds -99999999999999999999", "--rounds is out of range"),
    ("--rounds=", "--rounds has to be an integer"),
    ("--seed 99999999999999999999", "--seed is out of range"),
    ("--dead bell", "--dead has to be one of battery, motor, pedals, display, light"),
    ("--short ground --chafe supply", "--short and --chafe can't be used together"),
    ("--short ground@motor --chafe supply@light", "--short and --chafe can't be used together"),
    ("--short frame", "--short has to be one of ground, supply"),
    ("--chafe frame@motor", "--chafe has to be one of ground, supply"),
    ("--unplug battery", "--unplug: the battery can't be unplugged"),
    ("--unplug=battery", "--unplug: the battery can't be unplugged"),
    ("--unplug bell", "--unplug has to be one of motor, pedals, display, light"),
    ("--rise slow", "--rise has to be an integer"),
    ("--rise 1001@motor", "--rise: must be from 1 to 1000"),
    ("--rounds 3@motor", "--rounds has to be an integer"),
  )
  expect_refusal(arguments, message)
}

test "an unknown place is refused" with scenarios {
  (option, value) = each(("--short", "ground"), ("--chafe", "supply"), ("--rise", "40"))
  place = each("bell", "", "motor@light")
  message = "{option}: the place has to be one of battery, motor, pedals, display, light"
  expect_refusal("{option} {value}@{place}", message)
}

test "more than 200,000 rounds are refused" with scenarios {
  // Each of these would stop after a few rounds, if it ran.
  arguments = each(
    "--quick --dead display --rounds 200001",
    "--quick --flaky motor --seed 2 --rounds 1000000000",
    "--quick --dead display --rounds 99999999999999999999",
    "--quick --dead display --rounds=+99999999999999999999",
  )
  expect_refusal(arguments, "--rounds: must be at most 200000")
}

test "an option takes just the choices that --help and its refusal offer" with scenarios {
  lines = result_of("--help").stdout.lines().filter(line => line.contains("(one of "))
  expect lines.size == 8
  for line in lines {
    option = line.trim().cut(' ').0
    offered = line.cut_text("(one of ").1?.cut(')').0 else panic("{line} offers nothing")
    expect result_of("{option} wheel").stderr
      == "bikebus: {option} has to be one of {offered} (see --help)\n"

    for choice in Part.all.map(part => "{part.name}") + Rail.all.map(rail => "{rail.name}") {
      is_taken = result_of("--rounds 1 {option} {choice}").exit_code != 2
      expect (option, choice, is_taken) == (option, choice, offered.split_text(", ").has(choice))
    }
  }
}

test "the last use of an option gives both its value and its place" with scenarios {
  expect result_of("--cut motor --rise 20@light --rise 40") == result_of("--cut motor --rise 40")
  expect result_of("--cut motor --rise 40 --rise 20@light") == result_of("--cut motor")
  expect result_of("--cut motor --cut light") == result_of("--cut light")
}
