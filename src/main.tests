// These tests run the real main on a simulated machine.
import server/scenarios { CommandResult, run_command }

fn with_tool(scene: fn()) { scenarios.run(main, autostart: false, scene) }

test "the log gives each kind of bad reply its evidence" with scenarios {
  faults = "--drift battery=-20 --rate motor=+20 --twin pedals --dead display --garble light"
  log = """
    #1   battery  echo good, rise 2.0 us | WRONG RATE, 19,881 -> 16,786 bit/s, serial 17, 36,400 mV
    #2   motor    echo good, rise 2.0 us | WRONG RATE, 24,064 -> 23,891 bit/s, serial 34, 0 rpm
    #3   pedals   echo good, rise 2.0 us | OUT OF STEP, a pulse of 0.08 bits at bit 1
    #4   display  echo good, rise 2.0 us | NO REPLY
    #5   light    echo good, rise 2.0 us | GARBLED, bad checksum or framing
    """
  with_tool(() => {
    expect run_command("--log --rounds 1 {faults}").stdout.starts_with(log)
  })
}

test "the log gives each kind of bad echo its evidence" with scenarios {
  (fault, words) = each(
    ("--rise 70", "echo SLOW, rise 69.8 us, 18 edges sent, 7 heard"),
    ("--short ground", "echo STUCK LOW, 18 edges sent, 0 heard"),
    ("--short supply", "echo STUCK HIGH, 18 edges sent, 0 heard"),
    ("--chafe ground --seed 3", "echo ERRATIC, worst rise 50.0 us, 20 edges sent, 10 heard"),
  )
  with_tool(() => { expect run_command("--log {fault}").stdout.contains(words) })
}

test "a wrong command line is refused" with scenarios {
  (arguments, message) = each(
    ("--rate motor=101", "--rate: must be from -50 to 100"),
    ("--drift motor=-21", "--drift: must be from -20 to 20"),
    ("--rise 0", "--rise: must be from 1 to 1000"),
    ("--rounds 0", "--rounds: must be at least 1"),
    ("--dead bell", "--dead has to be one of battery, motor, pedals, display, light"),
    ("--short ground --chafe supply", "--short and --chafe can't be used together"),
  )
  refusal = CommandResult { exit_code: 2, stderr: "bikebus: {message} (see --help)\n" }
  with_tool(() => { expect run_command(arguments) == refusal })
}
