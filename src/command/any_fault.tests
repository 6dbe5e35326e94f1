// On generated command lines, the report has to agree with the log.
import server/scenarios
import /src/bike/cable { Rail }
import /src/bike/node { DriftPercent, RatePercent }
import /src/fixtures { Micros, QuickRounds }
import /src/main { checked_output, logged_polls, result_of }
import /src/parts { Part }
import /src/reader

// A fault with no stretch is left to the default one.
type CableFault =
  | short(Rail, stretch: Part?)
  | chafe(Rail, stretch: Part?)
  | rise(Micros, stretch: Part?)
  | cut(Part)

type NodeFault = dead | flaky | garble | twin | rate(RatePercent) | drift(DriftPercent)
type NodeFaults = List<(Part, NodeFault)> where it.size <= 6
type Unpluggable = motor | pedals | display | light

data CommandLine {
  seed: u32,
  rounds: QuickRounds,
  cable_fault: CableFault?,
  unplugged: Unpluggable?,
  node_faults: NodeFaults,
}

fn CommandLine.arguments(self) -> Text {
  var arguments = "--log --seed {@seed} --rounds {@rounds}"
  if @cable_fault is some(fault) { arguments.add(" {cable_option(fault)}") }
  if @unplugged is some(part) { arguments.add(" --unplug {part.name}") }
  for (part, fault) in @node_faults { arguments.add(" {node_option(part, fault)}") }
  arguments
}

fn place(stretch: Part?) -> Text {
  if stretch is some(part) { "@{part.name}" } else { "" }
}

fn cable_option(fault: CableFault) -> Text {
  match fault {
    :short(rail, stretch) => "--short {rail.name}{place(stretch)}"
    :chafe(rail, stretch) => "--chafe {rail.name}{place(stretch)}"
    :rise(micros, stretch) => "--rise {micros}{place(stretch)}"
    :cut(part) => "--cut {part.name}"
  }
}

fn node_option(part: Part, fault: NodeFault) -> Text {
  match fault {
    :dead => "--dead {part.name}"
    :flaky => "--flaky {part.name}"
    :garble => "--garble {part.name}"
    :twin => "--twin {part.name}"
    :rate(percent) => "--rate {part.name}={percent}"
    :drift(percent) => "--drift {part.name}={percent}"
  }
}

test "whatever is wrong, the report and the exit code agree with the log" (command: CommandLine)
    with scenarios {
  _ = checked_output(command.arguments())
}

test "whatever is wrong and wherever, the report of --locate agrees with its log" (
  command: CommandLine,
  cable_fault: CableFault,
) with scenarios {
  faulty = CommandLine { ..command, cable_fault }
  output = checked_output("--locate {faulty.arguments()}")
  expect output.contains("LOCATED")
    == logged_polls(output).any(line => not line.contains("echo good"))
}

test "whatever is wrong, --quick keeps the exit code, and its report agrees with its log" (
  command: CommandLine,
  locates: Bool,
) with scenarios {
  var arguments = command.arguments()
  if locates { arguments.add(" --locate") }
  quick = result_of("--quick {arguments}")
  expect quick.exit_code == result_of(arguments).exit_code
  expect quick.stdout.contains("FAULT") or not quick.stdout.contains("stopped after")
  reader.expect_report_fits_log(quick.stdout, quick.exit_code, command.rounds)
}
