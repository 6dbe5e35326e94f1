// bikebus: tests the single-wire bus of a simulated electric bicycle.
import cli
import ./bike/bike { Bike }
import ./diagnosis
import ./evidence
import ./options { Options }
import ./report
import ./tester
import ./wire { Wire }

fn main() -> u8 {
  chosen = cli.read<Options>("bikebus") catch e { return cli.report(e) }
  polls = with Wire = Bike(chosen.setup()) { tester.survey(chosen.rounds) }
  if chosen.log {
    for index, poll in polls { Console.print(evidence.poll_line(index, poll)) }
    Console.print("")
  }

  findings = diagnosis.diagnose(polls)
  for line in report.lines(polls, findings) { Console.print(line) }
  if findings.is_empty() { 0 } else { 1 }
}
