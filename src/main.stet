// bikebus: tests the single-wire bus of a simulated electric bicycle.
import cli
import io
import ./bike/bike { Bike }
import ./diagnosis
import ./evidence
import ./options
import ./report
import ./tester
import ./wire { Wire }

fn main() -> u8 {
  // A run exits with 0 if every poll went well, and otherwise with 1.
  claim tester.survey.calls.size <= 1
  claim every tester.survey(_, _) returned polls {
    result == if every poll in polls { diagnosis.went_well(poll) } { 0 } else { 1 }
  }

  // It makes as many rounds as it was asked to, of the parts that are plugged in.
  claim before tester.survey(rounds, last) {
    any options.parse(_) returned asked { asked.0.rounds == rounds and asked.0.last_part() == last }
  }

  // It prints the report on those polls.
  claim after tester.survey(_, last) returned polls {
    print_lines(report.lines(polls, diagnosis.diagnose(polls, last), last)) called
  }

  claim print_lines.calls.size <= 1

  // Only --help or a wrong command line ends it without a run.
  claim tester.survey called or options.parse failed _

  arguments = Env.args()
  (chosen, setup) = options.parse(arguments.map(word => word[..])) catch e { return cli.report(e) }
  last_part = chosen.last_part()
  polls = with Wire = Bike(setup, last_part) { tester.survey(chosen.rounds, last_part) }
  if chosen.log {
    for index, poll in polls { Console.print(evidence.poll_line(index, poll)) }
    Console.print("")
  }

  findings = diagnosis.diagnose(polls, last_part)
  print_lines(report.lines(polls, findings, last_part))
  if findings.is_empty() { 0 } else { 1 }
}

fn print_lines(lines: [Text]) {
  claim io.printed() == lines.flat_map(line => "{line}\n".bytes)

  for line in lines { Console.print(line) }
}
