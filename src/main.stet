// bikebus: tests the single-wire bus of a simulated electric bicycle.
import cli
import io
import ./diagnosis
import ./evidence
import ./locate
import ./options
import ./report
import ./stand { Stand }
import ./survey
import ./tester { Poll }

fn main() -> u8 {
  // It exits with 0 if every poll went well, and otherwise with 1.
  claim every survey.make_run(_, _) returned polls {
    is_healthy = locate.search never called and every poll in polls { diagnosis.went_well(poll) }
    result == if is_healthy { 0 } else { 1 }
  }

  // Each run keeps to --rounds and --quick, and the first to --unplug.
  claim before survey.make_run(rounds, _, is_quick) {
    any options.parse(_) returned asked { asked.0.rounds == rounds and asked.0.quick == is_quick }
  }

  claim before survey.make_run(_, last) {
    if survey.make_run.calls.size == 0 {
      any options.parse(_) returned asked { asked.0.last_part() == last }
    }
  }

  // Every poll is kept to be cited, so no run is asked for more than 200,000 rounds.
  claim before survey.make_run(rounds) { 1 <= rounds <= 200_000 }

  // It prints the report on those polls.
  claim after survey.make_run(rounds, last) returned polls {
    report.search_lines called
      or print_lines(report.lines(polls, diagnosis.diagnose(polls, last), rounds, last)) called
  }

  claim after locate.search(bicycle, _, _) returned search {
    print_lines(
      report.search_lines(search, diagnosis.diagnose_search(search), bicycle.rounds)
    ) called
  }

  // It searches exactly when it's asked to and an echo failed, and carries on from that run.
  claim before locate.search(_, last_part, polls) {
    (any options.parse(_) returned asked { asked.0.locate })
      and any survey.make_run(_, last) returned made {
        last == last_part and made == polls and tester.has_failed_echo(made)
      }
  }

  claim locate.search called or every survey.make_run(_, _) returned polls {
    every options.parse(_) returned asked {
      not asked.0.locate or not tester.has_failed_echo(polls)
    }
  }

  // Only a search makes more than one run.
  claim locate.search called or survey.make_run.calls.size <= 1
  claim print_lines.calls.size <= 1

  // Only --help or a wrong command line ends it without a run.
  claim survey.make_run called or options.parse failed _

  arguments = Env.args()
  (chosen, setup) = options.parse(arguments.map(word => word[..])) catch e { return cli.report(e) }
  last_part = chosen.last_part()
  bicycle = Stand(setup, chosen.rounds, chosen.quick)
  polls = bicycle.run(last_part)
  if chosen.locate and tester.has_failed_echo(polls) {
    search = locate.search(bicycle, last_part, polls)
    if chosen.log { print_log(search.polls) }
    print_lines(report.search_lines(search, diagnosis.diagnose_search(search), chosen.rounds))
    return 1
  }

  if chosen.log { print_log(polls) }
  findings = diagnosis.diagnose(polls, last_part)
  print_lines(report.lines(polls, findings, chosen.rounds, last_part))
  if findings.is_empty() { 0 } else { 1 }
}

fn print_log(polls: [Poll]) {
  for index, poll in polls { Console.print(evidence.poll_line(index, poll)) }
  Console.print("")
}

fn print_lines(lines: [Text]) {
  claim io.printed() == lines.flat_map(line => "{line}\n".bytes)

  for line in lines { Console.print(line) }
}
