// bikebus: tests the single-wire bus of a simulated electric bicycle.
import cli
import io
import ./diagnosis
import ./evidence
import ./locate
import ./options
import ./report
import ./run { Run }
import ./stand { Stand }
import ./survey

fn main() -> u8 {
  // It exits with 0 if every poll went well, and otherwise with 1.
  claim every survey.make_run(_, _) returned run {
    is_healthy = locate.search never called
      and every poll in run.polls { diagnosis.went_well(poll) }
    result == if is_healthy { 0 } else { 1 }
  }

  // Each run keeps to --rounds and --quick, and the first to --unplug.
  claim before survey.make_run(rounds, _, is_quick) {
    any options.parse(_) returned asked { asked.0.rounds == rounds and asked.0.quick == is_quick }
  }

  claim before survey.make_run(_, last) {
    if survey.make_run.calls.size == 0 {
      any options.parse(_) returned asked { asked.0.last_part() == last }
    }
  }

  // Every poll is kept to be cited, so no run is asked for more than 200,000 rounds.
  claim before survey.make_run(rounds) { 1 <= rounds <= 200_000 }

  // It prints the report on that run, or on the search.
  claim after survey.make_run(_, _) returned run {
    diagnosis.diagnose_search called
      or print_lines(report.lines([run], none, diagnosis.diagnose(run))) called
  }

  claim after locate.search(_, _) returned search {
    print_lines(report.lines(search.runs, search.place(), diagnosis.diagnose_search(search))) called
  }

  // It searches exactly when it's asked to and an echo failed, and carries on from that run.
  claim before locate.search(_, given) {
    (any options.parse(_) returned asked { asked.0.locate })
      and any survey.make_run(_, _) returned run { run == given and run.has_failed_echo() }
  }

  claim locate.search called or every survey.make_run(_, _) returned run {
    every options.parse(_) returned asked { not asked.0.locate or not run.has_failed_echo() }
  }

  // Only a search makes more than one run.
  claim locate.search called or survey.make_run.calls.size <= 1
  claim print_lines.calls.size <= 1

  // Only --help or a wrong command line ends it without a run.
  claim survey.make_run called or options.parse failed _

  arguments = Env.args()
  (chosen, setup) = options.parse(arguments.map(word => word[..])) catch e { return cli.report(e) }
  bicycle = Stand(setup, chosen.rounds, chosen.quick)
  first = bicycle.run(chosen.last_part())
  if chosen.locate and first.has_failed_echo() {
    search = locate.search(bicycle, first)
    if chosen.log { print_log(search.runs) }
    print_lines(report.lines(search.runs, search.place(), diagnosis.diagnose_search(search)))
    return 1
  }

  findings = diagnosis.diagnose(first)
  runs = [first]
  if chosen.log { print_log(runs) }
  print_lines(report.lines(runs, none, findings))
  if findings.is_empty() { 0 } else { 1 }
}

fn print_log(runs: [Run]) {
  for run in runs {
    for at, poll in run.polls { Console.print(evidence.poll_line(run.start + at, poll)) }
  }

  Console.print("")
}

fn print_lines(lines: [Text]) {
  claim io.printed() == lines.flat_map(line => "{line}\n".bytes)

  for line in lines { Console.print(line) }
}
