// The report for the mechanic: how each part did, and then each finding with its evidence.
import ./diagnosis { Cause, Finding, Procedure }
import ./evidence { poll_name }
import ./locate { Place }
import ./parts { Part }
import ./run { Run, poll_at }
import ./timing

const max_quoted_polls = 3
const max_listed_series = 8

// The report on a single run, which has no place, or on all the runs of a search.
pub fn lines(runs: [Run], place: Place?, findings: [Finding]) -> List<Text> {
  require runs.size > 0

  // A line starts with HEALTHY exactly when nothing was found.
  spec is_healthy = place is none and findings.is_empty()
  claim says_healthy(result) == is_healthy

  // After a line for each run and each part come any place and the findings, and nothing else.
  spec summary_size = runs.size + 5
  claim is_healthy
    or (result.size >= summary_size
      and result[summary_size..]
        == if place is some(found) {
          place_paragraph(found) + paragraphs(findings, runs, :search)
        } else {
          paragraphs(findings, runs, :single_run(runs[0].last_part))
        })

  opening = summary(runs, is_search: place is not none)
  match place {
    some(found) => opening + place_paragraph(found) + paragraphs(findings, runs, :search)
    none if findings.is_empty() => opening + healthy_paragraph(runs[0].last_part)
    none => opening + paragraphs(findings, runs, :single_run(runs[0].last_part))
  }
}

spec fn says_healthy(output: [Text]) -> Bool {
  any line in output { line.starts_with("HEALTHY") }
}

// A line for each run's echoes, and then one for each part's replies in the last run.
fn summary(runs: [Run], is_search: Bool) -> List<Text> {
  claim result.size == runs.size + 5 and not says_healthy(result)

  var output = List<Text>()
  for at, run in runs { output.push(run_summary(run, at + 1, is_search)) }
  for part in Part.all { output.push(part_summary(part, runs[runs.size - 1])) }
  output
}

fn run_summary(run: Run, number: Int, is_search: Bool) -> Text {
  claim not result.starts_with("HEALTHY")

  good = run.polls.count(poll => poll.echo.verdict() is :good)
  echoes = "{good} of {run.polls.size} echoes good"
  var line = if is_search {
    "run {number}    {echoes}, from {poll_name(run.start)}, as far as the {run.last_part.name}"
  } else {
    "wire     {echoes}"
  }

  if run.stopped_early() {
    line.add(", stopped after {run.rounds_made} of {run.rounds_asked} rounds")
  }

  line
}

fn part_summary(part: Part, run: Run) -> Text {
  claim not result.starts_with("HEALTHY")

  if part.is_beyond(run.last_part) { return "{part.name.pad_end(8)} unplugged" }

  var asked = 0, good = 0, rates = List<Int>()
  for poll in run.polls {
    if poll.part != part { continue }
    asked += 1
    if poll.reply is :good(_) { good += 1 }
    if poll.reply is :good(answer) | :wrong_rate(answer) {
      rates.extend([answer.first_rate, answer.last_rate])
    }
  }

  var line = "{part.name.pad_end(8)} {good} of {asked} replies good"
  if rates.min() is some(low) and rates.max() is some(high) {
    line.add(", {low.with_commas()} to {high.with_commas()} bit/s")
  }

  line
}

fn healthy_paragraph(last_part: Part) -> List<Text> {
  extent = if last_part is :light { "" } else { " as far as the {last_part.name}" }
  ["", "HEALTHY{extent}: every echo and every reply was good."]
}

fn place_paragraph(place: Place) -> List<Text> {
  claim not says_healthy(result)

  near = place.stretch.previous()?.name else "tester"
  var output: List<Text> = [
    "",
    "LOCATED: the nearest wire fault is between the {near} and the {place.stretch.name}.",
    "  Check that stretch, its plugs and the {place.stretch.name}, then test again.",
    "  Echo failed with it, in {counted_citation(place.failed_with)}",
  ]
  if not place.good_without.is_empty() {
    output.push("  Echo good without it, in {counted_citation(place.good_without)}")
  }

  output
}

fn paragraphs(findings: [Finding], runs: [Run], procedure: Procedure) -> List<Text> {
  spec ordered = findings.sorted_by(finding => urgency(finding.cause))
  claim result == ordered.flat_map(finding => paragraph(finding, runs, procedure))
  claim not says_healthy(result)

  by_urgency = findings.sorted_by(finding => urgency(finding.cause))
  by_urgency.flat_map(finding => paragraph(finding, runs, procedure))
}

fn paragraph(finding: Finding, runs: [Run], procedure: Procedure) -> List<Text> {
  spec count = finding.cited.size
  claim result.size == 4 + min(count, 3) and not says_healthy(result)

  // It takes three polls to make a fault.
  claim result[1]
    == if finding.cause is :withheld {
      "NOT JUDGED: {headline(finding.cause)}"
    } else if count >= 3 {
      "FAULT: {headline(finding.cause)}"
    } else {
      "SUSPECTED: {headline(finding.cause)}"
    }

  // It counts and names the finding's own polls, and quotes the first three.
  claim result[3]
    == "  Evidence, from {finding.cited.size.with_noun("poll", "polls")}: {citation(finding.cited)}"
  claim every at in 0..min(count, 3) {
    result[4 + at]
      == "    {evidence.poll_line(finding.cited[at], poll_at(runs, finding.cited[at]))}"
  }

  next_step = if is_doubtful(finding) {
    was_stopped = runs.any(run => run.stopped_early())
    how = if was_stopped { "without --quick" } else { "with more --rounds" }
    "That's too few polls to be sure. Test again {how}."
  } else {
    advice(finding.cause, procedure)
  }

  var output: List<Text> = [
    "",
    "{label(finding)}: {headline(finding.cause)}",
    "  {next_step}",
    "  Evidence, from {counted_citation(finding.cited)}",
  ]
  for index in finding.cited.first_items(max_quoted_polls) {
    output.push("    {evidence.poll_line(index, poll_at(runs, index))}")
  }

  output
}

fn is_doubtful(finding: Finding) -> Bool {
  finding.cause is not :withheld and not finding.is_fault()
}

fn label(finding: Finding) -> Text {
  if finding.cause is :withheld { return "NOT JUDGED" }
  if is_doubtful(finding) { "SUSPECTED" } else { "FAULT" }
}

// The order in which to mend things.
table urgency(cause: Cause) -> Int {
  :wire(_) or :cut_before(_) => 0
  :part(_, _)                => 1
  :withheld                  => 2
}

fn headline(cause: Cause) -> Text {
  match cause {
    :wire(:short_to_ground) => "the wire is shorted to ground."
    :wire(:short_to_supply) => "the wire is shorted to the supply."
    :wire(:passing_short) => "the wire has a short that comes and goes."
    :wire(:slow_edges) =>
      "the wire rises too slowly. The limit is {timing.max_lag / timing.microsecond} us."
    :cut_before(part) => "nothing answers from the {part.name} on, so the cable is probably cut."
    :part(part, :silent) => "no reply from the {part.name}, though the tester's echo is good."
    :part(part, :wrong_rate) => {
      limits = "{timing.min_rate.with_commas()} to {timing.max_rate.with_commas()}"
      "the bit rate of the {part.name} is outside {limits} bit/s."
    }
    :part(part, :collision) => "two parts answer together at the address of the {part.name}."
    :part(part, :wrong_bits) => "replies from the {part.name} keep time, but have wrong bits."
    :withheld => "some replies were bad or missing, but the wire may be the cause."
  }
}

fn advice(cause: Cause, procedure: Procedure) -> Text {
  match (procedure, cause) {
    (:single_run(last_part), :part(part, :silent)) if part == last_part =>
      "It's last on the cable, so check that stretch as well as the {part.name}."
    // A search has done the unplugging already, and its clean run may have blamed a part.
    (:search, :wire(:short_to_ground)) => "Look for a pinched cable."
    (:search, :wire(:short_to_supply)) => "Look for a bent pin in a plug."
    (:search, :withheld) => "No part is blamed for these polls."
    else => usual_advice(cause)
  }
}

table usual_advice(cause: Cause) -> Str {
  :wire(:short_to_ground) => "Look for a pinched cable, then unplug the parts one by one."
  :wire(:short_to_supply) => "Look for a bent pin in a plug, then unplug the parts one by one."
  :wire(:passing_short)   => "Look for chafing where the cable bends or enters the frame."
  :wire(:slow_edges)      => "Look for water or corrosion in the plugs, or a weak pull-up."
  :cut_before(:battery)   => "Check the tester's plug, and that the battery is switched on."
  :cut_before(_)          => "Check the cable and plugs just before that part."
  :part(_, :silent)       => "Check its plug and its power, then replace it."
  :part(_, :wrong_rate)   => "Its clock isn't holding its calibration. Replace it."
  :part(_, :collision)    => "Look for a spare or an add-on that was given the same address."
  :part(_, :wrong_bits)   => "Reload its firmware, or replace it."
  :withheld               => "No part is blamed. Mend the wire, then test again."
}

fn counted_citation(cited: [Int]) -> Text {
  "{cited.size.with_noun("poll", "polls")}: {citation(cited)}"
}

// Names every cited poll. A long, evenly spaced series is written as "#4, #9, ..., #99".
fn citation(cited: [Int]) -> Text {
  var names = List<Text>(), next = 0
  while next < cited.size {
    rest = cited[next..]
    size = series_size(rest)
    if size > max_listed_series {
      names.push("{poll_name(rest[0])}, {poll_name(rest[1])}, ..., {poll_name(rest[size - 1])}")
      next += size
    } else {
      names.push(poll_name(rest[0]))
      next += 1
    }
  }

  names.join(", ")
}

// How many numbers at the start are evenly spaced.
fn series_size(numbers: [Int]) -> Int {
  for at in 2..numbers.size {
    if numbers[at] - numbers[at - 1] != numbers[1] - numbers[0] { return at }
  }

  numbers.size
}
