// The report for the mechanic: how each part did, and then each finding with its evidence.
import ./diagnosis { Cause, Finding, Procedure }
import ./evidence { poll_name }
import ./locate { Place, Search }
import ./parts { Part }
import ./tester { Poll }
import ./timing

const max_quoted_polls = 3
const max_listed_series = 8

// `rounds` is how many were asked for.
pub fn lines(polls: [Poll], findings: [Finding], rounds: Int, last_part: Part) -> List<Text> {
  // A line starts with HEALTHY exactly when there are no findings.
  claim says_healthy(result) == findings.is_empty()

  // After the summary comes a paragraph for each finding, and nothing else.
  claim findings.is_empty()
    or (result.size >= 6
      and result[6..] == paragraphs(
        findings,
        polls,
        :single_run(last_part),
        stopped_early(polls, last_part, rounds),
      ))

  var output = summary(polls, last_part, rounds)
  if findings.is_empty() {
    extent = if last_part is :light { "" } else { " as far as the {last_part.name}" }
    output.append(["", "HEALTHY{extent}: every echo and every reply was good."])
  }

  was_stopped = stopped_early(polls, last_part, rounds)
  output + paragraphs(findings, polls, :single_run(last_part), was_stopped)
}

// The report on all the runs that --locate made.
pub fn search_lines(search: Search, findings: [Finding], rounds: Int) -> List<Text> {
  claim not says_healthy(result)

  // After a line for each run and each part come the place and the findings, and nothing else.
  spec summary_size = search.runs.size + 5
  claim result.size >= summary_size
    and result[summary_size..]
      == place_paragraph(search.place())
        + paragraphs(findings, search.polls, :search, any_stopped_early(search, rounds))

  opening = search_summary(search, rounds) + place_paragraph(search.place())
  opening + paragraphs(findings, search.polls, :search, any_stopped_early(search, rounds))
}

fn rounds_made(polls: [Poll], last_part: Part) -> Int { polls.size / (Int(last_part) + 1) }

fn stopped_early(polls: [Poll], last_part: Part, rounds: Int) -> Bool {
  rounds_made(polls, last_part) < rounds
}

fn any_stopped_early(search: Search, rounds: Int) -> Bool {
  search.runs.any(run => stopped_early(search.polls_of(run), run.last_part, rounds))
}

spec fn says_healthy(output: [Text]) -> Bool {
  any line in output { line.starts_with("HEALTHY") }
}

fn summary(polls: [Poll], last_part: Part, rounds: Int) -> List<Text> {
  claim result.size == 6 and not says_healthy(result)

  var output: List<Text> = ["wire     {echo_tally(polls)}{stop_note(polls, last_part, rounds)}"]
  for part in Part.all { output.push(part_summary(part, polls, last_part)) }
  output
}

fn search_summary(search: Search, rounds: Int) -> List<Text> {
  claim result.size == search.runs.size + 5 and not says_healthy(result)

  var output = List<Text>()
  for at, run in search.runs {
    extent = "from {poll_name(run.start)}, as far as the {run.last_part.name}"
    note = stop_note(search.polls_of(run), run.last_part, rounds)
    output.push("run {at + 1}    {echo_tally(search.polls_of(run))}, {extent}{note}")
  }

  last = search.last_run()
  for part in Part.all {
    output.push(part_summary(part, search.polls_of(last), last.last_part))
  }

  output
}

fn echo_tally(polls: [Poll]) -> Text {
  "{polls.count(poll => poll.echo.verdict() is :good)} of {polls.size} echoes good"
}

// It's empty for a run that made all its rounds.
fn stop_note(polls: [Poll], last_part: Part, rounds: Int) -> Text {
  if not stopped_early(polls, last_part, rounds) { return "" }
  ", stopped after {rounds_made(polls, last_part)} of {rounds} rounds"
}

fn part_summary(part: Part, polls: [Poll], last_part: Part) -> Text {
  claim not result.starts_with("HEALTHY")

  if part.is_beyond(last_part) { return "{part.name.pad_end(8)} unplugged" }

  var asked = 0, good = 0, rates = List<Int>()
  for poll in polls {
    if poll.part != part { continue }
    asked += 1
    if poll.reply is :good(_) { good += 1 }
    if poll.reply is :good(answer) | :wrong_rate(answer) {
      rates.extend([answer.first_rate, answer.last_rate])
    }
  }

  var line = "{part.name.pad_end(8)} {good} of {asked} replies good"
  if rates.min() is some(low) and rates.max() is some(high) {
    line.add(", {low.with_commas()} to {high.with_commas()} bit/s")
  }

  line
}

fn place_paragraph(place: Place) -> List<Text> {
  claim not says_healthy(result)

  near = place.stretch.previous()?.name else "tester"
  var output: List<Text> = [
    "",
    "LOCATED: the nearest wire fault is between the {near} and the {place.stretch.name}.",
    "  Check that stretch, its plugs and the {place.stretch.name}, then test again.",
    "  Echo failed with it, in {counted_citation(place.failed_with)}",
  ]
  if not place.good_without.is_empty() {
    output.push("  Echo good without it, in {counted_citation(place.good_without)}")
  }

  output
}

// `was_stopped` says whether any run in the report stopped early.
fn paragraphs(
  findings: [Finding],
  polls: [Poll],
  procedure: Procedure,
  was_stopped: Bool,
) -> List<Text> {
  spec ordered = findings.sorted_by(finding => urgency(finding.cause))
  claim result == ordered.flat_map(finding => paragraph(finding, polls, procedure, was_stopped))
  claim not says_healthy(result)

  by_urgency = findings.sorted_by(finding => urgency(finding.cause))
  by_urgency.flat_map(finding => paragraph(finding, polls, procedure, was_stopped))
}

fn paragraph(
  finding: Finding,
  polls: [Poll],
  procedure: Procedure,
  was_stopped: Bool,
) -> List<Text> {
  spec count = finding.cited.size
  claim result.size == 4 + min(count, 3) and not says_healthy(result)

  // It takes three polls to make a fault.
  claim result[1]
    == if finding.cause is :withheld {
      "NOT JUDGED: {headline(finding.cause)}"
    } else if count >= 3 {
      "FAULT: {headline(finding.cause)}"
    } else {
      "SUSPECTED: {headline(finding.cause)}"
    }

  // It counts and names the finding's own polls, and quotes the first three.
  claim result[3]
    == "  Evidence, from {finding.cited.size.with_noun("poll", "polls")}: {citation(finding.cited)}"
  claim every at in 0..min(count, 3) {
    result[4 + at] == "    {evidence.poll_line(finding.cited[at], polls[finding.cited[at]])}"
  }

  next_step = if is_doubtful(finding) {
    how = if was_stopped { "without --quick" } else { "with more --rounds" }
    "That's too few polls to be sure. Test again {how}."
  } else {
    advice(finding.cause, procedure)
  }

  var output: List<Text> = [
    "",
    "{label(finding)}: {headline(finding.cause)}",
    "  {next_step}",
    "  Evidence, from {counted_citation(finding.cited)}",
  ]
  for index in finding.cited.first_items(max_quoted_polls) {
    output.push("    {evidence.poll_line(index, polls[index])}")
  }

  output
}

fn is_doubtful(finding: Finding) -> Bool {
  finding.cause is not :withheld and not finding.is_fault()
}

fn label(finding: Finding) -> Text {
  if finding.cause is :withheld { return "NOT JUDGED" }
  if is_doubtful(finding) { "SUSPECTED" } else { "FAULT" }
}

// The order in which to mend things.
table urgency(cause: Cause) -> Int {
  :wire(_) or :cut_before(_) => 0
  :part(_, _)                => 1
  :withheld                  => 2
}

fn headline(cause: Cause) -> Text {
  match cause {
    :wire(:short_to_ground) => "the wire is shorted to ground."
    :wire(:short_to_supply) => "the wire is shorted to the supply."
    :wire(:passing_short) => "the wire has a short that comes and goes."
    :wire(:slow_edges) =>
      "the wire rises too slowly. The limit is {timing.max_lag / timing.microsecond} us."
    :cut_before(part) => "nothing answers from the {part.name} on, so the cable is probably cut."
    :part(part, :silent) => "no reply from the {part.name}, though the tester's echo is good."
    :part(part, :wrong_rate) => {
      limits = "{timing.min_rate.with_commas()} to {timing.max_rate.with_commas()}"
      "the bit rate of the {part.name} is outside {limits} bit/s."
    }
    :part(part, :collision) => "two parts answer together at the address of the {part.name}."
    :part(part, :wrong_bits) => "replies from the {part.name} keep time, but have wrong bits."
    :withheld => "some replies were bad or missing, but the wire may be the cause."
  }
}

fn advice(cause: Cause, procedure: Procedure) -> Text {
  match (procedure, cause) {
    (:single_run(last_part), :part(part, :silent)) if part == last_part =>
      "It's last on the cable, so check that stretch as well as the {part.name}."
    // A search has done the unplugging already, and its clean run may have blamed a part.
    (:search, :wire(:short_to_ground)) => "Look for a pinched cable."
    (:search, :wire(:short_to_supply)) => "Look for a bent pin in a plug."
    (:search, :withheld) => "No part is blamed for these polls."
    else => usual_advice(cause)
  }
}

table usual_advice(cause: Cause) -> Str {
  :wire(:short_to_ground) => "Look for a pinched cable, then unplug the parts one by one."
  :wire(:short_to_supply) => "Look for a bent pin in a plug, then unplug the parts one by one."
  :wire(:passing_short)   => "Look for chafing where the cable bends or enters the frame."
  :wire(:slow_edges)      => "Look for water or corrosion in the plugs, or a weak pull-up."
  :cut_before(:battery)   => "Check the tester's plug, and that the battery is switched on."
  :cut_before(_)          => "Check the cable and plugs just before that part."
  :part(_, :silent)       => "Check its plug and its power, then replace it."
  :part(_, :wrong_rate)   => "Its clock isn't holding its calibration. Replace it."
  :part(_, :collision)    => "Look for a spare or an add-on that was given the same address."
  :part(_, :wrong_bits)   => "Reload its firmware, or replace it."
  :withheld               => "No part is blamed. Mend the wire, then test again."
}

fn counted_citation(cited: [Int]) -> Text {
  "{cited.size.with_noun("poll", "polls")}: {citation(cited)}"
}

// Names every cited poll. A long, evenly spaced series is written as "#4, #9, ..., #99".
fn citation(cited: [Int]) -> Text {
  var names = List<Text>(), next = 0
  while next < cited.size {
    rest = cited[next..]
    size = series_size(rest)
    if size > max_listed_series {
      names.push("{poll_name(rest[0])}, {poll_name(rest[1])}, ..., {poll_name(rest[size - 1])}")
      next += size
    } else {
      names.push(poll_name(rest[0]))
      next += 1
    }
  }

  names.join(", ")
}

// How many numbers at the start are evenly spaced.
fn series_size(numbers: [Int]) -> Int {
  for at in 2..numbers.size {
    if numbers[at] - numbers[at - 1] != numbers[1] - numbers[0] { return at }
  }

  numbers.size
}
