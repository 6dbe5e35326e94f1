// Reads what the command prints, with none of its code.

// Reads a citation as a person would.
pub fn indexes_in(text: Str) -> List<Int> {
  var indexes = List<Int>(), step: Int? = none
  for word in text.split_text(", ") {
    if word == "..." {
      step = indexes[indexes.size - 1] - indexes[indexes.size - 2]
      continue
    }

    number = word[1..].to_int() else panic("{word} isn't a poll's name")
    if step.take() is some(gap) {
      while indexes.last() is some(last) and last + gap < number - 1 { indexes.push(last + gap) }
      expect indexes.last() == number - 1 - gap
    }

    indexes.push(number - 1)
  }

  indexes
}

const part_names: [Str] = ["battery", "motor", "pedals", "display", "light"]

// The lines of the log from `start` up to `end`.
data Run { start: Int, end: Int }

// Checks a report and its exit code against its own log, as a careful mechanic would. For a command
// with --quick, `most_rounds` is its --rounds.
pub fn expect_report_fits_log(output: Str, exit_code: Int, most_rounds: Int? = none) {
  sections = output.trim_end().split_text("\n\n").list()
  log = sections[0].lines()
  runs = checked_runs(sections[1].lines(), log, most_rounds)

  var bad_polls = List<Int>()
  for index, line in log {
    expect line.starts_with("#{index + 1} ")
    if not has_good_echo(line) or not has_good_reply(line) { bad_polls.push(index) }
  }

  expect exit_code == if bad_polls.is_empty() { 0 } else { 1 }
  expect output.contains("HEALTHY") == bad_polls.is_empty()
  if bad_polls.is_empty() {
    expect sections.size == 3
    return
  }

  is_search = sections[1].starts_with("run ")
  if is_search { expect_place_fits(sections[2].lines(), log, runs) }

  var all_cited = List<Int>(), headlines = Set<Text>()
  for paragraph in sections[if is_search { 3 } else { 2 }..] {
    lines = paragraph.lines()
    (_, some(headline)) = lines[0].cut_text(": ") else panic("{lines[0]} has no label")
    expect not headlines.has(headline)
    headlines.add(headline)
    all_cited.append(checked_citation(lines, log, runs, sections[1].contains("stopped after")))
  }

  expect all_cited.sorted() == bad_polls
}

fn has_good_echo(line: Str) -> Bool { line.contains("echo good") }

// A good reply starts with its rate, and any other with what's wrong.
fn has_good_reply(line: Str) -> Bool {
  line.cut_text(" | ").1 is some(reply) and reply[0].is_digit()
}

fn shows_short(line: Str) -> Bool { line.contains("STUCK") or line.contains("ERRATIC") }

// Within 10% of the limit.
fn is_barely_slow(line: Str) -> Bool {
  line.contains("SLOW, rise 10.") or line.contains("SLOW, rise 11.0")
}

fn part_in(line: Str) -> Str { line.words().get(1) else panic("{line} names no part") }

// Returns the runs that a summary lists.
fn checked_runs(summary: [Str], log: [Str], most_rounds: Int?) -> List<Run> {
  var runs = List<Run>(), start = 0
  run_count = summary.size - part_names.size
  for at, line in summary[..run_count] {
    size = line.cut_text(" of ").1?.cut(' ').0.to_int() else panic("{line} counts no polls")
    polls = log[start..start + size]
    tally = "{polls.count(has_good_echo)} of {size} echoes good"
    made = polls.count(poll => part_in(poll) == "battery")
    note = if most_rounds is some(most) and made < most {
      ", stopped after {made} of {most} rounds"
    } else {
      ""
    }

    if run_count == 1 and line.starts_with("wire") {
      expect line == "wire     {tally}{note}"
    } else {
      farthest = part_in(polls[size - 1])
      expect line == "run {at + 1}    {tally}, from #{start + 1}, as far as the {farthest}{note}"
    }

    runs.push(Run { start, end: start + size })
    start += size
  }

  expect start == log.size
  expect_parts_fit(summary[run_count..], log[runs[run_count - 1].start..])
  runs
}

fn expect_parts_fit(summary: [Str], log: [Str]) {
  for at, part in part_names {
    own = log.filter(line => part_in(line) == part)
    if own.is_empty() {
      expect summary[at] == "{part.pad_end(8)} unplugged"
    } else {
      counts = "{part.pad_end(8)} {own.count(has_good_reply)} of {own.size} replies good"
      expect summary[at].starts_with(counts)
    }
  }
}

fn expect_place_fits(paragraph: [Str], log: [Str], runs: [Run]) {
  last_failure = log.find_last_where(line => not has_good_echo(line)) else panic("no echo failed")
  failing = runs.first_where(run => last_failure < run.end) else panic("it's in no run")
  far = part_in(log[failing.end - 1])
  near = if far == "battery" { "tester" } else { part_in(log[failing.end - 2]) }
  expect paragraph[0] == "LOCATED: the nearest wire fault is between the {near} and the {far}."
  expect paragraph[1] == "  Check that stretch, its plugs and the {far}, then test again."

  var failed = List<Int>(), good = List<Int>()
  for index in failing.start..log.size {
    if not has_good_echo(log[index]) { failed.push(index) }
    if index >= failing.end { good.push(index) }
  }

  expect cited_after("  Echo failed with it, in", paragraph[2]) == failed
  if far == "battery" {
    expect paragraph.size == 3 and good.is_empty()
  } else {
    expect paragraph.size == 4 and part_in(log[log.size - 1]) == near
    expect cited_after("  Echo good without it, in", paragraph[3]) == good
  }
}

// Reads a line that counts some polls and then names them.
fn cited_after(opening: Str, line: Str) -> List<Int> {
  (count, some(names)) = line.cut_text(": ") else panic("{line} cites nothing")
  cited = indexes_in(names)
  expect count == "{opening} {cited.size.with_noun("poll", "polls")}"
  cited
}

// Returns the polls that a finding's paragraph cites.
fn checked_citation(paragraph: [Str], log: [Str], runs: [Run], was_stopped: Bool) -> List<Int> {
  cited = cited_after("  Evidence, from", paragraph[2])
  expect paragraph[3..].join("\n")
    == cited.first_items(3).map(index => "    {log[index]}").join("\n")

  headline = paragraph[0]
  if headline.contains("the wire may be the cause") {
    expect headline.starts_with("NOT JUDGED: ")
  } else {
    expect headline.starts_with(if cited.size >= 3 { "FAULT: " } else { "SUSPECTED: " })
    how = if was_stopped { "without --quick" } else { "with more --rounds" }
    expect paragraph[1].contains("Test again {how}.") == (cited.size < 3)
  }

  for run in runs {
    for index in cited.filter(index => run.start <= index < run.end) {
      expect bears_out(log[index], headline, log[run.start..run.end])
    }
  }

  cited
}

// Whether a line of one run's log shows what a headline says.
fn bears_out(line: Str, headline: Str, log: [Str]) -> Bool {
  if headline.contains("shorted to ground") { return line.contains("STUCK LOW") }
  if headline.contains("shorted to the supply") { return line.contains("STUCK HIGH") }
  if headline.contains("comes and goes") {
    return shows_short(line) or (is_barely_slow(line) and log.any(shows_short))
  }

  if headline.contains("rises too slowly") { return line.contains("SLOW") }
  if headline.contains("the wire may be the cause") { return not log.all(has_good_echo) }

  // The rest are never said while an echo is failing.
  if not log.all(has_good_echo) { return false }
  if headline.contains("probably cut") { return line.contains("NO REPLY") }
  if not headline.contains("the {part_in(line)}") { return false }
  if headline.contains("no reply from") { return line.contains("NO REPLY") }
  if headline.contains("bit rate") { return line.contains("WRONG RATE") }

  own = log.filter(other => part_in(other) == part_in(line))
  is_lone = own.count(other => other.contains("GARBLED"))
    >= 5 * own.count(other => other.contains("OUT OF STEP"))
  if headline.contains("wrong bits") {
    return line.contains("GARBLED") or (is_lone and line.contains("OUT OF STEP"))
  }

  headline.contains("answer together")
    and not is_lone
    and (line.contains("OUT OF STEP") or line.contains("GARBLED"))
}
