// Reads what the command prints, with none of its code.

// Reads a citation as a person would.
pub fn indexes_in(text: Str) -> List<Int> {
  var indexes = List<Int>(), step: Int? = none
  for word in text.split_text(", ") {
    if word == "..." {
      step = indexes[indexes.size - 1] - indexes[indexes.size - 2]
      continue
    }

    number = word[1..].to_int() else panic("{word} isn't a poll's name")
    if step.take() is some(gap) {
      while indexes.last() is some(last) and last + gap < number - 1 { indexes.push(last + gap) }
      expect indexes.last() == number - 1 - gap
    }

    indexes.push(number - 1)
  }

  indexes
}

// Checks a run's report and exit code against its own log, as a careful mechanic would.
pub fn expect_report_fits_log(output: Str, exit_code: Int) {
  sections = output.trim_end().split_text("\n\n").list()
  log = sections[0].lines()
  expect_summary_fits(sections[1].lines(), log)

  var bad_polls = List<Int>()
  for index, line in log {
    expect line.starts_with("#{index + 1} ")
    if not has_good_echo(line) or not has_good_reply(line) { bad_polls.push(index) }
  }

  expect exit_code == if bad_polls.is_empty() { 0 } else { 1 }
  expect output.contains("HEALTHY") == bad_polls.is_empty()
  if bad_polls.is_empty() {
    expect sections.size == 3
    return
  }

  var all_cited = List<Int>(), headlines = Set<Text>()
  for paragraph in sections[2..] {
    lines = paragraph.lines()
    (_, some(headline)) = lines[0].cut_text(": ") else panic("{lines[0]} has no label")
    expect not headlines.has(headline)
    headlines.add(headline)
    all_cited.append(checked_citation(lines, log))
  }

  expect all_cited.sorted() == bad_polls
}

fn has_good_echo(line: Str) -> Bool { line.contains("echo good") }

// A good reply starts with its rate, and any other with what's wrong.
fn has_good_reply(line: Str) -> Bool {
  line.cut_text(" | ").1 is some(reply) and reply[0].is_digit()
}

fn shows_short(line: Str) -> Bool { line.contains("STUCK") or line.contains("ERRATIC") }

// Within 10% of the limit.
fn is_barely_slow(line: Str) -> Bool {
  line.contains("SLOW, rise 10.") or line.contains("SLOW, rise 11.0")
}

fn part_in(line: Str) -> Str { line.words().get(1) else panic("{line} names no part") }

fn expect_summary_fits(summary: [Str], log: [Str]) {
  expect summary.size == 6
  expect summary[0] == "wire     {log.count(has_good_echo)} of {log.size} echoes good"
  for at, part in ["battery", "motor", "pedals", "display", "light"] {
    own = log.filter(line => part_in(line) == part)
    counts = "{part.pad_end(8)} {own.count(has_good_reply)} of {own.size} replies good"
    expect summary[at + 1].starts_with(counts)
  }
}

// Returns the polls that a finding's paragraph cites.
fn checked_citation(paragraph: [Str], log: [Str]) -> List<Int> {
  (count, some(names)) = paragraph[2].cut_text(": ") else panic("{paragraph[2]} cites nothing")
  cited = indexes_in(names)
  expect count == "  Evidence, from {cited.size.with_noun("poll", "polls")}"
  expect paragraph[3..].join("\n")
    == cited.first_items(3).map(index => "    {log[index]}").join("\n")

  headline = paragraph[0]
  if headline.contains("the wire may be the cause") {
    expect headline.starts_with("NOT JUDGED: ")
  } else {
    expect headline.starts_with(if cited.size >= 3 { "FAULT: " } else { "SUSPECTED: " })
    expect paragraph[1].contains("Test again with more --rounds.") == (cited.size < 3)
  }

  for index in cited { expect bears_out(log[index], headline, log) }
  cited
}

// Whether a line of the log shows what a headline says.
fn bears_out(line: Str, headline: Str, log: [Str]) -> Bool {
  if headline.contains("shorted to ground") { return line.contains("STUCK LOW") }
  if headline.contains("shorted to the supply") { return line.contains("STUCK HIGH") }
  if headline.contains("comes and goes") {
    return shows_short(line) or (is_barely_slow(line) and log.any(shows_short))
  }

  if headline.contains("rises too slowly") { return line.contains("SLOW") }
  if headline.contains("the wire may be the cause") { return not log.all(has_good_echo) }

  // The rest are never said while an echo is failing.
  if not log.all(has_good_echo) { return false }
  if headline.contains("probably cut") { return line.contains("NO REPLY") }
  if not headline.contains("the {part_in(line)}") { return false }
  if headline.contains("no reply from") { return line.contains("NO REPLY") }
  if headline.contains("bit rate") { return line.contains("WRONG RATE") }
  if headline.contains("wrong bits") { return line.contains("GARBLED") }
  headline.contains("answer together")
    and (line.contains("OUT OF STEP") or line.contains("GARBLED"))
}
