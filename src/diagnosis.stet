// Decides what's wrong with a bicycle, from its polls alone. Each poll that went wrong is put down
// to one cause, and a finding is a cause together with its polls.
import ./parts { Part }
import ./tester { Poll }

pub type WireFault = short_to_ground | short_to_supply | passing_short | slow_edges
pub type PartFault = silent | wrong_rate | collision | garbled

pub type Cause =
  | wire(WireFault)
  | cut_before(Part)
  | part(Part, PartFault)
  | withheld  // A reply was bad, but on a wire that can't be trusted.

// `cited` holds indexes into the list of polls.
pub data Finding { cause: Cause, cited: List<Int> }

// Whether a poll, taken by itself, is evidence for a cause.
spec fn supports(poll: Poll, cause: Cause) -> Bool {
  echo = poll.echo.verdict()
  match cause {
    :wire(:short_to_ground) => echo is :stuck_low
    :wire(:short_to_supply) => echo is :stuck_high
    :wire(:passing_short) => echo is :stuck_low | :stuck_high | :erratic
    :wire(:slow_edges) => echo is :slow
    :cut_before(first) => echo is :good and poll.reply is :silence and Int(poll.part) >= Int(first)
    :withheld => echo is :good and poll.reply is not :good(_)
    :part(part, fault) => echo is :good and poll.part == part and match fault {
      :silent => poll.reply is :silence
      :wrong_rate => poll.reply is :wrong_rate(_)
      :collision => poll.reply is :overlapped(_) | :garbled
      :garbled => poll.reply is :garbled
    }
  }
}

// What a cause needs of the run as a whole.
spec fn fits_run(cause: Cause, polls: [Poll]) -> Bool {
  match cause {
    :wire(:short_to_ground | :short_to_supply) => every poll in polls { poll.echo.edges_heard == 0 }
    :cut_before(first) => every poll in polls {
      poll.echo.verdict() is :good and (Int(poll.part) < Int(first) or poll.reply is :silence)
    }
    :part(part, :collision) => any poll in polls {
      poll.part == part and poll.reply is :overlapped(_)
    }
    :withheld => any poll in polls { poll.echo.verdict() is not :good }
    :wire(_) | :part(_, _) => true
  }
}

spec fn went_well(poll: Poll) -> Bool { poll.echo.verdict() is :good and poll.reply is :good(_) }

// Findings come in the order of their first polls. A healthy bicycle has none.
pub fn diagnose(polls: [Poll]) -> List<Finding> {
  // No part is blamed, for silence or anything else, if any echo failed.
  claim every finding in result {
    if finding.cause is :part(_, _) {
      every poll in polls { poll.echo.verdict() is :good }
    }
  }

  // Every finding cites polls, and each of them supports it.
  claim every finding in result {
    finding.cited.size > 0 and every index in finding.cited {
      0 <= index < polls.size and supports(polls[index], finding.cause)
    }
  }

  // No poll that went wrong is left out.
  claim every index, poll in polls {
    went_well(poll) or any finding in result { finding.cited.has(index) }
  }

  // The run's other polls don't contradict a finding.
  claim every finding in result { fits_run(finding.cause, polls) }

  // A bicycle is called healthy exactly when every poll went well.
  claim result.is_empty() == every poll in polls { went_well(poll) }

  overview = Overview(polls)
  var findings = List<Finding>()
  for index, poll in polls {
    invariant every finding in findings { fits_run(finding.cause, polls) }

    cause = overview.explain(poll) else continue
    prove fits_run(cause, polls) by { cases cause }
    if findings.find_where(finding => finding.cause == cause) is some(known) {
      findings[known].cited.push(index)
    } else {
      findings.push(Finding { cause, cited: [index] })
    }
  }

  findings
}

// What only the whole run can show.
type Overview {
  has_failed_echo: Bool,
  is_always_low: Bool,
  is_always_high: Bool,
  cut_before: Part?,
  overlapping: List<Part>,
}

fn Overview.new(polls: [Poll]) -> Overview {
  Overview {
    has_failed_echo: polls.any(poll => poll.echo.verdict() is not :good),
    is_always_low: polls.all(poll => poll.echo.verdict() is :stuck_low),
    is_always_high: polls.all(poll => poll.echo.verdict() is :stuck_high),
    cut_before: find_cut(polls),
    overlapping: Part.all.filter(part => is_mostly_overlapped(part, polls)),
  }
}

// Two senders are seldom in step, so one stray edge doesn't explain a run of garbled replies.
fn is_mostly_overlapped(part: Part, polls: [Poll]) -> Bool {
  overlapped = polls.count(poll => poll.part == part and poll.reply is :overlapped(_))
  overlapped > polls.count(poll => poll.part == part and poll.reply is :garbled)
}

// If the last two or more parts on the cable never answer, one cut is likelier than several deaths.
fn find_cut(polls: [Poll]) -> Part? {
  claim if result is some(first) {
    every poll in polls { Int(poll.part) < Int(first) or poll.reply is :silence }
  }

  var reached = 0
  for poll in polls {
    if poll.reply is not :silence { reached = max(reached, Int(poll.part) + 1) }
  }

  if reached + 2 <= Part.all.size { Part.all[reached] } else { none }
}

// Returns none for a poll that went well.
fn Overview.explain(self, poll: Poll) -> Cause? {
  match poll.echo.verdict() {
    :stuck_low if @is_always_low => :wire(:short_to_ground)
    :stuck_high if @is_always_high => :wire(:short_to_supply)
    :stuck_low | :stuck_high | :erratic => :wire(:passing_short)
    :slow => :wire(:slow_edges)
    :good => @explain_reply(poll)
  }
}

fn Overview.explain_reply(self, poll: Poll) -> Cause? {
  fault: PartFault = match poll.reply {
    :good(_) => return none
    :silence => :silent
    :wrong_rate(_) => :wrong_rate
    :overlapped(_) => :collision
    // Two senders that happen to be in step spoil the bits and leave the timing clean.
    :garbled => if @overlapping.has(poll.part) { :collision } else { :garbled }
  }

  if @has_failed_echo { return :withheld }
  if fault is :silent and @cut_before is some(first) and Int(poll.part) >= Int(first) {
    return :cut_before(first)
  }

  :part(poll.part, fault)
}
