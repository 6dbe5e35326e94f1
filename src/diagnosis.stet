// Decides what's wrong with a bicycle, from its polls alone. Each poll that went wrong is put down
// to one cause, and a finding is a cause together with its polls.

part tally, tally_proof

import ./echo { Echo }
import ./listener { Reply }
import ./locate { Search }
import ./parts { Part }
import ./run { Run, is_ascending }
import ./tester { Poll }

pub type WireFault = short_to_ground | short_to_supply | passing_short | slow_edges
pub type PartFault = silent | wrong_rate | collision | wrong_bits

pub type Cause =
  | wire(WireFault)
  | cut_before(Part)
  | part(Part, PartFault)
  | withheld  // A reply was bad, but on a wire that can't be trusted.

// `cited` holds the indexes of its polls.
pub data Finding { cause: Cause, cited: List<Int> }

// A finding with fewer polls than this could be a fluke, and is only reported as a suspicion.
const min_firm_polls = 3

pub fn Finding.is_fault(self) -> Bool { @cause is not :withheld and @cited.size >= min_firm_polls }

// How the polls were taken. A single run says nothing of the cable beyond the parts that answer.
// But a search felt a fault through every stretch of its clean run, so none of those is cut.
pub type Procedure = single_run(last_part: Part) | search

// Whether a poll, taken by itself, is evidence for a cause.
spec fn supports(poll: Poll, cause: Cause) -> Bool {
  echo = poll.echo.verdict()
  match cause {
    :wire(:short_to_ground) => echo is :stuck_low
    :wire(:short_to_supply) => echo is :stuck_high
    :wire(:passing_short) => echo is :stuck_low | :stuck_high | :erratic or is_borderline(poll)
    :wire(:slow_edges) => echo is :slow
    :cut_before(first) => echo is :good and poll.reply is :silence and Int(poll.part) >= Int(first)
    :withheld => echo is :good and poll.reply is not :good(_)
    :part(part, fault) => echo is :good and poll.part == part and match fault {
      :silent => poll.reply is :silence
      :wrong_rate => poll.reply is :wrong_rate(_)
      :collision | :wrong_bits => poll.reply is :out_of_step(_) | :garbled
    }
  }
}

// What a cause needs of the run as a whole.
spec fn fits_run(cause: Cause, polls: [Poll], procedure: Procedure) -> Bool {
  match cause {
    :wire(:short_to_ground) => never_moved(polls, false)
    :wire(:short_to_supply) => never_moved(polls, true)
    :wire(:passing_short) =>
      has_short(polls) and not never_moved(polls, false) and not never_moved(polls, true)
    :wire(:slow_edges) => true
    :cut_before(first) => has_good_echoes(polls)
      and procedure is :single_run(last_part)
      and is_cut_before(first, polls, last_part)
    :withheld => not has_good_echoes(polls)
    :part(part, fault) => has_good_echoes(polls) and match fault {
      // A cut wouldn't explain it.
      :silent => procedure is not :single_run(last_part)
        or last_part is :battery
        or not is_silent_from(min(Int(part), Int(last_part) - 1), polls)
      :collision => not is_garbled_five_to_one(part, polls)
        and any poll in polls { poll.part == part and poll.reply is :out_of_step(_) }
      :wrong_rate | :wrong_bits => true
    }
  }
}

spec fn has_good_echoes(polls: [Poll]) -> Bool {
  every poll in polls { poll.echo.verdict() is :good }
}

spec fn has_short(polls: [Poll]) -> Bool {
  any poll in polls { poll.echo.verdict() is :stuck_low | :stuck_high | :erratic }
}

// The echo was slow, but not on every rise.
spec fn is_borderline(poll: Poll) -> Bool {
  poll.echo.verdict() is :slow and poll.echo.fastest_rise is some(quickest) and quickest <= 10_000
}

spec fn never_moved(polls: [Poll], is_high: Bool) -> Bool {
  every poll in polls {
    poll.echo.edges_heard == 0 and poll.echo.began_high == is_high
  }
}

// Two or more parts lie beyond a cut and never answer, and the part before it does.
spec fn is_cut_before(first: Part, polls: [Poll], last_part: Part) -> Bool {
  Int(first) < Int(last_part)
    and is_silent_from(Int(first), polls)
    and (first is :battery or not is_silent_from(Int(first) - 1, polls))
}

// Whether a finding has to cite a poll. Three kinds of poll support two causes each. A garbled
// reply counts toward a collision only if more of that part's replies were out of step. One that's
// out of step counts toward wrong bits only if at least five times as many were garbled. A
// borderline echo counts toward a short only if the run shows one.
spec fn counts_toward(poll: Poll, cause: Cause, polls: [Poll]) -> Bool {
  supports(poll, cause)
    and if cause is :part(part, fault) and poll.reply is :garbled {
      (fault is :collision) == is_mostly_out_of_step(part, polls)
    } else if cause is :part(part, fault) and poll.reply is :out_of_step(_) {
      (fault is :wrong_bits) == is_garbled_five_to_one(part, polls)
    } else if is_borderline(poll) {
      (cause is :wire(:passing_short)) == has_short(polls)
    } else {
      true
    }
}

// Whether a finding's citations are right.
spec fn cites_exactly(finding: Finding, polls: [Poll]) -> Bool {
  is_ascending(finding.cited)
    and (every index in finding.cited { 0 <= index < polls.size })
    and every index, poll in polls {
      finding.cited.has(index) == counts_toward(poll, finding.cause, polls)
    }
}

spec fn is_mostly_out_of_step(part: Part, polls: [Poll]) -> Bool {
  polls.count(poll => poll.part == part and poll.reply is :out_of_step(_))
    > polls.count(poll => poll.part == part and poll.reply is :garbled)
}

spec fn is_garbled_five_to_one(part: Part, polls: [Poll]) -> Bool {
  polls.count(poll => poll.part == part and poll.reply is :garbled)
    >= 5 * polls.count(poll => poll.part == part and poll.reply is :out_of_step(_))
}

spec fn is_silent_from(position: Int, polls: [Poll]) -> Bool {
  every poll in polls { Int(poll.part) < position or poll.reply is :silence }
}

pub spec fn went_well(poll: Poll) -> Bool {
  poll.echo.verdict() is :good and poll.reply is :good(_)
}

// Whether three or more of a run's polls count toward one cause, for which blame isn't withheld.
pub spec fn gives_fault(polls: [Poll], last_part: Part) -> Bool {
  any cause: Cause { is_firm(cause, polls, last_part) }
}

pub spec fn gives_cut_or_wrong_bits(polls: [Poll], last_part: Part) -> Bool {
  any cause: Cause {
    cause is :cut_before(_) | :part(_, :wrong_bits) and is_firm(cause, polls, last_part)
  }
}

spec fn is_firm(cause: Cause, polls: [Poll], last_part: Part) -> Bool {
  cause is not :withheld
    and fits_run(cause, polls, :single_run(last_part))
    and polls.count(poll => counts_toward(poll, cause, polls)) >= 3
}

// The findings of a single run, in the order of their first polls. A healthy bicycle has none.
pub fn diagnose(run: Run) -> List<Finding> {
  require run.start == 0

  // A finding cites all the polls that count toward it and no others, in order and once each. So
  // their number, which tells a fault from a suspicion, is neither padded nor cut short.
  claim every finding in result { finding.cited.size > 0 and cites_exactly(finding, run.polls) }

  // The run's other polls don't contradict a finding.
  claim every finding in result {
    fits_run(finding.cause, run.polls, :single_run(run.last_part))
  }

  // Every poll that went wrong is cited by exactly one finding, and no cause has two.
  claim has_distinct_causes(result) and has_distinct_polls(result)
  claim every index, poll in run.polls {
    went_well(poll) or any finding in result { finding.cited.has(index) }
  }

  // The last three claims follow from those above. They're restated on purpose, since each is a
  // rule that must always hold (NOTES.md), however the spec functions may change.

  // No part is blamed, for silence or anything else, if any echo failed.
  claim every finding in result {
    if finding.cause is :part(_, _) {
      every poll in run.polls { poll.echo.verdict() is :good }
    }
  }

  // No part is said to have a twin when its garbled replies outnumber those out of step five to
  // one.
  claim every finding in result {
    if finding.cause is :part(part, :collision) { not is_garbled_five_to_one(part, run.polls) }
  }

  // A bicycle is called healthy exactly when every poll went well.
  claim result.is_empty() == every poll in run.polls { went_well(poll) }

  causes = explain_each(run.polls, :single_run(run.last_part))
  findings = gather(causes)

  // Of the findings, only the one with a poll's own cause has to cite it.
  prove every finding in findings {
    every index, poll in run.polls {
      counts_toward(poll, finding.cause, run.polls) == (causes[index] == finding.cause)
    }
  } by {
    // No poll counts toward two causes that both fit its run.
    if causes[index] is some(cause) {
      cause_is_unique(run.polls, :single_run(run.last_part), poll, cause, finding.cause)
    }
  }

  findings
}

// Judges each run by itself, and joins the findings that have the same cause.
pub fn diagnose_search(search: Search) -> List<Finding> {
  // No part is blamed on polls from a run in which any echo failed, nor when it's unplugged.
  claim every finding in result {
    if finding.cause is :part(part, _) {
      Int(part) <= Int(search.last_run().last_part) and every run in search.runs {
        every index in finding.cited {
          if run.has_index(index) { not locate.felt_fault(run) }
        }
      }
    }
  }

  claim every finding in result { finding.cause is not :cut_before(_) }

  // Every finding cites polls, in order and once each, and no cause has two findings.
  claim result.size > 0 and has_distinct_causes(result)
  claim every finding in result {
    finding.cited.size > 0 and is_ascending(finding.cited) and every index in finding.cited {
      any run in search.runs { run.has_index(index) }
    }
  }

  // Each poll that's cited counts toward its finding, going by its own run alone.
  claim every finding in result {
    every index in finding.cited { is_explained_in_run(search, index, finding.cause) }
  }

  // Every poll that went wrong, in any run, is cited by exactly one finding.
  claim has_distinct_polls(result)
  claim every run in search.runs {
    every at, poll in run.polls {
      went_well(poll) or any finding in result { finding.cited.has(run.start + at) }
    }
  }

  var causes = List<Cause?>()
  for at, run in search.runs {
    invariant causes.size == if at == 0 { 0 } else { search.runs[at - 1].end() }
    invariant every index, cause in causes { is_explained_in_run(search, index, cause) }

    causes.append(explain_each(run.polls, :search))
  }

  // This keeps the proof quick that no poll is left out.
  prove every run in search.runs {
    every at, poll in run.polls {
      run.start + at < causes.size and (went_well(poll) or causes[run.start + at] is not none)
    }
  }

  gather(causes)
}

spec fn is_explained_in_run(search: Search, index: Int, cause: Cause?) -> Bool {
  any run in search.runs {
    run.has_index(index) and is_explained(run.polls[index - run.start], cause, run.polls, :search)
  }
}

// Whether a poll of a run has this cause, or has none because it went well.
spec fn is_explained(poll: Poll, explained: Cause?, polls: [Poll], procedure: Procedure) -> Bool {
  cause = explained else return went_well(poll)
  fits_run(cause, polls, procedure) and counts_toward(poll, cause, polls)
}

// The cause of each of a run's polls, which is none for a poll that went well.
fn explain_each(polls: [Poll], procedure: Procedure) -> List<Cause?> {
  claim result.size == polls.size
  claim every index, poll in polls { is_explained(poll, result[index], polls, procedure) }

  tally = tally_of(polls)
  prove every index, poll in polls {
    is_explained(poll, tally.explain(poll, procedure), polls, procedure)
  } by {
    cause_is_right(tally, polls, procedure, index)
  }

  polls.map(poll => tally.explain(poll, procedure))
}

// Makes one finding for each cause, in the order of their first polls.
fn gather(causes: [Cause?]) -> List<Finding> {
  claim is_gathered(result, causes, causes.size)

  var findings = List<Finding>()
  for index, explained in causes {
    invariant is_gathered(findings, causes, index)

    cause = explained else continue
    if findings.find_where(finding => finding.cause == cause) is some(known) {
      findings[known].cited.push(index)
    } else {
      findings.push(Finding { cause, cited: [index] })
    }
  }

  findings
}

// Whether each poll before `end` is cited once, by the only finding that has its cause.
spec fn is_gathered(findings: [Finding], causes: [Cause?], end: Int) -> Bool {
  has_distinct_causes(findings)
    and (every finding in findings {
      finding.cited.size > 0
        and is_ascending(finding.cited)
        and every index in finding.cited { 0 <= index < end }
    })
    and every index, cause in causes {
      if index < end {
        (cause is none or any finding in findings { finding.cause == cause })
          and every finding in findings { finding.cited.has(index) == (finding.cause == cause) }
      }
    }
}

spec fn has_distinct_causes(findings: [Finding]) -> Bool {
  every later in 0..findings.size {
    every earlier in 0..later { findings[earlier].cause != findings[later].cause }
  }
}

spec fn has_distinct_polls(findings: [Finding]) -> Bool {
  every later in 0..findings.size {
    every earlier in 0..later {
      every index in findings[earlier].cited { not findings[later].cited.has(index) }
    }
  }
}

proof fn cause_is_unique(
  polls: [Poll],
  procedure: Procedure,
  poll: Poll,
  one: Cause,
  other: Cause,
) {
  require fits_run(one, polls, procedure) and fits_run(other, polls, procedure)
  claim if counts_toward(poll, one, polls) and counts_toward(poll, other, polls) { one == other }
}
