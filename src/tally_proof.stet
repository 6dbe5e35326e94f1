// The proof that a Tally shows a fault just when the diagnosis of its polls has one.
part of diagnosis

pub proof fn tally_keeps_up(tally: Tally, polls: [Poll], poll: Poll) {
  require tally.is_of(polls)
  claim tally.plus(poll).is_of(polls + [poll])
}

// So the faults that a run stops or goes on by are the FAULTs among its findings.
pub proof fn fault_is_reported(polls: [Poll], last_part: Part) {
  claim gives_fault(polls, last_part)
    == any finding in diagnose(polls, last_part) { finding.is_fault() }
  claim gives_cut_or_wrong_bits(polls, last_part) == any finding in diagnose(polls, last_part) {
    finding.cause is :cut_before(_) | :part(_, :wrong_bits) and finding.is_fault()
  }

  findings = diagnose(polls, last_part)
  prove every finding in findings {
    finding.is_fault() == is_firm(finding.cause, polls, last_part)
  } by {
    citations_are_counted(finding.cited, finding.cause, polls, polls.size)
  }

  prove every cause: Cause {
    if is_firm(cause, polls, last_part) {
      any finding in findings { finding.cause == cause }
    }
  } by {
    if polls.find_where(poll => counts_toward(poll, cause, polls)) is some(index) {
      prove every finding in findings {
        if finding.cited.has(index) { finding.cause == cause }
      } by {
        cause_is_unique(polls, :single_run(last_part), polls[index], cause, finding.cause)
      }
    }
  }
}

proof fn citations_are_counted(cited: [Int], cause: Cause, polls: [Poll], end: Int) {
  require 0 <= end <= polls.size and is_ascending(cited)
  require every index in cited { 0 <= index < end }
  require every index in 0..end {
    cited.has(index) == counts_toward(polls[index], cause, polls)
  }

  claim cited.size == polls[..end].count(poll => counts_toward(poll, cause, polls))
  decreases end

  if end > 0 {
    earlier = if cited.has(end - 1) { cited[..cited.size - 1] } else { cited }
    citations_are_counted(earlier, cause, polls, end - 1)
  }
}

pub proof fn tally_is_right(tally: Tally, polls: [Poll], last_part: Part) {
  require tally.is_of(polls) and polls.count(poll => poll.part == last_part) >= 3
  claim tally.shows_fault() == gives_fault(polls, last_part)
  claim tally.shows_cut_or_wrong_bits(last_part) == gives_cut_or_wrong_bits(polls, last_part)

  if has_good_echoes(polls) {
    replies_are_tallied(tally, polls, last_part)
    cut_is_tallied(tally, polls, last_part)
    wrong_bits_are_tallied(tally, polls, last_part)
  } else {
    echoes_are_tallied(tally, polls, last_part)
  }
}

proof fn echoes_are_tallied(tally: Tally, polls: [Poll], last_part: Part) {
  require tally.is_of(polls) and not has_good_echoes(polls)
  claim tally.shows_fault() == gives_fault(polls, last_part)

  echoes_are_counted(tally, polls)
  prove has_short(polls) == (tally.shorted > 0)
  prove tally.shorted + tally.borderline + tally.slow > 0
  prove is_firm(:wire(:slow_edges), polls, last_part)
    == (tally.slow + (if has_short(polls) { 0 } else { tally.borderline }) >= 3)
  prove (is_firm(:wire(:short_to_ground), polls, last_part)
      or is_firm(:wire(:short_to_supply), polls, last_part)
      or is_firm(:wire(:passing_short), polls, last_part))
    == (has_short(polls) and tally.shorted + tally.borderline >= 3)
}

proof fn echoes_are_counted(tally: Tally, polls: [Poll]) {
  require tally.is_of(polls)
  claim polls.count(poll => counts_toward(poll, :wire(:slow_edges), polls))
      == tally.slow + if has_short(polls) { 0 } else { tally.borderline } by {
    cases has_short(polls)
  }

  claim polls.count(poll => counts_toward(poll, :wire(:passing_short), polls))
      == tally.shorted + if has_short(polls) { tally.borderline } else { 0 } by {
    cases has_short(polls)
  }

  claim if never_moved(polls, false) {
    polls.count(poll => counts_toward(poll, :wire(:short_to_ground), polls)) == tally.shorted
      and tally.borderline == 0
  }

  claim if never_moved(polls, true) {
    polls.count(poll => counts_toward(poll, :wire(:short_to_supply), polls)) == tally.shorted
      and tally.borderline == 0
  }
}

proof fn replies_are_tallied(tally: Tally, polls: [Poll], last_part: Part) {
  require tally.is_of(polls) and has_good_echoes(polls)
  require polls.count(poll => poll.part == last_part) >= 3
  claim tally.shows_fault() == gives_fault(polls, last_part)

  prove tally.shorted == 0 and tally.borderline == 0 and tally.slow == 0
  prove every part: Part {
    if tally.replies[Int(part)].largest_finding() >= 3 { gives_fault(polls, last_part) }
  } by {
    bad_replies_give_fault(tally.replies[Int(part)], part, polls, last_part)
  }

  prove every cause: Cause {
    if is_firm(cause, polls, last_part) { tally.shows_fault() }
  } by {
    part = if cause is :part(blamed, _) { blamed } else { last_part }
    fault_has_bad_replies(tally.replies[Int(part)], part, cause, polls, last_part)
  }
}

proof fn cut_is_tallied(tally: Tally, polls: [Poll], last_part: Part) {
  require tally.is_of(polls) and has_good_echoes(polls)
  require polls.count(poll => poll.part == last_part) >= 3
  claim (tally.reached < Int(last_part))
    == any first: Part { is_firm(:cut_before(first), polls, last_part) }

  prove every first: Part {
    if tally.reached == Int(first) and Int(first) < Int(last_part) {
      is_firm(:cut_before(first), polls, last_part)
    }
  }

  prove if tally.reached < Int(last_part) { Int(Part.all[tally.reached]) == tally.reached }
}

proof fn wrong_bits_are_tallied(tally: Tally, polls: [Poll], last_part: Part) {
  require tally.is_of(polls) and has_good_echoes(polls)
  claim every part: Part {
    tally.replies[Int(part)].shows_wrong_bits()
      == is_firm(:part(part, :wrong_bits), polls, last_part)
  } by {
    replies_are_counted(tally.replies[Int(part)], part, polls)
  }
}

proof fn bad_replies_give_fault(own: BadReplies, part: Part, polls: [Poll], last_part: Part) {
  require own.is_of(part, polls) and has_good_echoes(polls)
  claim if own.largest_finding() >= 3 { gives_fault(polls, last_part) }

  replies_are_counted(own, part, polls)
  prove if own.wrong_rate >= 3 { is_firm(:part(part, :wrong_rate), polls, last_part) }
  prove if own.out_of_step > own.garbled and own.out_of_step + own.garbled >= 3 {
    is_firm(:part(part, :collision), polls, last_part)
  }

  prove if own.out_of_step <= own.garbled and own.garbled >= 3 {
    is_firm(:part(part, :wrong_bits), polls, last_part)
  }

  silence: Cause = if find_cut(polls, last_part) is some(first) and Int(part) >= Int(first) {
    :cut_before(first)
  } else {
    :part(part, :silent)
  }

  prove if own.silent >= 3 { is_firm(silence, polls, last_part) }
}

proof fn fault_has_bad_replies(
  own: BadReplies,
  part: Part,
  cause: Cause,
  polls: [Poll],
  last_part: Part,
) {
  require own.is_of(part, polls) and has_good_echoes(polls)
  require polls.count(poll => poll.part == last_part) >= 3
  require part == if cause is :part(blamed, _) { blamed } else { last_part }
  claim if is_firm(cause, polls, last_part) { own.largest_finding() >= 3 }

  replies_are_counted(own, part, polls)
}

proof fn replies_are_counted(own: BadReplies, part: Part, polls: [Poll]) {
  require own.is_of(part, polls) and has_good_echoes(polls)
  claim every fault: PartFault {
    polls.count(poll => counts_toward(poll, :part(part, fault), polls)) == match fault {
      :silent => own.silent
      :wrong_rate => own.wrong_rate
      :collision => (if own.garbled >= 5 * own.out_of_step { 0 } else { own.out_of_step })
        + if own.out_of_step > own.garbled { own.garbled } else { 0 }
      :wrong_bits => (if own.out_of_step > own.garbled { 0 } else { own.garbled })
        + if own.garbled >= 5 * own.out_of_step { own.out_of_step } else { 0 }
    }
  } by {
    cases fault
  }
}
