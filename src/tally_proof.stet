// The proof that a Tally gives each poll its right cause, and shows a fault just when the diagnosis
// of its polls has one.
part of diagnosis

pub proof fn tally_keeps_up(tally: Tally, polls: [Poll], poll: Poll) {
  require tally.is_of(polls)
  claim tally.plus(poll).is_of(polls + [poll])

  echoes_keep_up(tally.echoes, polls, poll)
  prove every part: Part {
    tally.plus(poll).replies[Int(part)].is_of(part, polls + [poll])
  } by {
    replies_keep_up(tally.replies[Int(part)], part, polls, poll)
  }
}

proof fn echoes_keep_up(echoes: Echoes, polls: [Poll], poll: Poll) {
  require echoes.is_of(polls)
  claim echoes.plus(poll.echo).is_of(polls + [poll])
}

proof fn replies_keep_up(own: BadReplies, part: Part, polls: [Poll], poll: Poll) {
  require own.is_of(part, polls)
  claim (if poll.part == part { own.plus(poll.reply) } else { own }).is_of(part, polls + [poll])
}

proof fn cause_is_right(tally: Tally, polls: [Poll], procedure: Procedure, index: Int) {
  require 0 <= index < polls.size and tally.is_of(polls)
  claim is_explained(polls[index], tally.explain(polls[index], procedure), polls, procedure)

  echoes_are_summed_up(tally.echoes, polls)
  prove tally.replies[Int(polls[index].part)].is_of(polls[index].part, polls)
}

proof fn echoes_are_summed_up(echoes: Echoes, polls: [Poll]) {
  require echoes.is_of(polls)
  claim echoes.has_failed() == not has_good_echoes(polls)
  claim (echoes.shorted() > 0) == has_short(polls)
  claim (echoes.stuck_low == echoes.total) == never_moved(polls, false)
  claim (echoes.stuck_high == echoes.total) == never_moved(polls, true)
}

proof fn cut_is_found(tally: Tally, polls: [Poll], last_part: Part) {
  require tally.is_of(polls)
  claim (tally.cut_before(last_part) is not none)
    == (last_part is not :battery and is_silent_from(Int(last_part) - 1, polls))
  claim every first: Part {
    (tally.cut_before(last_part) == first) == is_cut_before(first, polls, last_part)
  }
}

// So the faults that a run stops or goes on by are the FAULTs among its findings.
pub proof fn fault_is_reported(run: Run) {
  require run.start == 0
  claim gives_fault(run.polls, run.last_part) == any finding in diagnose(run) { finding.is_fault() }
  claim gives_cut_or_wrong_bits(run.polls, run.last_part) == any finding in diagnose(run) {
    finding.cause is :cut_before(_) | :part(_, :wrong_bits) and finding.is_fault()
  }

  findings = diagnose(run)
  prove every finding in findings {
    finding.is_fault() == is_firm(finding.cause, run.polls, run.last_part)
  } by {
    citations_are_counted(finding.cited, finding.cause, run.polls, run.polls.size)
  }

  prove every cause: Cause {
    if is_firm(cause, run.polls, run.last_part) {
      any finding in findings { finding.cause == cause }
    }
  } by {
    if run.polls.find_where(poll => counts_toward(poll, cause, run.polls)) is some(index) {
      prove every finding in findings {
        if finding.cited.has(index) { finding.cause == cause }
      } by {
        cause_is_unique(
          run.polls,
          :single_run(run.last_part),
          run.polls[index],
          cause,
          finding.cause,
        )
      }
    }
  }
}

proof fn citations_are_counted(cited: [Int], cause: Cause, polls: [Poll], end: Int) {
  require 0 <= end <= polls.size and is_ascending(cited)
  require every index in cited { 0 <= index < end }
  require every index in 0..end {
    cited.has(index) == counts_toward(polls[index], cause, polls)
  }

  claim cited.size == polls[..end].count(poll => counts_toward(poll, cause, polls))
  decreases end

  if end > 0 {
    earlier = if cited.has(end - 1) { cited[..cited.size - 1] } else { cited }
    citations_are_counted(earlier, cause, polls, end - 1)
  }
}

pub proof fn tally_is_right(tally: Tally, polls: [Poll], last_part: Part) {
  require tally.is_of(polls)
  claim tally.shows_fault(last_part) == gives_fault(polls, last_part)
  claim tally.shows_cut_or_wrong_bits(last_part) == gives_cut_or_wrong_bits(polls, last_part)

  echoes_are_summed_up(tally.echoes, polls)
  if has_good_echoes(polls) {
    replies_are_tallied(tally, polls, last_part)
    cut_is_tallied(tally, polls, last_part)
    wrong_bits_are_tallied(tally, polls, last_part)
  } else {
    echoes_are_tallied(tally, polls, last_part)
  }
}

proof fn echoes_are_tallied(tally: Tally, polls: [Poll], last_part: Part) {
  require tally.echoes.is_of(polls) and not has_good_echoes(polls)
  claim tally.shows_fault(last_part) == gives_fault(polls, last_part)

  echoes_are_summed_up(tally.echoes, polls)
  prove every fault: WireFault {
    is_firm(:wire(fault), polls, last_part) == (tally.echoes.count_toward(fault) >= 3)
  } by {
    echoes_are_counted(tally.echoes, fault, polls)
  }
}

proof fn echoes_are_counted(echoes: Echoes, fault: WireFault, polls: [Poll]) {
  require echoes.is_of(polls)
  claim echoes.count_toward(fault)
      == if fits_run(:wire(fault), polls, :search) {
        polls.count(poll => counts_toward(poll, :wire(fault), polls))
      } else {
        0
      } by {
    cases fault
    cases has_short(polls)
  }

  echoes_are_summed_up(echoes, polls)
}

proof fn replies_are_tallied(tally: Tally, polls: [Poll], last_part: Part) {
  require tally.is_of(polls) and has_good_echoes(polls)
  claim tally.shows_fault(last_part) == gives_fault(polls, last_part)

  echoes_are_summed_up(tally.echoes, polls)
  cut_is_tallied(tally, polls, last_part)
  prove every part: Part, fault: PartFault {
    count = tally.replies[Int(part)].count_toward(fault)
    (if count >= 3 { gives_fault(polls, last_part) })
      and if is_firm(:part(part, fault), polls, last_part) { count >= 3 }
  } by {
    replies_are_counted(tally.replies[Int(part)], part, fault, polls)
    bad_replies_give_fault(tally, part, fault, polls, last_part)
  }
}

proof fn cut_is_tallied(tally: Tally, polls: [Poll], last_part: Part) {
  require tally.is_of(polls) and has_good_echoes(polls)
  claim tally.shows_cut(last_part)
    == any first: Part { is_firm(:cut_before(first), polls, last_part) }

  cut_is_found(tally, polls, last_part)
  if tally.cut_before(last_part) is some(first) {
    silences_are_counted(tally, polls, Int(first))
    prove tally.shows_cut(last_part) == is_firm(:cut_before(first), polls, last_part)
  }
}

proof fn silences_are_counted(tally: Tally, polls: [Poll], position: Int) {
  require tally.is_of(polls) and 0 <= position <= 5
  claim tally.replies[position..].sum(own => own.silent)
    == polls.count(poll => Int(poll.part) >= position and poll.reply is :silence)
  decreases 5 - position

  if position < 5 {
    prove tally.replies[position].is_of(Part.all[position], polls)
    silences_are_counted(tally, polls, position + 1)
  }
}

proof fn wrong_bits_are_tallied(tally: Tally, polls: [Poll], last_part: Part) {
  require tally.is_of(polls) and has_good_echoes(polls)
  claim every part: Part {
    (tally.replies[Int(part)].count_toward(:wrong_bits) >= 3)
      == is_firm(:part(part, :wrong_bits), polls, last_part)
  } by {
    replies_are_counted(tally.replies[Int(part)], part, :wrong_bits, polls)
  }
}

proof fn bad_replies_give_fault(
  tally: Tally,
  part: Part,
  fault: PartFault,
  polls: [Poll],
  last_part: Part,
) {
  require tally.is_of(polls) and has_good_echoes(polls)

  spec count = polls.count(poll => counts_toward(poll, :part(part, fault), polls))
  claim if count >= 3 { gives_fault(polls, last_part) }

  cause: Cause = if fault is :silent
      and tally.cut_before(last_part) is some(first)
      and Int(part) >= Int(first) {
    :cut_before(first)
  } else {
    :part(part, fault)
  }

  prove if count >= 3 { is_firm(cause, polls, last_part) } by { cases fault }
}

proof fn replies_are_counted(own: BadReplies, part: Part, fault: PartFault, polls: [Poll]) {
  require own.is_of(part, polls) and has_good_echoes(polls)
  claim own.count_toward(fault)
      == polls.count(poll => counts_toward(poll, :part(part, fault), polls)) by {
    cases fault
  }
}
