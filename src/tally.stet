// Sums up a run's polls, and holds the rules by which a poll's cause depends on the rest of its
// run. The diagnosis asks it for each poll's cause. A quick run asks it whether there's a FAULT so
// far, which takes a time that doesn't grow with the run.
part of diagnosis

// How many echoes there were, and how many of them failed in each way.
data Echoes {
  total: Size = 0,
  stuck_low: Size = 0,
  stuck_high: Size = 0,
  erratic: Size = 0,
  borderline: Size = 0,  // The echo was slow, but not on every rise.
  slow: Size = 0,
}

// How many of one part's replies went wrong in each way.
data BadReplies { silent: Size = 0, wrong_rate: Size = 0, out_of_step: Size = 0, garbled: Size = 0 }

pub type Tally {
  echoes: Echoes = Echoes {},
  replies: [BadReplies; 5] = [BadReplies {}; 5],  // by the part's position
  silent_from: Size = 0,                          // No part has answered from this position on.
}

pub fn Tally.new() -> Tally { Tally {} }

pub fn Tally.add(edit self, poll: Poll) {
  position = Int(poll.part)
  @echoes = @echoes.plus(poll.echo)
  @replies[position] = @replies[position].plus(poll.reply)
  if poll.reply is not :silence { @silent_from = max(@silent_from, position + 1) }
}

// What the tally would be with one more poll.
pub fn Tally.plus(self, poll: Poll) -> Tally {
  var next = self
  next.add(poll)
  next
}

fn Echoes.plus(self, heard: Echo) -> Echoes {
  var next = self
  next.total += 1
  match heard.verdict() {
    :good => {}
    :stuck_low => next.stuck_low += 1
    :stuck_high => next.stuck_high += 1
    :erratic => next.erratic += 1
    :slow if heard.has_prompt_rise() => next.borderline += 1
    :slow => next.slow += 1
  }

  next
}

fn BadReplies.plus(self, reply: Reply) -> BadReplies {
  var next = self
  match reply {
    :good(_) => {}
    :silence => next.silent += 1
    :wrong_rate(_) => next.wrong_rate += 1
    :out_of_step(_) => next.out_of_step += 1
    :garbled => next.garbled += 1
  }

  next
}

fn tally_of(polls: [Poll]) -> Tally {
  claim result.is_of(polls)

  var tally = Tally()
  for index, poll in polls {
    // It's the tally of the polls so far.
    invariant tally.is_of(polls[..index])

    proof tally_keeps_up(tally, polls[..index], poll)
    tally.add(poll)
  }

  tally
}

// The cause of one of the polls that were tallied. It's none for a poll that went well.
fn Tally.explain(self, poll: Poll, procedure: Procedure) -> Cause? {
  match poll.echo.verdict() {
    :stuck_low | :stuck_high | :erratic => :wire(@echoes.fault_of_shorted())
    :slow if poll.echo.has_prompt_rise() => :wire(@echoes.fault_of_borderline())
    :slow => :wire(:slow_edges)
    :good => @explain_reply(poll, procedure)
  }
}

fn Tally.explain_reply(self, poll: Poll, procedure: Procedure) -> Cause? {
  own = @replies[Int(poll.part)]
  fault: PartFault = match poll.reply {
    :good(_) => return none
    :silence => :silent
    :wrong_rate(_) => :wrong_rate
    :out_of_step(_) => own.fault_of_out_of_step()
    :garbled => own.fault_of_garbled()
  }

  if @echoes.has_failed() { return :withheld }
  if procedure is :single_run(last_part)
      and @cut_before(last_part) is some(first)
      and not first.is_beyond(poll.part) {
    return :cut_before(first)
  }

  :part(poll.part, fault)
}

// Whether the diagnosis of these polls has a FAULT.
pub fn Tally.shows_fault(self, last_part: Part) -> Bool {
  if @echoes.has_failed() {
    return WireFault.all.any(fault => @echoes.count_toward(fault) >= min_firm_polls)
  }

  // Silences that are enough for a part's FAULT are enough for that of a cut which takes them over.
  @shows_cut(last_part) or PartFault.all.any(fault => @shows_part_fault(fault))
}

pub fn Tally.shows_cut_or_wrong_bits(self, last_part: Part) -> Bool {
  not @echoes.has_failed() and (@shows_cut(last_part) or @shows_part_fault(:wrong_bits))
}

fn Tally.shows_part_fault(self, fault: PartFault) -> Bool {
  @replies.any(own => own.count_toward(fault) >= min_firm_polls)
}

fn Tally.shows_cut(self, last_part: Part) -> Bool {
  @cut_before(last_part) is some(first)
    and @replies[Int(first)..].sum(own => own.silent) >= min_firm_polls
}

// If the last two or more parts on the cable never answer, one cut is likelier than several deaths.
fn Tally.cut_before(self, last_part: Part) -> Part? {
  if @silent_from < Int(last_part) { Part.all[@silent_from] } else { none }
}

fn Echoes.shorted(self) -> Int { @stuck_low + @stuck_high + @erratic }

fn Echoes.has_failed(self) -> Bool { @shorted() + @borderline + @slow > 0 }

fn Echoes.fault_of_shorted(self) -> WireFault {
  if @stuck_low == @total { return :short_to_ground }
  if @stuck_high == @total { return :short_to_supply }
  :passing_short
}

// On a wire that's near the limit, a short can nudge a rise past it.
fn Echoes.fault_of_borderline(self) -> WireFault {
  if @shorted() > 0 { :passing_short } else { :slow_edges }
}

fn Echoes.count_toward(self, fault: WireFault) -> Int {
  var count = 0
  if fault == @fault_of_shorted() { count += @shorted() }
  if fault == @fault_of_borderline() { count += @borderline }
  if fault is :slow_edges { count += @slow }
  count
}

// Two senders that happen to be in step spoil the bits and leave the timing clean. But they seldom
// are, so one stray edge doesn't explain many garbled replies.
fn BadReplies.fault_of_garbled(self) -> PartFault {
  if @out_of_step > @garbled { :collision } else { :wrong_bits }
}

// A lone sender with wrong bits and a sliding clock is out of step now and then. It's taken to be
// alone if it has at least this many garbled replies for each of those.
const lone_sender_ratio = 5

fn BadReplies.fault_of_out_of_step(self) -> PartFault {
  if @garbled >= lone_sender_ratio * @out_of_step { :wrong_bits } else { :collision }
}

fn BadReplies.count_toward(self, fault: PartFault) -> Int {
  var count = 0
  if fault is :silent { count += @silent }
  if fault is :wrong_rate { count += @wrong_rate }
  if fault == @fault_of_out_of_step() { count += @out_of_step }
  if fault == @fault_of_garbled() { count += @garbled }
  count
}

// Whether it's the tally of just these polls.
pub spec fn Tally.is_of(self, polls: [Poll]) -> Bool {
  @echoes.is_of(polls)
    and (every part: Part { @replies[Int(part)].is_of(part, polls) })
    and every part: Part {
      (@silent_from <= Int(part)) == is_silent_from(Int(part), polls)
    }
}

spec fn Echoes.is_of(self, polls: [Poll]) -> Bool {
  @total == polls.size
    and @stuck_low == polls.count(poll => poll.echo.verdict() is :stuck_low)
    and @stuck_high == polls.count(poll => poll.echo.verdict() is :stuck_high)
    and @erratic == polls.count(poll => poll.echo.verdict() is :erratic)
    and @borderline == polls.count(poll => is_borderline(poll))
    and @slow == polls.count(poll => poll.echo.verdict() is :slow and not is_borderline(poll))
}

spec fn BadReplies.is_of(self, part: Part, polls: [Poll]) -> Bool {
  @silent == polls.count(poll => poll.part == part and poll.reply is :silence)
    and @wrong_rate == polls.count(poll => poll.part == part and poll.reply is :wrong_rate(_))
    and @out_of_step == polls.count(poll => poll.part == part and poll.reply is :out_of_step(_))
    and @garbled == polls.count(poll => poll.part == part and poll.reply is :garbled)
}
