// Tells whether a run's polls give a FAULT so far, and whether one is for a cut or for wrong bits,
// in a time that doesn't grow with the run.
part of diagnosis

// How many of one part's replies went wrong in each way.
data BadReplies { silent: Int = 0, wrong_rate: Int = 0, out_of_step: Int = 0, garbled: Int = 0 }

// How many polls went wrong in each way that the diagnosis tells apart.
pub type Tally {
  shorted: Int = 0,
  borderline: Int = 0,  // The echo was slow, but not on every rise.
  slow: Int = 0,
  replies: [BadReplies; 5] = [BadReplies {}; 5],  // by the part's position
  reached: Size = 0,  // how many parts there are up to the farthest that has answered
}

// Whether it's the tally of just these polls.
pub spec fn Tally.is_of(self, polls: [Poll]) -> Bool {
  @shorted == polls.count(poll => poll.echo.verdict() is :stuck_low | :stuck_high | :erratic)
    and @borderline == polls.count(poll => is_borderline(poll))
    and @slow == polls.count(poll => poll.echo.verdict() is :slow and not is_borderline(poll))
    and (every part: Part { @replies[Int(part)].is_of(part, polls) })
    and every part: Part { (@reached <= Int(part)) == is_silent_from(Int(part), polls) }
}

spec fn BadReplies.is_of(self, part: Part, polls: [Poll]) -> Bool {
  @silent == polls.count(poll => poll.part == part and poll.reply is :silence)
    and @wrong_rate == polls.count(poll => poll.part == part and poll.reply is :wrong_rate(_))
    and @out_of_step == polls.count(poll => poll.part == part and poll.reply is :out_of_step(_))
    and @garbled == polls.count(poll => poll.part == part and poll.reply is :garbled)
}

pub fn Tally.new() -> Tally { Tally {} }

pub fn Tally.plus(self, poll: Poll) -> Tally {
  var next = self
  match poll.echo.verdict() {
    :good => {}
    :stuck_low | :stuck_high | :erratic => next.shorted += 1
    :slow if poll.echo.has_prompt_rise() => next.borderline += 1
    :slow => next.slow += 1
  }

  if poll.reply is not :silence { next.reached = max(@reached, Int(poll.part) + 1) }
  edit own = next.replies[Int(poll.part)]
  match poll.reply {
    :good(_) => {}
    :silence => own.silent += 1
    :wrong_rate(_) => own.wrong_rate += 1
    :out_of_step(_) => own.out_of_step += 1
    :garbled => own.garbled += 1
  }

  next
}

// This agrees with `diagnose` from the third round on. By then a cut needs no count of its own,
// since each part beyond it has been silent often enough to make a fault.
pub fn Tally.shows_fault(self) -> Bool {
  if @shorted > 0 { return max(@shorted + @borderline, @slow) >= min_firm_polls }
  if @borderline + @slow > 0 { return @borderline + @slow >= min_firm_polls }
  @replies.any(own => own.largest_finding() >= min_firm_polls)
}

// This too agrees with `diagnose` from the third round on.
pub fn Tally.shows_cut_or_wrong_bits(self, last_part: Part) -> Bool {
  if @shorted + @borderline + @slow > 0 { return false }
  @reached < Int(last_part) or @replies.any(own => own.shows_wrong_bits())
}

fn BadReplies.shows_wrong_bits(self) -> Bool {
  @garbled >= @out_of_step and @garbled >= min_firm_polls
}

// It leaves out any replies out of step that count toward wrong bits. Those only join five or more
// garbled ones, which make a fault already.
fn BadReplies.largest_finding(self) -> Int {
  spoiled = if @out_of_step > @garbled { @out_of_step + @garbled } else { @garbled }
  max(spoiled, max(@silent, @wrong_rate))
}
