// Sends pulses, and judges the wire by how they come back.
import ./timing
import ./wire { Wire }

pub type Verdict = good | slow | stuck_low | stuck_high | erratic

// What the tester heard of its own pulses during one poll.
pub data Echo {
  began_high: Bool,
  edges_sent: Size = 0,
  edges_heard: Size = 0,

  // What slow rises can't explain: a stray edge, a late fall, or a wire that never came back up.
  upsets: Size = 0,

  fastest_rise: Size? = none,
  slowest_rise: Size = 0,  // A rise that the next pulse cut off counts for as long as it had.
}

pub fn Echo.verdict(self) -> Verdict {
  // An echo is good exactly when each edge came back, promptly, and nothing else did.
  claim (result is :good)
    == (@began_high
      and @edges_heard == @edges_sent
      and @edges_sent > 0
      and @upsets == 0
      and @slowest_rise <= 10_000)

  // A wire is stuck exactly when it never moved.
  claim (result is :stuck_low) == (@edges_heard == 0 and not @began_high)
  claim (result is :stuck_high) == (@edges_heard == 0 and @began_high)

  // Edges are slow exactly when the rises are late by the same time, within 10%, with no upsets.
  claim (result is :slow)
    == (@began_high
      and @edges_heard > 0
      and @upsets == 0
      and @slowest_rise > 10_000
      and @fastest_rise is some(quickest)
      and 10 * @slowest_rise <= 11 * quickest)

  if @edges_heard == 0 {
    return if @began_high { :stuck_high } else { :stuck_low }
  }

  if not @began_high or @upsets > 0 { return :erratic }
  if @slowest_rise <= timing.max_lag {
    return if @edges_heard == @edges_sent { :good } else { :erratic }
  }

  // Capacitance delays every rise alike, while a passing short delays only some.
  fastest = @fastest_rise else return :erratic
  if @slowest_rise - fastest <= fastest / 10 { :slow } else { :erratic }
}

pub fn Echo.has_prompt_rise(self) -> Bool {
  @fastest_rise is some(fastest) and fastest <= timing.max_lag
}

pub fn Echo.new() -> Echo { Echo { began_high: Wire.is_high() } }

// Holds the wire low and then lets it go, each for a count of bits.
pub fn Echo.send_pulse(edit self, low_bits: Int, high_bits: Int) {
  @send_low(low_bits)
  end = Wire.now() + high_bits * timing.nominal_bit
  _ = @let_rise(end)
  @watch_until(end)
}

// A pulse that waits for the wire to rise, so it can time an edge that's slower than a whole bit.
pub fn Echo.send_probe(edit self, low_bits: Int, high_bits: Int = timing.pause_bits) {
  @send_low(low_bits)
  if not @let_rise(Wire.now() + timing.rise_timeout) { @upsets += 1 }
  @watch_until(Wire.now() + high_bits * timing.nominal_bit)
}

fn Echo.send_low(edit self, bits: Int) {
  start = Wire.now()
  Wire.pull_low()
  @edges_sent += 1
  if Wire.is_high() {
    if Wire.next_edge(start + timing.max_lag) is none { @upsets += 1 } else { @edges_heard += 1 }
  }

  @watch_until(start + bits * timing.nominal_bit)
}

// Releases the wire, and returns whether it was high by the deadline.
fn Echo.let_rise(edit self, deadline: Int) -> Bool {
  start = Wire.now()
  Wire.release()
  @edges_sent += 1
  if Wire.is_high() { return true }

  has_risen = Wire.next_edge(deadline) is not none
  rise = Wire.now() - start
  @slowest_rise = max(@slowest_rise, rise)
  if has_risen {
    @edges_heard += 1
    @fastest_rise = min(@fastest_rise else rise, rise)
  }

  has_risen
}

// The tester changes nothing meanwhile, so any edge is someone else's.
fn Echo.watch_until(edit self, deadline: Int) {
  while Wire.next_edge(deadline) is not none {
    @edges_heard += 1
    @upsets += 1
  }
}
