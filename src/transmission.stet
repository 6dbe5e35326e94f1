// What the proofs mean by a reply on a clean wire. The command runs none of this.
import ./frame { Body, Message }

pub const frame_bits = frame.sync_bits + frame.reply_bits

// A reply whose bits each last from `shortest` to `longest`, which is at most 5% longer. Its rate
// may be anything from half to double the nominal one.
pub spec data Transmission {
  message: Message,
  shortest: Int,
  longest: Int,
  starts: [Int; frame_bits],  // when each bit begins

  // How late an edge is timed at the start of each bit, once the wire's rise time is taken off.
  errors: [Int; frame_bits],
  max_error: Int,
}
  where 25_000 <= shortest <= longest <= 100_000
    and 100 * longest <= 105 * shortest
    and 0 <= max_error <= 250
    and every error in errors { -max_error <= error <= max_error }
    and every bit in 1..frame_bits { shortest <= starts[bit] - starts[bit - 1] <= longest }

// The clock tolerance as README.md states it: 18,000 to 22,000 bit/s.
pub spec fn Transmission.is_within_tolerance(self) -> Bool {
  45_455 <= @shortest and @longest <= 55_555
}

// Under 17,940 or over 22,070 bit/s, which no error in timing can hide.
pub spec fn Transmission.is_beyond_tolerance(self) -> Bool {
  @shortest >= 55_740 or @longest <= 45_310
}

// A rate is taken over eight bits or more, which share the errors of two edges.
pub spec fn Transmission.error_per_bit(self) -> Int { (@max_error + 3) / 4 }

// Whether a measured rate is one of the sender's, but for those errors.
pub spec fn Transmission.has_rate(self, rate: Int) -> Bool {
  rate * (@shortest - @error_per_bit()) <= 1_000_000_000
    and (rate + 1) * (@longest + @error_per_bit()) > 1_000_000_000
}

pub spec fn Transmission.body(self) -> Body { frame.encode_reply(@message) }

// The first bit after this one that has another level, or `frame_bits` if there's none.
pub spec fn next_change(body: Body, bit: Int) -> Int {
  decreases frame_bits - bit
  claim result <= frame_bits and (result > bit or bit >= frame_bits) and result > 0

  if not (0 <= bit < frame_bits - 1) { return frame_bits }
  if frame.is_high(body, bit + 1) != frame.is_high(body, bit) {
    bit + 1
  } else {
    next_change(body, bit + 1)
  }
}

// The bit that an edge begins, or `frame_bits` if there's no such edge. Edges count from 0.
pub spec fn Transmission.bit_of(self, edge: Int) -> Int {
  claim 0 <= result <= frame_bits

  if edge <= 0 { 0 } else { next_change(@body(), @bit_of(edge - 1)) }
}

pub spec fn Transmission.has_edge(self, edge: Int) -> Bool { @bit_of(edge) < frame_bits }

pub spec fn Transmission.is_rising(self, edge: Int) -> Bool {
  @has_edge(edge) and frame.is_high(@body(), @bit_of(edge))
}

// When an edge seems to have been sent.
pub spec fn Transmission.time_of(self, edge: Int) -> Int {
  if @has_edge(edge) { @starts[@bit_of(edge)] + @errors[@bit_of(edge)] } else { 0 }
}

// When an edge reaches the tester, on a wire that takes `rise` to rise.
pub spec fn Transmission.arrival_of(self, edge: Int, rise: Int) -> Int {
  @time_of(edge) + if @is_rising(edge) { rise } else { 0 }
}
