// The proof that the decoder follows any Transmission, edge by edge, and ends with its message.
part of decoder

// Whether the decoder is in step, having been given each pulse up to this edge.
pub spec fn Decoder.has_reached(self, sent: Transmission, edge: Int) -> Bool {
  edge >= 0
    and @misfit is none
    and @position == sent.bit_of(edge)
    and @body == body_so_far(sent.body(), @position)
    and (edge == 0 or @window.holds(sent, edge))
    and (edge < frame.sync_bits or (@sync_rate is some(rate) and sent.has_rate(rate)))
}

// `add_pulse` in a form that claims can call.
pub fn Decoder.after_pulse(self, time: Int) -> Decoder {
  var next = self
  next.add_pulse(time)
  next
}

pub proof fn stays_in_step(decoder: Decoder, sent: Transmission, edge: Int) {
  require decoder.has_reached(sent, edge) and sent.has_edge(edge + 1)

  spec width = sent.time_of(edge + 1) - sent.time_of(edge)
  claim 1 <= width <= 1_000_000
  claim decoder.after_pulse(width).has_reached(sent, edge + 1)

  spec bit_count = sent.bit_of(edge + 1) - sent.bit_of(edge)
  edge_begins_one_pulse(sent, edge)
  sync_has_every_edge(sent, edge)
  sync_has_every_edge(sent, edge + 1)
  edges_keep_time(sent, edge, edge + 1)
  if edge > 0 {
    pulse_is_counted(decoder.window, sent, edge)
    window_slides(decoder.window, sent, edge, width, bit_count)
  }

  spec next = decoder.after_pulse(width)
  prove next.window.holds(sent, edge + 1)
  if edge + 1 == frame.sync_bits { rate_is_measured(next.window, sent, edge + 1) }
}

pub proof fn ends_with_message(decoder: Decoder, sent: Transmission, edge: Int) {
  require decoder.has_reached(sent, edge) and not sent.has_edge(edge + 1)

  claim decoder.misfit is none and frame.decode_reply(decoder.body) == sent.message
  claim decoder.sync_rate is some(rate) and sent.has_rate(rate)
  claim sent.has_rate(decoder.rate())

  edge_begins_one_pulse(sent, edge)
  sync_has_every_edge(sent, edge)
  frame.reply_reads_back(sent.message)
  rate_is_measured(decoder.window, sent, edge)
}

// The window has the eight pulses before an edge. The first pulse stands in for any that are
// missing.
spec fn Window.holds(self, sent: Transmission, edge: Int) -> Bool {
  every age in 0..window_size {
    @holds_pulse((@oldest + 7 - age) % 8, sent, max(edge - age, 1))
  }
}

spec fn Window.holds_pulse(self, slot: Int, sent: Transmission, end: Int) -> Bool {
  0 <= slot < window_size
    and @widths[slot] == sent.time_of(end) - sent.time_of(end - 1)
    and @bit_counts[slot] == sent.bit_of(end) - sent.bit_of(end - 1)
}

spec fn Window.after_pulse(self, width: Width, bit_count: BitCount) -> Window {
  var next = self
  next.add(width, bit_count)
  next
}

proof fn window_slides(
  window: Window,
  sent: Transmission,
  edge: Int,
  width: Width,
  bit_count: BitCount,
) {
  require edge > 0 and window.holds(sent, edge)
  require width == sent.time_of(edge + 1) - sent.time_of(edge)
  require bit_count == sent.bit_of(edge + 1) - sent.bit_of(edge)
  claim window.after_pulse(width, bit_count).holds(sent, edge + 1)
}

// Whether a count of bits can seem to take this long, from one edge to another.
spec fn can_take(sent: Transmission, bits: Int, time: Int) -> Bool {
  bits * sent.shortest - 2 * sent.max_error <= time <= bits * sent.longest + 2 * sent.max_error
}

pub proof fn bits_keep_time(sent: Transmission, first: Int, last: Int) {
  require 0 <= first <= last < frame_bits
  decreases last

  spec time = sent.starts[last] - sent.starts[first]
  claim (last - first) * sent.shortest <= time <= (last - first) * sent.longest
  if first < last { bits_keep_time(sent, first, last - 1) }
}

proof fn edges_keep_time(sent: Transmission, first: Int, last: Int) {
  require sent.bit_of(first) <= sent.bit_of(last) < frame_bits

  spec bits = sent.bit_of(last) - sent.bit_of(first)
  claim can_take(sent, bits, sent.time_of(last) - sent.time_of(first))
  bits_keep_time(sent, sent.bit_of(first), sent.bit_of(last))
}

// The errors of the edges inside a full window cancel out, which leaves those at its ends.
proof fn window_keeps_time(window: Window, sent: Transmission, edge: Int) {
  require edge >= window_size and sent.has_edge(edge) and window.holds(sent, edge)
  claim can_take(sent, window.bit_counts.sum(), window.widths.sum())

  prove window.widths.sum() == sent.time_of(edge) - sent.time_of(edge - window_size)
  prove window.bit_counts.sum() == sent.bit_of(edge) - sent.bit_of(edge - window_size)

  edges_keep_time(sent, edge - window_size, edge)
}

proof fn errors_are_shared(sent: Transmission, bits: Int, time: Int) {
  require bits >= window_size and can_take(sent, bits, time)

  spec error = sent.error_per_bit()
  claim bits * (sent.shortest - error) <= time <= bits * (sent.longest + error)
}

proof fn rate_is_measured(window: Window, sent: Transmission, edge: Int) {
  require edge >= window_size and sent.has_edge(edge) and window.holds(sent, edge)
  claim sent.has_rate(window.rate())

  window_keeps_time(window, sent, edge)
  errors_are_shared(sent, window.bit_counts.sum(), window.widths.sum())
  spec error = sent.error_per_bit()
  rate_is_between(
    window.bit_counts.sum(),
    window.widths.sum(),
    sent.shortest - error,
    sent.longest + error,
  )
}

proof fn rate_is_between(bits: Int, time: Int, shortest: Int, longest: Int) {
  require bits > 0 and shortest > 0 and time > 0 and bits * shortest <= time <= bits * longest

  spec rate = bits * timing.second / time
  claim rate * shortest <= timing.second < (rate + 1) * longest
}

proof fn pulse_is_counted(window: Window, sent: Transmission, edge: Int) {
  require edge > 0 and sent.has_edge(edge) and sent.has_edge(edge + 1) and window.holds(sent, edge)

  spec width = sent.time_of(edge + 1) - sent.time_of(edge)
  spec bit_count = sent.bit_of(edge + 1) - sent.bit_of(edge)
  claim 1 <= width <= 1_000_000
    and bits_in(width, window.widths.sum(), window.bit_counts.sum()) == bit_count

  edge_begins_one_pulse(sent, edge)
  edges_keep_time(sent, edge, edge + 1)
  if edge < window_size {
    sync_has_every_edge(sent, edge + 1)
    sync_window_keeps_time(window, sent, edge)
    sync_bit_is_counted(sent, width, window.widths.sum())
  } else {
    window_keeps_time(window, sent, edge)
    bits_are_counted(sent, width, bit_count, window.widths.sum(), window.bit_counts.sum())
  }
}

proof fn sync_window_keeps_time(window: Window, sent: Transmission, edge: Int) {
  require 0 < edge < window_size and window.holds(sent, edge)
  claim window.bit_counts.sum() == 8
  claim 8 * (sent.shortest - 500) <= window.widths.sum() <= 8 * (sent.longest + 500)

  prove every slot in 0..window_size {
    window.bit_counts[slot] == 1
      and sent.shortest - 500 <= window.widths[slot] <= sent.longest + 500
  } by {
    spec age = (window.oldest + 7 - slot) % 8
    spec end = max(edge - age, 1)
    prove (window.oldest + 7 - age) % 8 == slot
    prove window.holds_pulse(slot, sent, end)
    sync_has_every_edge(sent, end - 1)
    edges_keep_time(sent, end - 1, end)
  }
}

proof fn sync_bit_is_counted(sent: Transmission, width: Width, time: Int) {
  require can_take(sent, 1, width) and 8 * (sent.shortest - 500) <= time <= 8 * (sent.longest + 500)
  claim bits_in(width, time, 8) == 1
}

// Wander makes a pulse seem up to 5% too long or too short, and its edges' errors add less than a
// twentieth of a bit. So even nine bits are off by less than half of one.
proof fn bits_are_counted(
  sent: Transmission,
  width: Width,
  bit_count: BitCount,
  time: Int,
  bits: Int,
) {
  require window_size <= bits <= window_size * frame.max_pulse_bits
  require can_take(sent, bit_count, width) and can_take(sent, bits, time)
  claim bits_in(width, time, bits) == bit_count

  prove width * bits <= (bit_count * sent.longest + 500) * bits
  prove 100 * sent.longest * bits <= 105 * sent.shortest * bits
  prove sent.shortest * bits >= 25_000 * bits
  prove 200 * (width * bits - bit_count * time).abs() <= (10 * bit_count + 9) * time
  prove (2 * width * bits + time) / (2 * time) == bit_count
}

proof fn sync_has_every_edge(sent: Transmission, edge: Int) {
  require edge >= 0
  decreases edge
  claim if edge <= frame.sync_bits { sent.bit_of(edge) == edge } else { sent.bit_of(edge) > 8 }

  reply_is_framed(sent.message)
  if edge > 0 { sync_has_every_edge(sent, edge - 1) }
}

// The bits between two edges, or after the last, are one pulse.
proof fn edge_begins_one_pulse(sent: Transmission, edge: Int) {
  require edge >= 0 and sent.has_edge(edge)

  spec body = sent.body()
  spec start = sent.bit_of(edge)
  spec end = sent.bit_of(edge + 1)
  claim start < end <= start + frame.max_pulse_bits
  claim if sent.has_edge(edge + 1) {
    body_so_far(body, end) == flipped_from(body_so_far(body, start), end)
      and sent.is_rising(edge + 1) != sent.is_rising(edge)
  } else {
    body_so_far(body, start) == body
  }

  reply_is_framed(sent.message)
  pulse_reaches_change(body, start, start)
}

proof fn pulse_reaches_change(body: Body, start: Int, bit: Int) {
  require is_framed(body) and is_one_pulse(body, start, bit + 1)
  decreases frame_bits - bit

  spec end = next_change(body, bit)
  claim is_one_pulse(body, start, end)
  claim if end < frame_bits {
    body_so_far(body, end) == flipped_from(body_so_far(body, bit), end)
      and frame.is_high(body, end) != frame.is_high(body, bit)
  } else {
    body_so_far(body, frame_bits - 1) == body_so_far(body, bit)
  }

  if bit + 1 < frame_bits {
    next_bit(body, start, bit + 1)
    if frame.is_high(body, bit + 1) == frame.is_high(body, bit) {
      pulse_reaches_change(body, start, bit + 1)
    }
  }
}

// Every start bit is low, and every stop bit is high, as is the idle wire after them.
spec fn is_framed(body: Body) -> Bool { (body & 0xf806_0180_6018_0601) == 0xf802_0080_2008_0200 }

// Whether the bits from `start` up to `end` can be one pulse, which never leaves its character.
spec fn is_one_pulse(body: Body, start: Int, end: Int) -> Bool {
  0 <= start < end <= frame_bits
    and end - start <= frame.max_pulse_bits
    and frame.is_high(body, start) == frame.is_high(body, end - 1)
    and if start < 8 { end == start + 1 } else { (start - 8) / 10 == (end - 9) / 10 }
}

// What a decoder should hold once the bit at `position` has begun.
spec fn body_so_far(body: Body, position: Position) -> Body {
  if position < frame.sync_bits { return 0 }
  rest = u64.max_value() <<% (position - frame.sync_bits)
  if frame.is_high(body, position) { body | rest } else { body & ~rest }
}

spec fn flipped_from(body: Body, position: Position) -> Body {
  if position <= frame.sync_bits {
    body
  } else {
    body ^ (u64.max_value() <<% (position - frame.sync_bits))
  }
}

proof fn reply_is_framed(message: frame.Message) {
  spec body = frame.encode_reply(message)
  claim is_framed(body) by bits
  claim body_so_far(body, frame_bits - 1) == body
}

proof fn next_bit(body: Body, start: Int, position: Position) {
  require is_framed(body) and is_one_pulse(body, start, position)

  spec before = body_so_far(body, position - 1)
  claim if frame.is_high(body, position) == frame.is_high(body, position - 1) {
    is_one_pulse(body, start, position + 1) and body_so_far(body, position) == before
  } else {
    body_so_far(body, position) == flipped_from(before, position)
  } by {
    cases position
  }
}
