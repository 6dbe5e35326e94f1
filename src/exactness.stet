// The proof that, on a clean wire, any reply within the clock tolerance decodes exactly.
part of decoder

const frame_bits = frame.sync_bits + frame.reply_bits

// The lengths between which a reply's bits wander. This is the tolerance as README.md states it:
// 18,000 to 22,000 bit/s, with the longest bit at most 5% longer than the shortest.
pub data Wander { shortest: Int, longest: Int }
  where 45_455 <= shortest <= longest <= 55_555 and 100 * longest <= 105 * shortest

// Plays a reply to a decoder, as a clean wire would. Each bit lasts for a time of its own.
pub fn play_reply(message: frame.Message, bit_times: [Int; frame_bits], wander: Wander) -> Decoder {
  require every time in bit_times { wander.shortest <= time <= wander.longest }

  claim result.misfit is none and frame.decode_reply(result.body) == message
  claim result.sync_rate is some(rate) and 18_000 <= rate <= 22_000
  claim 18_000 <= result.rate() <= 22_000

  body = frame.encode_reply(message)
  proof reply_is_framed(message)
  proof frame.reply_reads_back(message)
  var decoder = Decoder(), width = bit_times[0]
  for position in 1..frame_bits {
    invariant decoder.is_following(wander)
    invariant decoder.body == body_so_far(body, position - 1)
    invariant is_one_run(body, decoder.position, position)       // The decoder is at the last edge.
    invariant wander.allows(width, position - decoder.position)  // `width` is the time since then.

    proof next_bit(body, decoder.position, position)
    if frame.is_high(body, position) != frame.is_high(body, position - 1) {
      play_pulse(edit decoder, width, position - decoder.position, wander)
      width = 0
    }

    width += bit_times[position]
  }

  proof rate_is_allowed(decoder.window, wander)
  decoder
}

// Whether a count of bits can take this long.
spec fn Wander.allows(self, time: Int, bits: Int) -> Bool {
  bits * @shortest <= time <= bits * @longest
}

spec fn Window.is_within(self, wander: Wander) -> Bool {
  every slot in 0..window_size { wander.allows(@widths[slot], @runs[slot]) }
}

spec fn Decoder.is_following(self, wander: Wander) -> Bool {
  @misfit is none
    and (@position == 0 or @window.is_within(wander))
    and (@position < frame.sync_bits or (@sync_rate is some(rate) and 18_000 <= rate <= 22_000))
}

// A pulse within the tolerance is counted as just the bits that it holds.
fn play_pulse(edit decoder: Decoder, width: Int, run: Run, wander: Wander) {
  proved require decoder.is_following(wander) and wander.allows(width, run)
  proved require decoder.position + run < frame_bits
  proved require decoder.position >= frame.sync_bits or run == 1

  claim decoder.is_following(wander) and decoder.position == old decoder.position + run
  claim decoder.body == flipped_from(old decoder.body, decoder.position)

  if decoder.position > 0 {
    proof run_is_counted(width, run, decoder.window.widths.sum(), decoder.window.runs.sum(), wander)
  }

  decoder.add_pulse(width)
  proof rate_is_allowed(decoder.window, wander)
}

proof fn totals_are_within(window: Window, wander: Wander) {
  require window.is_within(wander)
  claim wander.allows(window.widths.sum(), window.runs.sum())
}

proof fn rate_is_allowed(window: Window, wander: Wander) {
  require window.is_within(wander)
  claim 18_000 <= window.rate() <= 22_000

  totals_are_within(window, wander)
}

// The window's bit is within 5% of the pulse's, so even nine bits are off by less than half of one.
proof fn run_is_counted(width: Width, run: Run, time: Int, bits: Int, wander: Wander) {
  require 1 <= bits <= window_size * frame.longest_run
  require wander.allows(width, run) and wander.allows(time, bits)
  claim bits_in(width, time, bits) == run
  prove 100 * width * bits <= 105 * run * time
  prove 100 * run * time <= 105 * width * bits
}

// Every start bit is low, and every stop bit is high, as is the idle wire after them.
spec fn is_framed(body: Body) -> Bool { (body & 0xf806_0180_6018_0601) == 0xf802_0080_2008_0200 }

// Whether the bits from `start` up to `end` can be one pulse, which never leaves its character.
spec fn is_one_run(body: Body, start: Int, end: Int) -> Bool {
  0 <= start < end <= frame_bits
    and end - start <= frame.longest_run
    and frame.is_high(body, start) == frame.is_high(body, end - 1)
    and if start < 8 { end == start + 1 } else { (start - 8) / 10 == (end - 9) / 10 }
}

// What a decoder should hold once the bit at `position` has begun.
spec fn body_so_far(body: Body, position: Position) -> Body {
  if position < frame.sync_bits { return 0 }
  rest = u64.max_value() <<% (position - frame.sync_bits)
  if frame.is_high(body, position) { body | rest } else { body & ~rest }
}

spec fn flipped_from(body: Body, position: Position) -> Body {
  if position <= frame.sync_bits {
    body
  } else {
    body ^ (u64.max_value() <<% (position - frame.sync_bits))
  }
}

proof fn reply_is_framed(message: frame.Message) {
  spec body = frame.encode_reply(message)
  claim is_framed(body) by bits
  claim body_so_far(body, frame_bits - 1) == body
}

proof fn next_bit(body: Body, start: Int, position: Position) {
  require is_framed(body) and is_one_run(body, start, position)

  spec before = body_so_far(body, position - 1)
  claim if frame.is_high(body, position) == frame.is_high(body, position - 1) {
    is_one_run(body, start, position + 1) and body_so_far(body, position) == before
  } else {
    body_so_far(body, position) == flipped_from(before, position)
  } by {
    cases position
  }
}
