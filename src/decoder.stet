// Turns the times between edges into bits, in one pass.
//
// The decoder is never told the sender's rate. It keeps the last eight pulses, and takes a bit's
// length to be their total time over their total bits. The sync pattern fills that window with
// pulses of one bit each, and from then on it slides along, following the sender's drift.
must not panic

part decoder_proof

import ./frame { Body }
import ./timing
import ./transmission { Transmission, frame_bits, next_change }

const window_size = frame.sync_bits

type Width = Int where 1 <= it <= timing.second
type BitCount = Int where 1 <= it <= frame.max_pulse_bits
type Position = Int where 0 <= it < frame.sync_bits + frame.reply_bits
type Slot = Int where 0 <= it < window_size

type Window { widths: [Width; window_size], bit_counts: [BitCount; window_size], oldest: Slot = 0 }

fn Window.new(bit: Width) -> Window {
  Window { widths: [bit; window_size], bit_counts: [1; window_size] }
}

fn Window.add(edit self, width: Width, bit_count: BitCount) {
  @widths[@oldest] = width
  @bit_counts[@oldest] = bit_count
  @oldest = (@oldest + 1) % window_size
}

fn Window.rate(self) -> Int { @bit_counts.sum() * timing.second / @widths.sum() }

// How far an edge may be from where it belongs, as a share of one bit, apart from the wander that
// builds up over a pulse.
const max_jitter_percent = 10

// How many bits a pulse holds, given that `bits` bits lately took `time`. It's none if no lone
// sender would make such a pulse.
fn bits_in(width: Width, time: Int, bits: Int) -> BitCount? {
  require 1 <= time <= window_size * timing.second
    and 1 <= bits <= window_size * frame.max_pulse_bits

  bit_count = try BitCount.of((2 * width * bits + time) / (2 * time))
  error = (width * bits - bit_count * time).abs()
  allowed_percent = max_jitter_percent + bit_count * timing.max_wander_percent
  if 100 * error <= allowed_percent * time { bit_count } else { none }
}

// A pulse that can't be part of the frame, at `position` bits from its start. `rate` is the
// sender's rate until then.
pub data Misfit { position: Int, width: Int, rate: Int }

// The pulse's length in bits.
pub fn Misfit.bits(self) -> F64 { F64(@width) * F64(@rate) / F64(timing.second) }

pub fn Misfit.is_overlong(self) -> Bool { @bits().round() > F64(frame.max_pulse_bits) }

pub type Decoder {
  window: Window,
  pub readonly position: Position = 0,  // how many bits came before the last edge

  // The bits so far, and after them the wire's present level. So a frame's last high bits, which
  // no edge ends, are already in place.
  pub readonly body: Body = 0,

  pub readonly sync_rate: Int? = none,
  pub readonly misfit: Misfit? = none,  // Decoding stops at the first.
}

// Make one at a frame's first falling edge.
pub fn Decoder.new() -> Decoder { Decoder { window: Window(timing.nominal_bit) } }

// The sender's rate over the last few pulses.
pub fn Decoder.rate(self) -> Int { @window.rate() }

// Takes the time from one edge to the next.
pub fn Decoder.add_pulse(edit self, time: Int) {
  claim never allocates
  claim never panics

  if @misfit is none and not @accept(time) {
    @misfit = Misfit { position: @position, width: time, rate: @rate() }
  }
}

// Returns false, and changes nothing, if the pulse doesn't fit.
fn Decoder.accept(edit self, time: Int) -> Bool {
  width = Width.of(time) else return false
  if @position == 0 {
    @window = Window(width)
    @position = 1
    return true
  }

  bit_count = bits_in(width, @window.widths.sum(), @window.bit_counts.sum()) else return false
  if @position < frame.sync_bits and bit_count != 1 { return false }
  next = Position.of(@position + bit_count) else return false

  @position = next
  @window.add(width, bit_count)
  if next == frame.sync_bits { @sync_rate = @rate() }
  if next > frame.sync_bits { @body ^= u64.max_value() <<% (next - frame.sync_bits) }
  true
}
