import random
import ./frame { Message }

// The pulses that a sender makes, if each of its bits lasts as long as `bit_time` says.
fn pulses_of(message: Message, bit_time: fn(Int) -> Int) -> List<Int> {
  body = frame.encode_reply(message)
  var pulses = List<Int>(), width = 0
  for position in 1..frame_bits {
    width += bit_time(position - 1)
    if frame.is_high(body, position) != frame.is_high(body, position - 1) {
      pulses.push(width)
      width = 0
    }
  }

  pulses
}

fn decoded(pulses: [Int]) -> Decoder {
  var decoder = Decoder()
  for pulse in pulses { decoder.add_pulse(pulse) }
  decoder
}

fn is_exact(decoder: Decoder, message: Message) -> Bool {
  decoder.misfit is none and frame.decode_reply(decoder.body) == message
}

const zeros = Message { address: 0, serial: 0, reading: 0 }
const ones = Message { address: 0xff, serial: 0xff, reading: 0xffff }

type ShortestBit = Int where 45_455 <= it <= 52_909

test "a reply that wanders within the tolerance decodes exactly" (
  message: Message,
  shortest: ShortestBit,
  seed: u32,
) {
  var rng = random.new(seed)
  pulses = pulses_of(message, _ => shortest + rng.below(shortest / 20 + 1))
  expect is_exact(decoded(pulses), message)
}

test "the longest pulses survive the largest jump in rate, wherever it comes" {
  message = each(zeros, ones)
  (before, after) = each((50_000, 52_500), (52_500, 50_000))
  for jump in 0..frame_bits {
    pulses = pulses_of(message, position => if position < jump { before } else { after })
    expect is_exact(decoded(pulses), message)
  }
}

test "a rate far outside the tolerance is still measured" {
  rate = each(10_000, 16_000, 25_000, 40_000)
  decoder = decoded(pulses_of(zeros, _ => 1_000_000_000 / rate))
  expect is_exact(decoder, zeros) and decoder.sync_rate == rate and decoder.rate() == rate
}

test "the rate is followed as it drifts" {
  decoder = decoded(pulses_of(zeros, position => 50_000 + 100 * position))
  expect is_exact(decoder, zeros)
  expect decoder.sync_rate == 19_860 and decoder.rate() < 18_200
}

test "a pulse that's between two counts of bits is kept as evidence" {
  var pulses = pulses_of(zeros, _ => 50_000)
  pulses[9] = 70_000
  expect decoded(pulses).misfit == Misfit { position: 17, width: 70_000, rate: 20_000 }
}

test "one bit may be 15% out, and no more" {
  (width, fits) = each((42_499, false), (42_500, true), (57_500, true), (57_501, false))
  expect (decoded(List.filled(8, 50_000) + [width]).misfit is none) == fits
}

test "a pulse is overlong once it's nearer ten bits than nine" {
  expect not Misfit { position: 8, width: 474_000, rate: 20_000 }.is_overlong()
  expect Misfit { position: 8, width: 476_000, rate: 20_000 }.is_overlong()
}

test "an uneven sync pattern gives no rate" {
  decoder = decoded([50_000, 50_000, 100_000, 50_000, 50_000, 50_000, 50_000, 50_000])
  expect decoder.misfit?.position == 2 and decoder.sync_rate is none
}

test "an edge after the frame's end doesn't fit" {
  expect decoded(pulses_of(zeros, _ => 50_000) + [450_000]).misfit is not none
}

test "a pulse of no length, or a huge one, doesn't fit" {
  width = each(Int.min_value(), -1, 0, 1, 500_000, Int.max_value())
  expect decoded(List.filled(8, 50_000) + [width]).misfit?.width == width
}
