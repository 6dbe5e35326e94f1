// These hear each reply through a whole poll.
import random
import ./bench { Bench, Script }
import ./bike/bike { Setup }
import ./bike/node { Defect }
import ./fixtures { SoundRise, run_of }
import ./tester { Poll, poll }
import ./transmission { frame_bits }

fn display_replies(setup: Setup, rounds: Int = 20) -> List<Reply> {
  polls = run_of(setup, rounds).polls
  expect polls.all(each => each.echo.verdict() is :good)
  expect polls.all(each => each.part is :display or each.reply is :good(_))
  polls.filter(each => each.part is :display).map(each => each.reply)
}

fn with_defect(defect: Defect) -> Setup { Setup { defects: [(:display, defect)] } }

fn poll_on_bench(part: Part, script: Script) -> Poll {
  with Wire = Bench(script) { poll(part) }
}

fn expect_good(part: Part, message: Message, script: Script) {
  polled = poll_on_bench(part, script)
  expect polled.echo.verdict() == :good
  expect polled.reply is :good(answer) and answer.message == message
}

// These have the longest lows, the longest highs, and the most edges.
const extreme_bytes: [u8; 3] = [0x00, 0xff, 0x55]

fn filled_with(byte: u8) -> Message {
  Message { address: Part.display.address, serial: byte, reading: u16(byte) * 0x101 }
}

test "a reply at either end of the tolerance is good, however the wire rises" {
  bit_times = each(bench.steady(18_000), bench.steady(22_000))
  rise = each(1_000, 2_000, 10_000)
  for byte in extreme_bytes {
    message = filled_with(byte)
    for seed in 0..50 {
      script = Script { body: frame.encode_reply(message), bit_times, rise, seed }
      expect_good(:display, message, script)
    }
  }
}

test "a full 5% jump in rate is good on the slowest sound wire, wherever it comes" {
  (before, after) = each((45_455, 47_727), (47_727, 45_455), (52_910, 55_555), (55_555, 52_910))
  for byte in extreme_bytes {
    message = filled_with(byte)
    for jump in 0..frame_bits {
      var bit_times = [after; frame_bits]
      for at in 0..jump { bit_times[at] = before }
      script = Script { body: frame.encode_reply(message), bit_times, rise: 10_000, seed: jump }
      expect_good(:display, message, script)
    }
  }
}

type ShortestBit = Int where 45_455 <= it <= 55_555
type Delay = Int where 0 <= it <= 1_199_800  // A fall takes 200 ns more to reach the tester.
type Pace = shortest | longest | either | between

test "any reply within the tolerance is good, through a whole poll" (
  part: Part,
  serial: u8,
  reading: u16,
  shortest: ShortestBit,
  pace: Pace,
  delay: Delay,
  rise: SoundRise,
  seed: Int,
) {
  longest = min(shortest * 105 / 100, 55_555)
  var rng = random.new(seed), bit_times = [0; frame_bits]
  for edit time in bit_times {
    time = match pace {
      :shortest => shortest
      :longest => longest
      :either => if rng.chance(0.5) { shortest } else { longest }
      :between => rng.between(shortest, longest)
    }
  }

  message = Message { address: part.address, serial, reading }
  script = Script { body: frame.encode_reply(message), bit_times, delay, rise, seed }
  expect_good(part, message, script)
}

test "a reply just outside the tolerance is read, and its rate is wrong" {
  bit_times = each(bench.steady(17_940), bench.steady(22_070))
  for byte in extreme_bytes {
    message = filled_with(byte)
    for seed in 0..50 {
      script = Script { body: frame.encode_reply(message), bit_times, rise: 10_000, seed }
      expect poll_on_bench(:display, script).reply is :wrong_rate(answer)
        and answer.message == message
    }
  }
}

test "a rate that starts wrong and drifts in is still wrong" {
  message = filled_with(0x55)
  var bit_times = [0; frame_bits]
  for at in 0..frame_bits { bit_times[at] = 58_000 - 100 * at }
  expect poll_on_bench(:display, Script { body: frame.encode_reply(message), bit_times }).reply
      is :wrong_rate(answer)
    and answer.first_rate < 17_500
    and answer.last_rate > 19_000
}

test "a part has 1.2 ms to begin its reply" {
  message = filled_with(0)
  script = Script { body: frame.encode_reply(message), bit_times: bench.steady(20_000) }
  expect_good(:display, message, Script { ..script, delay: each(0, 1_199_800) })
  expect poll_on_bench(:display, Script { ..script, delay: 1_199_801 }).reply == :silence
}

test "a sound reply from another address isn't taken for the part's" {
  script = Script { body: frame.encode_reply(filled_with(0)), bit_times: bench.steady(20_000) }
  expect poll_on_bench(:light, script).reply == :garbled
}

test "a dead part is silent" {
  expect display_replies(with_defect(:dead)).all(reply => reply is :silence)
}

test "a wrong rate is measured, and its message is still read" {
  percent = each(-50, -25, -14, 14, 50, 100)
  for reply in display_replies(with_defect(:rate(percent))) {
    :wrong_rate(answer) = reply else panic("got {reply}")
    expect answer.message == bike.message_of(:display)
    expected = 200 * (100 + percent)
    expect (answer.first_rate - expected).abs() <= expected / 50
  }
}

test "a rate that starts right and drifts out is wrong" {
  for reply in display_replies(with_defect(:drift(each(-20, 20)))) {
    expect reply is :wrong_rate(answer) and timing.is_rate_allowed(answer.first_rate)
  }
}

test "wrong bits that keep time aren't taken for a second sender" {
  setup = Setup { defects: Part.all.map(part => (part, Defect.wrong_bits)) }
  for each in run_of(setup, 300).polls { expect each.reply == :garbled }
}

test "two senders never pass for one, and their edges nearly always show it" {
  replies = display_replies(Setup { twins: [:display] }, 300)
  expect replies.all(reply => reply is :out_of_step(_) | :garbled)
  expect replies.count(reply => reply is :out_of_step(_)) > 270
}
