import ./bench { Bench, Script }
import ./bike/bike { Setup }
import ./bike/cable { Rail }
import ./fixtures { SoundRise, run_of }
import ./frame { Message }
import ./transmission { frame_bits }

test "every sound part's message arrives exactly" (seed: Int, rise: SoundRise) {
  for each in run_of(Setup { seed, rise }, 4).polls {
    expect each.echo.verdict() == :good
    expect each.reply is :good(answer) and answer.message == bike.message_of(each.part)
  }
}

test "a sound cable is as clean as the proof of `listen` takes it to be" (
  message: Message,
  rise: SoundRise,
  seed: Int,
) {
  script = Script { body: frame.encode_reply(message), bit_times: bench.steady(20_000), rise, seed }
  with Wire = Bench(script) {
    var heard = Echo()
    heard.send_probe(timing.break_bits)
    send_request(edit heard, :display)
    measured = heard.fastest_rise else panic("the wire rose")
    expect measured <= 10_000 and Wire.is_high()

    start = Wire.now() + script.delay
    for bit in 0..frame_bits {
      is_high = frame.is_high(script.body, bit)
      if is_high == Wire.is_high() { continue }
      due = start + 50_000 * bit + if is_high { measured } else { 0 }
      expect Wire.next_edge(timing.second) is some(time) and (time - due).abs() <= 250
      expect Wire.is_high() == is_high
    }

    expect Wire.next_edge(timing.second) is none
  }
}

test "a passing short can't silence a part without spoiling that poll's echo" (
  seed: Int,
  rail: Rail,
) {
  for each in run_of(Setup { seed, short: :chafed(rail) }, 20).polls {
    expect each.reply is not :silence or each.echo.verdict() is not :good
    if each.reply is :good(answer) { expect answer.message == bike.message_of(each.part) }
  }
}

// A wire that ignores the tester, and changes for ever, after each of these gaps in turn.
type Gaps = List<u16> where it.size > 0
type Noise { gaps: Gaps, time: Int = 0, last_edge: Int = 0, edges: Int = 0 }

Noise is Wire {
  fn now(self) -> Int { @time }
  fn is_high(self) -> Bool { @edges % 2 == 0 }
  fn pull_low(self) {}
  fn release(self) {}

  fn next_edge(edit self, deadline: Int) -> Int? {
    next = @last_edge + 500 + 20 * Int(@gaps[@edges % @gaps.size])
    @time = min(next, deadline)
    if next > deadline { return none }
    @last_edge = next
    @edges += 1
    next
  }
}

test "a poll ends, with a failed echo, on a wire that's only noise" (gaps: Gaps) {
  with Wire = Noise { gaps } {
    expect poll(:display).echo.verdict() != :good
    expect Wire.now() < 20 * timing.millisecond
  }
}
