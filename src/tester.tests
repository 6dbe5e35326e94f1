import ./bike/bike { Bike, Setup }
import ./bike/cable { Rail }
import ./bike/node { Defect }

fn polls_of(setup: Setup, rounds: Int) -> List<Poll> {
  with Wire = Bike(setup) { survey(rounds) }
}

fn display_replies(setup: Setup, rounds: Int = 20) -> List<Reply> {
  polls = polls_of(setup, rounds)
  expect polls.all(each => each.echo.verdict() is :good)
  expect polls.all(each => each.part is :display or each.reply is :good(_))
  polls.filter(each => each.part is :display).map(each => each.reply)
}

fn with_defect(defect: Defect) -> Setup { Setup { defects: [(:display, defect)] } }

type SoundRise = Int where 1_000 <= it <= 10_000

test "every sound part's message arrives exactly" (seed: Int, rise: SoundRise) {
  for each in polls_of(Setup { seed, rise }, 4) {
    expect each.echo.verdict() == :good
    expect each.reply is :good(answer) and answer.message == bike.message_of(each.part)
  }
}

test "a dead part is silent" {
  expect display_replies(with_defect(:dead)).all(reply => reply is :silence)
}

test "a wrong rate is measured, and its message is still read" {
  percent = each(-50, -25, -14, 14, 50, 100)
  for reply in display_replies(with_defect(:rate(percent))) {
    :wrong_rate(answer) = reply else panic("got {reply}")
    expect answer.message == bike.message_of(:display)
    expected = 200 * (100 + percent)
    expect (answer.first_rate - expected).abs() <= expected / 50
  }
}

test "a rate that starts right and drifts out is wrong" {
  for reply in display_replies(with_defect(:drift(each(-20, 20)))) {
    expect reply is :wrong_rate(answer) and timing.is_rate_allowed(answer.first_rate)
  }
}

test "wrong bits that keep time aren't taken for a second sender" {
  setup = Setup { defects: Part.all.map(part => (part, Defect.garbled)) }
  for each in polls_of(setup, 300) { expect each.reply == :garbled }
}

test "two senders never pass for one, and their edges nearly always show it" {
  replies = display_replies(Setup { twins: [:display] }, 300)
  expect replies.all(reply => reply is :overlapped(_) | :garbled)
  expect replies.count(reply => reply is :overlapped(_)) > 270
}

test "a passing short can't silence a part without spoiling that poll's echo" (
  seed: Int,
  rail: Rail,
) {
  for each in polls_of(Setup { seed, short: :chafed(rail) }, 20) {
    expect each.reply is not :silence or each.echo.verdict() is not :good
    if each.reply is :good(answer) { expect answer.message == bike.message_of(each.part) }
  }
}

// A wire that ignores the tester, and changes for ever, after each of these gaps in turn.
type Gaps = List<u16> where it.size > 0
type Noise { gaps: Gaps, time: Int = 0, last_edge: Int = 0, edges: Int = 0 }

Noise is Wire {
  fn now(self) -> Int { @time }
  fn is_high(self) -> Bool { @edges % 2 == 0 }
  fn pull_low(self) {}
  fn release(self) {}

  fn next_edge(edit self, deadline: Int) -> Int? {
    next = @last_edge + 500 + 20 * Int(@gaps[@edges % @gaps.size])
    @time = min(next, deadline)
    if next > deadline { return none }
    @last_edge = next
    @edges += 1
    next
  }
}

test "a poll ends, with a failed echo, on a wire that's only noise" (gaps: Gaps) {
  with Wire = Noise { gaps } {
    expect poll(:display).echo.verdict() != :good
    expect Wire.now() < 20 * timing.millisecond
  }
}
