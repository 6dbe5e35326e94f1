import random
import ./bench { Bench, Script }
import ./bike/bike { Bike, Setup }
import ./bike/cable { Rail, Short }
import ./bike/node { Defect }
import ./fixtures { QuickRounds, SoundRise, run_of }

fn display_replies(setup: Setup, rounds: Int = 20) -> List<Reply> {
  polls = run_of(setup, rounds)
  expect polls.all(each => each.echo.verdict() is :good)
  expect polls.all(each => each.part is :display or each.reply is :good(_))
  polls.filter(each => each.part is :display).map(each => each.reply)
}

fn with_defect(defect: Defect) -> Setup { Setup { defects: [(:display, defect)] } }

test "every sound part's message arrives exactly" (seed: Int, rise: SoundRise) {
  for each in run_of(Setup { seed, rise }, 4) {
    expect each.echo.verdict() == :good
    expect each.reply is :good(answer) and answer.message == bike.message_of(each.part)
  }
}

fn poll_on_bench(part: Part, script: Script) -> Poll {
  with Wire = Bench(script) { poll(part) }
}

fn expect_good(part: Part, message: Message, script: Script) {
  polled = poll_on_bench(part, script)
  expect polled.echo.verdict() == :good
  expect polled.reply is :good(answer) and answer.message == message
}

// These have the longest lows, the longest highs, and the most edges.
const extreme_bytes: [u8; 3] = [0x00, 0xff, 0x55]

fn filled_with(byte: u8) -> Message {
  Message { address: Part.display.address, serial: byte, reading: u16(byte) * 0x101 }
}

test "a reply at either end of the tolerance is good, however the wire rises" {
  bit_times = each(bench.steady(18_000), bench.steady(22_000))
  rise = each(1_000, 2_000, 10_000)
  for byte in extreme_bytes {
    message = filled_with(byte)
    for seed in 0..50 {
      script = Script { body: frame.encode_reply(message), bit_times, rise, seed }
      expect_good(:display, message, script)
    }
  }
}

test "a full 5% jump in rate is good on the slowest sound wire, wherever it comes" {
  (before, after) = each((45_455, 47_727), (47_727, 45_455), (52_910, 55_555), (55_555, 52_910))
  for byte in extreme_bytes {
    message = filled_with(byte)
    for jump in 0..frame_bits {
      var bit_times = [after; frame_bits]
      for at in 0..jump { bit_times[at] = before }
      script = Script { body: frame.encode_reply(message), bit_times, rise: 10_000, seed: jump }
      expect_good(:display, message, script)
    }
  }
}

type ShortestBit = Int where 45_455 <= it <= 55_555
type Delay = Int where 0 <= it <= 1_199_800  // A fall takes 200 ns more to reach the tester.
type Pace = shortest | longest | either | between

test "any reply within the tolerance is good, through a whole poll" (
  part: Part,
  serial: u8,
  reading: u16,
  shortest: ShortestBit,
  pace: Pace,
  delay: Delay,
  rise: SoundRise,
  seed: Int,
) {
  longest = min(shortest * 105 / 100, 55_555)
  var rng = random.new(seed), bit_times = [0; frame_bits]
  for edit time in bit_times {
    time = match pace {
      :shortest => shortest
      :longest => longest
      :either => if rng.chance(0.5) { shortest } else { longest }
      :between => rng.between(shortest, longest)
    }
  }

  message = Message { address: part.address, serial, reading }
  script = Script { body: frame.encode_reply(message), bit_times, delay, rise, seed }
  expect_good(part, message, script)
}

test "a sound cable is as clean as the proof of `listen` takes it to be" (
  message: Message,
  rise: SoundRise,
  seed: Int,
) {
  script = Script { body: frame.encode_reply(message), bit_times: bench.steady(20_000), rise, seed }
  with Wire = Bench(script) {
    var heard = Echo()
    heard.send_probe(timing.break_bits)
    send_request(edit heard, :display)
    measured = heard.fastest_rise else panic("the wire rose")
    expect measured <= 10_000 and Wire.is_high()

    start = Wire.now() + script.delay
    for bit in 0..frame_bits {
      is_high = frame.is_high(script.body, bit)
      if is_high == Wire.is_high() { continue }
      due = start + 50_000 * bit + if is_high { measured } else { 0 }
      expect Wire.next_edge(timing.second) is some(time) and (time - due).abs() <= 250
      expect Wire.is_high() == is_high
    }

    expect Wire.next_edge(timing.second) is none
  }
}

test "a reply just outside the tolerance is read, and its rate is wrong" {
  bit_times = each(bench.steady(17_940), bench.steady(22_070))
  for byte in extreme_bytes {
    message = filled_with(byte)
    for seed in 0..50 {
      script = Script { body: frame.encode_reply(message), bit_times, rise: 10_000, seed }
      expect poll_on_bench(:display, script).reply is :wrong_rate(answer)
        and answer.message == message
    }
  }
}

test "a rate that starts wrong and drifts in is still wrong" {
  message = filled_with(0x55)
  var bit_times = [0; frame_bits]
  for at in 0..frame_bits { bit_times[at] = 58_000 - 100 * at }
  expect poll_on_bench(:display, Script { body: frame.encode_reply(message), bit_times }).reply
      is :wrong_rate(answer)
    and answer.first_rate < 17_500
    and answer.last_rate > 19_000
}

test "a part has 1.2 ms to begin its reply" {
  message = filled_with(0)
  script = Script { body: frame.encode_reply(message), bit_times: bench.steady(20_000) }
  expect_good(:display, message, Script { ..script, delay: each(0, 1_199_800) })
  expect poll_on_bench(:display, Script { ..script, delay: 1_199_801 }).reply == :silence
}

test "a sound reply from another address isn't taken for the part's" {
  script = Script { body: frame.encode_reply(filled_with(0)), bit_times: bench.steady(20_000) }
  expect poll_on_bench(:light, script).reply == :garbled
}

test "a dead part is silent" {
  expect display_replies(with_defect(:dead)).all(reply => reply is :silence)
}

test "a wrong rate is measured, and its message is still read" {
  percent = each(-50, -25, -14, 14, 50, 100)
  for reply in display_replies(with_defect(:rate(percent))) {
    :wrong_rate(answer) = reply else panic("got {reply}")
    expect answer.message == bike.message_of(:display)
    expected = 200 * (100 + percent)
    expect (answer.first_rate - expected).abs() <= expected / 50
  }
}

test "a rate that starts right and drifts out is wrong" {
  for reply in display_replies(with_defect(:drift(each(-20, 20)))) {
    expect reply is :wrong_rate(answer) and timing.is_rate_allowed(answer.first_rate)
  }
}

test "wrong bits that keep time aren't taken for a second sender" {
  setup = Setup { defects: Part.all.map(part => (part, Defect.wrong_bits)) }
  for each in run_of(setup, 300) { expect each.reply == :garbled }
}

test "two senders never pass for one, and their edges nearly always show it" {
  replies = display_replies(Setup { twins: [:display] }, 300)
  expect replies.all(reply => reply is :out_of_step(_) | :garbled)
  expect replies.count(reply => reply is :out_of_step(_)) > 270
}

test "a passing short can't silence a part without spoiling that poll's echo" (
  seed: Int,
  rail: Rail,
) {
  for each in run_of(Setup { seed, short: :chafed(rail) }, 20) {
    expect each.reply is not :silence or each.echo.verdict() is not :good
    if each.reply is :good(answer) { expect answer.message == bike.message_of(each.part) }
  }
}

// A wire that ignores the tester, and changes for ever, after each of these gaps in turn.
type Gaps = List<u16> where it.size > 0
type Noise { gaps: Gaps, time: Int = 0, last_edge: Int = 0, edges: Int = 0 }

Noise is Wire {
  fn now(self) -> Int { @time }
  fn is_high(self) -> Bool { @edges % 2 == 0 }
  fn pull_low(self) {}
  fn release(self) {}

  fn next_edge(edit self, deadline: Int) -> Int? {
    next = @last_edge + 500 + 20 * Int(@gaps[@edges % @gaps.size])
    @time = min(next, deadline)
    if next > deadline { return none }
    @last_edge = next
    @edges += 1
    next
  }
}

test "a poll ends, with a failed echo, on a wire that's only noise" (gaps: Gaps) {
  with Wire = Noise { gaps } {
    expect poll(:display).echo.verdict() != :good
    expect Wire.now() < 20 * timing.millisecond
  }
}

test "unplugging a part leaves the clocks and luck that a cut before it does" (seed: Int) {
  (last_part, next): (Part, Part) = each((:battery, :motor), (:display, :light))
  setup = Setup { seed, short: :chafed(:ground), twins: [:motor, :light] }
  expect run_of(setup, 3, last_part) == run_of(Setup { ..setup, cut_before: next }, 3, last_part)
}

fn has_fault(polls: [Poll], last_part: Part) -> Bool {
  diagnosis.diagnose(polls, last_part).any(finding => finding.is_fault())
}

fn has_cut_or_wrong_bits(polls: [Poll], last_part: Part) -> Bool {
  diagnosis.diagnose(polls, last_part)
    .any(finding => finding.is_fault() and finding.cause is :cut_before(_) | :part(_, :wrong_bits))
}

type Rise = Int where 1_000 <= it <= 1_000_000
type FewDefects = List<(Part, Defect)> where it.size <= 4

test "a quick run stops at the first round, from the third on, that settles a fault" (
  seed: Int,
  rounds: QuickRounds,
  last_part: Part,
  cable_fault: (Short?, Rise?, Part?),
  twin: Part?,
  defects: FewDefects,
) {
  (short, rise, cut_before) = cable_fault
  var setup = Setup { seed, short, rise: rise else 2_000, cut_before, defects }
  if twin is some(part) { setup.twins.push(part) }
  polls = run_of(setup, rounds, last_part, is_quick: true)

  part_count = Int(last_part) + 1
  var due = min(3, rounds)
  while due < rounds {
    so_far = polls[..due * part_count]
    must_wait = due < 20 and has_cut_or_wrong_bits(so_far, last_part)
    if has_fault(so_far, last_part) and not must_wait { break }
    due += 1
  }

  expect polls.size == due * part_count
}

test "a quick run that stops for a flaky part is the plain run of as many rounds" (
  seed: Int,
  flaky: Part,
  last_part: Part,
) {
  setup = Setup { seed, defects: [(flaky, :flaky)] }
  polls = run_of(setup, 12, last_part, is_quick: true)
  expect polls == run_of(setup, polls.size / (Int(last_part) + 1), last_part)
}

test "however a quick run on a chafed wire stops, it finds the chafe and ends with the watch" {
  rail = each(Rail.all)
  defects: List<(Part, Defect)> = each([], [(:battery, :dead)])
  for seed in 0..100 {
    setup = Setup { seed, short: :chafed(rail), defects }
    with Wire = Stopwatch { bike: Bike(setup, :battery) } {
      polls = survey(1_000, :battery, is_quick: true)
      expect polls.size < 1_000 and has_failed_echo(polls) and has_fault(polls, :battery)
      expect Wire.released_at - Wire.pulled_at == 50 * timing.millisecond
      expect Wire.now() - Wire.released_at >= 50 * timing.millisecond
    }
  }
}

// A bicycle's wire, which also times the tester's latest pulse.
type Stopwatch { bike: Bike, pulled_at: Int = 0, released_at: Int = 0 }

Stopwatch is Wire {
  fn now(edit self) -> Int {
    with Wire = edit @bike { Wire.now() }
  }

  fn is_high(edit self) -> Bool {
    with Wire = edit @bike { Wire.is_high() }
  }

  fn pull_low(edit self) {
    @pulled_at = @now()
    with Wire = edit @bike { Wire.pull_low() }
  }

  fn release(edit self) {
    @released_at = @now()
    with Wire = edit @bike { Wire.release() }
  }

  fn next_edge(edit self, deadline: Int) -> Int? {
    with Wire = edit @bike { Wire.next_edge(deadline) }
  }
}

test "a quick run goes on if the watch takes its fault away" {
  setup = Setup { short: :chafed(:ground), defects: [(:battery, :dead)] }
  expect has_fault(run_of(setup, 20, :battery)[..3], :battery)

  polls = run_of(setup, 20, :battery, is_quick: true)
  expect polls[..3] == run_of(setup, 3, :battery) and not has_fault(polls[..3], :battery)
  expect 3 < polls.size < 20 and has_fault(polls, :battery)
}

test "a quick run that waits on a cut or wrong bits is the plain run of 20 rounds" (seed: Int) {
  setup = each(
    Setup { seed, cut_before: :display, defects: [(:battery, :dead)] },
    Setup { seed, defects: [(:motor, :wrong_bits), (:pedals, :flaky), (:light, :dead)] },
  )
  expect run_of(setup, each(20, 21, 1_000), :light, is_quick: true) == run_of(setup, 20, :light)
}
