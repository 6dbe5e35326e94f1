import ./bike/bike { Bike, Setup }
import ./bike/cable { Rail }
import ./parts { Part }
import ./survey
import ./tester { Poll }

fn echo_of(setup: Setup) -> Echo {
  with Wire = Bike(setup, :light) {
    var echo = Echo()
    echo.send_probe(30)
    for _ in 0..4 { echo.send_pulse(1, 1) }
    echo.send_probe(1)
    echo
  }
}

test "a sound wire returns every edge" {
  echo = echo_of(Setup {})
  expect echo.verdict() == :good and echo.edges_heard == 12
  expect 1_960 <= echo.slowest_rise <= 2_000
}

test "a short pins the wire to its rail" {
  expect echo_of(Setup { short: :solid(:ground) }).verdict() == :stuck_low
  expect echo_of(Setup { short: :solid(:supply) }).verdict() == :stuck_high
}

test "a rise is timed, even if it's slow enough to swallow whole bits" {
  for micros in 1..=1000 {
    echo = echo_of(Setup { rise: micros * 1000, seed: micros })
    expect echo.verdict() == if micros <= 10 { :good } else { :slow }
    expect micros * 980 <= echo.slowest_rise <= micros * 1000
  }
}

test "a passing short is never taken for slow edges" {
  rail = each(Rail.all)
  var erratic = 0
  for seed in 0..2000 {
    verdict = echo_of(Setup { seed, short: :chafed(rail) }).verdict()
    expect verdict != :slow
    if verdict is :erratic { erratic += 1 }
  }

  expect erratic > 100
}

// The tester's edges count from 0, so the even ones fall.
type Mishap =
  | late(edge: Int, lag: Int)
  | lost(edge: Int)  // The edge doesn't come back, so the next one has nothing to undo.
  | blip(at: Int)    // The wire flips for half a microsecond.

// A wire with no parts on it, which echoes the tester but for one mishap.
type Loopback {
  mishap: Mishap?,
  flips: List<Int>,
  time: Int = 0,
  edges_sent: Int = 0,
  level: Bool = true,
  last_sent_at: Int = 0,
}

fn Loopback.new(mishap: Mishap?) -> Loopback {
  Loopback { mishap, flips: if mishap is some(:blip(at)) { [at, at + 500] } else { [] } }
}

fn Loopback.echo(edit self) {
  edge = @edges_sent
  @edges_sent += 1
  @last_sent_at = @time
  match @mishap {
    some(:lost(first)) if edge == first or edge == first + 1 => {}
    some(:late(chosen, lag)) if edge == chosen => @flips.push(@time + lag)
    else => @flips.push(@time + 1_000)
  }

  @flips.sort()
}

Loopback is Wire {
  fn now(self) -> Int { @time }
  fn is_high(self) -> Bool { @level }
  fn pull_low(edit self) { @echo() }
  fn release(edit self) { @echo() }

  fn next_edge(edit self, deadline: Int) -> Int? {
    @time = min(@flips.first() else deadline, deadline)
    if @flips.first() != @time { return none }
    @level = not @level
    @flips.remove(0)
  }
}

fn poll_with(part: Part, mishap: Mishap?) -> Poll {
  with Wire = Loopback(mishap) { tester.poll(part) }
}

test "one late or lost edge spoils a poll's echo, wherever it comes" {
  part = each(Part.all)
  clean = poll_with(part, none).echo
  expect clean.verdict() == :good and clean.edges_sent >= 16
  for edge in 0..clean.edges_sent {
    expect poll_with(part, :late(edge, 10_000)).echo.verdict() == :good
    expect poll_with(part, :late(edge, 10_001)).echo.verdict() == :erratic
    expect poll_with(part, :lost(edge)).echo.verdict() == :erratic
  }
}

test "a blip at any moment of a poll spoils its echo, or else is heard as a bad reply" {
  (clean, end) = with Wire = Loopback(none) { (tester.poll(:display), Wire.now()) }
  expect clean.reply == :silence
  for at in 100..end - 500 by 900 {
    polled = poll_with(:display, :blip(at))
    if polled.reply is :silence {
      expect polled.echo.verdict() == :erratic and polled.echo.upsets > 0
      expect polled.echo.edges_heard > clean.echo.edges_heard
    } else {
      expect polled.echo.verdict() == :good and polled.reply is :garbled | :out_of_step(_)
    }
  }
}

test "a run ends by watching the wire for 50 ms low, and then for 50 ms high" {
  rounds = each(1, 2)
  (clean, released_at) = with Wire = Loopback(none) {
    (survey.make_run(rounds, :light, is_quick: false).polls, Wire.last_sent_at)
  }

  expect clean.all(polled => polled.echo.verdict() is :good)
  for offset in -49_900..=49_900 by 200 {
    polls = with Wire = Loopback(:blip(released_at + 1_000 * offset)) {
      survey.make_run(rounds, :light, is_quick: false).polls
    }

    expect polls.find_where(polled => polled.echo.verdict() is :erratic) == polls.size - 1
  }
}

test "a fall that never comes back is an upset, which no slow wire explains" {
  for edge in 0..poll_with(:display, none).echo.edges_sent by 2 {
    expect poll_with(:display, :lost(edge)).echo.upsets == 1
  }
}
