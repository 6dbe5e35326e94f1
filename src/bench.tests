// A test bench: the simulated cable, with one sender whose every bit is timed by the test.
import random
import ./bike/cable { Cable }
import ./frame { Body }
import ./timing
import ./transmission { frame_bits }
import ./wire { Wire }

pub data Script {
  body: Body,
  bit_times: [Int; frame_bits],
  delay: Int = 2 * timing.nominal_bit,  // from the request's end to the reply's start
  rise: Int = cable.sound_rise,
  seed: Int = 1,  // for the noise on rising edges
}

// Bits at a steady rate, with each edge on the nearest nanosecond.
pub fn steady(rate: Int) -> [Int; frame_bits] {
  var times = [0; frame_bits]
  for at in 0..frame_bits {
    times[at] = (at + 1).mul_div(timing.second, rate, :half_even) else panic("too slow")
    times[at] -= at.mul_div(timing.second, rate, :half_even) else panic("too slow")
  }

  times
}

pub type Bench {
  script: Script,
  cable: Cable,
  time: Int = 0,
  tester_pulls: Int = 0,
  is_tester_pulling: Bool = false,
  bits_begun: Int = 0,
  next_bit_at: Int? = none,
}

pub fn Bench.new(script: Script) -> Bench {
  Bench { script, cable: Cable(script.rise, none, random.new(script.seed)) }
}

fn Bench.drive_cable(edit self) {
  is_sender_pulling = @bits_begun > 0 and not frame.is_high(@script.body, @bits_begun - 1)
  @cable.drive(@time, @is_tester_pulling or is_sender_pulling)
}

fn Bench.begin_bit(edit self) {
  end = @time + @script.bit_times[@bits_begun]
  @bits_begun += 1
  @next_bit_at = if @bits_begun < frame_bits { end } else { none }
}

pub Bench is Wire {
  fn now(self) -> Int { @time }
  fn is_high(self) -> Bool { @cable.is_high }

  fn pull_low(edit self) {
    // The first pull is the break, and the second begins the request.
    @tester_pulls += 1
    if @tester_pulls == 2 {
      request_time = (frame.sync_bits + frame.request_bits) * timing.nominal_bit
      @next_bit_at = @time + request_time + @script.delay
    }

    @is_tester_pulling = true
    @drive_cable()
  }

  fn release(edit self) {
    @is_tester_pulling = false
    @drive_cable()
  }

  fn next_edge(edit self, deadline: Int) -> Int? {
    while @time < deadline {
      @time = min(@cable.next_event(deadline), @next_bit_at else deadline)
      has_changed = @cable.advance(@time)
      if @next_bit_at == @time { @begin_bit() }
      @drive_cable()
      if has_changed { return @time }
    }

    none
  }
}
