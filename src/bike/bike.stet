// A simulated bicycle, which the tester reaches as its Wire. Time jumps from event to event.
import random
import /src/wire { Wire }
import ./cable { Cable, Short }

// What's wrong with the bicycle. By default, nothing is.
pub data Setup { seed: Int = 1, rise: Int = cable.sound_rise, short: Short? = none }

pub type Bike { cable: Cable, time: Int = 0, is_tester_pulling: Bool = false }

pub fn Bike.new(setup: Setup) -> Bike {
  Bike { cable: Cable(setup.rise, setup.short, random.new(setup.seed)) }
}

fn Bike.drive_cable(edit self) { @cable.drive(@time, @is_tester_pulling) }

// Moves on to the next event, or to the deadline, and returns whether the wire changed.
fn Bike.step(edit self, deadline: Int) -> Bool {
  @time = @cable.next_event(deadline)
  has_changed = @cable.advance(@time)
  @drive_cable()
  has_changed
}

pub Bike is Wire {
  fn now(self) -> Int { @time }
  fn is_high(self) -> Bool { @cable.is_high }

  fn pull_low(edit self) {
    @is_tester_pulling = true
    @drive_cable()
  }

  fn release(edit self) {
    @is_tester_pulling = false
    @drive_cable()
  }

  fn next_edge(edit self, deadline: Int) -> Int? {
    while @time < deadline {
      if @step(deadline) { return @time }
    }

    none
  }
}
