// The simulated wire: it falls quickly, rises as its capacitance allows, and may be shorted.
import random
import /src/timing { microsecond, millisecond }

pub type Rail = ground | supply

// A chafed wire touches its rail now and then.
pub type Short = solid(Rail) | chafed(Rail)

pub const sound_rise = 2 * microsecond

// How long an edge takes when a transistor or a short drives it.
const driven_lag = 200

pub type Cable {
  rise: Int,
  short: Short?,
  rng: random.Rng,
  touching: Rail? = none,
  touch_changes_at: Int? = none,
  flips_at: Int? = none,  // when the level that's on its way will arrive
  pub readonly is_high: Bool = true,
}

pub fn Cable.new(rise: Int, short: Short?, rng: random.Rng) -> Cable {
  var cable = Cable { rise, short, rng }
  match short {
    some(:solid(rail)) => {
      cable.touching = rail
      cable.is_high = rail is :supply
    }
    some(:chafed(_)) => cable.plan_touch(0)
    none => {}
  }

  cable
}

fn Cable.plan_touch(edit self, now: Int) {
  longest = if @touching is none { 30 * millisecond } else { 8 * millisecond }
  @touch_changes_at = now + @rng.between(20 * microsecond, longest)
}

// The time of the cable's next change, or the deadline if that's sooner.
pub fn Cable.next_event(self, deadline: Int) -> Int {
  min(deadline, min(@flips_at else deadline, @touch_changes_at else deadline))
}

// Makes the changes that are due, and returns whether the level changed.
pub fn Cable.advance(edit self, now: Int) -> Bool {
  if @touch_changes_at == now and @short is some(:chafed(rail)) {
    @touching = if @touching is none { rail } else { none }
    @plan_touch(now)
  }

  if @flips_at != now { return false }
  @flips_at = none
  @is_high = not @is_high
  true
}

// Starts the wire toward the level that its drivers now ask for. A rise that hasn't arrived when
// someone pulls low again is lost.
pub fn Cable.drive(edit self, now: Int, is_pulled_low: Bool) {
  wants_high = if @touching is some(rail) { rail is :supply } else { not is_pulled_low }
  if wants_high == @is_high {
    @flips_at = none
  } else if not wants_high or @touching is not none {
    arrival = now + driven_lag
    @flips_at = min(@flips_at else arrival, arrival)
  } else if @flips_at is none {
    @flips_at = now + @rise - @rng.between(0, @rise / 50)  // Noise trips the input a little early.
  }
}
