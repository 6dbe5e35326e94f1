// A simulated bicycle, which the tester reaches as its Wire. Time jumps from event to event.
import random
import /src/frame { Message }
import /src/parts { Part }
import /src/wire { Wire }
import ./cable { Cable, Short }
import ./node { Defect, Node }

// What's wrong with the bicycle. By default, nothing is. A stretch of the cable is named for the
// part that it leads to.
pub data Setup {
  seed: Int = 1,
  rise: Int = cable.sound_rise,
  rise_stretch: Part = :battery,
  short: Short? = none,
  short_stretch: Part = :battery,
  cut_before: Part? = none,
  twins: List<Part> = [],  // Each is a second, sound part with the same address.
  defects: List<(Part, Defect)> = [],
}

// Whether a fault on a stretch reaches the tester. A cut lies at its own stretch's far end.
fn Setup.is_connected(self, stretch: Part, last_part: Part) -> Bool {
  if @cut_before is some(cut) and stretch.is_beyond(cut) { return false }
  not stretch.is_beyond(last_part)
}

table reading_of(part: Part) -> u16 {
  :battery => 36_400
  :motor   => 0
  :pedals  => 0
  :display => 2_817
  :light   => 255
}

pub fn message_of(part: Part) -> Message {
  Message { address: part.address, serial: 17 * part.address, reading: reading_of(part) }
}

pub type Bike { cable: Cable, nodes: List<Node>, time: Int = 0, is_tester_pulling: Bool = false }

// Everything beyond `last_part` is unplugged.
pub fn Bike.new(setup: Setup, last_part: Part) -> Bike {
  var rng = random.new(setup.seed), nodes = List<Node>()
  for part in Part.all {
    if setup.cut_before == part or part.is_beyond(last_part) { break }
    message = message_of(part)
    defects = setup.defects.filter(((owner, _)) => owner == part).map(((_, defect)) => defect)
    nodes.push(Node(part.address, message, defects, random.new(rng.next())))
    if setup.twins.has(part) {
      twin = Message { ..message, serial: message.serial + 100 }
      nodes.push(Node(part.address, twin, [], random.new(rng.next())))
    }
  }

  rise = if setup.is_connected(setup.rise_stretch, last_part) {
    setup.rise
  } else {
    cable.sound_rise
  }

  short = if setup.is_connected(setup.short_stretch, last_part) { setup.short } else { none }
  Bike { cable: Cable(rise, short, rng), nodes }
}

fn Bike.drive_cable(edit self) {
  @cable.drive(@time, @is_tester_pulling or @nodes.any(each => each.is_pulling))
}

// Moves on to the next event, or to the deadline, and returns whether the wire changed.
fn Bike.step(edit self, deadline: Int) -> Bool {
  @time = @cable.next_event(deadline)
  for each in @nodes { @time = each.next_event(@time) }

  has_changed = @cable.advance(@time)
  for edit each in @nodes {
    each.advance(@time, @cable.is_high)
    if has_changed { each.hear_edge(@time, @cable.is_high) }
  }

  @drive_cable()
  has_changed
}

pub Bike is Wire {
  fn now(self) -> Int { @time }
  fn is_high(self) -> Bool { @cable.is_high }

  fn pull_low(edit self) {
    @is_tester_pulling = true
    @drive_cable()
  }

  fn release(edit self) {
    @is_tester_pulling = false
    @drive_cable()
  }

  fn next_edge(edit self, deadline: Int) -> Int? {
    while @time < deadline {
      if @step(deadline) { return @time }
    }

    none
  }
}
