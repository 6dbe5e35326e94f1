// The parts that a bicycle should have, in their order along the cable from the tester's plug.
import ./frame { Address }

pub table Part | address: Address | unit: Str {
  battery      | 1                | "mV"
  motor        | 2                | "rpm"
  pedals       | 3                | "W"
  display      | 4                | "km"
  light        | 5                | "mA"
}

// The parts that are plugged in, if `last_part` is the farthest.
pub fn as_far_as(last_part: Part) -> [Part] { Part.all[..Int(last_part) + 1] }

// The next part toward the tester.
pub fn Part.previous(self) -> Part? { Part.all.get(Int(self) - 1) }

pub fn Part.is_beyond(self, other: Part) -> Bool { Int(self) > Int(other) }
