// The tester's hardware: one open-drain pin, and a timer that captures its edges. Anyone on the bus
// can pull the wire low, and a resistor raises it once they have all let go. This is all that the
// tester can learn about a bicycle.
pub port Wire {
  now() -> Int
  is_high() -> Bool
  pull_low()
  release()

  // Waits for the wire to change, and returns when it did. It's none if the deadline came first.
  next_edge(deadline: Int) -> Int?
}
