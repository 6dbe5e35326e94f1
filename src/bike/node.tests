const message = Message { address: 4, serial: 9, reading: 300 }

// Plays a request to a part whose oscillator runs at `speed`, and returns when its pin changes.
fn reply_edges(speed: F64, address: Address) -> List<Int> {
  var node = Node { ..Node(4, message, [], random.new(1)), factory_speed: speed, speed }
  var levels = List.filled(timing.break_bits, false) + [true, true]
  for position in 0..18 {
    levels.push(frame.is_high(frame.encode_request(address), position))
  }

  levels.grow_by(100, true)

  var edges = List<Int>(), was_high = true
  for bit, is_high in levels {
    if is_high != was_high { node.hear_edge(bit * 50_000, is_high) }
    was_high = is_high
    while node.wakes_at is some(time) and time < (bit + 1) * 50_000 {
      was_pulling = node.is_pulling
      node.advance(time, is_high)
      if node.is_pulling != was_pulling { edges.push(time) }
    }
  }

  edges
}

test "a clock that's 14% out answers within 2% of the tester's rate" {
  edges = reply_edges(each(0.86, 0.95, 1.0, 1.07, 1.14), 4)
  expect 392_000 <= edges[8] - edges[0] <= 408_000
}

test "a part only answers to its own address" (address: Address) {
  expect reply_edges(1.1, address).is_empty() == (address != 4)
}
