// The proof that a Listener waits for each edge of a Transmission, and hands it to the decoder.
part of listener

// Whether the listener is in step, having heard this many edges.
spec fn Listener.has_heard(self, sent: Transmission, edges: Int) -> Bool {
  if @rise > 10_000 or not (@began_at <= sent.arrival_of(0, @rise) <= @began_at + 1_200_000) {
    return false
  }

  if edges == 0 {
    return @received is none and @is_high and @changed_at == @began_at
  }

  @received is some(decoded)
    and decoded.has_reached(sent, edges - 1)
    and @changed_at == sent.arrival_of(edges - 1, @rise)
    and @is_high == sent.is_rising(edges - 1)
}

// `hear_edge` in a form that claims can call.
fn Listener.after_edge(self, heard_at: Time, is_high: Bool) -> Listener {
  var next = self
  next.hear_edge(heard_at, is_high)
  next
}

proof fn edge_is_heard(listener: Listener, edge: Int, heard_at: Time, is_high: Bool) {
  require edge >= 0
  claim every sent: Transmission {
    if listener.has_heard(sent, edge)
        and sent.has_edge(edge)
        and heard_at == sent.arrival_of(edge, listener.rise)
        and is_high == sent.is_rising(edge) {
      listener.after_edge(heard_at, is_high).has_heard(sent, edge + 1)
    }
  } by {
    if listener.received is some(decoded) { decoder.stays_in_step(decoded, sent, edge - 1) }
  }
}

proof fn all_is_read(listener: Listener, part: Part, edge: Int) {
  require edge >= 0
  claim every sent: Transmission {
    if listener.has_heard(sent, edge) and sent.message.address == part.address {
      if sent.has_edge(edge) {
        sent.arrival_of(edge, listener.rise) <= listener.deadline()
      } else {
        is_read_as(sent, reply_from(part, listener.received))
      }
    }
  } by {
    if listener.received is some(decoded) {
      if sent.has_edge(edge) {
        decoder.stays_in_step(decoded, sent, edge - 1)
        comes_in_time(sent, edge)
      } else {
        decoder.ends_with_message(decoded, sent, edge - 1)
      }
    }
  }
}

proof fn comes_in_time(sent: Transmission, edge: Int) {
  require sent.has_edge(edge)
  claim sent.time_of(edge) <= sent.time_of(0) + 7_000_000

  decoder.bits_keep_time(sent, 0, sent.bit_of(edge))
}
