// Listens to one reply, and judges it.

part listener_proof

import ./decoder { Decoder, Misfit }
import ./frame { Message }
import ./parts { Part }
import ./timing
import ./transmission { Transmission }
import ./wire { Wire }

// A reply that decoded, with its sender's rate at its start and at its end.
pub data Answer { message: Message, first_rate: Int, last_rate: Int }

pub type Reply =
  | good(Answer)
  | wrong_rate(Answer)
  | out_of_step(Misfit)  // Its edges don't keep to any one clock.
  | garbled              // Its edges keep time, but its bits are wrong.
  | silence

// A wire that never goes quiet mustn't hang the tester. The slowest reply takes under this long.
const max_reply_time = 200 * timing.nominal_bit

// Decodes edges as they come, until the wire goes quiet. `rise` is the delay that the echo
// measured.
pub fn listen(part: Part, rise: Size) -> Reply {
  // On a clean wire, any reply from half to double the rate is read exactly. It's good if it's
  // within the clock tolerance, and has a wrong rate if it's clearly beyond it.
  claim every sent: Transmission {
    if rise <= 10_000 and sent.message.address == part.address and wire_carries(sent, rise) {
      is_read_as(sent, result)
    }
  }

  // It leaves the wire alone, and asks just the questions that `wire_carries` answers.
  claim Wire.pull_low never called and Wire.release never called
  claim Wire.now.calls.size == 1 and Wire.is_high.calls.size == Wire.next_edge.calls.size

  var listener = Listener(rise, Wire.now(), Wire.is_high())
  while Wire.next_edge(listener.deadline()) is some(heard_at) {
    invariant listener.rise == rise
    invariant Wire.now.calls.size == 1 and Wire.now.calls[0].result == listener.began_at
    invariant Wire.is_high.calls.size == Wire.next_edge.calls.size + 1
    invariant every sent: Transmission {
      if rise <= 10_000 and wire_carries(sent, rise) {
        listener.has_heard(sent, Wire.next_edge.calls.size)
      }
    }

    spec earlier = listener
    listener.hear_edge(heard_at, Wire.is_high())
    proof edge_is_heard(earlier, Wire.next_edge.calls.size - 1, heard_at, listener.is_high)
  }

  proof all_is_read(listener, part, Wire.next_edge.calls.size - 1)
  reply_from(part, listener.received)
}

// Whether the wire has carried one reply and nothing else, going by all that it has told the
// tester.
spec fn wire_carries(sent: Transmission, rise: Int) -> Bool {
  // The reply begins within 1.2 ms.
  (every Wire.now() returned now { now <= sent.arrival_of(0, rise) <= now + 1_200_000 })
    // The wire is high at first, and then follows the reply.
    and (every edges, call in Wire.is_high.calls {
      call.result == (edges == 0 or sent.is_rising(edges - 1))
    })
    // Each edge arrives in its turn, unless the tester stops waiting first.
    and every edge, call in Wire.next_edge.calls {
      if sent.has_edge(edge) and sent.arrival_of(edge, rise) <= call.args.deadline {
        call.result is some(some(time)) and time == sent.arrival_of(edge, rise)
      } else {
        call.result is some(none)
      }
    }
}

spec fn is_read_as(sent: Transmission, reply: Reply) -> Bool {
  match reply {
    :good(answer) => is_exact(sent, answer) and not sent.is_beyond_tolerance()
    :wrong_rate(answer) => is_exact(sent, answer) and not sent.is_within_tolerance()
    :out_of_step(_) | :garbled | :silence => false
  }
}

spec fn is_exact(sent: Transmission, answer: Answer) -> Bool {
  answer.message == sent.message
    and sent.has_rate(answer.first_rate)
    and sent.has_rate(answer.last_rate)
}

// A reading of the tester's clock, which is good for 146 years.
type Time = Int where 0 <= it <= 1 << 62

type Listener {
  rise: Size,
  began_at: Time,
  changed_at: Time,  // when the last edge was heard, or else when listening began
  is_high: Bool,
  received: Decoder? = none,  // It's none until the wire falls.
}

fn Listener.new(rise: Size, now: Time, is_high: Bool) -> Listener {
  Listener { rise, began_at: now, changed_at: now, is_high }
}

// When to stop waiting for the next edge. A low wire isn't a quiet one: two senders can keep it low
// between them for most of a reply.
fn Listener.deadline(self) -> Int {
  claim never allocates
  claim never panics

  give_up = @began_at + max_reply_time
  if not @is_high { return give_up }
  patience = if @received is none { timing.reply_timeout } else { timing.quiet_time }
  min(@changed_at + patience, give_up)
}

// When the last edge left its sender.
fn Listener.sent_at(self) -> Int {
  if @is_high { @changed_at - @rise } else { @changed_at }
}

fn Listener.hear_edge(edit self, heard_at: Time, is_high: Bool) {
  claim never allocates
  claim never panics

  pulse_start = @sent_at()
  (@changed_at, @is_high) = (heard_at, is_high)
  width = @sent_at() - pulse_start
  if edit @received is some(decoder) {
    decoder.add_pulse(width)
  } else if not is_high {
    @received = Decoder()
  }
}

fn reply_from(part: Part, received: Decoder?) -> Reply {
  claim never allocates
  claim never panics

  decoder = received else return :silence
  if decoder.misfit is some(misfit) {
    // One sender makes an overlong pulse by getting a start or stop bit wrong.
    return if misfit.is_overlong() { :garbled } else { :out_of_step(misfit) }
  }

  first_rate = decoder.sync_rate else return :garbled
  message = frame.decode_reply(decoder.body) else return :garbled
  if message.address != part.address { return :garbled }

  answer = Answer { message, first_rate, last_rate: decoder.rate() }
  if timing.is_rate_allowed(first_rate) and timing.is_rate_allowed(answer.last_rate) {
    :good(answer)
  } else {
    :wrong_rate(answer)
  }
}
