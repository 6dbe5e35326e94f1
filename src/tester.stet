// Polls the parts, and records what came back. It knows the bicycle only through the Wire.
import ./decoder { Decoder, Misfit }
import ./echo { Echo }
import ./frame { Message }
import ./parts { Part }
import ./timing
import ./wire { Wire }

// A reply that decoded, with its sender's rate at its start and at its end.
pub data Answer { message: Message, first_rate: Int, last_rate: Int }

pub type Reply =
  | good(Answer)
  | wrong_rate(Answer)
  | overlapped(Misfit)  // Its edges don't keep to any one clock.
  | garbled             // Its edges keep time, but its bits are wrong.
  | silence

pub data Poll { part: Part, echo: Echo, reply: Reply }

// A wire that never goes quiet mustn't hang the tester. The slowest reply takes under this long.
const max_reply_time = 200 * timing.nominal_bit

// Polls every part in turn, `rounds` times over.
pub fn survey(rounds: Int) -> List<Poll> {
  var polls = List<Poll>()
  for _ in 0..rounds {
    for part in Part.all { polls.push(poll(part)) }
  }

  polls
}

// The echo covers both sides of the reply, so a wire that fails after the request isn't taken for
// a silent part.
pub fn poll(part: Part) -> Poll {
  var heard = Echo()
  heard.send_probe(timing.break_bits)
  send_request(edit heard, part)
  received = listen(heard.fastest_rise else 0)
  heard.send_probe(1)
  Poll { part, echo: heard, reply: reply_from(part, received) }
}

fn send_request(edit heard: Echo, part: Part) {
  body = frame.encode_request(part.address)
  size = frame.sync_bits + frame.request_bits
  var lows = 0, highs = 0
  for position in 0..size {
    if frame.is_high(body, position) { highs += 1 } else { lows += 1 }
    if position + 1 == size or (highs > 0 and not frame.is_high(body, position + 1)) {
      heard.send_pulse(lows, highs)
      (lows, highs) = (0, 0)
    }
  }
}

// Decodes edges as they come, until the wire goes quiet. It's none if the wire never fell. Rising
// edges are moved back by the delay that the echo measured.
fn listen(rise: Int) -> Decoder? {
  give_up = Wire.now() + max_reply_time
  var received: Decoder? = none, last_edge = 0
  while next_reply_edge(received is not none, give_up) is some(heard_at) {
    is_rising = Wire.is_high()
    edge = if is_rising { heard_at - rise } else { heard_at }
    if edit received is some(decoder) {
      decoder.add_pulse(edge - last_edge)
    } else if not is_rising {
      received = Decoder()
    }

    last_edge = edge
  }

  received
}

// A low wire isn't a quiet one: two senders can keep it low between them for most of a reply.
fn next_reply_edge(has_begun: Bool, give_up: Int) -> Int? {
  if not Wire.is_high() { return Wire.next_edge(give_up) }
  patience = if has_begun { timing.quiet_time } else { timing.reply_timeout }
  Wire.next_edge(min(Wire.now() + patience, give_up))
}

fn reply_from(part: Part, received: Decoder?) -> Reply {
  decoder = received else return :silence
  if decoder.misfit is some(misfit) {
    // One sender makes an overlong pulse by getting a start or stop bit wrong.
    return if misfit.is_overlong() { :garbled } else { :overlapped(misfit) }
  }

  first_rate = decoder.sync_rate else return :garbled
  message = frame.decode_reply(decoder.body) else return :garbled
  if message.address != part.address { return :garbled }

  answer = Answer { message, first_rate, last_rate: decoder.rate() }
  if timing.is_rate_allowed(first_rate) and timing.is_rate_allowed(answer.last_rate) {
    :good(answer)
  } else {
    :wrong_rate(answer)
  }
}
