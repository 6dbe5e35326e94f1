// Makes one poll, and records what came back. It knows the bicycle only through the Wire.
import ./echo { Echo }
import ./frame
import ./listener { Reply, listen }
import ./parts { Part }
import ./timing
import ./wire { Wire }

pub data Poll { part: Part, echo: Echo, reply: Reply }

// The usual poll. Its echo covers both sides of the reply, so a wire that fails after the request
// isn't taken for a silent part.
pub fn poll(part: Part) -> Poll {
  claim records_reply(result, part)
  claim after listen returned _ { Echo.send_probe called }

  var polled = ask(part)
  polled.probe()
  polled
}

// Makes a poll as far as the end of its reply. The caller finishes it with a probe, the watch or
// both.
pub fn ask(part: Part) -> Poll {
  var heard = Echo()
  heard.send_probe(timing.break_bits)
  send_request(edit heard, part)
  reply = listen(part, heard.fastest_rise else 0)
  Poll { part, echo: heard, reply }
}

pub fn Poll.probe(edit self) { @echo.send_probe(1) }

// A run ends with this, since a short that only came during replies would look like the parts'
// fault. Its low shows a short to the supply, and its high one to ground.
pub fn Poll.watch(edit self) { @echo.send_probe(timing.watch_bits, timing.watch_bits) }

fn send_request(edit heard: Echo, part: Part) {
  body = frame.encode_request(part.address)
  size = frame.sync_bits + frame.request_bits
  var lows = 0, highs = 0
  for position in 0..size {
    if frame.is_high(body, position) { highs += 1 } else { lows += 1 }
    if position + 1 == size or (highs > 0 and not frame.is_high(body, position + 1)) {
      heard.send_pulse(lows, highs)
      (lows, highs) = (0, 0)
    }
  }
}

// Whether a poll has the one reply that was heard, and that was for this part.
pub spec fn records_reply(polled: Poll, part: Part) -> Bool {
  polled.part == part
    and listen.calls.size == 1
    and any listen(asked, _) returned reply { asked == part and reply == polled.reply }
}

// Whether the latest probe was the watch, with 50 ms low and 50 ms high.
pub spec fn has_just_watched() -> Bool {
  last Echo.send_probe(_, lows, highs) returned _ and lows == 1_000 and highs == 1_000
}
