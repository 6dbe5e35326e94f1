// Polls the parts, and records what came back. It knows the bicycle only through the Wire.

part listener_proof, survey_proof

import ./decoder { Decoder, Misfit }
import ./diagnosis { Tally, gives_cut_or_wrong_bits, gives_fault }
import ./echo { Echo }
import ./frame { Message }
import ./parts { Part }
import ./timing
import ./transmission { Transmission, frame_bits }
import ./wire { Wire }

// A reply that decoded, with its sender's rate at its start and at its end.
pub data Answer { message: Message, first_rate: Int, last_rate: Int }

pub type Reply =
  | good(Answer)
  | wrong_rate(Answer)
  | out_of_step(Misfit)  // Its edges don't keep to any one clock.
  | garbled              // Its edges keep time, but its bits are wrong.
  | silence

pub data Poll { part: Part, echo: Echo, reply: Reply }

pub fn has_failed_echo(polls: [Poll]) -> Bool {
  polls.any(each => each.echo.verdict() is not :good)
}

// A wire that never goes quiet mustn't hang the tester. The slowest reply takes under this long.
const max_reply_time = 200 * timing.nominal_bit

// Even a quick run doesn't stop before it has made this many rounds.
const min_quick_rounds = 3

// In fewer rounds than this, a flaky part could pass for a cut, and a twin for wrong bits.
const min_lookalike_rounds = 20

// Whether a quick run has seen enough to stop, once it has made `rounds_made` whole rounds.
fn is_settled(tally: Tally, rounds_made: Int, last_part: Part) -> Bool {
  rounds_made >= min_quick_rounds
    and tally.shows_fault(last_part)
    and (rounds_made >= min_lookalike_rounds or not tally.shows_cut_or_wrong_bits(last_part))
}

// Polls every part as far as `last_part` in turn, `rounds` times over. A quick run stops sooner if
// its polls settle a fault.
pub fn survey(rounds: Int, last_part: Part = :light, is_quick: Bool = false) -> List<Poll> {
  // No part is passed over or polled too often, and there's a result for each poll.
  spec part_count = Int(last_part) + 1
  spec full_size = part_count * max(rounds, 0)
  claim result.size % part_count == 0 and result.size <= full_size
  claim (is_quick or result.size == full_size) and poll.calls.size == result.size
  claim every index, polled in result { Int(polled.part) == index % part_count }

  // Each result is just what its poll returned.
  claim every index, call in poll.calls { call.result == result[index] }

  // A quick run stops after the first round, from the third on, after which its polls give a fault.
  // But until the 20th, it goes on while they give one for a cut or for wrong bits.
  claim if result.size < full_size {
    result.size >= 3 * part_count and gives_fault(result, last_part)
  }

  claim if is_quick {
    was_unsettled(result, last_part, result.size / part_count - 1)
  }

  // Nobody is sent after a cut or wrong bits by a run that stopped early with under 20 rounds.
  claim if result.size < full_size and gives_cut_or_wrong_bits(result, last_part) {
    result.size >= 20 * part_count
  }

  // Nobody is told that a bicycle is healthy on fewer polls than they asked for.
  claim result.size == full_size or any polled in result { not diagnosis.went_well(polled) }

  // However it stops, its last probe is the long one.
  claim if rounds > 0 { has_just_watched() }

  var polls = List<Poll>(), tally = Tally()
  for round in 0..rounds {
    invariant polls.size == part_count * round and poll.calls.size == polls.size
    invariant every index, call in poll.calls { call.result == polls[index] }
    invariant every index, polled in polls { Int(polled.part) == index % part_count }
    invariant tally.is_of(polls)
    invariant if is_quick { was_unsettled(polls, last_part, round) }

    spec earlier = polls
    for at, part in Part.all[..Int(last_part) + 1] {
      invariant polls.size == earlier.size + at and polls[..earlier.size] == earlier
      invariant poll.calls.size == polls.size
      invariant every index, call in poll.calls { call.result == polls[index] }
      invariant every index, polled in polls { Int(polled.part) == index % part_count }
      invariant tally.is_of(polls)
      invariant if at == part_count
          and (round == rounds - 1 or (is_quick and is_settled(tally, round + 1, last_part))) {
        has_just_watched()
      }

      ends_run: EndsRun = if part == last_part and round == rounds - 1 {
        :yes
      } else if part == last_part and is_quick {
        :if_settled(tally, round + 1)
      } else {
        :no
      }

      polled = poll(part, ends_run)
      proof diagnosis.tally_keeps_up(tally, polls, polled)
      polls.push(polled)
      tally = tally.plus(polled)
    }

    // If the long probe failed, there may no longer be a fault, and then the run goes on.
    stops = is_quick and is_settled(tally, round + 1, last_part)
    prove if is_quick and round >= 2 { stops == not must_go_on(polls, last_part, round + 1) } by {
      diagnosis.tally_is_right(tally, polls, last_part)
    }

    proof round_is_added(earlier, polls, last_part, round)
    if stops { break }
  }

  polls
}

// Whether a run had to go on after each round from the third to `last_round`.
spec fn was_unsettled(polls: [Poll], last_part: Part, last_round: Int) -> Bool {
  every round in 3..=last_round {
    end = round * (Int(last_part) + 1)
    end <= polls.size and must_go_on(polls[..end], last_part, round)
  }
}

spec fn must_go_on(polls: [Poll], last_part: Part, rounds_made: Int) -> Bool {
  not gives_fault(polls, last_part)
    or (rounds_made < 20 and gives_cut_or_wrong_bits(polls, last_part))
}

// Whether the latest probe was the long one, with 50 ms low and 50 ms high.
spec fn has_just_watched() -> Bool {
  last Echo.send_probe(_, lows, highs) returned _ and lows == 1_000 and highs == 1_000
}

// Whether a poll is the last of its run.
pub type EndsRun =
  | no
  | yes
  // It is if it settles a fault, together with the polls before it.
  | if_settled(earlier: Tally, rounds_made: Int)

fn EndsRun.applies_to(self, polled: Poll) -> Bool {
  match self {
    :no => false
    :yes => true
    :if_settled(earlier, rounds_made) => is_settled(earlier.plus(polled), rounds_made, polled.part)
  }
}

// The echo covers both sides of the reply, so a wire that fails after the request isn't taken for
// a silent part. The run's last probe is a long one, since a short that only came during replies
// would look like the parts' fault. Its low shows a short to the supply, and its high one to
// ground.
pub fn poll(part: Part, ends_run: EndsRun = :no) -> Poll {
  // The reply that's recorded is the one that was heard for this part, and a probe follows it.
  claim result.part == part and listen.calls.size == 1
  claim any listen(asked, _) returned reply { asked == part and reply == result.reply }
  claim after listen returned _ { Echo.send_probe called }
  claim if ends_run.applies_to(result) { has_just_watched() }

  var heard = Echo()
  heard.send_probe(timing.break_bits)
  send_request(edit heard, part)
  reply = listen(part, heard.fastest_rise else 0)
  if not ends_run.applies_to(Poll { part, echo: heard, reply }) { heard.send_probe(1) }

  // It has to ask again, since the short probe's own echo may have made a fault.
  if ends_run.applies_to(Poll { part, echo: heard, reply }) {
    heard.send_probe(timing.watch_bits, timing.watch_bits)
  }

  Poll { part, echo: heard, reply }
}

fn send_request(edit heard: Echo, part: Part) {
  body = frame.encode_request(part.address)
  size = frame.sync_bits + frame.request_bits
  var lows = 0, highs = 0
  for position in 0..size {
    if frame.is_high(body, position) { highs += 1 } else { lows += 1 }
    if position + 1 == size or (highs > 0 and not frame.is_high(body, position + 1)) {
      heard.send_pulse(lows, highs)
      (lows, highs) = (0, 0)
    }
  }
}

// Decodes edges as they come, until the wire goes quiet. `rise` is the delay that the echo
// measured.
fn listen(part: Part, rise: Size) -> Reply {
  // On a clean wire, any reply from half to double the rate is read exactly. It's good if it's
  // within the clock tolerance, and has a wrong rate if it's clearly beyond it.
  claim every sent: Transmission {
    if rise <= 10_000 and sent.message.address == part.address and wire_carries(sent, rise) {
      is_read_as(sent, result)
    }
  }

  // It leaves the wire alone, and asks just the questions that `wire_carries` answers.
  claim Wire.pull_low never called and Wire.release never called
  claim Wire.now.calls.size == 1 and Wire.is_high.calls.size == Wire.next_edge.calls.size

  var listener = Listener(rise, Wire.now(), Wire.is_high())
  while Wire.next_edge(listener.deadline()) is some(heard_at) {
    invariant listener.rise == rise
    invariant Wire.now.calls.size == 1 and Wire.now.calls[0].result == listener.began_at
    invariant Wire.is_high.calls.size == Wire.next_edge.calls.size + 1
    invariant every sent: Transmission {
      if rise <= 10_000 and wire_carries(sent, rise) {
        listener.has_heard(sent, Wire.next_edge.calls.size)
      }
    }

    spec earlier = listener
    listener.hear_edge(heard_at, Wire.is_high())
    proof edge_is_heard(earlier, Wire.next_edge.calls.size - 1, heard_at, listener.is_high)
  }

  proof all_is_read(listener, part, Wire.next_edge.calls.size - 1)
  reply_from(part, listener.received)
}

// Whether the wire has carried one reply and nothing else, going by all that it has told the
// tester.
spec fn wire_carries(sent: Transmission, rise: Int) -> Bool {
  // The reply begins within 1.2 ms.
  (every Wire.now() returned now { now <= sent.arrival_of(0, rise) <= now + 1_200_000 })
    // The wire is high at first, and then follows the reply.
    and (every edges, call in Wire.is_high.calls {
      call.result == (edges == 0 or sent.is_rising(edges - 1))
    })
    // Each edge arrives in its turn, unless the tester stops waiting first.
    and every edge, call in Wire.next_edge.calls {
      if sent.has_edge(edge) and sent.arrival_of(edge, rise) <= call.args.deadline {
        call.result is some(some(time)) and time == sent.arrival_of(edge, rise)
      } else {
        call.result is some(none)
      }
    }
}

spec fn is_read_as(sent: Transmission, reply: Reply) -> Bool {
  match reply {
    :good(answer) => is_exact(sent, answer) and not sent.is_beyond_tolerance()
    :wrong_rate(answer) => is_exact(sent, answer) and not sent.is_within_tolerance()
    :out_of_step(_) | :garbled | :silence => false
  }
}

spec fn is_exact(sent: Transmission, answer: Answer) -> Bool {
  answer.message == sent.message
    and sent.has_rate(answer.first_rate)
    and sent.has_rate(answer.last_rate)
}

// A reading of the tester's clock, which is good for 146 years.
type Time = Int where 0 <= it <= 1 << 62

type Listener {
  rise: Size,
  began_at: Time,
  changed_at: Time,  // when the last edge was heard, or else when listening began
  is_high: Bool,
  received: Decoder? = none,  // It's none until the wire falls.
}

fn Listener.new(rise: Size, now: Time, is_high: Bool) -> Listener {
  Listener { rise, began_at: now, changed_at: now, is_high }
}

// When to stop waiting for the next edge. A low wire isn't a quiet one: two senders can keep it low
// between them for most of a reply.
fn Listener.deadline(self) -> Int {
  claim never allocates
  claim never panics

  give_up = @began_at + max_reply_time
  if not @is_high { return give_up }
  patience = if @received is none { timing.reply_timeout } else { timing.quiet_time }
  min(@changed_at + patience, give_up)
}

// When the last edge left its sender.
fn Listener.sent_at(self) -> Int {
  if @is_high { @changed_at - @rise } else { @changed_at }
}

fn Listener.hear_edge(edit self, heard_at: Time, is_high: Bool) {
  claim never allocates
  claim never panics

  pulse_start = @sent_at()
  (@changed_at, @is_high) = (heard_at, is_high)
  width = @sent_at() - pulse_start
  if edit @received is some(decoder) {
    decoder.add_pulse(width)
  } else if not is_high {
    @received = Decoder()
  }
}

fn reply_from(part: Part, received: Decoder?) -> Reply {
  claim never allocates
  claim never panics

  decoder = received else return :silence
  if decoder.misfit is some(misfit) {
    // One sender makes an overlong pulse by getting a start or stop bit wrong.
    return if misfit.is_overlong() { :garbled } else { :out_of_step(misfit) }
  }

  first_rate = decoder.sync_rate else return :garbled
  message = frame.decode_reply(decoder.body) else return :garbled
  if message.address != part.address { return :garbled }

  answer = Answer { message, first_rate, last_rate: decoder.rate() }
  if timing.is_rate_allowed(first_rate) and timing.is_rate_allowed(answer.last_rate) {
    :good(answer)
  } else {
    :wrong_rate(answer)
  }
}
