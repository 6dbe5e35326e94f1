// Polls the parts, and records what came back. It knows the bicycle only through the Wire.

part survey_proof

import ./diagnosis { Tally, gives_cut_or_wrong_bits, gives_fault }
import ./echo { Echo }
import ./frame
import ./listener { Reply, listen }
import ./parts { Part }
import ./timing
import ./wire { Wire }

pub data Poll { part: Part, echo: Echo, reply: Reply }

pub fn has_failed_echo(polls: [Poll]) -> Bool {
  polls.any(each => each.echo.verdict() is not :good)
}

// Even a quick run doesn't stop before it has made this many rounds.
const min_quick_rounds = 3

// In fewer rounds than this, a flaky part could pass for a cut, and a twin for wrong bits.
const min_lookalike_rounds = 20

// Whether a quick run has seen enough to stop, once it has made `rounds_made` whole rounds.
fn is_settled(tally: Tally, rounds_made: Int, last_part: Part) -> Bool {
  rounds_made >= min_quick_rounds
    and tally.shows_fault(last_part)
    and (rounds_made >= min_lookalike_rounds or not tally.shows_cut_or_wrong_bits(last_part))
}

// Polls every part as far as `last_part` in turn, `rounds` times over. A quick run stops sooner if
// its polls settle a fault.
pub fn survey(rounds: Int, last_part: Part = :light, is_quick: Bool = false) -> List<Poll> {
  // No part is passed over or polled too often, and there's a result for each poll.
  spec part_count = Int(last_part) + 1
  spec full_size = part_count * max(rounds, 0)
  claim result.size % part_count == 0 and result.size <= full_size
  claim (is_quick or result.size == full_size) and poll.calls.size == result.size
  claim every index, polled in result { Int(polled.part) == index % part_count }

  // Each result is just what its poll returned.
  claim every index, call in poll.calls { call.result == result[index] }

  // A quick run stops after the first round, from the third on, after which its polls give a fault.
  // But until the 20th, it goes on while they give one for a cut or for wrong bits.
  claim if result.size < full_size {
    result.size >= 3 * part_count and gives_fault(result, last_part)
  }

  claim if is_quick {
    was_unsettled(result, last_part, result.size / part_count - 1)
  }

  // Nobody is sent after a cut or wrong bits by a run that stopped early with under 20 rounds.
  claim if result.size < full_size and gives_cut_or_wrong_bits(result, last_part) {
    result.size >= 20 * part_count
  }

  // Nobody is told that a bicycle is healthy on fewer polls than they asked for.
  claim result.size == full_size or any polled in result { not diagnosis.went_well(polled) }

  // However it stops, its last probe is the long one.
  claim if rounds > 0 { has_just_watched() }

  var polls = List<Poll>(), tally = Tally()
  for round in 0..rounds {
    invariant polls.size == part_count * round and poll.calls.size == polls.size
    invariant every index, call in poll.calls { call.result == polls[index] }
    invariant every index, polled in polls { Int(polled.part) == index % part_count }
    invariant tally.is_of(polls)
    invariant if is_quick { was_unsettled(polls, last_part, round) }

    spec earlier = polls
    for at, part in Part.all[..Int(last_part) + 1] {
      invariant polls.size == earlier.size + at and polls[..earlier.size] == earlier
      invariant poll.calls.size == polls.size
      invariant every index, call in poll.calls { call.result == polls[index] }
      invariant every index, polled in polls { Int(polled.part) == index % part_count }
      invariant tally.is_of(polls)
      invariant if at == part_count
          and (round == rounds - 1 or (is_quick and is_settled(tally, round + 1, last_part))) {
        has_just_watched()
      }

      ends_run: EndsRun = if part == last_part and round == rounds - 1 {
        :yes
      } else if part == last_part and is_quick {
        :if_settled(tally, round + 1)
      } else {
        :no
      }

      polled = poll(part, ends_run)
      proof diagnosis.tally_keeps_up(tally, polls, polled)
      polls.push(polled)
      tally = tally.plus(polled)
    }

    // If the long probe failed, there may no longer be a fault, and then the run goes on.
    stops = is_quick and is_settled(tally, round + 1, last_part)
    prove if is_quick and round >= 2 { stops == not must_go_on(polls, last_part, round + 1) } by {
      diagnosis.tally_is_right(tally, polls, last_part)
    }

    proof round_is_added(earlier, polls, last_part, round)
    if stops { break }
  }

  polls
}

// Whether a run had to go on after each round from the third to `last_round`.
spec fn was_unsettled(polls: [Poll], last_part: Part, last_round: Int) -> Bool {
  every round in 3..=last_round {
    end = round * (Int(last_part) + 1)
    end <= polls.size and must_go_on(polls[..end], last_part, round)
  }
}

spec fn must_go_on(polls: [Poll], last_part: Part, rounds_made: Int) -> Bool {
  not gives_fault(polls, last_part)
    or (rounds_made < 20 and gives_cut_or_wrong_bits(polls, last_part))
}

// Whether the latest probe was the long one, with 50 ms low and 50 ms high.
spec fn has_just_watched() -> Bool {
  last Echo.send_probe(_, lows, highs) returned _ and lows == 1_000 and highs == 1_000
}

// Whether a poll is the last of its run.
pub type EndsRun =
  | no
  | yes
  // It is if it settles a fault, together with the polls before it.
  | if_settled(earlier: Tally, rounds_made: Int)

fn EndsRun.applies_to(self, polled: Poll) -> Bool {
  match self {
    :no => false
    :yes => true
    :if_settled(earlier, rounds_made) => is_settled(earlier.plus(polled), rounds_made, polled.part)
  }
}

// The echo covers both sides of the reply, so a wire that fails after the request isn't taken for
// a silent part. The run's last probe is a long one, since a short that only came during replies
// would look like the parts' fault. Its low shows a short to the supply, and its high one to
// ground.
pub fn poll(part: Part, ends_run: EndsRun = :no) -> Poll {
  // The reply that's recorded is the one that was heard for this part, and a probe follows it.
  claim result.part == part and listen.calls.size == 1
  claim any listen(asked, _) returned reply { asked == part and reply == result.reply }
  claim after listen returned _ { Echo.send_probe called }
  claim if ends_run.applies_to(result) { has_just_watched() }

  var heard = Echo()
  heard.send_probe(timing.break_bits)
  send_request(edit heard, part)
  reply = listen(part, heard.fastest_rise else 0)
  if not ends_run.applies_to(Poll { part, echo: heard, reply }) { heard.send_probe(1) }

  // It has to ask again, since the short probe's own echo may have made a fault.
  if ends_run.applies_to(Poll { part, echo: heard, reply }) {
    heard.send_probe(timing.watch_bits, timing.watch_bits)
  }

  Poll { part, echo: heard, reply }
}

fn send_request(edit heard: Echo, part: Part) {
  body = frame.encode_request(part.address)
  size = frame.sync_bits + frame.request_bits
  var lows = 0, highs = 0
  for position in 0..size {
    if frame.is_high(body, position) { highs += 1 } else { lows += 1 }
    if position + 1 == size or (highs > 0 and not frame.is_high(body, position + 1)) {
      heard.send_pulse(lows, highs)
      (lows, highs) = (0, 0)
    }
  }
}
