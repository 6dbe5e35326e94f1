// Polls the parts round after round, and decides when to stop.

part survey_proof

import ./diagnosis { Tally, gives_cut_or_wrong_bits, gives_fault }
import ./echo { Echo }
import ./listener { listen }
import ./parts { Part }
import ./run { Run }
import ./tester { Poll, has_just_watched }

// Even a quick run doesn't stop before it has made this many rounds.
const min_quick_rounds = 3

// In fewer rounds than this, a flaky part could pass for a cut, and a twin for wrong bits.
const min_lookalike_rounds = 20

// Whether a quick run has seen enough to stop, once it has made `rounds_made` whole rounds.
fn is_settled(tally: Tally, rounds_made: Int, last_part: Part) -> Bool {
  rounds_made >= min_quick_rounds
    and tally.shows_fault(last_part)
    and (rounds_made >= min_lookalike_rounds or not tally.shows_cut_or_wrong_bits(last_part))
}

data Plan { rounds: Int, last_part: Part, is_quick: Bool }

// Whether a run stops with a round's last poll. `earlier` is the tally of the polls before it.
fn Plan.stops_with(self, polled: Poll, earlier: Tally, rounds_made: Int) -> Bool {
  rounds_made == @rounds
    or (@is_quick and is_settled(earlier.plus(polled), rounds_made, @last_part))
}

// Polls every part as far as `last_part` in turn, `rounds` times over. A quick run stops sooner if
// its polls settle a fault.
pub fn make_run(rounds: Int, last_part: Part, is_quick: Bool) -> Run {
  claim result.last_part == last_part and result.rounds_asked == rounds and result.start == 0

  // No part is passed over or polled too often, and there's a result for each poll.
  spec part_count = round_size(last_part)
  spec full_size = part_count * max(rounds, 0)
  claim result.polls.size == part_count * result.rounds_made and result.polls.size <= full_size
  claim (is_quick or result.polls.size == full_size) and take_turn.calls.size == result.polls.size
  claim every index, polled in result.polls { Int(polled.part) == index % part_count }

  // Each result is just what its poll returned.
  claim every index, call in take_turn.calls { call.result?.polled == result.polls[index] }

  // A quick run stops after the first round, from the third on, after which its polls give a fault.
  // But until the 20th, it goes on while they give one for a cut or for wrong bits.
  claim if result.polls.size < full_size {
    result.polls.size >= 3 * part_count and gives_fault(result.polls, last_part)
  }

  claim if is_quick {
    was_unsettled(result.polls, last_part, result.rounds_made - 1)
  }

  // Nobody is sent after a cut or wrong bits by a run that stopped early with under 20 rounds.
  claim if result.polls.size < full_size and gives_cut_or_wrong_bits(result.polls, last_part) {
    result.polls.size >= 20 * part_count
  }

  // Nobody is told that a bicycle is healthy on fewer polls than they asked for.
  claim result.polls.size == full_size
    or any polled in result.polls { not diagnosis.went_well(polled) }

  // However it stops, it ends with the watch.
  claim if rounds > 0 { has_just_watched() }

  plan = Plan { rounds, last_part, is_quick }
  var polls = List<Poll>(), tally = Tally(), rounds_made = 0
  for round in 0..rounds {
    invariant rounds_made == round
    invariant polls.size == part_count * round and take_turn.calls.size == polls.size
    invariant every index, call in take_turn.calls { call.result?.polled == polls[index] }
    invariant every index, polled in polls { Int(polled.part) == index % part_count }
    invariant tally.is_of(polls)
    invariant if is_quick { was_unsettled(polls, last_part, round) }

    spec earlier = polls
    var is_over = false
    for at, part in parts.as_far_as(last_part) {
      invariant polls.size == earlier.size + at and polls[..earlier.size] == earlier
      invariant take_turn.calls.size == polls.size
      invariant every index, call in take_turn.calls { call.result?.polled == polls[index] }
      invariant every index, polled in polls { Int(polled.part) == index % part_count }
      invariant tally.is_of(polls)
      invariant is_over
        == (at == part_count
          and (round + 1 == rounds or (is_quick and is_settled(tally, round + 1, last_part))))
      invariant if is_over { has_just_watched() }

      turn = take_turn(plan, round + 1, part, tally)
      proof diagnosis.tally_keeps_up(tally, polls, turn.polled)
      polls.push(turn.polled)
      tally.add(turn.polled)
      is_over = turn.ends_run
    }

    proof diagnosis.tally_is_right(tally, polls, last_part)
    proof round_is_added(earlier, polls, last_part, round)
    rounds_made += 1
    if is_over { break }
  }

  Run { last_part, rounds_asked: rounds, rounds_made, polls }
}

data Turn { polled: Poll, ends_run: Bool }

// Polls a part in a round, which counts from 1. `earlier` is the tally of the run's polls so far.
fn take_turn(plan: Plan, round: Int, part: Part, earlier: Tally) -> Turn {
  // The reply that's recorded is the one that was heard for this part, and a probe follows it.
  claim tester.records_reply(result.polled, part)
  claim after listen returned _ { Echo.send_probe called }

  claim result.ends_run
    == (part == plan.last_part and plan.stops_with(result.polled, earlier, round))
  claim if result.ends_run { has_just_watched() }

  if part != plan.last_part { return Turn { polled: tester.poll(part), ends_run: false } }

  // A round's last poll has the watch in place of its probe if the run is about to stop. But each
  // of those adds to its echo, so the probe can make a fault, and the watch can take one away.
  var polled = tester.ask(part)
  if not plan.stops_with(polled, earlier, round) {
    polled.probe()
    if not plan.stops_with(polled, earlier, round) { return Turn { polled, ends_run: false } }
  }

  polled.watch()
  Turn { polled, ends_run: plan.stops_with(polled, earlier, round) }
}

spec fn round_size(last_part: Part) -> Int { Int(last_part) + 1 }

// Whether a run had to go on after each round from the third to `last_round`.
spec fn was_unsettled(polls: [Poll], last_part: Part, last_round: Int) -> Bool {
  every round in 3..=last_round {
    end = round * round_size(last_part)
    end <= polls.size and must_go_on(polls[..end], last_part, round)
  }
}

spec fn must_go_on(polls: [Poll], last_part: Part, rounds_made: Int) -> Bool {
  not gives_fault(polls, last_part)
    or (rounds_made < 20 and gives_cut_or_wrong_bits(polls, last_part))
}
