// The facts about whole rounds that the proof of `make_run` needs.
part of survey

proof fn round_is_added(earlier: [Poll], polls: [Poll], last_part: Part, round: Int) {
  require round >= 0 and earlier.size == round * round_size(last_part)
  require polls.size == earlier.size + round_size(last_part) and polls[..earlier.size] == earlier
  claim if was_unsettled(earlier, last_part, round) { was_unsettled(polls, last_part, round) }
  claim if was_unsettled(polls, last_part, round)
      and (round < 2 or must_go_on(polls, last_part, round + 1)) {
    was_unsettled(polls, last_part, round + 1)
  }
}
