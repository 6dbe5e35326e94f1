// The repair stand, where the bicycle is plugged in for each run. What's wrong with it is private
// to this module, so whoever asks for a run can go only by its polls.
import ./bike/bike { Bike, Setup }
import ./parts { Part }
import ./run { Run }
import ./survey
import ./wire { Wire }

pub type Stand { setup: Setup, pub readonly rounds: Int, pub readonly is_quick: Bool }

pub fn Stand.new(take setup: Setup, rounds: Int, is_quick: Bool) -> Stand {
  Stand { setup, rounds, is_quick }
}

// Unplugs everything beyond `last_part`, and polls the rest. Each run starts with a new Bike, so
// that it's the same whichever runs came before it.
pub fn Stand.run(self, last_part: Part) -> Run {
  claim survey.make_run.calls.size == 1
  claim every survey.make_run(rounds, last, is_quick) returned made {
    rounds == @rounds and last == last_part and is_quick == @is_quick and made == result
  }

  claim result.last_part == last_part and result.start == 0
  claim every poll in result.polls { Int(poll.part) <= Int(last_part) }

  with Wire = Bike(@setup, last_part) { survey.make_run(@rounds, last_part, @is_quick) }
}
