// The runs and the generated values that the tests of several modules share.
import ./bike/bike { Setup }
import ./echo { Echo }
import ./locate { Search }
import ./parts { Part }
import ./run { Run }
import ./stand { Stand }
import ./tester { Poll }

// A rise time that passes, in nanoseconds.
pub type SoundRise = Int where 1_000 <= it <= 10_000

// A rise time that --rise takes.
pub type Micros = Int where 1 <= it <= 1000

// So few that a chafe may fall between the echoes.
pub type FewRounds = Int where 1 <= it <= 4

// On both sides of the 3rd round and the 20th, at which a quick run's rule changes.
pub type QuickRounds = Int where 1 <= it <= 24

pub const sound_echo = Echo { began_high: true, edges_sent: 18, edges_heard: 18 }

pub fn run_of(setup: Setup, rounds: Int, last_part: Part = :light, is_quick: Bool = false) -> Run {
  Stand(setup, rounds, is_quick).run(last_part)
}

// A run of polls that a test made up, which didn't stop early.
pub fn run_with(polls: [Poll], last_part: Part = :light) -> Run {
  rounds = polls.count(poll => poll.part == last_part)
  Run { last_part, rounds_asked: rounds, rounds_made: rounds, polls }
}

// A search of the whole bicycle, with one round in each run.
pub fn search_of(setup: Setup) -> Search {
  bicycle = Stand(setup, 1, is_quick: false)
  locate.search(bicycle, bicycle.run(:light))
}
