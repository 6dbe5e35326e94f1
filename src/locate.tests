import ./bike/bike { Setup }
import ./bike/cable { Short }
import ./bike/node { Defect }
import ./fixtures { FewRounds, Micros, run_of, search_of }

test "a search stops at the first clean run" {
  found = search_of(Setup { short: :solid(:ground), short_stretch: :display })
  expect found.runs.map(run => (run.last_part, run.start, run.end()))
    == [(:light, 0, 5), (:display, 5, 9), (:pedals, 9, 12)]
  expect found.place()
    == Place { stretch: :display, failed_with: [5, 6, 7, 8], good_without: [9, 10, 11] }
}

test "with no clean run, the place is the battery's stretch" {
  expect search_of(Setup { rise: 40_000 }).place()
    == Place { stretch: :battery, failed_with: [14], good_without: [] }
}

test "only the echoes that failed are cited against a stretch" {
  chafed = Setup { seed: 4, short: :chafed(:ground), short_stretch: :light }
  expect search_of(Setup { ..chafed, defects: [(:motor, :wrong_bits)] }).place()
    == Place { stretch: :light, failed_with: [2, 3, 4], good_without: [5, 6, 7, 8] }
}

test "the place is that of the nearest fault that was planted to spoil the echo" (
  seed: Int,
  rounds: FewRounds,
  short: (Short?, Part),
  rise: (Micros, Part),
  cut_before: Part?,
  last_part: Part,
  twins: List<Part>,
  defects: List<(Part, Defect)>,
) {
  var faulty = List<Part>()
  if short.0 is not none { faulty.push(short.1) }
  if rise.0 > 10 { faulty.push(rise.1) }
  faulty.retain(stretch => Int(stretch) <= min(Int(last_part), Int(cut_before else Part.light)))

  setup = Setup {
    seed,
    rise: 1_000 * rise.0,
    rise_stretch: rise.1,
    short: short.0,
    short_stretch: short.1,
    cut_before,
    twins,
    defects,
  }

  bicycle = Stand(setup, rounds, is_quick: false)
  first = bicycle.run(last_part)
  expect first.has_failed_echo() == not faulty.is_empty()

  nearest = faulty.min_by(stretch => Int(stretch)) else return
  found = search(bicycle, first)
  expect found.place().stretch == nearest
  for run in found.runs {
    expect Run { ..run, start: 0 } == run_of(setup, rounds, run.last_part)
  }
}
