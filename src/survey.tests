import ./bike/bike { Bike, Setup }
import ./bike/cable { Rail, Short }
import ./bike/node { Defect }
import ./fixtures { QuickRounds, run_of, run_with }
import ./timing
import ./wire { Wire }

fn has_fault(polls: [Poll], last_part: Part) -> Bool {
  diagnosis.diagnose(run_with(polls, last_part)).any(finding => finding.is_fault())
}

fn has_cut_or_wrong_bits(polls: [Poll], last_part: Part) -> Bool {
  diagnosis.diagnose(run_with(polls, last_part))
    .any(finding => finding.is_fault() and finding.cause is :cut_before(_) | :part(_, :wrong_bits))
}

// A bicycle's wire, which also times the tester's latest pulse.
type Stopwatch { bike: Bike, pulled_at: Int = 0, released_at: Int = 0 }

Stopwatch is Wire {
  fn now(edit self) -> Int {
    with Wire = edit @bike { Wire.now() }
  }

  fn is_high(edit self) -> Bool {
    with Wire = edit @bike { Wire.is_high() }
  }

  fn pull_low(edit self) {
    @pulled_at = @now()
    with Wire = edit @bike { Wire.pull_low() }
  }

  fn release(edit self) {
    @released_at = @now()
    with Wire = edit @bike { Wire.release() }
  }

  fn next_edge(edit self, deadline: Int) -> Int? {
    with Wire = edit @bike { Wire.next_edge(deadline) }
  }
}

type Rise = Int where 1_000 <= it <= 1_000_000
type FewDefects = List<(Part, Defect)> where it.size <= 4

test "a quick run stops at the first round, from the third on, that settles a fault" (
  seed: Int,
  rounds: QuickRounds,
  last_part: Part,
  cable_fault: (Short?, Rise?, Part?),
  twin: Part?,
  defects: FewDefects,
) {
  (short, rise, cut_before) = cable_fault
  var setup = Setup { seed, short, rise: rise else 2_000, cut_before, defects }
  if twin is some(part) { setup.twins.push(part) }
  run = run_of(setup, rounds, last_part, is_quick: true)

  part_count = Int(last_part) + 1
  var due = min(3, rounds)
  while due < rounds {
    so_far = run.polls[..due * part_count]
    must_wait = due < 20 and has_cut_or_wrong_bits(so_far, last_part)
    if has_fault(so_far, last_part) and not must_wait { break }
    due += 1
  }

  expect run.rounds_made == due and run.polls.size == due * part_count
}

test "a quick run that stops for a flaky part is the plain run of as many rounds" (
  seed: Int,
  flaky: Part,
  last_part: Part,
) {
  setup = Setup { seed, defects: [(flaky, :flaky)] }
  quick = run_of(setup, 12, last_part, is_quick: true)
  expect quick.polls == run_of(setup, quick.rounds_made, last_part).polls
}

test "however a quick run on a chafed wire stops, it finds the chafe and ends with the watch" {
  rail = each(Rail.all)
  defects: List<(Part, Defect)> = each([], [(:battery, :dead)])
  for seed in 0..100 {
    setup = Setup { seed, short: :chafed(rail), defects }
    with Wire = Stopwatch { bike: Bike(setup, :battery) } {
      run = make_run(1_000, :battery, is_quick: true)
      expect run.polls.size < 1_000 and run.has_failed_echo() and has_fault(run.polls, :battery)
      expect Wire.released_at - Wire.pulled_at == 50 * timing.millisecond
      expect Wire.now() - Wire.released_at >= 50 * timing.millisecond
    }
  }
}

test "a quick run goes on if the watch takes its fault away" {
  setup = Setup { short: :chafed(:ground), defects: [(:battery, :dead)] }
  expect has_fault(run_of(setup, 20, :battery).polls[..3], :battery)

  polls = run_of(setup, 20, :battery, is_quick: true).polls
  expect polls[..3] == run_of(setup, 3, :battery).polls and not has_fault(polls[..3], :battery)
  expect 3 < polls.size < 20 and has_fault(polls, :battery)
}

test "a quick run that waits on a cut or wrong bits is the plain run of 20 rounds" (seed: Int) {
  setup = each(
    Setup { seed, cut_before: :display, defects: [(:battery, :dead)] },
    Setup { seed, defects: [(:motor, :wrong_bits), (:pedals, :flaky), (:light, :dead)] },
  )
  expect run_of(setup, each(20, 21, 1_000), :light, is_quick: true).polls
    == run_of(setup, 20, :light).polls
}
