import ./bike/bike { Bike, Setup }
import ./bike/cable { Rail, Short }
import ./bike/node { Defect }
import ./decoder { Misfit }
import ./fixtures { FewRounds, SoundRise, run_of, run_with, search_of, sound_echo }
import ./listener { Answer }
import ./wire { Wire }

fn causes_of(setup: Setup, rounds: Int = 8, last_part: Part = :light) -> List<Cause> {
  diagnose(run_of(setup, rounds, last_part)).map(finding => finding.cause)
}

table Trouble   | defect: Defect? | fault: PartFault? {
  sound         | none            | none
  slightly_fast | :rate(5)        | none
  twin          | none            | :collision
  flaky         | :flaky          | :silent
  wrong_bits    | :wrong_bits     | :wrong_bits
  half_rate     | :rate(-50)      | :wrong_rate
  double_rate   | :rate(100)      | :wrong_rate
  slowing       | :drift(-20)     | :wrong_rate
  speeding      | :drift(20)      | :wrong_rate
}

fn faults_in(run: Run) -> Set<Cause> {
  Set.of(diagnose(run).filter(finding => finding.is_fault()).map(finding => finding.cause))
}

// Each of these can pass for another, or for a cut, in a few rounds.
type Lookalike = sound | dead | flaky | twin | wrong_bits

table EchoKind | echo: Echo {
  stuck_low    | Echo { began_high: false, edges_sent: 18 }
  stuck_high   | Echo { began_high: true, edges_sent: 18 }
  erratic      | Echo { ..sound_echo, upsets: 1 }
  borderline   | Echo { ..sound_echo, fastest_rise: 9_900, slowest_rise: 10_100 }
  slow         | Echo { ..sound_echo, fastest_rise: 40_000, slowest_rise: 40_000 }
}

const some_answer = Answer { message: bike.message_of(:motor), first_rate: 1, last_rate: 1 }

table ReplyKind | reply: Reply {
  good          | :good(some_answer)
  wrong_rate    | :wrong_rate(some_answer)
  out_of_step   | :out_of_step(Misfit { position: 1, width: 900, rate: 20_000 })
  garbled       | :garbled
  silence       | :silence
}

fn expect_tally_agrees(run: Run) {
  tally = tally_of(run.polls)
  faults = diagnose(run).filter(finding => finding.is_fault())
  expect tally.shows_fault(run.last_part) == not faults.is_empty()
  expect tally.shows_cut_or_wrong_bits(run.last_part)
    == faults.any(fault => fault.cause is :cut_before(_) | :part(_, :wrong_bits))
}

type RoundsOfReplies = List<[ReplyKind; 5]> where 1 <= it.size <= 7
type FailedEchoes = List<(u8, EchoKind)> where it.size <= 6
type Count = Int where 0 <= it <= 40
type SmallCount = Int where 0 <= it <= 8

// Faults of the wire.

test "a steady fault of the wire is named, and hides a dead part" {
  dead = Setup { defects: [(:display, :dead)] }
  expect causes_of(Setup { ..dead, short: :solid(:ground) }) == [:wire(:short_to_ground)]
  expect causes_of(Setup { ..dead, short: :solid(:supply) }) == [:wire(:short_to_supply)]
  expect causes_of(Setup { ..dead, rise: each(11_000, 40_000, 120_000, 1_000_000) })
    == [:wire(:slow_edges)]
}

test "a chafed wire is named, and a dead part's silence is withheld" (seed: Int, rail: Rail) {
  causes = causes_of(Setup { seed, short: :chafed(rail), defects: [(:display, :dead)] }, 30)
  expect Set.of(causes) == Set.of([Cause.wire(:passing_short), Cause.withheld])
}

test "a short that comes only while parts answer isn't taken for their fault" {
  (seed, rounds) = each((167, 3), (13_949, 6))
  causes = causes_of(Setup { seed, short: :chafed(:ground) }, rounds)
  expect Set.of(causes) == Set.of([Cause.wire(:passing_short), Cause.withheld])
}

test "a short that spoils no reply is still found in one round" {
  expect causes_of(Setup { seed: 9, short: :chafed(:ground) }, 1) == [:wire(:passing_short)]
}

test "whatever else is wrong, no part is blamed on a shorted wire" (
  seed: Int,
  short: Short,
  twins: List<Part>,
  defects: List<(Part, Defect)>,
) {
  expect causes_of(Setup { seed, short, twins, defects })
    .all(cause => cause is :wire(_) | :withheld)
}

test "however short the run, a chafed wire is found and nothing else is blamed" (
  seed: Int,
  rail: Rail,
  rounds: FewRounds,
  cut_before: Part?,
  twins: List<Part>,
  defects: List<(Part, Defect)>,
) {
  causes = causes_of(Setup { seed, short: :chafed(rail), cut_before, twins, defects }, rounds)
  expect causes.filter(cause => cause is not :withheld) == [:wire(:passing_short)]
}

test "a chafed stretch is found in one round exactly when it's plugged in" (
  seed: Int,
  rail: Rail,
  short_stretch: Part,
  last_part: Part,
) {
  causes = causes_of(Setup { seed, short: :chafed(rail), short_stretch }, 1, last_part)
  if Int(short_stretch) <= Int(last_part) {
    expect causes.filter(cause => cause is not :withheld) == [:wire(:passing_short)]
  } else {
    expect causes == []
  }
}

test "a short that delays one rise a little isn't taken for slow edges" {
  causes = causes_of(Setup { rise: 8_000, short: :chafed(:ground) }, 4000)
  expect not causes.has(:wire(:slow_edges))
}

test "a short that nudges one rise past the limit isn't taken for slow edges" {
  causes = causes_of(Setup { seed: 714, rise: 10_000, short: :chafed(:ground) })
  expect Set.of(causes) == Set.of([Cause.wire(:passing_short), Cause.withheld])
}

test "with no short, a wire that's barely past the limit is slow" {
  run = run_of(Setup { rise: 10_100 }, 8)
  expect run.polls.any(poll => poll.echo.has_prompt_rise())
  expect diagnose(run).map(finding => finding.cause) == [:wire(:slow_edges)]
}

// Cuts.

test "a cut is placed, unless only the last part is beyond it" (part: Part) {
  expected: Cause = if part is :light { :part(:light, :silent) } else { :cut_before(part) }
  expect causes_of(Setup { cut_before: part }) == [expected]
}

test "a dead part on the near side of a cut is still blamed" {
  expect causes_of(Setup { cut_before: :display, defects: [(:battery, :dead)] })
    == [:part(:battery, :silent), :cut_before(:display)]
}

test "a cut takes two silent parts at the end of those that are plugged in" {
  setup = Setup { defects: [(:motor, :dead), (:pedals, :dead)] }
  expect causes_of(setup, last_part: :display) == [:part(:motor, :silent), :part(:pedals, :silent)]
  expect causes_of(setup, last_part: :pedals) == [:cut_before(:motor)]
  expect causes_of(setup, last_part: :motor) == [:part(:motor, :silent)]
}

// Parts on a sound wire.

test "a sound bicycle has no findings" (seed: Int) { expect causes_of(Setup { seed }) == [] }

test "a dead display is blamed, by its own polls" {
  expect diagnose(run_of(Setup { defects: [(:display, :dead)] }, 3))
    == [Finding { cause: :part(:display, :silent), cited: [3, 8, 13] }]
}

test "on a sound wire, the findings are just the faults that were planted" (
  seed: Int,
  rise: SoundRise,
  troubles: [Trouble; 5],
) {
  var setup = Setup { seed, rise }, expected = Set<Cause>()
  for index, part in Part.all {
    trouble = troubles[index]
    if trouble is :twin { setup.twins.push(part) }
    if trouble.defect is some(defect) { setup.defects.push((part, defect)) }
    if trouble.fault is some(fault) { expected.add(:part(part, fault)) }
  }

  expect Set.of(causes_of(setup, 30)) == expected
}

test "a slow, garbled reply isn't interrupted and then taken for a short" {
  setup = Setup { defects: [(:light, :rate(-50)), (:light, :wrong_bits)] }
  expect causes_of(setup, 1000) == [:part(:light, :wrong_bits)]
}

test "garbled replies count toward a collision only if more replies were out of step" {
  clean = with Wire = Bike(Setup {}, :light) { tester.poll(:light) }
  garbled = Poll { ..clean, reply: :garbled }
  out_of_step = Poll {
    ..clean,
    reply: :out_of_step(Misfit { position: 1, width: 900, rate: 20_000 }),
  }

  expect diagnose(run_with([out_of_step, garbled, out_of_step]))
    == [Finding { cause: :part(:light, :collision), cited: [0, 1, 2] }]
  expect diagnose(run_with([garbled, out_of_step, garbled])) == [
    Finding { cause: :part(:light, :wrong_bits), cited: [0, 2] },
    Finding { cause: :part(:light, :collision), cited: [1] },
  ]
}

test "a part's spoiled replies are shared out by its own counts" (
  counts: [(Count, SmallCount); 5],
) {
  var polls = List<Poll>(), expected = Map<Cause, Int>()
  for part in Part.all {
    (garbled, out_of_step) = counts[Int(part)]
    for at in 0..garbled + out_of_step {
      kind: ReplyKind = if at < out_of_step { :out_of_step } else { :garbled }
      polls.push(Poll { part, echo: sound_echo, reply: kind.reply })
    }

    (wrong_bits, collision) = if garbled >= 5 * out_of_step {
      (garbled + out_of_step, 0)
    } else if out_of_step > garbled {
      (0, garbled + out_of_step)
    } else {
      (garbled, out_of_step)
    }

    if wrong_bits > 0 { expected[:part(part, :wrong_bits)] = wrong_bits }
    if collision > 0 { expected[:part(part, :collision)] = collision }
  }

  expect Map.of(diagnose(run_with(polls)), finding => (finding.cause, finding.cited.size))
    == expected
}

// Searches.

test "a search judges each run by itself, and joins what they have in common" {
  slow = Setup { rise: 40_000, rise_stretch: :pedals }
  search = search_of(Setup { ..slow, short: :solid(:ground), short_stretch: :light })
  expect diagnose_search(search) == [
    Finding { cause: :wire(:short_to_ground), cited: [0, 1, 2, 3, 4] },
    Finding { cause: :wire(:slow_edges), cited: [5, 6, 7, 8, 9, 10, 11] },
  ]
}

test "a search's clean run blames its silent parts, and not a cut" {
  dead = Setup { defects: [(:pedals, :dead), (:display, :dead)] }
  search = search_of(Setup { ..dead, short: :solid(:supply), short_stretch: :light })
  expect diagnose_search(search) == [
    Finding { cause: :wire(:short_to_supply), cited: [0, 1, 2, 3, 4] },
    Finding { cause: :part(:pedals, :silent), cited: [7] },
    Finding { cause: :part(:display, :silent), cited: [8] },
  ]
}

// What a quick run goes by.

test "a tally shows a fault just when the diagnosis has one" (
  rounds: RoundsOfReplies,
  failed_echoes: FailedEchoes,
  last_part: Part,
) {
  var polls = List<Poll>()
  for round in rounds {
    for part in Part.all[..Int(last_part) + 1] {
      polls.push(Poll { part, echo: sound_echo, reply: round[Int(part)].reply })
    }
  }

  expect_tally_agrees(run_with(polls, last_part))
  for (at, kind) in failed_echoes {
    polls[Int(at) % polls.size].echo = kind.echo
    expect_tally_agrees(run_with(polls, last_part))
  }
}

test "a tally agrees about a cut after any round" (
  cut_before: Part,
  last_part: Part,
  rounds: FewRounds,
) {
  expect_tally_agrees(run_of(Setup { cut_before }, rounds, last_part))
}

test "on a sound wire, a long run takes back none of a quick run's faults" (
  seed: Int,
  cut_before: Part?,
  troubles: [Lookalike; 5],
) {
  var setup = Setup { seed, cut_before }
  for index, part in Part.all {
    match troubles[index] {
      :sound => {}
      :dead => setup.defects.push((part, :dead))
      :flaky => setup.defects.push((part, :flaky))
      :wrong_bits => setup.defects.push((part, :wrong_bits))
      :twin => setup.twins.push(part)
    }
  }

  quick = run_of(setup, 40, is_quick: true)
  expect faults_in(run_of(setup, 40)).has_all(faults_in(quick))
}
