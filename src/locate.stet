// Finds where a wire fault lies, by unplugging one part after another until the echo is good.
import ./parts { Part }
import ./run { Run, is_ascending }
import ./stand { Stand }

pub type Search { pub readonly runs: List<Run> }
  claim are_in_sequence(@runs)

  // It began with a failed echo, and went on until a run had none or polled just the battery.
  claim felt_fault(@runs[0])
  claim @runs.last() is some(run) and (run.last_part is :battery or not felt_fault(run))

// The runs share out the indexes, and none polls a part that's unplugged. Each has one part fewer
// than the run before it, in which an echo failed.
pub spec fn are_in_sequence(runs: [Run]) -> Bool {
  runs.size > 0
    and runs[0].start == 0
    and (every run in runs {
      every poll in run.polls { Int(poll.part) <= Int(run.last_part) }
    })
    and every at in 1..runs.size {
      runs[at].start == runs[at - 1].start + runs[at - 1].polls.size
        and Int(runs[at].last_part) == Int(runs[at - 1].last_part) - 1
        and felt_fault(runs[at - 1])
    }
}

pub spec fn felt_fault(run: Run) -> Bool {
  any poll in run.polls { poll.echo.verdict() is not :good }
}

// Carries on from a first run, in which an echo failed.
pub fn search(stand: Stand, take first: Run) -> Search {
  proved require first.has_failed_echo() and first.start == 0
  proved require every poll in first.polls { Int(poll.part) <= Int(first.last_part) }

  // The first run is the one that it was given, and each of the rest is just what the stand gave.
  claim result.runs[0] == old first
  claim result.runs.size == Stand.run.calls.size + 1
  claim every Stand.run(_, asked) returned made {
    any run in result.runs {
      run.last_part == asked and run == Run { ..made, start: run.start }
    }
  }

  var runs: List<Run> = [first]
  while runs.last() is some(latest) and latest.has_failed_echo() {
    // Each run that's added keeps to the rule that a Search claims of them all.
    invariant are_in_sequence(runs)

    nearer = latest.last_part.previous() else break
    var next = stand.run(nearer)
    next.start = latest.end()
    runs.push(next)
  }

  Search { runs }
}

pub fn Search.last_run(self) -> read Run { @runs[@runs.size - 1] }

// Where the nearest wire fault is, and the indexes of the polls that show it.
pub data Place { stretch: Part, failed_with: List<Int>, good_without: List<Int> }

pub fn Search.place(self) -> Place {
  // It cites just the echoes that failed in a run as far as that stretch, and there's at least one.
  claim result.failed_with.size > 0
  claim any run in @runs {
    run.last_part == result.stretch and are_failed_echoes(result.failed_with, run)
  }

  // Unless no stretch is nearer, it cites all of a run that stopped one short and felt no fault.
  claim if result.stretch is :battery {
    result.good_without.is_empty()
  } else {
    any run in @runs {
      Int(run.last_part) == Int(result.stretch) - 1
        and not felt_fault(run)
        and result.good_without == range_list(run.start, run.start + run.polls.size)
    }
  }

  // No run contradicts it: an echo failed exactly when that stretch was plugged in.
  claim every run in @runs {
    felt_fault(run) == (Int(run.last_part) >= Int(result.stretch))
  }

  last = @last_run()
  if last.has_failed_echo() {
    return Place { stretch: last.last_part, failed_with: failed_echoes(last), good_without: [] }
  }

  failing = @runs[@runs.size - 2]
  Place {
    stretch: failing.last_part,
    failed_with: failed_echoes(failing),
    good_without: List.filled_by(last.polls.size, at => last.start + at),
  }
}

fn failed_echoes(run: Run) -> List<Int> {
  claim are_failed_echoes(result, run)
  claim if felt_fault(run) { result.size > 0 }

  var failed = List<Int>()
  for at, poll in run.polls {
    if poll.echo.verdict() is not :good { failed.push(run.start + at) }
  }

  failed
}

// Whether these are just the polls of a run whose echoes failed, in order and once each.
spec fn are_failed_echoes(cited: [Int], run: Run) -> Bool {
  is_ascending(cited)
    and (every index in cited { run.has_index(index) })
    and every at, poll in run.polls {
      cited.has(run.start + at) == (poll.echo.verdict() is not :good)
    }
}
