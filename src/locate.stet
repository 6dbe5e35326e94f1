// Finds where a wire fault lies, by unplugging one part after another until the echo is good.
import ./parts { Part }
import ./stand { Stand }
import ./tester { Poll, has_failed_echo }

// Its polls are those of its search from `start` up to `end`.
pub data Run { last_part: Part, start: Int, end: Int }

// The polls of all the runs are in one list, since their numbers carry on from run to run.
pub type Search { pub readonly polls: List<Poll>, pub readonly runs: List<Run> }
  claim are_in_sequence(@runs, @polls)

  // It began with a failed echo, and went on until a run had none or polled just the battery.
  claim felt_fault(@runs[0], @polls)
  claim @runs.last() is some(run) and (run.last_part is :battery or not felt_fault(run, @polls))

// The runs share out the polls, and none polls a part that's unplugged. Each has one part fewer
// than the run before it, in which an echo failed.
pub spec fn are_in_sequence(runs: [Run], polls: [Poll]) -> Bool {
  runs.size > 0
    and runs[0].start == 0
    and runs[runs.size - 1].end == polls.size
    and (every run in runs {
      0 <= run.start <= run.end <= polls.size
        and every index in run.start..run.end { Int(polls[index].part) <= Int(run.last_part) }
    })
    and every at in 1..runs.size {
      runs[at].start == runs[at - 1].end
        and Int(runs[at].last_part) == Int(runs[at - 1].last_part) - 1
        and felt_fault(runs[at - 1], polls)
    }
}

pub spec fn felt_fault(run: Run, polls: [Poll]) -> Bool {
  any index, poll in polls {
    run.start <= index < run.end and poll.echo.verdict() is not :good
  }
}

spec fn consists_of(run: Run, polls: [Poll], own: [Poll]) -> Bool {
  0 <= run.start <= run.end <= polls.size and polls[run.start..run.end] == own
}

// Carries on from a run as far as `last_part`, which gave `polls`.
pub fn search(stand: Stand, last_part: Part, take polls: List<Poll>) -> Search {
  proved require has_failed_echo(polls)
  proved require every poll in polls { Int(poll.part) <= Int(last_part) }

  // The first run is the one that it was given, and each of the rest is just what the stand gave.
  claim result.runs[0].last_part == last_part
    and consists_of(result.runs[0], result.polls, old polls)
  claim result.runs.size == Stand.run.calls.size + 1
  claim every Stand.run(_, asked) returned made {
    any run in result.runs {
      run.last_part == asked and consists_of(run, result.polls, made)
    }
  }

  var latest = Run { last_part, start: 0, end: polls.size }
  var runs: List<Run> = [latest]
  while has_failed_echo(polls[latest.start..]) and latest.last_part.previous() is some(nearer) {
    invariant are_in_sequence(runs, polls) and latest == runs[runs.size - 1]

    polls.append(stand.run(nearer))
    latest = Run { last_part: nearer, start: latest.end, end: polls.size }
    runs.push(latest)
  }

  Search { polls, runs }
}

pub fn Search.polls_of(self, run: Run) -> [Poll] { @polls[run.start..run.end] }

pub fn Search.last_run(self) -> Run { @runs[@runs.size - 1] }

// Where the nearest wire fault is, and the indexes of the polls that show it.
pub data Place { stretch: Part, failed_with: List<Int>, good_without: List<Int> }

pub fn Search.place(self) -> Place {
  // It cites just the echoes that failed in a run as far as that stretch, and there's at least one.
  claim result.failed_with.size > 0
  claim any run in @runs {
    run.last_part == result.stretch and are_failed_echoes(result.failed_with, run, @polls)
  }

  // Unless no stretch is nearer, it cites all of a run that stopped one short and felt no fault.
  claim if result.stretch is :battery {
    result.good_without.is_empty()
  } else {
    any run in @runs {
      Int(run.last_part) == Int(result.stretch) - 1
        and not felt_fault(run, @polls)
        and result.good_without == range_list(run.start, run.end)
    }
  }

  // No run contradicts it: an echo failed exactly when that stretch was plugged in.
  claim every run in @runs {
    felt_fault(run, @polls) == (Int(run.last_part) >= Int(result.stretch))
  }

  is_last_clean = not has_failed_echo(@polls_of(@last_run()))
  failing = if is_last_clean { @runs[@runs.size - 2] } else { @last_run() }
  Place {
    stretch: failing.last_part,
    failed_with: failed_echoes(failing, @polls),
    good_without: List.filled_by(@polls.size - failing.end, at => failing.end + at),
  }
}

fn failed_echoes(run: Run, polls: [Poll]) -> List<Int> {
  require 0 <= run.start <= run.end <= polls.size
  claim are_failed_echoes(result, run, polls)
  claim if felt_fault(run, polls) { result.size > 0 }

  var failed = List<Int>()
  for index in run.start..run.end {
    if polls[index].echo.verdict() is not :good { failed.push(index) }
  }

  failed
}

// Whether these are just the polls of a run whose echoes failed, in order and once each.
spec fn are_failed_echoes(cited: [Int], run: Run, polls: [Poll]) -> Bool {
  (every at in 1..cited.size { cited[at - 1] < cited[at] })
    and (every index in cited { run.start <= index < run.end })
    and every index, poll in polls {
      if run.start <= index < run.end { cited.has(index) == (poll.echo.verdict() is not :good) }
    }
}
