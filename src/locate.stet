// Finds where a wire fault lies, by unplugging one part after another until the echo is good.
import ./parts { Part }
import ./stand { Stand }
import ./tester { Poll, has_failed_echo }

// Its polls are those of its search from `start` up to `end`.
pub data Run { last_part: Part, start: Int, end: Int }

// The polls of all the runs are in one list, since their numbers carry on from run to run.
pub type Search { pub readonly polls: List<Poll>, pub readonly runs: List<Run> }
  claim are_in_sequence(@runs, @polls)

  // It began with a failed echo, and went on until a run had none or polled just the battery.
  claim felt_fault(@runs[0], @polls)
  claim @runs.last() is some(run) and (run.last_part is :battery or not felt_fault(run, @polls))

// The runs share out the polls, and none polls a part that's unplugged. Each has one part fewer
// than the run before it, in which an echo failed.
pub spec fn are_in_sequence(runs: [Run], polls: [Poll]) -> Bool {
  runs.size > 0
    and runs[0].start == 0
    and runs[runs.size - 1].end == polls.size
    and (every run in runs {
      0 <= run.start <= run.end <= polls.size
        and every index in run.start..run.end { Int(polls[index].part) <= Int(run.last_part) }
    })
    and every at in 1..runs.size {
      runs[at].start == runs[at - 1].end
        and Int(runs[at].last_part) == Int(runs[at - 1].last_part) - 1
        and felt_fault(runs[at - 1], polls)
    }
}

pub spec fn felt_fault(run: Run, polls: [Poll]) -> Bool {
  any index, poll in polls {
    run.start <= index < run.end and poll.echo.verdict() is not :good
  }
}

// Carries on from a run as far as `last_part`, which gave `polls`.
pub fn search(stand: Stand, last_part: Part, take polls: List<Poll>) -> Search {
  require has_failed_echo(polls)

  var latest = Run { last_part, start: 0, end: polls.size }
  var runs: List<Run> = [latest]
  while has_failed_echo(polls[latest.start..]) and latest.last_part.previous() is some(nearer) {
    polls.append(stand.run(nearer))
    latest = Run { last_part: nearer, start: latest.end, end: polls.size }
    runs.push(latest)
  }

  Search { polls, runs }
}

pub fn Search.polls_of(self, run: Run) -> [Poll] { @polls[run.start..run.end] }

pub fn Search.last_run(self) -> Run { @runs[@runs.size - 1] }

// Where the nearest wire fault is, and the indexes of the polls that show it.
pub data Place { stretch: Part, failed_with: List<Int>, good_without: List<Int> }

pub fn Search.place(self) -> Place {
  is_last_clean = not has_failed_echo(@polls_of(@last_run()))
  failing = if is_last_clean { @runs[@runs.size - 2] } else { @last_run() }

  var failed_with = List<Int>(), good_without = List<Int>()
  for index in failing.start..failing.end {
    if @polls[index].echo.verdict() is not :good { failed_with.push(index) }
  }

  for index in failing.end..@polls.size { good_without.push(index) }

  Place { stretch: failing.last_part, failed_with, good_without }
}
