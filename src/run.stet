// What a run recorded. A report covers one run, or the several that a search made. It cites a poll
// by its index among all their polls, so the indexes carry on from run to run.
import ./parts { Part }
import ./tester { Poll }

pub data Run {
  last_part: Part,  // the farthest that was plugged in
  rounds_asked: Int,
  rounds_made: Int,
  polls: List<Poll>,
  start: Size = 0,  // the index of its first poll
}

// The index after that of its last poll.
pub fn Run.end(self) -> Int { @start + @polls.size }

pub fn Run.stopped_early(self) -> Bool { @rounds_made < @rounds_asked }

pub fn Run.has_failed_echo(self) -> Bool { @polls.any(poll => poll.echo.verdict() is not :good) }

pub fn poll_at(runs: [Run], index: Int) -> Poll {
  claim any run in runs {
    run.has_index(index) and result == run.polls[index - run.start]
  }

  owner = runs.first_where(run => run.start <= index < run.end())
    else panic("only the polls of these runs are cited")
  owner.polls[index - owner.start]
}

pub spec fn Run.has_index(self, index: Int) -> Bool { @start <= index < @start + @polls.size }

// Whether these indexes cite polls in order, and once each.
pub spec fn is_ascending(cited: [Int]) -> Bool {
  every at in 1..cited.size { cited[at - 1] < cited[at] }
}
