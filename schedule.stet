// Joins runs into a whole tour. Several ways are carried from each hall to the next, since the
// hours that one run leaves decide what later runs can do.
import ./course { Task }
import ./itinerary { Step }
import ./roster { Role }
import ./run { Way }
import ./shortlist
import ./timeline { Limits }
import ./tour { Problem, Reason, Tour }
import ./truck { Driver, Move, Truck }

// How many trucks are carried into each run.
const width = 8

// The steps name each driver by an index in `roles`.
pub data Schedule { steps: List<Step>, roles: List<Role> }

// The truck as a run begins, and the record of the run before it.
data Start { truck: Truck, stops: Int = 0, previous: Size? = none }

// One way through a run.
data Record { start: Start, way: Way }

fn Record.stops(self) -> Int { @start.stops + @way.stops }

// The tour has to be valid.
pub fn propose(tour: Tour, limits: Limits) -> Schedule fails Problem {
  first_show = tour.shows.first() else return Schedule { steps: [], roles: [:regular] }
  begins = first_show.crew_arrives
  runs = course.runs_of(tour)

  var records = List<Record>()
  truck = Truck { free_at: begins, ready_at: begins, lead: Driver { id: 0 } }
  var starts: List<Start> = [Start { truck }]
  for index, tasks in runs[..runs.size - 1] {
    finishes = finish_run(starts, tasks, limits)
    starts = next_starts(finishes, runs[index + 1][0], limits, edit records)
  }

  finishes = finish_run(starts, runs[runs.size - 1], limits)
  best = finishes.min_by(finish => finish.stops()) else panic("a run that's finished has a way")
  replay(history_of(best, records), runs, limits)
}

// Returns the ways through a run that keep the stage crew waiting least.
fn finish_run(starts: [Start], tasks: [Task], limits: Limits) -> List<Record> fails Problem {
  ways = run.soonest(starts.map(start => start.truck), tasks, limits) catch stuck {
    task = tasks[stuck.task]
    reason = if task.work is :ferry(_) { Reason.no_sailing } else { :beyond_limits }
    fail Problem { reason, show: task.show, leg: task.leg }
  }

  ways.map(((index, way)) => Record { start: starts[index], way })
}

// A start to consider, from the finish at that index. Starts are compared once they're loaded, as
// the day at the hall makes many of them alike.
data Candidate { finish: Size, start: Start, loaded: Truck }

// Chooses the starts for the next run, and records the finishes that they follow.
fn next_starts(
  finishes: [Record],
  loading: Task,
  limits: Limits,
  edit records: List<Record>,
) -> List<Start> {
  var candidates = List<Candidate>()
  for index, finish in finishes {
    start = Start { truck: finish.way.truck, stops: finish.stops() }
    move = Move { start: max(start.truck.ready_at, loading.earliest) }
    if start.truck.after(loading, move, limits) is some(loaded) {
      candidates.push(Candidate { finish: index, start, loaded })
    }
  }

  candidates.sort_by(each => (each.loaded.strain(), each.start.stops))
  kept = shortlist.choose(candidates.size, width, (a, b, slack) => {
    candidates[a].loaded.covers(candidates[b].loaded, slack)
  })

  var starts = List<Start>()
  for index in kept {
    starts.push(Start { ..candidates[index].start, previous: records.size })
    records.push(finishes[candidates[index].finish])
  }

  starts
}

// Returns a record for each run, from the first to `last`.
fn history_of(last: Record, records: [Record]) -> List<Record> {
  var history: List<Record> = [last]
  while history[history.size - 1].start.previous is some(index) { history.push(records[index]) }
  history.reverse()
  history
}

fn replay(history: [Record], runs: [List<Task>], limits: Limits) -> Schedule {
  var steps = List<Step>()
  for index, record in history {
    var truck = record.start.truck
    for at, move in record.way.moves {
      truck.each_step(runs[index][at], move, step => steps.push(step))
      truck = truck.after(runs[index][at], move, limits) else panic("the search made this move")
    }
  }

  Schedule { steps, roles: [:regular] }
}
