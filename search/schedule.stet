// Joins runs into a whole tour, with the least lateness, then relief, and then toll. Several ways
// are carried from each hall to the next, since the hours that one run leaves decide what later
// runs can do.
import ./compare
import ./course { Task }
import ./relief { Cost, Crewing }
import ./run
import ./shortlist
import ./tree { Trip }
import ./truck { Driver, Move, Toll, Truck }
import ../hours { Hours }
import ../itinerary { Step }
import ../roster { ChosenMarks, Role }
import ../timeline { Limits }
import ../tour { Owed, Problem, Reason, Tour }

// How many trucks are carried into each run. Reductions make many more of them worth carrying, so
// then the width is whatever gives about `choices_per_run` for all of the trucks together.
const least_width = 16
const most_width = 128
const choices_per_run = 512

// The steps name each driver by an index in `roles`. `lateness` has the minutes for each show.
pub data Schedule {
  steps: List<Step>,
  roles: List<Role>,
  marks: ChosenMarks = Map(),
  lateness: List<Int> = [],
  cost: Cost = Cost {},
  toll: Toll = Toll {},
}

fn Schedule.rank(self) -> ([Int], Cost, Toll) { (@lateness, @cost, @toll) }

fn Schedule.is_unbeatable(self) -> Bool {
  @lateness.all(minutes => minutes == 0) and @cost == Cost {} and @toll == Toll {}
}

// The truck and its drivers as a run begins, and the record of the run before it.
data Start { crewing: Crewing, stops: Int = 0, previous: Size? = none }

// One way through a run.
data Record { start: Start, trip: Trip }

fn Record.stops(self) -> Int { @start.stops + @trip.stops }

fn Record.crewing(self) -> Crewing { Crewing { ..@start.crewing, truck: @trip.truck } }

fn Record.rank(self, limits: Limits) -> (Cost, Toll, Int) {
  (@start.crewing.cost, @crewing().final_toll(limits), @stops())
}

// The tour and the limits have to be valid. Ways that use reductions can crowd out better ones that
// don't, so a tour is always searched without them too.
pub fn propose(tour: Tour, limits: Limits) -> Schedule fails Problem {
  claim if succeeds { result.roles.first() is some(:regular) }

  if not limits.allows_reductions() { return best_under(tour, limits) }

  plain = best_under(tour, limits.without_reductions()) catch problem {
    return best_under(tour, limits) catch other { fail furthest(other, problem) }
  }

  if plain.is_unbeatable() { return plain }

  reduced = best_under(tour, limits) catch _ { return plain }
  if reduced.rank() < plain.rank() { reduced } else { plain }
}

// A show isn't to blame if either search got past it.
fn furthest(first: Problem, second: Problem) -> Problem {
  if (first.show, second.show) is (some(a), some(b)) and b > a { second } else { first }
}

// Ways that pay brought debts can crowd out better ones that leave them owing, so a tour is
// searched without them first.
fn best_under(tour: Tour, limits: Limits) -> Schedule fails Problem {
  claim if succeeds { result.roles.first() is some(:regular) }

  if tour.debts.is_empty() { return search(tour, tour.debts, limits) }

  debt_free = search(tour, [], limits) catch _ { return search(tour, tour.debts, limits) }
  unchanged = debt_free.bringing(tour.debts, limits) else return search(tour, tour.debts, limits)
  if unchanged.toll == debt_free.toll { return unchanged }

  paying = search(tour, tour.debts, limits, unchanged.cost) catch _ { return unchanged }
  if unchanged.rank() < paying.rank() { unchanged } else { paying }
}

// The same steps for a regular driver who brings debts, or none if they'd be paid too late.
fn Schedule.bringing(self, debts: [Owed], limits: Limits) -> Schedule? {
  claim if result is some(changed) { changed.roles == @roles }

  var marks = @marks, before = Hours {}, hours = Hours { owed: debts }
  worked = @steps.filter(step => step.driver == 0 or step.co_driver == 0)
  for step in worked {
    key = (Size(0), step.start)
    _ = before.count(roster.span_of(step, 0, before, marks.get(key), limits), limits)

    // A long rest that was daily to pay one of the tour's own debts may now have to be weekly.
    if marks.get(key) != hours.other_mark(step.start, step.end, limits) {
      _ = marks.swap_remove(key)
    }

    if not hours.count(roster.span_of(step, 0, hours, marks.get(key), limits), limits) {
      return none
    }
  }

  if worked.last() is some(last) and not hours.can_leave(last.end, limits) { return none }

  left_owing = @toll.left_owing - before.minutes_owed() + hours.minutes_owed()
  Schedule { ..self, marks, toll: Toll { ..@toll, left_owing } }
}

// If there's a schedule `to_match`, little time is spent on ways that have more relief.
fn search(tour: Tour, debts: [Owed], limits: Limits, to_match: Cost? = none) -> Schedule
    fails Problem {
  claim if succeeds { result.roles.first() is some(:regular) }

  first_show = tour.shows.first() else return Schedule { steps: [], roles: [:regular] }
  begins = first_show.crew_arrives
  runs = course.runs_of(tour)

  var records = List<Record>()
  regular = Driver { id: 0, hours: Hours { owed: debts }, brought_debts: not debts.is_empty() }

  truck = Truck { free_at: begins, ready_at: begins, lead: regular }
  var starts: List<Start> = [Start { crewing: Crewing { truck } }]
  for index, tasks in runs[..runs.size - 1] {
    finishes = finish_run(starts, tasks, limits)
    starts = next_starts(finishes, runs[index + 1], limits, to_match, edit records)
  }

  finishes = finish_run(starts, runs[runs.size - 1], limits)
  best = cheapest(finishes, limits)
    else fail Problem { reason: :beyond_limits, show: tour.shows.size - 1 }
  replay(history_of(finishes[best], records), runs, limits)
}

// The cheapest finish whose drivers can all leave.
fn cheapest(finishes: [Record], limits: Limits) -> Size? {
  List
    .filled_by(finishes.size, index => Size(index))
    .filter(index => finishes[index].crewing().can_all_leave(limits))
    .min_by(index => finishes[index].rank(limits))
}

// Returns the ways through a run that keep the stage crew waiting least.
fn finish_run(starts: [Start], tasks: [Task], limits: Limits) -> List<Record> fails Problem {
  found = run.soonest(starts.map(start => start.crewing.truck), tasks, limits) catch stuck {
    task = tasks[stuck.task]
    reason = if task.work is :ferry(_) { Reason.no_sailing } else { :beyond_limits }
    fail Problem { reason, show: task.show, leg: task.leg }
  }

  found.map(each => Record { start: starts[each.origin], trip: each.trip })
}

// A way to crew the next run, after the finish at that index. Candidates are compared once they're
// loaded, since the day at the hall makes many of them alike.
data Candidate { finish: Size, crewing: Crewing, loaded: Truck }

// Chooses the starts for the run that has `tasks`, and records the finishes that they follow.
fn next_starts(
  finishes: [Record],
  tasks: [Task],
  limits: Limits,
  to_match: Cost?,
  edit records: List<Record>,
) -> List<Start> {
  travels = tasks.any(task => task.leg is not none)
  var takeovers = List<Candidate>()
  if cheapest(finishes, limits) is some(best) {
    takeovers = finishes[best].crewing()
      .taken_over(travels, limits)
      .flat_map(crewing => loadings(best, crewing, tasks[0], limits))
  }

  var candidates = copy takeovers
  for index, finish in finishes {
    for crewing in finish.crewing().keeping_lead(travels, limits) {
      candidates.append(loadings(index, crewing, tasks[0], limits))
    }
  }

  candidates.sort_by(
    each => (
      each.crewing.cost,
      each.loaded.toll,
      compare.strain(each.loaded),
      finishes[each.finish].stops(),
    )
  )
  var kept = shortlist
    .choose(
      candidates.size,
      width_for(tasks, limits),
      shortlist.first_slack_for(limits),
      (a, b, slack) => {
        // Dropping one of the cheapest may cost needless relief, so they get much less slack.
        is_cheapest = candidates[b].crewing.cost == candidates[0].crewing.cost
        compare.covers(
          candidates[a].loaded,
          candidates[b].loaded,
          if is_cheapest { slack / 8 } else { slack },
          limits,
        )
      },
    )
    .map(index => candidates[index])
  if to_match is some(most) { kept.retain(each => each.crewing.cost <= most) }

  // New drivers can do whatever others can, so with them on the list, the run is only late or
  // impossible if relief can't help it. Until they start work, a wait costs them nothing, so a
  // driver who has started is no match for them, however fresh.
  for takeover in takeovers {
    is_matched = kept.any(
      each => compare.covers(each.loaded, takeover.loaded, 0, limits)
        and each.loaded.lead.has_started == takeover.loaded.lead.has_started
    )
    if not is_matched { kept.push(takeover) }
  }

  var starts = List<Start>()
  for index, each in kept {
    // The run tries each of a start's loadings.
    if kept[..index].any(other => other.finish == each.finish and other.crewing == each.crewing) {
      continue
    }

    finish = finishes[each.finish]
    starts.push(Start { crewing: each.crewing, stops: finish.stops(), previous: records.size })
    records.push(finish)
  }

  starts
}

fn width_for(tasks: [Task], limits: Limits) -> Size {
  if not limits.allows_reductions() { return least_width }

  // Each task is a choice, and so is each sailing between the load-out and the next crew's arrival.
  (first, last) = (tasks[0].earliest, tasks[tasks.size - 1].earliest)
  sailings = tasks.sum(task => {
    :ferry(ferry) = task.work else return 0
    :timetabled(timetable) = ferry.departures else panic("a tour's ferries are real ones")
    timetable.departing(first, last).size
  })

  (choices_per_run / (tasks.size + sailings)).clamp(least_width, most_width)
}

// Returns a candidate for each legal way for these drivers to mark the day at the hall, and then
// load.
fn loadings(finish: Size, crewing: Crewing, loading: Task, limits: Limits) -> List<Candidate> {
  move = Move { start: max(crewing.truck.ready_at, loading.earliest) }
  moves = [move] + crewing.truck.other_markings(loading, move, limits)
  moves
    .filter_map(marked => crewing.truck.after(loading, marked, limits))
    .map(loaded => Candidate { finish, crewing, loaded })
}

// Returns a record for each run, from the first to `last`.
fn history_of(last: Record, records: [Record]) -> List<Record> {
  var history: List<Record> = [last]
  while history[history.size - 1].start.previous is some(index) { history.push(records[index]) }
  history.reverse()
  history
}

fn replay(history: [Record], runs: [List<Task>], limits: Limits) -> Schedule {
  claim result.roles.first() is some(:regular)

  var steps = List<Step>(), roles: List<Role> = [:regular], marks: ChosenMarks = Map()
  for index, record in history {
    var truck = record.start.crewing.truck
    if truck.lead.id == roles.size { roles.push(:takes_over) }
    if truck.second?.id == roles.size { roles.push(:second_driver) }

    for at, move in record.trip.moves {
      truck.each_step(runs[index][at], move, step => {
        steps.push(step)
        chosen = move.marks_for(step)
        if chosen.lead is some(mark) { marks[(truck.lead.id, step.start)] = mark }
        if chosen.second is some(mark) and truck.second is some(second) {
          marks[(second.id, step.start)] = mark
        }
      })

      truck = truck.after(runs[index][at], move, limits) else panic("the search made this move")
    }
  }

  // Each run but the last ends with a show's unloading.
  lateness = List.filled_by(
    runs.size - 1,
    index => history[index].trip.last_start() - runs[index][runs[index].size - 1].earliest,
  )
  last = history[history.size - 1].crewing()
  Schedule { steps, roles, marks, lateness, cost: last.cost, toll: last.final_toll(limits) }
}
