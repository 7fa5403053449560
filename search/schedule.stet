// Joins runs into a whole tour, with the least lateness, then relief, and then toll. Several ways
// are carried from each hall to the next, since the hours that one run leaves decide what later
// runs can do.
import ./compare
import ./course { Task }
import ./relief { Cost, Crewing }
import ./run
import ./shortlist
import ./tree { Trip }
import ./truck { Driver, Move, Toll, Truck }
import ../hours { Hours }
import ../itinerary { Step }
import ../roster { ChosenMarks, Role }
import ../timeline { Limits }
import ../tour { Owed, Problem, Reason }

// How many trucks are carried into each run. Reductions make many more of them worth carrying, so
// then the width is whatever gives about `choices_per_run` for all of the trucks together.
const least_width = 16
const most_width = 128
const choices_per_run = 512

// The steps name each driver by an index in `roles`. `lateness` has the minutes for each show.
pub data Schedule {
  steps: List<Step>,
  roles: List<Role>,
  marks: ChosenMarks = Map(),
  lateness: List<Int> = [],
  cost: Cost = Cost {},
  toll: Toll = Toll {},
  // The regular driver's share of the minutes that the toll counts as left owing.
  regular_owes: Int = 0,
}

// The truck and its drivers as a run begins, and the record of the run before it.
data Start { crewing: Crewing, stops: Int = 0, previous: Size? = none }

// One way through a run.
data Record { start: Start, trip: Trip }

fn Record.stops(self) -> Int { @start.stops + @trip.stops }

fn Record.crewing(self) -> Crewing { Crewing { ..@start.crewing, truck: @trip.truck } }

fn Record.rank(self, limits: Limits) -> (Cost, Toll, Int) {
  (@start.crewing.cost, @crewing().final_toll(limits), @stops())
}

// Searches a tour's runs once, for a regular driver who brings `debts`. If there's relief
// `to_match`, little time is spent on ways that have more.
pub fn search(runs: [List<Task>], debts: [Owed], limits: Limits, to_match: Cost?) -> Schedule
    fails Problem {
  claim if succeeds { result.roles.first() is some(:regular) }

  if runs.is_empty() { return Schedule { steps: [], roles: [:regular] } }

  begins = runs[0][0].earliest
  regular = Driver { id: 0, hours: Hours { owed: debts }, brought_debts: not debts.is_empty() }
  truck = Truck { free_at: begins, ready_at: begins, lead: regular }

  var starts: List<Start> = [Start { crewing: Crewing { truck } }]
  var records = List<Record>()
  for index, tasks in runs[..runs.size - 1] {
    finishes = finish_run(starts, tasks, limits)
    chosen = choose_candidates(finishes, runs[index + 1], limits, to_match)
    starts = record_starts(chosen, finishes, edit records)
  }

  last_run = runs[runs.size - 1]
  finishes = finish_run(starts, last_run, limits)
  best = cheapest(finishes, limits)
    else fail Problem { reason: :beyond_limits, show: last_run[0].show }
  replay(history_of(finishes[best], records), runs, limits)
}

// The cheapest finish whose drivers can all leave.
fn cheapest(finishes: [Record], limits: Limits) -> Size? {
  List
    .filled_by(finishes.size, index => Size(index))
    .filter(index => finishes[index].crewing().can_all_leave(limits))
    .min_by(index => finishes[index].rank(limits))
}

// Returns the ways through a run that keep the stage crew waiting least.
fn finish_run(starts: [Start], tasks: [Task], limits: Limits) -> List<Record> fails Problem {
  found = run.soonest(starts.map(start => start.crewing.truck), tasks, limits) catch stuck {
    task = tasks[stuck.task]
    reason = if task.work is :ferry(_) { Reason.no_sailing } else { :beyond_limits }
    fail Problem { reason, show: task.show, leg: task.leg }
  }

  found.map(each => Record { start: starts[each.origin], trip: each.trip })
}

// A way to crew the next run, after the finish at that index. Candidates are compared once they're
// loaded, since the day at the hall makes many of them alike.
data Candidate { finish: Size, crewing: Crewing, loaded: Truck }

fn Candidate.rank(self, finishes: [Record]) -> (Cost, Toll, Int, Int) {
  (@crewing.cost, @loaded.toll, compare.strain(@loaded), finishes[@finish].stops())
}

// Until new drivers start work, a wait costs them nothing. So a driver who has started is no match
// for them, however fresh.
fn Candidate.is_match_for(self, other: Candidate, limits: Limits) -> Bool {
  compare.covers(@loaded, other.loaded, 0, limits)
    and @loaded.lead.has_started == other.loaded.lead.has_started
}

// Returns the candidates that are worth carrying into the run that has `tasks`. The first has the
// least relief.
fn choose_candidates(
  finishes: [Record],
  tasks: [Task],
  limits: Limits,
  to_match: Cost?,
) -> List<Candidate> {
  takeovers = with_new_lead(finishes, tasks, limits)
  var candidates = takeovers + with_same_lead(finishes, tasks, limits)
  candidates.sort_by(each => each.rank(finishes))

  var kept = shortlist_of(candidates, width_for(tasks, limits), limits)
  if to_match is some(most) { kept.retain(each => each.crewing.cost <= most) }

  // New drivers can do whatever others can, so with them on the list, the run is only late or
  // impossible if relief can't help it.
  for takeover in takeovers {
    if not kept.any(each => each.is_match_for(takeover, limits)) { kept.push(takeover) }
  }

  kept
}

// New drivers are alike whichever finish they follow, so they only follow the cheapest.
fn with_new_lead(finishes: [Record], tasks: [Task], limits: Limits) -> List<Candidate> {
  best = cheapest(finishes, limits) else return []
  finishes[best].crewing()
    .taken_over(has_route(tasks), limits)
    .flat_map(crewing => loadings(best, crewing, tasks[0], limits))
}

fn with_same_lead(finishes: [Record], tasks: [Task], limits: Limits) -> List<Candidate> {
  var candidates = List<Candidate>()
  for index, finish in finishes {
    for crewing in finish.crewing().keeping_lead(has_route(tasks), limits) {
      candidates.append(loadings(index, crewing, tasks[0], limits))
    }
  }

  candidates
}

fn has_route(tasks: [Task]) -> Bool { tasks.any(task => task.leg is not none) }

// Returns a candidate for each legal way for these drivers to mark the day at the hall, and then
// load.
fn loadings(finish: Size, crewing: Crewing, loading: Task, limits: Limits) -> List<Candidate> {
  move = Move { start: max(crewing.truck.ready_at, loading.earliest) }
  moves = [move] + crewing.truck.other_markings(loading, move, limits)
  moves
    .filter_map(marked => crewing.truck.after(loading, marked, limits))
    .map(loaded => Candidate { finish, crewing, loaded })
}

// The candidates are in order of rank.
fn shortlist_of(candidates: [Candidate], width: Size, limits: Limits) -> List<Candidate> {
  kept = shortlist.choose(
    candidates.size,
    width,
    shortlist.first_slack_for(limits),
    (a, b, slack) => {
      // Dropping one of the cheapest may cost needless relief, so they get much less slack.
      is_cheapest = candidates[b].crewing.cost == candidates[0].crewing.cost
      allowed = if is_cheapest { slack / 8 } else { slack }
      compare.covers(candidates[a].loaded, candidates[b].loaded, allowed, limits)
    },
  )
  kept.map(index => candidates[index])
}

fn width_for(tasks: [Task], limits: Limits) -> Size {
  if not limits.allows_reductions() { return least_width }

  // Each task is a choice, and so is each sailing between the load-out and the next crew's arrival.
  (first, last) = (tasks[0].earliest, tasks[tasks.size - 1].earliest)
  sailings = tasks.sum(task => {
    :ferry(ferry) = task.work else return 0
    :timetabled(timetable) = ferry.departures else panic("a tour's ferries are real ones")
    timetable.departing(first, last).size
  })

  (choices_per_run / (tasks.size + sailings)).clamp(least_width, most_width)
}

// Returns the starts that the candidates stand for, and records the finishes that they follow.
fn record_starts(
  chosen: [Candidate],
  finishes: [Record],
  edit records: List<Record>,
) -> List<Start> {
  var starts = List<Start>()
  for index, each in chosen {
    // The run tries each of a start's loadings, so candidates that differ only in that share one.
    if chosen[..index].any(other => other.finish == each.finish and other.crewing == each.crewing) {
      continue
    }

    finish = finishes[each.finish]
    starts.push(Start { crewing: each.crewing, stops: finish.stops(), previous: records.size })
    records.push(finish)
  }

  starts
}

// Returns a record for each run, from the first to `last`.
fn history_of(last: Record, records: [Record]) -> List<Record> {
  var history: List<Record> = [last]
  while history[history.size - 1].start.previous is some(index) { history.push(records[index]) }
  history.reverse()
  history
}

fn replay(history: [Record], runs: [List<Task>], limits: Limits) -> Schedule {
  claim result.roles.first() is some(:regular)

  var steps = List<Step>(), roles: List<Role> = [:regular], marks: ChosenMarks = Map()
  var regular_owes = 0
  for index, record in history {
    var truck = record.start.crewing.truck
    if truck.lead.id == roles.size { roles.push(:takes_over) }
    if truck.second?.id == roles.size { roles.push(:second_driver) }

    for at, move in record.trip.moves {
      truck.each_step(runs[index][at], move, step => {
        steps.push(step)
        chosen = move.marks_for(step)
        if chosen.lead is some(mark) { marks[(truck.lead.id, step.start)] = mark }
        if chosen.second is some(mark) and truck.second is some(second) {
          marks[(second.id, step.start)] = mark
        }
      })

      truck = truck.after(runs[index][at], move, limits) else panic("the search made this move")
    }

    if truck.lead.id == 0 { regular_owes = truck.lead.hours.minutes_owed() }
  }

  // Each run but the last ends with a show's unloading.
  lateness = List.filled_by(
    runs.size - 1,
    index => history[index].trip.last_start() - runs[index][runs[index].size - 1].earliest,
  )
  last = history[history.size - 1].crewing()
  toll = last.final_toll(limits)
  Schedule { steps, roles, marks, lateness, cost: last.cost, toll, regular_owes }
}
