// Chooses the schedule to propose, from up to four searches of the tour. Ways that use reductions,
// or that pay brought debts, can crowd better ones out of a search. So it's made without each too.
import ./course { Task }
import ./relief { Cost }
import ./schedule { Schedule }
import ./truck { Toll }
import ../hours { Hours }
import ../roster
import ../timeline { Limits }
import ../tour { Owed, Problem, Tour }

type Outcome = planned(Schedule) | refused(Problem)

spec fn Outcome.has_regular_first(self) -> Bool {
  if self is :planned(found) { found.roles.first() is some(:regular) }
}

// The tour and the limits have to be valid.
pub fn choose(tour: Tour, limits: Limits) -> Schedule fails Problem {
  claim if succeeds { result.roles.first() is some(:regular) }

  runs = course.runs_of(tour)
  var best = best_under(runs, tour.debts, limits.without_reductions())
  if limits.allows_reductions() and not best.is_unbeatable() {
    best = better_of(best, best_under(runs, tour.debts, limits))
  }

  match take best {
    :planned(found) => found
    :refused(problem) => fail problem
  }
}

// The schedule for the tour without its debts is kept if it's legal with them, unless a search with
// them does at least as well.
fn best_under(runs: [List<Task>], debts: [Owed], limits: Limits) -> Outcome {
  claim result.has_regular_first()

  debt_free = attempt(runs, [], limits)
  if debts.is_empty() { return debt_free }

  if debt_free is :planned(found) and with_debts(found, debts, limits) is some(kept) {
    // If the debts leave no more owing, a search with them has nothing to gain.
    if kept.toll == found.toll { return :planned(kept) }
    return better_of(attempt(runs, debts, limits, to_match: kept.cost), :planned(kept))
  }

  attempt(runs, debts, limits)
}

fn attempt(runs: [List<Task>], debts: [Owed], limits: Limits, to_match: Cost? = none) -> Outcome {
  claim result.has_regular_first()

  found = schedule.search(runs, debts, limits, to_match) catch problem { return :refused(problem) }
  :planned(found)
}

fn better_of(take first: Outcome, take second: Outcome) -> Outcome {
  if second.replaces(first) { second } else { first }
}

// A schedule only replaces a worse one. A refusal replaces another unless it's at an earlier show,
// since a show isn't to blame if either search got past it.
fn Outcome.replaces(self, other: Outcome) -> Bool {
  match self {
    :planned(mine) => if other is :planned(theirs) { rank_of(mine) < rank_of(theirs) } else { true }
    :refused(mine) => other is :refused(theirs) and show_of(mine) >= show_of(theirs)
  }
}

fn rank_of(found: Schedule) -> ([Int], Cost, Toll) { (found.lateness, found.cost, found.toll) }

fn show_of(problem: Problem) -> Size { problem.show else panic("a search gets stuck at a show") }

fn Outcome.is_unbeatable(self) -> Bool {
  :planned(found) = self else return false
  found.lateness.all(minutes => minutes == 0) and found.cost == Cost {} and found.toll == Toll {}
}

// The same steps for a regular driver who brings debts, or none if they'd be paid too late.
fn with_debts(debt_free: Schedule, debts: [Owed], limits: Limits) -> Schedule? {
  claim if result is some(changed) { changed.roles == debt_free.roles }

  var marks = debt_free.marks, hours = Hours { owed: debts }
  worked = debt_free.steps.filter(step => step.driver == 0 or step.co_driver == 0)
  for step in worked {
    // A long rest that was daily to pay one of the tour's own debts may now have to be weekly.
    key = (Size(0), step.start)
    if marks.get(key) != hours.other_mark(step.start, step.end, limits) {
      _ = marks.swap_remove(key)
    }

    span = roster.span_of(step, 0, hours, marks.get(key), limits)
    if not hours.count(span, limits) { return none }
  }

  if worked.last() is some(last) and not hours.can_leave(last.end, limits) { return none }

  regular_owes = hours.minutes_owed()
  left_owing = debt_free.toll.left_owing - debt_free.regular_owes + regular_owes
  Schedule { ..debt_free, marks, toll: Toll { ..debt_free.toll, left_owing }, regular_owes }
}
