// Sums up the library's answer for a tour, in the terms that the model uses for its own.
import ./judge
import ./model { Relief, Verdict }
import ./plans { lateness, runs_with_two }
import ../../timeline { Limits }
import ../../tour { Problem, Tour }
import ../../tourplan { Plan }

// Plans a tour, and judges the plan.
pub fn verdict_on(tour: Tour, limits: Limits) -> Verdict {
  plan = tourplan.plan(tour, limits) catch problem {
    return Verdict { lateness: lateness_until(problem, tour, limits) }
  }

  judge.judge(tour, limits, plan)
  Verdict {
    lateness: lateness(plan),
    relief: relief_in(plan),
    burden: judge.burden_of(tour, limits, plan),
  }
}

pub fn relief_in(plan: Plan) -> Relief {
  Relief {
    takeovers: plan.drivers.count(timeline => timeline.role is :takes_over),
    runs_with_two: runs_with_two(plan),
    hired: plan.drivers.size - 1,
  }
}

// Returns the lateness at the shows that can be unloaded, which include all before the problem's.
fn lateness_until(problem: Problem, tour: Tour, limits: Limits) -> List<Int> {
  if problem.reason is :debt_due_too_soon { return [] }

  show = problem.show else panic("the limits and the debts are valid")
  is_ferry = problem.leg is some(leg) and tour.shows[show].route[leg].way is :ferry(_)
  expect problem.reason == if is_ferry { :no_sailing } else { :beyond_limits }

  expect tourplan.plan(Tour { ..tour, shows: tour.shows[..show + 1] }, limits) fails Problem { .. }
  plan = tourplan.plan(until_unloading(tour, show + 1), limits) catch _ {
    tourplan.plan(until_unloading(tour, show), limits) catch _ {
      panic("the problem names too late a show")
    }
  }

  lateness(plan)
}

// The first `count` shows, without the last one's loading, which is part of the next run.
fn until_unloading(tour: Tour, count: Size) -> Tour {
  var shorter = Tour { ..tour, shows: tour.shows[..count] }
  if count > 0 { shorter.shows[count - 1].loading = 0 }
  shorter
}
