// When a driver may leave the truck with debts that are still owed.
import ./helpers/plans { owing, plan_for_one, punctual_plan, roles }
import ../samples { at, bringing, european, one_day_off, reducing, tour_on }
import ../timeline { Limits }
import ../tour { Problem, Tour }
import ../tourplan

test "a timeline only ends in debt while that can be paid" {
  limits = Limits { ..reducing, reduced_weekly_in_row: 2, payback_weeks: 1 }
  var tour = tour_on(one_day_off + [10, 11, 12])
  tour.shows[10].load_out = at(12, 20)
  plan = punctual_plan(tour, limits)
  expect roles(plan) == [:regular] and plan.drivers[0].spans.last()?.end == 18540
  expect owing(plan) == [(960, 20160), (960, 30240)]

  tour.shows[10].load_out += 1
  expect roles(punctual_plan(tour, limits)) == [:regular, :takes_over]
}

test "the driver is relieved while a debt can still be paid, and nobody inherits it" {
  limits = each(reducing, european)
  due = at(3, 0) + 660 + 121
  expect owing(plan_for_one(bringing([(121, due)], [0, 1, 2]), limits)) == [(121, due)]

  plan = punctual_plan(bringing([(121, due - 1)], [0, 1, 2]), limits)
  expect roles(plan) == [:regular, :takes_over] and plan.drivers[1].debts == []
  expect owing(plan) == [(121, due - 1)]
}

fn has_one_takeover(tour: Tour, limits: Limits = reducing) -> Bool {
  roles(punctual_plan(tour, limits)) == [:regular, :takes_over]
}

test "a driver is relieved if the weekly rest would pay a debt too late" {
  limits = each(reducing, european)
  days: List<Int> = [0, 1, 2, 3, 4, 5]
  expect owing(plan_for_one(bringing([(600, 11940)], days), limits)) == [(600, 11940)]

  due = each(10080, 11939)
  plan = punctual_plan(bringing([(600, due)], days), limits)
  expect roles(plan) == [:regular, :takes_over] and owing(plan) == [(600, due)]
}

test "a daily rest pays until the weekly rest is due, and that pays what's left" {
  days: List<Int> = [0, 1, 2, 3, 4]
  expect owing(plan_for_one(bringing([(1320, 10080)], days))).size == 1
  expect has_one_takeover(bringing([(1321, 10080)], days))
  expect owing(plan_for_one(bringing([(1320, 10080), (600, 12480)], days))).size == 2
  expect has_one_takeover(bringing([(1320, 10080), (600, 12479)], days))
}

test "a debt is refused if the first unloading brings on a weekly rest too soon" {
  expect has_one_takeover(bringing([(7920, 10080)], [0]))
  expect tourplan.plan(bringing([(7921, 10080)], [0]), reducing) fails Problem {
    reason: :debt_due_too_soon,
    ..,
  }
}

test "a tour's own debt has to leave time for the weekly rest too" {
  tour = tour_on([0, 1, 2, 3, 4, 6, 7, 8, 9, 10, 11])
  expect has_one_takeover(tour, Limits { ..reducing, payback_weeks: 1 })
  expect owing(plan_for_one(tour, Limits { ..reducing, payback_weeks: 2 })) == [(960, 30240)]
}

test "no weekly rest falls due for a driver who hasn't worked" {
  var tour = bringing([(8880, 10080)], [0])
  tour.shows[0].unloading = 0
  expect has_one_takeover(tour)

  tour.debts[0].minutes += 1
  expect tourplan.plan(tour, reducing) fails Problem { reason: :debt_due_too_soon, .. }
}

test "a driver who couldn't leave may stay, and pay after a reduced weekly rest" {
  // Day 5's loading ends at minute 8640, and a full weekly rest from then would pay at 11940.
  tour = bringing([(600, 11580)], [0, 1, 2, 3, 4, 5, 8])
  expect plan_for_one(tour).drivers[0].debts[0].paid_by is not none
  expect has_one_takeover(tour, european)
}
