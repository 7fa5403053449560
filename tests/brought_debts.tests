// Tours whose regular driver brings debts.
import ./helpers/plans { owing, plan_for_one, punctual_plan, rest_at, rests, roles, runs_with_two }
import ../payback { Debt }
import ../samples { at, bringing, european, one_day_off, reducing, road, tour_on }
import ../timeline { Limits, Mark }
import ../tour { Place, Show }
import ../tourplan { Plan }

// The day, the minutes and the mark of the rest that pays each of the regular driver's debts.
fn payers(plan: Plan) -> List<(Int, Int, Mark?)?> {
  plan.drivers[0].debts.map(debt => rest_at(plan, debt.paid_by))
}

test "a day at the hall pays all of a debt, or none of it" {
  paid = plan_for_one(bringing([(120, 20160)], [0, 1, 2])).drivers[0]
  expect paid.debts == [Debt { rest: none, minutes: 120, due: 20160, paid_by: 1 }]
  expect (paid.spans[1].start, paid.spans[1].end) == (at(0, 10), at(0, 23))
  expect owing(plan_for_one(bringing([(121, 20160)], [0, 1, 2]))) == [(121, 20160)]
}

fn days_that_pay(first: Int, second: Int) -> List<Int?> {
  payers(plan_for_one(bringing([(first, 20160), (second, 20160)], [0, 1, 2])))
    .map(payer => payer.map(rest => rest.0))
}

test "debts are paid oldest first" {
  expect days_that_pay(60, 60) == [0, 0]
  expect days_that_pay(100, 100) == [0, 1]
  expect days_that_pay(121, 60) == [none, none]
}

test "a day off pays a debt, whether reductions are on or off" {
  limits = each(reducing, european)
  expect payers(plan_for_one(bringing([(1080, 20160)], [0, 1, 3]), limits)) == [(2, 1740, :daily)]
  expect owing(plan_for_one(bringing([(1081, 20160)], [0, 1, 3]), limits)) == [(1081, 20160)]
}

test "a brought debt is listed before the tour's own" {
  plan = plan_for_one(bringing([(200, 30240)], one_day_off))
  expect owing(plan) == [(200, 30240), (960, 40320)]
  expect plan.drivers[0].debts.map(debt => rest_at(plan, debt.rest))
    == [none, (4, 1740, :reduced_weekly)]
}

test "a debt is paid before a takeover" {
  plan = punctual_plan(bringing([(200, 30240)], one_day_off), european)
  expect roles(plan) == [:regular, :takes_over] and plan.drivers[1].spans[0].start == at(5, 23)
  expect payers(plan) is [some((4, _, some(:daily)))] and plan.drivers[1].debts == []
}

test "a driver who has no work still has the debts" {
  var tour = bringing([(60, 20160), (1_000_000_000, Int.max_value())], each([], [0]))
  for edit show in tour.shows { (show.unloading, show.loading) = (0, 0) }
  plan = plan_for_one(tour)
  expect plan.drivers[0].spans == []
  expect owing(plan) == [(60, 20160), (1_000_000_000, Int.max_value())]
}

test "a brought debt holds up one of the tour's own that's due sooner" {
  // The tour ends at minute 12960, and its own 960 minutes are due at 20160. A weekly rest falls
  // due before a daily one could pay this much.
  limits = Limits { ..reducing, payback_weeks: 1 }
  room = 20160 - 12960 - 2700 - 960
  expect owing(plan_for_one(bringing([(room, 99999)], one_day_off), limits))
    == [(room, 99999), (960, 20160)]
  expect roles(punctual_plan(bringing([(room + 1, 99999)], one_day_off), limits))
    == [:regular, :takes_over]
}

test "a rest of full weekly length is marked daily to pay a debt, even with reductions off" {
  limits = each(reducing, european)
  expect payers(plan_for_one(bringing([(480, 20160)], [0, 3]), limits)) == [(1, 3180, :weekly)]
  expect payers(plan_for_one(bringing([(2520, 20160)], [0, 3]), limits)) == [(1, 3180, :daily)]
}

test "one rest is reduced if that lets another pay a debt, and not otherwise" {
  // The way to the second show needs two rests, and has 1980 minutes for them.
  var tour = bringing([(780, 20160)], [0, 3])
  tour.shows[1].route = List.filled(5, road(270, 1))
  expect owing(plan_for_one(tour, european)) == [(780, 20160)]
  paid = plan_for_one(tour)
  expect owing(paid) == [] and rests(paid, :reduced_daily).size == 1

  tour.debts[0].minutes = each(660, 781)
  expect rests(plan_for_one(tour), :reduced_daily) == []
}

test "debts that can wait don't get the regular driver replaced" {
  due = each(30240, Int.max_value())
  var tour = bringing([(960, due), (300, due), (1200, due)], [0, 3, 6, 7])
  tour.places.push(Place { allows_rest: false })
  tour.shows[1].route = [road(270, 4), road(90, 1)]
  tour.shows[2].route = [road(180, 2)]
  tour.shows[2].crew_arrives = at(6, 12)
  tour.shows[3].route = [road(60, 3)]

  plan = punctual_plan(tour, european)
  expect roles(plan) == [:regular, :second_driver]
  expect runs_with_two(plan) == 1
}

test "a long rest is weekly again, if a brought debt keeps it from paying the tour's own" {
  var tour = bringing([(5000, 99999)], one_day_off + [11])
  tour.shows[8].crew_arrives = at(11, 1)
  tour.shows[8].load_out = at(11, 4)
  plan = plan_for_one(tour)
  expect rests(plan, :weekly).size == 1 and owing(plan) == [(5000, 99999), (960, 40320)]
}

test "two legal plans can leave their driver no weekly rest between them" {
  later_days: List<Int> = [9, 10, 11, 12, 13, 14]
  first = plan_for_one(tour_on(one_day_off))
  expect owing(first) == [(960, 40320)]
  next = plan_for_one(bringing(owing(first), later_days))

  // This is the gap that README.md has the manager compare with a weekly rest.
  expect first.drivers[0].spans.last()?.end == next.drivers[0].spans[0].start - 9 * 60
  expect roles(punctual_plan(tour_on(one_day_off + later_days))) == [:regular, :takes_over]
}

test "the time before the driver's first work pays nothing" {
  var tour = bringing([(120, 10080)], [7, 8])
  tour.shows[0] = Show { ..tour.shows[0], crew_arrives: 0, unloading: 0 }
  relieved = punctual_plan(tour)
  expect roles(relieved) == [:regular, :takes_over] and relieved.drivers[0].spans == []
  expect relieved.drivers[0].debts == [Debt { rest: none, minutes: 120, due: 10080, paid_by: none }]

  tour.debts[0].due = 20160
  regular = plan_for_one(tour).drivers[0]
  payer = regular.spans[regular.debts[0].paid_by else panic("a rest pays the debt")]
  expect (payer.start, payer.end) == (at(8, 10), at(8, 23))
}

test "a tour with no shows lists a debt as still owed, even if its deadline has passed" {
  regular = plan_for_one(bringing([(120, -1)], [])).drivers[0]
  expect regular.spans == []
  expect regular.debts == [Debt { rest: none, minutes: 120, due: -1, paid_by: none }]
}
