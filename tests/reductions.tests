// Tours that use reduced rests. The numbered cases are the owner's.
import ./helpers/plans { debts, owing, punctual_plan, rest_at, rests, roles, runs_with_two }
import ../samples { at, european, one_day_off, reducing, road, tour_on }
import ../timeline { Limits }
import ../tour { Problem, Show }
import ../tourplan { Plan }

fn with_matinee(load_out: Int) -> Plan {
  var tour = tour_on([0, 1, 2])
  tour.shows[1].load_out = load_out
  punctual_plan(tour)
}

test "1: an early load-out uses reductions before a second driver" {
  reduced = with_matinee(at(1, 19))
  expect roles(reduced) == [:regular] and rests(reduced, :reduced_daily).size == 2
  expect rests(reduced, :reduced_daily)[0] == (at(1, 10), 540)

  pair = with_matinee(at(1, 18, 59))
  expect roles(pair) == [:regular, :second_driver] and runs_with_two(pair) == 2
  expect rests(pair, :reduced_daily) == []

  easy = with_matinee(at(1, 21))
  expect roles(easy) == [:regular] and rests(easy, :reduced_daily) == []
}

fn with_crews_at_noon(days: List<Int>) -> Plan {
  var tour = tour_on(days)
  for edit show in tour.shows[1..] { show.crew_arrives += 3 * 60 }
  punctual_plan(tour)
}

test "2: a fourth short day needs a second driver" {
  three = with_crews_at_noon([0, 1, 2, 3])
  expect roles(three) == [:regular]
  expect rests(three, :reduced_daily) == [1, 2, 3].map(day => (at(day, 13), 600))

  four = with_crews_at_noon([0, 1, 2, 3, 4])
  expect roles(four) == [:regular, :second_driver] and runs_with_two(four) == 1
}

test "3: a full rest after a longer shift is marked reduced" {
  var tour = tour_on([0, 1])
  tour.shows[1] = Show {
    ..tour.shows[1],
    route: [road(270, 1)],
    crew_arrives: at(1, 13),
    load_out: at(2, 2),
  }

  alone = punctual_plan(tour)
  expect roles(alone) == [:regular] and rests(alone, :reduced_daily) == [(at(0, 23) + 900, 720)]

  tour.shows[1].unloading = 61
  pair = punctual_plan(tour)
  expect roles(pair) == [:regular, :second_driver] and rests(pair, :reduced_daily) == []
}

test "4: a day off is a reduced weekly rest, which saves a takeover" {
  plan = punctual_plan(tour_on(one_day_off))
  expect roles(plan) == [:regular] and owing(plan) == [(960, 40320)]
  expect debts(plan).map(debt => rest_at(plan, debt.rest)) == [(4, 1740, :reduced_weekly)]

  unreduced = punctual_plan(tour_on(one_day_off), Limits { ..reducing, reduced_weekly_in_row: 0 })
  expect roles(unreduced) == [:regular, :takes_over] and debts(unreduced) == []
}

test "5: a second day off pays the debt, unless it may be reduced too" {
  tour = tour_on(one_day_off + [10, 11, 12, 13])
  one = punctual_plan(tour)
  expect roles(one) == [:regular, :takes_over] and owing(one) == []
  expect debts(one).map(debt => debt.minutes) == [960]
  expect rest_at(one, one.drivers[0].debts[0].paid_by) is some((9, _, some(:daily)))

  two = punctual_plan(tour, Limits { ..reducing, reduced_weekly_in_row: 2 })
  expect roles(two) == [:regular] and owing(two) == [(960, 40320), (960, 50400)]
}

test "6: a weekly rest pays all of a debt, or none of it" {
  var tour = tour_on(one_day_off + [11])
  tour.shows[8].crew_arrives = at(11, 17)
  paid = punctual_plan(tour)
  expect roles(paid) == [:regular]
  expect debts(paid).map(debt => rest_at(paid, debt.paid_by)) == [(9, 3660, :weekly)]

  tour.shows[8].crew_arrives -= 1
  unpaid = punctual_plan(tour)
  expect roles(unpaid) == [:regular] and owing(unpaid) == [(960, 40320)]
}

test "7: a timeline only ends in debt while that can be paid" {
  limits = Limits { ..reducing, reduced_weekly_in_row: 2, payback_weeks: 1 }
  var tour = tour_on(one_day_off + [10, 11, 12])
  tour.shows[10].load_out = at(12, 20)
  plan = punctual_plan(tour, limits)
  expect roles(plan) == [:regular] and plan.drivers[0].spans.last()?.end == 18540
  expect owing(plan) == [(960, 20160), (960, 30240)]

  tour.shows[10].load_out += 1
  expect roles(punctual_plan(tour, limits)) == [:regular, :takes_over]
}

test "8: bad daily numbers are refused, unless their group is off" {
  limits = each(
    Limits { ..reducing, reduced_daily_rest: 0 },
    Limits { ..reducing, reduced_daily_rest: 660 },
    Limits { ..reducing, longer_shift: 779 },
  )
  expect tourplan.plan(tour_on(one_day_off), limits) fails Problem { show: none, leg: none, .. }
  expect roles(punctual_plan(tour_on(one_day_off), Limits { ..limits, daily_reductions: 0 }))
    == [:regular]
}

test "8: bad weekly numbers are refused, unless their group is off" {
  limits = each(
    Limits { ..reducing, reduced_weekly_rest: 659 },
    Limits { ..reducing, reduced_weekly_rest: 2700 },
    Limits { ..reducing, payback_weeks: 0 },
  )
  expect tourplan.plan(tour_on(one_day_off), limits) fails Problem { show: none, leg: none, .. }
  expect punctual_plan(tour_on(one_day_off), Limits { ..limits, reduced_weekly_in_row: 0 })
    == punctual_plan(tour_on(one_day_off), european)
}

test "8: with all six numbers at 0, the plan is the one from before there were reductions" {
  plan = punctual_plan(tour_on(one_day_off), european)
  expect roles(plan) == [:regular, :takes_over] and plan.drivers[1].spans[0].start == at(5, 23)
  expect rests(plan, :reduced_daily) == [] and debts(plan) == []
}

test "there may be any number of weeks for payback" {
  plan = punctual_plan(tour_on(one_day_off), Limits { ..reducing, payback_weeks: Int.max_value() })
  expect owing(plan) == [(960, Int.max_value())]
}

test "a rest of full weekly length is marked daily, where that clears a debt" {
  // As a weekly rest, these 2700 minutes would pay nothing, and the tour ends before one is due.
  var tour = tour_on(one_day_off + [11])
  tour.shows[8] = Show { ..tour.shows[8], crew_arrives: at(11, 1), load_out: at(11, 4) }
  plan = punctual_plan(tour)
  expect debts(plan).map(debt => rest_at(plan, debt.paid_by)) == [(9, 2700, :daily)]
}

test "a reduced weekly rest on the way is as long as it can be" {
  // The fifth hall allows no rest, and has only a short show.
  var tour = tour_on(one_day_off)
  tour.places[4].allows_rest = false
  tour.shows[4].load_out = at(5, 12)
  plan = punctual_plan(tour)
  expect roles(plan) == [:regular] and rests(plan, :reduced_weekly) == [(at(4, 0), 1740)]
}
