// Tours that use reduced rests.
import ./helpers/plans { debts, owing, punctual_plan, rest_at, rests, roles, runs_with_two }
import ../samples { at, european, one_day_off, reducing, road, tour_on }
import ../timeline { Limits }
import ../tour { Show }
import ../tourplan { Plan }

fn with_matinee(load_out: Int) -> Plan {
  var tour = tour_on([0, 1, 2])
  tour.shows[1].load_out = load_out
  punctual_plan(tour)
}

test "an early load-out uses reductions before a second driver" {
  reduced = with_matinee(at(1, 19))
  expect roles(reduced) == [:regular] and rests(reduced, :reduced_daily).size == 2
  expect rests(reduced, :reduced_daily)[0] == (at(1, 10), 540)

  pair = with_matinee(at(1, 18, 59))
  expect roles(pair) == [:regular, :second_driver] and runs_with_two(pair) == 2
  expect rests(pair, :reduced_daily) == []

  easy = with_matinee(at(1, 21))
  expect roles(easy) == [:regular] and rests(easy, :reduced_daily) == []
}

fn with_crews_at_noon(days: List<Int>) -> Plan {
  var tour = tour_on(days)
  for edit show in tour.shows[1..] { show.crew_arrives += 3 * 60 }
  punctual_plan(tour)
}

test "a fourth short day needs a second driver" {
  three = with_crews_at_noon([0, 1, 2, 3])
  expect roles(three) == [:regular]
  expect rests(three, :reduced_daily) == [1, 2, 3].map(day => (at(day, 13), 600))

  four = with_crews_at_noon([0, 1, 2, 3, 4])
  expect roles(four) == [:regular, :second_driver] and runs_with_two(four) == 1
}

test "a full rest after a longer shift is marked reduced" {
  var tour = tour_on([0, 1])
  tour.shows[1] = Show {
    ..tour.shows[1],
    route: [road(270, 1)],
    crew_arrives: at(1, 13),
    load_out: at(2, 2),
  }

  alone = punctual_plan(tour)
  expect roles(alone) == [:regular] and rests(alone, :reduced_daily) == [(at(0, 23) + 900, 720)]

  tour.shows[1].unloading = 61
  pair = punctual_plan(tour)
  expect roles(pair) == [:regular, :second_driver] and rests(pair, :reduced_daily) == []
}

test "a day off is a reduced weekly rest, which saves a takeover" {
  plan = punctual_plan(tour_on(one_day_off))
  expect roles(plan) == [:regular] and owing(plan) == [(960, 40320)]
  expect debts(plan).map(debt => rest_at(plan, debt.rest)) == [(4, 1740, :reduced_weekly)]

  unreduced = punctual_plan(tour_on(one_day_off), Limits { ..reducing, reduced_weekly_in_row: 0 })
  expect roles(unreduced) == [:regular, :takes_over] and debts(unreduced) == []
}

test "with both groups off, no rest is reduced, so one day off doesn't save a takeover" {
  plan = punctual_plan(tour_on(one_day_off), european)
  expect roles(plan) == [:regular, :takes_over] and plan.drivers[1].spans[0].start == at(5, 23)
  expect rests(plan, :reduced_daily) == [] and debts(plan) == []
}

test "a reduced weekly rest on the way is as long as it can be" {
  // The fifth hall allows no rest, and has only a short show.
  var tour = tour_on(one_day_off)
  tour.places[4].allows_rest = false
  tour.shows[4].load_out = at(5, 12)
  plan = punctual_plan(tour)
  expect roles(plan) == [:regular] and rests(plan, :reduced_weekly) == [(at(4, 0), 1740)]
}
