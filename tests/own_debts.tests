// How a tour pays back what it cuts from its own weekly rests.
import ./helpers/plans { debts, owing, plan_for_one, punctual_plan, rest_at, roles }
import ../samples { at, one_day_off, reducing, tour_on }
import ../timeline { Limits }
import ../tour { Show }

test "a second day off pays the debt, unless it may be reduced too" {
  tour = tour_on(one_day_off + [10, 11, 12, 13])
  one = punctual_plan(tour)
  expect roles(one) == [:regular, :takes_over] and owing(one) == []
  expect debts(one).map(debt => debt.minutes) == [960]
  expect rest_at(one, one.drivers[0].debts[0].paid_by) is some((9, _, some(:daily)))

  two = punctual_plan(tour, Limits { ..reducing, reduced_weekly_in_row: 2 })
  expect roles(two) == [:regular] and owing(two) == [(960, 40320), (960, 50400)]
}

test "a weekly rest pays all of a debt, or none of it" {
  var tour = tour_on(one_day_off + [11])
  tour.shows[8].crew_arrives = at(11, 17)
  paid = punctual_plan(tour)
  expect roles(paid) == [:regular]
  expect debts(paid).map(debt => rest_at(paid, debt.paid_by)) == [(9, 3660, :weekly)]

  tour.shows[8].crew_arrives -= 1
  unpaid = punctual_plan(tour)
  expect roles(unpaid) == [:regular] and owing(unpaid) == [(960, 40320)]
}

test "there may be any number of weeks for payback" {
  plan = punctual_plan(tour_on(one_day_off), Limits { ..reducing, payback_weeks: Int.max_value() })
  expect owing(plan) == [(960, Int.max_value())]
}

test "a rest of full weekly length is marked daily, where that clears a debt" {
  // As a weekly rest, these 2700 minutes would pay nothing, and the tour ends before one is due.
  var tour = tour_on(one_day_off + [11])
  tour.shows[8] = Show { ..tour.shows[8], crew_arrives: at(11, 1), load_out: at(11, 4) }
  plan = punctual_plan(tour)
  expect debts(plan).map(debt => rest_at(plan, debt.paid_by)) == [(9, 2700, :daily)]
}

test "a debt's deadline goes by the week in which its rest starts" {
  days: List<Int> = [2, 3, 4, 5, 7, 8, 9, 10]
  from_sunday = plan_for_one(tour_on(days))
  expect rest_at(from_sunday, debts(from_sunday)[0].rest) == (6, 1740, :reduced_weekly)
  expect owing(from_sunday) == [(960, 40320)]

  from_monday = plan_for_one(tour_on(days.map(day => day + 1)))
  expect owing(from_monday) == [(960, 50400)]
}
