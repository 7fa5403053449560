// Calls that get no plan, and what they blame.
import ./helpers/plans { basic_plan, lateness, punctual_plan, roles }
import ../samples {
  at, bringing, european, ferry, lay_by, one_day_off, reducing, road, sailing, show_on, tour_of,
  tour_on,
}
import ../timeline { Limits }
import ../tour { Ferry, Leg, Problem, Show, Tour }
import ../tourplan

test "bad daily numbers are refused, unless their group is off" {
  limits = each(
    Limits { ..reducing, reduced_daily_rest: 0 },
    Limits { ..reducing, reduced_daily_rest: 660 },
    Limits { ..reducing, longer_shift: 779 },
  )
  expect tourplan.plan(tour_on(one_day_off), limits) fails Problem { show: none, leg: none, .. }
  expect roles(punctual_plan(tour_on(one_day_off), Limits { ..limits, daily_reductions: 0 }))
    == [:regular]
}

test "bad weekly numbers are refused, unless their group is off" {
  limits = each(
    Limits { ..reducing, reduced_weekly_rest: 659 },
    Limits { ..reducing, reduced_weekly_rest: 2700 },
    Limits { ..reducing, payback_weeks: 0 },
  )
  expect tourplan.plan(tour_on(one_day_off), limits) fails Problem { show: none, leg: none, .. }
  expect punctual_plan(tour_on(one_day_off), Limits { ..limits, reduced_weekly_in_row: 0 })
    == punctual_plan(tour_on(one_day_off), european)
}

fn refusal_of(tour: Tour, limits: Limits) -> Text {
  _ = tourplan.plan(tour, limits) catch problem {
    expect problem.show is none and problem.leg is none
    return tourplan.describe(problem)
  }

  "none"
}

test "deadlines that are out of order are refused" {
  expect refusal_of(bringing([(60, 20160), (60, 20159)], [0, 1, 2]), each(reducing, european))
    == "the debts: a deadline is earlier than the one before it"
}

test "debts that no rest could pay in time are refused" {
  limits = each(reducing, european)
  unloading = each(0, 60)
  due = at(0, 9) + unloading + 660 + 120
  var tour = bringing([(60, due - 1), (60, due)], [0, 1, 2])
  tour.shows[0].unloading = unloading
  expect punctual_plan(tour, limits).drivers[0].debts.size == 2

  late = each(due - 1, 0, -1, Int.min_value())
  for edit debt in tour.debts { debt.due = late }
  expect refusal_of(tour, limits)
    == "the debts: one can't be paid by its deadline, even by a rest after the first unloading"
}

test "a tour with no legal way says where it's stuck" {
  expect basic_plan([show_on(0), show_on(1, [road(60), road(271)])]) fails Problem {
    reason: :beyond_limits,
    show: some(1),
    leg: some(1),
  }

  expect basic_plan([
    show_on(0),
    show_on(1, [road(60), ferry([sailing(at(1, 0, 30), 60)])]),
  ]) fails Problem { reason: :no_sailing, show: some(1), leg: some(1) }
  expect basic_plan([Show { ..show_on(0), loading: 2000 }]) fails Problem {
    reason: :beyond_limits,
    show: some(0),
    leg: none,
  }

  expect basic_plan([show_on(1), show_on(0)]) fails Problem { reason: :out_of_order, .. }
}

test "a ferry with no sailings can't be caught" {
  problem = Problem { reason: :no_sailing, show: 1, leg: 0 }
  expect basic_plan([show_on(0), show_on(1, [ferry([])])]) fails Problem { reason: :no_sailing, .. }
  expect tourplan.describe(problem) == "show 1, leg 0: no sailing can be caught within the limits"
}

test "a show isn't made late on purpose, even if that's the only legal way" {
  // Neither hall has rest, and no crew can wait for the two days between them.
  var shows: List<Show> = [
    show_on(0),
    show_on(1, [road(60, lay_by)]),
    show_on(4, [road(60, lay_by)]),
  ]
  expect basic_plan(shows) fails Problem { reason: :beyond_limits, show: 2, leg: none }

  shows[1] = show_on(3, [road(60, lay_by)])
  expect lateness(basic_plan(shows)) == [0, 0, 0]
}

test "a call with five faults is refused for one at a time" {
  var tour = bringing([(60, 1), (60, 0)], [0, 1])
  tour.shows[1].route = [road(271, 1)]
  tour.shows[1].load_out = at(1, 9, 59)
  no_weeks = Limits { ..reducing, payback_weeks: 0 }
  expect tourplan.plan(tour, no_weeks) fails Problem { reason: :bad_payback_weeks, .. }
  expect tourplan.plan(tour, reducing) fails Problem { reason: :debts_out_of_order, .. }

  tour.debts.remove(0)
  expect tourplan.plan(tour, reducing) fails Problem { reason: :early_load_out, show: 1, .. }

  tour.shows[1].load_out = at(1, 23)
  expect tourplan.plan(tour, reducing) fails Problem { reason: :debt_due_too_soon, .. }

  tour.debts.clear()
  expect tourplan.plan(tour, reducing) fails Problem { reason: :beyond_limits, show: 1, leg: 0 }
}

// The ferry leaves each midnight for a year, and there's nowhere to rest on the way.
fn behind_long_timetable(last_road: Int) -> Tour {
  sailings = List.filled_by(365, day => sailing(at(day, 0), 600))
  boat = Leg { to: lay_by, way: :ferry(Ferry { boarding: 15, landing: 15, sailings }) }
  route = [road(270, lay_by), road(60, lay_by), boat, road(270, lay_by), road(last_road)]
  tour_of([show_on(0), show_on(3, route)])
}

test "a refusal behind a long timetable names the leg that can't be passed" {
  limits = each(reducing, european)
  blocked = behind_long_timetable(last_road: 271)
  expect tourplan.plan(blocked, limits) fails Problem { reason: :beyond_limits, show: 1, leg: 4 }

  passable = behind_long_timetable(last_road: 30)
  expect roles(punctual_plan(passable, limits)) == [:regular, :second_driver]
}
