// Tours under odd limits, whose best plans the model finds and a search could easily miss. Their
// numbers are ticks of six hours, so a week is 28 of them.
import ./helpers/plans { judged_plan, lateness }
import ../samples { lay_by, road, sailing, tour_of, truck_stop }
import ../timeline { Limits }
import ../tour { Ferry, Leg, Show }

const tick = 6 * 60

// The numbers are in the order of the fields.
fn limits_of(ticks: [Int; 11]) -> Limits {
  Limits {
    driving_between_breaks: ticks[0] * tick,
    full_break: ticks[1] * tick,
    driving_per_shift: ticks[2] * tick,
    shift: ticks[3] * tick,
    daily_rest: ticks[4] * tick,
    crew_shift: ticks[5] * tick,
    crew_daily_rest: ticks[6] * tick,
    weekly_rest: ticks[7] * tick,
    between_weekly_rests: ticks[8] * tick,
    driving_per_week: ticks[9] * tick,
    driving_per_two_weeks: ticks[10] * tick,
  }
}

fn drive(ticks: Int, to: Size = truck_stop) -> Leg { road(ticks * tick, to) }

// Each sailing has its departure, its length and whether it has a cabin.
fn boat(boarding: Int, landing: Int, times: [(Int, Int, Bool)]) -> Leg {
  sailings =
    times.map(((departs, ticks, has_cabin)) => sailing(departs * tick, ticks * tick, has_cabin))
  ferry = Ferry { boarding: boarding * tick, landing: landing * tick, sailings }
  Leg { to: truck_stop, way: :ferry(ferry) }
}

// The unloading and the loading each have a start and a length.
fn show(take route: List<Leg>, unloading: (Int, Int), loading: (Int, Int)) -> Show {
  Show {
    hall: route.last()?.to else truck_stop,
    route,
    crew_arrives: unloading.0 * tick,
    unloading: unloading.1 * tick,
    load_out: loading.0 * tick,
    loading: loading.1 * tick,
  }
}

// Returns the minutes of lateness in all, and the number of drivers.
fn outcome(shows: List<Show>, limits: Limits) -> (Int, Int) {
  plan = judged_plan(tour_of(shows), limits)
  (lateness(plan).sum(), plan.drivers.size)
}

test "a long haul starts later, so that no weekly rest falls due on it" {
  limits = limits_of([2, 2, 3, 9, 4, 12, 3, 8, 14, 14, 8])
  route = [drive(2, lay_by), drive(2), drive(1), drive(2), drive(1)]
  expect outcome([show([], (5, 0), (11, 0)), show(route, (25, 2), (31, 0))], limits) == (0, 2)
}

test "the last of a week's driving is done just before Monday, over several roads" {
  limits = limits_of([4, 1, 4, 9, 3, 8, 3, 5, 14, 5, 15])
  route = [drive(2), drive(2), drive(2, lay_by), drive(2, lay_by), drive(2)]
  shows = [show([], (25, 1), (33, 1)), show(route, (47, 0), (51, 0))]
  expect outcome(shows, limits) == (10 * tick, 2)
}

test "a later ferry is taken, so that the weekly rest falls due later" {
  limits = limits_of([4, 1, 4, 9, 4, 11, 2, 8, 20, 7, 10])
  first = boat(1, 1, [(52, 3, false), (53, 3, true)])
  second = boat(0, 1, [(66, 2, true), (65, 2, false)])
  route = [drive(2), first, drive(2, lay_by), second, drive(1)]
  shows = [show([], (45, 0), (49, 0)), show(route, (62, 1), (68, 0))]
  expect outcome(shows, limits) == (7 * tick, 1)
}

test "a tour isn't refused because its only way was crowded off a shortlist" {
  // The last four roads have to be one shift, with the drivers taking turns in just one order.
  limits = limits_of([3, 2, 4, 7, 4, 8, 2, 6, 29, 9, 12])
  route = [drive(1), drive(2, lay_by), drive(1, lay_by), drive(2, lay_by), drive(2)]
  expect outcome([show([], (20, 0), (25, 1)), show(route, (43, 2), (49, 1))], limits) == (0, 2)
}

test "one driver's ways aren't crowded out by those with relief" {
  limits = limits_of([3, 1, 4, 9, 3, 9, 3, 7, 22, 14, 17])
  shows = [
    show([], (9, 1), (15, 1)),
    show([drive(1), drive(1, lay_by), drive(1, lay_by)], (23, 2), (29, 0)),
    show([drive(1)], (32, 0), (39, 0)),
    show([drive(2), drive(1), drive(2)], (48, 2), (54, 1)),
  ]
  expect outcome(shows, limits) == (0, 1)
}
