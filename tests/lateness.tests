// How late a truck is. More stopping places or sailings mustn't make it later.
import ./helpers/plans { basic_plan, judged_plan, lateness, punctual_plan, roles }
import ../samples { at, european, ferry, lay_by, reducing, road, sailing, show_on, tour_on }
import ../tour { Ferry, Leg, Show, Tour }

test "a late truck is reported, and so is the load-out that it holds up" {
  planned = basic_plan([show_on(0), show_on(1, [ferry([sailing(at(1, 22), 60)])])])
  expect planned.visits[1].late_by == 14 * 60 + 15
  expect planned.visits[1].loading_starts == at(2, 0, 15)
}

test "a truck that's there, with drivers who have to rest before unloading, is late" {
  // Even two drivers have only a minute of their shift left.
  route = [ferry([sailing(at(1, 0, 30), 19 * 60 + 14)])]
  planned = basic_plan([show_on(0), Show { ..show_on(1, route), crew_arrives: at(1, 20, 30) }])
  expect planned.visits[1].arrives == at(1, 19, 59)
  expect lateness(planned) == [0, 9 * 60 - 31]
}

test "shows may be at the same time, or at the last minute that a time can be" {
  tied = basic_plan([show_on(0), show_on(0, [road(60)])])
  expect lateness(tied) == [0, 16 * 60]

  last = 1_000_000_000
  far = Show { ..show_on(0, [road(60)]), crew_arrives: last - 60, load_out: last }
  planned = basic_plan([show_on(0), far])
  expect lateness(planned) == [0, 0] and roles(planned) == [:regular]
  expect planned.steps.last()?.end == last + 60
}

test "a truck that's very late is still as early as it can be" {
  route = [
    road(132, lay_by),
    road(191),
    road(89, lay_by),
    road(202),
    road(14, lay_by),
    road(126),
    road(161, lay_by),
  ]
  first = Show { ..show_on(4), crew_arrives: 6295, unloading: 111, load_out: 7002, loading: 0 }
  planned = basic_plan([first, Show { ..show_on(6, route), crew_arrives: 7002, unloading: 80 }])
  expect lateness(planned) == [0, 946]
}

fn roads(minutes: List<Int>) -> List<Leg> { minutes.map(each => road(each, 1)) }

fn long_haul() -> Tour {
  var tour = tour_on([0, 3])
  tour.shows[0] = Show { ..tour.shows[0], crew_arrives: 0, unloading: 0, load_out: at(0, 10, 30) }
  tour.shows[1].route =
    roads([270, 170, 100, 220, 50, 30, 210, 270, 260, 210, 250, 230, 260, 270, 230])
  tour
}

test "more stopping places don't make two drivers late" {
  expect roles(punctual_plan(long_haul(), each(reducing, european))) == [:regular, :second_driver]
}

test "later sailings don't hide the one that's in time" {
  var tour = long_haul()
  tour.shows[1].route.push(ferry([3, 4, 5].map(day => sailing(at(day, 9), 600, true)), 1))
  tour.shows[1].crew_arrives = at(3, 21)
  tour.shows[1].load_out = at(4, 11)
  expect roles(punctual_plan(tour, each(reducing, european))) == [:regular, :second_driver]
}

// A ferry that leaves at these hours on days 0 to 7, and takes 30 minutes to land.
fn daily(hours: List<Int>, boarding: Int, minutes: Int) -> Leg {
  sailings = List
    .filled_by(8, day => day)
    .flat_map(day => hours.map(hour => sailing(at(day, hour), minutes)))
  Leg { to: 1, way: :ferry(Ferry { boarding, landing: 30, sailings }) }
}

test "earlier sailings don't make a late truck later" {
  limits = each(reducing, european)
  var tour = tour_on([0, 1])
  for edit show in tour.shows { (show.unloading, show.loading) = (0, 0) }
  hourly = daily(List.filled_by(18, index => 6 + index), 30, 20)
  tour.shows[1].route =
    roads([90, 180]) + [hourly, road(150, 1), daily([2, 8, 14, 20], 60, 200)] + roads([240, 150])

  expect judged_plan(tour, limits).visits[1].late_by <= 920
}
