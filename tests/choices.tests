// Drives of several shifts, which more stopping places or sailings mustn't make later. The cases
// are the owner's.
import ./helpers/plans { judged_plan, punctual_plan, roles }
import ../samples { at, european, ferry, reducing, road, sailing, tour_on }
import ../tour { Ferry, Leg, Show, Tour }

fn roads(minutes: List<Int>) -> List<Leg> { minutes.map(each => road(each, 1)) }

fn long_haul() -> Tour {
  var tour = tour_on([0, 3])
  tour.shows[0] = Show { ..tour.shows[0], crew_arrives: 0, unloading: 0, load_out: at(0, 10, 30) }
  tour.shows[1].route =
    roads([270, 170, 100, 220, 50, 30, 210, 270, 260, 210, 250, 230, 260, 270, 230])
  tour
}

test "more stopping places don't make two drivers late" {
  expect roles(punctual_plan(long_haul(), each(reducing, european))) == [:regular, :second_driver]
}

test "later sailings don't hide the one that's in time" {
  var tour = long_haul()
  tour.shows[1].route.push(ferry([3, 4, 5].map(day => sailing(at(day, 9), 600, true)), 1))
  tour.shows[1].crew_arrives = at(3, 21)
  tour.shows[1].load_out = at(4, 11)
  expect roles(punctual_plan(tour, each(reducing, european))) == [:regular, :second_driver]
}

// A ferry that leaves at these hours on days 0 to 7, and takes 30 minutes to land.
fn daily(hours: List<Int>, boarding: Int, minutes: Int) -> Leg {
  sailings = List
    .filled_by(8, day => day)
    .flat_map(day => hours.map(hour => sailing(at(day, hour), minutes)))
  Leg { to: 1, way: :ferry(Ferry { boarding, landing: 30, sailings }) }
}

test "earlier sailings don't make a late truck later" {
  limits = each(reducing, european)
  var tour = tour_on([0, 1])
  for edit show in tour.shows { (show.unloading, show.loading) = (0, 0) }
  hourly = daily(List.filled_by(18, index => 6 + index), 30, 20)
  tour.shows[1].route =
    roads([90, 180]) + [hourly, road(150, 1), daily([2, 8, 14, 20], 60, 200)] + roads([240, 150])

  expect judged_plan(tour, limits).visits[1].late_by <= 920
}
