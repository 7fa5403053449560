// What a driver's timeline looks like. The other tests of whole plans are in tests/, by subject.
import ./samples { at, lay_by, road, show_on, tour_on }
import ./tests/helpers/plans { basic_plan, lateness, punctual_plan, roles, summary }

test "an overnight drive has a break, and the driver sleeps during the shows" {
  planned = basic_plan([show_on(0), show_on(1, [road(200), road(200)])])
  expect planned.drivers.map(summary) == ["w60 r780 w60 d200 b45 d200 b95 w60 r780 w60"]
  expect lateness(planned) == [0, 0] and planned.visits[1].arrives == at(1, 7, 25)
}

test "an empty tour has a driver with nothing to do" {
  planned = basic_plan([])
  expect planned.steps.is_empty() and planned.drivers.map(summary) == [""]
}

test "a weekly rest is taken early if that's the only chance" {
  // It isn't due until day 6, but the shows are nightly from day 3 to day 8. Driving straight to
  // the second hall would leave no chance, since there's no resting there or on the way.
  var shows: List<Show> = [
    show_on(0),
    Show { ..show_on(3, [road(60, lay_by)]), load_out: at(3, 10) },
  ]
  for day in 4..=8 { shows.push(show_on(day, [road(60)])) }

  planned = basic_plan(shows)
  expect planned.drivers.size == 1 and lateness(planned).sum() == 0
  expect summary(planned.drivers[0]).starts_with("w60 r780 w60 r3360 d60 w60")
}

test "a timeline begins with the first work" {
  shows = [0, 1, 2].map(day => Show { ..show_on(day), unloading: 0, loading: 0 })
  planned = basic_plan(shows + [show_on(3, [road(60)])])
  expect summary(planned.drivers[0]) == "d60 w60 r780 w60"
}

test "with no loading or unloading, a timeline may begin and end with a break" {
  var tour = tour_on([0, 1])
  for edit show in tour.shows { (show.unloading, show.loading) = (0, 0) }
  tour.shows[1].crew_arrives = at(1, 10)
  tour.shows[1].route = [road(270, 1), road(270, 1), road(100, 1)]

  planned = punctual_plan(tour)
  expect roles(planned) == [:regular, :second_driver]
  expect planned.drivers.map(summary) == ["b270 d270 b100", "d270 b270 d100"]
}
