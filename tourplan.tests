import ./samples { at, european, ferry, lay_by, road, sailing, show_on, tour_of, truck_stop }
import ./tests/helpers/plans { basic_plan, doubled, lateness, roles, runs_with_two, summary }
import ./tour { Ferry }

test "an overnight drive has a break, and the driver sleeps during the shows" {
  planned = basic_plan([show_on(0), show_on(1, [road(200), road(200)])])
  expect planned.drivers.map(summary) == ["w60 r780 w60 d200 b45 d200 b95 w60 r780 w60"]
  expect lateness(planned) == [0, 0] and planned.visits[1].arrives == at(1, 7, 25)
}

test "an empty tour has a driver with nothing to do" {
  planned = basic_plan([])
  expect planned.steps.is_empty() and planned.drivers.map(summary) == [""]
}

test "a weekly rest is taken early if that's the only chance" {
  // It isn't due until day 6, but the shows are nightly from day 3 to day 8. Driving straight to
  // the second hall would leave no chance, since there's no resting there or on the way.
  var shows: List<Show> = [
    show_on(0),
    Show { ..show_on(3, [road(60, lay_by)]), load_out: at(3, 10) },
  ]
  for day in 4..=8 { shows.push(show_on(day, [road(60)])) }

  planned = basic_plan(shows)
  expect planned.drivers.size == 1 and lateness(planned).sum() == 0
  expect summary(planned.drivers[0]).starts_with("w60 r780 w60 r3360 d60 w60")
}

test "a night in a cabin is a rest" {
  route = [road(240), ferry([sailing(at(1, 6), 720, true)]), road(120)]
  planned = basic_plan([show_on(0), show_on(2, route)])
  expect summary(planned.drivers[0]).contains("w30 r720 w15") and lateness(planned) == [0, 0]
}

test "a late truck is reported, and so is the load-out that it holds up" {
  planned = basic_plan([show_on(0), show_on(1, [ferry([sailing(at(1, 22), 60)])])])
  expect planned.visits[1].late_by == 14 * 60 + 15
  expect planned.visits[1].loading_starts == at(2, 0, 15)
}

test "a timeline begins with the first work" {
  shows = [0, 1, 2].map(day => Show { ..show_on(day), unloading: 0, loading: 0 })
  planned = basic_plan(shows + [show_on(3, [road(60)])])
  expect summary(planned.drivers[0]) == "d60 w60 r780 w60"
}

test "a tour with no legal way says where it's stuck" {
  expect basic_plan([show_on(0), show_on(1, [road(60), road(271)])]) fails Problem {
    reason: :beyond_limits,
    show: some(1),
    leg: some(1),
  }

  expect basic_plan([
    show_on(0),
    show_on(1, [road(60), ferry([sailing(at(1, 0, 30), 60)])]),
  ]) fails Problem { reason: :no_sailing, show: some(1), leg: some(1) }
  expect basic_plan([Show { ..show_on(0), loading: 2000 }]) fails Problem {
    reason: :beyond_limits,
    show: some(0),
    leg: none,
  }

  expect basic_plan([show_on(1), show_on(0)]) fails Problem { reason: :out_of_order, .. }
}

test "a second driver is added at the minute that one would be late" {
  // There are 540 minutes from leaving to the stage crew, and one driver needs 45 for a break.
  alone = basic_plan([show_on(0), show_on(1, [road(270), road(225)])])
  expect roles(alone) == [:regular] and lateness(alone) == [0, 0]

  pair = basic_plan([show_on(0), show_on(1, [road(270), road(226)]), show_on(2, [road(60)])])
  expect roles(pair) == [:regular, :second_driver] and lateness(pair) == [0, 0, 0]
  expect doubled(pair) == [false, true, false]

  spans = pair.drivers[1].spans
  expect spans[0].start == at(0, 23) and spans[spans.size - 1].end == at(1, 10)
}

test "a second driver stays on for the next night" {
  long: List<Leg> = [road(265), road(265)]
  planned = basic_plan([show_on(0), show_on(1, long), show_on(2, long)])
  expect roles(planned) == [:regular, :second_driver] and doubled(planned) == [false, true, true]
}

test "a second driver needn't stay on for the rest after a long shift" {
  second = Show { ..show_on(1, List.filled(3, road(270))), crew_arrives: at(1, 13, 30), loading: 0 }
  expect doubled(basic_plan([show_on(0), second, show_on(2, [road(60)])])) == [false, true, false]
}

test "relief makes a late truck less late, but isn't added if it can't" {
  early = Show { ..show_on(1, [road(270), road(270)]), crew_arrives: at(1, 8, 30) }
  far = basic_plan([show_on(0), early])
  expect lateness(far) == [0, 30] and roles(far) == [:regular, :second_driver]

  boat = basic_plan([show_on(0), show_on(1, [ferry([sailing(at(1, 9), 60)])])])
  expect lateness(boat) == [0, 75] and roles(boat) == [:regular]
}

test "a truck that's there, with drivers who have to rest before unloading, is late" {
  // Even two drivers have only a minute of their shift left.
  route = [ferry([sailing(at(1, 0, 30), 19 * 60 + 14)])]
  planned = basic_plan([show_on(0), Show { ..show_on(1, route), crew_arrives: at(1, 20, 30) }])
  expect planned.visits[1].arrives == at(1, 19, 59)
  expect lateness(planned) == [0, 9 * 60 - 31]
}

test "a relief driver takes over when a weekly rest falls due among nightly shows" {
  shows = List.filled_by(9, day => show_on(day, if day == 0 { [] } else { [road(200)] }))
  planned = basic_plan(shows)
  expect roles(planned) == [:regular, :takes_over] and lateness(planned).sum() == 0
  expect planned.drivers[0].spans.last()?.end == at(5, 10)
  expect planned.drivers[1].spans[0].start == at(5, 23)
}

test "a second driver who makes room for a weekly rest saves a takeover" {
  // One driver would arrive in time, but too late for 45 hours of rest before the nightly shows.
  var shows: List<Show> = [show_on(0), show_on(3, List.filled(3, road(240)))]
  for day in 4..=8 { shows.push(show_on(day, [road(60)])) }
  planned = basic_plan(shows)
  expect roles(planned) == [:regular, :second_driver] and runs_with_two(planned) == 1
}

test "shows may be at the same time, or at the last minute that a time can be" {
  tied = basic_plan([show_on(0), show_on(0, [road(60)])])
  expect lateness(tied) == [0, 16 * 60]

  last = 1_000_000_000
  far = Show { ..show_on(0, [road(60)]), crew_arrives: last - 60, load_out: last }
  planned = basic_plan([show_on(0), far])
  expect lateness(planned) == [0, 0] and roles(planned) == [:regular]
  expect planned.steps.last()?.end == last + 60
}

test "a ferry with no sailings can't be caught" {
  problem = Problem { reason: :no_sailing, show: 1, leg: 0 }
  expect basic_plan([show_on(0), show_on(1, [ferry([])])]) fails Problem { reason: :no_sailing, .. }
  expect describe(problem) == "show 1, leg 0: no sailing can be caught within the limits"
}

test "one driver leaves the depot later, rather than need a second to fit in a weekly rest" {
  // Unloading ends 146 hours after the truck could leave, and the drive takes 113 and a half.
  depot = Show { ..show_on(0), crew_arrives: 0, unloading: 0, load_out: at(0, 8), loading: 0 }
  planned = basic_plan([depot, Show { ..show_on(6, List.filled(12, road(270))), loading: 0 }])
  expect roles(planned) == [:regular] and lateness(planned) == [0, 0]
}

test "a driver who is fresh from a cabin is still taken over, if the hall has no rest" {
  // The driver's counts are all 0, like a new one's, but the day at the hall would be a shift.
  two_nights = Ferry { boarding: 30, landing: 0, sailings: [sailing(at(1, 0, 30), 48 * 60, true)] }
  boat = Leg { to: lay_by, way: :ferry(two_nights) }
  quay = Show { ..show_on(3, [boat]), unloading: 0, loading: 0 }
  planned = basic_plan([show_on(0), quay, show_on(4, [road(60)])])
  expect roles(planned) == [:regular, :takes_over] and lateness(planned) == [0, 0, 0]
}

test "two second drivers are hired, rather than keep one through a short drive" {
  long: List<Leg> = [road(265), road(265)]
  planned = basic_plan([show_on(0), show_on(1, long), show_on(2, [road(60)]), show_on(3, long)])
  expect roles(planned) == [:regular, :second_driver, :second_driver]
  expect doubled(planned) == [false, true, false, true]
}

test "a show isn't made late on purpose, even if that's the only legal way" {
  // Neither hall has rest, and no crew can wait for the two days between them.
  var shows: List<Show> = [
    show_on(0),
    show_on(1, [road(60, lay_by)]),
    show_on(4, [road(60, lay_by)]),
  ]
  expect basic_plan(shows) fails Problem { reason: :beyond_limits, show: 2, leg: none }

  shows[1] = show_on(3, [road(60, lay_by)])
  expect lateness(basic_plan(shows)) == [0, 0, 0]
}

test "the truck waits at the last place with rest, however many earlier ferries there are" {
  hourly = ferry(List.filled_by(122 * 24, hour => sailing(hour * 60, 90)), lay_by)
  route = [road(60, lay_by), hourly, road(60, lay_by), hourly, road(60, lay_by)]
  planned = basic_plan([show_on(0), Show { ..show_on(each(10, 120), route), loading: 0 }])
  expect (lateness(planned), roles(planned)) == ([0, 0], [:regular])
}

test "a rest is stretched to meet a ferry, but leaves time for a break at the port" {
  route = [road(270), road(240, lay_by), ferry([sailing(at(2, 10), 30)], lay_by), road(240)]
  planned =
    basic_plan([show_on(0), Show { ..show_on(2, route), crew_arrives: at(2, 15), loading: 0 }])
  expect planned.drivers.map(summary)
    == ["w60 r780 w60 d270 r1455 d240 b45 w30 b30 w15 d240 b15 w60"]
}

test "a night boat in the timetable doesn't hide the way that rests ashore" {
  // Either way the driver is rested at 12:30, but only a rest ashore can go on for longer.
  sailings = [sailing(at(1, 0, 30), 60), sailing(at(1, 0, 30), 720, true)]
  boat = Leg { to: truck_stop, way: :ferry(Ferry { boarding: 30, landing: 0, sailings }) }
  route = [boat, road(240, lay_by), ferry([sailing(at(1, 23, 30), 60)])]
  planned = basic_plan([show_on(0), Show { ..show_on(2, route), crew_arrives: at(2, 0, 45) }])
  expect (lateness(planned), roles(planned)) == ([0, 0], [:regular])
}

test "a truck that's very late is still as early as it can be" {
  route = [
    road(132, lay_by),
    road(191),
    road(89, lay_by),
    road(202),
    road(14, lay_by),
    road(126),
    road(161, lay_by),
  ]
  first = Show { ..show_on(4), crew_arrives: 6295, unloading: 111, load_out: 7002, loading: 0 }
  planned = basic_plan([first, Show { ..show_on(6, route), crew_arrives: 7002, unloading: 80 }])
  expect lateness(planned) == [0, 946]
}

// A ferry that leaves every `gap` minutes for four weeks. A long crossing has a cabin.
fn service(first: Int, gap: Int, boarding: Int, minutes: Int, landing: Int) -> Leg {
  sailings =
    List.filled_by(at(28, 0) / gap, index => sailing(first + index * gap, minutes, minutes > 360))
  Leg { to: truck_stop, way: :ferry(Ferry { boarding, landing, sailings }) }
}

test "one driver makes a route of four ferries, with two weeks to spare" {
  route = [
    road(64, lay_by),
    service(16611, 30, 10, 70, 45),
    service(16735, 240, 9, 507, 26),
    road(121),
    road(112, lay_by),
    road(79),
    service(18365, at(7, 0), 0, 212, 0),
    road(137, lay_by),
    service(19398, 60, 24, 170, 0),
    road(110),
  ]
  first = Show { ..show_on(31), crew_arrives: 45376, unloading: 102, load_out: 46117, loading: 0 }
  planned = basic_plan([first, show_on(48, route)])
  expect (lateness(planned), roles(planned)) == ([0, 0], [:regular])
}
