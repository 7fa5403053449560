// When a second driver is added, and when another driver takes the truck over.
import ./helpers/plans { basic_plan, doubled, lateness, roles, runs_with_two }
import ../samples { at, ferry, lay_by, road, sailing, show_on }
import ../tour { Ferry, Leg, Show }

test "a second driver is added at the minute that one would be late" {
  // There are 540 minutes from leaving to the stage crew, and one driver needs 45 for a break.
  alone = basic_plan([show_on(0), show_on(1, [road(270), road(225)])])
  expect roles(alone) == [:regular] and lateness(alone) == [0, 0]

  pair = basic_plan([show_on(0), show_on(1, [road(270), road(226)]), show_on(2, [road(60)])])
  expect roles(pair) == [:regular, :second_driver] and lateness(pair) == [0, 0, 0]
  expect doubled(pair) == [false, true, false]

  spans = pair.drivers[1].spans
  expect spans[0].start == at(0, 23) and spans[spans.size - 1].end == at(1, 10)
}

test "a second driver stays on for the next night" {
  long: List<Leg> = [road(265), road(265)]
  planned = basic_plan([show_on(0), show_on(1, long), show_on(2, long)])
  expect roles(planned) == [:regular, :second_driver] and doubled(planned) == [false, true, true]
}

test "a second driver needn't stay on for the rest after a long shift" {
  second = Show { ..show_on(1, List.filled(3, road(270))), crew_arrives: at(1, 13, 30), loading: 0 }
  expect doubled(basic_plan([show_on(0), second, show_on(2, [road(60)])])) == [false, true, false]
}

test "two second drivers are hired, rather than keep one through a short drive" {
  long: List<Leg> = [road(265), road(265)]
  planned = basic_plan([show_on(0), show_on(1, long), show_on(2, [road(60)]), show_on(3, long)])
  expect roles(planned) == [:regular, :second_driver, :second_driver]
  expect doubled(planned) == [false, true, false, true]
}

test "relief makes a late truck less late, but isn't added if it can't" {
  early = Show { ..show_on(1, [road(270), road(270)]), crew_arrives: at(1, 8, 30) }
  far = basic_plan([show_on(0), early])
  expect lateness(far) == [0, 30] and roles(far) == [:regular, :second_driver]

  boat = basic_plan([show_on(0), show_on(1, [ferry([sailing(at(1, 9), 60)])])])
  expect lateness(boat) == [0, 75] and roles(boat) == [:regular]
}

test "a relief driver takes over when a weekly rest falls due among nightly shows" {
  shows = List.filled_by(9, day => show_on(day, if day == 0 { [] } else { [road(200)] }))
  planned = basic_plan(shows)
  expect roles(planned) == [:regular, :takes_over] and lateness(planned).sum() == 0
  expect planned.drivers[0].spans.last()?.end == at(5, 10)
  expect planned.drivers[1].spans[0].start == at(5, 23)
}

test "a second driver who makes room for a weekly rest saves a takeover" {
  // One driver would arrive in time, but too late for 45 hours of rest before the nightly shows.
  var shows: List<Show> = [show_on(0), show_on(3, List.filled(3, road(240)))]
  for day in 4..=8 { shows.push(show_on(day, [road(60)])) }
  planned = basic_plan(shows)
  expect roles(planned) == [:regular, :second_driver] and runs_with_two(planned) == 1
}

test "one driver leaves the depot later, rather than need a second to fit in a weekly rest" {
  // Unloading ends 146 hours after the truck could leave, and the drive takes 113 and a half.
  depot = Show { ..show_on(0), crew_arrives: 0, unloading: 0, load_out: at(0, 8), loading: 0 }
  planned = basic_plan([depot, Show { ..show_on(6, List.filled(12, road(270))), loading: 0 }])
  expect roles(planned) == [:regular] and lateness(planned) == [0, 0]
}

test "a driver who is fresh from a cabin is still taken over, if the hall has no rest" {
  // The driver's counts are all 0, like a new one's, but the day at the hall would be a shift.
  two_nights = Ferry { boarding: 30, landing: 0, sailings: [sailing(at(1, 0, 30), 48 * 60, true)] }
  boat = Leg { to: lay_by, way: :ferry(two_nights) }
  quay = Show { ..show_on(3, [boat]), unloading: 0, loading: 0 }
  planned = basic_plan([show_on(0), quay, show_on(4, [road(60)])])
  expect roles(planned) == [:regular, :takes_over] and lateness(planned) == [0, 0, 0]
}
