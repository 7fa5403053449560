// Where the drivers wait and rest on routes with ferries.
import ./helpers/judge
import ./helpers/plans { basic_plan, lateness, plan_for_one, punctual_plan, roles, summary }
import ../samples {
  at, european, ferry, lay_by, reducing, road, sailing, show_on, tour_of, truck_stop,
}
import ../timeline { Limits }
import ../tour { Ferry, Leg, Show, Tour }

test "a night in a cabin is a rest" {
  route = [road(240), ferry([sailing(at(1, 6), 720, true)]), road(120)]
  planned = basic_plan([show_on(0), show_on(2, route)])
  expect summary(planned.drivers[0]).contains("w30 r720 w15") and lateness(planned) == [0, 0]
}

test "the truck waits at the last place with rest, however many earlier ferries there are" {
  hourly = ferry(List.filled_by(122 * 24, hour => sailing(hour * 60, 90)), lay_by)
  route = [road(60, lay_by), hourly, road(60, lay_by), hourly, road(60, lay_by)]
  planned = basic_plan([show_on(0), Show { ..show_on(each(10, 120), route), loading: 0 }])
  expect (lateness(planned), roles(planned)) == ([0, 0], [:regular])
}

test "a rest is stretched to meet a ferry, but leaves time for a break at the port" {
  route = [road(270), road(240, lay_by), ferry([sailing(at(2, 10), 30)], lay_by), road(240)]
  planned =
    basic_plan([show_on(0), Show { ..show_on(2, route), crew_arrives: at(2, 15), loading: 0 }])
  expect planned.drivers.map(summary)
    == ["w60 r780 w60 d270 r1455 d240 b45 w30 b30 w15 d240 b15 w60"]
}

test "a night boat in the timetable doesn't hide the way that rests ashore" {
  // Either way the driver is rested at 12:30, but only a rest ashore can go on for longer.
  sailings = [sailing(at(1, 0, 30), 60), sailing(at(1, 0, 30), 720, true)]
  boat = Leg { to: truck_stop, way: :ferry(Ferry { boarding: 30, landing: 0, sailings }) }
  route = [boat, road(240, lay_by), ferry([sailing(at(1, 23, 30), 60)])]
  planned = basic_plan([show_on(0), Show { ..show_on(2, route), crew_arrives: at(2, 0, 45) }])
  expect (lateness(planned), roles(planned)) == ([0, 0], [:regular])
}

// A ferry that leaves every `gap` minutes for four weeks. A long crossing has a cabin.
fn service(first: Int, gap: Int, boarding: Int, minutes: Int, landing: Int) -> Leg {
  sailings =
    List.filled_by(at(28, 0) / gap, index => sailing(first + index * gap, minutes, minutes > 360))
  Leg { to: truck_stop, way: :ferry(Ferry { boarding, landing, sailings }) }
}

test "one driver makes a route of four ferries, with two weeks to spare" {
  route = [
    road(64, lay_by),
    service(16611, 30, 10, 70, 45),
    service(16735, 240, 9, 507, 26),
    road(121),
    road(112, lay_by),
    road(79),
    service(18365, at(7, 0), 0, 212, 0),
    road(137, lay_by),
    service(19398, 60, 24, 170, 0),
    road(110),
  ]
  first = Show { ..show_on(31), crew_arrives: 45376, unloading: 102, load_out: 46117, loading: 0 }
  planned = basic_plan([first, show_on(48, route)])
  expect (lateness(planned), roles(planned)) == ([0, 0], [:regular])
}

// The truck waits at the first hall for two hours, and then sails straight to the second.
fn with_cabin_for(minutes: Int) -> Tour {
  night_boat = Ferry { boarding: 0, landing: 0, sailings: [sailing(at(1, 2), minutes, true)] }
  island = show_on(1, [Leg { to: truck_stop, way: :ferry(night_boat) }])
  tour_of([show_on(0), Show { ..island, crew_arrives: at(1, 13), load_out: at(2, 2) }])
}

fn reductions_for_one(tour: Tour, limits: Limits) -> Int {
  judge.burden_of(tour, limits, plan_for_one(tour, limits)).reductions
}

test "a wait and a crossing don't add up to one rest" {
  expect reductions_for_one(with_cabin_for(660), each(reducing, european)) == 0
  expect reductions_for_one(with_cabin_for(659), reducing) == 1
  expect roles(punctual_plan(with_cabin_for(659), european)) == [:regular, :second_driver]
}
