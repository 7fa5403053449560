import ./sample_runs { fresh_crew, run_along }
import ../samples { at, european, ferry, lay_by, road, sailing }
import ../tour { Leg }

const loaded = at(1, 0)

// Returns the earliest way along a route for rested drivers, to a stage crew that's there on `day`.
fn earliest(route: List<Leg>, day: Int, drivers: Int = 1, limits: Limits = european) -> Trip? {
  found = soonest([fresh_crew(drivers)], run_along(route, day), limits) catch _ { return none }
  found[0].trip
}

// How long after leaving the truck can first unload, for a stage crew that's already waiting.
fn minutes_for(route: List<Leg>, drivers: Int = 1, limits: Limits = european) -> Int? {
  trip = try earliest(route, 0, drivers, limits)
  trip.last_start() - loaded
}

test "one driver takes only the breaks and rests that are due" {
  expect minutes_for([road(135), road(135)]) == 270
  expect minutes_for([road(135), road(136)]) == 271 + 45
  expect minutes_for([road(270), road(270)]) == 540 + 45
  expect minutes_for([road(270), road(270), road(1)]) == 541 + 45 + 660
}

test "a rest is taken early if it isn't allowed later" {
  route = [road(60), road(270, lay_by), road(270, lay_by)]
  expect (earliest(route, 0)?.moves else []).map(move => move.start - loaded)
    == [-60, 0, 60 + 660, 720 + 270 + 45, 1035 + 270]
}

test "two drivers take turns without stopping" {
  route = List.filled(4, road(270, lay_by))
  expect minutes_for(route, 2) == 1080
  expect minutes_for(route, 1) is none
  expect minutes_for(List.filled(4, road(270)) + [road(10)], 2) == 1090 + 540
}

test "a road that's too long for one stint can't be driven" {
  expect minutes_for([road(271)], each(1, 2)) is none
}

test "a long haul has a weekly rest" {
  // Each day is two stints with a break between. Six days are 54 hours of driving.
  limits = Limits { ..european, driving_per_week: 9999, driving_per_two_weeks: 9999 }
  expect minutes_for(List.filled(18, road(270)), 1, limits) == 9 * 585 + 7 * 660 + 2700
}

test "a driver who has used up the week waits for Monday" {
  limits = Limits { ..european, driving_per_week: 300 }
  expect minutes_for([road(150), road(150), road(200)], 1, limits) == at(7, 0) + 200 - loaded

  // The 100 minutes that are left are driven just before midnight.
  expect minutes_for([road(200), road(200)], 1, limits) == at(7, 0) + 100 - loaded
  expect minutes_for([road(200), road(200)], 1, Limits { ..limits, driving_per_two_weeks: 300 })
    == at(14, 0) + 100 - loaded
}

test "the ferry is the one that lands first, of those that can be boarded in time" {
  sailings = [sailing(loaded + 200, 60), sailing(loaded + 89, 60), sailing(loaded + 90, 300)]
  expect minutes_for([road(60), ferry(sailings)]) == 260 + 15
  expect minutes_for([road(60), ferry([sailing(loaded + 90, 60)])]) == 150 + 15
  expect minutes_for([road(60), ferry([sailing(loaded + 89, 60)])]) is none
}

test "a long crossing needs a cabin" {
  sailings = [sailing(loaded + 30, 900), sailing(at(20, 0), 900), sailing(at(30, 0), 900, true)]
  expect minutes_for([ferry(sailings)]) == at(30, 0) + 900 + 15 - loaded
}

test "a rest is stretched so that the truck doesn't wait where it can't rest" {
  // The hall has no rest, and its crew arrives on the third morning.
  trip = earliest([road(200), road(200, lay_by)], 3) else panic("there's a way")
  expect trip.moves.map(move => move.start)[1..] == [loaded, at(3, 9) - 200, at(3, 9)]

  // Nor has the port, and the only ferry is on the second evening.
  route = [road(200), road(200, lay_by), ferry([sailing(at(2, 20), 60)])]
  expect minutes_for(route) == at(2, 21, 15) - loaded
}

test "a late ferry is taken if there's nowhere to rest after it" {
  daily = List.filled_by(20, day => sailing(at(day, 6), 60))
  trip = earliest([ferry(daily, lay_by)], 6) else panic("there's a way")
  expect trip.moves[1].sailing == sailing(at(6, 6), 60) and trip.last_start() == at(6, 9)
}
