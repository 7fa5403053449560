import ./sample_runs { fresh_crew, run_along }
import ../samples { at, european, ferry, lay_by, reducing, road, sailing }
import ../tour { Leg }

const crew_arrives = at(5, 9)

// How long before the stage crew arrives the truck has to set out.
fn lead_time(route: List<Leg>, drivers: Int = 1, limits: Limits = european) -> Int? {
  ahead = Outlook(fresh_crew(drivers), run_along(route, day: 5), crew_arrives, limits)
  crew_arrives - try ahead.latest_start(1)
}

test "time is left for each rest that the driving needs, but not for breaks" {
  three = List.filled(3, road(270))
  expect lead_time([road(270), road(270)]) == 540
  expect lead_time(three) == 810 + 660 and lead_time(three, limits: reducing) == 810 + 540
  expect lead_time(three, drivers: 2) == 810
  expect lead_time(three + three, drivers: 2) == 1620 + 540
}

test "no time is enough for a road or a shift that's too long" {
  expect lead_time([road(271)], drivers: 2) is none
  expect lead_time([road(270, lay_by), road(270, lay_by), road(1)]) is none
}

test "the last sailing that lands in time is taken, and a long one needs a cabin" {
  sailings = [sailing(crew_arrives - 200, 185), sailing(crew_arrives - 100, 86)]
  expect lead_time([ferry(sailings)]) == 230
  expect lead_time([ferry([sailing(crew_arrives - 2000, 900, true)])]) == 2030
  expect lead_time([ferry([sailing(crew_arrives - 2000, 900)])]) is none
}
