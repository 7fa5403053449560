import ./samples { at, european, ferry, lay_by, reducing, road, sailing, show_on, tour_of }
import ./tour { Leg }
import ./truck { Driver }

const crew_arrives = at(5, 9)

// How long before the stage crew arrives the truck has to set out.
fn lead_time(route: List<Leg>, is_pair: Bool = false, limits: Limits = european) -> Int? {
  tasks = course.runs_of(tour_of([show_on(0), show_on(5, route)]))[1]
  second = if is_pair { some(Driver { id: 1 }) } else { none }
  start = Truck { free_at: 0, ready_at: 0, lead: Driver { id: 0 }, second }
  crew_arrives - try Outlook(start, tasks, crew_arrives, limits).latest_start(1)
}

test "time is left for each rest that the driving needs, but not for breaks" {
  three = List.filled(3, road(270))
  expect lead_time([road(270), road(270)]) == 540
  expect lead_time(three) == 810 + 660 and lead_time(three, limits: reducing) == 810 + 540
  expect lead_time(three, is_pair: true) == 810
  expect lead_time(three + three, is_pair: true) == 1620 + 540
}

test "no time is enough for a road or a shift that's too long" {
  expect lead_time([road(271)], is_pair: true) is none
  expect lead_time([road(270, lay_by), road(270, lay_by), road(1)]) is none
}

test "the last sailing that lands in time is taken, and a long one needs a cabin" {
  sailings = [sailing(crew_arrives - 200, 185), sailing(crew_arrives - 100, 86)]
  expect lead_time([ferry(sailings)]) == 230
  expect lead_time([ferry([sailing(crew_arrives - 2000, 900, true)])]) == 2030
  expect lead_time([ferry([sailing(crew_arrives - 2000, 900)])]) is none
}
