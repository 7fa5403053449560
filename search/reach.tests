import ./sample_runs { fresh_crew, run_along }
import ./truck { Move }
import ../samples { at, european, ferry, lay_by, road, sailing }
import ../tour { Leg }

// Whether a crew is stranded once it has loaded, from 23:00 to midnight, at a hall with no rest.
fn strands(route: List<Leg>, drivers: Int = 1, day: Int = 1, is_movable: Bool = false) -> Bool {
  tasks = run_along(route, day, from: lay_by)
  loaded = fresh_crew(drivers).after(tasks[0], Move { start: at(0, 23) }, european)
    else panic("it's legal")
  is_stranded(loaded, tasks[1..], is_movable, european)
}

test "the driving has to last until a place with rest" {
  expect not strands([road(270, lay_by), road(270), road(1)])

  too_far = [road(270, lay_by), road(270, lay_by), road(1)]
  expect strands(too_far) and not strands(too_far, drivers: 2)
}

test "the shift has to last through a ferry, unless its cabin is a rest" {
  // One driver's shift ends at noon, and landing takes 15 minutes.
  expect not strands([ferry([sailing(at(1, 10, 30), 600), sailing(at(1, 11, 30), 15)])])
  expect strands([ferry([sailing(at(1, 11, 30), 16)])])
  expect not strands([ferry([sailing(at(2, 0), 60), sailing(at(1, 12), 660, true)])])
  expect strands([ferry([sailing(at(1, 12, 1), 660, true)])])

  short_night = [ferry([sailing(at(1, 11, 30), 540, true)])]
  expect strands(short_night) and not strands(short_night, drivers: 2)
}

test "a wait at a hall with no rest counts, unless the shift can be made later" {
  route = [road(60, lay_by)]
  expect not strands(route) and strands(route, day: 2)
  expect not strands(route, day: 2, is_movable: true)
}
