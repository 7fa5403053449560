import ./sample_runs { run_along }
import ../samples { at, european, ferry, lay_by, road, sailing }
import ../tour { Ferry, Leg }

fn obstacle_on(route: List<Leg>) -> Size? {
  tasks = run_along(route)
  found = try find(tasks, tasks[0].earliest, european)
  expect found.was_reached
  tasks[found.task].leg
}

test "probes blame the first leg that no crew can get past" {
  expect obstacle_on([road(270), road(270)]) is none
  expect obstacle_on([road(60), road(271), road(60), ferry([])]) == 1
  expect obstacle_on(List.filled(6, road(200, lay_by)) + [road(271)]) == 4
}

test "probes don't blame a crossing that's only a rest after a shift" {
  night = Ferry { boarding: 0, landing: 0, sailings: [sailing(at(1, 9), 540, true)] }
  route = [Leg { to: lay_by, way: :ferry(night) }] + List.filled(5, road(270, lay_by))
  expect obstacle_on([road(60)] + route) == 6
}
