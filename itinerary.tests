import ./samples { at, ferry, lay_by, road, sailing, show_on, tour_of }

// The ferry gets the truck to the second hall at 09:15, a quarter of an hour late.
fn island_tour() -> Tour {
  route = [road(120, lay_by), ferry([sailing(at(1, 4), 300)])]
  tour_of([show_on(0), Show { ..show_on(1, route), loading: 0 }])
}

fn island_steps() -> List<Step> {
  var steps = List<Step>()
  jobs: List<(Job, Int, Size)> = [
    (:unloading, at(0, 10), 0),
    (:waiting, at(0, 23), 0),
    (:loading, at(1, 0), 0),
    (:road, at(1, 2), 1),
    (:waiting, at(1, 3, 30), 1),
    (:boarding, at(1, 4), 1),
    (:crossing, at(1, 9), 0),
    (:landing, at(1, 9, 15), 0),
    (:unloading, at(1, 10, 15), 0),
  ]
  for (job, end, to) in jobs {
    start = steps.last()?.end else at(0, 9)
    from = steps.last()?.to else 0
    allows_rest = job is :waiting and to == 0
    steps.push(Step { start, end, job, from, to, allows_rest, driver: 0, co_driver: none })
  }

  steps
}

test "a late arrival is read from the steps" {
  visits = read_visits(island_tour(), island_steps())
  expect visits.map(visit => visit.late_by) == [0, 15]
  expect visits[1] == Visit {
    arrives: at(1, 9, 15),
    unloading_starts: at(1, 9, 15),
    late_by: 15,
    loading_starts: at(1, 23),
    has_second_driver: false,
  }
}

test "a step can't be left out, repeated or changed" {
  var steps = island_steps()
  index = each(0..9)
  match each(0..8) {
    0 => steps.remove(index)
    1 => steps.insert(index, steps[index])
    2 => steps[index].start += 1
    3 => steps[index].end -= 1
    4 => steps[index].from = 1 - steps[index].from
    5 => steps[index].to = 1 - steps[index].to
    6 => steps[index].allows_rest = not steps[index].allows_rest
    else => steps[index].co_driver = 0
  }

  expect read_visits(island_tour(), steps) fails Mismatch { .. }
}

test "a road can't be cut short, or driven by nobody" {
  var steps = island_steps()
  steps[3].driver = none
  expect read_visits(island_tour(), steps) fails Mismatch { step: 3 }

  steps = island_steps()
  steps[3].end -= 1
  steps[4].start -= 1
  expect read_visits(island_tour(), steps) fails Mismatch { .. }
}

test "a ferry has to be in the timetable" {
  var tour = island_tour()
  other = each(sailing(at(1, 4), 301), sailing(at(1, 5), 240), sailing(at(1, 4), 300, true))
  tour.shows[1].route[1] = ferry([other])
  expect read_visits(tour, island_steps()) fails Mismatch { .. }
}

test "loading starts at the load-out" {
  var tour = island_tour()
  tour.shows[0].load_out += each(-1, 1)
  expect read_visits(tour, island_steps()) fails Mismatch { .. }
}

test "boarding ends as the ferry departs" {
  var steps = island_steps()
  steps.swap(4, 5)
  (steps[4].start, steps[4].end) = (at(1, 2), at(1, 2, 30))
  (steps[5].start, steps[5].end) = (at(1, 2, 30), at(1, 4))
  expect read_visits(island_tour(), steps) fails Mismatch { .. }
}

test "landing starts as the ferry arrives" {
  var steps = island_steps()
  steps.insert(7, Step { ..steps[7], job: :waiting, end: at(1, 9, 1), allows_rest: true })
  for edit step in steps[8..] { (step.start, step.end) = (step.start + 1, step.end + 1) }
  expect read_visits(island_tour(), steps) fails Mismatch { .. }
}

test "the truck unloads at the show's own hall" {
  var tour = island_tour()
  tour.shows[1].hall = lay_by
  expect read_visits(tour, island_steps()) fails Mismatch { step: 8 }
}

test "a second driver is reported for the show that the truck is loaded for" {
  var steps = island_steps()
  for edit step in steps[2..] { step.co_driver = 1 }
  expect read_visits(island_tour(), steps).map(visit => visit.has_second_driver) == [false, true]

  // The second driver can't miss any of that run's work.
  steps[each(2, 3, 5, 6, 7, 8)].co_driver = none
  expect read_visits(island_tour(), steps) fails Mismatch { .. }
}

test "no driver is replaced partway through a run" {
  var steps = island_steps()
  if each(false, true) {
    for edit step in steps[2..] { step.co_driver = 1 }
  }

  for edit step in steps[each(3..9)..] { step.driver = 2 }
  expect read_visits(island_tour(), steps) fails Mismatch { .. }
}

test "the truck can't leave before the load-out, even if its drivers don't load" {
  var tour = island_tour(), steps = island_steps()
  steps[1].end = steps[2].end
  steps.remove(2)
  (tour.shows[0].load_out, tour.shows[0].loading) = (at(1, 0), 0)
  expect read_visits(tour, steps) succeeds

  tour.shows[0].load_out += 1
  expect read_visits(tour, steps) fails Mismatch { step: 2 }
}
