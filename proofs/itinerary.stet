// Ties the reader's position among all of the steps to its position in their work.
part of itinerary

// How many of the first `count` steps aren't waits.
spec fn work_before(steps: [Step], count: Int) -> Int {
  opaque
  if 0 <= count <= steps.size { journey.work_in(steps[..count]).size } else { 0 }
}

proof fn one_more_step(steps: [Step], at: Int) {
  require 0 <= at < steps.size

  spec done = work_before(steps, at)

  claim work_before(steps, at + 1) == done + if steps[at].job is :waiting { 0 } else { 1 }
  claim if steps[at].job is not :waiting {
    0 <= done < journey.work_in(steps).size and journey.work_in(steps)[done] == steps[at]
  }

  prove steps[..at + 1] == steps[..at] + [steps[at]]
  prove steps == steps[..at + 1] + steps[at + 1..]
  prove journey.work_in(steps)
    == journey.work_in(steps[..at + 1]) + journey.work_in(steps[at + 1..])
}

proof fn work_between(steps: [Step], first: Int, end: Int) {
  require 0 <= first <= end <= steps.size

  spec from = work_before(steps, first)
  spec to = work_before(steps, end)

  claim 0 <= from <= to <= journey.work_in(steps).size
    and journey.work_in(steps)[from..to] == journey.work_in(steps[first..end])

  prove steps[..end] == steps[..first] + steps[first..end]
  prove steps == steps[..end] + steps[end..]
  prove journey.work_in(steps[..end])
    == journey.work_in(steps[..first]) + journey.work_in(steps[first..end])
  prove journey.work_in(steps) == journey.work_in(steps[..end]) + journey.work_in(steps[end..])
}

proof fn one_more_leg(route: [Leg], index: Int, work: [Step], at: Int) {
  require 0 <= index < route.size, journey.follows_route(route[..index], work, at)
  require journey.follows_leg(route[index], work, at + journey.route_size(route[..index]))
  claim journey.follows_route(route[..index + 1], work, at)

  prove every done in 0..=index { route[..index + 1][..done] == route[..index][..done] }
}

proof fn one_more_show(shows: [Show], index: Int, work: [Step]) {
  require 0 <= index < shows.size, journey.makes_shows(shows[..index], work)
  require journey.makes_show(shows[index], work, journey.shows_size(shows[..index]))
  claim journey.makes_shows(shows[..index + 1], work)

  prove every done in 0..=index { shows[..index + 1][..done] == shows[..index][..done] }
}
