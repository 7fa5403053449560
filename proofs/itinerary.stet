// Ties the reader's position among all of the steps to its position in their work.
part of itinerary

// How many of the first `count` steps aren't waits.
spec fn work_before(steps: [Step], count: Int) -> Int {
  opaque
  if 0 <= count <= steps.size { journey.work_in(steps[..count]).size } else { 0 }
}

proof fn work_between(steps: [Step], first: Int, end: Int) {
  require 0 <= first <= end <= steps.size

  spec from = work_before(steps, first)
  spec to = work_before(steps, end)

  claim 0 <= from <= to <= journey.work_in(steps).size
    and journey.work_in(steps)[from..to] == journey.work_in(steps[first..end])
}

proof fn one_more_show(shows: [Show], index: Int, work: [Step]) {
  require 0 <= index < shows.size, journey.makes_shows(shows[..index], work)
  require journey.makes_show(shows[index], work, journey.shows_size(shows[..index]))
  claim journey.makes_shows(shows[..index + 1], work)
}
