// Why the checks on the steps and the timelines give what a driver relies on.
part of tourplan

proof fn count_of_minute(spans: [Span], minute: Int) {
  require law.is_seamless(spans), spans.size > 0
  claim spans[0].start < spans[spans.size - 1].end
  claim spans.count(span => span.start <= minute < span.end)
    == if spans[0].start <= minute < spans[spans.size - 1].end { 1 } else { 0 }

  if spans.size > 1 { count_of_minute(spans[..spans.size - 1], minute) }
}

proof fn minutes_are_in_one_span(spans: [Span]) {
  require law.is_seamless(spans)
  claim has_each_minute_once(spans)

  if spans.size > 0 {
    prove every minute in spans[0].start..spans[spans.size - 1].end {
      spans.count(span => span.start <= minute < span.end) == 1
    } by {
      count_of_minute(spans, minute)
    }
  }
}

proof fn loading_is_work(
  tour: Tour,
  steps: [Step],
  visits: [Visit],
  driver: Int,
  timeline: Timeline,
) {
  require itinerary.are_sound(tour, steps, steps.size), itinerary.are_true_to(tour, steps, visits)
  require roster.follows(steps, driver, timeline)
  claim works_while_loading(tour, visits, timeline.spans)

  prove every later in 0..steps.size {
    every earlier in 0..later { steps[earlier].end <= steps[later].start }
  }
}

// A crossing can only be at a ferry leg's position, where it's compared with that leg's timetable.
proof fn cabin_is_on_route(route: [Leg], work: [Step], first: Int, at: Int) {
  require journey.follows_route(route, work, first), first <= at < first + journey.route_size(route)
  require 0 <= at < work.size, work[at].job is :crossing, work[at].allows_rest
  claim any leg in route { journey.offers_cabin(leg, work[at]) }

  earlier = route[..route.size - 1]
  if at < first + journey.route_size(earlier) { cabin_is_on_route(earlier, work, first, at) }
}

proof fn cabin_is_in_shows(shows: [Show], work: [Step], at: Int) {
  require journey.makes_shows(shows, work), at < journey.shows_size(shows)
  require 0 <= at < work.size, work[at].job is :crossing, work[at].allows_rest
  claim any show in shows {
    any leg in show.route { journey.offers_cabin(leg, work[at]) }
  }

  earlier = shows[..shows.size - 1]
  if at < journey.shows_size(earlier) {
    cabin_is_in_shows(earlier, work, at)
  } else {
    cabin_is_on_route(shows[earlier.size].route, work, journey.shows_size(earlier), at)
  }
}

proof fn cabins_are_in_timetable(tour: Tour, steps: [Step]) {
  require journey.makes_tour(tour, steps)
  claim every step in steps {
    if step.job is :crossing and step.allows_rest { journey.has_cabin(tour, step) }
  }

  work = journey.work_in(steps)
  prove every at, step in work {
    if step.job is :crossing and step.allows_rest { journey.has_cabin(tour, step) }
  } by {
    cabin_is_in_shows(tour.shows, work, at)
  }
}
