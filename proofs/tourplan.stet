// Steps and spans that follow on from each other never overlap.
part of tourplan

proof fn count_of_minute(spans: [Span], minute: Int) {
  require law.is_seamless(spans), spans.size > 0
  claim spans[0].start < spans[spans.size - 1].end
  claim spans.count(span => span.start <= minute < span.end)
    == if spans[0].start <= minute < spans[spans.size - 1].end { 1 } else { 0 }

  if spans.size > 1 { count_of_minute(spans[..spans.size - 1], minute) }
}

proof fn minutes_are_in_one_span(spans: [Span]) {
  require law.is_seamless(spans)
  claim has_each_minute_once(spans)

  if spans.size > 0 {
    prove every minute in spans[0].start..spans[spans.size - 1].end {
      spans.count(span => span.start <= minute < span.end) == 1
    } by {
      count_of_minute(spans, minute)
    }
  }
}

proof fn loading_is_work(
  tour: Tour,
  steps: [Step],
  visits: [Visit],
  driver: Int,
  timeline: Timeline,
) {
  require itinerary.are_sound(tour, steps, steps.size), itinerary.are_true_to(tour, steps, visits)
  require roster.follows(steps, driver, timeline)
  claim works_while_loading(tour, visits, timeline.spans)

  prove every later in 0..steps.size {
    every earlier in 0..later { steps[earlier].end <= steps[later].start }
  }
}
