// Why the running counts enforce the limits as law.stet states them. Each `cover` function says
// what a count knows about every stretch that ends now, and a lemma carries that over one more
// span.
part of hours

spec fn break_counts_cover(hours: Hours, stretch: [Span], limits: Limits) -> Bool {
  (law.pause_at_end(stretch) == hours.pause or law.driving_in(stretch) == 0)
    and (law.has_full_break(stretch, limits) or law.driving_in(stretch) <= hours.driven_since_break)
}

spec fn shift_counts_cover(hours: Hours, stretch: [Span]) -> Bool {
  law.has_rest(stretch)
    or (law.driving_in(stretch) <= hours.driven_in_shift
      and law.length(stretch) <= hours.shift
      and (hours.was_alone or law.is_crewed(stretch)))
}

spec fn weekly_counts_cover(hours: Hours, stretch: [Span]) -> Bool {
  law.has_weekly_rest(stretch)
    or (law.length(stretch) <= hours.since_weekly_rest
      and law.marked(stretch, :reduced_daily) <= hours.reductions)
}

spec fn row_count_covers(hours: Hours, stretch: [Span]) -> Bool {
  law.marked(stretch, :weekly) > 0 or law.marked(stretch, :reduced_weekly) <= hours.reduced_in_row
}

spec fn covers(hours: Hours, stretch: [Span], limits: Limits) -> Bool {
  opaque
  break_counts_cover(hours, stretch, limits)
    and shift_counts_cover(hours, stretch)
    and weekly_counts_cover(hours, stretch)
    and row_count_covers(hours, stretch)
}

spec fn is_within(hours: Hours, limits: Limits) -> Bool {
  0 <= hours.pause
    and 0 <= hours.driven_since_break <= limits.driving_between_breaks
    and 0 <= hours.driven_in_shift <= limits.driving_per_shift
    and 0 <= hours.shift
    and (hours.shift <= limits.shift
      or (not hours.was_alone and hours.shift <= limits.crew_shift)
      or (hours.reductions < limits.daily_reductions and hours.shift <= limits.longer_shift))
    and 0 <= hours.reductions
    and 0 <= hours.reduced_in_row <= limits.reduced_weekly_in_row
    and 0 <= hours.since_weekly_rest <= limits.between_weekly_rests
}

spec fn is_next(hours: Hours, span: Span, next: Hours, limits: Limits) -> Bool {
  minutes = span.end - span.start
  driven = if span.activity is :driving { minutes } else { 0 }
  is_rest = span.activity is :rest
  is_weekly = span.mark is some(:weekly | :reduced_weekly)
  minutes > 0
    and next.pause == (if span.activity is :on_break | :rest { hours.pause + minutes } else { 0 })
    and next.driven_since_break
      == (if next.pause >= limits.full_break { 0 } else { hours.driven_since_break + driven })
    and next.driven_in_shift == (if is_rest { 0 } else { hours.driven_in_shift + driven })
    and next.shift == (if is_rest { 0 } else { hours.shift + minutes })
    and next.was_alone == (not is_rest and (hours.was_alone or not span.has_co_driver))
    and next.since_weekly_rest == (if is_weekly { 0 } else { hours.since_weekly_rest + minutes })
    and next.reductions
      == (if is_weekly { 0 } else { hours.reductions + law.marked([span], :reduced_daily) })
    and next.reduced_in_row
      == (if span.mark is some(:weekly) {
        0
      } else {
        hours.reduced_in_row + law.marked([span], :reduced_weekly)
      })
}

proof fn one_more_span(hours: Hours, stretch: [Span], next: Hours, limits: Limits) {
  require stretch.size > 0
  require is_next(hours, stretch[stretch.size - 1], next, limits)
  require covers(hours, stretch[..stretch.size - 1], limits)
  claim covers(next, stretch, limits)
}

spec fn covers_all(hours: Hours, spans: [Span], limits: Limits) -> Bool {
  every from in 0..=spans.size { covers(hours, spans[from..], limits) }
}

spec fn keeps_stretches(spans: [Span], limits: Limits) -> Bool {
  law.takes_breaks(spans, limits)
    and law.limits_shifts(spans, limits)
    and law.rests_weekly(spans, limits)
    and law.limits_rows(spans, limits)
}

proof fn stretches_step(hours: Hours, spans: [Span], next: Hours, limits: Limits) {
  require spans.size > 0

  spec done = spans[..spans.size - 1]

  require is_next(hours, spans[spans.size - 1], next, limits), is_within(next, limits)
  require covers_all(hours, done, limits), keeps_stretches(done, limits)

  claim covers_all(next, spans, limits)
  claim keeps_stretches(spans, limits)

  prove every from in 0..spans.size { covers(next, spans[from..], limits) } by {
    prove spans[from..][..spans.size - from - 1] == done[from..]
    one_more_span(hours, spans[from..], next, limits)
  }

  prove covers(next, spans[spans.size..], limits)
  prove every to in 0..spans.size {
    every from in 0..=to { spans[from..to] == done[from..to] }
  }
}

proof fn rests_step(hours: Hours, spans: [Span], limits: Limits) {
  require spans.size > 0

  spec done = spans[..spans.size - 1]
  spec span = spans[spans.size - 1]

  require covers_all(hours, done, limits), law.rests_long_enough(done, limits)
  require if hours.shift > 0 { done.size > 0 and done[done.size - 1].activity is not :rest }
  require if span.activity is :rest {
    span.end - span.start >= hours.shortest_rest(limits)
      or (hours.shift > 0 and span.end - span.start >= limits.reduced_daily_rest)
  }

  claim law.rests_long_enough(spans, limits)
}

proof fn counts_know_reductions(hours: Hours, spans: [Span], limits: Limits) {
  require covers_all(hours, spans, limits)
  claim if hours.can_reduce(limits) { law.has_reduction_left(spans, limits) }
  claim if law.ends_in_long_shift(spans, limits) { hours.is_long_shift(limits) }
  claim if hours.is_crew_shift() and law.ends_in_shift(spans) { law.ends_in_crew_shift(spans) }
}

proof fn reductions_step(hours: Hours, spans: [Span], next: Hours, limits: Limits) {
  require spans.size > 0

  spec done = spans[..spans.size - 1]
  spec span = spans[spans.size - 1]
  spec is_short = span.activity is :rest and span.end - span.start < hours.shortest_rest(limits)

  require covers_all(hours, done, limits), covers_all(next, spans, limits)
  require law.limits_reductions(done, limits), is_within(next, limits)
  require if hours.shift > 0 { law.ends_in_shift(done) }
  require if is_short { hours.can_reduce(limits) }
  require if is_short or hours.is_long_shift(limits) { span.mark is not some(:daily) }

  claim law.limits_reductions(spans, limits)

  counts_know_reductions(hours, done, limits)
}

spec fn counted(weeks: Weeks, week: Int) -> Int {
  if week == weeks.latest {
    weeks.in_latest
  } else if week == weeks.latest - 1 {
    weeks.in_previous
  } else {
    0
  }
}

spec fn weeks_cover(weeks: Weeks, spans: [Span]) -> Bool {
  every week: Int {
    if week >= weeks.latest - 1 { law.driving_in_week(spans, week) == counted(weeks, week) }
  }
}

proof fn weeks_step(weeks: Weeks, spans: [Span], next: Weeks, limits: Limits) {
  require spans.size > 0

  spec done = spans[..spans.size - 1]
  spec span = spans[spans.size - 1]

  require weeks_cover(weeks, done), law.limits_weeks(done, limits)
  require 0 <= weeks.latest * minutes_per_week <= span.start < span.end
  require if span.activity is :driving {
    span.end - span.start <= minutes_per_week and weeks.after_driving(span, limits) == some(next)
  } else {
    next == weeks
  }

  claim weeks_cover(next, spans)
  claim law.limits_weeks(spans, limits)
  claim 0 <= next.latest * minutes_per_week <= span.end

  prove every week: Int {
    law.driving_in_week(spans, week)
      == law.driving_in_week(done, week)
        + if span.activity is :driving { law.minutes_in_week(span, week) } else { 0 }
  }
}
