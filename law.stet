// What the hours limits mean, for claims. Each is stated about every stretch of a timeline, with no
// running counts, so that it shares nothing with the code that it judges.
import ./timeline { Limits, Span, minutes_per_week }

pub spec fn keeps_limits(spans: [Span], limits: Limits) -> Bool {
  takes_breaks(spans, limits)
    and limits_shifts(spans, limits)
    and rests_long_enough(spans, limits)
    and rests_weekly(spans, limits)
    and limits_weeks(spans, limits)
}

// Each span starts as the one before it ends.
pub spec fn is_seamless(spans: [Span]) -> Bool {
  (every span in spans { 0 <= span.start < span.end })
    and every index in 1..spans.size { spans[index].start == spans[index - 1].end }
}

pub spec fn takes_breaks(spans: [Span], limits: Limits) -> Bool {
  every to in 0..=spans.size {
    every from in 0..=to {
      has_full_break(spans[from..to], limits)
        or driving_in(spans[from..to]) <= limits.driving_between_breaks
    }
  }
}

pub spec fn limits_shifts(spans: [Span], limits: Limits) -> Bool {
  every to in 0..=spans.size {
    every from in 0..=to {
      has_rest(spans[from..to]) or fits_a_shift(spans[from..to], limits)
    }
  }
}

pub spec fn fits_a_shift(spans: [Span], limits: Limits) -> Bool {
  driving_in(spans) <= limits.driving_per_shift
    and (length(spans) <= limits.shift or (is_crewed(spans) and length(spans) <= limits.crew_shift))
}

pub spec fn rests_long_enough(spans: [Span], limits: Limits) -> Bool {
  every index, span in spans {
    if span.activity is :rest and span.end - span.start < limits.daily_rest {
      span.end - span.start >= limits.crew_daily_rest and ends_in_crew_shift(spans[..index])
    }
  }
}

// There's a shift since the last rest, and all of it was with a second driver.
pub spec fn ends_in_crew_shift(spans: [Span]) -> Bool {
  spans.size > 0
    and spans[spans.size - 1].activity is not :rest
    and every from in 0..=spans.size { has_rest(spans[from..]) or is_crewed(spans[from..]) }
}

pub spec fn rests_weekly(spans: [Span], limits: Limits) -> Bool {
  every to in 0..=spans.size {
    every from in 0..=to {
      has_weekly_rest(spans[from..to], limits)
        or length(spans[from..to]) <= limits.between_weekly_rests
    }
  }
}

pub spec fn limits_weeks(spans: [Span], limits: Limits) -> Bool {
  every week: Int {
    driving_in_week(spans, week) <= limits.driving_per_week
      and driving_in_week(spans, week - 1) + driving_in_week(spans, week)
        <= limits.driving_per_two_weeks
  }
}

pub spec fn length(spans: [Span]) -> Int { spans.sum(span => span.end - span.start) }

pub spec fn driving_in(spans: [Span]) -> Int {
  spans.sum(span => if span.activity is :driving { span.end - span.start } else { 0 })
}

pub spec fn driving_in_week(spans: [Span], week: Int) -> Int {
  spans.sum(span => if span.activity is :driving { minutes_in_week(span, week) } else { 0 })
}

pub spec fn minutes_in_week(span: Span, week: Int) -> Int {
  max(0, min(span.end, (week + 1) * minutes_per_week) - max(span.start, week * minutes_per_week))
}

pub spec fn is_crewed(spans: [Span]) -> Bool {
  every span in spans { span.has_co_driver }
}

pub spec fn has_rest(spans: [Span]) -> Bool {
  any span in spans { span.activity is :rest }
}

pub spec fn has_weekly_rest(spans: [Span], limits: Limits) -> Bool {
  any span in spans {
    span.activity is :rest and span.end - span.start >= limits.weekly_rest
  }
}

// A full break may be several spans in a row, with no driving or work among them.
pub spec fn has_full_break(spans: [Span], limits: Limits) -> Bool {
  if spans.is_empty() { return false }
  pause_at_end(spans) >= limits.full_break or has_full_break(spans[..spans.size - 1], limits)
}

pub spec fn pause_at_end(spans: [Span]) -> Int {
  last = spans.last() else return 0
  if last.activity is :driving | :other_work { return 0 }
  pause_at_end(spans[..spans.size - 1]) + last.end - last.start
}
