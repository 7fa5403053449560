// What the hours limits mean, for claims. Each is stated about every stretch of a timeline, with no
// running counts, so that it shares nothing with the code that it judges.
import ./payback { Debt, NextRest }
import ./timeline { Limits, Mark, Span, minutes_per_week }
import ./tour { Owed, Show, Tour }

pub spec fn keeps_limits(spans: [Span], limits: Limits) -> Bool {
  takes_breaks(spans, limits)
    and limits_shifts(spans, limits)
    and rests_long_enough(spans, limits)
    and limits_reductions(spans, limits)
    and marks_rests(spans, limits)
    and rests_weekly(spans, limits)
    and limits_rows(spans, limits)
    and limits_weeks(spans, limits)
}

// Each span starts as the one before it ends.
pub spec fn is_seamless(spans: [Span]) -> Bool {
  (every span in spans { 0 <= span.start < span.end })
    and every index in 1..spans.size { spans[index].start == spans[index - 1].end }
}

pub spec fn takes_breaks(spans: [Span], limits: Limits) -> Bool {
  every to in 0..=spans.size {
    every from in 0..=to {
      has_full_break(spans[from..to], limits)
        or driving_in(spans[from..to]) <= limits.driving_between_breaks
    }
  }
}

pub spec fn limits_shifts(spans: [Span], limits: Limits) -> Bool {
  every to in 0..=spans.size {
    every from in 0..=to {
      has_rest(spans[from..to]) or fits_a_shift(spans[from..to], limits)
    }
  }
}

pub spec fn fits_a_shift(spans: [Span], limits: Limits) -> Bool {
  driving_in(spans) <= limits.driving_per_shift
    and (fits_a_basic_shift(spans, limits) or length(spans) <= limits.longer_shift)
}

pub spec fn fits_a_basic_shift(spans: [Span], limits: Limits) -> Bool {
  length(spans) <= limits.shift or (is_crewed(spans) and length(spans) <= limits.crew_shift)
}

pub spec fn rests_long_enough(spans: [Span], limits: Limits) -> Bool {
  every index, span in spans {
    if is_short_rest(spans[..index], span, limits) {
      span.end - span.start >= limits.reduced_daily_rest and ends_in_shift(spans[..index])
    }
  }
}

// Whether a span is a rest that's shorter than the basic limits allow, after those `before` it.
pub spec fn is_short_rest(before: [Span], span: Span, limits: Limits) -> Bool {
  span.activity is :rest
    and span.end - span.start < limits.daily_rest
    and not (span.end - span.start >= limits.crew_daily_rest and ends_in_crew_shift(before))
}

pub spec fn ends_in_shift(spans: [Span]) -> Bool {
  spans.size > 0 and spans[spans.size - 1].activity is not :rest
}

// There's a shift since the last rest, and all of it was with a second driver.
pub spec fn ends_in_crew_shift(spans: [Span]) -> Bool {
  ends_in_shift(spans)
    and every from in 0..=spans.size { has_rest(spans[from..]) or is_crewed(spans[from..]) }
}

// A long shift or a short rest needs a reduction, whatever follows it. It's then counted, since the
// rest can't be marked as an ordinary daily one.
pub spec fn limits_reductions(spans: [Span], limits: Limits) -> Bool {
  every to in 1..=spans.size { ends_within_reductions(spans[..to], limits) }
}

pub spec fn ends_within_reductions(spans: [Span], limits: Limits) -> Bool {
  last = spans.last() else return true
  before = spans[..spans.size - 1]
  is_short = is_short_rest(before, last, limits)
  (if ends_in_long_shift(spans, limits) { has_reduction_left(spans, limits) })
    and (if is_short { has_reduction_left(before, limits) })
    and if is_short or ends_in_long_shift(before, limits) { last.mark is not some(:daily) }
}

pub spec fn ends_in_long_shift(spans: [Span], limits: Limits) -> Bool {
  any from in 0..=spans.size {
    not has_rest(spans[from..]) and not fits_a_basic_shift(spans[from..], limits)
  }
}

// This is never true if the daily group is off.
pub spec fn has_reduction_left(spans: [Span], limits: Limits) -> Bool {
  every from in 0..=spans.size {
    has_weekly_rest(spans[from..])
      or marked(spans[from..], :reduced_daily) < limits.daily_reductions
  }
}

// Just the rests have marks, and a weekly one of either kind is as long as its mark says.
pub spec fn marks_rests(spans: [Span], limits: Limits) -> Bool {
  every span in spans {
    minutes = span.end - span.start
    (span.activity is :rest) == (span.mark is not none)
      and (if span.mark is some(:weekly) { minutes >= limits.weekly_rest })
      and if span.mark is some(:reduced_weekly) {
        limits.reduced_weekly_rest <= minutes < limits.weekly_rest
      }
  }
}

pub spec fn limits_rows(spans: [Span], limits: Limits) -> Bool {
  every to in 0..=spans.size {
    every from in 0..=to {
      marked(spans[from..to], :weekly) > 0
        or marked(spans[from..to], :reduced_weekly) <= limits.reduced_weekly_in_row
    }
  }
}

pub spec fn rests_weekly(spans: [Span], limits: Limits) -> Bool {
  every to in 0..=spans.size {
    every from in 0..=to {
      has_weekly_rest(spans[from..to]) or length(spans[from..to]) <= limits.between_weekly_rests
    }
  }
}

pub spec fn limits_weeks(spans: [Span], limits: Limits) -> Bool {
  every week: Int {
    driving_in_week(spans, week) <= limits.driving_per_week
      and driving_in_week(spans, week - 1) + driving_in_week(spans, week)
        <= limits.driving_per_two_weeks
  }
}

pub spec fn length(spans: [Span]) -> Int { spans.sum(span => span.end - span.start) }

pub spec fn driving_in(spans: [Span]) -> Int {
  spans.sum(span => if span.activity is :driving { span.end - span.start } else { 0 })
}

pub spec fn driving_in_week(spans: [Span], week: Int) -> Int {
  spans.sum(span => if span.activity is :driving { minutes_in_week(span, week) } else { 0 })
}

pub spec fn minutes_in_week(span: Span, week: Int) -> Int {
  max(0, min(span.end, (week + 1) * minutes_per_week) - max(span.start, week * minutes_per_week))
}

pub spec fn is_crewed(spans: [Span]) -> Bool {
  every span in spans { span.has_co_driver }
}

pub spec fn has_rest(spans: [Span]) -> Bool {
  any span in spans { span.activity is :rest }
}

pub spec fn has_weekly_rest(spans: [Span]) -> Bool {
  any span in spans { span.mark is some(:weekly | :reduced_weekly) }
}

pub spec fn marked(spans: [Span], mark: Mark) -> Int {
  spans.count(span => span.mark == some(mark))
}

// A full break may be several spans in a row, with no driving or work among them.
pub spec fn has_full_break(spans: [Span], limits: Limits) -> Bool {
  if spans.is_empty() { return false }
  pause_at_end(spans) >= limits.full_break or has_full_break(spans[..spans.size - 1], limits)
}

pub spec fn pause_at_end(spans: [Span]) -> Int {
  last = spans.last() else return 0
  if last.activity is :driving | :other_work { return 0 }
  pause_at_end(spans[..spans.size - 1]) + last.end - last.start
}

// The debts are those that were brought, and then one for each reduced weekly rest, in order. Each
// is paid in time or still can be.
pub spec fn repays(spans: [Span], brought: [Owed], debts: [Debt], limits: Limits) -> Bool {
  debts.size == brought.size + marked(spans, :reduced_weekly)
    and (every index, debt in debts { is_debt_number(index, debt, spans, brought, limits) })
    and (are_in_time(debts, spans, :daily, limits) or are_in_time(debts, spans, :weekly, limits))
}

pub spec fn are_in_time(debts: [Debt], spans: [Span], next: NextRest, limits: Limits) -> Bool {
  every index, debt in debts {
    is_in_time(debt, paid_with(debts[..index + 1], debt.paid_by), spans, next, limits)
  }
}

pub spec fn is_debt_number(
  index: Int,
  debt: Debt,
  spans: [Span],
  brought: [Owed],
  limits: Limits,
) -> Bool {
  if brought.get(index) is some(given) {
    return debt.rest is none and debt.minutes == given.minutes and debt.due == given.due
  }

  cause = debt.rest else return false
  rest = spans.get(cause) else return false
  week_ends = (rest.start / minutes_per_week + 1) * minutes_per_week
  due = week_ends + limits.payback_weeks * minutes_per_week
  rest.mark is some(:reduced_weekly)
    and brought.size + marked(spans[..cause], :reduced_weekly) == index
    and debt.minutes == limits.weekly_rest - (rest.end - rest.start)
    and debt.due == max(Int.min_value(), min(due, Int.max_value()))
}

// The minutes of the debts that one rest pays, or of those that none does.
pub spec fn paid_with(debts: [Debt], payer: Size?) -> Int {
  debts.sum(debt => if debt.paid_by == payer { debt.minutes } else { 0 })
}

// `minutes` has the older debts that share its rest too, so that no minute pays twice.
pub spec fn is_in_time(
  debt: Debt,
  minutes: Int,
  spans: [Span],
  next: NextRest,
  limits: Limits,
) -> Bool {
  payer = debt.paid_by else return can_pay_afterward(minutes, debt.due, spans, next, limits)
  rest = spans.get(payer) else return false
  own = if rest.mark is some(:weekly) { limits.weekly_rest } else { limits.daily_rest }
  (if debt.rest is some(cause) { payer > cause })
    and rest.mark is some(:daily | :reduced_daily | :weekly)
    and rest.start + own + minutes <= min(rest.end, debt.due)
}

// A daily rest only pays until the weekly rest has to start, and leaves what remains to that. An
// empty timeline has no end to count from, so `can_pay_brought` covers that.
pub spec fn can_pay_afterward(
  minutes: Int,
  due: Int,
  spans: [Span],
  next: NextRest,
  limits: Limits,
) -> Bool {
  last = spans.last() else return true
  if next is :weekly { return last.end + limits.weekly_rest + minutes <= due }

  daily = limits.daily_rest + minutes
  (last.end + daily <= due and weekly_rest_can_wait(spans, daily, limits))
    or last.end + daily + limits.weekly_rest <= due
}

pub spec fn weekly_rest_can_wait(spans: [Span], minutes: Int, limits: Limits) -> Bool {
  every from in 0..=spans.size {
    has_weekly_rest(spans[from..]) or length(spans[from..]) + minutes <= limits.between_weekly_rests
  }
}

// The regular driver could pay the brought debts by leaving after the first unloading.
pub spec fn can_pay_brought(tour: Tour, limits: Limits) -> Bool {
  first = tour.shows.first() else return true
  can_pay_after(first, tour.debts, :daily, limits)
    or can_pay_after(first, tour.debts, :weekly, limits)
}

// No weekly rest falls due for a driver who hasn't worked.
pub spec fn can_pay_after(first: Show, brought: [Owed], next: NextRest, limits: Limits) -> Bool {
  leaves = first.crew_arrives + first.unloading
  every index, debt in brought {
    minutes = brought[..index + 1].sum(each => each.minutes)
    daily = limits.daily_rest + minutes
    can_wait = first.unloading == 0 or first.unloading + daily <= limits.between_weekly_rests
    if next is :weekly {
      leaves + limits.weekly_rest + minutes <= debt.due
    } else {
      (leaves + daily <= debt.due and can_wait) or leaves + daily + limits.weekly_rest <= debt.due
    }
  }
}
