// The debts that reduced weekly rests leave, and how later rests pay them.
import ./timeline { Limits, Mark, Span, minutes_per_week }

// A debt that hasn't been paid yet.
pub data Owed { minutes: Int, due: Int }

pub fn owed_for(rest: Span, limits: Limits) -> Owed {
  // Any number of weeks is allowed, and no timeline reaches a deadline that an Int can't hold.
  weeks = (rest.start / minutes_per_week + 1).saturating_add(limits.payback_weeks)
  Owed { minutes: limits.weekly_rest - rest.minutes(), due: weeks.saturating_mul(minutes_per_week) }
}

// What a rest takes for itself before it pays anything.
pub fn own_minutes(mark: Mark, limits: Limits) -> Int {
  match mark {
    :daily | :reduced_daily => limits.daily_rest
    // A reduced weekly rest is shorter than this, and so pays nothing.
    :weekly | :reduced_weekly => limits.weekly_rest
  }
}

// How many of the oldest debts a rest would pay.
pub fn count_paid(owed: [Owed], mark: Mark, start: Int, end: Int, limits: Limits) -> Size {
  var now = start + own_minutes(mark, limits)
  for index, debt in owed {
    now += debt.minutes
    if now > min(end, debt.due) { return index }
  }

  owed.size
}

// Whether a long enough daily rest from `now` would pay everything in time. If not, no later rests
// could either.
pub fn can_pay(owed: [Owed], now: Int, limits: Limits) -> Bool {
  count_paid(owed, :daily, now, Int.max_value(), limits) == owed.size
}
