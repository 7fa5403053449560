// What a driver does with each minute, and the limits on that.
import ./tour { PositiveMinutes, Problem }

pub const minutes_per_week = 7 * 24 * 60

pub type Activity = driving | other_work | on_break | rest

// What a rest counts as. `reduced_daily` also marks a full daily rest after a longer shift.
pub type Mark = daily | reduced_daily | weekly | reduced_weekly

// The minutes from `start` up to, but not including, `end`. Each rest has a mark, and nothing else
// does.
pub data Span { start: Int, end: Int, activity: Activity, has_co_driver: Bool, mark: Mark? = none }

pub fn Span.minutes(self) -> Int { @end - @start }

// No law comes near this bound. It means that a drive touches at most two calendar weeks.
pub type Stint = Int where 1 <= it <= minutes_per_week

pub type Count = Int where it >= 0

// The limits on a driver's hours, in minutes. A shift is all of the time from one rest to the next,
// breaks included.
pub data Limits {
  // The most driving without a full break.
  driving_between_breaks: Stint,
  // The shortest full break.
  full_break: PositiveMinutes,
  driving_per_shift: PositiveMinutes,
  // The longest shift.
  shift: PositiveMinutes,
  // The shortest full daily rest.
  daily_rest: PositiveMinutes,
  // A shift may be this long instead, if there are two drivers throughout.
  crew_shift: PositiveMinutes,
  // The rest after such a shift may be this short instead.
  crew_daily_rest: PositiveMinutes,
  // The shortest full weekly rest.
  weekly_rest: PositiveMinutes,
  // The most time from the end of one weekly rest to the start of the next.
  between_weekly_rests: PositiveMinutes,
  // The most driving in a calendar week, from Monday to Sunday.
  driving_per_week: PositiveMinutes,
  // The most driving in two calendar weeks in a row.
  driving_per_two_weeks: PositiveMinutes,
  // How many shifts between two weekly rests may be longer, or have a shorter rest after them, than
  // the limits above allow. If it's 0, the next two numbers are ignored.
  daily_reductions: Count = 0,
  // The shortest rest after a shift that uses a reduction.
  reduced_daily_rest: Int = 0,
  // The longest shift that uses one.
  longer_shift: Int = 0,
  // How many weekly rests in a row may be reduced. If it's 0, the next two numbers are ignored.
  reduced_weekly_in_row: Count = 0,
  // The shortest reduced weekly rest.
  reduced_weekly_rest: Int = 0,
  // The calendar weeks for paying back what was cut from it, after the one in which it starts.
  payback_weeks: Int = 0,
}

pub fn Limits.allows_reductions(self) -> Bool {
  @daily_reductions > 0 or @reduced_weekly_in_row > 0
}

pub fn Limits.without_reductions(self) -> Limits {
  Limits { ..self, daily_reductions: 0, reduced_weekly_in_row: 0 }
}

// Fails if a group of reductions is on, and its numbers contradict the basic limits.
pub fn Limits.validate(self) fails Problem {
  if @daily_reductions > 0 {
    if not 1 <= @reduced_daily_rest < @daily_rest { fail Problem { reason: :bad_reduced_daily } }
    if @longer_shift < @shift { fail Problem { reason: :bad_longer_shift } }
  }

  if @reduced_weekly_in_row > 0 {
    if not @daily_rest <= @reduced_weekly_rest < @weekly_rest {
      fail Problem { reason: :bad_reduced_weekly }
    }

    if @payback_weeks < 1 { fail Problem { reason: :bad_payback_weeks } }
  }
}
