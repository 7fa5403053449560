// What a driver does with each minute, and the limits on that.
import ./tour { PositiveMinutes }

pub const minutes_per_week = 7 * 24 * 60

pub type Activity = driving | other_work | on_break | rest

// The minutes from `start` up to, but not including, `end`.
pub data Span { start: Int, end: Int, activity: Activity, has_co_driver: Bool }

pub fn Span.minutes(self) -> Int { @end - @start }

// No law comes near this bound. It means that a drive touches at most two calendar weeks.
pub type Stint = Int where 1 <= it <= minutes_per_week

// The limits on a driver's hours, in minutes. A shift is all of the time from one rest to the next,
// breaks included.
pub data Limits {
  // The most driving without a full break.
  driving_between_breaks: Stint,
  // The shortest full break.
  full_break: PositiveMinutes,
  driving_per_shift: PositiveMinutes,
  // The longest shift.
  shift: PositiveMinutes,
  // The shortest rest.
  daily_rest: PositiveMinutes,
  // A shift may be this long instead, if there are two drivers throughout.
  crew_shift: PositiveMinutes,
  // The rest after such a shift may be this short instead.
  crew_daily_rest: PositiveMinutes,
  // A rest of at least this long is a weekly rest.
  weekly_rest: PositiveMinutes,
  // The most time from the end of one weekly rest to the start of the next.
  between_weekly_rests: PositiveMinutes,
  // The most driving in a calendar week, from Monday to Sunday.
  driving_per_week: PositiveMinutes,
  // The most driving in two calendar weeks in a row.
  driving_per_two_weeks: PositiveMinutes,
}
