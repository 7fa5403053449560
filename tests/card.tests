// A plain count of a driver's hours, for the model and the judge. It calls none of the library's
// code.
import ../timeline { Activity, Limits }

pub const week = 7 * 24 * 60

pub data Card {
  paused: Int = 0,
  stint: Int = 0,
  driven: Int = 0,
  on_duty: Int = 0,
  was_alone: Bool = false,
  since_weekly: Int = 0,
  this_week: Int = 0,
  last_week: Int = 0,
}

// Returns none if the activity breaks a limit.
pub fn Card.after(
  self,
  activity: Activity,
  start: Int,
  end: Int,
  is_alone: Bool,
  limits: Limits,
) -> Card? {
  var card = self
  if activity is :rest and not @can_rest(end - start, limits) { return none }

  card.since_weekly += end - start
  card.on_duty += end - start
  card.was_alone = @was_alone or is_alone
  card.paused = if activity is :driving | :other_work { 0 } else { @paused + end - start }
  if card.paused >= limits.full_break { card.stint = 0 }

  var now = start
  while now < end and (activity is :driving or card.this_week + card.last_week > 0) {
    until = min(end, (now / week + 1) * week)
    if now % week == 0 { (card.last_week, card.this_week) = (card.this_week, 0) }
    if activity is :driving {
      card.stint += until - now
      card.driven += until - now
      card.this_week += until - now
    }

    if card.this_week > limits.driving_per_week { return none }
    if card.this_week + card.last_week > limits.driving_per_two_weeks { return none }
    now = until
  }

  if activity is :rest {
    (card.driven, card.on_duty, card.was_alone) = (0, 0, false)
    if end - start >= limits.weekly_rest { card.since_weekly = 0 }
  }

  card.paused = min(card.paused, limits.full_break)
  if card.stint > limits.driving_between_breaks or card.driven > limits.driving_per_shift {
    return none
  }

  if card.on_duty > limits.shift and (card.was_alone or card.on_duty > limits.crew_shift) {
    return none
  }

  if card.since_weekly > limits.between_weekly_rests { none } else { card }
}

pub fn Card.can_rest(self, minutes: Int, limits: Limits) -> Bool {
  minutes >= limits.daily_rest or (@is_crewed() and minutes >= limits.crew_daily_rest)
}

fn Card.is_crewed(self) -> Bool { @on_duty > 0 and not @was_alone }

// Whether this driver can do whatever the other can, starting at the same minute.
pub fn Card.is_as_fresh_as(self, other: Card) -> Bool {
  @stint <= other.stint
    and (@stint == 0 or @paused >= other.paused)
    and @driven <= other.driven
    and @on_duty <= other.on_duty
    and (other.was_alone or not @was_alone)
    and (@is_crewed() or not other.is_crewed())
    and @since_weekly <= other.since_weekly
    and @this_week <= other.this_week
    and @this_week + @last_week <= other.this_week + other.last_week
}
