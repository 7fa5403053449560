// A plain count of a driver's hours, for the model and the judge. It calls none of the library's
// code.
import ../../timeline { Activity, Limits, Mark }
import ../../tour { Owed }

pub const week = 7 * 24 * 60

pub data Card {
  paused: Int = 0,
  stint: Int = 0,
  driven: Int = 0,
  on_duty: Int = 0,
  was_alone: Bool = false,
  since_weekly: Int = 0,
  this_week: Int = 0,
  last_week: Int = 0,
  reductions: Int = 0,
  in_row: Int = 0,
  // Each has its minutes and its deadline.
  debts: List<(Int, i128)> = [],
  // These are for the driver's whole timeline. They leave out the present shift.
  all_cut: Int = 0,
  all_reductions: Int = 0,
  // Whether the present shift is longer than the basic limits allow.
  is_overlong: Bool = false,
}

pub fn Card.owing(debts: [Owed]) -> Card {
  Card { debts: debts.map(debt => (Int(debt.minutes), i128(debt.due))) }
}

// What reductions cost some drivers, in the order that README.md gives.
pub data Burden { cut: Int = 0, owing: Int = 0, reductions: Int = 0 }

Burden is Ordered

// Debts and the last shift are only counted once a driver `has_left`.
pub fn Burden.plus(self, driver: Card?, has_left: Bool = true) -> Burden {
  card = driver else return self
  var burden = Burden {
    ..self,
    cut: @cut + card.all_cut,
    reductions: @reductions + card.all_reductions,
  }

  if has_left { burden.owing += card.debts.sum(debt => debt.0) }
  if has_left and card.is_overlong { burden.reductions += 1 }
  burden
}

// Returns none if the activity breaks a limit.
pub fn Card.after(
  self,
  activity: Activity,
  mark: Mark?,
  start: Int,
  end: Int,
  is_alone: Bool,
  limits: Limits,
) -> Card? {
  var card = self
  card.since_weekly += end - start
  if activity is :rest and not card.rest(try mark, start, end, limits) { return none }

  card.on_duty += end - start
  card.was_alone = @was_alone or is_alone
  card.paused = if activity is :driving | :other_work { 0 } else { @paused + end - start }
  if card.paused >= limits.full_break { card.stint = 0 }

  var now = start
  while now < end and (activity is :driving or card.this_week + card.last_week > 0) {
    until = min(end, (now / week + 1) * week)
    if now % week == 0 { (card.last_week, card.this_week) = (card.this_week, 0) }
    if activity is :driving {
      card.stint += until - now
      card.driven += until - now
      card.this_week += until - now
    }

    if card.this_week > limits.driving_per_week { return none }
    if card.this_week + card.last_week > limits.driving_per_two_weeks { return none }
    now = until
  }

  if activity is :rest { (card.driven, card.on_duty, card.was_alone) = (0, 0, false) }

  card.paused = min(card.paused, limits.full_break)
  if card.stint > limits.driving_between_breaks or card.driven > limits.driving_per_shift {
    return none
  }

  card.is_overlong = card.on_duty
    > if card.was_alone { limits.shift } else { max(limits.shift, limits.crew_shift) }
  if card.is_overlong {
    if card.reductions == limits.daily_reductions or card.on_duty > limits.longer_shift {
      return none
    }
  }

  soonest = end + min(limits.daily_rest, limits.weekly_rest)
  if card.pays(soonest, Int.max_value()) < card.debts.size { return none }
  if card.since_weekly > limits.between_weekly_rests { none } else { card }
}

// Counts a rest as it's marked, and returns false if it can't have that mark.
fn Card.rest(edit self, mark: Mark, start: Int, end: Int, limits: Limits) -> Bool {
  minutes = end - start
  is_short = not @can_rest(minutes, limits)
  is_reduction = is_short or @is_overlong
  if is_reduction {
    @reductions += 1
    @all_reductions += 1
  }

  if @reductions > limits.daily_reductions { return false }
  if is_short and (@on_duty == 0 or minutes < limits.reduced_daily_rest) { return false }

  as_daily = @pays(start + limits.daily_rest, end)
  as_weekly = @pays(start + limits.weekly_rest, end)
  match mark {
    :daily | :reduced_daily => {
      @debts.remove_range(0, as_daily)
      is_reduction == (mark is :reduced_daily)
        and (minutes < limits.weekly_rest or as_daily > as_weekly)
    }
    :weekly => {
      @debts.remove_range(0, as_weekly)
      (@since_weekly, @reductions, @in_row) = (0, 0, 0)
      minutes >= limits.weekly_rest
    }
    :reduced_weekly => {
      @all_cut += limits.weekly_rest - minutes
      @debts.push(
        (limits.weekly_rest - minutes, (i128(start / week) + 1 + limits.payback_weeks) * week)
      )
      (@since_weekly, @reductions, @in_row) = (0, 0, @in_row + 1)
      @in_row <= limits.reduced_weekly_in_row
        and limits.reduced_weekly_rest <= minutes < limits.weekly_rest
    }
  }
}

// Whether the driver could pay every debt by resting from `now`. It tries a weekly rest, and then a
// daily one that pays each number of them, with a weekly one after it for any others.
pub fn Card.can_leave(self, now: Int, limits: Limits, has_worked: Bool = true) -> Bool {
  if @pays(now + limits.weekly_rest, Int.max_value()) == @debts.size { return true }

  for count in 1..=@debts.size {
    minutes = limits.daily_rest + @debts[..count].sum(debt => debt.0)
    if has_worked and @since_weekly + minutes > limits.between_weekly_rests { return false }

    left = Card { debts: @debts[@pays(now + limits.daily_rest, now + minutes)..] }
    if left.pays(now + minutes + limits.weekly_rest, Int.max_value()) == left.debts.size {
      return true
    }
  }

  false
}

// How many debts can be paid between two times.
fn Card.pays(self, from: Int, to: Int) -> Int {
  var paid = 0, now = from
  while @debts.get(paid) is some((minutes, due)) and now + minutes <= to and now + minutes <= due {
    (paid, now) = (paid + 1, now + minutes)
  }

  paid
}

// The mark of a wait that allows rest, for a driver who uses no reductions.
pub fn Card.plain_mark(self, minutes: Int, limits: Limits) -> Mark? {
  if not @can_rest(minutes, limits) { return none }
  if minutes < limits.weekly_rest { :daily } else { :weekly }
}

// Whether the basic limits allow a rest this short.
pub fn Card.can_rest(self, minutes: Int, limits: Limits) -> Bool {
  minutes >= limits.daily_rest or (@is_crewed() and minutes >= limits.crew_daily_rest)
}

fn Card.is_crewed(self) -> Bool { @on_duty > 0 and not @was_alone }

// Whether this driver can do whatever the other can, starting at the same minute.
pub fn Card.is_as_fresh_as(self, other: Card) -> Bool {
  @stint <= other.stint
    and (@stint == 0 or @paused >= other.paused)
    and @driven <= other.driven
    and @on_duty <= other.on_duty
    and (other.was_alone or not @was_alone)
    and (@is_crewed() or not other.is_crewed())
    and @since_weekly <= other.since_weekly
    and (@on_duty > 0 or other.on_duty == 0)
    and @reductions <= other.reductions
    and @in_row <= other.in_row
    and @owes_no_more_than(other)
    and @this_week <= other.this_week
    and @this_week + @last_week <= other.this_week + other.last_week
}

// Each debt is matched with one of the other's, counting back from the newest.
fn Card.owes_no_more_than(self, other: Card) -> Bool {
  if @debts.size > other.debts.size { return false }
  for index, (minutes, due) in @debts {
    theirs = other.debts[other.debts.size - @debts.size + index]
    if minutes > theirs.0 or due < theirs.1 { return false }
  }

  true
}
