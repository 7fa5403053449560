// Counts a driver's hours as a tachograph does, and refuses whatever would break a limit.
part proofs/hours

import ./law
import ./payback { Leaving }
import ./timeline { Limits, Mark, Span, minutes_per_week }
import ./tour { Owed }

// The defaults are those of a driver who has just joined the tour.
pub data Hours {
  // How long the driver has now been neither driving nor working.
  pause: Int = 0,
  driven_since_break: Int = 0,
  driven_in_shift: Int = 0,
  shift: Int = 0,
  // Whether any of the shift was without a second driver.
  was_alone: Bool = false,
  since_weekly_rest: Int = 0,
  weeks: Weeks = Weeks {},
  // The shifts since the last weekly rest that used a reduction, apart from the present one.
  reductions: Int = 0,
  // The reduced weekly rests since the last full one.
  reduced_in_row: Int = 0,
  // The oldest is first.
  owed: List<Owed> = [],
}

// The driving in the latest calendar week that had any, and in the week before it.
pub data Weeks { latest: Int = 0, in_latest: Int = 0, in_previous: Int = 0 }

// Counts the driver's next span. If it breaks a limit, this returns false, and the counts are
// spoiled.
pub fn Hours.count(edit self, span: Span, limits: Limits) -> Bool {
  minutes = span.minutes()
  if (span.activity is :rest) != (span.mark is not none) { return false }

  @since_weekly_rest += minutes
  @pause = if span.activity is :on_break | :rest { @pause + minutes } else { 0 }
  if @pause >= limits.full_break { @driven_since_break = 0 }

  if span.mark is some(mark) {
    if mark != @usual_mark(minutes, limits) and mark != @other_mark(span.start, span.end, limits) {
      return false
    }

    @count_rest(span, mark, limits)
  } else {
    @shift += minutes
    @was_alone = @was_alone or not span.has_co_driver
  }

  if span.activity is :driving {
    if minutes > limits.driving_between_breaks - @driven_since_break { return false }
    @driven_since_break += minutes
    @driven_in_shift += minutes
    @weeks = @weeks.after_driving(span, limits) else return false
  }

  @driven_in_shift <= limits.driving_per_shift
    and (not @is_long_shift(limits) or (@can_reduce(limits) and @shift <= limits.longer_shift))
    and @since_weekly_rest <= limits.between_weekly_rests
    and @may_yet_pay(span.end, limits)
}

// Whether the driver's timeline may end `now`, with what's still owed.
pub fn Hours.can_leave(self, now: Int, limits: Limits) -> Bool {
  weekly_rest_due = now - @since_weekly_rest + limits.between_weekly_rests
  Leaving { at: now, weekly_rest_due }.can_pay(@owed, limits)
}

// If this is false, no later rests could pay in time. A driver who stays on may take a reduced
// weekly rest and then a daily one, which can pay sooner than a full weekly rest.
fn Hours.may_yet_pay(self, now: Int, limits: Limits) -> Bool {
  if @can_leave(now, limits) { return true }
  if not @can_reduce_weekly(limits) { return false }

  weekly_rest = min(limits.weekly_rest, limits.reduced_weekly_rest + limits.daily_rest)
  @can_leave(now, Limits { ..limits, weekly_rest })
}

fn Hours.count_rest(edit self, rest: Span, mark: Mark, limits: Limits) {
  (@shift, @driven_in_shift, @was_alone) = (0, 0, false)
  @owed.remove_range(0, payback.count_paid(@owed, mark, rest.start, rest.end, limits))
  match mark {
    :daily => {}
    :reduced_daily => @reductions += 1
    :weekly => (@since_weekly_rest, @reductions, @reduced_in_row) = (0, 0, 0)
    :reduced_weekly => {
      (@since_weekly_rest, @reductions) = (0, 0)
      @reduced_in_row += 1
      @owed.push(payback.owed_for(rest, limits))
    }
  }
}

// The mark for a rest that starts now, or none if the basic limits make it too short to be one.
pub fn Hours.usual_mark(self, minutes: Int, limits: Limits) -> Mark? {
  if minutes < @shortest_rest(limits) { return none }
  if minutes >= limits.weekly_rest { :weekly } else { @daily_mark(limits) }
}

// The mark that a plan may choose instead of the usual one. There's never more than one.
pub fn Hours.other_mark(self, start: Int, end: Int, limits: Limits) -> Mark? {
  minutes = end - start
  if minutes < @shortest_rest(limits) {
    if not @can_reduce(limits) or @shift == 0 or minutes < limits.reduced_daily_rest { return none }
    return if minutes >= limits.weekly_rest { :weekly } else { :reduced_daily }
  }

  if minutes < limits.weekly_rest {
    is_allowed = @can_reduce_weekly(limits) and minutes >= limits.reduced_weekly_rest
    return if is_allowed { :reduced_weekly } else { none }
  }

  pays_more = payback.count_paid(@owed, :daily, start, end, limits)
    > payback.count_paid(@owed, :weekly, start, end, limits)
  if pays_more { @daily_mark(limits) } else { none }
}

fn Hours.daily_mark(self, limits: Limits) -> Mark {
  if @is_long_shift(limits) { :reduced_daily } else { :daily }
}

// Whether there's a reduction left for the present shift.
pub fn Hours.can_reduce(self, limits: Limits) -> Bool { @reductions < limits.daily_reductions }

pub fn Hours.can_reduce_weekly(self, limits: Limits) -> Bool {
  @reduced_in_row < limits.reduced_weekly_in_row
}

// How long a rest has to be if it starts now, unless it uses a reduction.
pub fn Hours.shortest_rest(self, limits: Limits) -> Int {
  if @is_crew_shift() { min(limits.daily_rest, limits.crew_daily_rest) } else { limits.daily_rest }
}

// Whether the present shift uses a reduction, whatever follows it.
pub fn Hours.is_long_shift(self, limits: Limits) -> Bool {
  @shift > limits.shift and (@was_alone or @shift > limits.crew_shift)
}

pub fn Hours.is_crew_shift(self) -> Bool { @shift > 0 and not @was_alone }

pub fn Hours.minutes_owed(self) -> Int { @owed.sum(debt => debt.minutes) }

// The driving in a week, which can't be earlier than the one before the latest.
pub fn Weeks.driven_in(self, week: Int) -> Int {
  if week == @latest { @in_latest } else if week == @latest - 1 { @in_previous } else { 0 }
}

pub fn Weeks.driving_left(self, week: Int, limits: Limits) -> Int {
  allowed = min(limits.driving_per_week, limits.driving_per_two_weeks - @driven_in(week - 1))
  allowed - @driven_in(week)
}

// A drive through Sunday's midnight is shared between the two weeks.
fn Weeks.after_driving(self, span: Span, limits: Limits) -> Weeks? {
  week = span.start / minutes_per_week
  next_monday = (week + 1) * minutes_per_week
  weeks = try @after_adding(week, min(span.end, next_monday) - span.start, limits)
  if span.end <= next_monday { return weeks }
  weeks.after_adding(week + 1, span.end - next_monday, limits)
}

fn Weeks.after_adding(self, week: Int, minutes: Int, limits: Limits) -> Weeks? {
  in_latest = @driven_in(week) + minutes
  in_previous = @driven_in(week - 1)
  if in_latest > limits.driving_per_week { return none }
  if in_previous + in_latest > limits.driving_per_two_weeks { return none }
  Weeks { latest: week, in_latest, in_previous }
}

// Whether each span starts as the one before it ends, and none of them breaks a limit.
pub fn is_legal(spans: [Span], limits: Limits, brought: [Owed] = []) -> Bool {
  claim if result { law.is_seamless(spans) }
  claim if result { law.keeps_limits(spans, limits) }

  var hours = Hours { owed: brought }
  for index, span in spans {
    // The counts are within the limits, and no stretch that ends here has more than they say.
    invariant is_within(hours, limits) and covers_all(hours, spans[..index], limits)

    if not 0 <= span.start < span.end { return false }
    if index > 0 and span.start != spans[index - 1].end { return false }
    spec before = hours
    if not hours.count(span, limits) { return false }
    proof stretches_step(before, spans[..index + 1], hours, limits)
    proof rests_step(before, spans[..index + 1], limits)
    proof reductions_step(before, spans[..index + 1], hours, limits)
    proof weeks_step(before.weeks, spans[..index + 1], hours.weeks, limits)
  }

  true
}
