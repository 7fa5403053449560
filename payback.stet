// The debts that reduced weekly rests leave, and how later rests pay them.
import ./law
import ./timeline { Limits, Mark, Span, minutes_per_week }
import ./tour { Owed, Problem, Tour }

// The minutes that were cut from a weekly rest.
pub data Debt {
  // The reduced weekly rest, as an index in its timeline's spans. There's none for a debt that the
  // driver brought to the tour.
  rest: Size?,
  minutes: Int,
  // The time by which all of them have to be paid back.
  due: Int,
  // The rest that paid them, as an index in the same spans. Without one, they're still owed.
  paid_by: Size?,
}

pub fn owed_for(rest: Span, limits: Limits) -> Owed {
  // Any number of weeks is allowed, and no timeline reaches a deadline that an Int can't hold.
  weeks = (rest.start / minutes_per_week + 1).saturating_add(limits.payback_weeks)
  Owed { minutes: limits.weekly_rest - rest.minutes(), due: weeks.saturating_mul(minutes_per_week) }
}

// What a rest takes for itself before it pays anything.
pub fn own_minutes(mark: Mark, limits: Limits) -> Int {
  match mark {
    :daily | :reduced_daily => limits.daily_rest
    // A reduced weekly rest is shorter than this, and so pays nothing.
    :weekly | :reduced_weekly => limits.weekly_rest
  }
}

// How many of the oldest debts a rest would pay.
pub fn count_paid(owed: [Owed], mark: Mark, start: Int, end: Int, limits: Limits) -> Size {
  var now = start + own_minutes(mark, limits)
  for index, debt in owed {
    now += debt.minutes
    if now > min(end, debt.due) { return index }
  }

  owed.size
}

// The full rest that a driver would start on leaving the truck.
pub type NextRest = daily | weekly

// When a driver would leave the truck, and the latest that the next weekly rest can then start.
pub data Leaving { at: Int, weekly_rest_due: Int }

// When that many minutes of debt would have been paid, if the driver starts with the `next` rest.
// What a daily one has no time for is left to a weekly one straight after it.
fn Leaving.paid_at(self, next: NextRest, minutes: Int, limits: Limits) -> Int {
  if next is :weekly { return @at + limits.weekly_rest + minutes }

  ends = @at + limits.daily_rest + minutes
  if ends <= @weekly_rest_due { ends } else { ends + limits.weekly_rest }
}

// Whether resting from then would pay everything in time.
pub fn Leaving.can_pay(self, owed: [Owed], limits: Limits) -> Bool {
  @pays_all(:daily, owed, limits) or @pays_all(:weekly, owed, limits)
}

fn Leaving.pays_all(self, next: NextRest, owed: [Owed], limits: Limits) -> Bool {
  var minutes = 0
  for debt in owed {
    minutes += debt.minutes
    if @paid_at(next, minutes, limits) > debt.due { return false }
  }

  true
}

// Fails if the regular driver can't be relieved in time to pay the debts that were brought. Nobody
// else can do the first show's unloading.
pub fn check_deadlines(tour: Tour, limits: Limits) fails Problem {
  claim succeeds == law.can_pay_brought(tour, limits)

  first = tour.shows.first() else return
  has_worked = first.unloading > 0
  leaving = Leaving {
    at: first.crew_arrives + first.unloading,
    weekly_rest_due: if has_worked {
      first.crew_arrives + limits.between_weekly_rests
    } else {
      Int.max_value()
    },
  }

  if not leaving.can_pay(tour.debts, limits) { fail Problem { reason: :debt_due_too_soon } }
}

// Whether no more has to be paid by any deadline than in `other`, give or take `slack` minutes. A
// debt's deadline binds all of the older ones too, since they're paid first.
pub fn is_as_light(owed: [Owed], other: [Owed], slack: Int) -> Bool {
  var excess = owed.sum(debt => debt.minutes) - other.sum(debt => debt.minutes)
  var bound = other
  for debt in reverse owed {
    while bound.last() is some(newest) and newest.due > debt.due {
      excess += newest.minutes
      bound = bound[..bound.size - 1]
    }

    if excess > slack { return false }
    excess -= debt.minutes
  }

  true
}

// Returns a timeline's debts, oldest first, or none if one of them can't be paid in time.
pub fn debts_in(spans: [Span], brought: [Owed], limits: Limits) -> List<Debt>? {
  proved require law.marks_rests(spans, limits) and law.is_seamless(spans)

  claim if result is some(all) { law.repays(spans, brought, all, limits) }

  debts_given_next_rest(:daily, spans, brought, limits)
    else debts_given_next_rest(:weekly, spans, brought, limits)
}

// The same, for a driver who would start the `next` rest as the timeline ends.
fn debts_given_next_rest(
  next: NextRest,
  spans: [Span],
  brought: [Owed],
  limits: Limits,
) -> List<Debt>? {
  proved require law.marks_rests(spans, limits) and law.is_seamless(spans)

  claim if result is some(all) { law.repays(spans, brought, all, limits) }

  unpaid = unpaid_debts(spans, brought, limits)
  if spans.is_empty() { return unpaid }

  leaving = leaving_after(spans, limits)
  var debts = List<Debt>()

  // The span that paid the last debt, and all of the minutes that it has paid. Past the last span
  // is the rest that could follow the timeline.
  var payer: Size = 0, paid = 0
  for debt in unpaid {
    invariant every older in debts {
      (older.paid_by else spans.size) <= payer and older.paid_by != some(spans.size)
    }

    invariant paid == law.paid_with(debts, if payer < spans.size { some(payer) } else { none })

    // A later debt never changes what an earlier one says.
    invariant every index, older in debts {
      law.is_debt_number(index, older, spans, brought, limits)
    }

    // Nor does it change how an earlier one is paid.
    invariant every index, older in debts {
      law.is_in_time(older, law.paid_with(debts[..index + 1], older.paid_by), spans, next, limits)
    }

    if debt.rest is some(rest) and payer <= rest { (payer, paid) = (rest + 1, 0) }
    while payer < spans.size and not has_room(spans[payer], paid + debt.minutes, limits) {
      (payer, paid) = (payer + 1, 0)
    }

    paid += debt.minutes
    paid_at = if spans.get(payer) is some(rest) {
      starts_paying(rest, limits) + paid
    } else {
      leaving.paid_at(next, paid, limits)
    }

    if paid_at > debt.due { return none }
    debts.push(Debt { ..debt, paid_by: if payer < spans.size { payer } else { none } })
  }

  debts
}

// A timeline's debts, before any rest has paid them.
fn unpaid_debts(spans: [Span], brought: [Owed], limits: Limits) -> List<Debt> {
  proved require law.marks_rests(spans, limits) and every span in spans { span.start >= 0 }

  claim result.size == brought.size + law.marked(spans, :reduced_weekly)
  claim every index, debt in result {
    debt.paid_by is none and law.is_debt_number(index, debt, spans, brought, limits)
  }

  var debts =
    brought.map(owed => Debt { rest: none, minutes: owed.minutes, due: owed.due, paid_by: none })
  for rest, span in spans {
    invariant debts.size == brought.size + law.marked(spans[..rest], :reduced_weekly)

    if span.mark != :reduced_weekly { continue }

    Owed { minutes, due } = owed_for(span, limits)
    debts.push(Debt { rest, minutes, due, paid_by: none })
  }

  debts
}

fn has_room(span: Span, minutes: Int, limits: Limits) -> Bool {
  span.mark is some(mark) and own_minutes(mark, limits) + minutes <= span.minutes()
}

fn starts_paying(rest: Span, limits: Limits) -> Int {
  rest.start + own_minutes(rest.mark else panic("only a rest has room"), limits)
}

fn leaving_after(spans: [Span], limits: Limits) -> Leaving {
  proved require spans.size > 0 and law.is_seamless(spans)

  claim result.at == spans[spans.size - 1].end
  claim law.weekly_rest_can_wait(spans, result.weekly_rest_due - result.at, limits)

  var since_weekly_rest = 0
  for span in spans {
    is_weekly = span.mark is some(:weekly | :reduced_weekly)
    since_weekly_rest = if is_weekly { 0 } else { since_weekly_rest + span.minutes() }
  }

  at = spans[spans.size - 1].end
  Leaving { at, weekly_rest_due: at - since_weekly_rest + limits.between_weekly_rests }
}
