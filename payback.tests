import ./samples { reducing }

// A driver owes 960 minutes by minute 20160, works until `start`, and then has this rest.
fn is_in_time(start: Int, minutes: Int, mark: Mark?, weekly_rest_due: Int = 20160) -> Bool {
  cut = Span { start: 0, end: 1740, activity: :rest, has_co_driver: false, mark: :reduced_weekly }
  var spans: List<Span> = [
    cut,
    Span { start: 1740, end: start, activity: :other_work, has_co_driver: false },
  ]
  if mark is not none {
    spans.push(Span { ..cut, start, end: start + minutes, mark })
  }

  debts_in(spans, [], Limits {
    ..reducing,
    payback_weeks: 1,
    between_weekly_rests: weekly_rest_due - 1740,
  }) is not none
}

test is_in_time {
  18540, 0, none              => true
  18541, 0, none              => false
  18540, 2000, :daily         => true
  18541, 2000, :daily         => false
  18540, 1619, :daily         => false
  18540, 1620, :reduced_daily => true
  18540, 1619, :reduced_daily => false
  16500, 9999, :weekly        => true
  16501, 9999, :weekly        => false
}

test "a debt that a daily rest can't pay before the weekly rest is due has to wait for that" {
  expect not is_in_time(18540, 0, none, weekly_rest_due: 20159)
  expect is_in_time(16500, 0, none, weekly_rest_due: 17000)
  expect not is_in_time(16501, 0, none, weekly_rest_due: 17000)
}

// The minutes up to the last debt that's due by then.
fn needed_by(owed: [Owed], deadline: Int) -> Int {
  last = owed.find_last_where(debt => debt.due <= deadline) else return 0
  owed[..last + 1].sum(debt => debt.minutes)
}

type Few = Int where 1 <= it <= 5

test "debts are compared at each deadline, in any order" (
  mine: List<(Few, Few)>,
  theirs: List<(Few, Few)>,
) {
  owed = mine.map(((minutes, due)) => Owed { minutes, due })
  other = theirs.map(((minutes, due)) => Owed { minutes, due })
  for slack in 0..20 {
    expect is_as_light(owed, other, slack)
      == owed.all(debt => needed_by(owed, debt.due) <= needed_by(other, debt.due) + slack)
  }
}
