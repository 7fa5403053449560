import ./samples { reducing }

fn problem_with(limits: Limits) -> Text {
  limits.validate() catch problem { return "{problem}" }
  "none"
}

test "the daily numbers have to fit the basic limits" {
  expect problem_with(Limits { ..reducing, reduced_daily_rest: each(1, 659), longer_shift: 780 })
    == "none"
  expect problem_with(Limits { ..reducing, reduced_daily_rest: each(-1, 0, 660) })
    == "the limits: a reduced daily rest must be at least a minute, and less than a full one"
  expect problem_with(Limits { ..reducing, longer_shift: 779 })
    == "the limits: the longer shift must be at least as long as the shift"
}

test "the weekly numbers have to fit the basic limits" {
  expect problem_with(Limits { ..reducing, reduced_weekly_rest: each(660, 2699), payback_weeks: 1 })
    == "none"
  expect problem_with(Limits { ..reducing, reduced_weekly_rest: each(659, 2700) })
    == "the limits: a reduced weekly rest must be at least a daily rest, and less than a full one"
  expect problem_with(Limits { ..reducing, payback_weeks: each(-1, 0) })
    == "the limits: there must be at least one week for payback"
}

test "a group that's off may have any numbers" (first: Int, second: Int) {
  expect Limits {
    ..reducing,
    daily_reductions: 0,
    reduced_daily_rest: first,
    longer_shift: second,
  }.validate() succeeds

  expect Limits {
    ..reducing,
    reduced_weekly_in_row: 0,
    reduced_weekly_rest: first,
    payback_weeks: second,
  }.validate() succeeds
}
