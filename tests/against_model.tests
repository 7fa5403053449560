// Plans drawn tours, judges each plan by the rules in NOTES.md, and compares it with the model's.
import ./helpers/dice { Dice, seeds, six_hours }
import ./helpers/model
import ./helpers/verdicts { verdict_on }
import ../samples { european, reducing }
import ../timeline { Limits }
import ../tour { Owed, Place, Show, Tour }

// Expects the model's lateness at every show, a refusal only if it refuses, and no relief if it has
// none. Returns whether the plan also has as little relief as the model's, and then as little
// burden.
fn has_least_relief(seed: Int, tour: Tour, limits: Limits, tick: Int) -> Bool {
  found = verdict_on(tour, limits)
  best = model.best(tour, limits, tick)
  if found.relief is some(relief) and best.relief is some(least) and least.hired > 0 {
    expect (seed, found.lateness) == (seed, best.lateness)
    expect (seed, relief.rank()) >= (seed, least.rank())
  } else {
    expect (seed, found.lateness, found.relief) == (seed, best.lateness, best.relief)
  }

  if found.relief == best.relief { expect (seed, found.burden) >= (seed, best.burden) }
  found == best
}

// If the tour is refused, the model can't get further after the same lateness.
fn expect_no_needless_refusal(tour: Tour, limits: Limits, tick: Int) {
  found = verdict_on(tour, limits)
  if found.relief is not none { return }

  best = model.best(tour, limits, tick)
  expect best == found or best.lateness.first_items(found.lateness.size) != found.lateness
}

test "every plan keeps the rules, and every refusal is needed" (seed: u32) {
  set_time_limit(120s)
  var dice = Dice(seed, six_hours)
  for _ in 0..5 {
    limits = dice.limits()
    expect_no_needless_refusal(dice.tour(dice.between(1, 8), 0), limits, dice.tick)
  }
}

test "a short tour has the least lateness, and then the least relief" {
  set_time_limit(120s)
  costlier = seeds(1000, [2637, 4848, 17039, 18565, 19030, 27280]).filter(seed => {
    var dice = Dice(seed, six_hours)
    limits = dice.limits()
    not has_least_relief(seed, dice.tour(dice.between(2, 4), 1), limits, dice.tick)
  })

  expect costlier == []
}

test "a late truck is as early as any one or two drivers could make it" {
  set_time_limit(120s)
  costlier = seeds(1000, [2553, 9602, 9661, 13727]).filter(seed => {
    var dice = Dice(seed, six_hours)
    limits = dice.limits()
    _ = dice.tour(dice.between(2, 4), 1)  // The test above has this one.
    not has_least_relief(seed, dice.tour(2, 1), limits, dice.tick)
  })

  expect costlier == []
}

// These have up to eight shows, whose loading or unloading may take no time.
fn costlier_long_tours(tried: [Int], tick: Int) -> List<Int> {
  tried.filter(seed => {
    var dice = Dice(seed, tick)
    limits = dice.limits()
    not has_least_relief(seed, dice.tour(dice.between(1, 8), 0), limits, tick)
  })
}

test "a long tour has the least lateness, and then the least relief" {
  set_time_limit(120s)
  known = [670, 1474, 1653, 4514, 4973, 10429, 19318, 21927, 23387, 37074, 37881, 38105, 38551]
  expect costlier_long_tours(seeds(500, known), six_hours) == [37, 91, 97, 265, 357, 444, 480]
}

test "a tour in which every minute counts has the least lateness and relief" {
  set_time_limit(120s)
  expect costlier_long_tours(seeds(300, [397, 1023, 1773, 18050, 37881]), 1)
    == [37, 58, 154, 220, 238, 251, 265]
}

test "a run with many ferries and little rest has the least lateness and relief" {
  set_time_limit(480s)
  known = [
    75811, 85602, 100569, 113308, 117827, 206637, 220174, 220499, 280130, 286439, 295740, 350828,
  ]
  costlier = seeds(50_000, known).filter(seed => {
    var dice = Dice(seed, 1)
    limits = dice.limits()
    not has_least_relief(seed, dice.ferry_run(), limits, dice.tick)
  })

  expect costlier == []
}

test "a haul that takes several weeks' hours has the least lateness and relief" {
  set_time_limit(120s)
  costlier = seeds(400).filter(seed => {
    var dice = Dice(seed, six_hours)
    var limits = dice.limits()
    ticks = dice.between(2, 4)
    limits.driving_per_week = ticks * six_hours
    limits.driving_per_two_weeks = dice.between(ticks, 2 * ticks) * six_hours
    not has_least_relief(seed, dice.haul(), limits, dice.tick)
  })

  expect costlier == []
}

test "a band's nightly shows have the least lateness and relief, to the quarter hour" {
  set_time_limit(120s)
  costlier = seeds(60).filter(seed => {
    var dice = Dice(seed, 15)
    not has_least_relief(seed, dice.band_tour(dice.between(2, 12), 0), european, dice.tick)
  })

  expect costlier == [25]
}

test "a band's tour with days off has the least lateness and relief, to the hour" {
  set_time_limit(120s)
  limits = Limits { ..european, driving_between_breaks: 240, full_break: 60 }
  costlier = seeds(30).filter(seed => {
    var dice = Dice(seed, 60)
    not has_least_relief(seed, dice.band_tour(dice.between(2, 14), 2), limits, dice.tick)
  })

  expect costlier == []
}

test "with reductions, a short tour has the least lateness, relief and burden" {
  set_time_limit(480s)
  costlier = seeds(250, [345, 592, 634, 949, 2257]).filter(seed => {
    var dice = Dice(seed, six_hours)
    limits = dice.reducing_limits()
    not has_least_relief(seed, dice.tour(dice.between(2, 4), 1), limits, dice.tick)
  })

  expect costlier == [116]
}

test "with reductions, a long tour has the least lateness, relief and burden" {
  set_time_limit(120s)
  costlier = seeds(40).filter(seed => {
    var dice = Dice(seed, six_hours)
    limits = dice.reducing_limits()
    not has_least_relief(seed, dice.tour(dice.between(1, 8), 0), limits, dice.tick)
  })

  expect costlier == [11]
}

test "with reductions, a run with many ferries has the least lateness, relief and burden" {
  set_time_limit(120s)
  costlier = seeds(3000, [18707, 35676, 49261, 68129, 75890]).filter(seed => {
    var dice = Dice(seed, 1)
    limits = dice.reducing_limits()
    not has_least_relief(seed, dice.ferry_run(), limits, dice.tick)
  })

  expect costlier == []
}

test "with reductions, a band's tour has the least lateness, relief and burden, to the hour" {
  set_time_limit(120s)
  limits = Limits { ..reducing, driving_between_breaks: 240, full_break: 60 }
  costlier = seeds(10).filter(seed => {
    var dice = Dice(seed, 60)
    not has_least_relief(seed, dice.band_tour(dice.between(2, 14), 1), limits, dice.tick)
  })

  expect costlier == []
}

// Reductions are on for the odd seeds.
fn costlier_with_debts(tried: [Int], tick: Int, draw: fn(edit Dice) -> Tour) -> List<Int> {
  tried.filter(seed => {
    var dice = Dice(seed, tick)
    limits = if seed % 2 == 0 { dice.limits() } else { dice.reducing_limits() }
    tour = draw(edit dice)
    not has_least_relief(seed, dice.with_debts(tour, 4 * tick), limits, tick)
  })
}

test "with brought debts, a short tour has the least lateness, relief and burden" {
  set_time_limit(480s)
  expect costlier_with_debts(seeds(300), six_hours, (edit dice) => dice.tour(dice.between(2, 4), 1))
    == [125]
}

test "with brought debts, a long tour has the least lateness, relief and burden" {
  set_time_limit(120s)
  expect costlier_with_debts(seeds(40), six_hours, (edit dice) => dice.tour(dice.between(1, 8), 0))
    == [11]
}

test "with brought debts, a run with many ferries has the least lateness, relief and burden" {
  set_time_limit(120s)
  expect costlier_with_debts(seeds(3000, [12605, 29416]), 1, (edit dice) => dice.ferry_run())
    == [176, 1276, 2132]
}

// Moves each number that would be refused to the nearest that isn't, or turns its group off if
// there's none.
fn made_valid(given: Limits) -> Limits {
  var limits = given
  if given.daily_rest == 1 { limits.daily_reductions = 0 }
  if limits.daily_reductions > 0 {
    limits.reduced_daily_rest = given.reduced_daily_rest.clamp(1, given.daily_rest - 1)
    limits.longer_shift = max(given.longer_shift, given.shift)
  }

  if given.weekly_rest <= given.daily_rest { limits.reduced_weekly_in_row = 0 }
  if limits.reduced_weekly_in_row > 0 {
    limits.reduced_weekly_rest =
      given.reduced_weekly_rest.clamp(given.daily_rest, given.weekly_rest - 1)
    limits.payback_weeks = max(given.payback_weeks, 1)
  }

  limits
}

// Unlike the tours above, these have any times and limits that the types allow, however absurd.
test "any valid tour is planned, or refused with reason, without a panic" (
  shows: List<Show>,
  limits: Limits,
  is_european: Bool,
  debts: List<Owed>,
) {
  var tour = Tour { places: [Place { allows_rest: true }, Place { allows_rest: false }], shows: [] }
  for given in shows.sorted_by(show => show.crew_arrives).first_items(5) {
    var show = given
    show.route.truncate(if tour.shows.is_empty() { 0 } else { 5 })
    for edit leg in show.route {
      leg.to %= 2
      if edit leg.way is :ferry(ferry) {
        ferry.sailings.retain(each => each.departs < each.arrives)
      }
    }

    show.hall = show.route.last()?.to else tour.shows.last()?.hall else 0
    show.load_out = max(show.load_out, show.crew_arrives)
    show.unloading = min(show.unloading, show.load_out - show.crew_arrives)
    tour.shows.push(show)
  }

  // The model can't try every minute of these, but any plan that it finds is a legal one.
  applied = if is_european { european } else { made_valid(limits) }
  expect_no_needless_refusal(tour, applied, model.coarse_tick(tour, applied))

  tour.debts = debts.sorted_by(debt => debt.due)
  expect_no_needless_refusal(tour, applied, model.coarse_tick(tour, applied))
}
