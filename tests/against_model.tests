// Plans drawn tours, judges each plan by the rules in NOTES.md, and compares it with the model's.
// The search isn't exhaustive, so most of these tests have fixed seeds, and list exactly those that
// it misses. README.md counts the misses in wider runs, which are the same tests with more seeds.
import ./helpers/dice { Dice, seeds, six_hours }
import ./helpers/model { Verdict }
import ./helpers/verdicts { verdict_on }
import ../samples { european, reducing }
import ../timeline { Limits }
import ../tour { Owed, Place, Show, Tour }

const minute = 1
const hour = 60

// Expects the model's lateness at every show, a refusal only if it refuses, and no relief if it has
// none. Otherwise a plan may have more relief or burden than the model's, but can't beat it.
fn expect_near_best(seed: Int, found: Verdict, best: Verdict) {
  expect (seed, found.lateness) == (seed, best.lateness)
  if found.relief is some(relief) and best.relief is some(least) and least.hired > 0 {
    expect (seed, relief.rank()) >= (seed, least.rank())
  } else {
    expect (seed, found.relief) == (seed, best.relief)
  }

  if found.relief == best.relief { expect (seed, found.burden) >= (seed, best.burden) }
}

// Draws limits and then a tour from each seed, and expects its plan to be near the best. Returns
// the seeds whose plans have more relief or burden than they need.
fn misses(
  tried: [Int],
  tick: Int,
  draw_limits: fn(edit Dice) -> Limits,
  draw_tour: fn(edit Dice) -> Tour,
) -> List<Int> {
  tried.filter(seed => {
    var dice = Dice(seed, tick)
    limits = draw_limits(edit dice)
    tour = draw_tour(edit dice)
    (found, best) = (verdict_on(tour, limits), model.best(tour, limits, tick))
    expect_near_best(seed, found, best)
    found != best
  })
}

test "a short tour has the least lateness, and then the least relief" {
  set_time_limit(120s)
  known = [2637, 4848, 17039, 18565, 19030, 27280]
  expect misses(seeds(1000, known), six_hours, Dice.limits, Dice.short_tour) == []
}

// The known seeds need the dice as a short tour leaves them.
fn two_shows(edit dice: Dice) -> Tour {
  _ = dice.short_tour()
  dice.tour(2, least_work: 1)
}

test "a late truck is as early as any one or two drivers could make it" {
  set_time_limit(120s)
  expect misses(seeds(1000, [2553, 9602, 9661, 13727]), six_hours, Dice.limits, two_shows) == []
}

// In a wider run, seed 31086 gets relief where none is needed.
test "a long tour has the least lateness, and then the least relief" {
  set_time_limit(120s)
  known = [670, 1474, 1653, 4514, 4973, 10429, 19318, 21927, 23387, 37074, 37881, 38105, 38551]
  expect misses(seeds(500, known), six_hours, Dice.limits, Dice.long_tour)
    == [37, 91, 97, 265, 357, 444, 480]
}

// In a wider run, seed 1357 gets relief where none is needed.
test "a tour in which every minute counts has the least lateness and relief" {
  set_time_limit(120s)
  expect misses(seeds(300, [397, 1023, 1773, 18050, 37881]), minute, Dice.limits, Dice.long_tour)
    == [37, 58, 154, 220, 238, 251, 265]
}

// In a wider run, seed 119135 is refused though it has a plan, and 57008 and 293020 are later than
// they need be.
test "a run with many ferries and little rest has the least lateness and relief" {
  set_time_limit(480s)
  known = [
    75811, 85602, 100569, 113308, 117827, 206637, 220174, 220499, 280130, 286439, 295740, 350828,
  ]
  expect misses(seeds(50_000, known), minute, Dice.limits, Dice.ferry_run) == []
}

fn short_weeks(edit dice: Dice) -> Limits {
  var limits = dice.limits()
  ticks = dice.between(2, 4)
  limits.driving_per_week = ticks * dice.tick
  limits.driving_per_two_weeks = dice.between(ticks, 2 * ticks) * dice.tick
  limits
}

test "a haul that takes several weeks' hours has the least lateness and relief" {
  set_time_limit(120s)
  expect misses(seeds(400), six_hours, short_weeks, Dice.haul) == []
}

// A band's tour has real limits, and not drawn ones.
fn band_misses(
  tried: [Int],
  tick: Int,
  limits: Limits,
  most_shows: Int,
  most_days_off: Int,
) -> List<Int> {
  misses(
    tried,
    tick,
    (edit _dice) => limits,
    (edit dice) => dice.band_tour(dice.between(2, most_shows), most_days_off),
  )
}

fn in_whole_hours(limits: Limits) -> Limits {
  Limits { ..limits, driving_between_breaks: 4 * hour, full_break: hour }
}

test "a band's nightly shows have the least lateness and relief, to the quarter hour" {
  set_time_limit(120s)
  expect band_misses(seeds(60), hour / 4, european, most_shows: 12, most_days_off: 0) == [25]
}

test "a band's tour with days off has the least lateness and relief, to the hour" {
  set_time_limit(120s)
  limits = in_whole_hours(european)
  expect band_misses(seeds(30), hour, limits, most_shows: 14, most_days_off: 2) == []
}

// For seeds 546, 2014 and 2142, the model's soonest way leads to no plan, so README.md doesn't
// count them. The library plans two of them with a later show, and refuses the other a show sooner.
test "with reductions, a short tour has the least lateness, relief and burden" {
  set_time_limit(480s)
  known = [345, 592, 634, 949, 2257]
  expect misses(seeds(250, known), six_hours, Dice.reducing_limits, Dice.short_tour) == [116]
}

test "with reductions, a long tour has the least lateness, relief and burden" {
  set_time_limit(120s)
  expect misses(seeds(40), six_hours, Dice.reducing_limits, Dice.long_tour) == [11]
}

test "with reductions, a run with many ferries has the least lateness, relief and burden" {
  set_time_limit(120s)
  known = [18707, 35676, 49261, 68129, 75890]
  expect misses(seeds(3000, known), minute, Dice.reducing_limits, Dice.ferry_run) == []
}

// In a wider run, seed 48 gets more relief than it needs.
test "with reductions, a band's tour has the least lateness, relief and burden, to the hour" {
  set_time_limit(120s)
  limits = in_whole_hours(reducing)
  expect band_misses(seeds(10), hour, limits, most_shows: 14, most_days_off: 1) == []
}

fn reducing_if_seed_is_odd(edit dice: Dice) -> Limits {
  if dice.seed % 2 == 0 { dice.limits() } else { dice.reducing_limits() }
}

fn misses_with_debts(tried: [Int], tick: Int, draw_tour: fn(edit Dice) -> Tour) -> List<Int> {
  misses(tried, tick, reducing_if_seed_is_odd, (edit dice) => {
    tour = draw_tour(edit dice)
    dice.with_debts(tour, 4 * tick)
  })
}

test "with brought debts, a short tour has the least lateness, relief and burden" {
  set_time_limit(480s)
  expect misses_with_debts(seeds(300), six_hours, Dice.short_tour) == [125]
}

test "with brought debts, a long tour has the least lateness, relief and burden" {
  set_time_limit(120s)
  expect misses_with_debts(seeds(40), six_hours, Dice.long_tour) == [11]
}

// In a wider run, seeds 11584 and 40391 get relief where none is needed.
test "with brought debts, a run with many ferries has the least lateness, relief and burden" {
  set_time_limit(120s)
  expect misses_with_debts(seeds(3000, [12605, 29416]), minute, Dice.ferry_run) == [176, 1276, 2132]
}

// If the tour is refused, the model can't get further after the same lateness.
fn expect_no_needless_refusal(tour: Tour, limits: Limits, tick: Int) {
  found = verdict_on(tour, limits)
  if found.relief is not none { return }

  best = model.best(tour, limits, tick)
  expect best == found or best.lateness.first_items(found.lateness.size) != found.lateness
}

test "every plan keeps the rules, and every refusal is needed" (seed: u32) {
  set_time_limit(120s)
  var dice = Dice(seed, six_hours)
  for _ in 0..5 {
    limits = dice.limits()
    expect_no_needless_refusal(dice.long_tour(), limits, dice.tick)
  }
}

// Moves each number that would be refused to the nearest that isn't, or turns its group off if
// there's none.
fn made_valid(given: Limits) -> Limits {
  var limits = given
  if given.daily_rest == 1 { limits.daily_reductions = 0 }
  if limits.daily_reductions > 0 {
    limits.reduced_daily_rest = given.reduced_daily_rest.clamp(1, given.daily_rest - 1)
    limits.longer_shift = max(given.longer_shift, given.shift)
  }

  if given.weekly_rest <= given.daily_rest { limits.reduced_weekly_in_row = 0 }
  if limits.reduced_weekly_in_row > 0 {
    limits.reduced_weekly_rest =
      given.reduced_weekly_rest.clamp(given.daily_rest, given.weekly_rest - 1)
    limits.payback_weeks = max(given.payback_weeks, 1)
  }

  limits
}

// Unlike the tours above, these have any times and limits that the types allow, however absurd.
test "any valid tour is planned, or refused with reason, without a panic" (
  shows: List<Show>,
  limits: Limits,
  is_european: Bool,
  debts: List<Owed>,
) {
  var tour = Tour { places: [Place { allows_rest: true }, Place { allows_rest: false }], shows: [] }
  for given in shows.sorted_by(show => show.crew_arrives).first_items(5) {
    var show = given
    show.route.truncate(if tour.shows.is_empty() { 0 } else { 5 })
    for edit leg in show.route {
      leg.to %= 2
      if edit leg.way is :ferry(ferry) {
        ferry.sailings.retain(each => each.departs < each.arrives)
      }
    }

    show.hall = show.route.last()?.to else tour.shows.last()?.hall else 0
    show.load_out = max(show.load_out, show.crew_arrives)
    show.unloading = min(show.unloading, show.load_out - show.crew_arrives)
    tour.shows.push(show)
  }

  // The model can't try every minute of these, but any plan that it finds is a legal one.
  applied = if is_european { european } else { made_valid(limits) }
  expect_no_needless_refusal(tour, applied, model.coarse_tick(tour, applied))

  tour.debts = debts.sorted_by(debt => debt.due)
  expect_no_needless_refusal(tour, applied, model.coarse_tick(tour, applied))
}
