// Rules that drawn tours have to keep. These need no model, so their tours can be long, and have
// any minutes.
import ./helpers/diary
import ./helpers/dice { Dice, seeds, six_hours }
import ./helpers/judge
import ./helpers/model { Relief }
import ./helpers/plans
import ./helpers/verdicts { relief_in, verdict_on }
import ../samples { european, reducing }
import ../timeline { Limits }
import ../tour { Owed, Show, Tour }
import ../tourplan { Plan }

// Each of the regular driver's rests in a plan may get a debt that it only just pays, and only just
// in time.
fn debts_that_fit(plan: Plan, limits: Limits, edit dice: Dice) -> List<Owed> {
  var debts = List<Owed>()
  for span in plan.drivers[0].spans {
    spare = span.minutes()
      - if span.mark == :weekly { limits.weekly_rest } else { limits.daily_rest }
    if span.activity is :rest and spare > 0 and dice.between(0, 1) == 0 {
      debts.push(Owed { minutes: spare, due: span.end })
    }
  }

  debts
}

test "debts that fit a tour's plan are all paid, with no more relief" {
  set_time_limit(120s)
  for seed in seeds(100) {
    var dice = Dice(seed, 1)
    tour = dice.band_tour(12, 2)
    plain = verdict_on(tour, european)
    if plain.relief is none { continue }

    debts = debts_that_fit(tourplan.plan(tour, european), european, edit dice)
    expect (seed, verdict_on(Tour { ..tour, debts }, european)) == (seed, plain)
  }
}

// The debts fall due from the tour's last load-out until weeks after it.
fn is_worse_for_debts_that_can_wait(seed: Int) -> Bool {
  var dice = Dice(seed, 1)
  limits = if seed % 4 == 3 { reducing } else { european }
  tour = dice.band_tour(dice.between(4, 12), 2)
  ends = tour.shows[tour.shows.size - 1].load_out
  var debts = List<Owed>()
  for _ in 0..dice.between(1, 3) {
    debts.push(Owed { minutes: dice.between(60, 1260), due: ends + dice.between(0, 20_000) })
  }

  debts.sort_by(debt => debt.due)
  plan = tourplan.plan(tour, limits) catch _ { return false }
  if not judge.has_room_for(debts, limits, plan) { return false }

  found = verdict_on(Tour { ..tour, debts }, limits)
  relief = found.relief else return true
  (found.lateness, relief.rank()) > (plans.lateness(plan), relief_in(plan).rank())
}

test "debts that can wait never cost lateness or relief" {
  set_time_limit(240s)
  expect seeds(600).filter(is_worse_for_debts_that_can_wait) == []
}

test "debts that can wait cost no lateness or relief, whatever the seed" (seed: u32) {
  set_time_limit(120s)
  expect not is_worse_for_debts_that_can_wait(seed)
}

fn expect_no_worse_than_unreduced(tour: Tour, limits: Limits) {
  plain = verdict_on(tour, Limits { ..limits, daily_reductions: 0, reduced_weekly_in_row: 0 })
  found = verdict_on(tour, limits)
  plain_relief = plain.relief else return
  expect found.relief is some(relief)
    and (found.lateness, relief.rank(), found.burden)
      <= (plain.lateness, plain_relief.rank(), plain.burden)
}

fn expect_short_tour_no_worse(seed: Int) {
  var dice = Dice(seed, six_hours)
  limits = dice.reducing_limits()
  tour = dice.short_tour()
  expect_no_worse_than_unreduced(tour, limits)
  expect_no_worse_than_unreduced(dice.with_debts(tour, 4 * six_hours), limits)
}

test "no tour fares worse with reductions than without" (seed: u32) {
  set_time_limit(120s)
  for offset in 0..5 { expect_short_tour_no_worse(Int(seed) * 5 + offset) }
}

test "a tour fares no worse with reductions, even if their search refuses it or does worse" {
  expect_short_tour_no_worse(each(3225, 5062, 7585, 9020, 10339, 12629, 16645))
}

test "a season in which debts fall due fares no worse with reductions" (seed: u32) {
  set_time_limit(120s)
  var dice = Dice(seed, 1)
  limits = Limits {
    ..reducing,
    reduced_weekly_in_row: dice.between(1, 3),
    payback_weeks: dice.between(1, 3),
  }

  expect_no_worse_than_unreduced(dice.band_tour(24, dice.between(1, 2)), limits)
}

// The tour that new drivers would have, if they took over for just the run to this show.
fn run_by_itself(tour: Tour, index: Size, lateness: [Int]) -> Tour {
  before = tour.shows[index - 1]
  unloaded = before.crew_arrives + lateness[index - 1] + before.unloading
  depot = Show { ..before, route: [], unloading: 0, load_out: max(before.load_out, unloaded) }
  Tour { ..tour, shows: [depot, Show { ..tour.shows[index], loading: 0 }] }
}

test "each show of a season is just as late as new drivers would make it" {
  set_time_limit(120s)
  for seed in seeds(60) {
    var dice = Dice(seed, 1)
    tour = dice.band_tour(40, 2)
    lateness = verdict_on(tour, european).lateness
    for index in 1..min(lateness.size + 1, tour.shows.size) {
      relieved = verdict_on(run_by_itself(tour, index, lateness), european)
      expect (seed, index, lateness.get(index)) == (seed, index, relieved.lateness.get(1))
    }
  }
}

// Expects a tour that's known to have a punctual plan to be on time, and returns its relief.
fn relief_when_punctual(seed: Int, drivers: Size) -> Relief? {
  tour = diary.punctual_tour(seed, european, drivers, shows: 2, most_legs: 30)
  found = verdict_on(tour, european)
  expect (seed, found.lateness) == (seed, [0, 0])
  found.relief
}

// In a wider run, a few seeds get relief all the same, such as 1220.
test "a long route that one driver has made on time gets no relief" {
  set_time_limit(120s)
  costlier = seeds(250, [727, 918]).filter(seed => relief_when_punctual(seed, 1) != Relief {})
  expect costlier == []
}

test "a long route that two drivers have made on time isn't late" {
  set_time_limit(120s)
  for seed in seeds(100, [525]) { expect relief_when_punctual(seed, 2) is not none }
}

// The crew may come before the journey that's known can get there, and then that one is late too.
fn is_needlessly_late(seed: Int) -> Bool {
  var dice = Dice(seed, 1)
  limits = [european, reducing][dice.between(0, 1)]
  var tour = diary.hurried_run(seed, limits, dice.between(2, 4), has_ferries: seed % 2 == 1)
  if dice.between(0, 1) == 0 {
    for edit place in tour.places { place.allows_rest = true }
  }

  known = max(0, dice.between(-2000, 1000))
  tour.shows[1].crew_arrives -= known
  not (verdict_on(tour, limits).lateness is [0, late_by] and late_by <= known)
}

// A wider run had no misses. README.md's two came from 20,000 harder drives, which aren't kept
// here. Those had up to five shifts, and some had roads of a few minutes.
test "a drive of several full shifts is no later than two drivers have made it" {
  set_time_limit(240s)
  expect seeds(200).filter(is_needlessly_late) == []
}

test "a late truck couldn't have been on time for a crew that came a minute before it" {
  set_time_limit(120s)
  for seed in seeds(20) {
    var tour = diary.punctual_tour(seed, european, drivers: 2, shows: 2, most_legs: 60)
    tour.shows[1].crew_arrives = tour.shows[0].load_out
    tour.shows[1].crew_arrives += verdict_on(tour, european).lateness[1] - 1
    expect (seed, verdict_on(tour, european).lateness) == (seed, [0, 1])
  }
}
