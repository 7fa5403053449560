// Plans generated tours, judges each plan by the rules in NOTES.md, and compares it with the
// model's.
import ./helpers/diary
import ./helpers/dice { Dice }
import ./helpers/judge
import ./helpers/model { Relief, Verdict }
import ../samples { european, reducing }
import ../timeline { Limits }
import ../tour { Owed, Place, Problem, Show, Tour }
import ../tourplan { Plan }

const six_hours = 6 * 60

// Plans a tour, and judges the plan.
fn verdict_on(tour: Tour, limits: Limits) -> Verdict {
  plan = tourplan.plan(tour, limits) catch problem {
    return Verdict { lateness: lateness_until(problem, tour, limits) }
  }

  judge.judge(tour, limits, plan)
  Verdict {
    lateness: plan.visits.map(visit => visit.late_by),
    relief: relief_in(plan),
    burden: judge.burden_of(tour, limits, plan),
  }
}

fn relief_in(plan: Plan) -> Relief {
  Relief {
    takeovers: plan.drivers.count(timeline => timeline.role is :takes_over),
    runs_with_two: plan.visits.count(visit => visit.has_second_driver),
    hired: plan.drivers.size - 1,
  }
}

// Returns the lateness at the shows that can be unloaded, which include all before the problem's.
fn lateness_until(problem: Problem, tour: Tour, limits: Limits) -> List<Int> {
  if problem.reason is :debt_due_too_soon { return [] }

  show = problem.show else panic("the limits and the debts are valid")
  is_ferry = problem.leg is some(leg) and tour.shows[show].route[leg].way is :ferry(_)
  expect problem.reason == if is_ferry { :no_sailing } else { :beyond_limits }

  expect tourplan.plan(Tour { ..tour, shows: tour.shows[..show + 1] }, limits) fails Problem { .. }
  plan = tourplan.plan(until_unloading(tour, show + 1), limits) catch _ {
    tourplan.plan(until_unloading(tour, show), limits) catch _ {
      panic("the problem names too late a show")
    }
  }

  plan.visits.map(visit => visit.late_by)
}

// The first `count` shows, without the last one's loading, which is part of the next run.
fn until_unloading(tour: Tour, count: Size) -> Tour {
  var shorter = Tour { ..tour, shows: tour.shows[..count] }
  if count > 0 { shorter.shows[count - 1].loading = 0 }
  shorter
}

// Expects the model's lateness at every show, a refusal only if it refuses, and no relief if it has
// none. Returns whether the plan also has as little relief as the model's, and then as little
// burden.
fn has_least_relief(seed: Int, tour: Tour, limits: Limits, tick: Int) -> Bool {
  found = verdict_on(tour, limits)
  best = model.best(tour, limits, tick)
  if found.relief is some(relief) and best.relief is some(least) and least.hired > 0 {
    expect (seed, found.lateness) == (seed, best.lateness)
    expect (seed, relief.rank()) >= (seed, least.rank())
  } else {
    expect (seed, found.lateness, found.relief) == (seed, best.lateness, best.relief)
  }

  if found.relief == best.relief { expect (seed, found.burden) >= (seed, best.burden) }
  found == best
}

// If the tour is refused, the model can't get further after the same lateness.
fn expect_no_needless_refusal(tour: Tour, limits: Limits, tick: Int) {
  found = verdict_on(tour, limits)
  if found.relief is not none { return }

  best = model.best(tour, limits, tick)
  expect best == found or best.lateness.first_items(found.lateness.size) != found.lateness
}

test "every plan keeps the rules, and every refusal is needed" (seed: u32) {
  set_time_limit(120s)
  var dice = Dice(seed, six_hours)
  for _ in 0..5 {
    limits = dice.limits()
    expect_no_needless_refusal(dice.tour(dice.between(1, 8), 0), limits, dice.tick)
  }
}

// The search isn't exhaustive, so these comparisons have fixed seeds, and each lists exactly those
// whose plans have more relief than they need. The `known` ones once showed a fault in the search.
fn seeds(count: Size, known: List<Int> = []) -> List<Int> {
  List.filled_by(count, seed => seed) + known
}

test "a short tour has the least lateness, and then the least relief" {
  set_time_limit(120s)
  costlier = seeds(1000, [2637, 4848, 17039, 18565, 19030, 27280]).filter(seed => {
    var dice = Dice(seed, six_hours)
    limits = dice.limits()
    not has_least_relief(seed, dice.tour(dice.between(2, 4), 1), limits, dice.tick)
  })

  expect costlier == []
}

test "a late truck is as early as any one or two drivers could make it" {
  set_time_limit(120s)
  costlier = seeds(1000, [2553, 9602, 9661, 13727]).filter(seed => {
    var dice = Dice(seed, six_hours)
    limits = dice.limits()
    _ = dice.tour(dice.between(2, 4), 1)  // The test above has this one.
    not has_least_relief(seed, dice.tour(2, 1), limits, dice.tick)
  })

  expect costlier == []
}

// These have up to eight shows, whose loading or unloading may take no time.
fn costlier_long_tours(tried: [Int], tick: Int) -> List<Int> {
  tried.filter(seed => {
    var dice = Dice(seed, tick)
    limits = dice.limits()
    not has_least_relief(seed, dice.tour(dice.between(1, 8), 0), limits, tick)
  })
}

test "a long tour has the least lateness, and then the least relief" {
  set_time_limit(120s)
  known = [670, 1474, 1653, 4514, 4973, 10429, 19318, 21927, 23387, 37074, 37881, 38105, 38551]
  expect costlier_long_tours(seeds(500, known), six_hours) == [37, 91, 97, 265, 357, 444, 480]
}

test "a tour in which every minute counts has the least lateness and relief" {
  set_time_limit(120s)
  expect costlier_long_tours(seeds(300, [397, 1023, 1773, 18050, 37881]), 1)
    == [37, 58, 154, 220, 238, 251, 265]
}

test "a run with many ferries and little rest has the least lateness and relief" {
  set_time_limit(480s)
  known = [
    75811, 85602, 100569, 113308, 117827, 206637, 220174, 220499, 280130, 286439, 295740, 350828,
  ]
  costlier = seeds(50_000, known).filter(seed => {
    var dice = Dice(seed, 1)
    limits = dice.limits()
    not has_least_relief(seed, dice.ferry_run(), limits, dice.tick)
  })

  expect costlier == []
}

test "a haul that takes several weeks' hours has the least lateness and relief" {
  set_time_limit(120s)
  costlier = seeds(400).filter(seed => {
    var dice = Dice(seed, six_hours)
    var limits = dice.limits()
    ticks = dice.between(2, 4)
    limits.driving_per_week = ticks * six_hours
    limits.driving_per_two_weeks = dice.between(ticks, 2 * ticks) * six_hours
    not has_least_relief(seed, dice.haul(), limits, dice.tick)
  })

  expect costlier == []
}

test "a band's nightly shows have the least lateness and relief, to the quarter hour" {
  set_time_limit(120s)
  costlier = seeds(60).filter(seed => {
    var dice = Dice(seed, 15)
    not has_least_relief(seed, dice.band_tour(dice.between(2, 12), 0), european, dice.tick)
  })

  expect costlier == [25]
}

test "a band's tour with days off has the least lateness and relief, to the hour" {
  set_time_limit(120s)
  limits = Limits { ..european, driving_between_breaks: 240, full_break: 60 }
  costlier = seeds(30).filter(seed => {
    var dice = Dice(seed, 60)
    not has_least_relief(seed, dice.band_tour(dice.between(2, 14), 2), limits, dice.tick)
  })

  expect costlier == []
}

test "with reductions, a short tour has the least lateness, relief and burden" {
  set_time_limit(480s)
  costlier = seeds(250, [345, 592, 634, 949, 2257]).filter(seed => {
    var dice = Dice(seed, six_hours)
    limits = dice.reducing_limits()
    not has_least_relief(seed, dice.tour(dice.between(2, 4), 1), limits, dice.tick)
  })

  expect costlier == [116]
}

test "with reductions, a long tour has the least lateness, relief and burden" {
  set_time_limit(120s)
  costlier = seeds(40).filter(seed => {
    var dice = Dice(seed, six_hours)
    limits = dice.reducing_limits()
    not has_least_relief(seed, dice.tour(dice.between(1, 8), 0), limits, dice.tick)
  })

  expect costlier == [11]
}

test "with reductions, a run with many ferries has the least lateness, relief and burden" {
  set_time_limit(120s)
  costlier = seeds(3000, [18707, 35676, 49261, 68129, 75890]).filter(seed => {
    var dice = Dice(seed, 1)
    limits = dice.reducing_limits()
    not has_least_relief(seed, dice.ferry_run(), limits, dice.tick)
  })

  expect costlier == []
}

test "with reductions, a band's tour has the least lateness, relief and burden, to the hour" {
  set_time_limit(120s)
  limits = Limits { ..reducing, driving_between_breaks: 240, full_break: 60 }
  costlier = seeds(10).filter(seed => {
    var dice = Dice(seed, 60)
    not has_least_relief(seed, dice.band_tour(dice.between(2, 14), 1), limits, dice.tick)
  })

  expect costlier == []
}

// Reductions are on for the odd seeds.
fn costlier_with_debts(tried: [Int], tick: Int, draw: fn(edit Dice) -> Tour) -> List<Int> {
  tried.filter(seed => {
    var dice = Dice(seed, tick)
    limits = if seed % 2 == 0 { dice.limits() } else { dice.reducing_limits() }
    tour = draw(edit dice)
    not has_least_relief(seed, dice.with_debts(tour, 4 * tick), limits, tick)
  })
}

test "with brought debts, a short tour has the least lateness, relief and burden" {
  set_time_limit(480s)
  expect costlier_with_debts(seeds(300), six_hours, (edit dice) => dice.tour(dice.between(2, 4), 1))
    == [125]
}

test "with brought debts, a long tour has the least lateness, relief and burden" {
  set_time_limit(120s)
  expect costlier_with_debts(seeds(40), six_hours, (edit dice) => dice.tour(dice.between(1, 8), 0))
    == [11]
}

test "with brought debts, a run with many ferries has the least lateness, relief and burden" {
  set_time_limit(120s)
  expect costlier_with_debts(seeds(3000, [12605, 29416]), 1, (edit dice) => dice.ferry_run())
    == [176, 1276, 2132]
}

// Each of the regular driver's rests in a plan may get a debt that it only just pays, and only just
// in time.
fn debts_that_fit(plan: Plan, limits: Limits, edit dice: Dice) -> List<Owed> {
  var debts = List<Owed>()
  for span in plan.drivers[0].spans {
    spare = span.minutes()
      - if span.mark == :weekly { limits.weekly_rest } else { limits.daily_rest }
    if span.activity is :rest and spare > 0 and dice.between(0, 1) == 0 {
      debts.push(Owed { minutes: spare, due: span.end })
    }
  }

  debts
}

test "debts that fit a tour's plan are all paid, with no more relief" {
  set_time_limit(120s)
  for seed in seeds(100) {
    var dice = Dice(seed, 1)
    tour = dice.band_tour(12, 2)
    plain = verdict_on(tour, european)
    if plain.relief is none { continue }

    debts = debts_that_fit(tourplan.plan(tour, european), european, edit dice)
    expect (seed, verdict_on(Tour { ..tour, debts }, european)) == (seed, plain)
  }
}

// The debts fall due from the tour's last load-out until weeks after it.
fn is_worse_for_debts_that_can_wait(seed: Int) -> Bool {
  var dice = Dice(seed, 1)
  limits = if seed % 4 == 3 { reducing } else { european }
  tour = dice.band_tour(dice.between(4, 12), 2)
  ends = tour.shows[tour.shows.size - 1].load_out
  var debts = List<Owed>()
  for _ in 0..dice.between(1, 3) {
    debts.push(Owed { minutes: dice.between(60, 1260), due: ends + dice.between(0, 20_000) })
  }

  debts.sort_by(debt => debt.due)
  plan = tourplan.plan(tour, limits) catch _ { return false }
  if not judge.has_room_for(debts, limits, plan) { return false }

  found = verdict_on(Tour { ..tour, debts }, limits)
  relief = found.relief else return true
  (found.lateness, relief.rank())
    > (plan.visits.map(visit => visit.late_by), relief_in(plan).rank())
}

test "debts that can wait never cost lateness or relief" {
  set_time_limit(240s)
  expect seeds(600).filter(is_worse_for_debts_that_can_wait) == []
}

test "nor do they on any other drawn tour" (seed: u32) {
  set_time_limit(120s)
  expect not is_worse_for_debts_that_can_wait(seed)
}

fn expect_no_worse_than_unreduced(tour: Tour, limits: Limits) {
  plain = verdict_on(tour, Limits { ..limits, daily_reductions: 0, reduced_weekly_in_row: 0 })
  found = verdict_on(tour, limits)
  plain_relief = plain.relief else return
  expect found.relief is some(relief)
    and (found.lateness, relief.rank(), found.burden)
      <= (plain.lateness, plain_relief.rank(), plain.burden)
}

fn expect_short_tour_no_worse(seed: Int) {
  var dice = Dice(seed, six_hours)
  limits = dice.reducing_limits()
  tour = dice.tour(dice.between(2, 4), 1)
  expect_no_worse_than_unreduced(tour, limits)
  expect_no_worse_than_unreduced(dice.with_debts(tour, 4 * six_hours), limits)
}

test "no tour fares worse with reductions than without" (seed: u32) {
  set_time_limit(120s)
  for offset in 0..5 { expect_short_tour_no_worse(Int(seed) * 5 + offset) }
}

test "nor does a tour that the search with reductions has refused, or planned worse" {
  expect_short_tour_no_worse(each(3225, 5062, 7585, 9020, 10339, 12629, 16645))
}

test "nor does a season that's long enough for debts to fall due" (seed: u32) {
  set_time_limit(120s)
  var dice = Dice(seed, 1)
  limits = Limits {
    ..reducing,
    reduced_weekly_in_row: dice.between(1, 3),
    payback_weeks: dice.between(1, 3),
  }

  expect_no_worse_than_unreduced(dice.band_tour(24, dice.between(1, 2)), limits)
}

// The tour that new drivers would have, if they took over for just the run to this show.
fn run_by_itself(tour: Tour, index: Size, lateness: [Int]) -> Tour {
  before = tour.shows[index - 1]
  unloaded = before.crew_arrives + lateness[index - 1] + before.unloading
  depot = Show { ..before, route: [], unloading: 0, load_out: max(before.load_out, unloaded) }
  Tour { ..tour, shows: [depot, Show { ..tour.shows[index], loading: 0 }] }
}

// This needs no model, so its tours can be long, and have any minutes.
test "each show of a season is just as late as new drivers would make it" {
  set_time_limit(120s)
  for seed in seeds(60) {
    var dice = Dice(seed, 1)
    tour = dice.band_tour(40, 2)
    lateness = verdict_on(tour, european).lateness
    for index in 1..min(lateness.size + 1, tour.shows.size) {
      relieved = verdict_on(run_by_itself(tour, index, lateness), european)
      expect (seed, index, lateness.get(index)) == (seed, index, relieved.lateness.get(1))
    }
  }
}

// Expects a tour that's known to have a punctual plan to be on time, and returns its relief.
fn relief_when_punctual(seed: Int, drivers: Size) -> Relief? {
  tour = diary.punctual_tour(seed, european, drivers, shows: 2, most_legs: 30)
  found = verdict_on(tour, european)
  expect (seed, found.lateness) == (seed, [0, 0])
  found.relief
}

test "a long route that one driver has made on time gets no relief" {
  set_time_limit(120s)
  costlier = seeds(250, [727, 918]).filter(seed => relief_when_punctual(seed, 1) != Relief {})
  expect costlier == []
}

test "a long route that two drivers have made on time isn't late" {
  set_time_limit(120s)
  for seed in seeds(100, [525]) { expect relief_when_punctual(seed, 2) is not none }
}

// The crew may come before the journey that's known can get there, and then that one is late too.
fn is_needlessly_late(seed: Int) -> Bool {
  var dice = Dice(seed, 1)
  limits = [european, reducing][dice.between(0, 1)]
  var tour = diary.hurried_run(seed, limits, dice.between(2, 4), has_ferries: seed % 2 == 1)
  if dice.between(0, 1) == 0 {
    for edit place in tour.places { place.allows_rest = true }
  }

  known = max(0, dice.between(-2000, 1000))
  tour.shows[1].crew_arrives -= known
  not (verdict_on(tour, limits).lateness is [0, late_by] and late_by <= known)
}

test "a drive of several full shifts is no later than two drivers have made it" {
  set_time_limit(240s)
  expect seeds(200).filter(is_needlessly_late) == []
}

test "a late truck couldn't have been on time for a crew that came a minute before it" {
  set_time_limit(120s)
  for seed in seeds(20) {
    var tour = diary.punctual_tour(seed, european, drivers: 2, shows: 2, most_legs: 60)
    tour.shows[1].crew_arrives = tour.shows[0].load_out
    tour.shows[1].crew_arrives += verdict_on(tour, european).lateness[1] - 1
    expect (seed, verdict_on(tour, european).lateness) == (seed, [0, 1])
  }
}

// Moves each number that would be refused to the nearest that isn't, or turns its group off if
// there's none.
fn made_valid(given: Limits) -> Limits {
  var limits = given
  if given.daily_rest == 1 { limits.daily_reductions = 0 }
  if limits.daily_reductions > 0 {
    limits.reduced_daily_rest = given.reduced_daily_rest.clamp(1, given.daily_rest - 1)
    limits.longer_shift = max(given.longer_shift, given.shift)
  }

  if given.weekly_rest <= given.daily_rest { limits.reduced_weekly_in_row = 0 }
  if limits.reduced_weekly_in_row > 0 {
    limits.reduced_weekly_rest =
      given.reduced_weekly_rest.clamp(given.daily_rest, given.weekly_rest - 1)
    limits.payback_weeks = max(given.payback_weeks, 1)
  }

  limits
}

// Unlike the tours above, these have any times and limits that the types allow, however absurd.
test "any valid tour is planned, or refused with reason, without a panic" (
  shows: List<Show>,
  limits: Limits,
  is_european: Bool,
  debts: List<Owed>,
) {
  var tour = Tour { places: [Place { allows_rest: true }, Place { allows_rest: false }], shows: [] }
  for given in shows.sorted_by(show => show.crew_arrives).first_items(5) {
    var show = given
    show.route.truncate(if tour.shows.is_empty() { 0 } else { 5 })
    for edit leg in show.route {
      leg.to %= 2
      if edit leg.way is :ferry(ferry) {
        ferry.sailings.retain(each => each.departs < each.arrives)
      }
    }

    show.hall = show.route.last()?.to else tour.shows.last()?.hall else 0
    show.load_out = max(show.load_out, show.crew_arrives)
    show.unloading = min(show.unloading, show.load_out - show.crew_arrives)
    tour.shows.push(show)
  }

  // The model can't try every minute of these, but any plan that it finds is a legal one.
  applied = if is_european { european } else { made_valid(limits) }
  expect_no_needless_refusal(tour, applied, model.coarse_tick(tour, applied))

  tour.debts = debts.sorted_by(debt => debt.due)
  expect_no_needless_refusal(tour, applied, model.coarse_tick(tour, applied))
}
