// Plans generated tours, judges each plan by the rules in NOTES.md, and compares it with the
// model's.
import ./dice { Dice }
import ./judge
import ./model { Relief, Verdict }
import ../samples { european }
import ../timeline { Limits }
import ../tour { Place, Problem, Show, Tour }
import ../tourplan

const six_hours = 6 * 60

// Plans a tour, and judges the plan.
fn verdict_on(tour: Tour, limits: Limits) -> Verdict {
  plan = tourplan.plan(tour, limits) catch problem {
    return :stuck(run_at_fault(tour, limits, problem))
  }

  judge.judge(tour, limits, plan)
  relief = Relief {
    takeovers: plan.drivers.count(timeline => timeline.role is :takes_over),
    runs_with_two: plan.visits.count(visit => visit.has_second_driver),
    hired: plan.drivers.size - 1,
  }

  :planned(plan.visits.map(visit => visit.late_by), relief)
}

// A problem names a show, whose loading is part of the next run.
fn run_at_fault(tour: Tour, limits: Limits, problem: Problem) -> Int {
  is_ferry = problem.leg is some(leg) and tour.shows[problem.show].route[leg].way is :ferry(_)
  expect problem.reason == if is_ferry { :no_sailing } else { :beyond_limits }
  if problem.leg is not none { return problem.show }

  var unloaded = Tour { ..tour, shows: tour.shows[..problem.show + 1] }
  unloaded.shows[problem.show].loading = 0
  _ = tourplan.plan(unloaded, limits) catch _ { return problem.show }
  problem.show + 1
}

// Expects the model's refusal, or else its lateness at every show, and no relief if it has none.
// Returns whether the plan also has as little relief as the model's.
fn has_least_relief(seed: Int, tour: Tour, limits: Limits, tick: Int) -> Bool {
  found = verdict_on(tour, limits)
  best = model.best(tour, limits, tick)
  if (found, best) is (:planned(lateness, relief), :planned(least_lateness, least))
      and least.hired > 0 {
    expect (seed, lateness) == (seed, least_lateness)
    expect (seed, relief.rank()) >= (seed, least.rank())
  } else {
    expect (seed, found) == (seed, best)
  }

  found == best
}

test "every plan keeps the rules" (seed: u32) {
  var dice = Dice(seed, six_hours)
  for _ in 0..5 {
    limits = dice.limits()
    _ = verdict_on(dice.tour(dice.between(1, 8), 0), limits)
  }
}

// The search isn't exhaustive, so these comparisons have fixed seeds, and each lists exactly those
// whose plans have more relief than they need. The `known` ones once showed a fault in the search.
fn seeds(count: Size, known: List<Int> = []) -> List<Int> {
  List.filled_by(count, seed => seed) + known
}

test "a short tour has the least lateness, and then the least relief" {
  set_time_limit(120s)
  costlier = seeds(1000, [2637, 4848, 17039, 18565, 19030, 27280]).filter(seed => {
    var dice = Dice(seed, six_hours)
    limits = dice.limits()
    not has_least_relief(seed, dice.tour(dice.between(2, 4), 1), limits, dice.tick)
  })

  expect costlier == []
}

test "a late truck is as early as any one or two drivers could make it" {
  set_time_limit(120s)
  costlier = seeds(1000, [2553, 9602, 9661, 13727]).filter(seed => {
    var dice = Dice(seed, six_hours)
    limits = dice.limits()
    _ = dice.tour(dice.between(2, 4), 1)  // The test above has this one.
    not has_least_relief(seed, dice.tour(2, 1), limits, dice.tick)
  })

  expect costlier == []
}

// These have up to eight shows, whose loading or unloading may take no time.
fn costlier_long_tours(tried: [Int], tick: Int) -> List<Int> {
  tried.filter(seed => {
    var dice = Dice(seed, tick)
    limits = dice.limits()
    not has_least_relief(seed, dice.tour(dice.between(1, 8), 0), limits, tick)
  })
}

test "a long tour has the least lateness, and then the least relief" {
  set_time_limit(120s)
  known = [670, 1474, 1653, 4514, 4973, 10429, 19318, 21927, 23387, 37074]
  expect costlier_long_tours(seeds(500, known), six_hours) == [37, 91, 97, 265, 357, 444, 480]
}

test "a tour in which every minute counts has the least lateness and relief" {
  set_time_limit(120s)
  expect costlier_long_tours(seeds(300, [397, 1023, 1773]), 1)
    == [7, 37, 58, 154, 220, 238, 251, 265]
}

test "a band's nightly shows have the least lateness and relief, to the quarter hour" {
  set_time_limit(120s)
  costlier = seeds(60).filter(seed => {
    var dice = Dice(seed, 15)
    not has_least_relief(seed, dice.band_tour(dice.between(2, 12), 0), european, dice.tick)
  })

  expect costlier == [25]
}

test "a band's tour with days off has the least lateness and relief, to the hour" {
  set_time_limit(120s)
  limits = Limits { ..european, driving_between_breaks: 240, full_break: 60 }
  costlier = seeds(30).filter(seed => {
    var dice = Dice(seed, 60)
    not has_least_relief(seed, dice.band_tour(dice.between(2, 14), 2), limits, dice.tick)
  })

  expect costlier == []
}

// Unlike the tours above, these have any times and limits that the types allow, however absurd.
test "any valid tour is planned or refused without a panic" (
  shows: List<Show>,
  limits: Limits,
  is_european: Bool,
) {
  var tour = Tour { places: [Place { allows_rest: true }, Place { allows_rest: false }], shows: [] }
  for given in shows.sorted_by(show => show.crew_arrives).first_items(5) {
    var show = given
    show.route.truncate(if tour.shows.is_empty() { 0 } else { 5 })
    for edit leg in show.route {
      leg.to %= 2
      if edit leg.way is :ferry(ferry) {
        ferry.sailings.retain(each => each.departs < each.arrives)
      }
    }

    show.hall = show.route.last()?.to else tour.shows.last()?.hall else 0
    show.load_out = max(show.load_out, show.crew_arrives)
    show.unloading = min(show.unloading, show.load_out - show.crew_arrives)
    tour.shows.push(show)
  }

  _ = verdict_on(tour, if is_european { european } else { limits })
}
