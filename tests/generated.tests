// Plans generated tours, judges each plan by the rules in NOTES.md, and compares it with the
// model's.
import random { Rng }

import ./judge
import ./model { tick }
import ../samples { european }
import ../timeline { Limits }
import ../tour { Ferry, Leg, Place, Sailing, Show, Tour }
import ../tourplan { Plan }

fn ticks(edit rng: Rng, low: Int, high: Int) -> Int { (low + rng.below(high - low + 1)) * tick }

fn any_limits(edit rng: Rng) -> Limits {
  Limits {
    driving_between_breaks: ticks(edit rng, 2, 4),
    full_break: ticks(edit rng, 1, 2),
    driving_per_shift: ticks(edit rng, 3, 6),
    shift: ticks(edit rng, 6, 9),
    daily_rest: ticks(edit rng, 3, 4),
    crew_shift: ticks(edit rng, 7, 13),
    crew_daily_rest: ticks(edit rng, 2, 4),
    weekly_rest: ticks(edit rng, 5, 8),
    between_weekly_rests: ticks(edit rng, 14, 30),
    driving_per_week: ticks(edit rng, 5, 14),
    driving_per_two_weeks: ticks(edit rng, 8, 20),
  }
}

// Places 0 to 2 allow rest, and place 3 doesn't. Each show has at least `least_work` ticks of
// unloading and of loading.
fn any_tour(edit rng: Rng, shows: Int, least_work: Int) -> Tour {
  var tour = Tour {
    places: List.filled_by(4, index => Place { allows_rest: index < 3 }),
    shows: [],
  }

  var now = ticks(edit rng, 0, 27), hall = 0
  for index in 0..shows {
    var route = List<Leg>()
    for _ in 0..if index == 0 { 0 } else { rng.below(6) } {
      hall = rng.below(4)
      route.push(
        if rng.below(6) == 0 {
          any_ferry(edit rng, now, hall)
        } else {
          Leg { to: hall, way: :road(ticks(edit rng, 1, 2)) }
        }
      )
      now += ticks(edit rng, 1, 5)
    }

    unloading = ticks(edit rng, least_work, 2)
    loading = ticks(edit rng, least_work, 1)
    load_out = now + unloading + ticks(edit rng, 2, 7)
    tour.shows.push(Show { hall, route, crew_arrives: now, unloading, load_out, loading })
    now = load_out + loading
  }

  tour
}

fn any_ferry(edit rng: Rng, around: Int, to: Size) -> Leg {
  var sailings = List<Sailing>()
  for _ in 0..4 {
    departs = max(0, around + ticks(edit rng, -3, 12))
    sailings.push(Sailing {
      departs,
      arrives: departs + ticks(edit rng, 1, 4),
      has_cabin: rng.below(2) == 0,
    })
  }

  Leg {
    to,
    way: :ferry(Ferry {
      boarding: ticks(edit rng, 0, 1),
      landing: ticks(edit rng, 0, 1),
      sailings,
    }),
  }
}

fn try_plan(tour: Tour, limits: Limits) -> Plan? {
  plan = tourplan.plan(tour, limits) catch problem {
    expect problem.reason is :no_sailing | :beyond_limits
    return none
  }

  judge.judge(tour, limits, plan)
  plan
}

test "every plan keeps the rules" (seed: u32) {
  var rng = random.new(seed)
  for _ in 0..5 {
    limits = any_limits(edit rng)
    tour = any_tour(edit rng, 1 + rng.below(8), 0)
    _ = try_plan(tour, limits)
  }
}

fn is_unaided(plan: Plan?) -> Bool {
  plan is some(found) and found.drivers.size == 1 and found.visits.all(visit => visit.late_by == 0)
}

// The search only tries a few lengths for each wait, so about one such tour in several thousand has
// a better plan than it finds. These comparisons therefore have fixed seeds. Those in the lists
// once showed a fault in the search.
fn seeds_with(known: [Int]) -> List<Int> { List.filled_by(1000, seed => seed) + known }

test "there's no relief or lateness if one driver can be on time" {
  set_time_limit(120s)
  for seed in seeds_with([2637, 4848, 17039, 18565, 19030, 27280]) {
    var rng = random.new(seed)
    limits = any_limits(edit rng)
    tour = any_tour(edit rng, 2 + rng.below(3), 1)
    is_possible = model.least_lateness(tour, limits, 1, 0, whole_tour: true) == 0
    expect (seed, is_unaided(try_plan(tour, limits))) == (seed, is_possible)
  }
}

test "a late truck is as early as any one or two drivers could make it" {
  set_time_limit(120s)
  for seed in seeds_with([2553, 9602, 9661, 13727]) {
    var rng = random.new(seed)
    limits = any_limits(edit rng)
    _ = any_tour(edit rng, 2 + rng.below(3), 1)  // The test above has this one.
    tour = any_tour(edit rng, 2, 1)

    patience = 10 * tick
    var best = List<Int>()
    for drivers in 1..=if tour.shows[1].route.is_empty() { 1 } else { 2 } {
      least = model.least_lateness(tour, limits, drivers, patience, whole_tour: false)
      if least is some(minutes) { best.push(minutes) }
    }

    late = try_plan(tour, limits).map(plan => plan.visits[1].late_by)
    expect (seed, if late is some(minutes) and minutes <= patience { late } else { none })
      == (seed, best.min())
  }
}

// Unlike the tours above, these have any times and limits that the types allow, however absurd.
test "any valid tour is planned or refused without a panic" (
  shows: List<Show>,
  limits: Limits,
  is_european: Bool,
) {
  var tour = Tour { places: [Place { allows_rest: true }, Place { allows_rest: false }], shows: [] }
  for given in shows.sorted_by(show => show.crew_arrives).first_items(5) {
    var show = given
    show.route.truncate(if tour.shows.is_empty() { 0 } else { 5 })
    for edit leg in show.route {
      leg.to %= 2
      if edit leg.way is :ferry(ferry) {
        ferry.sailings.retain(each => each.departs < each.arrives)
      }
    }

    show.hall = show.route.last()?.to else tour.shows.last()?.hall else 0
    show.load_out = max(show.load_out, show.crew_arrives)
    show.unloading = min(show.unloading, show.load_out - show.crew_arrives)
    tour.shows.push(show)
  }

  _ = try_plan(tour, if is_european { european } else { limits })
}
