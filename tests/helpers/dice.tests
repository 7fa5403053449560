// Draws tours and limits that are small enough for the model.
import random { Rng }

import ./card { week }
import ../../samples { at, lay_by, road, sailing, tour_of, truck_stop }
import ../../timeline { Limits }
import ../../tour { Ferry, Leg, Owed, Place, Sailing, Show, Tour }

pub const six_hours = 6 * 60

// The first `count` seeds, and the `known` ones, which once showed a fault in the search.
pub fn seeds(count: Size, known: List<Int> = []) -> List<Int> {
  List.filled_by(count, seed => seed) + known
}

// Every time that's drawn is a whole number of ticks, which have to divide a week.
pub type Dice { rng: Rng, pub readonly seed: Int, pub readonly tick: Int }

pub fn Dice.new(seed: Int, tick: Int) -> Dice { Dice { rng: random.new(seed), seed, tick } }

pub fn Dice.between(edit self, low: Int, high: Int) -> Int { low + @rng.below(high - low + 1) }

fn Dice.ticks(edit self, low: Int, high: Int) -> Int { @between(low, high) * @tick }

pub fn Dice.limits(edit self) -> Limits {
  // With short ticks, a week allows any one route, since the model can't wait for weeks by the
  // minute.
  is_short = @tick < six_hours
  Limits {
    driving_between_breaks: @ticks(2, 4),
    full_break: @ticks(1, 2),
    driving_per_shift: @ticks(3, 6),
    shift: @ticks(6, 9),
    daily_rest: @ticks(3, 4),
    crew_shift: @ticks(7, 13),
    crew_daily_rest: @ticks(2, 4),
    weekly_rest: @ticks(5, 8),
    between_weekly_rests: @ticks(14, 30),
    driving_per_week: @ticks(if is_short { 10 } else { 5 }, 14),
    driving_per_two_weeks: @ticks(if is_short { 10 } else { 8 }, 20),
  }
}

// Limits with one group of reductions on, or both.
pub fn Dice.reducing_limits(edit self) -> Limits {
  var limits = @limits()
  groups = @between(0, 3)
  if groups != 0 {
    limits.daily_reductions = @between(1, 3)
    limits.reduced_daily_rest = limits.daily_rest - @ticks(1, 2)
    limits.longer_shift = limits.shift + @ticks(0, 3)
  }

  if groups != 1 {
    limits.weekly_rest += @ticks(0, 4)
    limits.reduced_weekly_in_row = @between(1, 3)
    limits.reduced_weekly_rest = @minutes(limits.daily_rest, limits.weekly_rest - @tick)
    limits.payback_weeks = @between(1, 2)
  }

  limits
}

// Places 0 to 2 allow rest, and place 3 doesn't. Each show has at least `least_work` ticks of
// unloading and of loading.
pub fn Dice.tour(edit self, shows: Int, least_work: Int) -> Tour {
  var tour = Tour {
    places: List.filled_by(4, index => Place { allows_rest: index < 3 }),
    shows: [],
  }

  // However short the ticks are, a tour is likely to run through Sunday's midnight.
  var now = week + @ticks(-28, -1), hall = 0
  for index in 0..shows {
    var route = List<Leg>()
    for _ in 0..if index == 0 { 0 } else { @rng.below(6) } {
      hall = @rng.below(4)
      route.push(
        if @rng.below(6) == 0 {
          @ferry(now, hall)
        } else {
          Leg { to: hall, way: :road(@ticks(1, 2)) }
        }
      )
      now += @ticks(1, 5)
    }

    unloading = @ticks(least_work, 2)
    loading = @ticks(least_work, 1)
    load_out = now + unloading + @ticks(2, 7)
    tour.shows.push(Show { hall, route, crew_arrives: now, unloading, load_out, loading })
    now = load_out + loading
  }

  tour
}

pub fn Dice.short_tour(edit self) -> Tour { @tour(@between(2, 4), least_work: 1) }

pub fn Dice.long_tour(edit self) -> Tour { @tour(@between(1, 8), least_work: 0) }

// Gives a tour up to three debts of at most `most` minutes. They fall due during the tour, or
// within twice its length afterward.
pub fn Dice.with_debts(edit self, take tour: Tour, most: Int) -> Tour {
  (begins, ends) = (tour.shows[0].crew_arrives, tour.shows[tour.shows.size - 1].load_out)
  for _ in 0..@between(1, 3) {
    due = begins + @minutes(0, 3 * (ends - begins))
    tour.debts.push(Owed { minutes: @minutes(@tick, most), due })
  }

  tour.debts.sort_by(debt => debt.due)
  tour
}

fn Dice.ferry(edit self, around: Int, to: Size) -> Leg {
  var sailings = List<Sailing>()
  for _ in 0..4 {
    departs = max(0, around + @ticks(-3, 12))
    sailings.push(Sailing {
      departs,
      arrives: departs + @ticks(1, 4),
      has_cabin: @rng.below(2) == 0,
    })
  }

  Leg { to, way: :ferry(Ferry { boarding: @ticks(0, 1), landing: @ticks(0, 1), sailings }) }
}

// A band's tour for the European limits: mostly nightly shows, with some days off for longer hauls.
pub fn Dice.band_tour(edit self, shows: Int, most_days_off: Int) -> Tour {
  var tour = tour_of([]), day = @between(0, 6)
  for index in 0..shows {
    days_off = if @between(0, 1) == 0 { @between(0, most_days_off) } else { 0 }
    var route = List<Leg>()
    for _ in 0..if index == 0 { 0 } else { @between(0, 3 + days_off) } {
      to = if @between(0, 3) == 0 { lay_by } else { truck_stop }
      is_ferry = @between(0, 11) == 0
      route.push(if is_ferry { @daily_ferry(day, to) } else { road(@minutes(60, 270), to) })
    }

    if not route.is_empty() { route[route.size - 1].to = truck_stop }
    day += 1 + days_off
    tour.shows.push(Show {
      hall: truck_stop,
      route,
      crew_arrives: at(day, 8) + @minutes(0, 240),
      unloading: @minutes(0, 120),
      load_out: at(day, 22) + @minutes(0, 120),
      loading: @minutes(0, 120),
    })
  }

  tour
}

fn Dice.minutes(edit self, low: Int, high: Int) -> Int { @ticks(low / @tick, high / @tick) }

fn Dice.daily_ferry(edit self, first_day: Int, to: Size) -> Leg {
  (departs, minutes) = (@minutes(0, 24 * 60), @minutes(60, 14 * 60))
  sailings =
    List.filled_by(6, day => sailing(at(first_day + day, 0) + departs, minutes, minutes > 6 * 60))
  Leg { to, way: :ferry(Ferry { boarding: @minutes(0, 60), landing: @minutes(0, 60), sailings }) }
}

// One run with many ferries and few places to rest, so that its waits have to be placed with care.
pub fn Dice.ferry_run(edit self) -> Tour {
  var route = List<Leg>(), now = @tick
  for _ in 0..@between(3, 5) {
    to = if @between(0, 1) == 0 { lay_by } else { truck_stop }
    route.push(if @between(0, 2) == 0 { @ferry(now, to) } else { road(@ticks(1, 2), to) })
    now += @ticks(1, 4)
  }

  @run_along(route, 0, now)
}

// One run of long roads, which may have to wait for a new week's hours more than once.
pub fn Dice.haul(edit self) -> Tour {
  var route = List<Leg>()
  for _ in 0..@between(2, 6) { route.push(road(@ticks(1, 2))) }
  load_out = @ticks(0, week / @tick)
  @run_along(route, load_out, load_out)
}

fn Dice.run_along(edit self, take route: List<Leg>, load_out: Int, crew_arrives: Int) -> Tour {
  (loading, unloading) = (@ticks(0, 1), @ticks(0, 2))
  hall = route[route.size - 1].to
  tour_of([
    Show { hall: truck_stop, route: [], crew_arrives: 0, unloading: 0, load_out, loading },
    Show { hall, route, crew_arrives, unloading, load_out: crew_arrives + unloading, loading: 0 },
  ])
}
