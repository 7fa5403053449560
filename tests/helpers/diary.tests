// Makes up a legal journey first, and then the tour that it's exactly on time for. So the tour is
// known to have a punctual plan, however large it is for the model. It calls none of the library's
// code.
import ./card { Card, week }
import ./dice { Dice }
import ../../samples { road, sailing }
import ../../timeline { Activity, Limits }
import ../../tour { Ferry, Leg, Place, Show, Tour }

// What the crew does for some minutes. `drives` has the driver, and `idle` whether rest is allowed.
type Doing = work | drives(Int) | idle(Bool)

// The truck is at the last of the places, and there's a card for each driver.
type Diary { dice: Dice, limits: Limits, places: List<Place>, now: Int, cards: List<Card> }

fn Diary.new(seed: Int, limits: Limits, drivers: Size) -> Diary {
  var dice = Dice(seed, 1)
  now = dice.between(4 * week, 5 * week)
  var diary = Diary { dice, limits, places: [], now, cards: List.filled(drivers, Card {}) }
  _ = diary.next_place()
  diary
}

// Returns a tour that this many drivers can make on time, with no other relief.
pub fn punctual_tour(
  seed: Int,
  limits: Limits,
  drivers: Size,
  shows: Size,
  most_legs: Int,
) -> Tour {
  var diary = Diary(seed, limits, drivers)
  var made = List<Show>()
  for index in 0..shows {
    legs = if index == 0 { 0 } else { diary.dice.between(1, most_legs) }
    made.push(diary.show(legs))
  }

  Tour { places: diary.places, shows: made }
}

// Returns a run that two drivers can make on time, with little or nothing to spare. They fill each
// shift, and only stop for the shortest rests.
pub fn hurried_run(seed: Int, limits: Limits, shifts: Int, has_ferries: Bool) -> Tour {
  var diary = Diary(seed, limits, 2)
  load_out = diary.wait_then([(:work, 60)])
  depot = Show { hall: 0, route: [], crew_arrives: 0, unloading: 0, load_out, loading: 60 }

  var route = diary.full_shift(has_ferries)
  for _ in 1..shifts {
    diary.places[diary.places.size - 1].allows_rest = true
    expect diary.record([(:idle(true), limits.crew_daily_rest)])
    route += diary.full_shift(has_ferries)
  }

  hall = diary.places.size - 1
  show = Show {
    hall,
    route,
    crew_arrives: diary.now,
    unloading: 0,
    load_out: diary.now,
    loading: 0,
  }

  Tour { places: diary.places, shows: [depot, show] }
}

// Each turn at the wheel is cut into roads, by stopping places that the drivers don't use.
fn Diary.full_shift(edit self, has_ferries: Bool) -> List<Leg> {
  var legs = List<Leg>()
  for turn in 0..5 {
    if has_ferries and @dice.between(0, 5) == 0 and @sail_at_once() is some(leg) { legs.push(leg) }

    var left = @limits.driving_between_breaks - max(0, @dice.between(-40, 60))
    while left > 0 and not @record([(:drives(turn % 2), left)]) { left -= 10 }
    while left > 0 {
      minutes = min(left, @dice.between(30, 300))
      legs.push(road(minutes, @next_place()))
      left -= minutes
    }
  }

  legs
}

// Returns none if the shift has no room for the crossing.
fn Diary.sail_at_once(edit self) -> Leg? {
  gap = [60, 6 * 60, 24 * 60][@dice.between(0, 2)]
  (boarding, minutes, landing) = (@work_minutes(60), @dice.between(20, 200), @work_minutes(30))
  first = @now + boarding - 2 * 24 * 60
  if not @record([(:work, boarding), (:idle(false), minutes), (:work, landing)]) { return none }

  sailings = List.filled_by(week / gap, index => sailing(first + index * gap, minutes))
  Leg { to: @next_place(), way: :ferry(Ferry { boarding, landing, sailings }) }
}

fn Diary.show(edit self, legs: Int) -> Show {
  var route = List<Leg>()
  longest = @dice.between(30, @limits.driving_between_breaks)
  for _ in 0..legs {
    route.push(if @dice.between(0, 5) == 0 { @sail() } else { @drive(longest) })
  }

  var (unloading, loading) = (@work_minutes(120), @work_minutes(120))

  // The soonest that a second driver can join is for the first show's loading.
  if legs == 0 and @cards.size > 1 { (unloading, loading) = (0, max(loading, 1)) }
  crew_arrives = @wait_then([(:work, unloading)])
  load_out = @wait_then([(:work, loading)], least: @dice.between(6 * 60, 14 * 60))
  Show { hall: @places.size - 1, route, crew_arrives, unloading, load_out, loading }
}

fn Diary.drive(edit self, longest: Int) -> Leg {
  minutes = @dice.between(10, longest)
  driver = @dice.between(0, @cards.size - 1)
  _ = @wait_then([(:drives(driver), minutes)])
  road(minutes, @next_place())
}

// The sailing that's taken is one of a regular service, which runs for weeks on either side of it.
fn Diary.sail(edit self) -> Leg {
  gap = [30, 60, 4 * 60, 24 * 60, week][@dice.between(0, 4)]
  minutes = @dice.between(20, min(3 * gap, 20 * 60))
  has_cabin = minutes > 6 * 60
  (boarding, landing) = (@work_minutes(60), @work_minutes(60))
  departs =
    boarding + @wait_then([(:work, boarding), (:idle(has_cabin), minutes), (:work, landing)])
  sailings = List.filled_by(
    4 * week / gap,
    index => sailing(departs - 3 * week + index * gap, minutes, has_cabin),
  )
  Leg { to: @next_place(), way: :ferry(Ferry { boarding, landing, sailings }) }
}

fn Diary.work_minutes(edit self, most: Int) -> Int { max(0, @dice.between(-most / 4, most)) }

fn Diary.next_place(edit self) -> Size {
  allows_rest = @dice.between(0, 2) == 0
  @places.push(Place { allows_rest })
  @places.size - 1
}

// Waits for as long as it takes to make the jobs legal, and sometimes longer. Then it does them,
// and returns when they started. A place where the crew has to rest is made to allow it.
fn Diary.wait_then(edit self, jobs: [(Doing, Int)], least: Int = 0) -> Int {
  waits: List<Int> = [
    0,
    @limits.full_break,
    @limits.crew_daily_rest,
    @limits.daily_rest,
    @limits.weekly_rest,
    week,
    2 * week,
  ]
  first = if @dice.between(0, 9) == 0 { @dice.between(0, waits.size - 1) } else { 0 }
  extra = if @dice.between(0, 9) == 0 { @dice.between(0, 5 * 60) } else { 0 }
  for minutes in waits[first..] {
    wait = max(least, minutes + extra)
    rests = @cards.any(card => card.can_rest(wait, @limits))
    start = @now + wait
    if @record([(Doing.idle(rests), wait)] + jobs) {
      if rests { @places[@places.size - 1].allows_rest = true }
      return start
    }
  }

  panic("two weeks of rest clear every count")
}

// Returns false, and changes nothing, if the jobs break a limit.
fn Diary.record(edit self, jobs: [(Doing, Int)]) -> Bool {
  var cards = @cards, now = @now
  for (doing, minutes) in jobs {
    if minutes == 0 { continue }
    for driver, edit card in cards {
      activity: Activity = match doing {
        :work => :other_work
        :drives(at_wheel) if at_wheel == driver => :driving
        :idle(true) if card.can_rest(minutes, @limits) => :rest
        else => :on_break
      }

      mark = card.plain_mark(minutes, @limits)
      card =
        card.after(activity, mark, now, now + minutes, @cards.size == 1, @limits) else return false
    }

    now += minutes
  }

  (@cards, @now) = (cards, now)
  true
}
