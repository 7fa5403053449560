// The moves that are worth trying for a truck's next task: when it starts, who drives, and which
// sailing it takes. They needn't be legal, since the truck refuses those that aren't.
import ./course { Task }
import ./service { Crossing, Timetable }
import ./truck { Move, Truck }
import ../hours { Hours }
import ../timeline { Limits, minutes_per_week }
import ../tour { Sailing, Time }

// The moves that start in time, and whether any were left out for starting later.
pub data Choices { in_time: List<Move>, has_later: Bool }

pub fn moves_for(truck: Truck, task: Task, latest_start: Int, limits: Limits) -> Choices {
  now = max(truck.ready_at, task.earliest)
  var moves: List<Move> = match task.work {
    // The stage crew is there for the load-out, so it's never put off.
    :loading(_) | :unloading(0) => [Move { start: now }]
    :unloading(_) => starts_for(truck, task, limits).map(start => Move { start })
    :road(_) => drives(truck, starts_for(truck, task, limits))
    :ferry(ferry) => match ferry.departures {
      // A timetable may be too long to make a move for every sailing.
      :timetabled(timetable) => return boardings(timetable, ferry.boarding, now, latest_start)
      :on_demand(kinds) =>
        boardings_on_demand(truck, kinds, ferry.boarding, starts_for(truck, task, limits))
    }
  }

  count = moves.size
  moves.retain(move => move.start <= latest_start)
  Choices { has_later: moves.size < count, in_time: moves }
}

// Each driver may take the wheel at each start.
fn drives(truck: Truck, starts: [Int]) -> List<Move> {
  var moves = List<Move>()
  moves.reserve(2 * starts.size)
  for start in starts {
    moves.push(Move { start })
    if truck.second is not none { moves.push(Move { start, second_drives: true }) }
  }

  moves
}

fn boardings(timetable: Timetable, boarding: Int, now: Int, latest_start: Int) -> Choices {
  (first, last) = (now + boarding, latest_start + boarding)
  sailings = timetable.departing(first, last)
  Choices {
    in_time: sailings.map(sailing => Move { start: sailing.departs - boarding, sailing }),
    has_later: timetable.still_runs_at(max(first, last + 1)),
  }
}

// Each kind of crossing may be made at each start.
fn boardings_on_demand(
  truck: Truck,
  kinds: [Crossing],
  boarding: Int,
  starts: [Int],
) -> List<Move> {
  var moves = List<Move>()
  for start in starts {
    for kind in kinds {
      // With no boarding, a break goes on through the crossing.
      for boards in Set.of([max(truck.ready_at, start - kind.minutes), start]) {
        // No timetable has a sailing that's later than any Time.
        arrives = Time.of(boards + boarding + kind.minutes) else continue
        sailing = Sailing { departs: boards + boarding, arrives, has_cabin: kind.has_cabin }
        moves.push(Move { start: boards, sailing })
      }
    }
  }

  moves
}

// The times worth starting at: at once, or as soon as some count of hours has been reset, or
// a debt paid.
fn starts_for(truck: Truck, task: Task, limits: Limits) -> List<Int> {
  var starts = List<Int>()
  starts.reserve(24)
  starts.push(truck.free_at)
  add_resets(edit starts, truck.lead.hours, truck.free_at, task, limits)
  if truck.second is some(second) {
    add_resets(edit starts, second.hours, truck.free_at, task, limits)
  }

  for edit start in starts { start = max(start, max(truck.ready_at, task.earliest)) }
  starts.sort()
  starts.dedup()
  starts
}

fn add_resets(edit starts: List<Int>, hours: Hours, now: Int, task: Task, limits: Limits) {
  if hours.driven_since_break > 0 { starts.push(now + limits.full_break - hours.pause) }

  // To save what's left of a week's driving, a road can end in the next week, or start in it. The
  // two-week limit can take that a week further.
  week = now / minutes_per_week
  has_driven = hours.weeks.driven_in(week) + hours.weeks.driven_in(week - 1) > 0
  for ending in week..=week + 1 {
    monday = (ending + 1) * minutes_per_week
    left = hours.weeks.driving_left(ending, limits)
    if task.work is :road(minutes) and left < minutes { starts.push(monday - left) }
    if has_driven { starts.push(monday) }
  }

  if task.allows_rest {
    starts.push(now + hours.shortest_rest(limits))
    starts.push(now + max(hours.shortest_rest(limits), limits.weekly_rest))
    if hours.can_reduce(limits) { starts.push(now + limits.reduced_daily_rest) }
    if hours.can_reduce_weekly(limits) { starts.push(now + limits.reduced_weekly_rest) }

    var paid = 0
    for debt in hours.owed {
      paid += debt.minutes
      starts.extend([now + limits.daily_rest + paid, now + limits.weekly_rest + paid])
    }
  }
}

// Whether a move waits for a ferry, for a stage crew, or for the next week's driving hours.
pub fn has_set_time(truck: Truck, task: Task, move: Move, limits: Limits) -> Bool {
  match task.work {
    :ferry(_) => true
    :unloading(_) | :loading(_) => move.start == task.earliest
    :road(minutes) => {
      driver = if move.second_drives and truck.second is some(second) { second } else { truck.lead }
      week = truck.free_at / minutes_per_week
      driver.hours.weeks.driving_left(week, limits) < minutes
        and move.start + minutes > (week + 1) * minutes_per_week
    }
  }
}

// How much of the wait for a move is worth keeping: none, or just enough for a rest or a full
// break.
pub fn waits_to_keep(truck: Truck, move: Move, limits: Limits) -> List<Int> {
  var waits: List<Int> = [0, truck.lead.hours.shortest_rest(limits)]
  if truck.lead.hours.can_reduce(limits) { waits.push_unique(limits.reduced_daily_rest) }

  // Brought debts may fall due within days. So the wait can also be just enough to pay some, or
  // start just in time for them.
  if truck.lead.brought_debts {
    var needed: Int = limits.daily_rest
    for debt in truck.lead.hours.owed {
      needed += debt.minutes
      waits.push(needed + max(0, move.start - debt.due))
    }
  }

  // With no boarding, a break goes on through the crossing.
  var ashore: Int = limits.full_break
  if move.sailing is some(sailing) and sailing.departs == move.start {
    ashore -= sailing.arrives - sailing.departs
  }

  for driver in [truck.lead, truck.second else truck.lead] {
    if driver.hours.driven_since_break > 0 {
      waits.push_unique(max(0, ashore - driver.hours.pause))
    }
  }

  waits
}
