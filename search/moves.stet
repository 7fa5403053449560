// The moves that are worth trying for a truck's next task: when it starts, who drives, and which
// sailing it takes. They needn't be legal, since the truck refuses those that aren't.
import ./course { Task }
import ./truck { Move, Truck }
import ../hours { Hours }
import ../timeline { Limits, minutes_per_week }
import ../tour { Ferry, Sailing, Time }

// Of the sailings after `latest_start`, this has just the first, to show that there are more.
pub fn moves_for(truck: Truck, task: Task, latest_start: Int, limits: Limits) -> List<Move> {
  now = max(truck.ready_at, task.earliest)
  match task.work {
    // The stage crew is there for the load-out, so it's never put off.
    :loading(_) | :unloading(0) => [Move { start: now }]
    :unloading(_) => starts_for(truck, task, limits).map(start => Move { start })
    :road(_) => {
      starts = starts_for(truck, task, limits)
      var moves = List<Move>()
      moves.reserve(2 * starts.size)
      for start in starts {
        moves.push(Move { start })
        if truck.second is not none { moves.push(Move { start, second_drives: true }) }
      }

      moves
    }
    :ferry(ferry) if task.sails_on_demand => moves_on_demand(truck, task, ferry, limits)
    :ferry(ferry) => {
      later = ferry.sailings[
        ferry.sailings.partition_point(each => each.departs - ferry.boarding < now)..
      ]
      in_time = later.partition_point(each => each.departs - ferry.boarding <= latest_start)
      later.first_items(in_time + 1)
        .map(sailing => Move { start: sailing.departs - ferry.boarding, sailing })
    }
  }
}

// Each kind of crossing, after each wait that's worth making.
fn moves_on_demand(truck: Truck, task: Task, ferry: Ferry, limits: Limits) -> List<Move> {
  var moves = List<Move>()
  for start in starts_for(truck, task, limits) {
    for kind in ferry.sailings {
      // With no boarding, a break goes on through the crossing.
      for boards in Set.of([max(truck.ready_at, start - kind.arrives), start]) {
        // No timetable has a sailing that's later than any Time.
        arrives = Time.of(boards + ferry.boarding + kind.arrives) else continue
        moves.push(Move {
          start: boards,
          sailing: Sailing { ..kind, departs: arrives - kind.arrives, arrives },
        })
      }
    }
  }

  moves
}

// The times worth starting at: at once, or as soon as some count of hours has been reset, or
// a debt paid.
fn starts_for(truck: Truck, task: Task, limits: Limits) -> List<Int> {
  var starts = List<Int>()
  starts.reserve(24)
  starts.push(truck.free_at)
  add_resets(edit starts, truck.lead.hours, truck.free_at, task, limits)
  if truck.second is some(second) {
    add_resets(edit starts, second.hours, truck.free_at, task, limits)
  }

  for edit start in starts { start = max(start, max(truck.ready_at, task.earliest)) }
  starts.sort()
  starts.dedup()
  starts
}

fn add_resets(edit starts: List<Int>, hours: Hours, now: Int, task: Task, limits: Limits) {
  if hours.driven_since_break > 0 { starts.push(now + limits.full_break - hours.pause) }

  // To save what's left of a week's driving, a road can end in the next week, or start in it. The
  // two-week limit can take that a week further.
  week = now / minutes_per_week
  has_driven = hours.weeks.driven_in(week) + hours.weeks.driven_in(week - 1) > 0
  for ending in week..=week + 1 {
    monday = (ending + 1) * minutes_per_week
    left = hours.weeks.driving_left(ending, limits)
    if task.work is :road(minutes) and left < minutes { starts.push(monday - left) }
    if has_driven { starts.push(monday) }
  }

  if task.allows_rest {
    starts.push(now + hours.shortest_rest(limits))
    starts.push(now + max(hours.shortest_rest(limits), limits.weekly_rest))
    if hours.can_reduce(limits) { starts.push(now + limits.reduced_daily_rest) }
    if hours.can_reduce_weekly(limits) { starts.push(now + limits.reduced_weekly_rest) }

    var paid = 0
    for debt in hours.owed {
      paid += debt.minutes
      starts.extend([now + limits.daily_rest + paid, now + limits.weekly_rest + paid])
    }
  }
}

// Whether a move waits for a ferry, for a stage crew, or for the next week's driving hours.
pub fn has_set_time(truck: Truck, task: Task, move: Move, limits: Limits) -> Bool {
  match task.work {
    :ferry(_) => true
    :unloading(_) | :loading(_) => move.start == task.earliest
    :road(minutes) => {
      driver = if move.second_drives and truck.second is some(second) { second } else { truck.lead }
      week = truck.free_at / minutes_per_week
      driver.hours.weeks.driving_left(week, limits) < minutes
        and move.start + minutes > (week + 1) * minutes_per_week
    }
  }
}

// How much of the wait for a move is worth keeping: none, or just enough for a rest or a full
// break.
pub fn waits_to_keep(truck: Truck, move: Move, limits: Limits) -> List<Int> {
  var waits: List<Int> = [0, truck.lead.hours.shortest_rest(limits)]
  if truck.lead.hours.can_reduce(limits) { waits.push_unique(limits.reduced_daily_rest) }

  // Brought debts may fall due within days. So the wait can also be just enough to pay some, or
  // start just in time for them.
  if truck.lead.brought_debts {
    var needed: Int = limits.daily_rest
    for debt in truck.lead.hours.owed {
      needed += debt.minutes
      waits.push(needed + max(0, move.start - debt.due))
    }
  }

  // With no boarding, a break goes on through the crossing.
  var ashore: Int = limits.full_break
  if move.sailing is some(sailing) and sailing.departs == move.start {
    ashore -= sailing.arrives - sailing.departs
  }

  for driver in [truck.lead, truck.second else truck.lead] {
    if driver.hours.driven_since_break > 0 {
      waits.push_unique(max(0, ashore - driver.hours.pause))
    }
  }

  waits
}
