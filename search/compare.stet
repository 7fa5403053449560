// Compares trucks at the same point of a tour, so that the search can drop those that are worse
// off. This only guides the search, so being wrong can't break a limit.
import ./truck { Truck }
import ../hours { Hours }
import ../payback
import ../timeline { Limits, minutes_per_week }

// Whether a truck is as well placed as another at the same point of the tour, give or take
// `slack` minutes on each count.
pub fn covers(
  truck: Truck,
  other: Truck,
  slack: Int,
  limits: Limits,
  is_movable: Bool = false,
  is_week_movable: Bool = false,
) -> Bool {
  head_start = other.free_at - truck.free_at
  if head_start < -slack { return false }

  // A shift that can't be moved runs on while an early truck waits for a ferry or a stage crew.
  // So does the time since a weekly rest.
  shift = if is_movable { slack } else { slack - head_start }
  since_weekly_rest = if is_week_movable { slack } else { slack - head_start }
  margin = Margin {
    slack,
    shift,
    since_weekly_rest,
    week: week_of(truck),
    other_week: week_of(other),
  }

  match (truck.second, other.second) {
    (none, none) => margin.allows(truck.lead.hours, other.lead.hours, limits)
    (some(mine), some(theirs)) => {
      margin.allows(truck.lead.hours, other.lead.hours, limits)
        and margin.allows(mine.hours, theirs.hours, limits)
    }
    else => false
  }
}

// How much more tired one driver may be than another, and which calendar week each is in.
data Margin { slack: Int, shift: Int, since_weekly_rest: Int, week: Int, other_week: Int }

// For slack to outweigh a reduction, it has to be as long as a daily rest. For a reduced weekly
// rest, it has to be as long as the time between weekly rests.
fn Margin.allows(self, hours: Hours, other: Hours, limits: Limits) -> Bool {
  hours.shift <= other.shift + @shift
    and hours.since_weekly_rest <= other.since_weekly_rest + @since_weekly_rest
    and Driving(hours, @week).excess_over(Driving(other, @other_week)) <= @slack
    and hours.weeks.driven_in(@week - 1) <= other.weeks.driven_in(@other_week - 1) + @slack
    and (hours.driven_since_break == 0 or hours.pause + @slack >= other.pause)
    and (other.was_alone or not hours.was_alone or hours.shift <= @slack)
    // A crew that has begun its shift can take a shorter rest than one that hasn't.
    and (hours.is_crew_shift() or not other.is_crew_shift() or @slack > 0)
    // So can a driver with a reduction left.
    and (hours.shift > 0 or other.shift == 0 or not other.can_reduce(limits) or @slack > 0)
    and (hours.reductions - other.reductions) * limits.daily_rest <= @slack
    and (hours.reduced_in_row - other.reduced_in_row) * limits.between_weekly_rests <= @slack
    and payback.is_as_light(hours.owed, other.owed, @slack)
}

// A driver's minutes at the wheel. These are the counts in which trucks differ most often.
data Driving { since_break: Int, in_shift: Int, in_week: Int }

fn Driving.new(hours: Hours, week: Int) -> Driving {
  Driving {
    since_break: hours.driven_since_break,
    in_shift: hours.driven_in_shift,
    in_week: hours.weeks.driven_in(week),
  }
}

// The most by which any count is higher than the other's.
fn Driving.excess_over(self, other: Driving) -> Int {
  recent = max(@since_break - other.since_break, @in_shift - other.in_shift)
  max(recent, @in_week - other.in_week)
}

// The part of a truck that settles most comparisons, which is much smaller than the whole.
pub type CrewDriving { lead: Driving, second: Driving }

// A lone driver fills both places.
pub fn CrewDriving.new(truck: Truck) -> CrewDriving {
  week = week_of(truck)
  CrewDriving {
    lead: Driving(truck.lead.hours, week),
    second: Driving((truck.second else truck.lead).hours, week),
  }
}

// If this is false, so is `covers` for the two trucks.
pub fn CrewDriving.may_cover(self, other: CrewDriving, slack: Int) -> Bool {
  max(@lead.excess_over(other.lead), @second.excess_over(other.second)) <= slack
}

// A rough total of the drivers' hours, which puts a truck ahead of those that it covers.
pub fn strain(truck: Truck) -> Int {
  week = week_of(truck)
  second = if truck.second is some(driver) { strain_on(driver.hours, week) } else { 0 }
  strain_on(truck.lead.hours, week) + second
}

fn strain_on(hours: Hours, week: Int) -> Int {
  hours.driven_since_break
    + hours.driven_in_shift
    + hours.shift
    + hours.since_weekly_rest
    + hours.weeks.driven_in(week)
    + hours.weeks.driven_in(week - 1)
}

fn week_of(truck: Truck) -> Int { truck.free_at / minutes_per_week }
