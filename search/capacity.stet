// Bounds on a crew's shifts, for ruling out trucks that can't get through. A bound may be too
// generous, but never too strict.
import ./truck { Truck }
import ../timeline { Limits }

// The longest that a shift can be, the most that the drivers can drive in it between them, and the
// shortest rest after it.
pub data Capacity { shift: Int, driving: Int, rest: Int }

// The present shift only gets a reduction if there's one left. It gets two drivers' limits until
// some of it has been worked alone.
pub fn Capacity.of_present_shift(truck: Truck, limits: Limits) -> Capacity {
  hours = truck.lead.hours
  capacity_for(truck, limits, is_crewed: not hours.was_alone, can_reduce: hours.can_reduce(limits))
}

// This holds until the end of the run. So it allows for a reduction even if there's none left,
// since a weekly rest brings them back. A second driver who has just left still counts for the
// present shift, and the rest after it.
pub fn Capacity.of_any_shift(truck: Truck, limits: Limits) -> Capacity {
  is_crewed = truck.second is not none or truck.lead.hours.is_crew_shift()
  capacity_for(truck, limits, is_crewed, can_reduce: limits.daily_reductions > 0)
}

// How much more the drivers can drive between them in the present shift.
pub fn Capacity.driving_left(self, truck: Truck) -> Int {
  @driving - truck.lead.hours.driven_in_shift - (truck.second?.hours.driven_in_shift else 0)
}

fn capacity_for(truck: Truck, limits: Limits, is_crewed: Bool, can_reduce: Bool) -> Capacity {
  var most = Capacity {
    shift: limits.shift,
    driving: limits.driving_per_shift,
    rest: limits.daily_rest,
  }

  if truck.second is not none { most.driving *= 2 }
  if is_crewed {
    most.shift = max(most.shift, limits.crew_shift)
    most.rest = min(most.rest, limits.crew_daily_rest)
  }

  if can_reduce {
    most.shift = max(most.shift, limits.longer_shift)
    most.rest = min(most.rest, limits.reduced_daily_rest)
  }

  most
}
