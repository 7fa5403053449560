// The relief that can be added at a load-out, and what it costs.
import ./truck { Driver, Toll, Truck }
import ../timeline { Limits }

// The relief that's been added so far. Costs are compared by their first field, then the next.
pub data Cost { takeovers: Int = 0, runs_with_two: Int = 0, hired: Size = 0 }

Cost is Ordered

// The truck with the drivers for its next run.
pub data Crewing { truck: Truck, cost: Cost = Cost {} }

// The choices that keep the lead driver: alone, with the same second driver, or with a new one. A
// second driver is only for a run in which the truck `travels`.
pub fn Crewing.keeping_lead(self, travels: Bool, limits: Limits) -> List<Crewing> {
  var choices = List<Crewing>()
  if travels and @truck.second is not none { choices.push(@counting_run_with_two()) }
  if not @can_second_leave(limits) { return choices }

  alone = @without_second(limits)
  choices.push(alone)
  if travels { choices.push(alone.with_new_second()) }
  choices
}

// Whether all of the drivers could pay what they owe, if they left now.
pub fn Crewing.can_all_leave(self, limits: Limits) -> Bool {
  lead = @truck.lead

  // Debts that a driver couldn't pay even before any work have been refused.
  @can_second_leave(limits)
    and (not lead.has_started or lead.hours.can_leave(@truck.free_at, limits))
}

fn Crewing.can_second_leave(self, limits: Limits) -> Bool {
  second = @truck.second else return true
  second.hours.can_leave(@truck.free_at, limits)
}

// The choices in which a new driver takes the truck over, alone or with a new second driver.
pub fn Crewing.taken_over(self, travels: Bool, limits: Limits) -> List<Crewing> {
  require @can_all_leave(limits)

  var alone = self
  alone.cost.takeovers += 1
  alone.truck.toll = @final_toll(limits)
  alone.truck.lead = alone.hire()
  alone.truck.second = none
  alone.keeping_lead(travels, limits)
}

// The toll if all of the drivers leave now.
pub fn Crewing.final_toll(self, limits: Limits) -> Toll {
  var toll = @without_second(limits).truck.toll
  toll.count_leaving(@truck.lead, limits)
  toll
}

fn Crewing.without_second(self, limits: Limits) -> Crewing {
  var alone = self
  if alone.truck.second.take() is some(second) { alone.truck.toll.count_leaving(second, limits) }
  alone
}

fn Crewing.with_new_second(self) -> Crewing {
  var pair = @counting_run_with_two()
  pair.truck.second = pair.hire()
  pair
}

fn Crewing.counting_run_with_two(self) -> Crewing {
  Crewing { ..self, cost: Cost { ..@cost, runs_with_two: @cost.runs_with_two + 1 } }
}

// The regular driver is number 0, so relief is numbered from 1 in the order that it's hired.
fn Crewing.hire(edit self) -> Driver {
  @cost.hired += 1
  Driver { id: @cost.hired }
}
