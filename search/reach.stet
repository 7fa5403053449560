// Looks ahead along a run, to see whether a truck can get to its next chance of a rest.
import ./capacity { Capacity }
import ./course { Task }
import ./service { Crossing }
import ./truck { Truck }
import ../timeline { Limits }

// Whether the shift has to run out during `tasks`, before there's anywhere to rest. This leaves out
// breaks and the weeks' driving, so it can miss a stranded truck, but it doesn't blame one that
// could get through. A shift that `is_movable` can still be made later, to meet a set time.
pub fn is_stranded(truck: Truck, tasks: [Task], is_movable: Bool, limits: Limits) -> Bool {
  if not truck.lead.has_started { return false }

  hours = truck.lead.hours
  capacity = Capacity.of_present_shift(truck, limits)
  var driving_left = capacity.driving_left(truck)
  var now = truck.free_at
  rest_is_due =
    now + min(capacity.shift - hours.shift, limits.between_weekly_rests - hours.since_weekly_rest)
  for task in tasks {
    if task.allows_rest { return false }

    match task.work {
      :road(minutes) => {
        now += minutes
        driving_left -= minutes
      }
      :loading(0) | :unloading(0) => {}
      :loading(minutes) | :unloading(minutes) => {
        if not is_movable { now = max(now, task.earliest) }
        now += minutes
      }
      :ferry(ferry) => {
        // Unless both the shift and the sailings have set times, there's no telling how they meet.
        if is_movable { return false }
        :timetabled(timetable) = ferry.departures else return false

        sailings = timetable.departing(now + ferry.boarding, rest_is_due)
        if sailings.any(each => Crossing.of_sailing(each).offers_rest(capacity.rest)) {
          return false
        }

        first_across = sailings.min_by(each => each.arrives) else return true
        now = first_across.arrives + ferry.landing
      }
    }

    if now > rest_is_due or driving_left < 0 { return true }
  }

  false
}
