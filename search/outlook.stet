// Works back from a deadline, to find what a crew needs at each point of a run to meet it. This
// pools the drivers' hours, and leaves out breaks, waits and the weekly limits. So it can admit a
// truck that won't be in time, but it doesn't rule out one that could be.
import ./capacity { Capacity }
import ./course { Task }
import ./truck { Truck }
import ../timeline { Limits }

// This is later than any run ends, and leaves room for sums.
pub const no_deadline = Int.max_value() / 2

// One way to go on: be free by `latest`, with this much left of the shift and of its driving.
data Need { latest: Int, shift: Int = 0, driving: Int = 0 }

// `needs[i]` has the ways to go on after i tasks.
pub type Outlook { capacity: Capacity, needs: List<List<Need>> }

// The truck is about to start the tasks, and has to start the last by `deadline`.
pub fn Outlook.new(truck: Truck, tasks: [Task], deadline: Int, limits: Limits) -> Outlook {
  capacity = Capacity.of_any_shift(truck, limits)
  var needs = List.filled(tasks.size + 1, List<Need>())
  needs[tasks.size].push(Need { latest: deadline + tasks[tasks.size - 1].least_minutes() })
  for index, task in reverse tasks {
    needs[index] = needs_before(task, needs[index + 1], capacity, limits)
  }

  Outlook { capacity, needs }
}

// Whether a truck that has `done` that many tasks may still meet the deadline.
pub fn Outlook.admits(self, truck: Truck, done: Size) -> Bool {
  shift_left = @capacity.shift - truck.lead.hours.shift
  driving_left = @capacity.driving_left(truck)
  @needs[done].any(
    need => truck.free_at <= need.latest
      and need.shift <= shift_left
      and need.driving <= driving_left
  )
}

// No truck that starts the task at this index any later meets the deadline.
pub fn Outlook.latest_start(self, index: Size) -> Int? { latest_of(@needs[index]) }

pub fn Outlook.longest_shift(self) -> Int { @capacity.shift }

// The soonest deadline whose outlook admits a truck that's about to start the tasks.
pub fn soonest_deadline(truck: Truck, tasks: [Task], limits: Limits) -> Int? {
  var low = tasks[tasks.size - 1].earliest, high = no_deadline, step = 0
  while low < high {
    // The answer is usually near `low`.
    deadline = low + min(step, (high - low) / 2)
    if Outlook(truck, tasks, deadline, limits).admits(truck, 0) {
      high = deadline
    } else {
      (low, step) = (deadline + 1, 2 * (deadline - low) + 1)
    }
  }

  if low < no_deadline { low } else { none }
}

fn latest_of(needs: [Need]) -> Int? { needs.max_by(need => need.latest)?.latest }

fn needs_before(task: Task, after: [Need], capacity: Capacity, limits: Limits) -> List<Need> {
  driving = if task.work is :road(minutes) { minutes } else { 0 }
  if driving > limits.driving_between_breaks { return [] }

  var needs = after.filter_map(need => Need {
    latest: try start_to_end_by(task, need.latest),
    shift: need.shift + task.least_minutes(),
    driving: need.driving + driving,
  })

  if need_for_cabin(task, after, capacity) is some(need) { needs.push(need) }

  needs.retain(need => need.shift <= capacity.shift and need.driving <= capacity.driving)
  if task.allows_rest and latest_of(needs) is some(latest) {
    resting = Need { latest: latest - capacity.rest }
    needs.retain(need => need.latest > resting.latest)
    needs.push(resting)
  }

  needs
}

// The latest that a task can start, if it's to be done by `end`.
fn start_to_end_by(task: Task, end: Int) -> Int? {
  :ferry(ferry) = task.work else return end - task.least_minutes()
  ferry.latest_boarding(end, _ => true)
}

// A crew that rests on the crossing only needs enough of its shift to board.
fn need_for_cabin(task: Task, after: [Need], capacity: Capacity) -> Need? {
  :ferry(ferry) = task.work else return none
  end = try latest_of(after)
  latest = try ferry.latest_boarding(end, crossing => crossing.offers_rest(capacity.rest))
  Need { latest, shift: ferry.boarding }
}
