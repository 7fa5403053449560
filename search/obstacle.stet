// Chooses the task to blame for a run that no crew can do. It goes by probes, so it's quick even if
// the run's timetables are long.
import ./course { Task }
import ./probe { Probed, new_crew }
import ../hours { Hours }
import ../timeline { Limits, minutes_per_week }

// No crew can get past the task at this index. It's known to be the first such task if it
// `was_reached`, which means that a probe did all of those before it.
pub data Obstacle { task: Size, was_reached: Bool }

// Returns the earliest obstacle that probes can show, for any crew that joins at `now`.
pub fn find(tasks: [Task], now: Int, limits: Limits) -> Obstacle? {
  if can_be_done(tasks, now, limits) { return none }

  var task = try impassable_task(tasks, now, limits)
  while not can_be_done(tasks[..task], now, limits) {
    task = impassable_task(tasks[..task], now, limits)
      else return Obstacle { task, was_reached: false }
  }

  Obstacle { task, was_reached: true }
}

fn can_be_done(tasks: [Task], now: Int, limits: Limits) -> Bool {
  tasks.is_empty() or probe.any_trip(new_crew(now), tasks, limits) is :found(_)
}

// What can't be done even with no set times needn't be tried for every sailing.
fn impassable_task(tasks: [Task], now: Int, limits: Limits) -> Size? {
  last_obstacle(tasks.map(untimed), now, without_weeks(limits))
    else last_obstacle(tasks, now, limits)
}

// The same task with no set time.
fn untimed(task: Task) -> Task {
  :ferry(ferry) = task.work else return Task { ..task, earliest: 0 }
  Task { ..task, work: :ferry(ferry.on_demand()) }
}

// The calendar is a set time too.
fn without_weeks(limits: Limits) -> Limits {
  Limits {
    ..limits,
    driving_per_week: minutes_per_week,
    driving_per_two_weeks: 2 * minutes_per_week,
  }
}

// Returns a task that stops even a crew that joins on the way. It joins as late in the run as will
// show that, so that the sailings before then needn't be tried.
fn last_obstacle(tasks: [Task], now: Int, limits: Limits) -> Size? {
  for from in reverse 0..tasks.size {
    match probe_any_crew(tasks[from..], now, limits) {
      :found(_) => {}
      :gave_up => return none
      :no_way => {
        var task = tasks.size - 1
        while task > from and probe_any_crew(tasks[from..task], now, limits) is :no_way {
          task -= 1
        }

        return task
      }
    }
  }

  none
}

// On the way, a crew that has begun its shift can beat a new one, by resting in a short crossing.
fn probe_any_crew(tasks: [Task], now: Int, limits: Limits) -> Probed {
  rested = probe.any_trip(new_crew(now), tasks, limits)
  if rested is :no_way {
    probe.any_trip(new_crew(now, Hours { shift: 1 }), tasks, limits)
  } else {
    rested
  }
}
