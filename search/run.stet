// Decides which searches of one run are tried, and in what order. A sweep finds a choice of trips,
// and a probe finds just one, which a sweep may have missed.
import ./course { Task }
import ./obstacle
import ./probe
import ./sweep
import ./tree { Trip }
import ./truck { Truck }
import ../timeline { Limits }

// How many trucks a sweep keeps after each task. It's wide before the search settles for being
// late, and widest before it gives up on the run, or on the truck with the least relief.
const narrow = 32
const wide = 96
const widest = 256

// Sweeps try every sailing from every truck before they give up. With more than this many, that's
// slow, so probes look for an obstacle first.
const many_sailings = 250

// A trip, and the index of the truck that it starts from.
pub data Found { origin: Size, trip: Trip }

// No way was found past the task at this index, however late.
pub data Stuck { task: Size }

// Any of the trucks may do the tasks, of which the first can start at `begins`.
data Run { trucks: [Truck], tasks: [Task], begins: Int, limits: Limits }

// Finds the trips that start a run's last task soonest, from any of several trucks, of which the
// first has the least relief.
pub fn soonest(trucks: [Truck], tasks: [Task], limits: Limits) -> List<Found> fails Stuck {
  // There are no trucks if nobody can do the loading.
  first = trucks.first() else fail Stuck { task: 0 }
  run = Run { trucks, tasks, begins: max(first.ready_at, tasks[0].earliest), limits }
  if tasks.sum(Task.sailing_count) > many_sailings { run.refuse_if_blocked() }

  var found = run.get_through()
  run.cut_lateness(edit found)
  run.avoid_relief(edit found)
  found
}

// Fails if probes show a task that no crew can get past.
fn Run.refuse_if_blocked(self) fails Stuck {
  blocked = obstacle.find(@tasks, @begins, @limits) else return

  // If no probe got that far, the tasks before it are searched, to fail at any that's stuck.
  if not blocked.was_reached {
    _ = Run { ..self, tasks: @tasks[..blocked.task] }.get_through()
  }

  fail Stuck { task: blocked.task }
}

// Returns the first trips that are found, which may be later than they need be.
fn Run.get_through(self) -> List<Found> fails Stuck {
  @on_time() else @by_probed_deadline() else @however_late()
}

fn Run.on_time(self) -> List<Found>? { @sweep_by(@punctual_deadline(), narrow) }

// If shifts have to be full, the drivers may have just one way to share the roads, which a
// shortlist can't tell from the others. So probes find the time to aim for.
fn Run.by_probed_deadline(self) -> List<Found>? {
  deadline = try probe.soonest_last_start(@tasks, @begins, @limits)
  @from_each_truck(truck => @sweep_or_probe(truck, deadline, wide))
}

// Lateness is allowed a little at a time, so that hopeless ways don't crowd the shortlists.
fn Run.however_late(self) -> List<Found> fails Stuck {
  var allowance = 0, width: Size = wide
  loop {
    swept = @sweep_blindly_by(@punctual_deadline() + allowance, width) catch stuck {
      if width == widest { fail stuck }
      width = widest
      continue
    }

    if swept is some(found) { return found }
    allowance = max(60, allowance * 3)
  }
}

// A loose deadline lets slow ways crowd the shortlists, so it's tightened until none is sooner.
fn Run.cut_lateness(self, edit found: List<Found>) {
  while last_start(found) > @tasks[@tasks.size - 1].earliest {
    found = @sweep_by(last_start(found) - 1, wide) else break
  }
}

// If the first truck's trips were only crowded out, relief would be added for nothing.
fn Run.avoid_relief(self, edit found: List<Found>) {
  if found.any(each => each.origin == 0) { return }

  trips = @sweep_or_probe(@trucks[0], last_start(found), widest)
  if trips.is_empty() { return }
  found = trips.map(trip => Found { origin: 0, trip }) + found
  keep_soonest(edit found)
}

fn Run.punctual_deadline(self) -> Int { max(@begins, @tasks[@tasks.size - 1].earliest) }

fn Run.sweep_by(self, deadline: Int, width: Size) -> List<Found>? {
  @from_each_truck(truck => sweep.looking_ahead(truck, @tasks, deadline, width, @limits))
}

// Returns none if a later deadline might have a trip. If every truck is stuck, it fails with the
// furthest task that any of them got to.
fn Run.sweep_blindly_by(self, deadline: Int, width: Size) -> List<Found>? fails Stuck {
  var stuck_at = List<Size>()
  found = @from_each_truck(truck => {
    match take sweep.blindly(truck, @tasks, deadline, width, @limits) {
      :found(trips) => return trips
      :too_late => {}
      :stuck(task) => stuck_at.push(task)
    }

    []
  })

  if stuck_at.size == @trucks.size and stuck_at.max() is some(task) { fail Stuck { task } }
  found
}

fn Run.sweep_or_probe(self, truck: Truck, deadline: Int, width: Size) -> List<Trip> {
  trips = sweep.looking_ahead(truck, @tasks, deadline, width, @limits)
  if trips.is_empty() and probe.any_trip(truck, @tasks, @limits, deadline) is :found(trip) {
    return [trip]
  }

  trips
}

// Returns the soonest of all of the trucks' trips, or none if they have none.
fn Run.from_each_truck(self, trips_from: fn(Truck) -> List<Trip>) -> List<Found>? {
  var found = List<Found>()
  for origin, truck in @trucks {
    for trip in take trips_from(truck) { found.push(Found { origin, trip }) }
  }

  keep_soonest(edit found)
  if found.is_empty() { none } else { found }
}

fn keep_soonest(edit found: List<Found>) {
  best = found.map(each => each.trip.last_start()).min()
  found.retain(each => each.trip.last_start() == best)
}

// Only the soonest trips are kept, so they all start the last task at the same time.
fn last_start(found: [Found]) -> Int { found[0].trip.last_start() }
