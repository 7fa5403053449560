// Searches for the ways that one crew can do one run: where it waits, who drives, and which ferry
// it takes. The search goes a task at a time, and keeps a shortlist of trucks after each.
import ./course { Task }
import ./moves { moves_for }
import ./obstacle
import ./outlook { Outlook, no_deadline }
import ./probe
import ./shortlist
import ./tree { Node, Tree, Trip }
import ./truck { Driving, Toll, Truck }
import ../timeline { Limits }

// `width` is how many trucks are kept after each task. The search looks harder before it settles
// for being late, and harder still before it gives up on the run, or on the truck with the least
// relief. If it `looks_ahead`, it keeps no truck that's bound to miss the deadline, but then it
// can't tell where a run is stuck. If it `probes`, it does that where the shortlists find no way.
table Effort | width: Size | looks_ahead: Bool | probes: Bool {
  usual      | 32          | true              | false
  probing    | 96          | true              | true
  late       | 96          | true              | false
  last       | 256         | true              | true
  blind      | 96          | false             | false
  last_blind | 256         | false             | false
}

// The search tries every sailing from every truck before it gives up. With more than this many,
// that's slow, so probes look for a hopeless task first.
const many_sailings = 250

// No way was found past the task at this index, however late.
pub data Stuck { task: Size }

// `found` has at least one way. `too_late` means that a later deadline might have one, and `stuck`
// that none would.
type Outcome = found(List<Trip>) | too_late | stuck(Size)

// Finds the ways to start a run's last task soonest, from any of several trucks, of which the first
// has the least relief. It fails with the furthest task that any of them got stuck at.
pub fn soonest(trucks: [Truck], tasks: [Task], limits: Limits) -> List<Trip> fails Stuck {
  // There are no trucks if nobody can do the loading.
  first = trucks.first() else fail Stuck { task: 0 }
  now = max(first.ready_at, tasks[0].earliest)
  if tasks.sum(Task.sailing_count) > many_sailings {
    refuse_if_hopeless(trucks, tasks, now, limits)
  }

  var found = first_found(trucks, tasks, now, limits)

  // A loose deadline lets slow ways crowd the shortlists, so it's tightened until none is sooner.
  while found[0].last_start() > tasks[tasks.size - 1].earliest {
    deadline = found[0].last_start() - 1
    :found(sooner) = search_all(trucks, tasks, deadline, :late, limits) else break
    found = sooner
  }

  // If the first truck's ways were only crowded out, relief would be added for nothing.
  if not found.any(trip => trip.origin == 0)
      and search(0, trucks[0], tasks, found[0].last_start(), :last, limits) is :found(trips) {
    found = soonest_of(trips + found)
  }

  found
}

fn refuse_if_hopeless(trucks: [Truck], tasks: [Task], now: Int, limits: Limits) fails Stuck {
  found = obstacle.find(tasks, now, limits) else return

  // If no probe got that far, the search has to show whether it's stuck sooner.
  if not found.was_reached { _ = first_found(trucks, tasks[..found.task], now, limits) }
  fail Stuck { task: found.task }
}

fn soonest_of(trips: [Trip]) -> List<Trip> {
  best = trips.map(trip => trip.last_start()).min()
  trips.filter(trip => trip.last_start() == best)
}

fn first_found(trucks: [Truck], tasks: [Task], now: Int, limits: Limits) -> List<Trip> fails Stuck {
  on_time = max(now, tasks[tasks.size - 1].earliest)
  if search_all(trucks, tasks, on_time, :usual, limits) is :found(trips) { return trips }

  // If shifts have to be full, the drivers may have just one way to share the roads, which a
  // shortlist can't tell from the others. So probes find the time to aim for.
  if probe.soonest_last_start(tasks, now, limits) is some(deadline)
      and search_all(trucks, tasks, deadline, :probing, limits) is :found(trips) {
    return trips
  }

  // Lateness is allowed a little at a time, so that hopeless ways don't crowd the shortlists.
  var allowance = 0, effort = Effort.blind
  loop {
    match take search_all(trucks, tasks, on_time + allowance, effort, limits) {
      :found(trips) => return trips
      :too_late => allowance = max(60, allowance * 3)
      :stuck(_) if effort is :blind => effort = :last_blind
      :stuck(task) => fail Stuck { task }
    }
  }
}

// Searches from each truck, and keeps the ways that start the last task soonest.
fn search_all(
  trucks: [Truck],
  tasks: [Task],
  deadline: Int,
  effort: Effort,
  limits: Limits,
) -> Outcome {
  var found = List<Trip>(), furthest: Size = 0, is_hopeless = true
  for origin, truck in trucks {
    match take search(origin, truck, tasks, deadline, effort, limits) {
      :found(trips) => found.append(trips)
      :too_late => is_hopeless = false
      :stuck(task) => furthest = max(furthest, task)
    }
  }

  if not found.is_empty() { return :found(soonest_of(found)) }
  if is_hopeless { :stuck(furthest) } else { :too_late }
}

// Finds ways in which the last task starts by `deadline`.
fn search(
  origin: Size,
  start: Truck,
  tasks: [Task],
  deadline: Int,
  effort: Effort,
  limits: Limits,
) -> Outcome {
  outcome = sweep(origin, start, tasks, deadline, effort, limits)
  if outcome is not :found(_)
      and effort.probes
      and probe.any_trip(start, tasks, limits, deadline) is :found(trip) {
    return :found([Trip { ..trip, origin }])
  }

  outcome
}

// The same, by shortlists alone.
fn sweep(
  origin: Size,
  start: Truck,
  tasks: [Task],
  deadline: Int,
  effort: Effort,
  limits: Limits,
) -> Outcome {
  var tree = Tree(start, tasks, limits)
  ahead = Outlook(start, tasks, deadline, limits)
  var frontier: List<Size> = [0]
  var latest_start = deadline - tasks[..tasks.size - 1].sum(task => task.least_minutes())
  var reached = List<Node>()

  // Whether the deadline has ruled out any move.
  var was_hurried = false
  for index, task in tasks {
    reached.clear()
    for parent in frontier {
      choices = moves_for(tree.nodes[parent].truck, task, latest_start, limits)
      if choices.has_later { was_hurried = true }
      for move in choices.in_time { tree.try_move(parent, move, edit reached) }
    }

    if reached.is_empty() {
      return if was_hurried { :too_late } else { :stuck(index) }
    }

    if effort.looks_ahead {
      reached.retain(node => ahead.admits(node.truck, node.done))
      if reached.is_empty() { return :too_late }
    }

    // Stranded trucks would crowd out the others. If all are, they go on to show where it happens.
    if not reached.all(node => tree.is_stranded(node)) {
      reached.retain(node => not tree.is_stranded(node))
    }

    frontier = best_of(reached, effort.width, limits).map(at => tree.add(reached[at]))
    latest_start += task.least_minutes()
  }

  :found(frontier.map(end => tree.trip_to(origin, end)))
}

// Nodes are large, so these are sorted in their place, and settle most comparisons.
data Entry { at: Size, driving: Driving }

fn rank_of(node: Node) -> (Int, Toll, Int, Int) {
  (node.truck.free_at, node.truck.toll, node.stops, node.truck.strain())
}

// Returns the shortlist, as indexes in `reached`. The earliest truck is always on it.
fn best_of(reached: [Node], width: Size, limits: Limits) -> List<Size> {
  var entries =
    List.filled_by(reached.size, at => Entry { at, driving: reached[at].truck.driving() })
  entries.sort_by(entry => rank_of(reached[entry.at]))
  kept = shortlist.choose(
    reached.size,
    width,
    shortlist.first_slack_for(limits),
    (a, b, slack) => entries[a].driving.is_within(entries[b].driving, slack)
      and reached[entries[a].at].covers(reached[entries[b].at], slack, limits),
  )
  kept.map(index => entries[index].at)
}
