// Goes through a run a task at a time, and keeps a shortlist of trucks after each. Unlike a probe,
// it ends with a choice of trips, but the only one that would do may have been crowded out.
import ./compare { CrewDriving }
import ./course { Task }
import ./moves { moves_for }
import ./outlook { Outlook }
import ./shortlist
import ./tree { Node, Tree, Trip }
import ./truck { Toll, Truck }
import ../timeline { Limits }

// `found` has at least one trip. `too_late` means that a later deadline might have one. `stuck`
// means that none would, and has the index of the task at fault.
pub type Swept = found(List<Trip>) | too_late | stuck(Size)

// Returns trips whose last task starts by `deadline`, keeping `width` trucks after each task. No
// room is wasted on one that's bound to miss the deadline, so this can't tell why it finds none.
pub fn looking_ahead(
  start: Truck,
  tasks: [Task],
  deadline: Int,
  width: Size,
  limits: Limits,
) -> List<Trip> {
  ahead = Outlook(start, tasks, deadline, limits)
  swept = sweep(start, tasks, deadline, width, limits, node => ahead.admits(node.truck, node.done))
  match take swept {
    :found(trips) => trips
    :too_late | :stuck(_) => []
  }
}

// The same without looking ahead. It misses more, but can tell a late run from one that's stuck.
pub fn blindly(start: Truck, tasks: [Task], deadline: Int, width: Size, limits: Limits) -> Swept {
  sweep(start, tasks, deadline, width, limits, _ => true)
}

fn sweep(
  start: Truck,
  tasks: [Task],
  deadline: Int,
  width: Size,
  limits: Limits,
  may_be_in_time: fn(Node) -> Bool,
) -> Swept {
  var tree = Tree(start, tasks, limits)
  var frontier: List<Size> = [0]
  var latest_start = deadline - tasks[..tasks.size - 1].sum(task => task.least_minutes())
  var reached = List<Node>()

  // Whether the deadline has ruled out any move.
  var was_hurried = false
  for index, task in tasks {
    reached.clear()
    for parent in frontier {
      choices = moves_for(tree.nodes[parent].truck, task, latest_start, limits)
      if choices.has_later { was_hurried = true }
      for move in choices.in_time { tree.try_move(parent, move, edit reached) }
    }

    if reached.is_empty() {
      return if was_hurried { :too_late } else { :stuck(index) }
    }

    reached.retain(may_be_in_time)
    if reached.is_empty() { return :too_late }

    // Stranded trucks would crowd out the others. If all are, they go on to show where it happens.
    if not reached.all(node => tree.is_stranded(node)) {
      reached.retain(node => not tree.is_stranded(node))
    }

    frontier = best_of(reached, width, limits).map(at => tree.add(reached[at]))
    latest_start += task.least_minutes()
  }

  :found(frontier.map(end => tree.trip_to(end)))
}

// Nodes are large, so these are sorted in their place, and settle most comparisons.
data Entry { at: Size, driving: CrewDriving }

fn rank_of(node: Node) -> (Int, Toll, Int, Int) {
  (node.truck.free_at, node.truck.toll, node.stops, compare.strain(node.truck))
}

// Returns the shortlist, as indexes in `reached`. The earliest truck is always on it.
fn best_of(reached: [Node], width: Size, limits: Limits) -> List<Size> {
  var entries =
    List.filled_by(reached.size, at => Entry { at, driving: CrewDriving(reached[at].truck) })
  entries.sort_by(entry => rank_of(reached[entry.at]))
  kept = shortlist.choose(
    reached.size,
    width,
    shortlist.first_slack_for(limits),
    (a, b, slack) => entries[a].driving.may_cover(entries[b].driving, slack)
      and reached[entries[a].at].covers(reached[entries[b].at], slack, limits),
  )
  kept.map(index => entries[index].at)
}
