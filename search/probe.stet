// Follows one way through a run at a time, and backs up when it's stuck. Unlike a sweep, it tries
// no later sailing while an earlier one may do, so a long timetable costs it little.
import ./course { Task }
import ./moves { moves_for }
import ./outlook { Outlook, no_deadline }
import ./tree { Node, Tree, Trip }
import ./truck { Driver, Move, Toll, Truck }
import ../hours { Hours, Weeks }
import ../timeline { Limits }

// A probe gives up once this many different trucks have done the same task, or it has made this
// many moves and some more for each task and sailing.
const probe_width = 1024
const probe_moves = 50_000
const probe_moves_per_choice = 8

// `no_way` means that every move was tried.
pub type Probed = found(Trip) | no_way | gave_up

// A node, and the moves from it that are still to be tried, of which the last is next.
data Fork { node: Size, moves: List<Move> }

// Looks for any way through the tasks in which the last starts by `deadline`.
pub fn any_trip(
  start: Truck,
  tasks: [Task],
  limits: Limits,
  deadline: Int = no_deadline,
) -> Probed {
  var tree = Tree(start, tasks, limits)
  ahead = Outlook(start, tasks, deadline, limits)
  var forks: List<Fork> = [fork_at(tree, 0, ahead)]
  var seen = List.filled(tasks.size, List<Node>())
  var moves_left =
    probe_moves + probe_moves_per_choice * tasks.sum(task => 1 + task.sailing_count())
  while edit forks.last() is some(fork) {
    parent = fork.node
    move = fork.moves.pop() else {
      _ = forks.pop()
      continue
    }

    if moves_left == 0 { return :gave_up }
    moves_left -= 1

    var reached = List<Node>(), in_use = tree.nodes.size
    tree.try_move(parent, move, edit reached)
    for node in reverse reached {
      edit rivals = seen[node.done - 1]
      if not ahead.admits(node.truck, node.done) or tree.is_stranded(node) { continue }

      compared = if deadline == no_deadline { node } else { without_totals(node) }
      if rivals.find_last_where(rival => rival.covers(compared, 0, limits)) is not none { continue }
      if rivals.size == probe_width { return :gave_up }

      rivals.push(compared)
      tree.nodes.push(node)
      in_use = tree.nodes.size
      if node.done == tasks.size { return :found(tree.trip_to(in_use - 1)) }
      forks.push(fork_at(tree, in_use - 1, ahead))
    }

    // A shift that was put off to no purpose has left its nodes behind.
    tree.nodes.truncate(in_use)
  }

  :no_way
}

// The weeks' driving seldom decides whether a deadline is met, and would make a different truck of
// each way to share out the earlier shifts. So would the toll. Ignoring them can lose a way.
fn without_totals(take node: Node) -> Node {
  node.truck.toll = Toll {}
  node.truck.lead.hours.weeks = Weeks {}
  if edit node.truck.second is some(second) { second.hours.weeks = Weeks {} }
  node
}

fn fork_at(tree: Tree, node: Size, ahead: Outlook) -> Fork {
  at = tree.nodes[node]
  task = tree.tasks[at.done]
  var latest = ahead.latest_start(at.done) else return Fork { node, moves: [] }

  // A wait that can't be a rest, or lengthen an earlier one, has to fit in the shift.
  if not task.allows_rest
      and at.movable == 0
      and at.truck.lead.has_started
      and task.work is :ferry(_) {
    latest = at.truck.free_at + min(latest - at.truck.free_at, ahead.longest_shift())
  }

  Fork { node, moves: moves_for(at.truck, task, latest, tree.limits).in_time.reversed() }
}

// Two new drivers, who can do whatever others can.
pub fn new_crew(now: Int, hours: Hours = Hours {}) -> Truck {
  Truck {
    free_at: now,
    ready_at: now,
    lead: Driver { id: 0, hours },
    second: Driver { id: 1, hours },
  }
}

// The soonest that probes can get new drivers to start the last task, if they join at `now`.
pub fn soonest_last_start(tasks: [Task], now: Int, limits: Limits) -> Int? {
  crew = new_crew(now)
  bound = try outlook.soonest_deadline(crew, tasks, limits)

  // A tight deadline rules out the most, so it can find a way where a loose one gives up.
  if any_trip(crew, tasks, limits, bound) is :found(_) { return bound }

  var best: Int? = none, deadline = no_deadline
  while any_trip(crew, tasks, limits, deadline) is :found(trip) {
    best = trip.last_start()
    deadline = trip.last_start() - 1
  }

  best
}
