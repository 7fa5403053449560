// Follows one way through a run at a time, and backs up when it's stuck. Unlike the shortlists, it
// tries no later sailing while an earlier one may do, so a long timetable costs it little.
part of run

// A probe gives up once this many different trucks have done the same task, or it has made this
// many moves and some more for each task and sailing.
const probe_width = 1024
const probe_moves = 50_000
const probe_moves_per_choice = 8

// `no_way` means that every move was tried.
type Probed = found(Trip) | no_way | gave_up

// A node, and the moves from it that are still to be tried, of which the last is next.
data Fork { node: Size, moves: List<Move> }

// Looks for any way through the tasks in which the last starts by `deadline`.
fn probe(start: Truck, tasks: [Task], limits: Limits, deadline: Int = no_deadline) -> Probed {
  var tree = Tree(start, tasks, limits)
  ahead = Outlook(start, tasks, deadline, limits)
  var forks: List<Fork> = [fork_at(tree, 0, ahead)]
  var seen = List.filled(tasks.size, List<Node>())
  var moves_left =
    probe_moves + probe_moves_per_choice * tasks.sum(task => 1 + task.sailing_count())
  while edit forks.last() is some(fork) {
    parent = fork.node
    move = fork.moves.pop() else {
      _ = forks.pop()
      continue
    }

    if moves_left == 0 { return :gave_up }
    moves_left -= 1

    var reached = List<Node>(), in_use = tree.nodes.size
    tree.try_move(parent, move, edit reached)
    for node in reverse reached {
      edit rivals = seen[node.done - 1]
      if not ahead.admits(node.truck, node.done) or tree.is_stranded(node) { continue }

      compared = if deadline == no_deadline { node } else { without_totals(node) }
      if rivals.find_last_where(rival => rival.covers(compared, 0, limits)) is not none { continue }
      if rivals.size == probe_width { return :gave_up }

      rivals.push(compared)
      tree.nodes.push(node)
      in_use = tree.nodes.size
      if node.done == tasks.size { return :found(tree.trip_to(0, in_use - 1)) }
      forks.push(fork_at(tree, in_use - 1, ahead))
    }

    // A shift that was put off to no purpose has left its nodes behind.
    tree.nodes.truncate(in_use)
  }

  :no_way
}

// The weeks' driving seldom decides whether a deadline is met, and would make a different truck of
// each way to share out the earlier shifts. So would the toll. Ignoring them can lose a way.
fn without_totals(take node: Node) -> Node {
  node.truck.toll = Toll {}
  node.truck.lead.hours.weeks = Weeks {}
  if edit node.truck.second is some(second) { second.hours.weeks = Weeks {} }
  node
}

fn fork_at(tree: Tree, node: Size, ahead: Outlook) -> Fork {
  at = tree.nodes[node]
  task = tree.tasks[at.done]
  var latest = ahead.latest_start(at.done) else return Fork { node, moves: [] }

  // A wait that can't be a rest, or lengthen an earlier one, has to fit in the shift.
  if not task.allows_rest
      and at.movable == 0
      and at.truck.lead.has_started
      and task.work is :ferry(_) {
    latest = at.truck.free_at + min(latest - at.truck.free_at, ahead.longest_shift())
  }

  Fork { node, moves: moves_for(at.truck, task, latest, tree.limits).in_time.reversed() }
}

// Two new drivers, who can do whatever others can.
fn new_crew(now: Int, hours: Hours = Hours {}) -> Truck {
  Truck {
    free_at: now,
    ready_at: now,
    lead: Driver { id: 0, hours },
    second: Driver { id: 1, hours },
  }
}

// The soonest that probes can get new drivers to start the last task, if they join at `now`.
fn soonest_probed(tasks: [Task], now: Int, limits: Limits) -> Int? {
  crew = new_crew(now)
  bound = try outlook.soonest_deadline(crew, tasks, limits)

  // A tight deadline rules out the most, so it can find a way where a loose one gives up.
  if probe(crew, tasks, limits, bound) is :found(_) { return bound }

  var best: Int? = none, deadline = no_deadline
  while probe(crew, tasks, limits, deadline) is :found(trip) {
    best = trip.last_start()
    deadline = trip.last_start() - 1
  }

  best
}

// Fails at the first task that no crew can get past after `now`, if probes show that there's one.
fn refuse_if_hopeless(trucks: [Truck], tasks: [Task], now: Int, limits: Limits) fails Stuck {
  var end = tasks.size
  while end > 0 and probe(new_crew(now), tasks[..end], limits) is not :found(_) {
    obstacle = last_obstacle(tasks[..end].map(untimed), now, without_weeks(limits))
      else last_obstacle(tasks[..end], now, limits)
    end = obstacle else {
      // The search has to show whether the tasks before a hopeless one can be done.
      if end < tasks.size { _ = first_found(trucks, tasks[..end], now, limits) }
      break
    }
  }

  if end < tasks.size { fail Stuck { task: end } }
}

// The same task with no set time. What can't be done even so needn't be tried for every sailing.
fn untimed(task: Task) -> Task {
  :ferry(ferry) = task.work else return Task { ..task, earliest: 0 }
  Task { ..task, work: :ferry(ferry.on_demand()) }
}

// The calendar is a set time too.
fn without_weeks(limits: Limits) -> Limits {
  Limits {
    ..limits,
    driving_per_week: minutes_per_week,
    driving_per_two_weeks: 2 * minutes_per_week,
  }
}

// Returns a task that stops even a crew that joins on the way. It joins as late in the run as will
// show that, so that the sailings before then needn't be tried.
fn last_obstacle(tasks: [Task], now: Int, limits: Limits) -> Size? {
  for from in reverse 0..tasks.size {
    match probe_any_crew(tasks[from..], now, limits) {
      :found(_) => {}
      :gave_up => return none
      :no_way => {
        var task = tasks.size - 1
        while task > from and probe_any_crew(tasks[from..task], now, limits) is :no_way {
          task -= 1
        }

        return task
      }
    }
  }

  none
}

// On the way, a crew that has begun its shift can beat a new one, by resting in a short crossing.
fn probe_any_crew(tasks: [Task], now: Int, limits: Limits) -> Probed {
  rested = probe(new_crew(now), tasks, limits)
  if rested is :no_way { probe(new_crew(now, Hours { shift: 1 }), tasks, limits) } else { rested }
}
