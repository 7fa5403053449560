// Searches for the ways that one crew can do one run: where it waits, who drives, and which ferry
// it takes. The search goes a task at a time, and keeps a shortlist of trucks after each.
part probe

import ./course { Task }
import ./moves { has_set_time, moves_for, waits_to_keep }
import ./outlook { Outlook, no_deadline }
import ./reach
import ./shortlist
import ./truck { Driver, Driving, Marks, Move, Toll, Truck }
import ../hours { Hours, Weeks }
import ../timeline { Limits, minutes_per_week }

// `width` is how many trucks are kept after each task. The search looks harder before it settles
// for being late, and harder still before it gives up on the run, or on the truck with the least
// relief. If it `looks_ahead`, it keeps no truck that's bound to miss the deadline, but then it
// can't tell where a run is stuck. If it `probes`, it does that where the shortlists find no way.
table Effort | width: Size | looks_ahead: Bool | probes: Bool {
  usual      | 32          | true              | false
  probing    | 96          | true              | true
  late       | 96          | true              | false
  last       | 256         | true              | true
  blind      | 96          | false             | false
  last_blind | 256         | false             | false
}

// The search tries every sailing from every truck before it gives up. With more than this many,
// that's slow, so probes look for a hopeless task first.
const many_sailings = 250

// A way through the whole run, with a move for each task. `origin` is the index of the truck that
// it starts from.
pub data Way { origin: Size, truck: Truck, moves: List<Move>, stops: Int }

pub fn Way.last_start(self) -> Int { @moves[@moves.size - 1].start }

// No way was found past the task at this index, however late.
pub data Stuck { task: Size }

// `found` has at least one way. `too_late` means that a later deadline might have one, and `stuck`
// that none would.
type Outcome = found(List<Way>) | too_late | stuck(Size)

// The truck after `done` tasks, of which the last was `move` from the node at `parent`.
data Node {
  truck: Truck,
  done: Size = 0,
  move: Move = Move { start: 0 },
  parent: Size = 0,
  // Its waits and changes at the wheel. Among equal plans, the one with the fewest is chosen.
  stops: Int = 0,
  // How many of the latest moves are a shift of nothing but roads, which could all be made later by
  // resting longer. It's 0 once the shift has something with a set time, such as a ferry.
  movable: Size = 0,
  // The same for all of the moves since the driver joined or took a weekly rest. Making those later
  // also puts off when the next weekly rest is due.
  movable_in_week: Size = 0,
}

// With no slack, a shift that's fixed is no match for one that can still be made later.
fn Node.covers(self, other: Node, slack: Int, limits: Limits) -> Bool {
  (is_movable, is_week_movable) = (@movable > 0, @movable_in_week > 0)
  is_as_movable =
    (is_movable or other.movable == 0) and (is_week_movable or other.movable_in_week == 0)
  (toll, other_toll) = (@truck.toll, other.truck.toll)
  (is_as_movable or slack > 0)
    and @truck.covers(other.truck, slack, limits, is_movable, is_week_movable)
    and toll.minutes_cut <= other_toll.minutes_cut + slack
    and (toll.reductions - other_toll.reductions) * limits.full_break <= slack
}

type Search {
  tasks: [Task],
  limits: Limits,
  // The nodes that may lead to a way. Each comes after its parent.
  nodes: List<Node>,
  // Whether the deadline has ruled out any move.
  was_hurried: Bool = false,
}

// Finds the ways to start a run's last task soonest, from any of several trucks, of which the first
// has the least relief. It fails with the furthest task that any of them got stuck at.
pub fn soonest(trucks: [Truck], tasks: [Task], limits: Limits) -> List<Way> fails Stuck {
  // There are no trucks if nobody can do the loading.
  first = trucks.first() else fail Stuck { task: 0 }
  now = max(first.ready_at, tasks[0].earliest)
  if tasks.sum(Task.sailing_count) > many_sailings {
    refuse_if_hopeless(trucks, tasks, now, limits)
  }

  var found = first_found(trucks, tasks, now, limits)

  // A loose deadline lets slow ways crowd the shortlists, so it's tightened until none is sooner.
  while found[0].last_start() > tasks[tasks.size - 1].earliest {
    deadline = found[0].last_start() - 1
    :found(sooner) = search_all(trucks, tasks, deadline, :late, limits) else break
    found = sooner
  }

  // If the first truck's ways were only crowded out, relief would be added for nothing.
  if not found.any(way => way.origin == 0)
      and search(0, trucks[0], tasks, found[0].last_start(), :last, limits) is :found(ways) {
    found = soonest_of(ways + found)
  }

  found
}

fn soonest_of(ways: [Way]) -> List<Way> {
  best = ways.map(way => way.last_start()).min()
  ways.filter(way => way.last_start() == best)
}

fn first_found(trucks: [Truck], tasks: [Task], now: Int, limits: Limits) -> List<Way> fails Stuck {
  on_time = max(now, tasks[tasks.size - 1].earliest)
  if search_all(trucks, tasks, on_time, :usual, limits) is :found(ways) { return ways }

  // If shifts have to be full, the drivers may have just one way to share the roads, which a
  // shortlist can't tell from the others. So probes find the time to aim for.
  if soonest_probed(tasks, now, limits) is some(deadline)
      and search_all(trucks, tasks, deadline, :probing, limits) is :found(ways) {
    return ways
  }

  // Lateness is allowed a little at a time, so that hopeless ways don't crowd the shortlists.
  var allowance = 0, effort = Effort.blind
  loop {
    match take search_all(trucks, tasks, on_time + allowance, effort, limits) {
      :found(ways) => return ways
      :too_late => allowance = max(60, allowance * 3)
      :stuck(_) if effort is :blind => effort = :last_blind
      :stuck(task) => fail Stuck { task }
    }
  }
}

// Searches from each truck, and keeps the ways that start the last task soonest.
fn search_all(
  trucks: [Truck],
  tasks: [Task],
  deadline: Int,
  effort: Effort,
  limits: Limits,
) -> Outcome {
  var found = List<Way>(), furthest: Size = 0, is_hopeless = true
  for origin, truck in trucks {
    match take search(origin, truck, tasks, deadline, effort, limits) {
      :found(ways) => found.append(ways)
      :too_late => is_hopeless = false
      :stuck(task) => furthest = max(furthest, task)
    }
  }

  if not found.is_empty() { return :found(soonest_of(found)) }
  if is_hopeless { :stuck(furthest) } else { :too_late }
}

// Finds ways in which the last task starts by `deadline`.
fn search(
  origin: Size,
  start: Truck,
  tasks: [Task],
  deadline: Int,
  effort: Effort,
  limits: Limits,
) -> Outcome {
  outcome = sweep(origin, start, tasks, deadline, effort, limits)
  if outcome is not :found(_)
      and effort.probes
      and probe(start, tasks, limits, deadline) is :found(way) {
    return :found([Way { ..way, origin }])
  }

  outcome
}

// The same, by shortlists alone.
fn sweep(
  origin: Size,
  start: Truck,
  tasks: [Task],
  deadline: Int,
  effort: Effort,
  limits: Limits,
) -> Outcome {
  var state = Search { tasks, limits, nodes: [Node { truck: start }] }
  ahead = Outlook(start, tasks, deadline, limits)
  var frontier: List<Size> = [0]
  var latest_start = deadline - tasks[..tasks.size - 1].sum(task => task.least_minutes())
  var reached = List<Node>()
  for index, task in tasks {
    reached.clear()
    for parent in frontier { state.expand(parent, latest_start, edit reached) }
    if reached.is_empty() {
      return if state.was_hurried { :too_late } else { :stuck(index) }
    }

    if effort.looks_ahead {
      reached.retain(node => ahead.admits(node.truck, node.done))
      if reached.is_empty() { return :too_late }
    }

    // Stranded trucks would crowd out the others. If all are, they go on to show where it happens.
    if not reached.all(node => state.is_stranded(node)) {
      reached.retain(node => not state.is_stranded(node))
    }

    frontier = state.keep_best(reached, effort.width)
    latest_start += task.least_minutes()
  }

  :found(frontier.map(end => state.way_to(origin, end)))
}

// Adds each legal way for a node to do its next task.
fn Search.expand(edit self, parent: Size, latest_start: Int, edit reached: List<Node>) {
  before = @nodes[parent]
  choices = moves_for(before.truck, @tasks[before.done], latest_start, @limits)
  if choices.has_later { @was_hurried = true }
  for move in choices.in_time { @try_move(parent, move, edit reached) }
}

// Adds each legal way for a node to make one move.
fn Search.try_move(edit self, parent: Size, move: Move, edit reached: List<Node>) {
  @add_children(parent, move, edit reached)

  // Time that would be spent waiting for a set time can lengthen the last rest instead, or the
  // last weekly rest if there's been a daily one since.
  before = @nodes[parent]
  (movable, movable_in_week) = (before.movable, before.movable_in_week)
  if movable == 0 and movable_in_week == 0 { return }
  if not has_set_time(before.truck, @tasks[before.done], move, @limits) { return }

  wait = move.start - before.truck.free_at
  for kept in waits_to_keep(before.truck, move, @limits) {
    @postpone(parent, movable, wait - kept, move, edit reached)
    if movable_in_week > movable {
      @postpone(parent, movable_in_week, wait - kept, move, edit reached)
    }
  }
}

// Adds a node for each legal way to mark a move's rests.
fn Search.add_children(self, parent: Size, move: Move, edit reached: List<Node>) {
  if @child(parent, move) is some(node) { reached.push(node) }

  before = @nodes[parent]
  for marked in before.truck.other_markings(@tasks[before.done], move, @limits) {
    if @child(parent, marked) is some(node) { reached.push(node) }
  }
}

fn Search.child(self, parent: Size, move: Move) -> Node? {
  before = @nodes[parent]
  task = @tasks[before.done]
  truck = try before.truck.after(task, move, @limits)

  var stops = before.stops
  if move.start > before.truck.ready_at { stops += 1 }
  if move.second_drives != before.move.second_drives { stops += 1 }

  var movable = 0, movable_in_week = 0
  if task.work is :road(minutes) {
    if before.movable > 0 { movable = before.movable + 1 }
    if before.movable_in_week > 0 { movable_in_week = before.movable_in_week + 1 }
    has_waited = move.start > before.truck.free_at or not before.truck.lead.has_started
    if has_waited and truck.lead.hours.shift == minutes { movable = 1 }
    if has_waited and truck.lead.hours.since_weekly_rest == minutes { movable_in_week = 1 }
  }

  Node { truck, done: before.done + 1, move, parent, stops, movable, movable_in_week }
}

// Makes a node's last `count` moves again, `delay` minutes later, and then `next` at its own time.
fn Search.postpone(
  edit self,
  end: Size,
  count: Size,
  delay: Int,
  next: Move,
  edit reached: List<Node>,
) {
  if count == 0 or delay <= 0 { return }

  // Only the first of them has a longer wait, which may need other marks.
  (from, moves) = @trace_back(end, count)
  var rested = List<Node>()
  @add_children(
    from,
    Move { ..moves[0], start: moves[0].start + delay, wait_marks: Marks {} },
    edit rested,
  )
  for node in take rested {
    if @replay(node, moves[1..], delay) is some(at) { @add_children(at, next, edit reached) }
  }
}

// Makes `moves` after a node, `delay` minutes late, and returns where the last one is in `nodes`.
fn Search.replay(edit self, take first: Node, moves: [Move], delay: Int) -> Size? {
  @nodes.push(first)
  for move in moves {
    @nodes.push(try @child(@nodes.size - 1, Move { ..move, start: move.start + delay }))
  }

  @nodes.size - 1
}

// Returns the node that's `count` moves before `end`, and those moves.
fn Search.trace_back(self, end: Size, count: Size) -> (Size, List<Move>) {
  var moves = List<Move>(), at = end
  for _ in 0..count {
    moves.push(@nodes[at].move)
    at = @nodes[at].parent
  }

  moves.reverse()
  (at, moves)
}

fn Search.is_stranded(self, node: Node) -> Bool {
  reach.is_stranded(node.truck, @tasks[node.done..], node.movable > 0, @limits)
}

// Nodes are large, so these are sorted in their place, and settle most comparisons.
data Entry { at: Size, driving: Driving }

fn Node.rank(self) -> (Int, Toll, Int, Int) {
  (@truck.free_at, @truck.toll, @stops, @truck.strain())
}

// Stores the shortlist, and returns where it is in `nodes`. The earliest truck is always on it.
fn Search.keep_best(edit self, reached: [Node], width: Size) -> List<Size> {
  var entries =
    List.filled_by(reached.size, at => Entry { at, driving: reached[at].truck.driving() })
  entries.sort_by(entry => reached[entry.at].rank())
  kept = shortlist.choose(
    reached.size,
    width,
    shortlist.first_slack_for(@limits),
    (a, b, slack) => entries[a].driving.is_within(entries[b].driving, slack)
      and reached[entries[a].at].covers(reached[entries[b].at], slack, @limits),
  )

  first = @nodes.size
  for index in kept { @nodes.push(reached[entries[index].at]) }
  List.filled_by(kept.size, index => Size(first + index))
}

fn Search.way_to(self, origin: Size, end: Size) -> Way {
  (_, moves) = @trace_back(end, @nodes[end].done)
  Way { origin, truck: @nodes[end].truck, moves, stops: @nodes[end].stops }
}
