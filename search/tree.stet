// The moves that a search has made through one run, as a tree. Sweeps and probes both grow one.
// Where a move has to wait for a set time, the shift before it may be postponed instead.
import ./compare
import ./course { Task }
import ./moves { has_set_time, waits_to_keep }
import ./reach
import ./truck { Marks, Move, Truck }
import ../timeline { Limits }

// A way through the whole run, with a move for each task, and the truck after the last.
pub data Trip { truck: Truck, moves: List<Move>, stops: Int }

pub fn Trip.last_start(self) -> Int { @moves[@moves.size - 1].start }

// The truck after `done` tasks, of which the last was `move` from the node at `parent`.
pub data Node {
  truck: Truck,
  done: Size = 0,
  move: Move = Move { start: 0 },
  parent: Size = 0,
  // Its waits and changes at the wheel. Among equal plans, the one with the fewest is chosen.
  stops: Int = 0,
  // How many of the latest moves are a shift of nothing but roads, which could all be made later by
  // resting longer. It's 0 once the shift has something with a set time, such as a ferry.
  movable: Size = 0,
  // The same for all of the moves since the driver joined or took a weekly rest. Making those later
  // also puts off when the next weekly rest is due.
  movable_in_week: Size = 0,
}

// With no slack, a shift that's fixed is no match for one that can still be made later.
pub fn Node.covers(self, other: Node, slack: Int, limits: Limits) -> Bool {
  (is_movable, is_week_movable) = (@movable > 0, @movable_in_week > 0)
  is_as_movable =
    (is_movable or other.movable == 0) and (is_week_movable or other.movable_in_week == 0)
  (toll, other_toll) = (@truck.toll, other.truck.toll)
  (is_as_movable or slack > 0)
    and compare.covers(@truck, other.truck, slack, limits, is_movable, is_week_movable)
    and toll.minutes_cut <= other_toll.minutes_cut + slack
    and (toll.reductions - other_toll.reductions) * limits.full_break <= slack
}

// Each node comes after its parent, and the first is the truck that starts the run.
pub data Tree { tasks: [Task], limits: Limits, nodes: List<Node> }

pub fn Tree.new(start: Truck, tasks: [Task], limits: Limits) -> Tree {
  Tree { tasks, limits, nodes: [Node { truck: start }] }
}

// Keeps a node, and returns where it is in `nodes`.
pub fn Tree.add(edit self, take node: Node) -> Size {
  @nodes.push(node)
  @nodes.size - 1
}

pub fn Tree.is_stranded(self, node: Node) -> Bool {
  reach.is_stranded(node.truck, @tasks[node.done..], node.movable > 0, @limits)
}

pub fn Tree.trip_to(self, end: Size) -> Trip {
  (_, moves) = @trace_back(end, @nodes[end].done)
  Trip { truck: @nodes[end].truck, moves, stops: @nodes[end].stops }
}

// Adds to `reached` each legal way for a node to make one move. Those aren't in the tree yet, but
// any postponed moves that lead to them are.
pub fn Tree.try_move(edit self, parent: Size, move: Move, edit reached: List<Node>) {
  @add_children(parent, move, edit reached)

  // Time that would be spent waiting for a set time can lengthen the last rest instead, or the
  // last weekly rest if there's been a daily one since.
  before = @nodes[parent]
  (movable, movable_in_week) = (before.movable, before.movable_in_week)
  if movable == 0 and movable_in_week == 0 { return }
  if not has_set_time(before.truck, @tasks[before.done], move, @limits) { return }

  wait = move.start - before.truck.free_at
  for kept in waits_to_keep(before.truck, move, @limits) {
    @postpone(parent, movable, wait - kept, move, edit reached)
    if movable_in_week > movable {
      @postpone(parent, movable_in_week, wait - kept, move, edit reached)
    }
  }
}

// Adds a node for each legal way to mark a move's rests.
fn Tree.add_children(self, parent: Size, move: Move, edit reached: List<Node>) {
  if @child(parent, move) is some(node) { reached.push(node) }

  before = @nodes[parent]
  for marked in before.truck.other_markings(@tasks[before.done], move, @limits) {
    if @child(parent, marked) is some(node) { reached.push(node) }
  }
}

fn Tree.child(self, parent: Size, move: Move) -> Node? {
  before = @nodes[parent]
  task = @tasks[before.done]
  truck = try before.truck.after(task, move, @limits)

  var stops = before.stops
  if move.start > before.truck.ready_at { stops += 1 }
  if move.second_drives != before.move.second_drives { stops += 1 }

  var movable = 0, movable_in_week = 0
  if task.work is :road(minutes) {
    if before.movable > 0 { movable = before.movable + 1 }
    if before.movable_in_week > 0 { movable_in_week = before.movable_in_week + 1 }
    has_waited = move.start > before.truck.free_at or not before.truck.lead.has_started
    if has_waited and truck.lead.hours.shift == minutes { movable = 1 }
    if has_waited and truck.lead.hours.since_weekly_rest == minutes { movable_in_week = 1 }
  }

  Node { truck, done: before.done + 1, move, parent, stops, movable, movable_in_week }
}

// Makes a node's last `count` moves again, `delay` minutes later, and then `next` at its own time.
fn Tree.postpone(
  edit self,
  end: Size,
  count: Size,
  delay: Int,
  next: Move,
  edit reached: List<Node>,
) {
  if count == 0 or delay <= 0 { return }

  // Only the first of them has a longer wait, which may need other marks.
  (from, moves) = @trace_back(end, count)
  var rested = List<Node>()
  @add_children(
    from,
    Move { ..moves[0], start: moves[0].start + delay, wait_marks: Marks {} },
    edit rested,
  )
  for node in take rested {
    if @replay(node, moves[1..], delay) is some(at) { @add_children(at, next, edit reached) }
  }
}

// Makes `moves` after a node, `delay` minutes late, and returns where the last one is in `nodes`.
fn Tree.replay(edit self, take first: Node, moves: [Move], delay: Int) -> Size? {
  var at = @add(first)
  for move in moves {
    at = @add(try @child(at, Move { ..move, start: move.start + delay }))
  }

  at
}

// Returns the node that's `count` moves before `end`, and those moves.
fn Tree.trace_back(self, end: Size, count: Size) -> (Size, List<Move>) {
  var moves = List<Move>(), at = end
  for _ in 0..count {
    moves.push(@nodes[at].move)
    at = @nodes[at].parent
  }

  moves.reverse()
  (at, moves)
}
