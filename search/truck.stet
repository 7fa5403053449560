// The truck and its drivers between two tasks, and how a task changes them.
import ./course { Task }
import ../hours { Hours }
import ../itinerary { Job, Step }
import ../roster
import ../timeline { Limits, Mark }
import ../tour { Sailing }

// A driver's timeline begins with their first work, so a wait before that isn't theirs.
pub data Driver {
  id: Size,
  hours: Hours = Hours {},
  has_started: Bool = false,
  brought_debts: Bool = false,
}

// What reductions have cost the drivers so far. Tolls are compared by their first field, then the
// next. A debt only counts as left owing once its driver has gone.
pub data Toll { minutes_cut: Int = 0, left_owing: Int = 0, reductions: Int = 0 }

Toll is Ordered

pub data Truck {
  // When its last step ended.
  free_at: Int,
  // The earliest that its next task can start. This is later than `free_at` after a show at which
  // the drivers have no work, since that doesn't interrupt their rest.
  ready_at: Int,
  lead: Driver,
  second: Driver? = none,
  toll: Toll = Toll {},
}

// The marks that the drivers choose for a rest, instead of the usual ones.
pub data Marks { lead: Mark? = none, second: Mark? = none }

// One way to do a task. `second_drives` is only for a road, and `sailing` is only for a ferry.
pub data Move {
  start: Int,
  second_drives: Bool = false,
  sailing: Sailing? = none,
  wait_marks: Marks = Marks {},
  cabin_marks: Marks = Marks {},
}

pub fn Move.marks_for(self, step: Step) -> Marks {
  match step.job {
    :waiting => @wait_marks
    :crossing => @cabin_marks
    else => Marks {}
  }
}

// Returns the truck after the task, or none if doing it that way breaks a driver's limits.
pub fn Truck.after(self, task: Task, move: Move, limits: Limits) -> Truck? {
  var next = copy self
  var is_legal = true
  @each_step(task, move, step => {
    is_legal = is_legal and next.take_step(step, move.marks_for(step), limits)
  })

  next.ready_at = max(next.free_at, move.start)
  if is_legal { next } else { none }
}

// Returns the move with each choice of marks for its rests, apart from the usual one.
pub fn Truck.other_markings(self, task: Task, move: Move, limits: Limits) -> List<Move> {
  if task.work is :loading(0) | :unloading(0) { return [] }

  // Without reductions, only a brought debt gives a choice, and a second driver has none.
  if not limits.allows_reductions() and @lead.hours.owed.is_empty() { return [] }

  var moves =
    @other_marks(@wait_for(task, move.start), limits).map(wait_marks => Move { ..move, wait_marks })
  if move.sailing?.has_cabin != true { return moves }

  // The choices in the cabin depend on the one at the port.
  for marked in moves + [move] {
    var truck = copy self, is_legal = true
    @each_step(task, marked, step => {
      if is_legal and step.job is :crossing {
        for cabin_marks in truck.other_marks(step, limits) {
          moves.push(Move { ..marked, cabin_marks })
        }
      }

      is_legal = is_legal and truck.take_step(step, marked.marks_for(step), limits)
    })
  }

  moves
}

fn Truck.other_marks(self, step: Step, limits: Limits) -> List<Marks> {
  if not step.offers_rest() { return [] }

  lead = @lead.other_mark(step, limits)
  second = if @second is some(driver) { driver.other_mark(step, limits) } else { none }
  match (lead, second) {
    (none, none) => []
    (some(_), some(_)) => [Marks { lead }, Marks { second }, Marks { lead, second }]
    else => [Marks { lead, second }]
  }
}

fn Driver.is_aboard(self, step: Step) -> Bool { step.driver == @id or step.co_driver == @id }

fn Driver.other_mark(self, step: Step, limits: Limits) -> Mark? {
  if @is_aboard(step) { @hours.other_mark(step.start, step.end, limits) } else { none }
}

// Visits the steps that a move is made of, starting with any wait before it.
pub fn Truck.each_step(self, task: Task, move: Move, visit: fn(Step)) {
  require move.start >= max(@ready_at, task.earliest)

  if task.work is :loading(0) | :unloading(0) { return }
  if move.start > @free_at { visit(@wait_for(task, move.start)) }

  work = Step {
    start: move.start,
    end: move.start,
    job: :waiting,
    from: task.from,
    to: task.to,
    allows_rest: false,
    driver: if move.second_drives { @second?.id } else { @lead.id },
    co_driver: if move.second_drives { @lead.id } else { @second?.id },
  }

  match task.work {
    :unloading(minutes) => visit(Step { ..work, job: :unloading, end: move.start + minutes })
    :loading(minutes) => visit(Step { ..work, job: :loading, end: move.start + minutes })
    :road(minutes) => visit(Step { ..work, job: :road, end: move.start + minutes })
    :ferry(ferry) => {
      Sailing { departs, arrives, has_cabin } = move.sailing else panic("a ferry needs a sailing")
      landed = arrives + ferry.landing
      if departs > move.start {
        visit(Step { ..work, job: :boarding, end: departs, to: task.from })
      }

      visit(Step { ..work, job: :crossing, start: departs, end: arrives, allows_rest: has_cabin })
      if landed > arrives {
        visit(Step { ..work, job: :landing, start: arrives, end: landed, from: task.to })
      }
    }
  }
}

fn Truck.wait_for(self, task: Task, end: Int) -> Step {
  Step {
    start: @free_at,
    end,
    job: :waiting,
    from: task.from,
    to: task.from,
    allows_rest: task.allows_rest,
    driver: if @lead.has_started { @lead.id } else { none },
    co_driver: if @second is some(second) and second.has_started { second.id } else { none },
  }
}

// Returns false if the step breaks a limit.
fn Truck.take_step(edit self, step: Step, marks: Marks, limits: Limits) -> Bool {
  @free_at = step.end
  if edit @second is some(second) and not second.take_step(step, marks.second, edit @toll, limits) {
    return false
  }

  @lead.take_step(step, marks.lead, edit @toll, limits)
}

fn Driver.take_step(edit self, step: Step, chosen: Mark?, edit toll: Toll, limits: Limits) -> Bool {
  if not @is_aboard(step) { return true }
  @has_started = true

  span = roster.span_of(step, @id, @hours, chosen, limits)
  if span.mark is some(mark) {
    if mark is :reduced_weekly { toll.minutes_cut += limits.weekly_rest - span.minutes() }
    if @hours.is_long_shift(limits) or span.minutes() < @hours.shortest_rest(limits) {
      toll.reductions += 1
    }
  }

  @hours.count(span, limits)
}

// Counts what a driver leaves the truck with.
pub fn Toll.count_leaving(edit self, driver: Driver, limits: Limits) {
  @left_owing += driver.hours.minutes_owed()
  if driver.hours.is_long_shift(limits) { @reductions += 1 }
}
