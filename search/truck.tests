import ./course
import ./sample_runs { run_along }
import ../samples { at, european, ferry, lay_by, reducing, road, sailing, show_on, tour_of }
import ../tour { Show }

const rested = Truck { free_at: 0, ready_at: 0, lead: Driver { id: 0, has_started: true } }

fn steps_in(truck: Truck, task: Task, move: Move) -> List<(Job, Int, Size?, Size?)> {
  var steps = List<(Job, Int, Size?, Size?)>()
  truck.each_step(task, move, step => steps.push((step.job, step.end, step.driver, step.co_driver)))
  steps
}

test "a tour is cut at its load-outs" {
  runs = course.runs_of(tour_of([show_on(0), show_on(1, [road(10, lay_by), road(20)])]))
  expect runs.map(run => run.map(task => task.work))
    == [[:unloading(60)], [:loading(60), :road(10), :road(20), :unloading(60)], [:loading(60)]]
  expect runs[1].map(task => task.allows_rest) == [true, true, false, true]
  expect course.runs_of(tour_of([])).is_empty()
}

test "a ferry is a wait, boarding, a crossing and landing" {
  night_boat = sailing(100, 700, true)
  task = run_along([ferry([night_boat])])[1]
  move = Move { start: 70, sailing: night_boat }
  expect steps_in(rested, task, move) == [
    (:waiting, 70, 0, none),
    (:boarding, 100, 0, none),
    (:crossing, 800, 0, none),
    (:landing, 815, 0, none),
  ]

  // The cabin was a rest, so only the landing is in this shift. Without one, the shift is too long.
  expect rested.after(task, move, european)?.lead.hours.shift == 15
  expect rested.after(task, Move { start: 70, sailing: sailing(100, 700) }, european) is none
}

test "a second driver joins with the first work, and may take the wheel" {
  task = Task { work: :road(270), from: 0, to: 1, allows_rest: true, show: 1 }
  truck = Truck { ..rested, second: Driver { id: 1 } }
  expect steps_in(truck, task, Move { start: 10, second_drives: true })
    == [(:waiting, 10, 0, none), (:road, 280, 1, 0)]

  tired = truck.after(task, Move { start: 0 }, european) else panic("one stint is legal")
  expect tired.after(task, Move { start: 270 }, european) is none
  expect tired.after(task, Move { start: 270, second_drives: true }, european) is not none
}

test "a show with no work for the drivers doesn't interrupt their rest" {
  task = course.runs_of(tour_of([Show { ..show_on(1), unloading: 0 }]))[0][0]
  expect rested.after(task, Move { start: at(1, 9) }, european)
    == Truck { ..rested, ready_at: at(1, 9) }
}

const unloading = Task { work: :unloading(60), from: 0, to: 0, allows_rest: true, show: 0 }

fn having_worked(truck: Truck, minutes: Int) -> Truck {
  truck.after(Task { ..unloading, work: :loading(minutes) }, Move { start: 0 }, reducing)
    else panic("it's legal")
}

test "each driver has a choice of marks for a wait that could be reduced" {
  pair = having_worked(Truck { ..rested, second: Driver { id: 1 } }, 60)
  expect pair.other_markings(unloading, Move { start: 1500 }, reducing).map(move => move.wait_marks)
    == [
      Marks { lead: :reduced_weekly },
      Marks { second: :reduced_weekly },
      Marks { lead: :reduced_weekly, second: :reduced_weekly },
    ]
  expect pair.other_markings(unloading, Move { start: each(600, 1499, 2760) }, reducing) == []
  expect pair.other_markings(
    Task { ..unloading, allows_rest: false },
    Move { start: 1500 },
    reducing,
  ) == []
}

test "the wait at the port and the night in the cabin are marked separately" {
  night_boat = sailing(630, 540, true)
  task = run_along([ferry([night_boat])])[1]
  moves = having_worked(rested, 60)
    .other_markings(task, Move { start: 600, sailing: night_boat }, reducing)
  expect moves.map(move => (move.wait_marks.lead, move.cabin_marks.lead))
    == [(:reduced_daily, none), (:reduced_daily, :reduced_daily), (none, :reduced_daily)]
}

// The minutes cut and the reductions used by a shift and the rest after it.
fn toll_of(shift: Int, rest: Int, lead: Mark?) -> (Int, Int)? {
  move = Move { start: shift + rest, wait_marks: Marks { lead } }
  truck = try having_worked(rested, shift).after(unloading, move, reducing)
  (truck.toll.minutes_cut, truck.toll.reductions)
}

test toll_of {
  60, 600, none              => (0, 0)
  60, 600, :reduced_daily    => (0, 1)
  900, 540, :reduced_daily   => (0, 1)
  781, 2700, none            => (0, 1)
  780, 1740, :reduced_weekly => (960, 0)
  781, 1740, :reduced_weekly => (960, 1)
}
