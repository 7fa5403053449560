import ./course
import ./samples { at, european, ferry, lay_by, road, sailing, show_on, tour_of }
import ./tour { Show }

const rested = Truck { free_at: 0, ready_at: 0, lead: Driver { id: 0, has_started: true } }

fn steps_in(truck: Truck, task: Task, move: Move) -> List<(Job, Int, Size?, Size?)> {
  var steps = List<(Job, Int, Size?, Size?)>()
  truck.each_step(task, move, step => steps.push((step.job, step.end, step.driver, step.co_driver)))
  steps
}

test "a tour is cut at its load-outs" {
  runs = course.runs_of(tour_of([show_on(0), show_on(1, [road(10, lay_by), road(20)])]))
  expect runs.map(run => run.map(task => task.work))
    == [[:unloading(60)], [:loading(60), :road(10), :road(20), :unloading(60)], [:loading(60)]]
  expect runs[1].map(task => task.allows_rest) == [true, true, false, true]
  expect course.runs_of(tour_of([])).is_empty()
}

test "a ferry is a wait, boarding, a crossing and landing" {
  night_boat = sailing(100, 700, true)
  task = course.runs_of(tour_of([show_on(0), show_on(1, [ferry([night_boat])])]))[1][1]
  move = Move { start: 70, sailing: night_boat }
  expect steps_in(rested, task, move) == [
    (:waiting, 70, 0, none),
    (:boarding, 100, 0, none),
    (:crossing, 800, 0, none),
    (:landing, 815, 0, none),
  ]

  // The cabin was a rest, so only the landing is in this shift. Without one, the shift is too long.
  expect rested.after(task, move, european)?.lead.hours.shift == 15
  expect rested.after(task, Move { start: 70, sailing: sailing(100, 700) }, european) is none
}

test "a second driver joins with the first work, and may take the wheel" {
  task = Task { work: :road(270), from: 0, to: 1, allows_rest: true, show: 1 }
  truck = Truck { ..rested, second: Driver { id: 1 } }
  expect steps_in(truck, task, Move { start: 10, second_drives: true })
    == [(:waiting, 10, 0, none), (:road, 280, 1, 0)]

  tired = truck.after(task, Move { start: 0 }, european) else panic("one stint is legal")
  expect tired.after(task, Move { start: 270 }, european) is none
  expect tired.after(task, Move { start: 270, second_drives: true }, european) is not none
}

test "a show with no work for the drivers doesn't interrupt their rest" {
  task = course.runs_of(tour_of([Show { ..show_on(1), unloading: 0 }]))[0][0]
  expect rested.after(task, Move { start: at(1, 9) }, european)
    == Truck { ..rested, ready_at: at(1, 9) }
}
