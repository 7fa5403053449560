import ./itinerary { Job }
import ./samples { european, reducing }

// Each job has its minutes, a driver and a co-driver.
fn steps_of(jobs: List<(Job, Int, Size?, Size?)>, allows_rest: Bool = true) -> List<Step> {
  var steps = List<Step>()
  for (job, minutes, driver, co_driver) in jobs {
    start = steps.last()?.end else 0
    steps.push(Step {
      start,
      end: start + minutes,
      job,
      from: 0,
      to: 0,
      allows_rest,
      driver,
      co_driver,
    })
  }

  steps
}

fn activities(timeline: Timeline) -> List<Activity> { timeline.spans.map(span => span.activity) }

test "two drivers both load, and the one who rides along is on a break" {
  steps = steps_of([
    (:waiting, 660, 0, none),
    (:loading, 60, 0, 1),
    (:road, 270, 0, 1),
    (:road, 270, 1, 0),
    (:waiting, 540, 0, none),
  ])
  timelines = draw_up(steps, [:regular, :second_driver], european)
  expect activities(timelines[0]) == [:rest, :other_work, :driving, :on_break, :rest]
  expect activities(timelines[1]) == [:other_work, :on_break, :driving]
  expect timelines[1].first_step == 1
}

fn activity_in(job: Job, minutes: Int, allows_rest: Bool) -> Activity {
  steps = steps_of([(job, minutes, 0, none)], allows_rest)
  draw_up(steps, [:regular], european)[0].spans[0].activity
}

test activity_in {
  :waiting, 660, true   => :rest
  :waiting, 659, true   => :on_break
  :waiting, 660, false  => :on_break
  :crossing, 660, true  => :rest
  :crossing, 660, false => :on_break
  :loading, 660, true   => :other_work
  :unloading, 660, true => :other_work
}

test "a driver can't break a limit, be unknown, or vanish for a while" {
  roles = [Role.regular, :takes_over]
  expect draw_up(steps_of([(:road, 271, 1, none)]), roles, european) fails UnfitDriver { driver: 1 }
  expect draw_up(steps_of([(:road, 1, 0, 2)]), roles, european) fails UnfitDriver { driver: 2 }

  steps = steps_of([(:road, 1, 0, none), (:road, 1, 1, none), (:road, 1, 0, none)])
  expect draw_up(steps, roles, european) fails UnfitDriver { driver: 0 }
}

test "each driver has their own mark for a wait, which has to be legal" {
  steps = steps_of([(:loading, 60, 0, 1), (:waiting, 1440, 0, 1)])
  roles = [Role.regular, :second_driver]
  timelines = draw_up(steps, roles, reducing, Map.of_pairs([((0, 60), :reduced_weekly)]))
  expect timelines.map(timeline => timeline.spans[1].mark) == [:reduced_weekly, :daily]
  expect timelines.map(timeline => timeline.debts.size) == [1, 0]
  expect draw_up(steps, roles, reducing, Map.of_pairs([((1, 60), :weekly)])) fails UnfitDriver {
    driver: 1,
  }
}

// A driver cuts 500 minutes from one weekly rest and 100 from the next, and then has these rests,
// which are spans 2 and on. Returns the spans that pay.
fn payers(rests: List<(Int, Mark)>) -> List<Size?> {
  all = [(2200, Mark.reduced_weekly), (2600, :reduced_weekly)] + rests
  steps = steps_of(all.map(((minutes, _)) => (:waiting, minutes, 0, none)))
  var marks: ChosenMarks = Map()
  for index, step in steps { marks[(0, step.start)] = all[index].1 }

  debts =
    draw_up(steps, [:regular], Limits { ..reducing, reduced_weekly_in_row: 3 }, marks)[0].debts
  expect debts[..2].map(debt => (debt.rest, debt.minutes, debt.due))
    == [(0, 500, 40320), (1, 100, 40320)]
  debts.map(debt => debt.paid_by)
}

test payers {
  [(1159, :daily)]                               => [none, none]
  [(1160, :daily)]                               => [2, none]
  [(1259, :daily), (759, :daily), (760, :daily)] => [2, 4]
  [(1260, :daily)]                               => [2, 2]
  [(1000, :daily), (1000, :daily)]               => [none, none]
  [(3199, :weekly), (3200, :weekly)]             => [3, none]
  [(3199, :daily)]                               => [2, 2]
  [(2699, :reduced_weekly)]                      => [none, none, none]
}

test "only the first driver has the brought debts, which even the first span can pay" {
  steps = steps_of([(:crossing, 720, 0, 1), (:landing, 60, 0, 1)])
  brought = [Owed { minutes: 60, due: 720 }, Owed { minutes: 1, due: 1441 }]
  timelines = draw_up(steps, [:regular, :second_driver], european, brought: brought)
  expect timelines[0].debts == [
    Debt { rest: none, minutes: 60, due: 720, paid_by: 0 },
    Debt { rest: none, minutes: 1, due: 1441, paid_by: none },
  ]
  expect timelines[1].debts == []
}

test "a timeline can't end too late for a brought debt" {
  steps = steps_of([(:loading, 60, 0, none)])
  expect draw_up(steps, [:regular], european, brought: [
    Owed { minutes: 1, due: 720 },
  ]) fails UnfitDriver { driver: 0 }
}
