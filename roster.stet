// Turns the truck's steps into a timeline for each driver.
import ./hours { Hours }
import ./itinerary { Step }
import ./law
import ./payback { Debt }
import ./timeline { Activity, Limits, Mark, Span }
import ./tour { Owed }

// The regular driver starts the tour. The others are relief, who join at a load-out.
pub type Role = regular | second_driver | takes_over

// One driver's time with the truck. `spans[i]` is during the plan's `steps[first_step + i]`, which
// says where the truck is and what it's doing. The debts are those that the driver brought, and
// then one for each reduced weekly rest, in order.
pub data Timeline { role: Role, first_step: Size, spans: List<Span>, debts: List<Debt> }

// The marks that were chosen instead of the usual ones, by the driver and the start of the rest.
pub type ChosenMarks = Map<(Size, Int), Mark>

// This driver has no role, leaves and comes back, or breaks a limit.
pub data UnfitDriver { driver: Size }

// Returns a timeline for each of `roles`, which the steps' drivers are indexes in. The first
// driver starts with the `brought` debts.
pub fn draw_up(
  steps: [Step],
  roles: [Role],
  limits: Limits,
  marks: ChosenMarks = Map(),
  brought: [Owed] = [],
) -> List<Timeline> fails UnfitDriver {
  claim if succeeds { result.size == roles.size and records_all(steps, result) }
  claim if succeeds {
    every driver, timeline in result {
      timeline.role == roles[driver] and follows(steps, driver, timeline)
    }
  }

  claim if succeeds {
    every timeline in result {
      law.is_seamless(timeline.spans) and law.keeps_limits(timeline.spans, limits)
    }
  }

  claim if succeeds {
    every driver, timeline in result { repays(driver, timeline, brought, limits) }
  }

  stays = find_stays(steps, roles.size)
  var timelines = List<Timeline>()
  for driver, stay in stays {
    invariant timelines.size == driver

    owed = if driver == 0 { brought } else { [] }
    spans = spans_during(steps[stay.first..stay.end], driver, owed, marks, limits)
    if not hours.is_legal(spans, limits, owed) { fail UnfitDriver { driver } }
    debts = payback.debts_in(spans, owed, limits) else fail UnfitDriver { driver }
    timelines.push(Timeline { role: roles[driver], first_step: stay.first, spans, debts })
  }

  timelines
}

// Only the first driver answers for the debts that were brought.
pub spec fn repays(driver: Int, timeline: Timeline, brought: [Owed], limits: Limits) -> Bool {
  law.repays(timeline.spans, if driver == 0 { brought } else { [] }, timeline.debts, limits)
}

// Each span is the driver's part in the step that it's during.
pub spec fn follows(steps: [Step], driver: Int, timeline: Timeline) -> Bool {
  timeline.first_step + timeline.spans.size <= steps.size and every index, span in timeline.spans {
    is_part_in(steps[timeline.first_step + index], driver, span)
  }
}

pub spec fn is_part_in(step: Step, driver: Int, span: Span) -> Bool {
  is_first = step.driver is some(first) and first == driver
  (is_first or (step.co_driver is some(second) and second == driver))
    and span.start == step.start
    and span.end == step.end
    and span.has_co_driver == (step.co_driver is not none)
    and (span.activity is :driving) == (step.job is :road and is_first)
    and (span.activity is :other_work) == (step.job is :unloading | :loading | :boarding | :landing)
    and if span.activity is :rest { step.allows_rest and step.job is :waiting | :crossing }
}

// No step is left off the timeline of a driver who is with the truck for it.
pub spec fn records_all(steps: [Step], timelines: [Timeline]) -> Bool {
  every index, step in steps {
    records(timelines, step.driver, index) and records(timelines, step.co_driver, index)
  }
}

pub spec fn records(timelines: [Timeline], aboard: Size?, step: Int) -> Bool {
  driver = aboard else return true
  driver < timelines.size
    and 0 <= step - timelines[driver].first_step < timelines[driver].spans.size
}

// The span that a step is for a driver who is with the truck, and has `hours` as it starts.
pub fn span_of(step: Step, driver: Size, hours: Hours, chosen: Mark?, limits: Limits) -> Span {
  mark = if step.offers_rest() {
    chosen else hours.usual_mark(step.end - step.start, limits)
  } else {
    none
  }

  activity: Activity = match step.job {
    :unloading | :loading | :boarding | :landing => :other_work
    :road => if step.driver == driver { :driving } else { :on_break }
    :waiting | :crossing => if mark is none { :on_break } else { :rest }
  }

  Span {
    start: step.start,
    end: step.end,
    activity,
    has_co_driver: step.co_driver is not none,
    mark,
  }
}

fn spans_during(
  steps: [Step],
  driver: Size,
  owed: [Owed],
  marks: ChosenMarks,
  limits: Limits,
) -> List<Span> fails UnfitDriver {
  claim if succeeds {
    result.size == steps.size
      and every index, span in result { is_part_in(steps[index], driver, span) }
  }

  var spans = List<Span>(), worked = Hours { owed }
  for step in steps {
    if step.driver != driver and step.co_driver != driver { fail UnfitDriver { driver } }
    span = span_of(step, driver, worked, marks.get((driver, step.start)), limits)
    if not worked.count(span, limits) { fail UnfitDriver { driver } }
    spans.push(span)
  }

  spans
}

// The steps from a driver's first to the last. It's empty for one who has nothing to do.
data Stay { first: Size = 0, end: Size = 0 }

spec fn is_in_stay(stays: [Stay], aboard: Size?, step: Int) -> Bool {
  driver = aboard else return true
  driver < stays.size and stays[driver].first <= step < stays[driver].end
}

fn find_stays(steps: [Step], drivers: Size) -> List<Stay> fails UnfitDriver {
  claim if succeeds {
    result.size == drivers and every index, step in steps {
      is_in_stay(result, step.driver, index) and is_in_stay(result, step.co_driver, index)
    }
  }

  var stays = List.filled(drivers, Stay {})
  for index, step in steps {
    invariant stays.size == drivers
      and every stay in stays { stay.first <= index and stay.end <= index }
    invariant every done in 0..index {
      is_in_stay(stays, steps[done].driver, done) and is_in_stay(stays, steps[done].co_driver, done)
    }

    if step.driver is some(driver) { lengthen_stay(edit stays, driver, index) }
    if step.co_driver is some(driver) { lengthen_stay(edit stays, driver, index) }
  }

  stays
}

fn lengthen_stay(edit stays: List<Stay>, driver: Size, step: Size) fails UnfitDriver {
  edit stay = stays.get(driver) else fail UnfitDriver { driver }
  if stay.end == 0 { stay.first = step }
  stay.end = step + 1
}
