// Plans a tour truck's driving, breaks and rests. C calls each `export fn`.
part proofs/tourplan

import ./itinerary { Step, Visit }
import ./journey
import ./law
import ./payback
import ./roster { Timeline }
import ./search/proposal
import ./timeline { Limits, Span }
import ./tour { Leg, Owed, Problem, Show, Tour }

pub data Plan {
  // What the truck does, with no gaps.
  steps: List<Step>,
  // The regular driver, and then the relief drivers in the order that they join.
  drivers: List<Timeline>,
  // One for each show.
  visits: List<Visit>,
}

// Plans one truck's tour. A truck that can't be on time still gets a plan, whose visits say how
// late it is. This fails if the limits or the tour contradict themselves, if a brought debt falls
// due before it can be paid, or if no legal way is found at all.
export fn plan(tour: Tour, limits: Limits) -> Plan fails Problem {
  // The steps follow the route leg by leg, and each crossing is in its leg's timetable.
  claim if succeeds { journey.makes_tour(tour, result.steps) }

  // Each visit's times, and whether it has a second driver, are those of its own show's steps.
  claim if succeeds {
    journey.reports_shows(tour.shows, journey.work_in(result.steps), result.visits)
  }

  // The timelines and the visits tell the truth about the steps, and keep the limits.
  claim if succeeds {
    itinerary.are_sound(tour, result.steps, result.steps.size)
      and itinerary.are_true_to(tour, result.steps, result.visits)
      and roster.records_all(result.steps, result.drivers)
  }

  claim if succeeds {
    every driver, timeline in result.drivers {
      roster.follows(result.steps, driver, timeline) and law.keeps_limits(timeline.spans, limits)
    }
  }

  // Every minute cut from a weekly rest is paid back in time, or reported while it still can be.
  claim if succeeds {
    every driver, timeline in result.drivers { roster.repays(driver, timeline, tour.debts, limits) }
  }

  // That goes for brought debts too, even if their driver has no work.
  claim if succeeds { law.can_pay_brought(tour, limits) }

  claim if succeeds { lists_each_once(tour.debts, result.drivers) }
  claim if succeeds {
    every index in 1..tour.debts.size { tour.debts[index - 1].due <= tour.debts[index].due }
  }

  // What a driver relies on, said directly.
  claim if succeeds {
    every timeline in result.drivers {
      has_each_minute_once(timeline.spans)
        and works_while_loading(tour, result.visits, timeline.spans)
        and rests_where_permitted(tour, result.steps, timeline)
    }
  }

  limits.validate()
  tour.validate()
  payback.check_deadlines(tour, limits)
  proposed = proposal.choose(tour, limits)

  // The search isn't proved, so its steps are checked against the tour and the limits.
  visits = itinerary.read_visits(tour, proposed.steps) catch wrong {
    panic("the search's step {wrong.step} doesn't fit the tour")
  }

  drivers = roster.draw_up(
    proposed.steps, proposed.roles, limits, proposed.marks, tour.debts,
  ) catch unfit {
    panic("the search gave driver {unfit.driver} an illegal timeline")
  }

  proof cabins_are_in_timetable(tour, proposed.steps)
  prove every driver, timeline in drivers {
    has_each_minute_once(timeline.spans) and works_while_loading(tour, visits, timeline.spans)
  } by {
    minutes_are_in_one_span(timeline.spans)
    loading_is_work(tour, proposed.steps, visits, driver, timeline)
  }

  Plan { steps: proposed.steps, drivers, visits }
}

// No brought debt is lost, changed, repeated, or passed to a relief driver.
spec fn lists_each_once(brought: [Owed], drivers: [Timeline]) -> Bool {
  regular = drivers.first() else return false
  regular.role is :regular
    and regular.debts.size >= brought.size
    and (every index, given in brought {
      regular.debts[index].minutes == given.minutes and regular.debts[index].due == given.due
    })
    and every driver, timeline in drivers {
      every index, debt in timeline.debts {
        (debt.rest is none) == (driver == 0 and index < brought.size)
      }
    }
}

spec fn has_each_minute_once(spans: [Span]) -> Bool {
  spans.is_empty() or every minute in spans[0].start..spans[spans.size - 1].end {
    spans.count(span => span.start <= minute < span.end) == 1
  }
}

// Any span that shares a minute with a show's unloading or loading is other work.
spec fn works_while_loading(tour: Tour, visits: [Visit], spans: [Span]) -> Bool {
  visits.size == tour.shows.size and every index, show in tour.shows {
    works_during(spans, visits[index].unloading_starts, show.unloading)
      and works_during(spans, visits[index].loading_starts, show.loading)
  }
}

spec fn works_during(spans: [Span], start: Int, minutes: Int) -> Bool {
  every span in spans {
    span.activity is :other_work or min(span.end, start + minutes) <= max(span.start, start)
  }
}

// This goes by the caller's places and timetables, and not by what a step says of itself.
spec fn rests_where_permitted(tour: Tour, steps: [Step], timeline: Timeline) -> Bool {
  timeline.first_step + timeline.spans.size <= steps.size and every index, span in timeline.spans {
    step = steps[timeline.first_step + index]
    span.activity is not :rest
      or (step.job is :waiting and itinerary.is_at_rest_place(tour, step))
      or (step.job is :crossing and journey.has_cabin(tour, step))
  }
}

// Says what's wrong in English, with the indexes of the show and the leg.
export fn describe(problem: Problem) -> Text { "{problem}" }
