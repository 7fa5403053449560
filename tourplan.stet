// Plans a tour truck's driving, breaks and rests. C calls each `export fn`.
import ./itinerary { Step, Visit }
import ./law
import ./roster { Timeline }
import ./schedule
import ./timeline { Limits }
import ./tour { Problem, Tour }

pub data Plan {
  // What the truck does, with no gaps.
  steps: List<Step>,
  // The regular driver, and then the relief drivers in the order that they join.
  drivers: List<Timeline>,
  // One for each show.
  visits: List<Visit>,
}

// Plans one truck's tour. A truck that can't be on time still gets a plan, whose visits say how
// late it is. This fails if the tour contradicts itself, or if no legal way is found at all.
export fn plan(tour: Tour, limits: Limits) -> Plan fails Problem {
  claim if succeeds { itinerary.are_true_to(tour, result.steps, result.visits) }
  claim if succeeds { roster.records_all(result.steps, result.drivers) }
  claim if succeeds {
    every driver, timeline in result.drivers {
      roster.follows(result.steps, driver, timeline)
        and law.is_seamless(timeline.spans)
        and law.keeps_limits(timeline.spans, limits)
    }
  }

  tour.validate()
  proposal = schedule.propose(tour, limits)

  // The search isn't proved, so its steps are checked against the tour and the limits.
  visits = itinerary.read_visits(tour, proposal.steps) catch wrong {
    panic("the search's step {wrong.step} doesn't fit the tour")
  }

  drivers = roster.draw_up(proposal.steps, proposal.roles, limits) catch unfit {
    panic("the search gave driver {unfit.driver} an illegal timeline")
  }

  Plan { steps: proposal.steps, drivers, visits }
}

// Says what's wrong in English, with the indexes of the show and the leg.
export fn describe(problem: Problem) -> Text { "{problem}" }
