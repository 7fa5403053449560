// What it means for the truck to make a tour, for claims. Waits aside, the tour fixes how many
// steps there are and what each is for. So each leg and show is compared with the steps at its own
// position in that `work`, which is counted from the tour alone.
import ./itinerary { Job, Step, Visit }
import ./tour { Ferry, Leg, Show, Tour }

pub spec fn work_in(steps: [Step]) -> [Step] { steps.filter(step => step.job is not :waiting) }

// The truck starts at the first hall, and does all of the tour in order, and nothing else.
pub spec fn makes_tour(tour: Tour, steps: [Step]) -> Bool {
  work_in(steps).size == shows_size(tour.shows)
    and makes_shows(tour.shows, work_in(steps))
    and (steps.is_empty() or (tour.shows.size > 0 and steps[0].from == tour.shows[0].hall))
}

pub spec fn makes_shows(shows: [Show], work: [Step]) -> Bool {
  every index, show in shows { makes_show(show, work, shows_size(shows[..index])) }
}

pub spec fn makes_show(show: Show, work: [Step], at: Int) -> Bool {
  unloading = at + route_size(show.route)
  follows_route(show.route, work, at)
    and works_at(show.hall, :unloading, show.unloading, work, unloading)
    and works_at(show.hall, :loading, show.loading, work, unloading + work_size(show.unloading))
}

pub spec fn follows_route(route: [Leg], work: [Step], at: Int) -> Bool {
  every index, leg in route { follows_leg(leg, work, at + route_size(route[..index])) }
}

pub spec fn follows_leg(leg: Leg, work: [Step], at: Int) -> Bool {
  match leg.way {
    :road(minutes) => lasts(:road, minutes, work, at) and work[at].to == leg.to
    :ferry(ferry) => takes_ferry(ferry, leg.to, work, at + work_size(ferry.boarding))
  }
}

// The crossing is at `at`, with its boarding just before it and its landing just after.
pub spec fn takes_ferry(ferry: Ferry, to: Int, work: [Step], at: Int) -> Bool {
  crossing = work.get(at) else return false
  crossing.job is :crossing
    and crossing.to == to
    and is_in_timetable(ferry, crossing)
    and works_at(crossing.from, :boarding, ferry.boarding, work, at - 1)
    and works_at(to, :landing, ferry.landing, work, at + 1)
    and (ferry.boarding == 0 or work[at - 1].end == crossing.start)
    and (ferry.landing == 0 or work[at + 1].start == crossing.end)
}

pub spec fn is_in_timetable(ferry: Ferry, crossing: Step) -> Bool {
  any sailing in ferry.sailings {
    sailing.departs == crossing.start
      and sailing.arrives == crossing.end
      and sailing.has_cabin == crossing.allows_rest
  }
}

pub spec fn works_at(place: Int, job: Job, minutes: Int, work: [Step], at: Int) -> Bool {
  minutes == 0
    or (lasts(job, minutes, work, at) and work[at].from == place and work[at].to == place)
}

pub spec fn lasts(job: Job, minutes: Int, work: [Step], at: Int) -> Bool {
  0 <= at < work.size and work[at].job == job and work[at].end - work[at].start == minutes
}

pub spec fn reports_shows(shows: [Show], work: [Step], visits: [Visit]) -> Bool {
  visits.size <= shows.size and every index, visit in visits {
    at = shows_size(shows[..index])
    previous_loading = if index == 0 { 0 } else { shows[index - 1].loading }
    loaded = if index == 0 {
      shows[0].crew_arrives
    } else {
      visits[index - 1].loading_starts + previous_loading
    }

    reports_times(shows[index], work, at, loaded, visit)
      and reports_crew(shows[index], work, at, previous_loading, visit)
  }
}

// The truck doesn't leave until it's `loaded`, and arrives as its route's last step ends. With no
// route, it's there once it's loaded.
pub spec fn reports_times(show: Show, work: [Step], at: Int, loaded: Int, visit: Visit) -> Bool {
  unloading = at + route_size(show.route)
  loading = unloading + work_size(show.unloading)
  (if show.route.is_empty() {
    visit.arrives == loaded
  } else {
    starts_from(loaded, work, at) and ends_at(visit.arrives, work, unloading - 1)
  })
    and (if show.unloading == 0 {
      visit.unloading_starts == max(visit.arrives, show.crew_arrives)
    } else {
      starts_at(visit.unloading_starts, work, unloading)
    })
    and (show.loading == 0 or starts_at(visit.loading_starts, work, loading))
}

// The same one or two drivers do all of the work from the previous show's loading to this one's
// unloading.
pub spec fn reports_crew(
  show: Show,
  work: [Step],
  at: Int,
  previous_loading: Int,
  visit: Visit,
) -> Bool {
  first = at - work_size(previous_loading)
  end = at + route_size(show.route) + work_size(show.unloading)
  (first < end or not visit.has_second_driver)
    and has_one_crew(work, first, end, visit.has_second_driver)
}

pub spec fn has_one_crew(work: [Step], first: Int, end: Int, is_pair: Bool) -> Bool {
  0 <= first <= end <= work.size and every step in work[first..end] {
    (step.co_driver is not none) == is_pair
      and is_aboard(step.driver, work[first])
      and is_aboard(step.co_driver, work[first])
  }
}

pub spec fn is_aboard(driver: Size?, step: Step) -> Bool {
  driver is none or driver == step.driver or driver == step.co_driver
}

pub spec fn starts_at(time: Int, work: [Step], at: Int) -> Bool {
  0 <= at < work.size and work[at].start == time
}

pub spec fn starts_from(earliest: Int, work: [Step], at: Int) -> Bool {
  0 <= at < work.size and work[at].start >= earliest
}

pub spec fn ends_at(time: Int, work: [Step], at: Int) -> Bool {
  0 <= at < work.size and work[at].end == time
}

// How many steps each part of a tour has. Work that takes no time has none.
pub spec fn work_size(minutes: Int) -> Int {
  if minutes == 0 { 0 } else { 1 }
}

pub spec fn leg_size(leg: Leg) -> Int {
  match leg.way {
    :road(_) => 1
    :ferry(ferry) => work_size(ferry.boarding) + 1 + work_size(ferry.landing)
  }
}

pub spec fn route_size(route: [Leg]) -> Int { route.sum(leg => leg_size(leg)) }

pub spec fn show_size(show: Show) -> Int {
  route_size(show.route) + work_size(show.unloading) + work_size(show.loading)
}

pub spec fn shows_size(shows: [Show]) -> Int { shows.sum(show => show_size(show)) }

// The caller's timetable has this crossing, on a leg to the same port, and says that it has a
// cabin.
pub spec fn has_cabin(tour: Tour, crossing: Step) -> Bool {
  any show in tour.shows {
    any leg in show.route { offers_cabin(leg, crossing) }
  }
}

pub spec fn offers_cabin(leg: Leg, crossing: Step) -> Bool {
  leg.to == crossing.to and leg.way is :ferry(ferry) and any sailing in ferry.sailings {
    sailing.has_cabin and sailing.departs == crossing.start and sailing.arrives == crossing.end
  }
}
