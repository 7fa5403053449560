// What the truck does, step by step. The report on each show is read back from those steps and the
// tour, so a mistake in the search can't make a late truck look punctual.
part proofs/itinerary

import ./journey
import ./tour { Ferry, Leg, Show, Tour }

pub type Job = waiting | unloading | loading | road | boarding | crossing | landing

// The minutes from `start` up to, but not including, `end`.
pub data Step {
  start: Int,
  end: Int,
  job: Job,
  // Indexes in the tour's places. They're the same unless the job is a road or a crossing.
  from: Size,
  to: Size,
  // Set for a wait at a place that allows rest, and for a crossing with a cabin.
  allows_rest: Bool,
  // An index in the plan's drivers. On a road, this one is at the wheel. It's only none while the
  // truck waits at a hall for a driver to join it.
  driver: Size?,
  co_driver: Size?,
}

pub fn Step.offers_rest(self) -> Bool { @allows_rest and @job is :waiting | :crossing }

// How the truck meets one show.
pub data Visit {
  arrives: Int,
  // This is later than both the truck and the crew if the drivers have to rest first.
  unloading_starts: Int,
  // How many minutes the crew is kept waiting, which is 0 if the truck is on time.
  late_by: Int,
  // This is the show's load-out, unless unloading is still going on then.
  loading_starts: Int,
  // Whether the truck needs a second driver to get here from the previous show.
  has_second_driver: Bool,
}

// The steps don't make the tour, and this is the first that's wrong or missing.
pub data Mismatch { step: Size }

// Returns a visit for each show. It fails unless the steps are the whole of the tour, in order,
// each at its place and for its full time, with nothing but waits between them.
pub fn read_visits(tour: Tour, steps: [Step]) -> List<Visit> fails Mismatch {
  claim if succeeds { are_true_to(tour, steps, result) }
  claim if succeeds { are_sound(tour, steps, steps.size) }
  claim if succeeds { journey.makes_tour(tour, steps) }
  claim if succeeds {
    journey.reports_shows(tour.shows, journey.work_in(steps), result)
  }

  var reader = Reader { place: tour.shows.first()?.hall else 0 }
  var visits = List<Visit>(), run_starts = 0
  for index, show in tour.shows {
    invariant reader.is_sound(tour, steps)
    invariant work_before(steps, reader.next) == journey.shows_size(tour.shows[..index])
    invariant journey.makes_shows(tour.shows[..index], journey.work_in(steps))
    invariant visits.size == index
      and journey.reports_shows(tour.shows, journey.work_in(steps), visits)
    invariant 0 <= run_starts <= reader.next
      and work_before(steps, run_starts)
        == work_before(steps, reader.next)
          - if index == 0 { 0 } else { journey.work_size(tour.shows[index - 1].loading) }
    invariant if index == 0 { reader.now == 0 }
    invariant if index > 0 {
      reader.now == visits[index - 1].loading_starts + tour.shows[index - 1].loading
    }

    reader.travel(tour, steps, show.route)
    if reader.place != show.hall or (index == 0 and not show.route.is_empty()) { reader.refuse() }
    arrives = if index == 0 { show.crew_arrives } else { reader.now }
    unloading_starts = reader.work(tour, steps, :unloading, show.unloading, show.crew_arrives)
    has_second_driver = reader.has_second_driver(steps, run_starts)
    run_starts = reader.next
    loading_starts = reader.work(tour, steps, :loading, show.loading, show.load_out)
    if loading_starts != max(show.load_out, unloading_starts + show.unloading) { reader.refuse() }

    late_by = unloading_starts - show.crew_arrives
    visits.push(Visit { arrives, unloading_starts, late_by, loading_starts, has_second_driver })
    proof one_more_show(tour.shows, index, journey.work_in(steps))
  }

  if reader.next != steps.size { reader.refuse() }

  // The loop has covered every show, and the reader all of the work.
  prove tour.shows[..tour.shows.size] == tour.shows
    and work_before(steps, steps.size) == journey.work_in(steps).size
  visits
}

// The first `count` steps follow on from each other, and only offer rest where the tour does.
pub spec fn are_sound(tour: Tour, steps: [Step], count: Int) -> Bool {
  0 <= count <= steps.size
    and (every index in 0..count { is_sound(tour, steps[index]) })
    and every index in 1..count {
      steps[index].start == steps[index - 1].end and steps[index].from == steps[index - 1].to
    }
}

pub spec fn is_sound(tour: Tour, step: Step) -> Bool {
  step.start < step.end
    and (if step.job is :waiting { step.from == step.to } else { step.driver is not none })
    and (step.co_driver is none or (step.driver is not none and step.driver != step.co_driver))
    and if step.job is :waiting and step.allows_rest { is_at_rest_place(tour, step) }
}

pub spec fn is_at_rest_place(tour: Tour, step: Step) -> Bool {
  step.from == step.to and step.from < tour.places.size and tour.places[step.from].allows_rest
}

pub spec fn are_true_to(tour: Tour, steps: [Step], visits: [Visit]) -> Bool {
  visits.size == tour.shows.size
    and every index, show in tour.shows { is_true_to(show, steps, visits[index]) }
}

// The crew waits just as long as `late_by` says, and never less than the truck is late.
pub spec fn is_true_to(show: Show, steps: [Step], visit: Visit) -> Bool {
  visit.late_by >= max(0, visit.arrives - show.crew_arrives)
    and visit.unloading_starts == show.crew_arrives + visit.late_by
    and visit.loading_starts == max(show.load_out, visit.unloading_starts + show.unloading)
    and has_work(steps, :unloading, visit.unloading_starts, show.unloading)
    and has_work(steps, :loading, visit.loading_starts, show.loading)
}

pub spec fn has_work(steps: [Step], job: Job, start: Int, minutes: Int) -> Bool {
  minutes == 0 or any step in steps {
    step.job == job and step.start == start and step.end == start + minutes
  }
}

// How far the steps have been read, and where the truck is then. No work can start before `now`.
type Reader { next: Size = 0, now: Int = 0, place: Size }

spec fn Reader.is_sound(self, tour: Tour, steps: [Step]) -> Bool {
  are_sound(tour, steps, @next)
    and (@next == 0 or steps[@next - 1].to == @place)
    and if tour.shows.size > 0 {
      tour.shows[0].hall == if @next == 0 { @place } else { steps[0].from }
    }
}

fn Reader.refuse(self) -> never fails Mismatch { fail Mismatch { step: @next } }

// Whether the work since the step at `first` had a second driver. Nobody can join or leave partway.
fn Reader.has_second_driver(self, steps: [Step], first: Size) -> Bool {
  spec from = work_before(steps, first)
  spec to = work_before(steps, @next)

  claim if succeeds {
    journey.has_one_crew(journey.work_in(steps), from, to, result)
  }

  claim if succeeds { from < to or not result }

  work = steps[first..@next].filter(step => step.job is not :waiting)
  proof work_between(steps, first, @next)
  has_two = work.any(step => step.co_driver is not none)
  if has_two and work.any(step => step.co_driver is none) { @refuse() }
  if not work.all(step => step.has_crew_of(work[0])) { @refuse() }
  has_two
}

// The drivers may have changed seats.
fn Step.has_crew_of(self, other: Step) -> Bool {
  (@driver == other.driver and @co_driver == other.co_driver)
    or (@driver == other.co_driver and @co_driver == other.driver)
}

fn Reader.travel(edit self, tour: Tour, steps: [Step], route: [Leg]) {
  spec work = journey.work_in(steps)
  spec at = work_before(steps, old @next)

  claim if succeeds and (old self).is_sound(tour, steps) { @is_sound(tour, steps) }
  claim if succeeds { work_before(steps, @next) == at + journey.route_size(route) }
  claim if succeeds { journey.follows_route(route, work, at) }
  claim if succeeds { route.is_empty() or journey.starts_from(old @now, work, at) }
  claim if succeeds {
    if route.is_empty() {
      @now == old @now
    } else {
      journey.ends_at(@now, work, work_before(steps, @next) - 1)
    }
  }

  for index, leg in route {
    invariant work_before(steps, @next) == at + journey.route_size(route[..index])
    invariant journey.follows_route(route[..index], work, at)
    invariant if index == 0 { @now == old @now } else { journey.starts_from(old @now, work, at) }

    match leg.way {
      :road(minutes) => {
        step = @read_step(tour, steps, :road, leg.to)
        if step.end - step.start != minutes { @refuse() }
      }
      :ferry(ferry) => @cross(tour, steps, ferry, leg.to)
    }
  }
}

fn Reader.cross(edit self, tour: Tour, steps: [Step], ferry: Ferry, to: Size) {
  spec at = work_before(steps, old @next) + journey.work_size(ferry.boarding)

  claim if succeeds and (old self).is_sound(tour, steps) { @is_sound(tour, steps) }
  claim if succeeds { @now >= old @now }
  claim if succeeds {
    journey.starts_from(old @now, journey.work_in(steps), work_before(steps, old @next))
  }

  claim if succeeds {
    work_before(steps, @next) == at + 1 + journey.work_size(ferry.landing)
  }

  claim if succeeds { journey.takes_ferry(ferry, to, journey.work_in(steps), at) }
  claim if succeeds {
    journey.ends_at(@now, journey.work_in(steps), work_before(steps, @next) - 1)
  }

  boards = @work(tour, steps, :boarding, ferry.boarding, @now)
  crossing = @read_step(tour, steps, :crossing, to)
  if ferry.boarding > 0 and crossing.start != boards + ferry.boarding { @refuse() }

  is_scheduled = ferry.sailings.any(
    sailing => sailing.departs == crossing.start
      and sailing.arrives == crossing.end
      and sailing.has_cabin == crossing.allows_rest
  )
  lands = @work(tour, steps, :landing, ferry.landing, @now)
  if not is_scheduled or lands != crossing.end { @refuse() }
}

// Returns when the work starts. Work that takes no time has no step.
fn Reader.work(edit self, tour: Tour, steps: [Step], job: Job, minutes: Int, earliest: Int) -> Int {
  spec work = journey.work_in(steps)
  spec at = work_before(steps, old @next)

  proved require job is not :waiting

  claim if succeeds {
    result >= max(old @now, earliest) and @now == result + minutes
  }

  claim if succeeds { has_work(steps, job, result, minutes) }
  claim if succeeds { work_before(steps, @next) == at + journey.work_size(minutes) }
  claim if succeeds {
    @place == old @place and journey.works_at(@place, job, minutes, work, at)
  }

  claim if succeeds {
    result == if minutes == 0 { max(old @now, earliest) } else { work[at].start }
  }

  @now = max(@now, earliest)
  if minutes == 0 { return @now }
  step = @read_step(tour, steps, job, @place)
  if step.end - step.start != minutes { @refuse() }
  step.start
}

// Reads the next piece of work, and any wait before it.
fn Reader.read_step(edit self, tour: Tour, steps: [Step], job: Job, to: Size) -> Step {
  spec work = journey.work_in(steps)
  spec at = work_before(steps, old @next)

  proved require job is not :waiting

  claim if succeeds and (old self).is_sound(tour, steps) { @is_sound(tour, steps) }
  claim if succeeds { result.job == job and steps.has(result) }
  claim if succeeds { old @now <= result.start < result.end and @now == result.end }
  claim if succeeds {
    result.from == old @place and result.to == to and @place == to
  }

  claim if succeeds { work_before(steps, @next) == at + 1 }
  claim if succeeds { 0 <= at < work.size and work[at] == result }

  if steps.get(@next) is some(wait) and wait.job is :waiting {
    if not @goes_on(steps, @place) { @refuse() }
    if wait.allows_rest != tour.places[@place].allows_rest { @refuse() }
    @next += 1
  }

  step = steps.get(@next) else @refuse()
  if step.job != job or step.start < @now or step.driver is none { @refuse() }
  if not @goes_on(steps, to) or (step.allows_rest and job is not :crossing) { @refuse() }
  (@next, @now, @place) = (@next + 1, step.end, to)
  step
}

// Whether the next step starts when and where the last one ended, and takes the truck to `to`.
fn Reader.goes_on(self, steps: [Step], to: Size) -> Bool {
  step = steps[@next]
  step.start < step.end
    and (@next == 0 or step.start == steps[@next - 1].end)
    and step.from == @place
    and step.to == to
    and (step.co_driver is none or (step.driver is not none and step.driver != step.co_driver))
}
