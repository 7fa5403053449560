// Cuts a tour into runs, which are the work from one load-out to the end of the next unloading.
// Drivers only join and leave between runs.
import ../tour { Ferry, Leg, Show, Tour }

// A ferry's sailings are in order of departure.
pub type Work = unloading(Int) | loading(Int) | road(Int) | ferry(Ferry)

// One piece of work. The truck may wait before it starts, but can't stop partway through.
pub data Task {
  work: Work,
  from: Size,
  to: Size,
  // Whether a wait before the work can be a rest.
  allows_rest: Bool,
  earliest: Int = 0,
  // The minutes of a ferry's fastest sailing. It's kept because a timetable can be long.
  shortest_crossing: Int = 0,
  // Whether a ferry leaves whenever the truck is ready, so that its sailings only give the lengths.
  sails_on_demand: Bool = false,
  // These say where in the tour the task is from.
  show: Size,
  leg: Size? = none,
}

pub fn Task.least_minutes(self) -> Int {
  match @work {
    :unloading(minutes) | :loading(minutes) | :road(minutes) => minutes
    :ferry(ferry) => ferry.boarding + @shortest_crossing + ferry.landing
  }
}

// The first run is only the first show's unloading, and the last is only the last show's loading.
pub fn runs_of(tour: Tour) -> List<List<Task>> {
  var runs = List<List<Task>>(), run = List<Task>()
  for index, show in tour.shows {
    for leg_index, leg in show.route {
      from = if leg_index == 0 { tour.shows[index - 1].hall } else { show.route[leg_index - 1].to }
      allows_rest = tour.places[from].allows_rest
      run.push(Task {
        work: work_on(leg),
        from,
        to: leg.to,
        allows_rest,
        shortest_crossing: shortest_crossing_on(leg),
        show: index,
        leg: leg_index,
      })
    }

    unloading = Task {
      work: :unloading(show.unloading),
      from: show.hall,
      to: show.hall,
      allows_rest: tour.places[show.hall].allows_rest,
      earliest: show.crew_arrives,
      show: index,
    }

    run.push(unloading)
    runs.push(run)
    run = [Task { ..unloading, work: :loading(show.loading), earliest: show.load_out }]
  }

  if not run.is_empty() { runs.push(run) }
  runs
}

fn work_on(leg: Leg) -> Work {
  match leg.way {
    :road(minutes) => :road(minutes)
    :ferry(ferry) => :ferry(Ferry { ..ferry, sailings: ferry.sailings.sorted_by(it => it.departs) })
  }
}

fn shortest_crossing_on(leg: Leg) -> Int {
  :ferry(ferry) = leg.way else return 0
  ferry.sailings.map(sailing => sailing.arrives - sailing.departs).min() else 0
}
