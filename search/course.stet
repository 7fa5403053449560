// Cuts a tour into runs, which are the work from one load-out to the end of the next unloading.
// Drivers only join and leave between runs.
import ./service { Service }
import ../tour { Leg, Show, Tour }

pub type Work = unloading(Int) | loading(Int) | road(Int) | ferry(Service)

// One piece of work. The truck may wait before it starts, but can't stop partway through.
pub data Task {
  work: Work,
  from: Size,
  to: Size,
  // Whether a wait before the work can be a rest.
  allows_rest: Bool,
  earliest: Int = 0,
  // These say where in the tour the task is from.
  show: Size,
  leg: Size? = none,
}

pub fn Task.least_minutes(self) -> Int {
  match @work {
    :unloading(minutes) | :loading(minutes) | :road(minutes) => minutes
    :ferry(ferry) => ferry.least_minutes()
  }
}

pub fn Task.sailing_count(self) -> Size {
  if @work is :ferry(ferry) { ferry.choices() } else { 0 }
}

// The first run is only the first show's unloading, and the last is only the last show's loading.
pub fn runs_of(tour: Tour) -> List<List<Task>> {
  var runs = List<List<Task>>(), run = List<Task>()
  for index, show in tour.shows {
    for leg_index, leg in show.route {
      from = if leg_index == 0 { tour.shows[index - 1].hall } else { show.route[leg_index - 1].to }
      allows_rest = tour.places[from].allows_rest
      run.push(Task {
        work: work_on(leg),
        from,
        to: leg.to,
        allows_rest,
        show: index,
        leg: leg_index,
      })
    }

    unloading = Task {
      work: :unloading(show.unloading),
      from: show.hall,
      to: show.hall,
      allows_rest: tour.places[show.hall].allows_rest,
      earliest: show.crew_arrives,
      show: index,
    }

    run.push(unloading)
    runs.push(run)
    run = [Task { ..unloading, work: :loading(show.loading), earliest: show.load_out }]
  }

  if not run.is_empty() { runs.push(run) }
  runs
}

fn work_on(leg: Leg) -> Work {
  match leg.way {
    :road(minutes) => :road(minutes)
    :ferry(ferry) => :ferry(Service(ferry))
  }
}
