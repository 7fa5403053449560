// A ferry as the search sees it, and the ways to look up its sailings.
import ../tour { Ferry, Sailing }

// The sailings are in order of departure.
pub type Timetable { sailings: List<Sailing> }

// The sailings that depart from `first` to `last`.
pub fn Timetable.departing(self, first: Int, last: Int) -> [Sailing] {
  later = @sailings[@sailings.partition_point(each => each.departs < first)..]
  later[..later.partition_point(each => each.departs <= last)]
}

pub fn Timetable.still_runs_at(self, time: Int) -> Bool {
  @sailings.last() is some(last) and last.departs >= time
}

// What a sailing is like, whenever it leaves.
pub data Crossing { minutes: Int, has_cabin: Bool }

pub fn Crossing.of_sailing(sailing: Sailing) -> Crossing {
  Crossing { minutes: sailing.arrives - sailing.departs, has_cabin: sailing.has_cabin }
}

pub fn Crossing.offers_rest(self, minutes: Int) -> Bool { @has_cabin and @minutes >= minutes }

// A real ferry has a timetable. An imaginary one that leaves whenever the truck is ready is only
// for showing that no sailing could help.
pub type Departures = timetabled(Timetable) | on_demand(List<Crossing>)

pub type Service {
  pub readonly boarding: Int,
  pub readonly landing: Int,
  pub readonly departures: Departures,
  // This is kept because a timetable can be long.
  shortest_crossing: Int,
}

pub fn Service.new(ferry: Ferry) -> Service {
  Service {
    boarding: ferry.boarding,
    landing: ferry.landing,
    departures: :timetabled(Timetable { sailings: ferry.sailings.sorted_by(each => each.departs) }),
    shortest_crossing: ferry.sailings.map(each => Crossing.of_sailing(each).minutes).min() else 0,
  }
}

// The same ferry, if it made each of its kinds of crossing at any time.
pub fn Service.on_demand(self) -> Service {
  :timetabled(timetable) = @departures else return self
  kinds = Set.of(timetable.sailings.map(Crossing.of_sailing))
  Service { ..self, departures: :on_demand(kinds.keys()) }
}

// The least time from the start of boarding to the end of landing.
pub fn Service.least_minutes(self) -> Int { @boarding + @shortest_crossing + @landing }

// How many sailings or crossings there are to choose from.
pub fn Service.choices(self) -> Size {
  match @departures {
    :timetabled(timetable) => timetable.sailings.size
    :on_demand(crossings) => crossings.size
  }
}

// The latest that boarding can start for a crossing that `suits`, to have landed by `end`.
pub fn Service.latest_boarding(self, end: Int, suits: fn(Crossing) -> Bool) -> Int? {
  arrival = end - @landing
  match @departures {
    :timetabled(timetable) => {
      last = try timetable.departing(0, arrival)
        .last_where(each => suits(Crossing.of_sailing(each)) and each.arrives <= arrival)
      last.departs - @boarding
    }
    :on_demand(crossings) => {
      shortest = try crossings.filter(suits).map(each => each.minutes).min()
      arrival - shortest - @boarding
    }
  }
}
