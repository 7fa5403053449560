// A slow, plain planner to compare the library with. It tries every crew at every load-out, and
// every start time for every piece of work. It calls none of the library's code.
import ./card { Card, week }
import ../timeline { Activity, Limits }
import ../tour { Leg, Show, Tour }

pub data Relief { takeovers: Int = 0, runs_with_two: Int = 0, hired: Int = 0 }

// This is the order of preference that README.md gives.
pub fn Relief.rank(self) -> (Int, Int, Int) { (@takeovers, @runs_with_two, @hired) }

// How late each show is, and the relief that it takes. A tour that's refused has no `relief`, and
// its `lateness` is that of the shows that can be unloaded.
pub data Verdict { lateness: List<Int>, relief: Relief? = none }

// `now` is when the last work ended. A driver who hasn't worked yet has no card.
data State {
  now: Int = 0,
  lead: Card? = none,
  second: Card? = none,
  has_second: Bool = false,
  relief: Relief = Relief {},
}

type Doing = work | lead_drives | second_drives | idle(Bool)

data Model { tour: Tour, limits: Limits, tick: Int }

// Returns the best plan's verdict, if each time in the tour and the limits is a whole number of
// ticks, and so is a week. Otherwise the plan is still legal, but there may be a better one.
pub fn best(tour: Tour, limits: Limits, tick: Int) -> Verdict {
  model = Model { tour, limits, tick }
  var states: List<State> = [State {}], lateness = List<Int>(), loaded = 0
  for index, show in tour.shows {
    (start, unloaded) = model.unload_soonest(states, index, loaded) else return Verdict { lateness }
    lateness.push(start - show.crew_arrives)

    travels = tour.shows.get(index + 1) is some(next) and not next.route.is_empty()
    states = unloaded.flat_map(state => state.crews(travels))
    load_out = max(show.load_out, start + show.unloading)
    loaded = load_out + show.loading
    states = model.after_work(states, show.hall, load_out, show.loading)
  }

  Verdict { lateness, relief: states.min_by(state => state.relief.rank())?.relief }
}

// A tick that keeps the model quick, however long the tour's times are.
pub fn coarse_tick(tour: Tour, limits: Limits) -> Int {
  model = Model { tour, limits, tick: 1 }
  1 + (tour.shows.map(show => model.horizon(show, show.crew_arrives)).max() else 0) / 40
}

fn State.crews(self, travels: Bool) -> List<State> {
  alone = State { ..self, second: none, has_second: false }
  relief = Relief { ..@relief, takeovers: @relief.takeovers + 1, hired: @relief.hired + 1 }
  taken_over = State { relief }

  var crews: List<State> = [alone, taken_over]
  if travels {
    crews.extend([alone.with_second(), taken_over.with_second()])
  }

  if travels and @has_second { crews.push(@with_second()) }
  crews
}

fn State.with_second(self) -> State {
  var pair = State { ..self, has_second: true }
  pair.relief.runs_with_two += 1
  if not @has_second { pair.relief.hired += 1 }
  pair
}

// Returns the first time that any of the crews can start a show's unloading, and the states after
// it. They can leave the previous hall once it's `loaded`.
fn Model.unload_soonest(self, crews: [State], index: Size, loaded: Int) -> (Int, List<State>)? {
  show = @tour.shows[index]
  first = max(show.crew_arrives, loaded)
  var start = first
  while start <= @horizon(show, first) {
    deadline = start + (start - first)
    arrived = @after_route(crews, index, loaded, deadline)
    while start <= deadline {
      unloaded = @after_work(arrived, show.hall, start, show.unloading)
      if not unloaded.is_empty() { return (start, unloaded) }
      start += @tick
    }
  }

  none
}

// A run that can be made at all can be made by then. After the last ferry, no wait need be longer
// than it takes to clear every count, and the calendar only holds up new drivers on a long route.
fn Model.horizon(self, show: Show, earliest: Int) -> Int {
  var last_set_time = earliest
  for leg in show.route {
    :ferry(ferry) = leg.way else continue
    for sailing in ferry.sailings {
      last_set_time = max(last_set_time, sailing.arrives + ferry.landing)
    }
  }

  driving = driving_on(show.route)
  var wait: Int = max(@limits.full_break, max(@limits.daily_rest, @limits.weekly_rest))
  if driving > min(@limits.driving_per_week, @limits.driving_per_two_weeks) { wait += 2 * week }
  last_set_time + driving + (show.route.size + 1) * wait
}

fn driving_on(route: [Leg]) -> Int {
  route.sum(leg => if leg.way is :road(minutes) { minutes } else { 0 })
}

fn Model.after_route(self, crews: [State], index: Size, loaded: Int, deadline: Int) -> List<State> {
  route = @tour.shows[index].route
  var states = copy crews
  for at, leg in route {
    place = if at == 0 { @tour.shows[index - 1].hall } else { route[at - 1].to }
    states = @after_leg(states, leg, place, loaded, deadline - driving_on(route[at..]))
  }

  states
}

// The leg may start at any time from `first` to `last`.
fn Model.after_leg(
  self,
  states: [State],
  leg: Leg,
  place: Size,
  first: Int,
  last: Int,
) -> List<State> {
  var next = List<State>()
  match leg.way {
    :road(minutes) => for ticks in 0..=(last - first).floor_div(@tick) {
      for ready in @ready_at(states, place, first + ticks * @tick) {
        if @spend(ready, :lead_drives, minutes) is some(done) { next.push(done) }
        if ready.has_second and @spend(ready, :second_drives, minutes) is some(done) {
          next.push(done)
        }
      }
    }
    :ferry(ferry) => for sailing in ferry.sailings {
      start = sailing.departs - ferry.boarding
      if not first <= start <= last { continue }
      for aboard in @ready_at(states, place, start)
          .filter_map(ready => @spend(ready, :work, ferry.boarding)) {
        minutes = sailing.arrives - sailing.departs
        across = @spend(aboard, :idle(sailing.has_cabin), minutes) else continue
        if @spend(across, :work, ferry.landing) is some(done) { next.push(done) }
      }
    }
  }

  next
}

// Work of no minutes only needs the truck to be there, and doesn't end a wait.
fn Model.after_work(self, states: [State], place: Size, start: Int, minutes: Int) -> List<State> {
  if minutes == 0 { return states.filter(state => state.now <= start) }
  @ready_at(states, place, start).filter_map(ready => @spend(ready, :work, minutes))
}

// Returns the states after waiting until `start`, when any new drivers join. It leaves out only
// those that another one matches or beats on every count.
fn Model.ready_at(self, states: [State], place: Size, start: Int) -> List<State> {
  var kept = List<State>()
  for state in states {
    if state.now > start { continue }
    var ready =
      @spend(state, :idle(@tour.places[place].allows_rest), start - state.now) else continue
    ready.lead = ready.lead else Card {}
    if ready.has_second { ready.second = ready.second else Card {} }

    if kept.any(other => other.is_as_good_as(ready)) { continue }
    kept.retain(other => not ready.is_as_good_as(other))
    kept.push(ready)
  }

  kept
}

fn State.is_as_good_as(self, other: State) -> Bool {
  @has_second == other.has_second
    and (@lead else Card {}).is_as_fresh_as(other.lead else Card {})
    and (@second else Card {}).is_as_fresh_as(other.second else Card {})
    and @relief.rank() <= other.relief.rank()
}

fn Model.spend(self, state: State, doing: Doing, minutes: Int) -> State? {
  if minutes == 0 { return state }

  var next = State { ..state, now: state.now + minutes }
  if state.lead is some(card) {
    activity = @activity(card, doing, doing is :lead_drives, minutes)
    next.lead = try card.after(
      activity,
      card.plain_mark(minutes, @limits),
      state.now,
      next.now,
      state.second is none,
      @limits,
    )
  }

  if state.second is some(card) {
    activity = @activity(card, doing, doing is :second_drives, minutes)
    next.second = try card.after(
      activity,
      card.plain_mark(minutes, @limits),
      state.now,
      next.now,
      false,
      @limits,
    )
  }

  next
}

fn Model.activity(self, card: Card, doing: Doing, has_wheel: Bool, minutes: Int) -> Activity {
  match doing {
    :work => :other_work
    :idle(true) if card.can_rest(minutes, @limits) => :rest
    else => if has_wheel { :driving } else { :on_break }
  }
}
