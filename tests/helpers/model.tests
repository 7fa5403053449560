// A slow, plain planner to compare the library with. It tries every crew at every load-out,
// every start time for every piece of work, and every mark for every rest. It calls none of the
// library's code.
import ./card { Burden, Card, week }
import ../../timeline { Activity, Limits, Mark }
import ../../tour { Leg, Show, Tour }

pub data Relief { takeovers: Int = 0, runs_with_two: Int = 0, hired: Int = 0 }

// This is the order of preference that README.md gives.
pub fn Relief.rank(self) -> (Int, Int, Int) { (@takeovers, @runs_with_two, @hired) }

// How late each show is, and the relief that it takes. A tour that's refused has no `relief`, and
// its `lateness` is that of the shows that can be unloaded.
pub data Verdict { lateness: List<Int>, relief: Relief? = none, burden: Burden = Burden {} }

// `now` is when the last work ended. A driver who hasn't worked yet has no card.
data State {
  now: Int = 0,
  lead: Card? = none,
  // The card that the lead driver starts work with.
  first_card: Card = Card {},
  second: Card? = none,
  has_second: Bool = false,
  relief: Relief = Relief {},
  // That of the drivers who have left.
  gone: Burden = Burden {},
}

fn State.burden(self, has_left: Bool) -> Burden {
  @gone.plus(@lead else @first_card, has_left).plus(@second, has_left)
}

type Doing = work | lead_drives | second_drives

data Model { tour: Tour, limits: Limits, tick: Int }

// Returns the best plan's verdict, if each time in the tour and the limits is a whole number of
// ticks, and so is a week. Otherwise the plan is still legal, but there may be a better one.
pub fn best(tour: Tour, limits: Limits, tick: Int) -> Verdict {
  model = Model { tour, limits, tick }
  first_card = Card.owing(tour.debts)

  // The regular driver has to be able to leave after the first unloading, even if there's none.
  if tour.shows.first() is some(first) {
    card = Card { ..first_card, since_weekly: first.unloading }
    if not card.can_leave(first.crew_arrives + first.unloading, limits, first.unloading > 0) {
      return Verdict { lateness: [] }
    }
  }

  var states: List<State> = [State { first_card }], lateness = List<Int>(), loaded = 0
  for index, show in tour.shows {
    (start, unloaded) = model.unload_soonest(states, index, loaded) else return Verdict { lateness }
    lateness.push(start - show.crew_arrives)

    travels = tour.shows.get(index + 1) is some(next) and not next.route.is_empty()
    states = unloaded.flat_map(state => state.crews(travels, limits))
    load_out = max(show.load_out, start + show.unloading)
    loaded = load_out + show.loading
    states = model.after_work(states, show.hall, load_out, show.loading)
  }

  states.retain(state => state.can_all_leave(limits))
  last = states.min_by(state => (state.relief.rank(), state.burden(has_left: true)))
    else return Verdict { lateness }
  Verdict { lateness, relief: last.relief, burden: last.burden(has_left: true) }
}

// A tick that keeps the model quick, however long the tour's times are.
pub fn coarse_tick(tour: Tour, limits: Limits) -> Int {
  model = Model { tour, limits, tick: 1 }
  1 + (tour.shows.map(show => model.horizon(show, show.crew_arrives)).max() else 0) / 40
}

fn State.can_leave(self, driver: Card?, limits: Limits) -> Bool {
  card = driver else return true
  card.can_leave(@now, limits)
}

fn State.can_all_leave(self, limits: Limits) -> Bool {
  @can_leave(@lead, limits) and @can_leave(@second, limits)
}

fn State.crews(self, travels: Bool, limits: Limits) -> List<State> {
  alone = State { ..self, second: none, has_second: false, gone: @gone.plus(@second) }
  relief = Relief { ..@relief, takeovers: @relief.takeovers + 1, hired: @relief.hired + 1 }
  taken_over = State { relief, gone: @burden(has_left: true) }

  var crews = List<State>()
  if @can_leave(@second, limits) { crews.push(alone) }
  if @can_all_leave(limits) { crews.push(taken_over) }
  if travels { crews.append(crews.map(crew => crew.with_second())) }
  if travels and @has_second { crews.push(@with_second()) }
  crews
}

fn State.with_second(self) -> State {
  var pair = State { ..self, has_second: true }
  pair.relief.runs_with_two += 1
  if not @has_second { pair.relief.hired += 1 }
  pair
}

// Returns the first time that any of the crews can start a show's unloading, and the states after
// it. They can leave the previous hall once it's `loaded`.
fn Model.unload_soonest(self, crews: [State], index: Size, loaded: Int) -> (Int, List<State>)? {
  show = @tour.shows[index]
  first = max(show.crew_arrives, loaded)
  var start = first
  while start <= @horizon(show, first) {
    deadline = start + (start - first)
    arrived = @after_route(crews, index, loaded, deadline)
    while start <= deadline {
      unloaded = @after_work(arrived, show.hall, start, show.unloading)
      if not unloaded.is_empty() { return (start, unloaded) }
      start += @tick
    }
  }

  none
}

// A run that can be made at all can be made by then. After the last ferry, no wait need be longer
// than it takes to clear every count, and the calendar only holds up new drivers on a long route.
fn Model.horizon(self, show: Show, earliest: Int) -> Int {
  var last_set_time = earliest
  for leg in show.route {
    :ferry(ferry) = leg.way else continue
    for sailing in ferry.sailings {
      last_set_time = max(last_set_time, sailing.arrives + ferry.landing)
    }
  }

  driving = driving_on(show.route)
  var wait: Int = max(@limits.full_break, max(@limits.daily_rest, @limits.weekly_rest))
  if driving > min(@limits.driving_per_week, @limits.driving_per_two_weeks) { wait += 2 * week }
  last_set_time + driving + (show.route.size + 1) * wait
}

fn driving_on(route: [Leg]) -> Int {
  route.sum(leg => if leg.way is :road(minutes) { minutes } else { 0 })
}

fn Model.after_route(self, crews: [State], index: Size, loaded: Int, deadline: Int) -> List<State> {
  route = @tour.shows[index].route
  var states = copy crews
  for at, leg in route {
    place = if at == 0 { @tour.shows[index - 1].hall } else { route[at - 1].to }
    states = @after_leg(states, leg, place, loaded, deadline - driving_on(route[at..]))
  }

  states
}

// The leg may start at any time from `first` to `last`.
fn Model.after_leg(
  self,
  states: [State],
  leg: Leg,
  place: Size,
  first: Int,
  last: Int,
) -> List<State> {
  var next = List<State>()
  match leg.way {
    :road(minutes) => for ticks in 0..=(last - first).floor_div(@tick) {
      for ready in @ready_at(states, place, first + ticks * @tick) {
        if @spend(ready, :lead_drives, minutes) is some(done) { next.push(done) }
        if ready.has_second and @spend(ready, :second_drives, minutes) is some(done) {
          next.push(done)
        }
      }
    }
    :ferry(ferry) => for sailing in ferry.sailings {
      start = sailing.departs - ferry.boarding
      if not first <= start <= last { continue }
      for aboard in @ready_at(states, place, start)
          .filter_map(ready => @spend(ready, :work, ferry.boarding)) {
        minutes = sailing.arrives - sailing.departs
        for across in @idle(aboard, sailing.has_cabin, minutes) {
          if @spend(across, :work, ferry.landing) is some(done) { next.push(done) }
        }
      }
    }
  }

  next
}

// Work of no minutes only needs the truck to be there, and doesn't end a wait.
fn Model.after_work(self, states: [State], place: Size, start: Int, minutes: Int) -> List<State> {
  if minutes == 0 { return states.filter(state => state.now <= start) }
  @ready_at(states, place, start).filter_map(ready => @spend(ready, :work, minutes))
}

// Returns the states after waiting until `start`, when any new drivers join. It leaves out only
// those that another one matches or beats on every count.
fn Model.ready_at(self, states: [State], place: Size, start: Int) -> List<State> {
  var kept = List<State>()
  for state in states {
    if state.now > start { continue }
    for waited in @idle(state, @tour.places[place].allows_rest, start - state.now) {
      var ready = waited
      ready.lead = ready.lead else ready.first_card
      if ready.has_second { ready.second = ready.second else Card {} }

      if kept.any(other => other.is_as_good_as(ready)) { continue }
      kept.retain(other => not ready.is_as_good_as(other))
      kept.push(ready)
    }
  }

  kept
}

fn State.is_as_good_as(self, other: State) -> Bool {
  @has_second == other.has_second
    and (@lead else Card {}).is_as_fresh_as(other.lead else Card {})
    and (@second else Card {}).is_as_fresh_as(other.second else Card {})
    and (@relief.rank(), @burden(has_left: false))
      <= (other.relief.rank(), other.burden(has_left: false))
}

fn Model.spend(self, state: State, doing: Doing, minutes: Int) -> State? {
  if minutes == 0 { return state }

  var next = State { ..state, now: state.now + minutes }
  if state.lead is some(card) {
    activity = activity_in(doing, doing is :lead_drives)
    next.lead = try card.after(activity, none, state.now, next.now, state.second is none, @limits)
  }

  if state.second is some(card) {
    activity = activity_in(doing, doing is :second_drives)
    next.second = try card.after(activity, none, state.now, next.now, false, @limits)
  }

  next
}

fn activity_in(doing: Doing, has_wheel: Bool) -> Activity {
  if doing is :work { :other_work } else if has_wheel { :driving } else { :on_break }
}

// Returns a state for each way that the drivers can count a wait or a crossing.
fn Model.idle(self, state: State, allows_rest: Bool, minutes: Int) -> List<State> {
  if minutes == 0 { return [state] }

  now = state.now + minutes
  seconds = @idle_cards(state.second, state, allows_rest, now)
  @idle_cards(state.lead, state, allows_rest, now)
    .flat_map(lead => seconds.map(second => State { ..state, now, lead, second }))
}

fn Model.idle_cards(self, driver: Card?, state: State, allows_rest: Bool, end: Int) -> List<Card?> {
  card = driver else return [none]
  (start, is_alone) = (state.now, state.second is none)
  var cards = List<Card?>()
  if not allows_rest or not card.can_rest(end - start, @limits) {
    cards.push(card.after(:on_break, none, start, end, is_alone, @limits))
  }

  if allows_rest {
    for mark in Mark.all {
      cards.push(card.after(:rest, mark, start, end, is_alone, @limits))
    }
  }

  cards.retain(each => each is not none)
  cards
}
