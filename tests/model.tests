// A slow, plain planner to compare the library with. It tries every start time for every piece of
// work. It calls none of the library's code.
import ../timeline { Activity, Limits }
import ../tour { Leg, Tour }

// Every time in a generated tour is a whole number of ticks. They're long, so that a short tour
// reaches into a second week.
pub const tick = 6 * 60
const week = 7 * 24 * 60

pub data Card {
  paused: Int = 0,
  stint: Int = 0,
  driven: Int = 0,
  on_duty: Int = 0,
  was_alone: Bool = false,
  since_weekly: Int = 0,
  this_week: Int = 0,
  last_week: Int = 0,
}

// Returns none if the activity breaks a limit.
pub fn Card.after(
  self,
  activity: Activity,
  start: Int,
  end: Int,
  is_alone: Bool,
  limits: Limits,
) -> Card? {
  var card = self
  if activity is :rest and not @can_rest(end - start, limits) { return none }

  card.since_weekly += end - start
  card.on_duty += end - start
  card.was_alone = @was_alone or is_alone
  card.paused = if activity is :driving | :other_work { 0 } else { @paused + end - start }
  if card.paused >= limits.full_break { card.stint = 0 }

  var now = start
  while now < end {
    until = min(end, (now / week + 1) * week)
    if now % week == 0 { (card.last_week, card.this_week) = (card.this_week, 0) }
    if activity is :driving {
      card.stint += until - now
      card.driven += until - now
      card.this_week += until - now
    }

    if card.this_week > limits.driving_per_week { return none }
    if card.this_week + card.last_week > limits.driving_per_two_weeks { return none }
    now = until
  }

  if activity is :rest {
    (card.driven, card.on_duty, card.was_alone) = (0, 0, false)
    if end - start >= limits.weekly_rest { card.since_weekly = 0 }
  }

  card.paused = min(card.paused, limits.full_break)
  if card.stint > limits.driving_between_breaks or card.driven > limits.driving_per_shift {
    return none
  }

  if card.on_duty > limits.shift and (card.was_alone or card.on_duty > limits.crew_shift) {
    return none
  }

  if card.since_weekly > limits.between_weekly_rests { none } else { card }
}

fn Card.can_rest(self, minutes: Int, limits: Limits) -> Bool {
  minutes >= limits.daily_rest
    or (@on_duty > 0 and not @was_alone and minutes >= limits.crew_daily_rest)
}

// The drivers' cards, which are empty until the first work, and when the last work ended.
data State { now: Int, cards: List<Card> }

type Doing = work | wheel(Int) | idle(Bool)

data Model { tour: Tour, limits: Limits, drivers: Int, states: Set<State> }

// Returns the least lateness at the last show, for drivers who stay from the first show's load-out
// to the last one's unloading and are never late before that. It looks no later than `patience`.
// With `whole_tour`, they do the first unloading and the last loading too.
pub fn least_lateness(
  tour: Tour,
  limits: Limits,
  drivers: Int,
  patience: Int,
  whole_tour: Bool,
) -> Int? {
  var model = Model { tour, limits, drivers, states: Set.of([State { now: 0, cards: [] }]) }
  for index, show in tour.shows {
    is_last = index == tour.shows.size - 1
    var place = if index == 0 { show.hall } else { tour.shows[index - 1].hall }
    for leg in show.route {
      model.states =
        model.after_leg(leg, place, show.crew_arrives + if is_last { patience } else { 0 })
      place = leg.to
    }

    if is_last and not whole_tour {
      for late in 0..=patience by tick {
        if not model.after_work(place, show.crew_arrives + late, show.unloading).is_empty() {
          return late
        }
      }

      return none
    }

    if index > 0 or whole_tour {
      model.states = model.after_work(place, show.crew_arrives, show.unloading)
    }

    model.states = model.after_work(place, show.load_out, show.loading)
  }

  if model.states.is_empty() { none } else { 0 }
}

fn Model.after_work(self, place: Size, start: Int, minutes: Int) -> Set<State> {
  Set.of(@states.filter_map(state => @spend(try @wait(state, place, start), :work, minutes)))
}

fn Model.after_leg(self, leg: Leg, place: Size, horizon: Int) -> Set<State> {
  var next = Set<State>()
  for state in @states {
    match leg.way {
      :road(minutes) => for start in state.now..=horizon - minutes by tick {
        ready = @wait(state, place, start) else continue
        for driver in 0..@drivers {
          if @spend(ready, :wheel(driver), minutes) is some(done) { next.add(done) }
        }
      }
      :ferry(ferry) => for sailing in ferry.sailings {
        ready = @wait(state, place, sailing.departs - ferry.boarding) else continue
        aboard = @spend(ready, :work, ferry.boarding) else continue
        across =
          @spend(aboard, :idle(sailing.has_cabin), sailing.arrives - sailing.departs) else continue
        if @spend(across, :work, ferry.landing) is some(done) { next.add(done) }
      }
    }
  }

  next
}

fn Model.wait(self, state: State, place: Size, until: Int) -> State? {
  if state.cards.is_empty() {
    return State { now: until, cards: List.filled(@drivers, Card {}) }
  }

  if until < state.now { return none }
  @spend(state, :idle(@tour.places[place].allows_rest), until - state.now)
}

fn Model.spend(self, state: State, doing: Doing, minutes: Int) -> State? {
  if minutes == 0 { return state }

  var cards = List<Card>()
  for driver, card in state.cards {
    activity: Activity = match doing {
      :work => :other_work
      :wheel(who) => if who == driver { :driving } else { :on_break }
      :idle(may_rest) => if may_rest and card.can_rest(minutes, @limits) {
        :rest
      } else {
        :on_break
      }
    }

    cards.push(try card.after(activity, state.now, state.now + minutes, @drivers == 1, @limits))
  }

  State { now: state.now + minutes, cards }
}
