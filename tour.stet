// What the tour manager knows about a tour: its places, its shows, and the ways between them.

// A time, in minutes from midnight at the start of a Monday that the caller chooses. The bound is
// some 1,900 years, and keeps sums of times from overflowing.
pub type Time = Int where 0 <= it <= 1_000_000_000
pub type Minutes = Int where 0 <= it <= 1_000_000_000
pub type PositiveMinutes = Int where 1 <= it <= 1_000_000_000

// Somewhere that the truck can stop. Any place will do for a break or a change at the wheel.
pub data Place { allows_rest: Bool }

pub data Sailing {
  departs: Time,
  arrives: Time,
  // Only a crossing with a cabin can be a rest.
  has_cabin: Bool,
}

pub data Ferry {
  // The work before the ferry departs.
  boarding: Minutes,
  // The work after it arrives.
  landing: Minutes,
  // These may be in any order.
  sailings: List<Sailing>,
}

// A road has its minutes of driving, with nowhere to stop along it.
pub type Way = road(PositiveMinutes) | ferry(Ferry)

// A leg starts where the one before it ended. `to` is an index in the tour's places.
pub data Leg { to: Size, way: Way }

pub data Show {
  // An index in the tour's places.
  hall: Size,
  // The way here from the previous show. It's empty for the first show.
  route: List<Leg>,
  // The truck is late unless it can start unloading then.
  crew_arrives: Time,
  // The drivers' work before the show, which is 0 if they have none.
  unloading: Minutes,
  // When loading starts, after the show.
  load_out: Time,
  // The drivers' work after the show, which is 0 if they have none.
  loading: Minutes,
}

// A debt of rest that hasn't been paid yet. `due` is on the tour's clock, but isn't a Time, since
// payback may be allowed any number of weeks.
pub data Owed { minutes: PositiveMinutes, due: Int }

pub data Tour {
  places: List<Place>,
  shows: List<Show>,
  // The debts that the regular driver brings, oldest first.
  debts: List<Owed> = [],
}

pub table Reason     | message: Str {
  unknown_place      | "its place isn't in the list of places"
  broken_route       | "its route doesn't lead from the previous hall to its own"
  out_of_order       | "its crew arrives before the previous show's"
  early_load_out     | "its load-out starts before unloading can end"
  backward_sailing   | "a sailing doesn't arrive after it departs"
  no_sailing         | "no sailing can be caught within the limits"
  beyond_limits      | "no way was found to do it within the limits"
  bad_reduced_daily  | "a reduced daily rest must be at least a minute, and less than a full one"
  bad_longer_shift   | "the longer shift must be at least as long as the shift"
  bad_reduced_weekly | "a reduced weekly rest must be at least a daily rest, and less than a full one"
  bad_payback_weeks  | "there must be at least one week for payback"
  debts_out_of_order | "a deadline is earlier than the one before it"
  debt_due_too_soon  | "one can't be paid by its deadline, even by a rest after the first unloading"
}

// Why there's no plan. `show` is an index in the shows, and `leg` is one in that show's route.
// There's no show if the limits or the debts are at fault.
pub data Problem { reason: Reason, show: Size? = none, leg: Size? = none }

Problem is Shown {
  fn text(self) -> Text {
    if @reason is :debts_out_of_order | :debt_due_too_soon { return "the debts: {@reason.message}" }

    show = @show else return "the limits: {@reason.message}"
    leg = if @leg is some(index) { ", leg {index}" } else { "" }
    "show {show}{leg}: {@reason.message}"
  }
}

// Fails if the tour contradicts itself. One that's merely too tight is planned, and runs late.
pub fn Tour.validate(self) fails Problem {
  if not @debts.map(debt => debt.due).is_sorted() { fail Problem { reason: :debts_out_of_order } }

  for index, show in @shows {
    if show.hall >= @places.size { fail Problem { reason: :unknown_place, show: index } }
    if show.load_out < show.crew_arrives + show.unloading {
      fail Problem { reason: :early_load_out, show: index }
    }

    if index > 0 and show.crew_arrives < @shows[index - 1].crew_arrives {
      fail Problem { reason: :out_of_order, show: index }
    }

    for leg_index, leg in show.route {
      if @fault_in(leg) is some(reason) { fail Problem { reason, show: index, leg: leg_index } }
    }

    if not @has_route_to(index) { fail Problem { reason: :broken_route, show: index } }
  }
}

fn Tour.fault_in(self, leg: Leg) -> Reason? {
  if leg.to >= @places.size { return :unknown_place }
  if leg.way is :ferry(ferry) and ferry.sailings.any(each => each.arrives <= each.departs) {
    return :backward_sailing
  }

  none
}

fn Tour.has_route_to(self, index: Size) -> Bool {
  show = @shows[index]
  if index == 0 { return show.route.is_empty() }
  (show.route.last()?.to else @shows[index - 1].hall) == show.hall
}
