// Short ways to write tours in tests.
import ./timeline { Limits }
import ./tour { Ferry, Leg, Owed, Place, Sailing, Show, Tour }

pub const european = Limits {
  driving_between_breaks: 270,
  full_break: 45,
  driving_per_shift: 9 * 60,
  shift: 13 * 60,
  daily_rest: 11 * 60,
  crew_shift: 21 * 60,
  crew_daily_rest: 9 * 60,
  weekly_rest: 45 * 60,
  between_weekly_rests: 6 * 24 * 60,
  driving_per_week: 56 * 60,
  driving_per_two_weeks: 90 * 60,
}

// The same, with both groups of reductions at their usual values.
pub const reducing = Limits {
  ..european,
  daily_reductions: 3,
  reduced_daily_rest: 9 * 60,
  longer_shift: 15 * 60,
  reduced_weekly_in_row: 1,
  reduced_weekly_rest: 24 * 60,
  payback_weeks: 3,
}

// Two stopping places, which also serve as halls and ports.
pub const truck_stop = 0
pub const lay_by = 1

pub fn tour_of(take shows: List<Show>) -> Tour {
  Tour { places: [Place { allows_rest: true }, Place { allows_rest: false }], shows }
}

// Day 0 is a Monday.
pub fn at(day: Int, hour: Int, minute: Int = 0) -> Int { (day * 24 + hour) * 60 + minute }

pub fn road(minutes: Int, to: Size = truck_stop) -> Leg { Leg { to, way: :road(minutes) } }

pub fn ferry(take sailings: List<Sailing>, to: Size = truck_stop) -> Leg {
  Leg { to, way: :ferry(Ferry { boarding: 30, landing: 15, sailings }) }
}

pub fn sailing(departs: Int, minutes: Int, has_cabin: Bool = false) -> Sailing {
  Sailing { departs, arrives: departs + minutes, has_cabin }
}

// A show that unloads from 09:00 to 10:00, and loads from 23:00 to midnight.
pub fn show_on(day: Int, take route: List<Leg> = []) -> Show {
  Show {
    hall: route.last()?.to else truck_stop,
    route,
    crew_arrives: at(day, 9),
    unloading: 60,
    load_out: at(day, 23),
    loading: 60,
  }
}

// Such a show on each of the days. Each has its own hall, 240 minutes from the last. A hall has its
// show's index and allows rest, so these tours have no `lay_by`.
pub fn tour_on(days: List<Int>) -> Tour {
  shows = List.filled_by(
    days.size,
    index => show_on(days[index], if index == 0 { [] } else { [road(240, index)] }),
  )
  Tour { places: List.filled(days.size, Place { allows_rest: true }), shows }
}

pub const one_day_off: List<Int> = [0, 1, 2, 3, 5, 6, 7, 8]

// Each debt has its minutes and its deadline.
pub fn bringing(debts: List<(Int, Int)>, days: List<Int>) -> Tour {
  Tour { ..tour_on(days), debts: debts.map(((minutes, due)) => Owed { minutes, due }) }
}
