import ../samples { sailing }

// The second sailing is overtaken by the third.
fn sample() -> Service {
  sailings = [sailing(300, 60), sailing(100, 60), sailing(200, 600, true)]
  Service(Ferry { boarding: 30, landing: 15, sailings })
}

test "a timetable is in order, and a slice of it includes both ends" {
  :timetabled(timetable) = sample().departures else panic("a real ferry has a timetable")
  expect timetable.departing(100, 300).map(each => each.departs) == [100, 200, 300]
  expect timetable.departing(101, 299).map(each => each.departs) == [200]
  expect timetable.departing(300, 100).is_empty()
  expect timetable.still_runs_at(300) and not timetable.still_runs_at(301)
}

test "the latest boarding is for the last sailing that suits, and lands in time" {
  expect sample().latest_boarding(375, _ => true) == 270
  expect sample().latest_boarding(374, _ => true) == 70
  expect sample().latest_boarding(815, crossing => crossing.offers_rest(600)) == 170
  expect sample().latest_boarding(814, crossing => crossing.offers_rest(600)) is none
}

test "on demand, each kind of crossing is made at any time" {
  ferry = sample().on_demand()
  expect ferry.choices() == 2 and ferry.least_minutes() == 105
  expect ferry.latest_boarding(9000, _ => true) == 9000 - 105
  expect ferry.latest_boarding(9000, crossing => crossing.offers_rest(600)) == 9000 - 645
  expect ferry.latest_boarding(9000, crossing => crossing.offers_rest(601)) is none
}
