import ./samples { at, ferry, lay_by, road, sailing, show_on, tour_of }

fn problem_with(take second: Show) -> Text {
  tour_of([show_on(1), second]).validate() catch problem { return "{problem}" }
  "none"
}

test "a tour may be empty, stay in one hall, or be too tight to make" {
  expect tour_of([]).validate() succeeds
  expect problem_with(show_on(2)) == "none"
  expect problem_with(show_on(1, [road(9000)])) == "none"
}

test "a place has to be in the list" {
  expect problem_with(Show { ..show_on(2), hall: 2 })
    == "show 1: its place isn't in the list of places"
  expect problem_with(show_on(2, [road(60), road(60, 2), road(60)]))
    == "show 1, leg 1: its place isn't in the list of places"
}

test "a route has to join two halls" {
  broken = "show 1: its route doesn't lead from the previous hall to its own"
  expect problem_with(Show { ..show_on(2), hall: lay_by }) == broken
  expect problem_with(Show { ..show_on(2, [road(60)]), hall: lay_by }) == broken
  expect tour_of([show_on(0, [road(60)])]).validate() fails Problem { reason: :broken_route, .. }
}

test "times have to be in order" {
  expect problem_with(show_on(0)) == "show 1: its crew arrives before the previous show's"
  expect problem_with(Show { ..show_on(2), load_out: at(2, 10) }) == "none"
  expect problem_with(Show { ..show_on(2), load_out: at(2, 9, 59) })
    == "show 1: its load-out starts before unloading can end"
  expect problem_with(show_on(2, [ferry([sailing(at(2, 3), 0)])]))
    == "show 1, leg 0: a sailing doesn't arrive after it departs"
}
