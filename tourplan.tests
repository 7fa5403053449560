import ./samples { at, european, ferry, lay_by, road, sailing, show_on, tour_of }
import ./tour { Show }

// Writes a timeline as minutes of driving, work, break and rest, as in "w60 d270 b45 r660".
fn summary(timeline: Timeline) -> Text {
  words = timeline.spans.map(span => {
    letter = match span.activity {
      :driving => "d"
      :other_work => "w"
      :on_break => "b"
      :rest => "r"
    }

    "{letter}{span.minutes()}"
  })

  words.join(" ")
}

fn plan_for(shows: List<Show>) -> Plan { plan(tour_of(shows), european) }

fn lateness(planned: Plan) -> List<Int> { planned.visits.map(visit => visit.late_by) }

test "an overnight drive has a break, and the driver sleeps during the shows" {
  planned = plan_for([show_on(0), show_on(1, [road(200), road(200)])])
  expect planned.drivers.map(summary) == ["w60 r810 w60 d200 b45 d200 b65 w60 r810 w60"]
  expect lateness(planned) == [0, 0] and planned.visits[1].arrives == at(1, 7, 55)
}

test "an empty tour has a driver with nothing to do" {
  planned = plan_for([])
  expect planned.steps.is_empty() and planned.drivers.map(summary) == [""]
}

test "a weekly rest is taken early if that's the only chance" {
  // It isn't due until day 6, but the shows are nightly from day 3 to day 8. Driving straight to
  // the second hall would leave no chance, since there's no resting there or on the way.
  var shows: List<Show> = [
    show_on(0),
    Show { ..show_on(3, [road(60, lay_by)]), load_out: at(3, 10) },
  ]
  for day in 4..=8 { shows.push(show_on(day, [road(60)])) }

  planned = plan_for(shows)
  expect planned.drivers.size == 1 and lateness(planned).sum() == 0
  expect summary(planned.drivers[0]).starts_with("w60 r810 w60 r3330 d60 w60")
}

test "a night in a cabin is a rest" {
  route = [road(240), ferry([sailing(at(1, 6), 720, true)]), road(120)]
  planned = plan_for([show_on(0), show_on(2, route)])
  expect summary(planned.drivers[0]).contains("w30 r720 w15") and lateness(planned) == [0, 0]
}

test "a late truck is reported, and so is the load-out that it holds up" {
  planned = plan_for([show_on(0), show_on(1, [ferry([sailing(at(1, 22), 60)])])])
  expect planned.visits[1].late_by == 14 * 60 + 15
  expect planned.visits[1].loading_starts == at(2, 0, 15)
}

test "a timeline begins with the first work" {
  shows = [0, 1, 2].map(day => Show { ..show_on(day), unloading: 0, loading: 0 })
  planned = plan_for(shows + [show_on(3, [road(60)])])
  expect summary(planned.drivers[0]) == "d60 w60 r810 w60"
}

test "a tour with no legal way says where it's stuck" {
  expect plan_for([show_on(0), show_on(1, [road(60), road(271)])]) fails Problem {
    reason: :beyond_limits,
    show: 1,
    leg: some(1),
  }

  expect plan_for([
    show_on(0),
    show_on(1, [road(60), ferry([sailing(at(1, 1), 60)])]),
  ]) fails Problem { reason: :no_sailing, show: 1, leg: some(1) }
  expect plan_for([Show { ..show_on(0), loading: 2000 }]) fails Problem {
    reason: :beyond_limits,
    show: 0,
    leg: none,
  }

  expect plan_for([show_on(1), show_on(0)]) fails Problem { reason: :out_of_order, .. }
}
