import ../hours { Hours }
import ../samples { reducing }
import ../tour { Owed }

// The second driver's weekly rest is due at once, and would pay this debt at minute 3300.
fn with_second_owing(due: Int) -> Crewing {
  hours = Hours { since_weekly_rest: 8640, owed: [Owed { minutes: 600, due }] }
  second = Driver { id: 1, hours, has_started: true }
  Crewing {
    truck: Truck { free_at: 0, ready_at: 0, lead: Driver { id: 0 }, second },
    cost: Cost { hired: 1 },
  }
}

test "a second driver stays on until leaving would pay every debt in time" {
  free = with_second_owing(3300)
  expect free.can_all_leave(reducing)
  expect free.keeping_lead(true, reducing).map(choice => choice.truck.second?.id) == [1, none, 2]

  bound = with_second_owing(3299)
  expect not bound.can_all_leave(reducing) and bound.keeping_lead(false, reducing) == []
  expect bound.keeping_lead(true, reducing).map(choice => choice.truck.second?.id) == [1]
}
