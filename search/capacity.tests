import ./sample_runs { fresh_crew }
import ../hours { Hours }
import ../samples { european, reducing }

test "reductions that are used up only hold back the present shift" {
  var truck = fresh_crew(1)
  truck.lead.hours = Hours { shift: 60, was_alone: true, reductions: 3 }
  expect Capacity.of_present_shift(truck, reducing)
    == Capacity { shift: 780, driving: 540, rest: 660 }
  expect Capacity.of_any_shift(truck, reducing) == Capacity { shift: 900, driving: 540, rest: 540 }
}

test "a second driver who joins during a shift only lengthens the later ones" {
  var truck = fresh_crew(2)
  truck.lead.hours = Hours { shift: 60, was_alone: true }
  expect Capacity.of_present_shift(truck, european)
    == Capacity { shift: 780, driving: 1080, rest: 660 }
  expect Capacity.of_any_shift(truck, european)
    == Capacity { shift: 1260, driving: 1080, rest: 540 }
}
