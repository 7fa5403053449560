import ../samples { european }

fn choose_low(costs: List<Int>, width: Size) -> List<Int> {
  choose(costs.size, width, 10, (a, b, slack) => costs[a] <= costs[b] + slack).map(at => costs[at])
}

test choose_low {
  [], 3                       => []
  [100, 100, 200, 99], 3      => [100, 99]
  [100, 99, 98, 50, 49, 0], 3 => [100, 50, 0]
  [100, 99, 98, 50, 49, 0], 1 => [100]
}

test "the first slack is small beside a break, but never nothing" {
  slacks = [1, 20, 45, 600].map(full_break => first_slack_for(Limits { ..european, full_break }))
  expect slacks == [1, 5, 10, 10]
}
