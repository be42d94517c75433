test "each pair of teams meets as often as was asked" {
  (team_count, meetings) = (each(2..=20), each(1..=2))
  expect is_round_robin(round_robin(team_count, meetings), team_count, meetings)
}

test "a missing or a repeated match isn't a round robin" {
  matches = round_robin(4, 1)
  expect not is_round_robin(matches[1..], 4, 1)
  expect not is_round_robin(matches[1..] + [matches[1]], 4, 1)
}
