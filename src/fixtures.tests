test "each pair of teams meets as often as was asked" {
  (team_count, meetings) = (each(2..=20), each(1..=2))
  expect is_round_robin(round_robin(team_count, meetings), team_count, meetings)
}

test "no team has over one home match more than another" {
  (team_count, meetings) = (each(2..=20), each(1..=2))
  matches = round_robin(team_count, meetings)
  at_home = List.filled_by(team_count, team => matches.count(it => it.home == team))
  expect at_home.all(ours => at_home.all(theirs => ours <= theirs + 1))
}

test "teams that meet twice meet once at each ground" {
  matches = round_robin(each(2..=20), 2)
  expect matches.all(it => matches.has(Match { home: it.away, away: it.home }))
}

test "an odd number of teams take turns to have a bye, and are at home in half their matches" {
  expect round_robin(5, 1).map(it => "{it.home}v{it.away}").join(" ")
    == "1v4 2v3 2v0 3v4 3v1 4v0 4v2 0v1 0v3 1v2"
}

test "a missing or a repeated match isn't a round robin" {
  matches = round_robin(4, 1)
  expect not is_round_robin(matches[1..], 4, 1)
  expect not is_round_robin(matches[1..] + [matches[1]], 4, 1)
}
