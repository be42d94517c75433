import ./samples { beat, innings, new_league, play, played }

fn rows(league: League) -> List<Text> {
  league.standings().map(row => "{row.team} {row.points} {row.rate}")
}

test "a side that's bowled out is charged its whole quota" {
  var league = new_league(2, 1)
  play(edit league, 0, innings(100, 75, is_all_out: true), 1, innings(101, 118))

  // 101 in 19.4 overs is 5.136 an over, and 100 in all 20 is 5.
  expect rows(league) == ["1 2 +0.136", "0 0 -0.136"]
}

test "a rate comes from a team's totals, and a match with no result adds only points" {
  var league = new_league(3, 1)
  play(edit league, 0, innings(180), 1, innings(120, 100, is_all_out: true))
  play(edit league, 2, innings(90, 110, is_all_out: true), 0, innings(91, 60))
  for edit it in league.matches {
    if it.outcome is none { it.outcome = :no_result }
  }

  // Team 0 made 271 in 30 overs, and conceded 210 in 40.
  expect rows(league) == ["0 4 +3.783", "1 1 -3.000", "2 1 -4.600"]
}

test "a tie shares the points" {
  var league = new_league(2, 1)
  play(edit league, 1, innings(140), 0, innings(140, 119, is_all_out: true))
  expect rows(league) == ["0 1 0.000", "1 1 0.000"]
}

test "a super over's winner takes both points, whichever side is at home or batted first" {
  var league = new_league(2, 1)
  (first, side) = (each(0, 1), each(Side.all))
  bowled_out = innings(140, 100, is_all_out: true)
  league.matches[0].outcome =
    played(league.matches[0].home == first, bowled_out, innings(140), super_over: side)

  winner = if side is :first { first } else { 1 - first }
  expect rows(league) == ["{winner} 2 0.000", "{1 - winner} 0 0.000"]
}

test "points come first, then net run rate, and then the organizer's order" {
  var league = new_league(4, 2)
  beat(edit league, 3, 0, by_runs: 20)
  beat(edit league, 2, 1, by_runs: 10)
  expect league.standings().map(row => row.team) == [3, 2, 1, 0]
  expect new_league(4, 2).standings().map(row => row.team) == [0, 1, 2, 3]
}
