import ./samples { Places, Sample, beat, endings, is_in_top, new_league, sample_league }

type Left = Int where 0 <= it <= 4

fn is_through(league: League, team: Team) -> Bool { is_enough(league, team, empty_plan(league)) }

// The proofs would allow a service that never told anyone anything, so this checks both ways.
test "the verdicts are those of trying every result" (
  results: [Sample; 10],
  places: Places,
  left: Left,
) {
  league = sample_league(results, places, left)
  finals = endings(league, [:home_rout, :away_rout, :no_result, :home_super_over])
  for team in 0..5 {
    // Counts the rivals above the team, with the ties that aren't settled going one way.
    places_if_lucky = finals.map(final => rivals_above(league, final, team, loses_ties: false))
    places_if_unlucky = finals.map(final => rivals_above(league, final, team, loses_ties: true))
    expect is_eliminated(league, team) == places_if_lucky.all(above => above >= places)
    expect is_through(league, team) == places_if_unlucky.all(above => above < places)

    if is_eliminated(league, team) { expect not finals.any(final => is_in_top(final, team)) }
    if is_through(league, team) { expect finals.all(final => is_in_top(final, team)) }
  }
}

fn rivals_above(now: League, final: League, team: Team, loses_ties: Bool) -> Int {
  ours = final.standing(team)
  final.standings().count(theirs => {
    is_settled = not now.matches.any(
      it => it.outcome is none and (it.involves(team) or it.involves(theirs.team))
    )
    if theirs.team == team or theirs.points != ours.points or is_settled {
      theirs.is_above(ours)
    } else {
      loses_ties
    }
  })
}

test "a team that can match the leaders' points is still out if they have to play each other" {
  var league = new_league(4, 1)
  for (winner, loser) in [(0, 2), (1, 2), (0, 3), (3, 1)] { beat(edit league, winner, loser) }
  expect not is_eliminated(league, 3)

  league = new_league(5, 1)
  for (winner, loser) in [(0, 4), (1, 4), (0, 2), (1, 2)] { beat(edit league, winner, loser) }
  expect is_eliminated(league, 4) and not is_eliminated(league, 3)
}

test "net run rate puts a team out only once both sides have finished" {
  var league = new_league(3, 1)
  beat(edit league, 0, 1, by_runs: 100)
  beat(edit league, 1, 2, by_runs: 1)
  expect not is_eliminated(league, 1) and not is_through(league, 0)

  beat(edit league, 2, 0, by_runs: 1)
  expect is_eliminated(league, 1) and is_eliminated(league, 2) and is_through(league, 0)
}
