import ./samples { Sample, named, sample_league }

// What the table and the scenarios show of a team.
fn shown_place(league: League, team: Team) -> Place {
  row = league.standings().find_where(it => it.team == team) else panic("each team has a row")
  Place { position: row + 1, status: advice.for_team(named(league), team).status }
}

type Places = Int where 1 <= it <= 4
type Left = Int where 1 <= it <= 4

test "a place is what entering that ending would show, whichever endings were asked about before" (
  results: [Sample; 10],
  places: Places,
  left: Left,
  endings: [Sample; 8],
) {
  league = sample_league(results, places, left)
  for at in 10 - left..10 {
    for team in 0..5 {
      var forecast = Forecast(league, at, team)
      for ending in endings {
        var ended = copy league
        ended.matches[at].outcome = ending.outcome()
        expect forecast.place_after(ending.outcome()) == shown_place(ended, team)
      }
    }
  }
}
