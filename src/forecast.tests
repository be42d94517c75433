import ./samples { Places, Sample, sample_league, shown_after }

type Left = Int where 1 <= it <= 4

test "a place is what entering that ending would show, whichever endings were asked about before" (
  results: [Sample; 10],
  places: Places,
  left: Left,
  endings: [Sample; 8],
) {
  league = sample_league(results, places, left)
  for at in 10 - left..10 {
    for team in 0..5 {
      var forecast = Forecast(league, at, team)
      for ending in endings {
        outcome = ending.outcome()
        expect forecast.place_after(outcome) == shown_after(league, at, outcome, team)
      }
    }
  }
}
