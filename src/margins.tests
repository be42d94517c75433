import ./samples {
  Sample, SampleTeam, Scores, WholeOvers, innings, lions_20_runs_up, new_league, play,
  sample_league, scored_league,
}

test "a team that lost by 30 has to make that up" {
  league = lions_20_runs_up()

  // Team 0 has finished 20 runs up, so team 1 needs 51. Team 2 only has to lose by 21.
  expect needed(league, 1, 2, [0, 2], 160).runs == 51
  expect needed(league, 1, 2, [2], 160).runs == 20

  // Team 0 is on +0.500. 291 in 205 balls against 320 in 240 is +0.517, and a ball later +0.476.
  expect needed(league, 1, 2, [0], 160).balls_to_spare == 35
  expect needed(league, 1, 2, [0], 50).runs is none
  expect likely_totals(league) == [120, 160, 200]
}

expect likely_totals(new_league(3, 1)) == [110, 140, 180]

type Total = Int where 1 <= it <= 300

// This enters each possible win in the last match as a real result, and looks at the rates.
fn expect_least_margin(league: League, picked: [Team], total: Int) {
  last = league.matches[league.matches.size - 1]
  (team, opponent, quota) = (last.home, last.away, league.quota.balls)
  rivals = picked.filter(rival => rival != team and rival < league.team_count)
  margin = needed(league, team, opponent, rivals, total)

  for runs in 1..=total {
    var after = copy league
    bowled_out = innings(total - runs, quota * 3 / 4, is_all_out: true)
    play(edit after, team, innings(total, quota), opponent, bowled_out)
    expect rivals.all(rival => after.leads_on_rate(team, rival))
      == (margin.runs is some(least_runs) and runs >= least_runs)
  }

  for balls in 1..=quota {
    if 6 * balls <= total { continue }
    var after = copy league
    play(edit after, opponent, innings(total, quota), team, innings(total + 1, balls))
    expect rivals.all(rival => after.leads_on_rate(team, rival))
      == (margin.balls_to_spare is some(spare) and quota - balls >= spare)
  }
}

test "the stated margin and every greater one are enough, and no smaller one is" (
  results: [Sample; 10],
  picked: [SampleTeam; 2],
  total: Total,
) {
  expect_least_margin(sample_league(results, 2, 1), picked.map(rival => Int(rival)), total)
}

test "a margin is the least at any number of overs, and after shortened matches" (
  overs: WholeOvers,
  scores: [Scores; 6],
  picked: [SampleTeam; 2],
  total: Total,
) {
  expect_least_margin(scored_league(overs, scores, 2, 1), picked.map(rival => Int(rival)), total)
}
