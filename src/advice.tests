import ./samples {
  Places, Sample, Scores, WholeOvers, beat, lions_20_runs_up, lions_48_runs_down, named, new_league,
  sample_league, scored_league,
}

test "a win is enough, and so is help from another match" {
  var league = new_league(4, 2)
  for (winner, loser) in [(0, 1), (0, 2), (0, 3), (1, 2)] { beat(edit league, winner, loser) }
  expect for_team(named(league), 0).status == :qualified

  [own, helped] = for_team(named(league), 1).paths else panic("there are two paths")
  expect own.wins.map(win => win.against) == ["Bears"]
  expect own.other_results.is_empty() and own.finish_above.is_empty() and own.margins.is_empty()
  expect helped.wins.is_empty() and helped.other_results.map(it => it.winner) == [some("Foxes")]
  expect Set.of(helped.finish_above) == Set.of(["Foxes", "Bears"])
}

test "a margin is final only if the rates can't move again" {
  [last_match] = for_team(named(lions_20_runs_up()), 1).paths else panic("there's one path")
  expect last_match.are_margins_final
  expect last_match.margins[1] == MarginView { first_innings: 160, runs: 51, balls_to_spare: 35 }

  var league = new_league(3, 1)
  beat(edit league, 0, 1, by_runs: 30)
  [both_matches] = for_team(named(league), 1).paths else panic("there's one path")
  expect both_matches.other_results.map(it => it.winner) == [some("Foxes")]
  expect not both_matches.margins.is_empty() and not both_matches.are_margins_final
}

type Left = Int where 1 <= it <= 6

// A path that could never come true would meet the claims.
test "each plan is shown, as a path that asks for no more, and for nothing that's been settled" (
  results: [Sample; 10],
  places: Places,
  left: Left,
) {
  tournament = named(sample_league(results, places, left))
  league = tournament.league
  for team in 0..5 {
    :in_contention(plans) = outlook.of_team(league, team) else continue
    paths = for_team(tournament, team).paths
    expect paths.size == plans.size

    for at, shown in paths {
      numbers = shown.wins.map(win => win.match) + shown.other_results.map(other => other.match)
      expect numbers.size == plans[at].results.count(wanted => wanted is not none)
      expect numbers.all(number => league.matches[number - 1].outcome is none)
      expect shown.wins.map(win => win.match - 1)
        == outlook.matches_left(league, team).first_items(shown.wins.size)

      rivals = shown.finish_above.filter_map(name => tournament.teams.find(name))
      expect rivals == plans[at].outrated
      expect rivals.all(rival => rival != team and not verdicts.has_won_tie(league, rival, team))
      expect shown.margins.is_empty() == (shown.wins.is_empty() or rivals.is_empty())
    }
  }
}

type Few = Int where 1 <= it <= 3

// The claims would also allow a margin that's larger than it need be, or that's never called final.
test "a path has the least margins, and they're final whenever one match settles the rates" (
  overs: WholeOvers,
  scores: [Scores; 6],
  places: Few,
  left: Few,
) {
  tournament = named(scored_league(overs, scores, places, left))
  league = tournament.league
  for team in 0..4 {
    for shown in for_team(tournament, team).paths {
      if shown.margins.is_empty() {
        expect not shown.are_margins_final
        continue
      }

      rivals = shown.finish_above.filter_map(name => tournament.teams.find(name))
      opponent = league.matches[shown.wins[0].match - 1].opponent(team)
      expect shown.margins.map(it => Margin {
        total: it.first_innings,
        runs: it.runs,
        balls_to_spare: it.balls_to_spare,
      })
        == margins.likely_totals(league)
          .map(total => margins.needed(league, team, opponent, rivals, total))

      movers = league.matches.count(it => {
        it.outcome is none and (it.involves(team) or rivals.any(rival => it.involves(rival)))
      })

      expect shown.are_margins_final == (movers == 1)
    }
  }
}

test "a team that has finished is asked to pass its nearest rival, and not the first that's listed" {
  // The Lions have finished 10 runs up. The Owls are 104 up and the Foxes 15, on the same points.
  var league = new_league(5, 2)
  for (winner, loser, by_runs) in [
    (0, 3, 10),
    (0, 4, 10),
    (1, 0, 5),
    (2, 0, 5),
    (1, 2, 100),
    (2, 4, 110),
    (4, 1, 1),
    (4, 3, 1),
  ] {
    beat(edit league, winner, loser, by_runs)
  }

  expect for_team(named(league), 0).paths.map(it => it.finish_above.join(", ")) == ["Foxes"]
}

test "a team that only a tie or a washout can save is told so" {
  expect for_team(named(lions_48_runs_down()), 0).paths.any(shown => {
    shown.finish_above.is_empty() and shown.other_results.map(it => it.winner) == [none]
  })
}
