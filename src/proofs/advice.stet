// Why a path is enough: it asks for all that its plan does.
part of advice

spec fn Win.is_in(self, plan: Plan, tournament: Tournament, team: Team) -> Bool {
  fixture = tournament.league.matches.get(@match - 1) else return false
  plan.results.get(@match - 1) is some(some(share))
    and share == if fixture.home == team { 2 } else { 0 }
}

spec fn OtherResult.is_in(self, plan: Plan) -> Bool {
  some(some(share)) = plan.results.get(@match - 1) else return false
  winner = @winner else return share == 1
  (share == 2 and winner == @home) or (share == 0 and winner == @away)
}

// Each result that the plan has for a match before `end` is in one of the lists.
spec fn covers(plan: Plan, wins: [Win], others: [OtherResult], end: Int) -> Bool {
  every at in 0..end {
    plan.results.get(at) is some(none)
      or (any win in wins { win.match == at + 1 })
      or (any other in others { other.match == at + 1 })
  }
}

spec fn Path.lists_results_of(self, plan: Plan, tournament: Tournament, team: Team) -> Bool {
  plan.results.size == tournament.league.matches.size
    and (every win in @wins {
      win.names_its_match(tournament, team) and win.is_in(plan, tournament, team)
    })
    and (every other in @other_results { other.is_in(plan) })
    and covers(plan, @wins, @other_results, plan.results.size)
}

// Why a final margin is enough: the rates straight after its match are the ones that the league
// ends with.

spec fn has_no_other_match(matches: [Match], at: Int, team: Team) -> Bool {
  every position, fixture in matches {
    if fixture.involves(team) { (fixture.outcome is none) == (position == at) }
  }
}

proof fn final_margins_are_enough(tournament: Tournament, team: Team, plan: Plan, shown: Path) {
  require shown.lists_results_of(plan, tournament, team), not shown.wins.is_empty()
  require guarantees(tournament.league, team, plan)
  require {
    (league, at) = (tournament.league, shown.wins[0].match - 1)
    0 <= at < league.matches.size
      and has_no_other_match(league.matches, at, team)
      and (every rival in plan.outrated { has_no_other_match(league.matches, at, rival) })
      and every view in shown.margins {
        view.margin().is_enough(league, team, league.matches[at].opponent(team), plan.outrated)
      }
  }

  claim shown.are_margins_enough(tournament, team)

  (league, at) = (tournament.league, shown.wins[0].match - 1)
  prove every view in shown.margins {
    every ending: [Match] {
      if may_end_as(league, ending)
          and shown.has_its_results(ending, team)
          and view.margin().is_met_in(ending[at], team, league.quota) {
        comes_true(plan, ending, team)
      }
    }
  } by {
    prove every rival in plan.outrated { wins_tie(league.matches + [ending[at]], team, rival) }
    prove every rival in plan.outrated { wins_tie(ending, team, rival) } by {
      last_match_settles_totals(league, ending, at, team)
      last_match_settles_totals(league, ending, at, rival)
    }
  }
}

proof fn last_match_settles_totals(league: League, ending: [Match], at: Int, team: Team) {
  require may_end_as(league, ending),
    0 <= at < ending.size,
    has_no_other_match(league.matches, at, team)
  claim every role: Role {
    total_runs(ending, team, role) == total_runs(league.matches + [ending[at]], team, role)
      and total_balls(ending, team, role) == total_balls(league.matches + [ending[at]], team, role)
  }

  totals_are_final(league.matches.with_item_at(at, ending[at]), ending, team)
}
