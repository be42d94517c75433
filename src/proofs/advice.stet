// Why a path is enough: it asks for all that its plan does.
part of advice

spec fn Win.is_in(self, plan: Plan, tournament: Tournament, team: Team) -> Bool {
  fixture = tournament.league.matches.get(@match - 1) else return false
  plan.results.get(@match - 1) is some(some(share))
    and share == if fixture.home == team { 2 } else { 0 }
}

spec fn OtherResult.is_in(self, plan: Plan) -> Bool {
  some(some(share)) = plan.results.get(@match - 1) else return false
  winner = @winner else return share == 1
  (share == 2 and winner == @home) or (share == 0 and winner == @away)
}

// Each result that the plan has for a match before `end` is in one of the lists.
spec fn covers(plan: Plan, wins: [Win], others: [OtherResult], end: Int) -> Bool {
  every at in 0..end {
    plan.results.get(at) is some(none)
      or (any win in wins { win.match == at + 1 })
      or (any other in others { other.match == at + 1 })
  }
}

proof fn path_is_enough(tournament: Tournament, team: Team, plan: Plan, shown: Path) {
  require plan.results.size == tournament.league.matches.size
  require every win in shown.wins {
    win.names_its_match(tournament, team) and win.is_in(plan, tournament, team)
  }

  require every other in shown.other_results { other.is_in(plan) }
  require covers(plan, shown.wins, shown.other_results, plan.results.size)
  require every rival in plan.outrated {
    0 <= rival < tournament.teams.size and shown.finish_above.has(tournament.teams[rival])
  }

  claim if guarantees(tournament.league, team, plan) { shown.is_enough(tournament, team) }

  prove every ending: [Match] {
    if may_end_as(tournament.league, ending)
        and shown.has_its_results(ending, team)
        and shown.has_its_rates(ending, team, tournament.teams) {
      comes_true(plan, ending, team)
    }
  } by {
    prove every at, wanted in plan.results {
      wanted is none or wanted == ending[at].outcome?.home_points()
    }

    prove every rival in plan.outrated { wins_tie(ending, team, rival) }
  }
}
