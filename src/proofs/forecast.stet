// Why a forecast can add one match to totals that it has kept, and reuse a status.
part of forecast

spec fn Start.is_of(self, league: League, at: Int, team: Team) -> Bool {
  matches = league.matches
  @points == points(matches, team)
    and @tally.runs_for == total_runs(matches, team, :batting)
    and @tally.balls_faced == total_balls(matches, team, :batting)
    and @tally.runs_against == total_runs(matches, team, :bowling)
    and @tally.balls_bowled == total_balls(matches, team, :bowling)
    and @will_finish == every position, fixture in matches {
      position == at or fixture.outcome is not none or not fixture.involves(team)
    }
}

spec fn Stakes.are_of(self, ending: Outcome, league: League, at: Int, team: Team) -> Bool {
  is_unplayed(league, at)
    and @home_points == ending.home_points()
    and @has_won_ties.size == league.team_count
    and every rival, has_won in @has_won_ties {
      has_won == is_tie_won(league.with_result(at, ending).matches, team, rival)
    }
}

spec fn Stakes.always_give(self, status: Status, league: League, at: Int, team: Team) -> Bool {
  0 <= team < league.team_count and every ending: Outcome {
    if @are_of(ending, league, at, team) {
      if advice.status_of(league.with_result(at, ending), team) returns found { found == status }
    }
  }
}

proof fn result_adds_to_standing(
  start: Start,
  league: League,
  at: Int,
  ending: Outcome,
  team: Team,
) {
  require is_unplayed(league, at), 0 <= team < league.team_count, start.is_of(league, at, team)
  claim if start.standing_after(Match { ..league.matches[at], outcome: ending }, team) returns row {
    is_standing_in(league.with_result(at, ending), row)
  }

  ended = league.with_result(at, ending)
  result_adds_to_totals(league.matches, ended.matches, at, team)
  if start.standing_after(Match { ..league.matches[at], outcome: ending }, team) returns row {
    prove is_rate_of(
      row.rate,
      total_runs(ended.matches, team, :batting),
      total_balls(ended.matches, team, :batting),
      total_runs(ended.matches, team, :bowling),
      total_balls(ended.matches, team, :bowling),
    )
  }
}

spec fn is_rate_of(rate: Rate, scored: Int, faced: Int, conceded: Int, bowled: Int) -> Bool {
  rate.runs == scored * bowled - conceded * faced and rate.balls == max(faced * bowled, 1)
}

proof fn result_adds_to_totals(matches: [Match], ended: [Match], at: Int, team: Team) {
  require ended.size == matches.size, 0 <= at < matches.size, matches[at].outcome is none
  require every position, fixture in matches { position == at or ended[position] == fixture }
  claim points(ended, team) == points(matches, team) + ended[at].points(team)
  claim every role: Role {
    total_runs(ended, team, role) == total_runs(matches, team, role) + ended[at].runs(team, role)
      and total_balls(ended, team, role)
        == total_balls(matches, team, role) + ended[at].balls(team, role)
  }

  last = matches.size - 1
  if at < last {
    result_adds_to_totals(matches[..last], ended[..last], at, team)
  } else {
    prove ended[..last] == matches[..last]
  }
}

proof fn stakes_decide_status(
  stakes: Stakes,
  ending: Outcome,
  league: League,
  at: Int,
  team: Team,
) {
  require 0 <= team < league.team_count, stakes.are_of(ending, league, at, team)
  claim if advice.status_of(league.with_result(at, ending), team) returns status {
    stakes.always_give(status, league, at, team)
  }

  prove every other: Outcome {
    if stakes.are_of(other, league, at, team) {
      if advice.status_of(league.with_result(at, ending), team) returns ours {
        if advice.status_of(league.with_result(at, other), team) returns theirs { ours == theirs }
      }
    }
  } by {
    if stakes.are_of(other, league, at, team) {
      status_is_alike(league.with_result(at, ending), league.with_result(at, other), team)
    }
  }
}

// Whether the two leagues agree on each match's points, and on which of the team's ties are
// settled.
spec fn look_alike(a: League, b: League, team: Team) -> Bool {
  a.team_count == b.team_count
    and a.places == b.places
    and a.matches.size == b.matches.size
    and (every at, fixture in a.matches {
      fixture.home == b.matches[at].home
        and fixture.away == b.matches[at].away
        and fixture.outcome?.home_points() == b.matches[at].outcome?.home_points()
    })
    and every rival in 0..a.team_count {
      is_tie_won(a.matches, team, rival) == is_tie_won(b.matches, team, rival)
        and is_tie_won(a.matches, rival, team) == is_tie_won(b.matches, rival, team)
    }
}

proof fn status_is_alike(a: League, b: League, team: Team) {
  require 0 <= team < a.team_count, look_alike(a, b, team)
  claim if advice.status_of(a, team) returns ours {
    if advice.status_of(b, team) returns theirs { ours == theirs }
  }

  prove verdicts.empty_plan(a) == verdicts.empty_plan(b)

  plan = verdicts.empty_plan(a)
  prove verdicts.games_under(a, plan) == verdicts.games_under(b, plan)
  prove verdicts.is_eliminated(a, team) == verdicts.is_eliminated(b, team)
}

proof fn holds_for_alike(
  place: Place,
  stakes: Stakes,
  ending: Outcome,
  other: Outcome,
  league: League,
  at: Int,
  team: Team,
) {
  require stakes.are_of(ending, league, at, team),
    stakes.always_give(place.status, league, at, team)
  require place.is_after(ending, league, at, team)
  claim if counts_as(other, ending) { place.is_after(other, league, at, team) }

  if counts_as(other, ending) {
    (a, b) = (league.with_result(at, ending), league.with_result(at, other))
    prove every rival: Team {
      points(a.matches, rival) == points(b.matches, rival) and every role: Role {
        total_runs(a.matches, rival, role) == total_runs(b.matches, rival, role)
          and total_balls(a.matches, rival, role) == total_balls(b.matches, rival, role)
      }
    } by {
      result_adds_to_totals(league.matches, a.matches, at, rival)
      result_adds_to_totals(league.matches, b.matches, at, rival)
    }

    prove every rival: Team {
      wins_tie(a.matches, team, rival) == wins_tie(b.matches, team, rival)
        and wins_tie(a.matches, rival, team) == wins_tie(b.matches, rival, team)
    }

    prove stakes.are_of(other, league, at, team)
  }
}
