// Where a team would stand straight after one match, for each of the many ways that it could end.
//
// A match can end in thousands of ways, and one search for a status can take a tenth of a second.
// But a status depends on little of the result, so endings that agree on that much share a search.
part proofs/forecast

import json { Json }
import ./advice { Status }
import ./league {
  League, Match, Outcome, Role, Share, Standing, Team, is_above, is_standing_in, points,
  teams_above, total_balls, total_runs, wins_tie,
}
import ./run_rate { Rate, Tally }
import ./verdicts { is_finished, is_tie_won }

pub data Place is Json { position: Int, status: Status }

// A team's points and totals without the match, and whether it will have finished after it.
data Start { points: Int, tally: Tally, will_finish: Bool }

fn Start.standing_after(self, fixture: Match, team: Team) -> Standing {
  claim result.team == team and result.points == @points + fixture.points(team)
  claim is_rate_of(
    result.rate,
    @tally.runs_for + fixture.runs(team, :batting),
    @tally.balls_faced + fixture.balls(team, :batting),
    @tally.runs_against + fixture.runs(team, :bowling),
    @tally.balls_bowled + fixture.balls(team, :bowling),
  )

  Standing {
    team,
    points: @points + fixture.points(team),
    rate: @tally.plus(fixture.tally(team)).rate(),
  }
}

// All that the team's status takes from an ending. `has_won_ties` has a flag for each rival.
data Stakes { home_points: Share, has_won_ties: List<Bool> }

pub type Forecast {
  pub readonly league: League,
  pub readonly at: Int,
  pub readonly team: Team,
  starts: List<Start>,
  statuses: Map<Stakes, Status> = Map(),
}
  claim 0 <= @team < @league.team_count and @starts.size == @league.team_count
  claim is_unplayed(@league, @at)
  claim every rival, start in @starts { start.is_of(@league, @at, rival) }
  claim every stakes, status in @statuses { stakes.always_give(status, @league, @at, @team) }

// `at` is the position of a match that's still to be played.
pub fn Forecast.new(league: League, at: Int, team: Team) -> Forecast {
  require 0 <= team < league.team_count
  require 0 <= at < league.matches.size and league.matches[at].outcome is none
  claim result.league == league and result.at == at and result.team == team

  washed_out = league.with_result(at, :no_result)
  starts = List.filled_by(league.team_count, rival => Start {
    points: league.standing(rival).points,
    tally: league.tally(rival),
    will_finish: verdicts.has_finished(washed_out, rival),
  })

  Forecast { league, at, team, starts }
}

pub fn Forecast.place_after(edit self, ending: Outcome) -> Place {
  claim result.is_after_any_like(ending, @league, @at, @team)
  claim @league == old @league and @at == old @at and @team == old @team

  spec ended = @league.with_result(@at, ending)
  fixture = Match { ..@league.matches[@at], outcome: ending }
  rows = List.filled_by(@starts.size, rival => @starts[rival].standing_after(fixture, rival))
  prove every rival, row in rows { row.team == rival and is_standing_in(ended, row) } by {
    result_adds_to_standing(@starts[rival], @league, @at, ending, rival)
  }

  ours = rows[@team]
  prove every row in rows {
    ours.wins_tie(row) == wins_tie(ended.matches, @team, row.team)
      and row.is_above(ours) == is_above(ended.matches, row.team, @team)
  }

  stakes = Stakes {
    home_points: ending.home_points(),
    has_won_ties: rows.map(
      row => @starts[@team].will_finish and @starts[row.team].will_finish and ours.wins_tie(row)
    ),
  }

  prove stakes.are_of(ending, @league, @at, @team)
  position = 1 + rows.count(row => row.is_above(ours))
  prove position == teams_above(ended, ended.matches, @team) + 1
  status = @statuses.get(stakes) else {
    found = advice.status_of(@league.with_result(@at, ending), @team)
    proof stakes_decide_status(stakes, ending, @league, @at, @team)
    @statuses[stakes] = found
    found
  }

  place = Place { position, status }
  prove every other: Outcome {
    if counts_as(other, ending) { place.is_after(other, @league, @at, @team) }
  } by {
    holds_for_alike(place, stakes, ending, other, @league, @at, @team)
  }

  place
}

// Whether this is the team's row in the table, and its status in the scenarios, once the match at
// this position has that result.
pub spec fn Place.is_after(self, ending: Outcome, league: League, at: Int, team: Team) -> Bool {
  if not is_unplayed(league, at) or not (0 <= team < league.team_count) { return false }
  ended = league.with_result(at, ending)
  @position == teams_above(ended, ended.matches, team) + 1
    and if advice.status_of(ended, team) returns status { @status == status }
}

pub spec fn Place.is_after_any_like(
  self,
  ending: Outcome,
  league: League,
  at: Int,
  team: Team,
) -> Bool {
  every other: Outcome {
    if counts_as(other, ending) { @is_after(other, league, at, team) }
  }
}

// Whether the two only differ in the length of a chase that's charged the same, as when it's all
// out.
pub spec fn counts_as(a: Outcome, b: Outcome) -> Bool {
  (:played(ours), :played(theirs)) = (a, b) else return a == b
  ours.is_home_first == theirs.is_home_first
    and ours.super_over == theirs.super_over
    and ours.card.quota == theirs.card.quota
    and ours.card.first == theirs.card.first
    and ours.card.second.runs == theirs.card.second.runs
    and ours.card.balls_charged(ours.card.second) == theirs.card.balls_charged(theirs.card.second)
}

spec fn is_unplayed(league: League, at: Int) -> Bool {
  0 <= at < league.matches.size and league.matches[at].outcome is none
}
