// Where a team would stand straight after one match, for each of the many ways that it could end.
//
// A match can end in thousands of ways, and one search for a status can take a tenth of a second.
// But a status depends on little of the result, so endings that agree on that much share a search.
import json { Json }
import ./advice { Status }
import ./league { League, Match, Outcome, Share, Standing, Team }
import ./run_rate { Tally }
import ./verdicts

pub data Place is Json { position: Int, status: Status }

// A team's points and totals without the match, and whether it will have finished after it.
data Start { points: Int, tally: Tally, will_finish: Bool }

// All that the team's status takes from an ending. `has_won_ties` has a flag for each rival.
data Stakes { home_points: Share, has_won_ties: List<Bool> }

pub type Forecast {
  league: League,
  at: Int,
  team: Team,
  starts: List<Start>,
  statuses: Map<Stakes, Status> = Map(),
}

// `at` is the position of a match that's still to be played.
pub fn Forecast.new(league: League, at: Int, team: Team) -> Forecast {
  require 0 <= team < league.team_count
  require 0 <= at < league.matches.size and league.matches[at].outcome is none

  washed_out = league.with_result(at, :no_result)
  starts = List.filled_by(league.team_count, rival => Start {
    points: league.standing(rival).points,
    tally: league.tally(rival),
    will_finish: verdicts.has_finished(washed_out, rival),
  })

  Forecast { league, at, team, starts }
}

pub fn Forecast.place_after(edit self, ending: Outcome) -> Place {
  fixture = Match { ..@league.matches[@at], outcome: ending }
  rows = List.filled_by(@starts.size, rival => Standing {
    team: rival,
    points: @starts[rival].points + fixture.points(rival),
    rate: @starts[rival].tally.plus(fixture.tally(rival)).rate(),
  })

  ours = rows[@team]
  stakes = Stakes {
    home_points: ending.home_points(),
    has_won_ties: rows.map(
      row => @starts[@team].will_finish and @starts[row.team].will_finish and ours.wins_tie(row)
    ),
  }

  status = @statuses.get_or_insert_by(
    stakes,
    () => advice.status_of(@league.with_result(@at, ending), @team),
  )
  Place { position: 1 + rows.count(row => row.is_above(ours)), status }
}
