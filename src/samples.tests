// Leagues and results for other tests. Every match is of twenty overs.
import ./fixtures
import ./league { League, Outcome, Played, Team }
import ./overs { Balls, Overs }
import ./scorecard { Innings, Runs, Scorecard }

pub const twenty_overs = Overs { balls: 120 }

pub fn new_league(team_count: Size, places: Size, meetings: Size = 1) -> League {
  League {
    team_count,
    places,
    quota: twenty_overs,
    matches: fixtures.round_robin(team_count, meetings),
  }
}

pub fn innings(runs: Runs, balls: Balls = 120, is_all_out: Bool = false) -> Innings {
  Innings { runs, faced: Overs { balls }, is_all_out }
}

pub fn played(is_home_first: Bool, first: Innings, second: Innings) -> Outcome {
  :played(Played { is_home_first, card: Scorecard { quota: twenty_overs, first, second } })
}

// Enters the result of the next match between two teams, in which `a` batted first.
pub fn play(edit league: League, a: Team, first: Innings, b: Team, second: Innings) {
  edit found = league.matches.first_where(
    it => it.involves(a) and it.involves(b) and it.outcome is none
  ) else panic("they have a match left")
  found.outcome = played(found.home == a, first, second)
}

pub fn beat(edit league: League, winner: Team, loser: Team, by_runs: Int = 10) {
  play(edit league, winner, innings(160), loser, innings(160 - by_runs))
}
