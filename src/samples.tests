// Leagues and results for other tests. A match is of twenty overs, unless it's given a quota.
import ./advice
import ./fixtures
import ./forecast { Place }
import ./league { League, Outcome, Played, Side, Team }
import ./overs { Balls, Overs }
import ./scorecard { Innings, Runs, Scorecard }
import ./state { Name, Tournament }
import ./views

pub const twenty_overs = Overs { balls: 120 }

pub fn new_league(team_count: Size, places: Size, meetings: Size = 1) -> League {
  League {
    team_count,
    places,
    quota: twenty_overs,
    matches: fixtures.round_robin(team_count, meetings),
  }
}

pub fn innings(runs: Runs, balls: Balls = 120, is_all_out: Bool = false) -> Innings {
  Innings { runs, faced: Overs { balls }, is_all_out }
}

pub fn played(
  is_home_first: Bool,
  first: Innings,
  second: Innings,
  quota: Overs = twenty_overs,
  super_over: Side? = none,
) -> Outcome {
  :played(Played { is_home_first, card: Scorecard { quota, first, second }, super_over })
}

// Enters the result of the next match between two teams, in which `a` batted first.
pub fn play(edit league: League, a: Team, first: Innings, b: Team, second: Innings) {
  edit found = league.matches.first_where(
    it => it.involves(a) and it.involves(b) and it.outcome is none
  ) else panic("they have a match left")
  found.outcome = played(found.home == a, first, second, league.quota)
}

pub fn beat(edit league: League, winner: Team, loser: Team, by_runs: Int = 10) {
  play(edit league, winner, innings(160), loser, innings(160 - by_runs))
}

// The Lions have beaten the Owls by 30 runs and lost to the Foxes by 10. Match 1, Owls v Foxes, is
// left.
pub fn lions_20_runs_up() -> League {
  var league = new_league(3, 1)
  beat(edit league, 0, 1, by_runs: 30)
  beat(edit league, 2, 0, by_runs: 10)
  league
}

// The Lions have finished 48 runs down. Whoever wins the last match draws level, well above that.
pub fn lions_48_runs_down() -> League {
  var league = new_league(4, 1)
  for (winner, loser, by_runs) in [(0, 1, 1), (0, 2, 1), (3, 0, 50), (1, 3, 60), (2, 3, 60)] {
    beat(edit league, winner, loser, by_runs)
  }

  league
}

// A few scores, of which some are the same, so that net run rates are sometimes level.
pub type Sample =
  | no_result
  | tie
  | home_by_ten
  | away_by_ten
  | home_rout
  | away_rout
  | home_chase
  | home_super_over
  | away_super_over

pub fn Sample.outcome(self) -> Outcome {
  match self {
    :no_result => :no_result
    :tie => played(true, innings(150), innings(150))
    :home_by_ten => played(true, innings(160), innings(150))
    :away_by_ten => played(false, innings(160), innings(150))
    :home_rout => played(true, innings(240), innings(40, 55, is_all_out: true))
    :away_rout => played(true, innings(40, 55, is_all_out: true), innings(41, 13))
    :home_chase => played(false, innings(150), innings(152, 118))
    :home_super_over => played(true, innings(150), innings(150), super_over: :first)
    :away_super_over => played(true, innings(150), innings(150), super_over: :second)
  }
}

// One of a `sample_league`'s teams, and how many of them go through.
pub type SampleTeam = Int where 0 <= it < 5
pub type Places = Int where 1 <= it <= 4

// Five teams, with these results for their ten matches, of which the last `left` are taken back.
pub fn sample_league(results: [Sample; 10], places: Size, left: Size) -> League {
  var league = new_league(5, places)
  for at in 0..10 - left { league.matches[at].outcome = results[at].outcome() }
  league
}

pub type WholeOvers = Int where 1 <= it <= 100
pub type Percent = Int where 1 <= it <= 100

// Scores for a match of any length. Runs are a share of twelve an over, and balls of the quota.
pub data Scores {
  is_home_first: Bool,
  shortened_to: Percent?,
  first_runs: Percent,
  second_runs: Percent,
  balls: Percent,
}

// The side batting second either wins the chase or is bowled out.
pub fn Scores.outcome(self, full: Overs) -> Outcome {
  quota = (full.balls * (@shortened_to else 100)).ceil_div(100)
  (first, second) = (quota * @first_runs / 50, quota * @second_runs / 50)
  card = Scorecard {
    quota: Overs { balls: quota },
    first: innings(first, quota),
    second: innings(second, (quota * @balls).ceil_div(100), is_all_out: second <= first),
  }

  :played(Played { is_home_first: @is_home_first, card })
}

// Four teams, of which all but the last `left` of the six matches have these scores.
pub fn scored_league(overs: WholeOvers, scores: [Scores; 6], places: Size, left: Size) -> League {
  var league = League { ..new_league(4, places), quota: Overs { balls: 6 * overs } }
  for at in 0..6 - left {
    league.matches[at].outcome = scores[at].outcome(league.quota)
  }

  league
}

// Returns the league as it would end with each combination of these results.
pub fn endings(league: League, results: [Sample]) -> List<League> {
  open = league.matches.find_where(it => it.outcome is none) else return [league]
  results.flat_map(sample => {
    var next = copy league
    next.matches[open].outcome = sample.outcome()
    endings(next, results)
  })
}

pub fn is_in_top(league: League, team: Team) -> Bool {
  league.standings().first_items(league.places).any(row => row.team == team)
}

const names: List<Name> = ["Lions", "Owls", "Foxes", "Bears", "Moles"]

pub fn named(league: League) -> Tournament {
  Tournament { organizer: "ann", name: "Cup", teams: copy names[..league.team_count], league }
}

// Returns what the table and the scenarios show of a team, once the match at this position has that
// result.
pub fn shown_after(league: League, at: Int, ending: Outcome, team: Team) -> Place {
  var cup = named(league)
  cup.league.matches[at].outcome = ending
  row = views.points_table(cup).first_where(it => it.team == cup.teams[team])
    else panic("it has no row")
  Place { position: row.position, status: advice.for_team(cup, team).status }
}
