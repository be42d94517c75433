// A tournament as the API shows it, with names in place of team numbers.
import json { Json }
import ./breaks { Break }
import ./league {
  Match, Standing, Team, is_standing_in, points, teams_above, total_balls, total_runs,
}
import ./scorecard { Innings }
import ./state { Name, Tournament }

pub data Row is Json {
  position: Int,
  team: Text,
  played: Int,
  won: Int,
  lost: Int,
  tied: Int,
  no_result: Int,
  points: Int,
  net_run_rate: Text,
  runs_for: Int,
  balls_faced: Int,
  runs_against: Int,
  balls_bowled: Int,
}

pub data InningsView is Json { team: Text, runs: Int, overs: Text, all_out: Bool }

pub fn InningsView.score(self) -> Text {
  "{@team} {@runs}{if @all_out { " all out" } else { "" }} ({@overs} overs)"
}

// This has the form in which a result is entered.
pub data ResultView is Json {
  first: InningsView? = none,
  second: InningsView? = none,
  overs: Text? = none,
  super_over: Text? = none,
  no_result: Bool = false,
}

// This has the form in which a first innings is entered.
pub data BreakView is Json { first: InningsView, overs: Text }

pub data MatchView is Json {
  number: Int,
  home: Text,
  away: Text,
  result: ResultView?,
  innings: BreakView?,
}

pub data TournamentView is Json {
  id: Text,
  name: Text,
  overs: Text,
  qualifiers: Int,
  table: List<Row>,
  matches: List<MatchView>,
}

pub fn of_tournament(id: Str, tournament: Tournament) -> TournamentView {
  Tournament { name, teams, league, .. } = tournament
  TournamentView {
    id,
    name,
    overs: "{league.quota}",
    qualifiers: league.places,
    table: points_table(tournament),
    matches: List.filled_by(league.matches.size, at => {
      fixture = league.matches[at]
      MatchView {
        number: at + 1,
        home: teams[fixture.home],
        away: teams[fixture.away],
        result: of_result(teams, fixture),
        innings: tournament.breaks.get(at).map(entered => of_break(teams, fixture, entered)),
      }
    }),
  }
}

pub fn of_result(teams: [Name], fixture: Match) -> ResultView? {
  // It names a super over's winner just when there's one, and as the organizer listed that team.
  claim if fixture.super_over_winner() is some(winner) {
    result?.super_over is some(shown) and teams.get(winner) is some(name) and shown == name
  } else {
    result?.super_over is none
  }

  :played(played) = try fixture.outcome else return ResultView { no_result: true }
  ResultView {
    first: of_innings(teams[played.team(:first, fixture)], played.card.first),
    second: of_innings(teams[played.team(:second, fixture)], played.card.second),
    overs: "{played.card.quota}",
    super_over: played.super_over.map(side => teams[played.team(side, fixture)]),
  }
}

pub fn of_break(teams: [Name], fixture: Match, entered: Break) -> BreakView {
  first = teams[entered.batted_first(fixture)]
  BreakView { first: of_innings(first, entered.first), overs: "{entered.quota}" }
}

// Says how the match at this position stands at its break.
pub fn break_line(tournament: Tournament, at: Int, entered: Break) -> Text {
  fixture = tournament.league.matches[at]
  score = of_break(tournament.teams, fixture, entered).first.score()
  "Match {at + 1}: {score}. {tournament.teams[entered.chaser(fixture)]} need {entered.target()} to win."
}

fn of_innings(team: Str, innings: Innings) -> InningsView {
  InningsView { team, runs: innings.runs, overs: "{innings.faced}", all_out: innings.is_all_out }
}

pub fn points_table(tournament: Tournament) -> List<Row> {
  claim result.size == tournament.league.team_count
  claim every at, shown in result { shown.position == at + 1 }

  // Each team's row is at the place that "qualified" and "eliminated" are proved about.
  claim every team in 0..tournament.league.team_count {
    result.get(teams_above(tournament.league, tournament.league.matches, team)) is some(shown)
      and is_row_of(tournament, team, shown)
  }

  standings = tournament.league.standings()
  List.filled_by(standings.size, at => row(tournament, at + 1, standings[at]))
}

fn row(tournament: Tournament, position: Int, standing: Standing) -> Row {
  claim result.position == position
  claim if is_standing_in(tournament.league, standing) {
    is_row_of(tournament, standing.team, result)
  }

  team = standing.team
  played = tournament.league.matches.filter(it => it.involves(team) and it.outcome is not none)
  no_result = played.count(it => it.outcome is some(:no_result))
  tally = tournament.league.tally(team)
  Row {
    position,
    team: tournament.teams[team],
    played: played.size,
    won: played.count(it => it.points(team) == 2),
    lost: played.count(it => it.points(team) == 0),
    tied: played.count(it => it.points(team) == 1) - no_result,
    no_result,
    points: standing.points,
    net_run_rate: "{standing.rate}",
    runs_for: tally.runs_for,
    balls_faced: tally.balls_faced,
    runs_against: tally.runs_against,
    balls_bowled: tally.balls_bowled,
  }
}

pub spec fn is_row_of(tournament: Tournament, team: Team, shown: Row) -> Bool {
  matches = tournament.league.matches
  tournament.teams.get(team) is some(name)
    and shown.team == name
    and shown.points == points(matches, team)
    and shown.runs_for == total_runs(matches, team, :batting)
    and shown.balls_faced == total_balls(matches, team, :batting)
    and shown.runs_against == total_runs(matches, team, :bowling)
    and shown.balls_bowled == total_balls(matches, team, :bowling)
}

// The stored rules say that a change of first innings leaves the league and the teams alone.
pub proof fn table_ignores_breaks(a: Tournament, b: Tournament) {
  require a.league == b.league, a.teams == b.teams
  claim if points_table(a) returns ours {
    if points_table(b) returns theirs { ours == theirs }
  }
}
