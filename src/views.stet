// A tournament as the API shows it, with names in place of team numbers.
import json { Json }
import ./league { Standing }
import ./state { Tournament }

pub data Row is Json {
  position: Int,
  team: Text,
  played: Int,
  won: Int,
  lost: Int,
  tied: Int,
  no_result: Int,
  points: Int,
  net_run_rate: Text,
  runs_for: Int,
  balls_faced: Int,
  runs_against: Int,
  balls_bowled: Int,
}

pub data MatchView is Json { number: Int, home: Text, away: Text }

pub data TournamentView is Json {
  id: Text,
  name: Text,
  overs: Text,
  qualifiers: Int,
  table: List<Row>,
  matches: List<MatchView>,
}

pub fn of_tournament(id: Str, tournament: Tournament) -> TournamentView {
  Tournament { name, teams, league, .. } = tournament
  TournamentView {
    id,
    name,
    overs: "{league.quota}",
    qualifiers: league.places,
    table: points_table(tournament),
    matches: List.filled_by(league.matches.size, at => {
      fixture = league.matches[at]
      MatchView { number: at + 1, home: teams[fixture.home], away: teams[fixture.away] }
    }),
  }
}

pub fn points_table(tournament: Tournament) -> List<Row> {
  standings = tournament.league.standings()
  List.filled_by(standings.size, at => row(tournament, at + 1, standings[at]))
}

fn row(tournament: Tournament, position: Int, standing: Standing) -> Row {
  team = standing.team
  played = tournament.league.matches.filter(it => it.involves(team) and it.outcome is not none)
  no_result = played.count(it => it.outcome is some(:no_result))
  tally = tournament.league.tally(team)
  Row {
    position,
    team: tournament.teams[team],
    played: played.size,
    won: played.count(it => it.points(team) == 2),
    lost: played.count(it => it.points(team) == 0),
    tied: played.count(it => it.points(team) == 1) - no_result,
    no_result,
    points: standing.points,
    net_run_rate: "{standing.rate}",
    runs_for: tally.runs_for,
    balls_faced: tally.balls_faced,
    runs_against: tally.runs_against,
    balls_bowled: tally.balls_bowled,
  }
}
