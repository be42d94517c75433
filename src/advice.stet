// A team's scenarios as its captain reads them, with names, match numbers and margins.
part proofs/advice

import json { Json }
import ./league { League, Match, Role, Team, total_balls, total_runs, wins_tie }
import ./margins { Margin }
import ./outlook
import ./state { Name, Tournament }
import ./verdicts { Plan, comes_true, guarantees, may_end_as, qualifies, totals_are_final }

pub type Status = qualified | in_contention | eliminated

pub data Win is Json { match: Int, against: Text }

// With no `winner`, the match has to be tied with no super over, or have no result.
pub data OtherResult is Json { match: Int, home: Text, away: Text, winner: Text? }

pub data MarginView is Json { first_innings: Int, runs: Int?, balls_to_spare: Int? }

// A team that meets all of a path's conditions qualifies. `margins` are for its next match, and say
// how to go above the teams in `finish_above`. They're final if none of those rates can move again.
pub data Path is Json {
  wins: List<Win>,
  other_results: List<OtherResult>,
  finish_above: List<Text>,
  margins: List<MarginView>,
  are_margins_final: Bool,
}

pub data Advice is Json { team: Text, status: Status, paths: List<Path> = [] }

// Returns the status that `for_team` gives, without the slower search for paths.
pub fn status_of(league: League, team: Team) -> Status {
  require 0 <= team < league.team_count

  if verdicts.is_eliminated(league, team) { return :eliminated }
  if verdicts.is_enough(league, team, verdicts.empty_plan(league)) {
    :qualified
  } else {
    :in_contention
  }
}

pub fn for_team(tournament: Tournament, team: Team) -> Advice {
  require 0 <= team < tournament.league.team_count
  claim result.team == tournament.teams[team]
  claim result.status == status_of(tournament.league, team)
  claim if result.status is not :in_contention {
    every ending: [Match] {
      if may_end_as(tournament.league, ending) {
        qualifies(tournament.league, ending, team) == (result.status is :qualified)
      }
    }
  }

  claim every shown in result.paths {
    shown.names_its_matches(tournament, team) and shown.is_enough(tournament, team)
  }

  claim every shown in result.paths {
    if shown.are_margins_final { shown.are_margins_enough(tournament, team) }
  }

  name = tournament.teams[team]
  match outlook.of_team(tournament.league, team) {
    :eliminated => Advice { team: name, status: :eliminated }
    :qualified => Advice { team: name, status: :qualified }
    :in_contention(plans) => Advice {
      team: name,
      status: :in_contention,
      paths: plans.map(plan => path(tournament, team, plan)),
    }
  }
}

fn path(tournament: Tournament, team: Team, plan: Plan) -> Path {
  require plan.results.size == tournament.league.matches.size
  claim result.names_its_matches(tournament, team)
  claim if guarantees(tournament.league, team, plan) { result.is_enough(tournament, team) }
  claim if guarantees(tournament.league, team, plan) and result.are_margins_final {
    result.are_margins_enough(tournament, team)
  }

  names = tournament.teams
  (wins, other_results) = planned_results(tournament, team, plan)

  var margins = List<MarginView>(), are_margins_final = false
  if wins.first() is some(next) and not plan.outrated.is_empty() {
    at = next.match - 1
    margins = margins_in(tournament.league, at, team, plan.outrated)
    are_margins_final = is_settled_by(tournament.league, at, team)
      and plan.outrated.all(rival => is_settled_by(tournament.league, at, rival))
  }

  shown = Path {
    wins,
    other_results,
    finish_above: plan.outrated.map(rival => names[rival]),
    margins,
    are_margins_final,
  }

  prove if guarantees(tournament.league, team, plan) and are_margins_final {
    shown.are_margins_enough(tournament, team)
  } by {
    final_margins_are_enough(tournament, team, plan, shown)
  }

  shown
}

// Returns the plan's results, as the team's own wins and the rest.
fn planned_results(
  tournament: Tournament,
  team: Team,
  plan: Plan,
) -> (List<Win>, List<OtherResult>) {
  claim every win in result.0 {
    win.names_its_match(tournament, team) and win.is_in(plan, tournament, team)
  }

  claim every other in result.1 { other.names_its_match(tournament) and other.is_in(plan) }
  claim covers(plan, result.0, result.1, tournament.league.matches.size)

  names = tournament.teams
  var wins = List<Win>(), other_results = List<OtherResult>()
  for at, fixture in tournament.league.matches {
    home_points = plan.results[at] else continue
    winner = match home_points {
      2 => some(fixture.home)
      0 => some(fixture.away)
      else => none
    }

    if fixture.involves(team) and winner == team {
      wins.push(Win { match: at + 1, against: names[fixture.opponent(team)] })
    } else {
      other_results.push(OtherResult {
        match: at + 1,
        home: names[fixture.home],
        away: names[fixture.away],
        winner: winner.map(it => names[it]),
      })
    }
  }

  (wins, other_results)
}

fn margins_in(league: League, at: Int, team: Team, rivals: [Team]) -> List<MarginView> {
  require 0 <= at < league.matches.size
  claim every shown in result {
    shown.margin().is_enough(league, team, league.matches[at].opponent(team), rivals)
  }

  opponent = league.matches[at].opponent(team)
  margins.likely_totals(league).map(total => {
    Margin { runs, balls_to_spare, .. } = margins.needed(league, team, opponent, rivals, total)
    MarginView { first_innings: total, runs, balls_to_spare }
  })
}

// Whether the match at this position is still to be played, and no other can move the team's rate.
fn is_settled_by(league: League, at: Int, team: Team) -> Bool {
  claim if result { has_no_other_match(league.matches, at, team) }

  for position, fixture in league.matches {
    if fixture.involves(team) and (fixture.outcome is none) != (position == at) { return false }
  }

  true
}

// The stored rules say that a change of first innings leaves the league and the teams alone.
pub proof fn scenarios_ignore_breaks(a: Tournament, b: Tournament, team: Team) {
  require a.league == b.league, a.teams == b.teams, 0 <= team < a.league.team_count
  claim for_team(a, team) == for_team(b, team)
}

// What a path means to a captain, who has only its names and match numbers to go by.

// However the league ends, the team qualifies if all that the path lists has happened.
pub spec fn Path.is_enough(self, tournament: Tournament, team: Team) -> Bool {
  every ending: [Match] {
    if may_end_as(tournament.league, ending)
        and @has_its_results(ending, team)
        and @has_its_rates(ending, team, tournament.teams) {
      qualifies(tournament.league, ending, team)
    }
  }
}

// The same, with any one of its margins in its first match in place of the net run rates.
pub spec fn Path.are_margins_enough(self, tournament: Tournament, team: Team) -> Bool {
  next = @wins.first() else return false
  every shown in @margins {
    every ending: [Match] {
      if may_end_as(tournament.league, ending)
          and @has_its_results(ending, team)
          and ending.get(next.match - 1) is some(fixture)
          and shown.margin().is_met_in(fixture, team, tournament.league.quota) {
        qualifies(tournament.league, ending, team)
      }
    }
  }
}

spec fn MarginView.margin(self) -> Margin {
  Margin { total: @first_innings, runs: @runs, balls_to_spare: @balls_to_spare }
}

spec fn Path.has_its_results(self, ending: [Match], team: Team) -> Bool {
  (every win in @wins {
    ending.get(win.match - 1) is some(fixture) and fixture.points(team) == 2
  })
    and every other in @other_results {
      ending.get(other.match - 1) is some(fixture) and other.is_result(fixture.points(fixture.home))
    }
}

spec fn OtherResult.is_result(self, home_points: Int) -> Bool {
  winner = @winner else return home_points == 1
  home_points != 1
    and (winner == @home) == (home_points == 2)
    and (winner == @away) == (home_points == 0)
}

spec fn Path.has_its_rates(self, ending: [Match], team: Team, names: [Name]) -> Bool {
  every rival, name in names {
    if @finish_above.has(name) { wins_tie(ending, team, rival) }
  }
}

// The teams that the path gives for each match are the ones that play in it.
pub spec fn Path.names_its_matches(self, tournament: Tournament, team: Team) -> Bool {
  (every win in @wins { win.names_its_match(tournament, team) })
    and every other in @other_results { other.names_its_match(tournament) }
}

spec fn Win.names_its_match(self, tournament: Tournament, team: Team) -> Bool {
  fixture = tournament.league.matches.get(@match - 1) else return false
  fixture.involves(team)
    and tournament.teams.get(fixture.opponent(team)) is some(name)
    and @against == name
}

spec fn OtherResult.names_its_match(self, tournament: Tournament) -> Bool {
  fixture = tournament.league.matches.get(@match - 1) else return false
  (some(home), some(away)) =
    (tournament.teams.get(fixture.home), tournament.teams.get(fixture.away)) else return false
  @home == home and @away == away and (@winner is none or @winner == @home or @winner == @away)
}
