// A team's scenarios as its captain reads them, with names, match numbers and margins.
import json { Json }
import ./league { League, Team }
import ./margins { Margin }
import ./outlook
import ./state { Tournament }
import ./verdicts { Plan, may_end_as, qualifies }

pub type Status = qualified | in_contention | eliminated

pub data Win is Json { match: Int, against: Text }

// With no `winner`, the match has to be tied or have no result.
pub data OtherResult is Json { match: Int, home: Text, away: Text, winner: Text? }

pub data MarginView is Json { first_innings: Int, runs: Int?, balls_to_spare: Int? }

// A team that meets all of a path's conditions qualifies. `margins` are for its next match, and say
// how to go above the teams in `finish_above`. They're final if none of those rates can move again.
pub data Path is Json {
  wins: List<Win>,
  other_results: List<OtherResult>,
  finish_above: List<Text>,
  margins: List<MarginView>,
  are_margins_final: Bool,
}

pub data Advice is Json { team: Text, status: Status, paths: List<Path> = [] }

pub fn for_team(tournament: Tournament, team: Team) -> Advice {
  require 0 <= team < tournament.league.team_count
  claim result.team == tournament.teams[team]
  claim if result.status is not :in_contention {
    every ending: [league.Match] {
      if may_end_as(tournament.league, ending) {
        qualifies(tournament.league, ending, team) == (result.status is :qualified)
      }
    }
  }

  name = tournament.teams[team]
  match outlook.of_team(tournament.league, team) {
    :eliminated => Advice { team: name, status: :eliminated }
    :qualified => Advice { team: name, status: :qualified }
    :in_contention(plans) => Advice {
      team: name,
      status: :in_contention,
      paths: plans.map(plan => path(tournament, team, plan)),
    }
  }
}

fn path(tournament: Tournament, team: Team, plan: Plan) -> Path {
  names = tournament.teams
  var wins = List<Win>(), other_results = List<OtherResult>()
  for at, fixture in tournament.league.matches {
    home_points = plan.results[at] else continue
    winner = match home_points {
      2 => some(fixture.home)
      0 => some(fixture.away)
      else => none
    }

    if fixture.involves(team) and winner == team {
      wins.push(Win { match: at + 1, against: names[fixture.opponent(team)] })
    } else {
      other_results.push(OtherResult {
        match: at + 1,
        home: names[fixture.home],
        away: names[fixture.away],
        winner: winner.map(it => names[it]),
      })
    }
  }

  var margins = List<MarginView>(), are_margins_final = false
  if wins.first() is some(next) and not plan.outrated.is_empty() {
    at = next.match - 1
    margins = margins_in(tournament.league, at, team, plan.outrated)
    are_margins_final = (plan.outrated + [team]).all(
      it => outlook.matches_left(tournament.league, it).all(left => left == at)
    )
  }

  Path {
    wins,
    other_results,
    finish_above: plan.outrated.map(rival => names[rival]),
    margins,
    are_margins_final,
  }
}

fn margins_in(league: League, at: Int, team: Team, rivals: [Team]) -> List<MarginView> {
  opponent = league.matches[at].opponent(team)
  margins.likely_totals(league).map(total => {
    Margin { runs, balls_to_spare, .. } = margins.needed(league, team, opponent, rivals, total)
    MarginView { first_innings: total, runs, balls_to_spare }
  })
}
