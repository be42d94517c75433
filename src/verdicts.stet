// The two promises that a team is given: that it's out, and that a plan is sure to put it through.
//
// Margins can move a net run rate a long way. So a tie on points counts as able to go either way
// until both teams have played all their matches.
import ./ceilings { Ceilings, Game, gain }
import ./league {
  League, Match, Role, Share, Team, is_above, points, teams_above, total_balls, total_runs,
  wins_tie,
}

// What a team might hope for. `results` has the home side's points for each match that has to end a
// certain way, and `outrated` has the rivals whose net run rate it has to finish above.
pub data Plan { results: List<Share?>, outrated: List<Team> = [] }

pub fn empty_plan(league: League) -> Plan {
  claim result.outrated.is_empty() and every wanted in result.results { wanted is none }

  Plan { results: List.filled(league.matches.size, none) }
}

pub fn is_eliminated(league: League, team: Team) -> Bool {
  require 0 <= team < league.team_count
  claim if result {
    every ending: [Match] {
      if may_end_as(league, ending) { not qualifies(league, ending, team) }
    }
  }

  games = games_under(league, empty_plan(league))
  may_be_level = List.filled_by(league.team_count, rival => not has_won_tie(league, rival, team))
  below = below_team(games, team, may_be_level)
  if below.find_held(league.team_count - league.places) is not none { return false }

  prove every ending: [Match] {
    if may_end_as(league, ending) { not qualifies(league, ending, team) }
  } by {
    if may_end_as(league, ending) {
      prove every rival in 0..league.team_count { is_split(below.games, ending, rival) } by {
        points_split(below.games, ending, rival)
      }

      others_are_above(below, ending, team, league.team_count)
    }
  }

  true
}

// Whether the team is sure to qualify if the plan comes true, whatever else happens.
pub fn is_enough(league: League, team: Team, plan: Plan) -> Bool {
  require plan.results.size == league.matches.size
  claim if result { guarantees(league, team, plan) }

  // This counts the points that rivals drop. One can finish above the team only if it drops few.
  games = games_under(league, plan)
  worst = banked(games, team)
  room = List.filled_by(league.team_count, rival => {
    if rival == team { return -1 }
    needed = if plan.outrated.has(rival) or has_won_tie(league, team, rival) {
      worst + 1
    } else {
      worst
    }

    at_best(games, rival) - needed
  })

  above = Ceilings { games, room }
  if above.find_held(league.places) is not none { return false }

  prove every ending: [Match] {
    if may_end_as(league, ending) and comes_true(plan, ending, team) {
      qualifies(league, ending, team)
    }
  } by {
    if may_end_as(league, ending) and comes_true(plan, ending, team) {
      points_split(above.games, ending, team)
      prove every rival in 0..league.team_count { is_split(above.games, ending, rival) } by {
        points_split(above.games, ending, rival)
      }

      prove every rival in 0..league.team_count {
        if is_above(ending, rival, team) { above.holds(dropped(ending), rival) }
      }

      prove teams_above(league, ending, team)
        <= range_list(0, above.room.size).count(rival => above.holds(dropped(ending), rival))
    }
  }

  true
}

// The ceilings that keep rivals below the team, if it wins all its open games. `may_be_level` has
// a flag for each rival.
pub fn below_team(take games: List<Game>, team: Team, may_be_level: [Bool]) -> Ceilings {
  claim result.games == games and result.room.size == may_be_level.size
  claim every rival in 0..may_be_level.size {
    result.room[rival]
      == if rival == team {
        -1
      } else {
        banked_by(games, team)
          + 2 * open_for(games, team)
          - banked_by(games, rival)
          - if may_be_level[rival] { 0 } else { 1 }
      }
  }

  best = at_best(games, team)
  room = List.filled_by(may_be_level.size, rival => {
    if rival == team { return -1 }
    best - banked(games, rival) - if may_be_level[rival] { 0 } else { 1 }
  })

  Ceilings { games, room }
}

// The league's matches by their points, with the plan's results for those still to be played.
pub fn games_under(league: League, plan: Plan) -> List<Game> {
  require plan.results.size == league.matches.size
  claim result.size == league.matches.size
  claim every at, game in result {
    fixture = league.matches[at]
    game.home == fixture.home
      and game.away == fixture.away
      and game.home_points
        == if fixture.outcome is some(outcome) {
          some(outcome.home_points())
        } else {
          plan.results[at]
        }
  }

  List.filled_by(league.matches.size, at => {
    Match { home, away, outcome } = league.matches[at]
    Game { home, away, home_points: outcome?.home_points() else plan.results[at] }
  })
}

pub fn has_finished(league: League, team: Team) -> Bool {
  league.matches.all(fixture => fixture.outcome is not none or not fixture.involves(team))
}

// Whether it's settled that the team would be above the rival if they were level on points.
pub fn has_won_tie(league: League, team: Team, rival: Team) -> Bool {
  claim result == is_tie_won(league.matches, team, rival)
  claim if result {
    every ending: [Match] {
      if may_end_as(league, ending) { wins_tie(ending, team, rival) }
    }
  }

  if not has_finished(league, team) or not has_finished(league, rival) { return false }

  prove every ending: [Match] {
    if may_end_as(league, ending) {
      wins_tie(ending, team, rival) == wins_tie(league.matches, team, rival)
    }
  } by {
    totals_are_final(league.matches, ending, team)
    totals_are_final(league.matches, ending, rival)
  }

  league.leads_on_rate(team, rival)
}

fn banked(games: [Game], team: Team) -> Int {
  claim result == banked_by(games, team)

  games.sum(game => points_from(game, team))
}

fn at_best(games: [Game], team: Team) -> Int {
  claim result == banked_by(games, team) + 2 * open_for(games, team)

  banked(games, team) + 2 * games.count(game => is_open_for(game, team))
}

fn points_from(game: Game, team: Team) -> Share {
  share = game.home_points else return 0
  if team == game.home { share } else if team == game.away { 2 - share } else { 0 }
}

fn is_open_for(game: Game, team: Team) -> Bool {
  game.home_points is none and (team == game.home or team == game.away)
}

// What the promises mean.

// `ending` is the league's matches, with a result of any kind for each that's still to be played.
pub spec fn may_end_as(league: League, ending: [Match]) -> Bool {
  ending.size == league.matches.size and every at, fixture in league.matches {
    ending[at].home == fixture.home
      and ending[at].away == fixture.away
      and ending[at].outcome is not none
      and (fixture.outcome is none or ending[at] == fixture)
  }
}

pub spec fn qualifies(league: League, ending: [Match], team: Team) -> Bool {
  teams_above(league, ending, team) < league.places
}

pub spec fn comes_true(plan: Plan, ending: [Match], team: Team) -> Bool {
  plan.results.size == ending.size
    and (every at, wanted in plan.results {
      wanted is none or wanted == ending[at].outcome?.home_points()
    })
    and (every rival in plan.outrated { wins_tie(ending, team, rival) })
}

pub spec fn guarantees(league: League, team: Team, plan: Plan) -> Bool {
  every ending: [Match] {
    if may_end_as(league, ending) and comes_true(plan, ending, team) {
      qualifies(league, ending, team)
    }
  }
}

pub spec fn is_finished(matches: [Match], team: Team) -> Bool {
  every fixture in matches { fixture.outcome is not none or not fixture.involves(team) }
}

pub spec fn is_tie_won(matches: [Match], team: Team, rival: Team) -> Bool {
  is_finished(matches, team) and is_finished(matches, rival) and wins_tie(matches, team, rival)
}

pub spec fn banked_by(games: [Game], team: Team) -> Int {
  games.sum(game => points_from(game, team))
}

pub spec fn open_for(games: [Game], team: Team) -> Int {
  games.count(game => is_open_for(game, team))
}

// Why they hold.

// The points that the home side won in each match, and those that it dropped.
spec fn won(ending: [Match]) -> [Share] { ending.map(fixture => fixture.points(fixture.home)) }

spec fn dropped(ending: [Match]) -> [Share] { ending.map(fixture => fixture.points(fixture.away)) }

// A team ends with what it has banked, and with the points from its open games that it doesn't
// drop.
spec fn is_split(games: [Game], ending: [Match], team: Team) -> Bool {
  points(ending, team) == banked_by(games, team) + gain(games, won(ending), team)
    and gain(games, won(ending), team) + gain(games, dropped(ending), team)
      == 2 * open_for(games, team)
}

proof fn points_split(games: [Game], ending: [Match], team: Team) {
  require games.size == ending.size
  require every at, game in games {
    game.home == ending[at].home
      and game.away == ending[at].away
      and ending[at].outcome is not none
      and (game.home_points is none or game.home_points == ending[at].outcome?.home_points())
  }

  claim is_split(games, ending, team)

  if not games.is_empty() {
    last = games.size - 1
    points_split(games[..last], ending[..last], team)
    prove won(ending)[..last] == won(ending[..last])
      and dropped(ending)[..last] == dropped(ending[..last])
  }
}

// Each of the first `end` teams is the team itself, is held below it, or finishes above it.
proof fn others_are_above(below: Ceilings, ending: [Match], team: Team, end: Size) {
  require every rival in 0..end {
    rival == team or below.holds(won(ending), rival) or is_above(ending, rival, team)
  }

  claim range_list(0, end).count(rival => is_above(ending, rival, team))
      + range_list(0, end).count(rival => below.holds(won(ending), rival))
    >= if 0 <= team < end { end - 1 } else { end }

  if end > 0 { others_are_above(below, ending, team, end - 1) }
}

pub proof fn totals_are_final(matches: [Match], ending: [Match], team: Team) {
  claim if ending.size == matches.size
      and (every at, fixture in matches {
        ending[at] == fixture or not (fixture.involves(team) or ending[at].involves(team))
      }) {
    every role: Role {
      total_runs(ending, team, role) == total_runs(matches, team, role)
        and total_balls(ending, team, role) == total_balls(matches, team, role)
    }
  }

  if not matches.is_empty() and ending.size == matches.size {
    totals_are_final(matches[..matches.size - 1], ending[..matches.size - 1], team)
  }
}
