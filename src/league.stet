// A round robin's matches, and the points table that they make.
import ./overs { Overs }
import ./run_rate { Rate, Tally }
import ./scorecard { Innings, Scorecard }

// A team is its place in the organizer's list, from 0.
pub type Team = Int

// One side's share of the two points that every match is worth.
pub type Share = Int where 0 <= it <= 2

// One of a match's two teams, by which of its innings they batted.
pub type Side = first | second

// `super_over` is the side that won it. It's kept off the card, which net run rate comes from.
pub data Played { is_home_first: Bool, card: Scorecard, super_over: Side? = none }
pub type Outcome = played(Played) | no_result
pub data Match { home: Team, away: Team, outcome: Outcome? = none } where home != away

// The top `places` teams reach the knockouts. `matches` is in the order that they're to be played.
pub data League { team_count: Size, places: Size, quota: Overs, matches: List<Match> }

pub fn Played.team(self, side: Side, fixture: Match) -> Team {
  if (side is :first) == @is_home_first { fixture.home } else { fixture.away }
}

pub fn Match.involves(self, team: Team) -> Bool { team == @home or team == @away }

pub fn Match.opponent(self, team: Team) -> Team {
  if team == @home { @away } else { @home }
}

pub fn League.with_result(self, at: Int, outcome: Outcome) -> League {
  require 0 <= at < @matches.size

  var ended = copy self
  ended.matches[at].outcome = outcome
  ended
}

pub fn League.has_only_its_teams(self) -> Bool {
  @matches.all(fixture => 0 <= fixture.home < @team_count and 0 <= fixture.away < @team_count)
}

pub fn League.has_possible_results(self) -> Bool {
  claim result == every fixture in @matches {
    if fixture.outcome is some(outcome) { outcome.is_possible(@quota) }
  }

  @matches.all(fixture => fixture.outcome?.is_possible(@quota) else true)
}

// Whether these scores could have happened in a match of at most `quota` overs.
pub fn Outcome.is_possible(self, quota: Overs) -> Bool {
  claim if self is :played(Played { card, super_over, .. }) {
    result
      == (card.could_have_happened(quota)
        and (super_over is none or card.first.runs == card.second.runs))
  }

  :played(Played { card, super_over, .. }) = self else return true
  if super_over is not none and not card.is_level() { return false }
  card.fault(quota) is none
}

pub fn Outcome.home_points(self) -> Share {
  :played(played) = self else return 1
  winner = played.winner() else return 1
  if (winner is :first) == played.is_home_first { 2 } else { 0 }
}

// Returns none for a tie.
fn Played.winner(self) -> Side? {
  if @card.is_level() { return @super_over }
  if @card.first.runs > @card.second.runs { :first } else { :second }
}

// Returns 0 for a match that's still to be played, or that the team isn't in.
pub fn Match.points(self, team: Team) -> Share {
  claim if @outcome is some(:played(_)) and @involves(team) {
    (scored, conceded) = (@runs(team, :batting), @runs(team, :bowling))
    result
      == if scored != conceded {
        if scored > conceded { 2 } else { 0 }
      } else if @super_over_winner() is some(winner) {
        if winner == team { 2 } else { 0 }
      } else {
        1
      }
  }

  claim if @outcome is some(:no_result) and @involves(team) { result == 1 }
  claim if @outcome is none or (team != @home and team != @away) { result == 0 }

  outcome = @outcome else return 0
  if team == @home {
    outcome.home_points()
  } else if team == @away {
    2 - outcome.home_points()
  } else {
    0
  }
}

// Returns what this match adds to a team's net run rate. One with no result adds nothing.
pub fn Match.tally(self, team: Team) -> Tally {
  claim result.runs_for == @runs(team, :batting) and result.balls_faced == @balls(team, :batting)
  claim result.runs_against == @runs(team, :bowling)
    and result.balls_bowled == @balls(team, :bowling)

  some(:played(Played { is_home_first, card, .. })) = @outcome else return Tally {}
  if not @involves(team) { return Tally {} }

  batting_first = Tally {
    runs_for: card.first.runs,
    balls_faced: card.balls_charged(card.first),
    runs_against: card.second.runs,
    balls_bowled: card.balls_charged(card.second),
  }

  if (team == @home) == is_home_first { batting_first } else { batting_first.reversed() }
}

pub fn League.tally(self, team: Team) -> Tally {
  claim result.runs_for == total_runs(@matches, team, :batting)
  claim result.balls_faced == total_balls(@matches, team, :batting)
  claim result.runs_against == total_runs(@matches, team, :bowling)
  claim result.balls_bowled == total_balls(@matches, team, :bowling)

  var total = Tally {}
  for each_match in @matches { total = total.plus(each_match.tally(team)) }
  total
}

// What a team's place in the table depends on.
pub data Standing { team: Team, points: Int, rate: Rate }

pub fn League.standing(self, team: Team) -> Standing {
  claim result.team == team and result.points == points(@matches, team)
  claim result.rate.runs == net_runs(@matches, team)
    and result.rate.balls == net_balls(@matches, team)

  Standing {
    team,
    points: @matches.sum(each_match => each_match.points(team)),
    rate: @tally(team).rate(),
  }
}

// Whether this team would be above the other if they were level on points.
pub fn Standing.wins_tie(self, other: Standing) -> Bool {
  @rate.is_above(other.rate) or (not other.rate.is_above(@rate) and @team < other.team)
}

pub fn Standing.is_above(self, other: Standing) -> Bool {
  @points > other.points or (@points == other.points and @wins_tie(other))
}

pub fn League.leads_on_rate(self, team: Team, rival: Team) -> Bool {
  claim result == wins_tie(@matches, team, rival)

  @standing(team).wins_tie(@standing(rival))
}

// Returns the points table, from the top.
pub fn League.standings(self) -> List<Standing> {
  claim result.size == @team_count
  claim every team in 0..@team_count { result.get(teams_above(self, @matches, team))?.team == team }
  claim every at, row in result {
    is_standing_in(self, row) and teams_above(self, @matches, row.team) == at
  }

  var rows = List.filled_by(@team_count, team => @standing(team))
  spec unsorted = rows
  prove every row in rows { is_standing_in(self, row) }
  prove every a in rows {
    every b in rows { a.is_above(b) == is_above(@matches, a.team, b.team) }
  }

  rows.sort_with((a, b) => a.is_above(b))
  prove every row in rows { is_standing_in(self, row) }
  prove every i in 0..rows.size {
    every j in 0..i { rows[i].team != rows[j].team }
  }

  prove every i in 0..rows.size {
    every j in 0..i { is_above(@matches, rows[j].team, rows[i].team) }
  }

  // The rows before a team are the ones above it, and sorting doesn't change how many those are.
  prove every at, row in rows { teams_above(self, @matches, row.team) == at } by {
    prove rows[..at].count(other => is_above(@matches, other.team, row.team)) == at
    prove every other in rows[at..] { not is_above(@matches, other.team, row.team) }
    prove rows[at..].count(other => is_above(@matches, other.team, row.team)) == 0
    prove unsorted.count(other => is_above(@matches, other.team, row.team)) == at
  }

  rows
}

// The rules of the competition, as the claims here and in other modules use them. They hold for any
// list of matches, so they also describe how a league that's still going might end.

pub type Role = batting | bowling

spec fn Match.innings(self, team: Team, role: Role) -> (Innings, Overs)? {
  some(:played(Played { is_home_first, card, .. })) = @outcome else return none
  if team != @home and team != @away { return none }
  batted_first = team == if is_home_first { @home } else { @away }
  (if batted_first == (role is :batting) { card.first } else { card.second }, card.quota)
}

pub spec fn Match.super_over_winner(self) -> Team? {
  some(:played(Played { is_home_first, super_over, .. })) = @outcome else return none
  (first, second) = if is_home_first { (@home, @away) } else { (@away, @home) }
  match try super_over {
    :first => first
    :second => second
  }
}

pub spec fn Match.runs(self, team: Team, role: Role) -> Int {
  (innings, _) = @innings(team, role) else return 0
  innings.runs
}

pub spec fn Match.balls(self, team: Team, role: Role) -> Int {
  (innings, quota) = @innings(team, role) else return 0
  if innings.is_all_out { quota.balls } else { innings.faced.balls }
}

pub spec fn total_runs(matches: [Match], team: Team, role: Role) -> Int {
  matches.sum(each_match => each_match.runs(team, role))
}

pub spec fn total_balls(matches: [Match], team: Team, role: Role) -> Int {
  matches.sum(each_match => each_match.balls(team, role))
}

// Net run rate is net_runs / net_balls, for each ball.
pub spec fn net_runs(matches: [Match], team: Team) -> Int {
  total_runs(matches, team, :batting) * total_balls(matches, team, :bowling)
    - total_runs(matches, team, :bowling) * total_balls(matches, team, :batting)
}

pub spec fn net_balls(matches: [Match], team: Team) -> Int {
  max(total_balls(matches, team, :batting) * total_balls(matches, team, :bowling), 1)
}

pub spec fn points(matches: [Match], team: Team) -> Int {
  matches.sum(each_match => each_match.points(team))
}

pub spec fn wins_tie(matches: [Match], team: Team, rival: Team) -> Bool {
  ours = net_runs(matches, team) * net_balls(matches, rival)
  theirs = net_runs(matches, rival) * net_balls(matches, team)
  ours > theirs or (ours == theirs and team < rival)
}

pub spec fn is_above(matches: [Match], team: Team, rival: Team) -> Bool {
  points(matches, team) > points(matches, rival)
    or (points(matches, team) == points(matches, rival) and wins_tie(matches, team, rival))
}

// A team's place in the table, from 0, when the league's matches stand like this.
pub spec fn teams_above(league: League, matches: [Match], team: Team) -> Int {
  range_list(0, league.team_count).count(rival => is_above(matches, rival, team))
}

pub spec fn is_standing_in(league: League, row: Standing) -> Bool {
  0 <= row.team < league.team_count
    and row.points == points(league.matches, row.team)
    and row.rate.runs == net_runs(league.matches, row.team)
    and row.rate.balls == net_balls(league.matches, row.team)
}

// Adding, changing or removing any of a league's super overs moves nobody's net run rate.
pub proof fn super_overs_move_no_rate(a: League, b: League, team: Team) {
  require a.matches.size == b.matches.size
  require every at, fixture in a.matches {
    fixture.without_super_over() == b.matches[at].without_super_over()
  }

  claim a.tally(team) == b.tally(team)
  claim if a.standing(team) returns ours {
    if b.standing(team) returns theirs { ours.rate == theirs.rate }
  }

  totals_ignore_super_overs(a.matches, b.matches, team)
}

spec fn Match.without_super_over(self) -> Match {
  some(:played(played)) = @outcome else return self
  Match { ..self, outcome: :played(Played { ..played, super_over: none }) }
}

proof fn totals_ignore_super_overs(a: [Match], b: [Match], team: Team) {
  require a.size == b.size
  require every at, fixture in a { fixture.without_super_over() == b[at].without_super_over() }
  claim every role: Role {
    total_runs(a, team, role) == total_runs(b, team, role)
      and total_balls(a, team, role) == total_balls(b, team, role)
  }

  if not a.is_empty() {
    totals_ignore_super_overs(a[..a.size - 1], b[..b.size - 1], team)
  }
}

// Sorting needs this.
proof fn order_is_total(matches: [Match], a: Team, b: Team, c: Team) {
  about is_above(matches, a, c), is_above(matches, a, b)
  claim if is_above(matches, a, c) { is_above(matches, a, b) or is_above(matches, b, c) }
}
