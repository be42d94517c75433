// Finds a team's ways into the knockouts. This module only proposes them, and verdicts.stet decides
// whether each is enough.
import ./ceilings { Game }
import ./league { League, Match, Share, Team }
import ./margins
import ./verdicts { Plan, empty_plan, guarantees, is_enough, may_end_as, qualifies }

// Any one of the plans is enough. They aren't the only ways through.
pub type Outlook = eliminated | qualified | in_contention(List<Plan>)

pub fn of_team(league: League, team: Team) -> Outlook {
  require 0 <= team < league.team_count
  claim if result is :eliminated {
    every ending: [Match] {
      if may_end_as(league, ending) { not qualifies(league, ending, team) }
    }
  }

  claim if result is :qualified {
    every ending: [Match] {
      if may_end_as(league, ending) { qualifies(league, ending, team) }
    }
  }

  claim if result is :in_contention(plans) {
    every plan in plans {
      plan.results.size == league.matches.size and guarantees(league, team, plan)
    }
  }

  if verdicts.is_eliminated(league, team) { return :eliminated }
  if is_enough(league, team, empty_plan(league)) { return :qualified }

  plans = Planner { league, team, left: matches_left(league, team) }.plans()
  for plan in plans {
    if not is_enough(league, team, plan) { panic("a plan that was found is enough") }
  }

  :in_contention(plans)
}

// Returns the positions of the team's unplayed matches, with its next one first.
pub fn matches_left(league: League, team: Team) -> List<Int> {
  List
    .filled_by(league.matches.size, at => at)
    .filter(at => league.matches[at].involves(team) and league.matches[at].outcome is none)
}

type Planner { league: read League, team: Team, left: List<Int> }

// Returns the plans, with those that are in the team's own hands first.
fn Planner.plans(self) -> List<Plan> {
  rivals = @rivals_easiest_first()
  var plans = List<Plan>()

  enough_wins = margins.least(1, @left.size, wins => @is_enough(@winning(wins)))
  if enough_wins is some(wins) {
    plans.push(@winning(wins))
    if wins == 1 and @is_enough(@sharing_next()) { plans.push(@sharing_next()) }
  } else {
    winning_all = @winning(@left.size)
    passed = fewest_rivals(rivals, outrated => @is_enough(Plan { ..winning_all, outrated }))
    if passed is some(outrated) { plans.push(Plan { ..winning_all, outrated }) }
    for plan in @helped_plans(rivals) { plans.push_unique(plan) }
    if @with_lower_bar(plans, rivals) is some(plan) {
      plans.insert(plans.find_where(asks_for_tie) else plans.size, plan)
    }
  }

  // A team that's one win away will want to know what happens if it loses. A defeat won't take it
  // past anyone on net run rate.
  if (enough_wins else @left.size) == 1 {
    behind = rivals.filter(rival => @league.leads_on_rate(@team, rival))
    helped = @with_help(0, behind, may_share: false) else @with_help(0, behind, may_share: true)
    if helped is some(plan) { plans.push(plan) }
  }

  plans
}

// Returns the plans in which the team wins every match that it has left, and needs help too. Ties
// and washouts are rare, but a rival may be out of reach, so both are shown if a tie avoids one.
fn Planner.helped_plans(self, rivals: [Team]) -> List<Plan> {
  by_wins = @with_help(@left.size, rivals, may_share: false)
  if by_wins is some(plan) and plan.outrated.is_empty() { return [plan] }

  by_any_result = @with_help(@left.size, rivals, may_share: true)
    else panic("a team that isn't out has a way through")
  likelier = by_wins else return [by_any_result]
  if likelier.outrated == by_any_result.outrated { [likelier] } else { [likelier, by_any_result] }
}

// A plan's bar is the highest net run rate among its rivals. Returns a plan with the lowest bar
// that wins and defeats allow, unless one of `plans` has that bar and asks for no tie.
fn Planner.with_lower_bar(self, plans: [Plan], rivals: [Team]) -> Plan? {
  without_ties = plans.filter(plan => not asks_for_tie(plan))
  if without_ties.is_empty() or without_ties.any(plan => plan.outrated.is_empty()) { return none }

  var lower = rivals.filter(rival => {
    without_ties.all(plan => plan.outrated.any(named => @has_higher_rate(named, rival)))
  })

  lower.sort_with((a, b) => @has_higher_rate(b, a))
  @with_help(@left.size, lower, may_share: false)
}

fn asks_for_tie(plan: Plan) -> Bool { plan.results.has(1) }

fn Planner.has_higher_rate(self, a: Team, b: Team) -> Bool {
  @league.tally(a).rate().is_above(@league.tally(b).rate())
}

fn Planner.is_enough(self, plan: Plan) -> Bool { is_enough(@league, @team, plan) }

// The home side's points if the team wins, or loses, the match at this position.
fn Planner.home_points(self, at: Int, is_win: Bool) -> Share {
  if (@league.matches[at].home == @team) == is_win { 2 } else { 0 }
}

fn Planner.winning(self, wins: Int) -> Plan {
  var plan = empty_plan(@league)
  for at in @left[..wins] { plan.results[at] = @home_points(at, is_win: true) }
  plan
}

// Returns the plan in which the team's next match is tied or washed out.
fn Planner.sharing_next(self) -> Plan {
  var plan = empty_plan(@league)
  plan.results[@left[0]] = 1
  plan
}

// Returns the rivals that the team might still finish above on net run rate. Those whose rates
// won't move again come early, since a margin over them is certain. Where margins don't separate
// two rivals, as when the team has finished, the one with the lower rate comes first.
fn Planner.rivals_easiest_first(self) -> List<Team> {
  var rivals = List
    .filled_by(@league.team_count, rival => rival)
    .filter(rival => rival != @team and not verdicts.has_won_tie(@league, rival, @team))
  rivals.sort_with((a, b) => @league.leads_on_rate(b, a))

  par = margins.par_total(@league)
  rivals.sorted_by(rival => {
    next = @left.first()
    runs = if next is some(at) {
      margins.needed(@league, @team, @league.matches[at].opponent(@team), [rival], par).runs
    } else if @league.leads_on_rate(@team, rival) {
      some(0)
    } else {
      none
    }

    plays_on = matches_left(@league, rival).any(at => some(at) != next)
    (runs is none, plays_on, runs else 0)
  })
}

// Returns a plan in which the team wins its next `wins` matches, and other results go its way. It
// passes as few of the rivals on net run rate as it can. `may_share` allows ties and washouts.
fn Planner.with_help(self, wins: Int, rivals: [Team], may_share: Bool) -> Plan? {
  var own = @winning(wins)
  for at in @left[wins..] { own.results[at] = @home_points(at, is_win: false) }
  games = verdicts.games_under(@league, own)

  outrated =
    try fewest_rivals(rivals, passed => @helpful_results(games, passed, may_share) is not none)
  results = @helpful_results(games, outrated, may_share) else panic("it found these before")

  var plan = Plan { ..@winning(wins), outrated }
  for at, fixture in @league.matches {
    if fixture.outcome is none and not fixture.involves(@team) {
      plan.results[at] = results[at].home_points
    }
  }

  while @with_one_tie_fewer(plan) is some(likelier) { plan = likelier }
  @with_fewest_results(plan)
}

// Returns results for the open games that put the team through, if it's above `outrated` on rate.
fn Planner.helpful_results(self, games: [Game], outrated: [Team], may_share: Bool) -> List<Game>? {
  may_be_level = List.filled_by(
    @league.team_count,
    rival => outrated.has(rival) or verdicts.has_won_tie(@league, @team, rival),
  )
  var below = verdicts.below_team(games, @team, may_be_level)
  if not may_share {
    for edit room in below.room { room -= room.floor_mod(2) }
  }

  below.results_holding(try below.find_held(@league.team_count - @league.places))
}

// Drops each rival that the team needn't pass, starting with the last, which is the hardest.
// Returns none if passing them all wouldn't do.
fn fewest_rivals(rivals: [Team], will_do: fn([Team]) -> Bool) -> List<Team>? {
  if not will_do(rivals) { return none }

  var kept = copy rivals
  for at in reverse 0..kept.size {
    rival = kept.remove(at)
    if not will_do(kept) { kept.insert(at, rival) }
  }

  kept
}

// Returns the plan with a winner in place of one of its ties, if that's still enough.
fn Planner.with_one_tie_fewer(self, plan: Plan) -> Plan? {
  for at, wanted in plan.results {
    if wanted != 1 { continue }
    for home_points in [2, 0] {
      var decided = copy plan
      decided.results[at] = home_points
      if @is_enough(decided) { return decided }
    }
  }

  none
}

// Drops each result between other teams that the plan is enough without.
fn Planner.with_fewest_results(self, take plan: Plan) -> Plan {
  var kept = plan
  for at, fixture in reverse @league.matches {
    if fixture.involves(@team) { continue }
    wanted = kept.results[at].take() else continue
    if not @is_enough(kept) { kept.results[at] = wanted }
  }

  kept
}
