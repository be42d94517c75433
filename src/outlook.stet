// Finds a team's ways into the knockouts. This module only proposes them, and verdicts.stet decides
// whether each is enough.
import ./ceilings { Game }
import ./league { League, Match, Share, Team }
import ./margins
import ./run_rate { Rate }
import ./verdicts { Plan, empty_plan, guarantees, is_enough, may_end_as, qualifies }

// Any one of the plans is enough. They aren't the only ways through.
pub type Outlook = eliminated | qualified | in_contention(List<Plan>)

pub fn of_team(league: League, team: Team) -> Outlook {
  require 0 <= team < league.team_count
  claim if result is :eliminated {
    every ending: [Match] {
      if may_end_as(league, ending) { not qualifies(league, ending, team) }
    }
  }

  claim if result is :qualified {
    every ending: [Match] {
      if may_end_as(league, ending) { qualifies(league, ending, team) }
    }
  }

  claim if result is :in_contention(plans) {
    every plan in plans {
      plan.results.size == league.matches.size and guarantees(league, team, plan)
    }
  }

  if verdicts.is_eliminated(league, team) { return :eliminated }
  if is_enough(league, team, empty_plan(league)) { return :qualified }

  plans = Planner { league, team, left: matches_left(league, team) }.plans()
  for plan in plans {
    if not is_enough(league, team, plan) { panic("a plan that was found is enough") }
  }

  :in_contention(plans)
}

// Returns the positions of the team's unplayed matches, with its next one first.
pub fn matches_left(league: League, team: Team) -> List<Int> {
  List
    .filled_by(league.matches.size, at => at)
    .filter(at => league.matches[at].involves(team) and league.matches[at].outcome is none)
}

// The home side's points, by which a plan says how a match has to end. A washout counts as a tie.
const home_win: Share = 2
const tie: Share = 1
const away_win: Share = 0

// `left` has the positions of the team's unplayed matches.
type Planner { league: read League, team: Team, left: List<Int> }

// Returns the plans in the order that they're shown. A kind that doesn't apply is left out.
fn Planner.plans(self) -> List<Plan> {
  rivals = @rivals_easiest_first()
  enough_wins = margins.least(1, @left.size, wins => @is_enough(@winning(wins)))

  var kinds = List<Plan?>()
  if enough_wins is some(wins) {
    kinds.push(@winning(wins))
    if wins == 1 { kinds.push(@by_one_point()) }
  } else {
    // In each of these, the team wins every match that it has left.
    by_rate = @by_rate_alone(rivals)
    helped = @with_help(@left.size, rivals, may_tie: false)
    kinds.push(by_rate)
    if helped != by_rate { kinds.push(helped) }
    kinds.push(@with_lower_bar([by_rate, helped].filter_map(plan => plan), rivals))
    kinds.push(@helped_by_tie(helped, rivals))
  }

  // A team that's one win away will want to know what happens if it loses.
  if (enough_wins else @left.size) == 1 { kinds.push(@after_defeat(rivals)) }

  kinds.filter_map(plan => plan)
}

// Returns the plan in which the team's next match is tied or washed out, if that's enough.
fn Planner.by_one_point(self) -> Plan? {
  var plan = empty_plan(@league)
  plan.results[@left[0]] = tie
  if @is_enough(plan) { plan } else { none }
}

// Returns a plan that passes some of the rivals on net run rate, and needs no other results.
fn Planner.by_rate_alone(self, rivals: [Team]) -> Plan? {
  winning_all = @winning(@left.size)
  passed = try fewest_rivals(rivals, outrated => @is_enough(Plan { ..winning_all, outrated }))
  Plan { ..winning_all, outrated: passed }
}

// Returns a plan with the lowest bar that wins and defeats allow, unless one of `shown` has it.
// Those ask for no tie, and there are none if the team can't do without one.
fn Planner.with_lower_bar(self, shown: [Plan], rivals: [Team]) -> Plan? {
  if shown.is_empty() { return none }

  var lower = copy rivals
  for plan in shown {
    bar = try @bar(plan)
    lower.retain(rival => bar.is_above(@rate(rival)))
  }

  lower.sort_with((a, b) => @rate(b).is_above(@rate(a)))
  @with_help(@left.size, lower, may_tie: false)
}

// A plan's bar is the highest net run rate among its rivals. It's none if the plan names no rival,
// and nothing is lower than that.
fn Planner.bar(self, plan: Plan) -> Rate? {
  var highest = @rate(try plan.outrated.first())
  for rival in plan.outrated[1..] {
    rate = @rate(rival)
    if rate.is_above(highest) { highest = rate }
  }

  highest
}

// Bars are compared by this and not by `leads_on_rate`, which separates teams on exactly the same
// rate by the order of the organizer's list. Those two are equally hard to pass.
fn Planner.rate(self, team: Team) -> Rate { @league.tally(team).rate() }

// Returns a plan that needs a tie between other teams. Ties are rare, but a rival may be out of
// reach, so it's shown if it spares the team one of the rivals in `without_tie`, or there's no such
// plan.
fn Planner.helped_by_tie(self, without_tie: Plan?, rivals: [Team]) -> Plan? {
  if without_tie is some(likelier) and likelier.outrated.is_empty() { return none }

  plan = @with_help(@left.size, rivals, may_tie: true)
    else panic("a team that isn't out has a way through")
  if without_tie is some(likelier) and likelier.outrated == plan.outrated { return none }
  plan
}

// Returns a plan that needs no win. A defeat won't take the team past anyone on net run rate, so it
// only names rivals that are already behind.
fn Planner.after_defeat(self, rivals: [Team]) -> Plan? {
  behind = rivals.filter(rival => @league.leads_on_rate(@team, rival))
  @with_help(0, behind, may_tie: false) else @with_help(0, behind, may_tie: true)
}

fn Planner.is_enough(self, plan: Plan) -> Bool { is_enough(@league, @team, plan) }

// The home side's points if the team wins, or loses, the match at this position.
fn Planner.home_points(self, at: Int, is_win: Bool) -> Share {
  if (@league.matches[at].home == @team) == is_win { home_win } else { away_win }
}

fn Planner.winning(self, wins: Int) -> Plan {
  var plan = empty_plan(@league)
  for at in @left[..wins] { plan.results[at] = @home_points(at, is_win: true) }
  plan
}

// Returns the rivals that the team might still finish above on net run rate. Those whose rates
// won't move again come early, since a margin over them is certain. Where margins don't separate
// two rivals, as when the team has finished, the one with the lower rate comes first.
fn Planner.rivals_easiest_first(self) -> List<Team> {
  var rivals = List
    .filled_by(@league.team_count, rival => rival)
    .filter(rival => rival != @team and not verdicts.has_won_tie(@league, rival, @team))
  rivals.sort_with((a, b) => @league.leads_on_rate(b, a))

  par = margins.par_total(@league)
  rivals.sorted_by(rival => {
    next = @left.first()
    runs = if next is some(at) {
      margins.needed(@league, @team, @league.matches[at].opponent(@team), [rival], par).runs
    } else if @league.leads_on_rate(@team, rival) {
      some(0)
    } else {
      none
    }

    plays_on = matches_left(@league, rival).any(at => some(at) != next)
    (runs is none, plays_on, runs else 0)
  })
}

// Returns a plan in which the team wins its next `wins` matches, and other results go its way. It
// passes as few of the rivals on net run rate as it can. `may_tie` allows ties and washouts.
fn Planner.with_help(self, wins: Int, rivals: [Team], may_tie: Bool) -> Plan? {
  var own = @winning(wins)
  for at in @left[wins..] { own.results[at] = @home_points(at, is_win: false) }
  games = verdicts.games_under(@league, own)

  outrated =
    try fewest_rivals(rivals, passed => @helpful_results(games, passed, may_tie) is not none)
  results = @helpful_results(games, outrated, may_tie) else panic("it found these before")

  var plan = Plan { ..@winning(wins), outrated }
  for at, fixture in @league.matches {
    if fixture.outcome is none and not fixture.involves(@team) {
      plan.results[at] = results[at].home_points
    }
  }

  while @with_one_tie_fewer(plan) is some(likelier) { plan = likelier }
  @with_fewest_results(plan)
}

// Returns results for the open games that put the team through, if it's above `outrated` on rate.
fn Planner.helpful_results(self, games: [Game], outrated: [Team], may_tie: Bool) -> List<Game>? {
  may_be_level = List.filled_by(
    @league.team_count,
    rival => outrated.has(rival) or verdicts.has_won_tie(@league, @team, rival),
  )
  var below = verdicts.below_team(games, @team, may_be_level)
  if not may_tie { below.forbid_ties() }
  below.results_holding(try below.find_held(@league.team_count - @league.places))
}

// Drops each rival that the team needn't pass, starting with the last, which is the hardest.
// Returns none if passing them all wouldn't do.
fn fewest_rivals(rivals: [Team], will_do: fn([Team]) -> Bool) -> List<Team>? {
  if not will_do(rivals) { return none }

  var kept = copy rivals
  for at in reverse 0..kept.size {
    rival = kept.remove(at)
    if not will_do(kept) { kept.insert(at, rival) }
  }

  kept
}

// Returns the plan with a winner in place of one of its ties, if that's still enough.
fn Planner.with_one_tie_fewer(self, plan: Plan) -> Plan? {
  for at, wanted in plan.results {
    if wanted != tie { continue }
    for home_points in [home_win, away_win] {
      var decided = copy plan
      decided.results[at] = home_points
      if @is_enough(decided) { return decided }
    }
  }

  none
}

// Drops each result between other teams that the plan is enough without.
fn Planner.with_fewest_results(self, take plan: Plan) -> Plan {
  var kept = plan
  for at, fixture in reverse @league.matches {
    if fixture.involves(@team) { continue }
    wanted = kept.results[at].take() else continue
    if not @is_enough(kept) { kept.results[at] = wanted }
  }

  kept
}
