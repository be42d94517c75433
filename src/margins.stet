// How big a win takes a team above its rivals on net run rate.
//
// That depends on the first-innings total, so each margin is for one total. It's measured against
// the table as it would stand straight after the match.
part proofs/margins

import ./league { League, Match, Played, Standing, Team, total_balls, total_runs, wins_tie }
import ./overs { Overs }
import ./run_rate { Tally }

// The least win when the side batting first makes `total`: by `runs` if that's the team, or with
// `balls_to_spare` if it chases. Each is none if no such win is big enough.
pub data Margin { total: Int, runs: Int?, balls_to_spare: Int? }

// Whether the team won this match by the margin or more, and it wasn't shortened.
pub spec fn Margin.is_met_in(self, fixture: Match, team: Team, quota: Overs) -> Bool {
  some(:played(Played { is_home_first, card, .. })) = fixture.outcome else return false
  if card.quota != quota or not card.is_complete() or card.first.runs != @total { return false }

  if team == (if is_home_first { fixture.home } else { fixture.away }) {
    card.second.runs < @total and @runs is some(runs) and card.first.runs - card.second.runs >= runs
  } else {
    card.second.runs > @total
      and @balls_to_spare is some(spare)
      and quota.balls - card.second.faced.balls >= spare
  }
}

// Whether every win over the opponent that meets the margin leaves the team above all the rivals.
pub spec fn Margin.is_enough(
  self,
  league: League,
  team: Team,
  opponent: Team,
  rivals: [Team],
) -> Bool {
  every win: Match {
    if win.involves(team)
        and win.opponent(team) == opponent
        and @is_met_in(win, team, league.quota) {
      every rival in rivals { wins_tie(league.matches + [win], team, rival) }
    }
  }
}

pub fn needed(league: League, team: Team, opponent: Team, rivals: [Team], total: Int) -> Margin {
  require not rivals.has(team)
  claim result.total == total and result.is_enough(league, team, opponent, rivals)

  quota = league.quota.balls
  ours = league.tally(team)
  theirs = rivals.map(rival => league.tally(rival))
  contest = Contest { team, opponent, rivals, ours, theirs }

  runs = least(1, total, by => {
    contest.is_won_by(Tally {
      runs_for: total,
      balls_faced: quota,
      runs_against: total - by,
      balls_bowled: quota,
    })
  })

  // A chase can't go faster than a six off every ball.
  balls_to_spare = least(0, quota - (total + 1).ceil_div(6), spare => {
    contest.is_won_by(Tally {
      runs_for: total + 1,
      balls_faced: quota - spare,
      runs_against: total,
      balls_bowled: quota,
    })
  })

  margin = Margin { total, runs, balls_to_spare }
  proof bigger_wins_are_enough(contest, league, margin)
  margin
}

type Contest { team: Team, opponent: Team, rivals: [Team], ours: Tally, theirs: [Tally] }

// Whether the team is above every rival once it has played this way. If the opponent is a rival,
// the same play lowers its rate.
fn Contest.is_won_by(self, play: Tally) -> Bool {
  claim if result { @is_won_with(exactly(play)) }

  ours = Standing { team: @team, points: 0, rate: @ours.plus(play).rate() }
  prove ours.rate.runs == exactly(@ours).plus(exactly(play)).net_runs()
    and ours.rate.balls == exactly(@ours).plus(exactly(play)).net_balls()
  for at, rival in @rivals {
    tally = if rival == @opponent { @theirs[at].plus(play.reversed()) } else { @theirs[at] }
    if not ours.wins_tie(Standing { team: rival, points: 0, rate: tally.rate() }) { return false }
  }

  true
}

// Returns the least number from `low` to `high` that passes, given that all greater ones do too.
pub fn least(low: Int, high: Int, passes: fn(Int) -> Bool) -> Int? {
  claim if result is some(n) { low <= n <= high and passes(n) }

  var from = low, to = high + 1
  while from < to {
    middle = from + (to - from) / 2
    if passes(middle) { to = middle } else { from = middle + 1 }
  }

  if from <= high { from } else { none }
}

// Returns the average first-innings total of the full-length matches so far, to the nearest ten.
// Before there are any, it's seven runs an over.
pub fn par_total(league: League) -> Int {
  totals = league.matches.filter_map(fixture => {
    some(:played(played)) = fixture.outcome else return none
    if played.card.quota == league.quota { Int(played.card.first.runs) } else { none }
  })

  to_tens(if totals.is_empty() { 7 * league.quota.balls / 6 } else { totals.sum() / totals.size })
}

// Returns a low, a par and a high total, so that a captain has a margin near the real one.
pub fn likely_totals(league: League) -> List<Int> {
  par = par_total(league)
  var totals: List<Int> = [to_tens(par * 3 / 4), par, to_tens(par * 5 / 4)]
  totals.dedup()
  totals
}

fn to_tens(runs: Int) -> Int { max((runs + 5) / 10, 1) * 10 }
