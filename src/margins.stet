// How big a win takes a team above its rivals on net run rate.
//
// That depends on the first-innings total, so each margin is for one total. It's measured against
// the table as it would stand straight after the match.
import ./league { League, Standing, Team }
import ./run_rate { Tally }

// The least win when the side batting first makes `total`: by `runs` if that's the team, or with
// `balls_to_spare` if it chases. Each is none if no such win is big enough.
pub data Margin { total: Int, runs: Int?, balls_to_spare: Int? }

pub fn needed(league: League, team: Team, opponent: Team, rivals: [Team], total: Int) -> Margin {
  quota = league.quota.balls
  ours = league.tally(team)
  theirs = rivals.map(rival => league.tally(rival))
  contest = Contest { team, opponent, rivals, ours, theirs }

  runs = least(1, total, by => {
    contest.is_won_by(Tally {
      runs_for: total,
      balls_faced: quota,
      runs_against: total - by,
      balls_bowled: quota,
    })
  })

  // A chase can't go faster than a six off every ball.
  balls_to_spare = least(0, quota - (total + 1).ceil_div(6), spare => {
    contest.is_won_by(Tally {
      runs_for: total + 1,
      balls_faced: quota - spare,
      runs_against: total,
      balls_bowled: quota,
    })
  })

  Margin { total, runs, balls_to_spare }
}

type Contest { team: Team, opponent: Team, rivals: [Team], ours: Tally, theirs: [Tally] }

// Whether the team is above every rival once it has played this way. If the opponent is a rival,
// the same play lowers its rate.
fn Contest.is_won_by(self, play: Tally) -> Bool {
  ours = Standing { team: @team, points: 0, rate: @ours.plus(play).rate() }
  for at, rival in @rivals {
    tally = if rival == @opponent { @theirs[at].plus(play.reversed()) } else { @theirs[at] }
    if not ours.wins_tie(Standing { team: rival, points: 0, rate: tally.rate() }) { return false }
  }

  true
}

// Returns the least number from `low` to `high` that passes, given that all greater ones do too.
pub fn least(low: Int, high: Int, passes: fn(Int) -> Bool) -> Int? {
  var from = low, to = high + 1
  while from < to {
    middle = from + (to - from) / 2
    if passes(middle) { to = middle } else { from = middle + 1 }
  }

  if from <= high { from } else { none }
}

// Returns the average first-innings total of the full-length matches so far, to the nearest ten.
// Before there are any, it's seven runs an over.
pub fn par_total(league: League) -> Int {
  totals = league.matches.filter_map(fixture => {
    some(:played(played)) = fixture.outcome else return none
    if played.card.quota == league.quota { Int(played.card.first.runs) } else { none }
  })

  to_tens(if totals.is_empty() { 7 * league.quota.balls / 6 } else { totals.sum() / totals.size })
}

// Returns a low, a par and a high total, so that a captain has a margin near the real one.
pub fn likely_totals(league: League) -> List<Int> {
  par = par_total(league)
  var totals: List<Int> = [to_tens(par * 3 / 4), par, to_tens(par * 5 / 4)]
  totals.dedup()
  totals
}

fn to_tens(runs: Int) -> Int { max((runs + 5) / 10, 1) * 10 }
