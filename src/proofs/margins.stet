// Why a win that's bigger than the stated margin is enough too: it can only raise the team's rate,
// and lower its opponent's.
part of margins

// A Tally whose numbers have no limit.
spec data Totals { runs_for: Int, balls_faced: Int, runs_against: Int, balls_bowled: Int }

spec fn exactly(tally: Tally) -> Totals {
  Totals {
    runs_for: tally.runs_for,
    balls_faced: tally.balls_faced,
    runs_against: tally.runs_against,
    balls_bowled: tally.balls_bowled,
  }
}

spec fn totals(matches: [Match], team: Team) -> Totals {
  claim result.runs_for >= 0 and result.balls_faced >= 0
  claim result.runs_against >= 0 and result.balls_bowled >= 0

  Totals {
    runs_for: total_runs(matches, team, :batting),
    balls_faced: total_balls(matches, team, :batting),
    runs_against: total_runs(matches, team, :bowling),
    balls_bowled: total_balls(matches, team, :bowling),
  }
}

spec fn totals_in(fixture: Match, team: Team) -> Totals {
  Totals {
    runs_for: fixture.runs(team, :batting),
    balls_faced: fixture.balls(team, :batting),
    runs_against: fixture.runs(team, :bowling),
    balls_bowled: fixture.balls(team, :bowling),
  }
}

spec fn Totals.plus(self, other: Totals) -> Totals {
  Totals {
    runs_for: @runs_for + other.runs_for,
    balls_faced: @balls_faced + other.balls_faced,
    runs_against: @runs_against + other.runs_against,
    balls_bowled: @balls_bowled + other.balls_bowled,
  }
}

spec fn Totals.reversed(self) -> Totals {
  Totals {
    runs_for: @runs_against,
    balls_faced: @balls_bowled,
    runs_against: @runs_for,
    balls_bowled: @balls_faced,
  }
}

spec fn Totals.net_runs(self) -> Int { @runs_for * @balls_bowled - @runs_against * @balls_faced }

spec fn Totals.net_balls(self) -> Int { max(@balls_faced * @balls_bowled, 1) }

spec fn leads(team: Team, ours: Totals, rival: Team, theirs: Totals) -> Bool {
  (a, b) = (ours.net_runs() * theirs.net_balls(), theirs.net_runs() * ours.net_balls())
  a > b or (a == b and team < rival)
}

// At least as many runs from no more balls, and no more conceded from at least as many.
spec fn Totals.is_as_good(self, other: Totals) -> Bool {
  0 <= other.runs_for <= @runs_for
    and 0 < @balls_faced <= other.balls_faced
    and 0 <= @runs_against <= other.runs_against
    and 0 < other.balls_bowled <= @balls_bowled
}

spec fn Contest.is_from(self, matches: [Match]) -> Bool {
  exactly(@ours) == totals(matches, @team)
    and @theirs.size == @rivals.size
    and every at, rival in @rivals {
      rival != @team and exactly(@theirs[at]) == totals(matches, rival)
    }
}

// Whether this play takes the team above the rival at a position in `rivals`.
spec fn Contest.passes(self, at: Int, play: Totals) -> Bool {
  (some(rival), some(tally)) = (@rivals.get(at), @theirs.get(at)) else return false
  theirs = if rival == @opponent { exactly(tally).plus(play.reversed()) } else { exactly(tally) }
  leads(@team, exactly(@ours).plus(play), rival, theirs)
}

spec fn Contest.is_won_with(self, play: Totals) -> Bool {
  every at in 0..@rivals.size { @passes(at, play) }
}

spec fn defence(total: Int, by_runs: Int, quota: Int) -> Totals {
  Totals { runs_for: total, balls_faced: quota, runs_against: total - by_runs, balls_bowled: quota }
}

spec fn chase(total: Int, spare: Int, quota: Int) -> Totals {
  Totals {
    runs_for: total + 1,
    balls_faced: quota - spare,
    runs_against: total,
    balls_bowled: quota,
  }
}

// The defence or the chase that only just meets the margin, by who batted first in this match.
spec fn least_win_in(margin: Margin, win: Match, team: Team, quota: Overs) -> Totals {
  claim if win.involves(team) and margin.is_met_in(win, team, quota) {
    totals_in(win, team).is_as_good(result)
      and ((margin.runs is some(runs) and result == defence(margin.total, runs, quota.balls))
        or (margin.balls_to_spare is some(spare)
          and result == chase(margin.total, spare, quota.balls)))
  }

  is_home_first = win.outcome is some(:played(Played { is_home_first: true, .. }))
  if (team == win.home) == is_home_first {
    defence(margin.total, margin.runs else 0, quota.balls)
  } else {
    chase(margin.total, margin.balls_to_spare else 0, quota.balls)
  }
}

proof fn bigger_wins_are_enough(contest: Contest, league: League, margin: Margin) {
  require contest.is_from(league.matches)
  require if margin.runs is some(runs) {
    contest.is_won_with(defence(margin.total, runs, league.quota.balls))
  }

  require if margin.balls_to_spare is some(spare) {
    contest.is_won_with(chase(margin.total, spare, league.quota.balls))
  }

  claim margin.is_enough(league, contest.team, contest.opponent, contest.rivals)

  (team, quota) = (contest.team, league.quota)
  prove every win: Match {
    if win.involves(team)
        and win.opponent(team) == contest.opponent
        and margin.is_met_in(win, team, quota) {
      every rival in contest.rivals { wins_tie(league.matches + [win], team, rival) }
    }
  } by {
    better_play_is_enough(contest, league.matches, least_win_in(margin, win, team, quota), win)
  }
}

proof fn better_play_is_enough(contest: Contest, matches: [Match], least_win: Totals, win: Match) {
  require contest.is_from(matches), contest.is_won_with(least_win)
  require win.involves(contest.team), win.opponent(contest.team) == contest.opponent
  require totals_in(win, contest.team).is_as_good(least_win)
  claim every rival in contest.rivals { wins_tie(matches + [win], contest.team, rival) }

  team = contest.team
  prove every at, rival in contest.rivals { wins_tie(matches + [win], team, rival) } by {
    match_adds(matches, win, team)
    match_adds(matches, win, rival)
    prove contest.passes(at, least_win)
    lead_grows(
      team,
      totals(matches, team).plus(least_win),
      totals(matches + [win], team),
      rival,
      if rival == contest.opponent {
        totals(matches, rival).plus(least_win.reversed())
      } else {
        totals(matches, rival)
      },
      totals(matches + [win], rival),
    )
  }
}

proof fn match_adds(matches: [Match], fixture: Match, team: Team) {
  claim totals(matches + [fixture], team) == totals(matches, team).plus(totals_in(fixture, team))
}

proof fn lead_grows(
  team: Team,
  ours: Totals,
  better: Totals,
  rival: Team,
  theirs: Totals,
  worse: Totals,
) {
  require leads(team, ours, rival, theirs)
  require better.is_as_good(ours), theirs == worse or theirs.is_as_good(worse)
  claim leads(team, better, rival, worse)

  // Our rate is no lower than it was, and theirs is no higher.
  rate_is_as_high(better, ours)
  if theirs != worse { rate_is_as_high(theirs, worse) }
}

proof fn rate_is_as_high(a: Totals, b: Totals) {
  require a.is_as_good(b)
  claim a.net_runs() * b.net_balls() >= b.net_runs() * a.net_balls()

  // It scores at least as fast.
  prove a.runs_for * b.balls_faced >= b.runs_for * a.balls_faced

  // It concedes no faster.
  prove b.runs_against * a.balls_bowled >= a.runs_against * b.balls_bowled
  prove a.net_balls() == a.balls_faced * a.balls_bowled
    and b.net_balls() == b.balls_faced * b.balls_bowled

  // Over the rates' common denominator, it still concedes no faster.
  scaling_keeps_order(
    b.runs_against * a.balls_bowled,
    a.runs_against * b.balls_bowled,
    a.balls_faced * b.balls_faced,
  )
}
