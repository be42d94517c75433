import random
import ./samples { Places, Sample, endings, is_in_top, lions_20_runs_up, new_league, sample_league }

type Left = Int where 0 <= it <= 4

fn has_come_true(plan: Plan, final: League, team: Team) -> Bool {
  for at, wanted in plan.results {
    if wanted is not none and wanted != final.matches[at].outcome?.home_points() { return false }
  }

  plan.outrated.all(rival => final.leads_on_rate(team, rival))
}

test "a team in contention has a plan, and each plan that comes true puts it in the top places" (
  results: [Sample; 10],
  places: Places,
  left: Left,
) {
  league = sample_league(results, places, left)
  finals = endings(league, [:home_rout, :away_by_ten, :no_result])
  for team in 0..5 {
    :in_contention(plans) = of_team(league, team) else continue
    expect left > 0 and not plans.is_empty()
    for plan in plans {
      expect finals.all(final => is_in_top(final, team) or not has_come_true(plan, final, team))

      // It asks for nothing that has already been played, or that it could do without.
      for at, wanted in plan.results {
        if wanted is none { continue }
        expect league.matches[at].outcome is none
        var fewer = copy plan
        fewer.results[at] = none
        expect league.matches[at].involves(team) or not is_enough(league, team, fewer)
      }
    }
  }
}

// Whether one of these endings puts the team through, if of the ties on points that aren't settled
// it wins just those with `outrated`.
fn has_way_through(league: League, finals: [League], team: Team, outrated: [Team]) -> Bool {
  finals.any(final => {
    ours = final.standing(team).points
    above = final.standings().count(row => {
      is_passed = outrated.has(row.team) or verdicts.has_won_tie(league, team, row.team)
      row.team != team and (row.points > ours or (row.points == ours and not is_passed))
    })

    above < league.places
  })
}

fn rivals_in_reach(league: League, team: Team) -> List<Team> {
  List
    .filled_by(league.team_count, rival => rival)
    .filter(rival => rival != team and not verdicts.has_won_tie(league, rival, team))
}

// Whether no ending would spare the team one of the plan's rivals. A team that has finished can
// only wait, so it would also rather have any rivals with lower rates in that one's place.
fn has_easiest_rivals(plan: Plan, league: League, finals: [League], team: Team) -> Bool {
  plan.outrated.all(rival => {
    easier = rivals_in_reach(league, team)
      .filter(other => verdicts.has_finished(league, team) and league.leads_on_rate(rival, other))
    not has_way_through(league, finals, team, plan.outrated.filter(it => it != rival) + easier)
  })
}

// A point from the team's own match has a test of its own, below.
fn has_needless_tie(plan: Plan, league: League, team: Team) -> Bool {
  for at, wanted in plan.results {
    if wanted != 1 or league.matches[at].involves(team) { continue }
    for home_points in [0, 2] {
      var with_winner = copy plan
      with_winner.results[at] = home_points
      if is_enough(league, team, with_winner) { return true }
    }
  }

  false
}

// The claims would allow a plan that's enough but out of reach, in place of one that isn't.
test "a team is shown the way through that asks the least of its net run rate" (
  results: [Sample; 10],
  places: Places,
) {
  for left in 1..=4 {
    league = sample_league(results, places, left)
    by_wins = endings(league, [:home_by_ten, :away_by_ten])
    by_any_result = endings(league, [:home_by_ten, :away_by_ten, :no_result])
    for team in 0..5 {
      :in_contention(plans) = of_team(league, team) else continue
      expect plans.any(plan => has_easiest_rivals(plan, league, by_any_result, team))

      // Ties are rare, so the best way without one is shown too, and none is asked for needlessly.
      if has_way_through(league, by_wins, team, rivals_in_reach(league, team)) {
        expect plans.any(
          plan => not plan.results.has(1) and has_easiest_rivals(plan, league, by_wins, team)
        )
      }

      expect not plans.any(plan => has_needless_tie(plan, league, team))
    }
  }
}

// Whether each of the rivals has a present net run rate that's no higher than one of the others'.
fn is_within_bar(league: League, rivals: [Team], others: [Team]) -> Bool {
  rivals.all(rival => {
    others.any(other => not league.standing(rival).rate.is_above(league.standing(other).rate))
  })
}

test "a team that needs more than its own wins has a path with no tie and the lowest bar" (
  results: [Sample; 10],
  places: Places,
) {
  for left in 1..=6 {
    league = sample_league(results, places, left)
    by_wins = endings(league, [:home_by_ten, :away_by_ten])
    for team in 0..5 {
      :in_contention(plans) = of_team(league, team) else continue
      without_ties = plans.filter(plan => not plan.results.has(1))

      // Each rival's rate is tried as the bar, and so is naming none.
      rivals = rivals_in_reach(league, team)
      for bar in rivals.map(rival => List.filled(1, rival)) + [[]] {
        passed = rivals.filter(rival => is_within_bar(league, [rival], bar))
        if has_way_through(league, by_wins, team, passed) {
          expect without_ties.any(plan => is_within_bar(league, plan.outrated, bar))
        }
      }

      // A second way to win every match and be helped is only there to lower the bar.
      own = matches_left(league, team)
      helped = without_ties.filter(plan => {
        own.all(at => plan.results[at] is not none)
          and plan.results.count(wanted => wanted is not none) > own.size
      })

      expect helped.size <= 2
      if helped is [_, added] {
        expect without_ties.count(plan => is_within_bar(league, plan.outrated, added.outrated)) == 1
      }
    }
  }
}

fn is_through_on_points(final: League, team: Team) -> Bool {
  ours = final.standing(team).points
  final.standings().count(row => row.points >= ours) <= final.places
}

test "a team has a path by one point, after its win, just when that's enough on points alone" (
  results: [Sample; 10],
  places: Places,
) {
  for left in 1..=5 {
    league = sample_league(results, places, left)
    finals = endings(league, [:home_by_ten, :away_by_ten, :no_result])
    for team in 0..5 {
      :in_contention(plans) = of_team(league, team) else continue
      own = matches_left(league, team)
      next = own.first() else continue
      by_point = plans.filter(plan => own.any(at => plan.results[at] == 1))
      if finals.any(
        it => it.matches[next].points(team) == 1 and not is_through_on_points(it, team)
      ) {
        expect by_point.is_empty()
        continue
      }

      var asked = empty_plan(league)
      asked.results[next] = 1
      expect by_point == [asked] and plans[1] == asked

      asked.results[next] = if league.matches[next].home == team { 2 } else { 0 }
      expect plans[0] == asked
    }
  }
}

test "through a whole season, a verdict is never taken back" {
  var rng = random.new(each(1, 2, 3)), league = new_league(8, 4)
  var verdicts_so_far: List<Outlook?> = List.filled(8, none)
  for at in 0..league.matches.size {
    league.matches[at].outcome = Sample.all[rng.below(Sample.all.size)].outcome()
    for team, edit earlier in verdicts_so_far {
      now = of_team(league, team)
      expect earlier is none or earlier == now
      if now is not :in_contention(_) { earlier = now }
    }
  }

  for team, verdict in verdicts_so_far {
    expect verdict
      == some(if is_in_top(league, team) { Outlook.qualified } else { Outlook.eliminated })
  }
}

test "a team that can only draw level has to pass its rivals on net run rate" {
  var league = lions_20_runs_up()
  expect of_team(league, 1) is :in_contention([plan]) and Set.of(plan.outrated) == Set.of([0, 2])

  // With two places, it only has to pass the easier one.
  league.places = 2
  expect of_team(league, 1) is :in_contention([easier]) and easier.outrated == [2]
}
