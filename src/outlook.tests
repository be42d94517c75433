import random
import ./samples { Sample, beat, endings, is_in_top, new_league, sample_league }

type Places = Int where 1 <= it <= 4
type Left = Int where 0 <= it <= 4

fn has_come_true(plan: Plan, final: League, team: Team) -> Bool {
  for at, wanted in plan.results {
    if wanted is not none and wanted != final.matches[at].outcome?.home_points() { return false }
  }

  plan.outrated.all(rival => final.leads_on_rate(team, rival))
}

test "a team in contention has a plan, and each plan that comes true puts it in the top places" (
  results: [Sample; 10],
  places: Places,
  left: Left,
) {
  league = sample_league(results, places, left)
  finals = endings(league, [:home_rout, :away_by_ten, :no_result])
  for team in 0..5 {
    :in_contention(plans) = of_team(league, team) else continue
    expect left > 0 and not plans.is_empty()
    for plan in plans {
      expect finals.all(final => is_in_top(final, team) or not has_come_true(plan, final, team))

      // It asks for nothing that has already been played, or that it could do without.
      for at, wanted in plan.results {
        if wanted is none { continue }
        expect league.matches[at].outcome is none
        var fewer = copy plan
        fewer.results[at] = none
        expect league.matches[at].involves(team) or not is_enough(league, team, fewer)
      }
    }
  }
}

test "through a whole season, a verdict is never taken back" {
  var rng = random.new(each(1, 2, 3)), league = new_league(8, 4)
  var verdicts_so_far: List<Outlook?> = List.filled(8, none)
  for at in 0..league.matches.size {
    league.matches[at].outcome = Sample.all[rng.below(Sample.all.size)].outcome()
    for team, edit earlier in verdicts_so_far {
      now = of_team(league, team)
      expect earlier is none or earlier == now
      if now is not :in_contention(_) { earlier = now }
    }
  }

  for team, verdict in verdicts_so_far {
    expect verdict
      == some(if is_in_top(league, team) { Outlook.qualified } else { Outlook.eliminated })
  }
}

test "a team that can only draw level has to pass its rivals on net run rate" {
  var league = new_league(3, 1)
  beat(edit league, 0, 1, by_runs: 30)
  beat(edit league, 2, 0, by_runs: 10)
  expect of_team(league, 1) is :in_contention([plan]) and Set.of(plan.outrated) == Set.of([0, 2])

  // With two places, it only has to pass the easier one.
  league.places = 2
  expect of_team(league, 1) is :in_contention([easier]) and easier.outrated == [2]
}
