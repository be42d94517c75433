import ./league { League }
import ./samples {
  Places, Sample, SampleTeam, innings, named, new_league, played, sample_league, shown_after,
}

// Returns each number that the bands cover, with its outcome. Neighbours have to differ.
fn spelled_out<T>(bands: [Band<T>], number: fn(T) -> Int) -> List<(Int, Place)> {
  var all = List<(Int, Place)>()
  for band in bands {
    expect number(band.from) <= number(band.to) and all.last()?.1 != band.place()
    for n in number(band.from)..=number(band.to) { all.push((n, band.place())) }
  }

  all
}

fn balls_in(text: Text) -> Int {
  overs.parse(text)?.balls else panic("that isn't in balls notation")
}

// Enters every ending that would be accepted, one at a time.
fn expect_every_ending(league: League, at: Int, entered: Break, team: Team) {
  Break { is_home_first, quota, first } = entered
  told = for_team(named(league), at, entered, team)
  expect told.team == named(league).teams[team]
  expect told.no_result == shown_after(league, at, :no_result, team)

  // A side may be bowled out, or may run out of overs.
  for (balls, is_all_out) in [(Int(quota.balls), false), (Int(first.faced.balls), true)] {
    unwon = List.filled_by(first.runs + 1, runs => {
      ending = played(is_home_first, first, innings(runs, balls, is_all_out), quota)
      expect ending.is_possible(league.quota)
      (runs, shown_after(league, at, ending, team))
    })

    expect spelled_out(told.short, runs => runs) + [(Int(first.runs), told.tie)] == unwon

    level = innings(first.runs, balls, is_all_out)
    expect told.super_over_won
      == shown_after(league, at, played(is_home_first, first, level, quota, :second), team)
    expect told.super_over_lost
      == shown_after(league, at, played(is_home_first, first, level, quota, :first), team)
  }

  expect told.reached.map(it => it.runs - first.runs) == [1, 2, 3, 4, 5, 6]
  for Reached { runs, bands } in told.reached {
    won = List.filled_by(quota.balls + 2, balls => balls).filter_map(balls => {
      ending = played(is_home_first, first, innings(runs, balls), quota)
      if not ending.is_possible(league.quota) { return none }
      (balls, shown_after(league, at, ending, team))
    })

    expect spelled_out(bands, balls_in) == won
  }
}

type Left = Int where 1 <= it <= 3
type ShortQuota = Int where 1 <= it <= 18
type Percent = Int where 0 <= it <= 100

test "a team's bands are those of entering every ending of a short match" (
  results: [Sample; 10],
  places: Places,
  left: Left,
  team: SampleTeam,
  is_home_first: Bool,
  balls: ShortQuota,
  faced: ShortQuota,
  share_of_most_runs: Percent,
) {
  first_balls = min(faced, balls)
  first = innings((6 * first_balls + 36) * share_of_most_runs / 100, first_balls, faced <= balls)
  entered = Break { is_home_first, quota: Overs { balls }, first }
  expect_every_ending(sample_league(results, places, left), 10 - left, entered, team)
}

test "so are those of a last match that settles a three-way tie, or of a first match" {
  var league = new_league(3, each(1, 2))
  if each(true, false) {
    samples.beat(edit league, 0, 1, by_runs: 30)
    samples.beat(edit league, 2, 0, by_runs: 20)
  }

  entered = Break { is_home_first: each(true, false), quota: league.quota, first: innings(160) }
  for team in 0..3 { expect_every_ending(league, 0, entered, team) }
}
