import ./league { League, Outcome, Team }
import ./overs { Overs }
import ./samples {
  Places, Sample, SampleTeam, beat, innings, lions_20_runs_up, named, new_league, play,
  sample_league, shown_after,
}

fn words_for(league: League, at: Int, entered: Break, team: Team) -> Text {
  cup = named(league)
  ChaseSection { at, entered, prospects: chase.for_team(cup, at, entered, team) }.in_words(cup)
}

// Only match 1, Owls v Foxes, is left.
fn three_way_tie() -> League {
  var league = new_league(3, 1)
  beat(edit league, 0, 1, by_runs: 30)
  play(edit league, 2, innings(150), 0, innings(130))
  league
}

fn batting_first(league: League, team: Team, runs: Int) -> Break {
  Break { is_home_first: league.matches[0].home == team, quota: league.quota, first: innings(runs) }
}

test "a captain is told each band, and what it assumes" {
  league = three_way_tie()
  expect words_for(league, 0, batting_first(league, 2, 160), 1) == """
    Match 1: Foxes 160 (20.0 overs). Owls need 161 to win.
    This is where you'd stand straight after this match, if it isn't shortened any further and no other result comes first. Each total is the one that Owls finish on.
    - You're 3rd and out if Owls make 0 to 159.
    - You're 3rd and out if Owls tie on 160.
    - You're 3rd and out if there's no result.
    - You're 1st and through if Owls reach 161 in 3.3 to 15.1 overs.
    - You're 2nd and out if Owls reach 161 in 15.2 to 16.5 overs.
    - You're 3rd and out if Owls reach 161 in 17.0 to 20.0 overs.
    - You're 1st and through if Owls reach 166 in 3.4 to 15.5 overs.
    - You're 2nd and out if Owls reach 166 in 16.0 to 17.3 overs.
    - You're 3rd and out if Owls reach 166 in 17.4 to 20.0 overs.
    """
}

test "a captain isn't told that a tie puts them through, if a super over could put them out" {
  league = lions_20_runs_up()
  expect words_for(league, 0, batting_first(league, 2, 160), 2).lines()[3..6] == [
    "- You're 1st and through if Owls tie on 160 and there's no super over.",
    "- You're 2nd and out if Owls tie on 160 and win the super over.",
    "- You're 1st and through if Owls tie on 160 and lose the super over.",
  ]
}

test "a total that can only just be reached, or can't be, says so" {
  league = three_way_tie()
  expect words_for(league, 0, batting_first(league, 1, 754), 0)
    .ends_with("if Foxes reach 755 in 20.0 overs.\n- Foxes don't have the overs to reach 760.")
}

test "a team that the chase can't move gets one line" {
  var league = new_league(3, 1)
  for loser in [1, 2] { beat(edit league, 0, loser) }
  expect words_for(league, 0, batting_first(league, 1, 160), 0).lines()[1..] == [
    "You're 1st and through straight after this match, whether Foxes fall short, tie or reach the target with up to five runs more, or there's no result. That's if it isn't shortened any further and no other result comes first.",
  ]
}

test "any one outcome that differs is enough for the full list" {
  (usual, odd) =
    (Place { position: 1, status: :qualified }, Place { position: 2, status: :qualified })
  differing = each(0..=11)
  places = List.filled_by(12, at => if at == differing { odd } else { usual })
  prospects = Prospects {
    team: "Lions",
    short: [Band { from: 0, to: 9, position: places[0].position, status: :qualified }],
    tie: places[1],
    super_over_won: places[9],
    super_over_lost: places[10],
    no_result: places[2],
    reached: List.filled_by(6, more => Reached {
      runs: 11 + more,
      bands: [
        Band<Text> {
          from: "0.1",
          to: "1.0",
          position: places[3 + more].position,
          status: :qualified,
        },
      ],
    }),
  }

  expect (prospects.only_place() is not none) == (differing == 11)
}

// Returns the endings that a line is about, as a captain would read it.
fn endings_in(condition: Str, entered: Break) -> List<Outcome> {
  if condition == "there's no result." { return [:no_result] }

  numbers = condition.trim_suffix(".").words().filter(word => word[0].is_digit())
  runs = numbers[0].to_int() else panic("that isn't a total")
  if condition.contains(" tie on ") {
    tie = entered.ended_on(runs, entered.quota)
    (won, lost) = (entered.settled_by(:second), entered.settled_by(:first))
    if condition.ends_with("there's no super over.") { return [tie] }
    if condition.ends_with("win the super over.") { return [won] }
    if condition.ends_with("lose the super over.") { return [lost] }
    return [tie, won, lost]
  }

  last = numbers[numbers.size - 1]
  if not condition.ends_with(" overs.") {
    most = last.to_int() else panic("that isn't a total")
    return List.filled_by(most - runs + 1, more => entered.ended_on(runs + more, entered.quota))
  }

  (some(from), some(to)) =
    (overs.parse(numbers[1]), overs.parse(last)) else panic("those aren't overs")
  List.filled_by(to.balls - from.balls + 1, more => entered.ended_on(runs, Overs {
    balls: from.balls + more,
  }))
}

type Left = Int where 1 <= it <= 3
type Total = Int where 0 <= it <= 108

test "each line is what the table and the scenarios show after any ending that it's about" (
  results: [Sample; 10],
  places: Places,
  left: Left,
  team: SampleTeam,
  is_home_first: Bool,
  runs: Total,
) {
  league = sample_league(results, places, left)
  entered = Break { is_home_first, quota: Overs { balls: 12 }, first: innings(runs, 12) }
  for line in words_for(league, 9, entered, team).lines() {
    (told, condition) = (line.strip_prefix("- You're ") else continue).cut_text(" if ")
    for ending in endings_in(condition else panic("it has no condition"), entered) {
      shown = shown_after(league, 9, ending, team)
      position = ["1st", "2nd", "3rd", "4th", "5th"][shown.position - 1]
      status = ["through", "still in contention", "out"][Int(shown.status)]
      expect told == "{position} and {status}"
    }
  }
}
