import ./breaks
import ./chase
import ./league { League, Team }
import ./overs { Overs }
import ./samples {
  Places, Sample, beat, endings, innings, is_in_top, lions_48_runs_down, named, new_league, play,
  played, sample_league,
}

test "a captain is told the result, the margins and the table" {
  var league = new_league(3, 1)
  play(edit league, 0, innings(160), 1, innings(130, 118, is_all_out: true))
  beat(edit league, 2, 0, by_runs: 10)
  owls = advice.for_team(named(league), 1)

  expect subject(named(league), owls) == "Cup: Owls are still in contention"
  expect body(named(league), 2, owls) == """
    Match 3, Lions v Owls: Lions 160 (20.0 overs), Owls 130 all out (19.4 overs).

    After 2 of 3 matches, Owls are still in contention.

    Path 1. You go through if all of this happens:
    - You beat Foxes in match 1.
    - You finish above Foxes and Lions on net run rate.
      To do that, if match 1 isn't shortened:
        If you bat first and make 120, win by at least 51 runs.
        If you bat first and make 160, win by at least 51 runs.
        If you bat first and make 200, win by at least 51 runs.
        If your target is 121, reach it with at least 40 balls to spare.
        If your target is 161, reach it with at least 35 balls to spare.
        If your target is 201, reach it with at least 31 balls to spare.

    The top 1 will reach the knockouts.
    1. Lions: 2 points from 2, net run rate +0.500
    2. Foxes: 2 points from 1, net run rate +0.500
    3. Owls: 0 points from 1, net run rate -1.500

    """
}

test "a chase comes after the verdict, and before the paths" {
  var cup = named(new_league(3, 1))
  entered = breaks.Break { is_home_first: true, quota: cup.league.quota, first: innings(160) }
  cup.breaks[0] = entered
  chases = [ChaseSection { at: 0, entered, prospects: chase.for_team(cup, 0, entered, 1) }]
  parts = body(cup, none, advice.for_team(cup, 1), chases: chases).split_text("\n\n").list()
  expect parts[0].starts_with("After 0 of 3") and parts[2].starts_with("Path 1.")
  expect parts[1] == chases[0].in_words(cup)
}

test "each kind of condition has its words" {
  path = Path {
    wins: [advice.Win { match: 4, against: "Owls" }],
    other_results: [
      OtherResult { match: 5, home: "Foxes", away: "Bears", winner: "Bears" },
      OtherResult { match: 6, home: "Owls", away: "Foxes", winner: none },
    ],
    finish_above: ["Bears"],
    margins: [
      MarginView { first_innings: 20, runs: none, balls_to_spare: none },
      MarginView { first_innings: 90, runs: 1, balls_to_spare: 0 },
    ],
    are_margins_final: false,
  }

  expect conditions(path).join("\n") == """
    - You beat Owls in match 4.
    - Bears beat Foxes in match 5.
    - Owls and Foxes tie with no super over, or have no result in match 6.
    - You finish above Bears on net run rate.
      Other matches will move the rates, but to go above them now, in match 4:
        If you bat first and make 20, no win is big enough.
        If you bat first and make 90, win by at least 1 run.
        If your target is 21, no chase is fast enough.
        If your target is 91, just reach it.
    """
}

test "a final margin says that it's for a full-length match, since it can fall short in another" {
  var league = new_league(3, 2)
  beat(edit league, 0, 1, by_runs: 60)
  beat(edit league, 2, 0, by_runs: 90)
  mail = body(named(league), 1, advice.for_team(named(league), 1))
  expect mail.contains("To do that, if match 1 isn't shortened:")
  expect mail.contains("If you bat first and make 120, win by at least 31 runs.")

  for (balls, is_enough) in [(120, true), (60, false)] {
    league.matches[0].outcome =
      played(league.matches[0].home == 1, innings(120, balls), innings(89, balls), Overs { balls })
    expect is_in_top(league, 1) == is_enough
  }
}

test "a path that needs a tie rules out a super over, since either side's would spoil it" {
  league = lions_48_runs_down()
  expect body(named(league), none, advice.for_team(named(league), 0))
    .contains("tie with no super over, or have no result in match")
  expect endings(league, [:tie, :home_super_over, :away_super_over]).map(it => is_in_top(it, 0))
    == [true, false, false]
}

// Reads one of a path's conditions as a captain would, once the league has ended.
fn has_happened(line: Str, final: League, team: Team) -> Bool {
  names = named(final).teams
  if line.strip_prefix("- You finish above ") is some(rest) {
    return rest.trim_suffix(" on net run rate.").split_text(" and ").all(rival => {
      final.leads_on_rate(team, names.find(rival) else panic("that isn't a team"))
    })
  }

  (words, number) = line.trim_suffix(".").cut_text(" in match ")
  fixture = final.matches[(number?.to_int() else panic("it names no match")) - 1]
  (home, away) = (names[fixture.home], names[fixture.away])
  words.replace("You", names[team]) == match fixture.points(fixture.home) {
    2 => "- {home} beat {away}"
    0 => "- {away} beat {home}"
    else => "- {home} and {away} tie with no super over, or have no result"
  }
}

type Left = Int where 1 <= it <= 4

test "a team goes through whenever all that a path in its mail says has happened" (
  results: [Sample; 10],
  places: Places,
  left: Left,
) {
  league = sample_league(results, places, left)
  finals = endings(league, [:home_rout, :away_rout, :no_result, :away_super_over])
  for team in 0..5 {
    told = advice.for_team(named(league), team)
    paths = body(named(league), 0, told).split_text("\n\n").filter(it => it.starts_with("Path "))
    expect paths.size == told.paths.size

    for path in paths {
      lines = path.lines().filter(line => line.starts_with("- "))
      for final in finals {
        if lines.all(line => has_happened(line, final, team)) { expect is_in_top(final, team) }
      }

      // Net run rate may need a margin that isn't among these endings, but the results can happen.
      asked = lines.filter(line => line.contains(" in match "))
      expect finals.any(final => asked.all(line => has_happened(line, final, team)))
    }
  }
}
