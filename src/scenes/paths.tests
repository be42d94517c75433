// Each team's status and paths, as the scenarios and the mail give them.
import json
import server/scenarios { anonymous, checkpoint, kill, start, wait }
import ../advice
import ../league { Match }
import ../letters
import ../main { with_server }
import ../samples { Sample, named, new_league }
import ../state { Tournament }
import ./steps {
  Winner, captains, create_cup, cup_before_last_match, enter, enter_first_result,
  enter_five_results, four_teams, innings, last_mail, mail_counts, new_organizer, scores,
  send_result, statuses, tournament_of, village_cup, win,
}

with scenarios

test "the scenarios follow each result, and each correction" {
  with_server(() => {
    ann = new_organizer("ann")
    (path, other) = (create_cup(ann), create_cup(ann))
    expect statuses(path).all(line => line.ends_with("in_contention"))

    enter_five_results(ann, path)
    expect statuses(path)
      == ["Lions qualified", "Owls in_contention", "Foxes in_contention", "Bears eliminated"]
    expect anonymous().get("{path}/scenarios").json_at("teams.1.paths.0.wins")
      == `[{"match":6,"against":"Foxes"}]`
    expect statuses(other).all(line => line.ends_with("in_contention"))

    _ = ann.delete("{path}/matches/4/result")
    expect statuses(path).has("Bears in_contention")
  })
}

data Scenarios is json.Json { teams: List<advice.Advice> }

fn paths_of(path: Str, team: Str) -> List<advice.Path> {
  shown = json.decode<Scenarios>(anonymous().get("{path}/scenarios").body)
  shown.teams.first_where(it => it.team == team)?.paths else panic("that isn't a team")
}

// Returns what a path asks for, as in "9 beat Lions, 10 Foxes win, above Owls".
fn asked_by(shown: advice.Path) -> Text {
  wins = shown.wins.map(win => "{win.match} beat {win.against}")
  others = shown.other_results.map(other => "{other.match} {other.winner else "neither"} win")
  (wins + others + shown.finish_above.map(rival => "above {rival}")).join(", ")
}

test "a team that could pass a rival with a lower rate, with some help, is told so" {
  with_server(() => {
    ann = new_organizer("ann")
    path =
      create_cup(ann, tournament_of(["Lions", "Owls", "Foxes", "Bears", "Hawks"], qualifiers: 3))
    since = checkpoint()
    for at, (first, second) in [
      (innings("Hawks", 180), innings("Owls", 181)),
      (innings("Bears", 120), innings("Foxes", 100)),
      (innings("Foxes", 190), innings("Lions", 185)),
      (innings("Hawks", 160), innings("Bears", 120)),
      (innings("Bears", 180), innings("Owls", 181)),
      (innings("Lions", 190), innings("Hawks", 191, "12")),
      (innings("Foxes", 200), innings("Hawks", 180)),
      (innings("Lions", 190), innings("Owls", 170)),
    ] {
      expect enter(ann, path, at + 1, scores(first, second)).status() == 200
      wait(5s)
    }

    (bears, lions) = (paths_of(path, "Bears"), paths_of(path, "Lions"))
    expect bears.map(asked_by)
      == ["9 beat Lions, above Hawks", "9 beat Lions, 10 Foxes win, above Owls"]
    expect bears[1].margins.map(it => (it.runs, it.balls_to_spare))
      == List.filled(3, (some(1), some(0)))
    expect not bears[1].are_margins_final

    expect lions.map(asked_by)
      == ["9 beat Bears, above Hawks", "9 beat Bears, 10 Foxes win, above Owls"]
    expect lions[1].margins[1]
      == advice.MarginView { first_innings: 180, runs: 39, balls_to_spare: 26 }
    expect paths_of(path, "Hawks").size == 3

    expect last_mail(since, "bears").body.lines().join("\n").contains("""
      Path 2. You go through if all of this happens:
      - You beat Lions in match 9.
      - Foxes beat Owls in match 10.
      - You finish above Owls on net run rate.
      """)
  })
}

test "the path with the lowest bar comes after the others with no tie, and before one with a tie" {
  with_server(() => {
    ann = new_organizer("ann")
    path = create_cup(ann, tournament_of(four_teams + ["Hawks"], qualifiers: 3))
    for at, (winner, loser, by_runs) in [
      ("Hawks", "Owls", 20),
      ("Bears", "Foxes", 80),
      ("Lions", "Foxes", 30),
      ("Hawks", "Bears", 60),
      ("Owls", "Bears", 40),
      ("Lions", "Hawks", 60),
      ("Foxes", "Hawks", 40),
    ] {
      expect enter(ann, path, at + 1, win(winner, loser, by_runs)).status() == 200
    }

    expect paths_of(path, "Bears").map(asked_by) == [
      "9 beat Lions, above Hawks, above Foxes",
      "9 beat Lions, 8 Lions win, above Hawks",
      "9 beat Lions, 8 Lions win, 10 Foxes win, above Foxes",
      "9 beat Lions, 8 Lions win, 10 neither win",
    ]
  })
}

test "a captain is told when a washout is enough" {
  with_server(() => {
    since = checkpoint()
    path = cup_before_last_match(new_organizer("ann"), lions_lost_by: 10)
    expect paths_of(path, "Foxes").map(asked_by) == ["3 beat Owls", "3 neither win"]
    expect anonymous().get("{path}/scenarios").json_at("teams.1.paths.1")
      == `{"wins":[],"other_results":[{"match":3,"home":"Owls","away":"Foxes"}],`
        + `"finish_above":[],"margins":[],"are_margins_final":false}`
    expect last_mail(since, "foxes")
      .contains("- Owls and Foxes tie with no super over, or have no result in match 3.")
    expect paths_of(path, "Lions").size == 1 and paths_of(path, "Owls").size == 1
  })
}

test "the path by one point comes between those by winning and after a defeat" {
  with_server(() => {
    ann = new_organizer("ann")
    path = create_cup(ann, tournament_of(four_teams, qualifiers: 3))
    expect enter(ann, path, 1, win("Lions", "Bears")).status() == 200
    expect enter(ann, path, 2, win("Owls", "Foxes")).status() == 200

    [by_win, by_point, after_defeat] = paths_of(path, "Lions") else panic("there are three paths")
    expect asked_by(by_win) == "4 beat Foxes" and asked_by(by_point) == "4 neither win"
    expect after_defeat.wins.is_empty() and after_defeat.other_results.all(it => it.match != 4)
    expect paths_of(path, "Foxes").map(asked_by) == ["4 beat Lions, 5 beat Bears"]
  })
}

test "a shortened match doesn't count toward the totals that margins are for" {
  with_server(() => {
    ann = new_organizer("ann")
    path = create_cup(ann, village_cup)
    enter_first_result(ann, path)
    shortened = scores(innings("Foxes", 90, "11"), innings("Lions", 80, "11"), overs: "11")
    expect enter(ann, path, 2, shortened).status() == 200

    [only] = paths_of(path, "Owls") else panic("there's one path")
    expect only.are_margins_final
      and only.margins == [
        advice.MarginView { first_innings: 120, runs: 56, balls_to_spare: 44 },
        advice.MarginView { first_innings: 160, runs: 56, balls_to_spare: 39 },
        advice.MarginView { first_innings: 200, runs: 56, balls_to_spare: 35 },
      ]
  })
}

type Cup = first | second
type Number = Int where 1 <= it <= 6
type Action = set_result(Cup, Number, Winner?) | crash
type Actions = List<Action> where it.size <= 8

const pairings: [(Int, Int); 6] = [(0, 1), (2, 3), (0, 2), (1, 3), (0, 3), (1, 2)]

// The model of a cup is who won each match, always by ten runs.
fn modeled(winners: [Winner?]) -> Tournament {
  var model = named(new_league(4, 2))
  for at, (home, away) in pairings {
    outcome = winners[at].map(winner => match winner {
      :home => Sample.home_by_ten.outcome()
      :away => Sample.away_by_ten.outcome()
      :neither => Sample.no_result.outcome()
    })

    model.league.matches[at] = Match { home, away, outcome }
  }

  model
}

// The proofs stop at `advice.for_team`. This follows its answers through the cache and the queue.
test "what's shown and mailed is each team's own advice for the results as they stand" (
  actions: Actions,
) {
  set_time_limit(5m)
  with_server(() => {
    ann = new_organizer("ann")
    paths = [create_cup(ann), create_cup(ann)]
    var cups: List<List<Winner?>> = List.filled(2, List.filled(6, none))

    // Verdicts only come late in a season.
    opening =
      List.filled_by(8, at => Action.set_result(Cup.all[at % 2], at / 2 + 1, Winner.all[at % 2]))
    for action in opening + actions {
      :set_result(chosen, number, winner) = action else {
        kill()
        start([])
        continue
      }

      which = Int(chosen)
      since = checkpoint()
      is_news = replace(edit cups[which][number - 1], winner) != winner
      expect send_result(ann, paths[which], number, winner).status() == 200
      wait(5s)
      expect mail_counts(since) == List.filled(4, if is_news { 1 } else { 0 })

      model = modeled(cups[which])
      shown = anonymous().get("{paths[which]}/scenarios")
      for place, row in model.league.standings() {
        told = advice.for_team(model, row.team)
        expect shown.json_at("teams.{place}") == json.encode(told)
        if not is_news { continue }

        mail = last_mail(since, captains[row.team])
        expect mail.header("subject") == letters.subject(model, told)
        expect mail.body.lines() == letters.body(model, number - 1, told).lines()
      }
    }
  })
}
