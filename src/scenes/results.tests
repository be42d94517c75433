// Entering, correcting and withdrawing a result, and which results are refused.
import tasks
import server/scenarios { anonymous }
import ../main { with_server }
import ./steps {
  answer, create_cup, enter, expect_no_change, innings, new_organizer, scores, send_result,
  village_cup, win,
}

with scenarios

test "a result moves the table, and can be corrected or withdrawn" {
  with_server(() => {
    ann = new_organizer("ann")
    path = create_cup(ann)
    chase = scores(innings("Owls", 100, "12.3", all_out: true), innings("lions", 101, "19.4"))
    entered = enter(ann, path, 1, chase)
    expect entered.json_at("table.0")
      == `{"position":1,"team":"Lions","played":1,"won":1,"lost":0,"tied":0,"no_result":0,"points":2,`
        + `"net_run_rate":"+0.136","runs_for":101,"balls_faced":118,"runs_against":100,"balls_bowled":120}`
    expect entered.json_at("matches.0.result.first") == innings("Owls", 100, "12.3", all_out: true)
    expect enter(ann, path, 1, entered.json_at("matches.0.result")).body == entered.body

    corrected = enter(ann, path, 1, `{"no_result":true}`)
    expect corrected.int_at("table.0.points") == 1 and corrected.int_at("table.0.no_result") == 1
    expect corrected.int_at("table.0.tied") == 0 and corrected.int_at("table.0.balls_faced") == 0

    expect ann.delete("{path}/matches/1/result").status() == 200
    expect anonymous().get(path).int_at("table.0.played") == 0
  })
}

test "results that are entered at the same time are all kept" {
  with_server(() => {
    ann = new_organizer("ann")
    path = create_cup(ann)
    statuses = simulate(only: [], () => tasks.map_index(3, i => {
      send_result(ann, path, i + 1, :home).status()
    }))

    expect statuses == [200, 200, 200]
    shown = anonymous().get(path)
    expect shown.int_at("table.0.points") == 4 and shown.int_at("table.1.points") == 2
  })
}

test "a result that can't be right is refused, and changes nothing" {
  with_server(() => {
    ann = new_organizer("ann")
    path = create_cup(ann)
    lions = innings("Lions", 150)
    expect_no_change(path, () => {
      bad_digit = enter(ann, path, 1, scores(lions, innings("Owls", 151, "19.6")))
      expect bad_digit.status() == 400 and bad_digit.text_at("field") == "second.overs"
      for (body, refusal) in [
        (scores(lions, innings("Owls", 151, "20.1")), "400 over_quota"),
        (scores(lions, innings("Owls", 150), overs: "21"), "400 over_quota"),
        (scores(lions, innings("Owls", 99, "15")), "400 unfinished_innings"),
        (win("Lions", "Bears"), "400 wrong_teams"),
        (win("Lions", "Lions"), "400 wrong_teams"),
        (win("Lions", "Owls").replace(`{"first"`, `{"no_result":true,"first"`), "400 bad_request"),
        (`{}`, "400 bad_request"),
      ] {
        expect answer(enter(ann, path, 1, body)) == refusal
      }

      for number in [0, 7, Int.min_value()] {
        expect enter(ann, path, number, win("Lions", "Owls")).status() == 404
      }

      expect enter(new_organizer("bo"), path, 1, win("Lions", "Owls")).status() == 403
      expect enter(anonymous(), path, 1, win("Lions", "Owls")).status() == 401
    })
  })
}

test "an innings has at most 6 runs for each ball that it faced, plus 36" {
  with_server(() => {
    ann = new_organizer("ann")
    path = create_cup(ann, village_cup)
    lions = innings("Lions", 100)
    expect_no_change(path, () => {
      for body in [
        scores(innings("Foxes", 150), innings("Lions", 151, "1.5")),  // The scorer meant 15 overs.
        scores(innings("Foxes", 102), innings("Lions", 103, "1.5")),
        scores(innings("Foxes", 757), lions),
        scores(innings("Foxes", 97, "1.4", all_out: true), lions),
      ] {
        refused = enter(ann, path, 2, body)
        expect answer(refused) == "400 too_many_runs"
        expect refused.contains("Check the runs and the overs.")
      }
    })

    for body in [
      scores(innings("Foxes", 101), innings("Lions", 102, "1.5")),
      scores(innings("Foxes", 756), lions),
      scores(innings("Foxes", 96, "1.4", all_out: true), lions),
    ] {
      expect answer(enter(ann, path, 2, body)) == "saved"
    }
  })
}

test "over 9,999 runs is refused as a bad field" {
  with_server(() => {
    ann = new_organizer("ann")
    path = create_cup(ann, village_cup)
    owls = innings("Owls", 50)
    expect answer(enter(ann, path, 1, scores(innings("Lions", 9_999), owls))) == "400 too_many_runs"

    refused = enter(ann, path, 1, scores(innings("Lions", 10_000), owls))
    expect answer(refused) == "400 bad_request" and refused.text_at("field") == "first.runs"
  })
}

test "a chase that goes on long after the match was won is refused" {
  with_server(() => {
    ann = new_organizer("ann")
    path = create_cup(ann)
    lions = innings("Lions", 150)

    // The scorer meant 151.
    mistyped = enter(ann, path, 1, scores(lions, innings("Owls", 251, "15")))
    expect answer(mistyped) == "400 beyond_target"
    expect enter(ann, path, 1, scores(lions, innings("Owls", 156, "15"))).status() == 200

    // Rain ended this one after 15 overs, when the Owls were 40 ahead of the par score.
    by_par = scores(innings("Lions", 90, "15"), innings("Owls", 130, "15"), overs: "15")
    expect enter(ann, path, 1, by_par).status() == 200
  })
}

test "a chase that uses every ball is only over 12 runs ahead in a shortened match" {
  with_server(() => {
    ann = new_organizer("ann")
    path = create_cup(ann, village_cup)
    (foxes, lions) = (innings("Foxes", 150), innings("Lions", 163))
    expect_no_change(path, () => {
      expect answer(enter(ann, path, 2, scores(foxes, lions))) == "400 beyond_target"
      expect answer(enter(ann, path, 2, scores(foxes, lions, overs: "20"))) == "400 beyond_target"
    })

    expect answer(enter(ann, path, 2, scores(foxes, innings("Lions", 162)))) == "saved"
    by_par = scores(innings("Foxes", 80, "12"), innings("Lions", 120, "12"), overs: "12")
    expect answer(enter(ann, path, 2, by_par)) == "saved"
  })
}
