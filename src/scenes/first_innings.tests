// Entering, correcting and withdrawing a first innings, and which of them are refused.
import tasks
import server/scenarios { anonymous }
import ../main { with_server }
import ./steps {
  answer, create_cup, cup_before_last_match, enter, enter_innings, expect_no_change, innings,
  new_organizer, new_scorer, village_cup, win,
}

with scenarios

test "a scorer's first innings is shown, and changes neither the table nor the scenarios" {
  with_server(() => {
    ann = new_organizer("ann")
    path = cup_before_last_match(ann)
    (sam, _) = new_scorer(ann, path, "sam")
    (before, paths) = (anonymous().get(path), anonymous().get("{path}/scenarios").body)

    entered = enter_innings(sam, path, 3, innings("owls", 160, "18.2", all_out: true))
    expect entered.status() == 200 and entered.body == anonymous().get(path).body
    expect entered.json_at("matches.2.innings")
      == `{"first":{"team":"Owls","runs":160,"overs":"18.2","all_out":true},"overs":"20.0"}`
    expect entered.json_at("table") == before.json_at("table")
    expect anonymous().get("{path}/scenarios").body == paths
    expect sam.put("{path}/matches/3/innings", entered.json_at("matches.2.innings")).body
      == entered.body

    // There's no result to withdraw.
    expect sam.delete("{path}/matches/3/result").body == entered.body

    corrected = enter_innings(sam, path, 3, innings("Foxes", 100, "12"), overs: "12")
    expect corrected.json_at("matches.2.innings")
      == `{"first":{"team":"Foxes","runs":100,"overs":"12.0","all_out":false},"overs":"12.0"}`
    expect sam.delete("{path}/matches/3/innings").body == before.body
  })
}

test "any result removes its match's first innings for good" {
  ending = each(win("Owls", "Foxes"), win("Foxes", "Owls"), `{"no_result":true}`)
  with_server(() => {
    ann = new_organizer("ann")
    path = cup_before_last_match(ann)
    before = anonymous().get(path).body
    expect enter_innings(ann, path, 3, innings("Owls", 160)).contains(`"innings"`)
    expect enter(ann, path, 3, ending).status() == 200
    expect not anonymous().get(path).contains(`"innings"`)
    expect ann.delete("{path}/matches/3/result").body == before
  })
}

test "a first innings that can't be right, or isn't the caller's to enter, changes nothing" {
  with_server(() => {
    ann = new_organizer("ann")
    path = cup_before_last_match(ann)
    (stranger, _) = new_scorer(ann, create_cup(ann, village_cup), "sam")
    expect_no_change(path, () => {
      sound = innings("Owls", 160)
      for (refused, code) in [
        (enter_innings(ann, path, 3, innings("Owls", 160, "18.2")), "unfinished_innings"),
        (enter_innings(ann, path, 3, innings("Owls", 757)), "too_many_runs"),
        (enter_innings(ann, path, 3, innings("Owls", 97, "1.4", all_out: true)), "too_many_runs"),
        (enter_innings(ann, path, 3, innings("Owls", 160, "20.1")), "over_quota"),
        (enter_innings(ann, path, 3, sound, overs: "12"), "over_quota"),
        (enter_innings(ann, path, 3, innings("Owls", 160, "21"), overs: "21"), "over_quota"),
        (enter_innings(ann, path, 3, innings("Owls", 0, "0", all_out: true)), "no_balls"),
        (enter_innings(ann, path, 3, innings("Lions", 160)), "wrong_teams"),
        (enter_innings(ann, path, 3, innings("Moles", 160)), "wrong_teams"),
      ] {
        expect answer(refused) == "400 {code}"
      }

      bad_digit = enter_innings(ann, path, 3, innings("Owls", 160, "18.6", all_out: true))
      expect bad_digit.status() == 400 and bad_digit.text_at("field") == "first.overs"
      for body in [`{}`, win("Owls", "Foxes"), `{"no_result":true}`] {
        expect ann.put("{path}/matches/3/innings", body).status() == 400
      }

      for played in [enter_innings(ann, path, 1, sound), ann.delete("{path}/matches/1/innings")] {
        expect answer(played) == "409 already_played"
      }

      for (caller, number, status) in [
        (ann, 4, 404),
        (ann, 0, 404),
        (anonymous(), 3, 401),
        (stranger, 3, 403),
        (new_organizer("bo"), 3, 403),
      ] {
        expect enter_innings(caller, path, number, sound).status() == status
        expect caller.delete("{path}/matches/{number}/innings").status() == status
      }
    })
  })
}

test "of innings and a result that are entered at once, the result wins and other matches keep theirs" {
  with_server(() => {
    ann = new_organizer("ann")
    path = create_cup(ann, village_cup)
    (ended, late, second, third) = simulate(
      only: [],
      () => tasks.all(
        () => enter(ann, path, 1, win("Lions", "Owls")).status(),
        () => enter_innings(ann, path, 1, innings("Lions", 160)).status(),
        () => enter_innings(ann, path, 2, innings("Foxes", 150)).status(),
        () => enter_innings(ann, path, 3, innings("Owls", 140)).status(),
      ),
    )

    expect (ended, second, third) == (200, 200, 200) and late is 200 | 409
    shown = anonymous().get(path)
    expect shown.int_at("table.0.points") == 2
      and not shown.json_at("matches.0").contains("innings")
    expect shown.int_at("matches.1.innings.first.runs") == 150
    expect shown.int_at("matches.2.innings.first.runs") == 140
  })
}
