// Creating a tournament, its schedule, and deleting it.
import server/scenarios { anonymous, checkpoint, consistently, kill, set_peer, start, stored_rows }
import ../main { with_server }
import ./steps {
  create_cup, cup, enter, four_teams, log_in, new_organizer, new_scorer, tournament_of, win,
}

with scenarios

test "a tournament outlasts a crash, and anyone can see it" {
  with_server(() => {
    expect anonymous().post("/tournaments", cup).status() == 401
    ann = new_organizer("ann")
    path = create_cup(ann)

    kill()
    start([])
    shown = anonymous().get(path)
    expect shown.int_at("table.size") == 4 and shown.text_at("table.0.net_run_rate") == "0.000"
    expect shown.json_at("matches.5") == `{"number":6,"home":"Owls","away":"Foxes"}`
    expect not shown.contains("example.com")
    expect ann.get("/tournaments").text_at("tournaments.0.name") == "Cup"
    expect log_in("root").get("/tournaments").int_at("tournaments.size") == 0
  })
}

test "a tournament that makes no sense is refused" {
  with_server(() => {
    ann = new_organizer("ann")
    mistakes = [
      (`"qualifiers":2`, `"qualifiers":4`),
      (`"qualifiers":2`, `"qualifiers":0`),
      (`"overs":20`, `"overs":0`),
      (`"overs":20`, `"overs":20,"meetings":2`),
      (`"name":"Owls"`, `"name":" LIONS"`),
      (`"name":"Cup"`, `"name":"Cup\nBcc: x"`),
      ("owls@example.com", "owls"),
      (`"home":"Foxes"`, `"home":"Bears"`),
      (`"home":"Foxes"`, `"home":"Lions"`),
      (`"home":"Foxes"`, `"home":"Moles"`),
    ]

    for (right, wrong) in mistakes {
      expect ann.post("/tournaments", cup.replace(right, wrong)).status() == 400
    }
  })
}

test "a tournament that's past a limit is refused, and the reply names the field" {
  with_server(() => {
    ann = new_organizer("ann")
    pair = tournament_of(["Lions", "Owls"], qualifiers: 1)
    for (body, field) in [
      (tournament_of(["Lions"], qualifiers: 1), "teams"),
      (tournament_of(List.filled_by(17, team => "Team{team}"), qualifiers: 1), "teams"),
      (pair.replace(`"overs":20`, `"overs":101`), "overs"),
      (pair.replace(`"overs":20`, `"overs":20,"meetings":3`), "meetings"),
      (pair.replace("Lions", "x".repeat(81)), "teams[0].name"),
    ] {
      refused = ann.post("/tournaments", body)
      expect refused.status() == 400 and refused.text_at("field") == field
    }

    at_limits = pair.replace(`"overs":20`, `"overs":100`).replace("Lions", "x".repeat(80))
    expect ann.post("/tournaments", at_limits).status() == 201
  })
}

test "a tournament with no schedule is given one" {
  with_server(() => {
    body = tournament_of(four_teams, 1).replace(`"overs":20`, `"overs":50,"meetings":2`)
    expect anonymous().get(create_cup(new_organizer("ann"), body)).int_at("matches.size") == 12
  })
}

// Returns the home and the away side of each match.
fn sides_of(path: Str) -> List<(Text, Text)> {
  shown = anonymous().get(path)
  List.filled_by(shown.int_at("matches.size"), at => {
    (shown.text_at("matches.{at}.home"), shown.text_at("matches.{at}.away"))
  })
}

test "in a schedule that the service makes, the last team listed plays at home too" {
  with_server(() => {
    ann = new_organizer("ann")
    sides = sides_of(create_cup(ann, tournament_of(four_teams, qualifiers: 3)))
    expect sides.map(((home, away)) => [home, away].sorted().join(" "))
      == ["Bears Lions", "Foxes Owls", "Bears Owls", "Foxes Lions", "Bears Foxes", "Lions Owls"]
    for team in four_teams { expect sides.count(((home, _)) => home == team) is 1 | 2 }

    sixteen = List.filled_by(16, team => "Team{team}")
    more = sides_of(create_cup(ann, tournament_of(sixteen, qualifiers: 3)))
    for team in sixteen { expect more.count(((home, _)) => home == team) is 7 | 8 }
  })
}

test "deleting a tournament ends its keys and its mail, and forgets its captains" {
  with_server(() => {
    ann = new_organizer("ann")
    path = create_cup(ann)
    (sam, _) = new_scorer(ann, path, "sam")
    set_peer("smtp", :down)
    _ = enter(sam, path, 1, win("Lions", "Owls"))
    expect new_organizer("bo").delete(path).status() == 403
    expect ann.delete(path).status() == 204

    since = checkpoint()
    set_peer("smtp", :ok)
    expect anonymous().get(path).status() == 404 and stored_rows("captains").is_empty()
    expect stored_rows("deliveries").is_empty()
    expect enter(sam, path, 1, win("Lions", "Owls")).status() == 401
    expect consistently(3m, () => since.outgoing_calls("MAIL").is_empty())
    expect stored_rows("deliveries").is_empty() and stored_rows("kit_jobs").is_empty()
  })
}
