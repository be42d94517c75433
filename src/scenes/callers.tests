// Who may do what, and who may see the captains' addresses.
import json
import server/access_test { Customer }
import server/request_search
import server/scenarios { anonymous, becomes_true, checkpoint, move_clock, set_peer }
import server/two_worlds
import ../main { with_server }
import ./steps {
  create_cup, cup, enter, enter_innings, innings, last_mail, level_scores, log_in, login_of,
  mail_counts, new_organizer, new_scorer, scores, win,
}

with scenarios

test "only the admin adds organizers, who can then change their password" {
  with_server(() => {
    ann = new_organizer("ann")
    expect anonymous().post("/organizers", login_of("bo")).status() == 401
    expect ann.post("/organizers", login_of("bo")).status() == 403

    change = `{"old_password":"ann password","new_password":"only ann knows"}`
    expect ann.put("/password", change).status() == 200
    expect anonymous().post("/login", login_of("ann")).status() == 401
  })
}

test "a scorer's key enters one tournament's results, and does nothing else, until it's revoked" {
  with_server(() => {
    (ann, bo) = (new_organizer("ann"), new_organizer("bo"))
    (path, other) = (create_cup(ann), create_cup(ann))
    (sam, key_path) = new_scorer(ann, path, "sam")
    expect ann.get("{path}/keys").text_at("keys.0.label") == "sam"

    expect enter(sam, path, 1, win("Lions", "Owls")).status() == 200
    expect sam.delete("{path}/matches/1/result").status() == 200
    expect enter(sam, other, 1, win("Lions", "Owls")).status() == 403

    // A route that takes no keys doesn't know a scorer at all.
    expect sam.post("/tournaments", cup).status() == 401
    for (outsider, refusal) in [(sam, 401), (bo, 403)] {
      expect outsider.post("{path}/keys", `{"label":"mine"}`).status() == refusal
      expect outsider.get("{path}/keys").status() == refusal
      expect outsider.delete(key_path).status() == refusal
    }

    expect ann.delete(key_path).status() == 204
    expect enter(sam, path, 1, win("Lions", "Owls")).status() == 401
  })
}

test "an old session needs the password to make a key" {
  with_server(() => {
    ann = new_organizer("ann")
    path = create_cup(ann)
    move_clock(1h)
    expect ann.post("{path}/keys", `{"label":"sam"}`).status() == 403
    expect ann.post("{path}/keys", `{"label":"sam","password":"ann password"}`).status() == 201
  })
}

test "only the organizer sees or changes a captain, and waiting mail goes to the new one" {
  with_server(() => {
    (ann, bo) = (new_organizer("ann"), new_organizer("bo"))
    path = create_cup(ann)
    set_peer("smtp", :down)
    _ = enter(ann, path, 1, win("Lions", "Owls"))

    change = `{"name":"Owls","captain":"new@example.com"}`
    expect bo.get("{path}/captains").status() == 403
    expect bo.put("{path}/captains", change).status() == 403
    expect ann.put("{path}/captains", change.replace("Owls", "Moles")).status() == 400
    expect ann.put("{path}/captains", change).status() == 204
    expect ann.get("{path}/captains").json_at("teams.1")
      == `{"name":"Owls","captain":"new@example.com","mail":"waiting"}`

    since = checkpoint()
    set_peer("smtp", :ok)
    expect becomes_true(10m, () => since.outgoing_calls("MAIL").size == 5)
    expect since.outgoing_calls("MAIL new@example.com").size == 2  // for the result and the change
    expect mail_counts(since) == [1, 0, 1, 1] and last_mail(since, "new").contains("Owls are")
  })
}

test "nobody else can tell which addresses a tournament was created with, or was later given" {
  set_time_limit(5m)
  is_changed_later = each(false, true)
  two_worlds.run(with_server, worlds => {
    (ann, bo) = (new_organizer("ann"), new_organizer("bo"))
    _ = create_cup(bo)
    outsiders = [bo, log_in("root"), anonymous()]

    // The secret address is longer, is at another host, and is shared by two captains.
    secret = "a.much.longer.address@elsewhere.example"
    other_cup = cup.replace("lions@example.com", secret).replace("owls@example.com", secret)
    created = worlds.secretly_either(
      owner: ann,
      outsiders: outsiders,
      () => ann.post("/tournaments", cup),
      () => ann.post("/tournaments", if is_changed_later { cup } else { other_cup }),
    )

    path = "/tournaments/{created.text_at("id")}"
    (sam, _) = new_scorer(ann, path, "sam")
    if is_changed_later {
      change = json.object().put("name", "Owls").put("captain", secret).finish()
      _ = worlds.secretly(
        owner: ann,
        outsiders: outsiders + [sam],
        () => ann.put("{path}/captains", change),
      )
    }

    expect enter(sam, path, 1, win("Lions", "Owls")).status() == 200
    expect sam.get("{path}/captains").status() == 401
  })
}

// A revoked key isn't among the leavers, who are only tried on reads. A scene above covers it.
fn set_up_customer(name: Str) -> Customer {
  organizer = new_organizer(name)
  _ = organizer.put(
    "/password",
    json.object()
      .put("old_password", "{name} password")
      .put("new_password", "{name} password")
      .finish(),
  )
  (owner, spare) = (log_in(name), log_in(name))
  path = create_cup(owner, cup.replace("@", "-{name}@").replace(`"overs"`, `"meetings":1,"overs"`))
  (scorer, _) = new_scorer(owner, path, "{name}-scorer")
  result = scores(innings("Lions", 160), innings("Owls", 150), overs: "20")
  _ = enter(scorer, path, 1, result.replace(`{"first"`, `{"no_result":false,"first"`))
  _ = enter(owner, path, 2, `{"no_result":true}`)
  _ = enter(scorer, path, 6, level_scores(super_over: "Owls"))
  _ = enter_innings(scorer, path, 3, innings("Lions", 160), overs: "20")
  _ = owner.put(
    "{path}/captains",
    json.object().put("name", "Owls").put("captain", "{name}@example.com").finish(),
  )
  Customer {
    people: [owner, scorer],
    staff: [log_in("root")],
    staff_only: ["POST /organizers"],
    leavers: [(spare, spare.new_request("POST", "/logout", ""))],
  }
}

test "each route keeps organizers apart, except what's for spectators" {
  set_time_limit(5m)
  access_test.run(with_server, set_up_customer, [
    :shared("GET /live.js"),
    :shared("GET /tournaments/:id"),
    :shared("GET /tournaments/:id/table"),
    :shared("GET /tournaments/:id/events"),
    :shared("GET /tournaments/:id/scenarios"),
    :shared("GET /tournaments/:id/matches/:number/chase"),
  ])
}

test "no sequence of requests breaks a rule" (seed: request_search.Seed) {
  request_search.run(with_server, seed, set_up_customer)
}
