// These tests run the real server on a simulated network, disk and clock.
import json
import server/scenarios { TestClient, anonymous, as_user, kill, start, stored_rows }

with scenarios

fn with_server(scene: fn()) {
  scenarios.run(main, settings: ["ADMIN_NAME=root", "ADMIN_PASSWORD=root password"], scene)
}

fn login_of(name: Str) -> Text {
  json.object().put("name", name).put("password", "{name} password").finish()
}

fn log_in(name: Str) -> TestClient {
  as_user(name).with_login(anonymous().post("/login", login_of(name)))
}

fn new_organizer(name: Str) -> TestClient {
  expect log_in("root").post("/organizers", login_of(name)).status() == 201
  log_in(name)
}

test "only the admin adds organizers, who can then change their password" {
  with_server(() => {
    ann = new_organizer("ann")
    expect anonymous().post("/organizers", login_of("bo")).status() == 401
    expect ann.post("/organizers", login_of("bo")).status() == 403

    change = `{"old_password":"ann password","new_password":"only ann knows"}`
    expect ann.put("/password", change).status() == 200
    expect anonymous().post("/login", login_of("ann")).status() == 401
  })
}

const teams = `
  [{"name":"Lions","captain":"lions@example.com"}, {"name":"Owls","captain":"owls@example.com"},
   {"name":"Foxes","captain":"foxes@example.com"}, {"name":"Bears","captain":"bears@example.com"}]
  `

const schedule = `
  [{"home":"Lions","away":"Owls"}, {"home":"Foxes","away":"Bears"}, {"home":"Lions","away":"Foxes"},
   {"home":"Owls","away":"Bears"}, {"home":"Lions","away":"Bears"}, {"home":"Owls","away":"Foxes"}]
  `

const cup =
  `{"name":"Cup","overs":20,"qualifiers":2,"teams":` + teams + `,"matches":` + schedule + "}"

// Returns the new tournament's path.
fn create_cup(organizer: TestClient, body: Str = cup) -> Text {
  "/tournaments/{organizer.post("/tournaments", body).text_at("id")}"
}

test "a tournament outlasts a crash, and anyone can see it" {
  with_server(() => {
    expect anonymous().post("/tournaments", cup).status() == 401
    ann = new_organizer("ann")
    path = create_cup(ann)

    kill()
    start([])
    shown = anonymous().get(path)
    expect shown.int_at("table.size") == 4 and shown.text_at("table.0.net_run_rate") == "0.000"
    expect shown.json_at("matches.5") == `{"number":6,"home":"Owls","away":"Foxes"}`
    expect not shown.contains("example.com")
    expect ann.get("/tournaments").text_at("tournaments.0.name") == "Cup"
    expect log_in("root").get("/tournaments").int_at("tournaments.size") == 0
  })
}

test "a tournament with no schedule is given one" {
  with_server(() => {
    body = `{"name":"Cup","overs":50,"qualifiers":1,"meetings":2,"teams":` + teams + "}"
    expect anonymous().get(create_cup(new_organizer("ann"), body)).int_at("matches.size") == 12
  })
}

test "a tournament that makes no sense is refused" {
  with_server(() => {
    ann = new_organizer("ann")
    mistakes = [
      (`"qualifiers":2`, `"qualifiers":4`),
      (`"qualifiers":2`, `"qualifiers":0`),
      (`"overs":20`, `"overs":0`),
      (`"overs":20`, `"overs":20,"meetings":2`),
      (`"name":"Owls"`, `"name":" LIONS"`),
      (`"name":"Cup"`, `"name":"Cup\nBcc: x"`),
      ("owls@example.com", "owls"),
      (`"home":"Foxes"`, `"home":"Bears"`),
      (`"home":"Foxes"`, `"home":"Lions"`),
      (`"home":"Foxes"`, `"home":"Moles"`),
    ]

    for (right, wrong) in mistakes {
      expect ann.post("/tournaments", cup.replace(right, wrong)).status() == 400
    }
  })
}
