// These tests run the real server on a simulated network, disk and clock.
import json
import server/scenarios { TestClient, anonymous, as_user, kill, start, stored_rows }

with scenarios

fn with_server(scene: fn()) {
  scenarios.run(main, settings: ["ADMIN_NAME=root", "ADMIN_PASSWORD=root password"], scene)
}

fn login_of(name: Str) -> Text {
  json.object().put("name", name).put("password", "{name} password").finish()
}

fn log_in(name: Str) -> TestClient {
  as_user(name).with_login(anonymous().post("/login", login_of(name)))
}

fn new_organizer(name: Str) -> TestClient {
  expect log_in("root").post("/organizers", login_of(name)).status() == 201
  log_in(name)
}

test "only the admin adds organizers, who can then change their password" {
  with_server(() => {
    ann = new_organizer("ann")
    expect anonymous().post("/organizers", login_of("bo")).status() == 401
    expect ann.post("/organizers", login_of("bo")).status() == 403

    change = `{"old_password":"ann password","new_password":"only ann knows"}`
    expect ann.put("/password", change).status() == 200
    expect anonymous().post("/login", login_of("ann")).status() == 401
  })
}

test "a tournament outlasts a crash" {
  with_server(() => {
    expect anonymous().post("/tournaments", `{"name":"Cup"}`).status() == 401
    expect new_organizer("ann").post("/tournaments", `{"name":"Cup"}`).status() == 201

    kill()
    start([])
    expect stored_rows("tournaments").size == 1
  })
}
