// Plays the largest tournament that's allowed through the built server, with the highest scores.
import exec
import json { Json }
import random
import settings
import tasks
import web

data Joined is Json { token: Text }
data Entrant is Json { name: Text, captain: Text }
data Innings is Json { team: Text, runs: Int, overs: Text = "100" }
data Result is Json { super_over: Text? }
data Fixture is Json { number: Int, home: Text, away: Text, result: Result? }
data Row is Json { team: Text, played: Int }
data Tournament is Json { id: Text, table: List<Row>, matches: List<Fixture> }
data Path is Json {}
data Advice is Json { team: Text, status: Text, paths: List<Path> }
data Scenarios is Json { teams: List<Advice> }
data Band is Json { to: Int }
data Prospects is Json { short: List<Band> }
data Chase is Json { target: Int, teams: List<Prospects> }
data Contact is Json { mail: Text }
data Captains is Json { teams: List<Contact> }

const team_count = 16
const qualifiers = 8
const most_runs = 6 * 600 + 36

// Starts the server, and waits until it says that it's ready.
fn start() -> exec.Child {
  program = settings.program("PROGRAM") else panic("PROGRAM isn't set")
  options = exec.Start {
    output: :pipe,
    overrides: exec.any_environment(),
    settings: [
      exec.EnvVar { name: "ADMIN_NAME", value: "root" },
      exec.EnvVar { name: "ADMIN_PASSWORD", value: "a long password" },
      exec.EnvVar { name: "SMTP", value: "log" },
      exec.EnvVar { name: "MAIL_FROM", value: "scores@example.com" },
    ],
  }

  :started(server) = exec.start(program, options) else panic("the server didn't start")
  if Exec.stream(server, :output)?.next() is none { panic("the server didn't start") }
  server
}

fn create(api: web.Client) -> Tournament {
  teams = List.filled_by(team_count, n => Entrant {
    name: "Team {n} ".pad_end(80, 'x'),
    captain: "{n}@example.com",
  })

  body = json.object()
    .put("name", "Cup")
    .put("overs", 100)
    .put("qualifiers", qualifiers)
    .put("meetings", 2)
    .put("teams", teams)
  api.post_json<Tournament>("/tournaments", body.finish())
}

// Level scores in the other matches stay tied.
fn has_super_over(fixture: Fixture) -> Bool { fixture.number % 2 == 0 }

fn enter(api: web.Client, id: Str, fixture: Fixture, edit rng: random.Rng) {
  total = most_runs - 12 * rng.below(9)
  chase = min(total + 12 - rng.below(25), most_runs)
  var body = json.object()
    .put("first", Innings { team: fixture.home, runs: total })
    .put("second", Innings { team: fixture.away, runs: chase })
  if chase == total and has_super_over(fixture) { body = body.put("super_over", fixture.away) }
  _ = api.request("/tournaments/{id}/matches/{fixture.number}/result", web.Request {
    method: "PUT",
    body: :json(body.finish()),
  })
}

// Enters the highest first innings, and asks what it means while its mail is being written.
fn take_break(api: web.Client, id: Str, fixture: Fixture) {
  body = json.object().put("first", Innings { team: fixture.home, runs: most_runs })
  _ = api.request("/tournaments/{id}/matches/{fixture.number}/innings", web.Request {
    method: "PUT",
    body: :json(body.finish()),
  })

  started = Clock.monotonic()
  chase = api.get_json<Chase>("/tournaments/{id}/matches/{fixture.number}/chase")
  if Clock.monotonic() - started > 10s { panic("a chase took over 10 seconds") }
  if chase.teams.count(team => team.short.last()?.to == chase.target - 2) != team_count {
    panic("a team's bands don't reach a tie")
  }
}

// Changes one address, and waits until every captain has heard.
fn change_captain(api: web.Client, id: Str, team: Str) {
  path: Url = "/tournaments/{id}/captains"
  body = json.encode(Entrant { name: team, captain: "new@example.com" })
  _ = api.request(path, web.Request { method: "PUT", body: :json(body) })
  for _ in 0..600 {
    if api.get_json<Captains>(path).teams.count(it => it.mail == "sent") == team_count { return }
    _ = tasks.sleep(100ms)
  }

  panic("a captain's mail wasn't sent")
}

fn main() {
  url = settings.url("URL") else panic("URL isn't set")
  var api = web.Client { site: web.site(url), timeout: 2m }, server = start(), rng = random.new(1)
  token = api.post_json<Joined>("/login", `{"name":"root","password":"a long password"}`).token
  api.auth = web.bearer_from_secret(copy token, url)

  cup = create(api)
  for fixture in cup.matches {
    if fixture.number % 20 == 0 { take_break(api, cup.id, fixture) }

    // The last round's matches are all at their break at once.
    if fixture.number == cup.matches.size - 7 {
      for last in cup.matches.last_items(8) { take_break(api, cup.id, last) }
    }

    enter(api, cup.id, fixture, edit rng)
    if fixture.number % 60 != 20 { continue }
    for advice in api.get_json<Scenarios>("/tournaments/{cup.id}/scenarios").teams {
      if (advice.status == "in_contention") == advice.paths.is_empty() {
        panic("a team's paths don't fit its status")
      }
    }
  }

  // The results are really on the disk.
  _ = exec.stop(server, :kill, 0s)
  server = start()
  kept = api.get_json<Tournament>("/tournaments/{cup.id}")
  if not kept.table.all(row => row.played == 30) { panic("a result is lost") }
  if not kept.matches.any(it => it.result?.super_over == it.away) { panic("no super over is kept") }

  _ = api.get("/tournaments/{cup.id}/table")
  for position, advice in api.get_json<Scenarios>("/tournaments/{cup.id}/scenarios").teams {
    if advice.status != if position < qualifiers { "qualified" } else { "eliminated" } {
      panic("a verdict isn't the table's")
    }
  }

  change_captain(api, cup.id, cup.table[0].team)
  if exec.stop(server, :term, 30s) is not :exited(0) { panic("the server didn't stop cleanly") }
}
