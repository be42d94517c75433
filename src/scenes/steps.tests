// The steps that scenes on more than one subject take.
import json { Json }
import server/scenarios {
  Checkpoint, Reply, TestClient, anonymous, as_user, checkpoint, consistently, last_as_reply, wait,
}

// Callers.

pub fn login_of(name: Str) -> Text {
  json.object().put("name", name).put("password", "{name} password").finish()
}

pub fn log_in(name: Str) -> TestClient {
  as_user(name).with_login(anonymous().post("/login", login_of(name)))
}

pub fn new_organizer(name: Str) -> TestClient {
  expect log_in("root").post("/organizers", login_of(name)).status() == 201
  log_in(name)
}

// Returns a client that has a new key, and the key's path.
pub fn new_scorer(organizer: TestClient, path: Str, name: Str) -> (TestClient, Text) {
  made = organizer.post("{path}/keys", json.object().put("label", name).finish())
  scorer = as_user(name).with_header("authorization", "Bearer {made.text_at("key")}")
  (scorer, "{path}/keys/{made.text_at("id")}")
}

// Tournaments.

data Entrant is Json { name: Text, captain: Text }
data Pairing is Json { home: Text, away: Text }

// Returns the body of a new tournament of 20 overs. Each captain's address has their team's name,
// as in owls@example.com. With no `matches`, the service makes the schedule.
pub fn tournament_of(
  teams: [Text],
  qualifiers: Int,
  matches: [(Text, Text)] = [],
  name: Str = "Cup",
) -> Text {
  entrants = teams.map(team => Entrant { name: team, captain: "{team.lower_ascii()}@example.com" })
  body = json.object()
    .put("name", name)
    .put("overs", 20)
    .put("qualifiers", qualifiers)
    .put("teams", entrants)
  if matches.is_empty() { return body.finish() }
  body.put("matches", matches.map(((home, away)) => Pairing { home, away })).finish()
}

pub const four_teams: List<Text> = ["Lions", "Owls", "Foxes", "Bears"]

// The home and the away side of each match.
pub const cup_matches: List<(Text, Text)> = [
  ("Lions", "Owls"),
  ("Foxes", "Bears"),
  ("Lions", "Foxes"),
  ("Owls", "Bears"),
  ("Lions", "Bears"),
  ("Owls", "Foxes"),
]

pub const cup = tournament_of(four_teams, qualifiers: 2, matches: cup_matches)

pub const village_cup = tournament_of(
  ["Lions", "Owls", "Foxes"],
  qualifiers: 1,
  matches: [("Lions", "Owls"), ("Foxes", "Lions"), ("Owls", "Foxes")],
  name: "Village Cup",
)

// Returns the new tournament's path.
pub fn create_cup(organizer: TestClient, body: Str = cup) -> Text {
  "/tournaments/{organizer.post("/tournaments", body).text_at("id")}"
}

// Scores.

pub fn innings(team: Str, runs: Int, overs: Str = "20", all_out: Bool = false) -> Text {
  json.object()
    .put("team", team)
    .put("runs", runs)
    .put("overs", overs)
    .put("all_out", all_out)
    .finish()
}

// Returns the body of a result, or with no `second`, of a first innings.
pub fn scores(
  first: Str,
  second: Str? = none,
  overs: Str? = none,
  super_over: Str? = none,
) -> Text {
  var body = "\{\"first\":{first}"
  if second is some(chase) { body += ",\"second\":{chase}" }
  if overs is some(quota) { body += ",\"overs\":{json.quote(quota)}" }
  if super_over is some(winner) { body += ",\"super_over\":{json.quote(winner)}" }
  body + "}"
}

pub fn win(winner: Str, loser: Str, by_runs: Int = 10) -> Text {
  scores(innings(winner, 160), innings(loser, 160 - by_runs))
}

pub fn level_scores(super_over: Str? = none) -> Text {
  scores(innings("Owls", 160), innings("Foxes", 160), super_over: super_over)
}

// Each side's overs in a match.
pub table Length | overs: Str {
  short          | "11.0"
  one_ball_short | "19.5"
  full           | "20.0"
}

pub fn foxes_all_out(runs: Int = 90) -> Text { innings("Foxes", runs, "9.3", all_out: true) }

pub fn enter(scorer: TestClient, path: Str, number: Int, body: Str) -> Reply {
  scorer.put("{path}/matches/{number}/result", body)
}

pub fn enter_innings(
  scorer: TestClient,
  path: Str,
  number: Int,
  first: Str,
  overs: Str? = none,
) -> Reply {
  scorer.put("{path}/matches/{number}/innings", scores(first, overs: overs))
}

pub type Winner = home | away | neither

// Enters a win by ten runs or a washout in a match of `cup`. With none, it withdraws the result.
pub fn send_result(scorer: TestClient, path: Str, number: Int, winner: Winner?) -> Reply {
  (home, away) = cup_matches[number - 1]
  decided = winner else return scorer.delete("{path}/matches/{number}/result")
  match decided {
    :home => enter(scorer, path, number, win(home, away))
    :away => enter(scorer, path, number, win(away, home))
    :neither => enter(scorer, path, number, `{"no_result":true}`)
  }
}

// Tournaments that are under way.

// After these the Lions have won all three, the Owls and the Foxes have won one, and play last.
pub fn enter_five_results(scorer: TestClient, path: Str) {
  for at, (winner, loser) in cup_matches[..5] {
    expect enter(scorer, path, at + 1, win(winner, loser)).status() == 200
  }
}

pub fn enter_first_result(scorer: TestClient, path: Str) {
  body = scores(innings("Lions", 160), innings("Owls", 130, "19.4", all_out: true))
  expect enter(scorer, path, 1, body).status() == 200
}

// Returns the path of a new village cup, in which only match 3, Owls v Foxes, is still to be
// played. The Lions won match 1 by 30 runs, and lost match 2. If that was by 10, they and the Foxes
// are both on +0.500.
pub fn cup_before_last_match(organizer: TestClient, lions_lost_by: Int = 20) -> Text {
  path = create_cup(organizer, village_cup)
  enter_first_result(organizer, path)
  defeat = scores(innings("Foxes", 150), innings("Lions", 150 - lions_lost_by))
  expect enter(organizer, path, 2, defeat).status() == 200
  wait(5s)
  path
}

// Returns the path of a village cup whose last match has been cut to 11 overs, and is at its break.
pub fn wet_cup(organizer: TestClient) -> Text {
  path = cup_before_last_match(organizer, lions_lost_by: 10)
  _ = mails_after(() => enter_innings(organizer, path, 3, foxes_all_out(), overs: "11"))
  path
}

// Refusals and repeats.

// Returns "saved", or a refusal's status and code, as in "400 over_quota".
pub fn answer(reply: Reply) -> Text {
  if reply.status() == 200 { "saved" } else { "{reply.status()} {reply.text_at("error")}" }
}

// Makes the requests, which have to save nothing and mail nobody.
pub fn expect_no_change(path: Str, requests: fn()) {
  (before, since) = (anonymous().get(path).body, checkpoint())
  requests()
  expect consistently(1m, () => since.outgoing_calls("MAIL").is_empty())
  expect anonymous().get(path).body == before
}

// What anyone is shown.

pub fn statuses(path: Str) -> List<Text> {
  shown = anonymous().get("{path}/scenarios")
  List.filled_by(4, at => "{shown.text_at("teams.{at}.team")} {shown.text_at("teams.{at}.status")}")
}

// Returns each team's wins, losses and ties, then its points, its rate and its status.
pub fn village_table(path: Str) -> List<Text> {
  (shown, told) = (anonymous().get(path), anonymous().get("{path}/scenarios"))
  List.filled_by(3, at => {
    row = "table.{at}"
    record = ["won", "lost", "tied"].map(field => shown.json_at("{row}.{field}")).join("-")
    (points, rate) = (shown.int_at("{row}.points"), shown.text_at("{row}.net_run_rate"))
    "{shown.text_at("{row}.team")} {record} {points} {rate} {told.text_at("teams.{at}.status")}"
  })
}

pub fn chase_of(path: Str, number: Int, query: Str = "") -> Reply {
  anonymous().get("{path}/matches/{number}/chase{query}")
}

pub fn outcome_at(shown: Reply, field: Str) -> Text {
  "{shown.int_at("{field}.position")} {shown.text_at("{field}.status")}"
}

// Mail.

pub const captains: List<Text> = ["lions", "owls", "foxes", "bears"]

pub fn mail_counts(since: Checkpoint) -> List<Int> {
  captains.map(name => since.outgoing_calls("MAIL {name}@example.com").size)
}

pub fn last_mail(since: Checkpoint, name: Str) -> Reply {
  last_as_reply(since.outgoing_calls("MAIL {name}@example.com"))
}

// Returns each captain's mail, once there's been time for it. Each has to have just one.
pub fn mails_after(change: fn() -> Reply, to: [Text] = ["lions", "owls", "foxes"]) -> List<Text> {
  since = checkpoint()
  expect change().status() == 200
  wait(5s)
  expect since.outgoing_calls("MAIL").size == to.size
  to.map(name => last_mail(since, name).body)
}

// Returns each team's `mail`, as in "sent failed sent".
pub fn mail_shown(organizer: TestClient, path: Str) -> Text {
  shown = organizer.get("{path}/captains")
  List.filled_by(shown.int_at("teams.size"), at => shown.text_at("teams.{at}.mail")).join(" ")
}
