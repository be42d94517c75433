// These tests run the real server on a simulated network, disk and clock.
import io
import json
import tasks
import server/scenarios {
  PeerResponse, Reply, TestClient, anonymous, becomes_true, checkpoint, consistently, day, kill,
  mail_relay_address, main_host, power_loss, run_command, set_disk_fault, set_peer, start,
  stored_rows, wait,
}
import ./advice
import ./league { Match }
import ./letters
import ./samples { Sample, named, new_league }
import ./state { Tournament }
import ./scenes/steps {
  Length, answer, bad_address, captains, chase_of, create_cup, cup_before_last_match, enter,
  enter_first_result, enter_five_results, enter_innings, expect_no_change, four_teams, innings,
  last_mail, mail_counts, mail_shown, mails_after, new_organizer, outcome_at, put_address,
  refuse_bad_address, scores, statuses, tournament_of, village_cup, wet_cup, win,
}

with scenarios

pub fn with_server(scene: fn()) { with_server_on([], scene) }

pub fn with_server_on(files: [(Str, [u8])], scene: fn()) {
  scenarios.run(
    main,
    settings: [
      "ADMIN_NAME=root",
      "ADMIN_PASSWORD=root password",
      "SMTP={mail_relay_address("smtp")}",
      "MAIL_FROM=scores@league.example",
    ],
    files: files,
    scene,
  )
}

test "with a bad mail setting, the service stops before it makes its data folder" {
  (given, wrong) = each(
    ("SMTP=log", "MAIL_FROM"),
    ("SMTP=log MAIL_FROM=scores", "MAIL_FROM"),
    ("MAIL_FROM=a@league.example", "SMTP"),
    ("MAIL_FROM=a@league.example SMTP=relay.example", "SMTP"),
    ("MAIL_FROM=a@league.example SMTP=log HOSTS=league.example", "SMTP"),
    ("MAIL_FROM=a@league.example SMTP=relay.example:587 SMTP_LOGIN=ann", "SMTP_LOGIN"),
  )

  scenarios.run(main, autostart: false, () => {
    ended = run_command("DATA=new {given}")
    expect ended.exit_code == if wrong == "MAIL_FROM" { 2 } else { 1 }
    expect ended.stderr.contains(wrong)
    expect not main_host().run_function(() => io.exists("new"))
  })
}

test "the scenarios follow each result, and each correction" {
  with_server(() => {
    ann = new_organizer("ann")
    (path, other) = (create_cup(ann), create_cup(ann))
    expect statuses(path).all(line => line.ends_with("in_contention"))

    enter_five_results(ann, path)
    expect statuses(path)
      == ["Lions qualified", "Owls in_contention", "Foxes in_contention", "Bears eliminated"]
    expect anonymous().get("{path}/scenarios").json_at("teams.1.paths.0.wins")
      == `[{"match":6,"against":"Foxes"}]`
    expect statuses(other).all(line => line.ends_with("in_contention"))

    _ = ann.delete("{path}/matches/4/result")
    expect statuses(path).has("Bears in_contention")
  })
}

test "each result mails every captain their own scenarios, and a repeat mails nobody" {
  with_server(() => {
    ann = new_organizer("ann")
    path = create_cup(ann)
    since = checkpoint()
    enter_five_results(ann, path)
    expect becomes_true(1m, () => mail_counts(since) == [5, 5, 5, 5])
    expect last_mail(since, "lions").header("subject") == "Cup: Lions have qualified"
    expect last_mail(since, "bears").header("subject") == "Cup: Bears are eliminated"
    expect last_mail(since, "owls").contains("You beat Foxes in match 6.")
    expect not last_mail(since, "owls").contains("foxes@")
    expect since.places_reached("owls@example.com") == [:mail("owls@example.com")]

    expect_no_change(path, () => {
      expect enter(ann, path, 1, win("Lions", "Owls")).status() == 200
      expect enter(ann, path, 6, win("Lions", "Owls")).status() == 400
    })

    _ = ann.delete("{path}/matches/4/result")
    expect becomes_true(1m, () => mail_counts(since) == [6, 6, 6, 6])
    expect last_mail(since, "bears").contains("Match 4, Owls v Bears: the result was withdrawn.")
    expect last_mail(since, "bears").header("subject") == "Cup: Bears are still in contention"
  })
}

type Cup = first | second
type Number = Int where 1 <= it <= 6
type Winner = home | away | neither
type Action = set_result(Cup, Number, Winner?) | crash
type Actions = List<Action> where it.size <= 8

const pairings: [(Int, Int); 6] = [(0, 1), (2, 3), (0, 2), (1, 3), (0, 3), (1, 2)]

// The model of a cup is who won each match, always by ten runs.
fn modeled(winners: [Winner?]) -> Tournament {
  var model = named(new_league(4, 2))
  for at, (home, away) in pairings {
    outcome = winners[at].map(winner => match winner {
      :home => Sample.home_by_ten.outcome()
      :away => Sample.away_by_ten.outcome()
      :neither => Sample.no_result.outcome()
    })

    model.league.matches[at] = Match { home, away, outcome }
  }

  model
}

fn send_result(ann: TestClient, path: Str, number: Int, winner: Winner?) -> Reply {
  names = modeled(List.filled(6, none)).teams
  (home, away) = pairings[number - 1]
  side = winner else return ann.delete("{path}/matches/{number}/result")
  match side {
    :home => enter(ann, path, number, win(names[home], names[away]))
    :away => enter(ann, path, number, win(names[away], names[home]))
    :neither => enter(ann, path, number, `{"no_result":true}`)
  }
}

// The proofs stop at `advice.for_team`. This follows its answers through the cache and the queue.
test "what's shown and mailed is each team's own advice for the results as they stand" (
  actions: Actions,
) {
  set_time_limit(5m)
  with_server(() => {
    ann = new_organizer("ann")
    paths = [create_cup(ann), create_cup(ann)]
    var cups: List<List<Winner?>> = List.filled(2, List.filled(6, none))

    // Verdicts only come late in a season.
    opening =
      List.filled_by(8, at => Action.set_result(Cup.all[at % 2], at / 2 + 1, Winner.all[at % 2]))
    for action in opening + actions {
      :set_result(chosen, number, winner) = action else {
        kill()
        start([])
        continue
      }

      which = Int(chosen)
      since = checkpoint()
      is_news = replace(edit cups[which][number - 1], winner) != winner
      expect send_result(ann, paths[which], number, winner).status() == 200
      wait(5s)
      expect mail_counts(since) == List.filled(4, if is_news { 1 } else { 0 })

      model = modeled(cups[which])
      shown = anonymous().get("{paths[which]}/scenarios")
      for place, row in model.league.standings() {
        told = advice.for_team(model, row.team)
        expect shown.json_at("teams.{place}") == json.encode(told)
        if not is_news { continue }

        mail = last_mail(since, captains[row.team])
        expect mail.header("subject") == letters.subject(model, told)
        expect mail.body.lines() == letters.body(model, number - 1, told).lines()
      }
    }
  })
}

test "mail outlasts an outage and a power failure, and tells of no verdict that was since undone" {
  with_server(() => {
    ann = new_organizer("ann")
    path = create_cup(ann)
    set_peer("smtp", :down)
    enter_five_results(ann, path)
    wait(1m)
    _ = ann.delete("{path}/matches/4/result")
    power_loss()
    start([])

    since = checkpoint()
    set_peer("smtp", :ok)
    expect becomes_true(30m, () => mail_counts(since) == [6, 6, 6, 6])
    expect since.places_reached("Bears are eliminated").is_empty()
    expect since.places_reached("Bears are still in contention") == [:mail("bears@example.com")]
  })
}

test "a mail that a correction overtakes on its way to the relay is written again" {
  with_server(() => {
    ann = new_organizer("ann")
    path = create_cup(ann)
    enter_five_results(ann, path)
    wait(1m)

    since = checkpoint()

    // The second arrives while the first one's mails are still being handed to the relay.
    _ = enter(ann, path, 6, win("Foxes", "Owls"))
    _ = enter(ann, path, 6, win("Owls", "Foxes"))
    expect becomes_true(10m, () => mail_counts(since) == [2, 2, 2, 2])
    expect since.places_reached("Owls are eliminated").is_empty()
    expect since.places_reached("Foxes are eliminated") == [:mail("foxes@example.com")]
  })
}

// `send` enters scores for match 1 of a new cup, whose `field` shows them if they're saved.
fn expect_mail_just_if_saved(field: Str, send: fn(TestClient, Str) -> Reply) {
  ann = new_organizer("ann")
  path = create_cup(ann)
  since = checkpoint()
  reply = simulate(() => {
    sent = send(ann, path)
    wait(2s)
    sent
  })

  is_saved = anonymous().get(path).json_at("matches.0").contains(json.quote(field))
  if reply.end is :status(200) { expect is_saved }
  if is_saved {
    expect becomes_true(30m, () => not mail_counts(since).has(0))
  } else {
    expect consistently(1m, () => mail_counts(since) == [0, 0, 0, 0])
  }
}

test "whatever fails, a result is saved if and only if every captain is mailed" {
  with_server(() => {
    expect_mail_just_if_saved("result", (ann, path) => enter(ann, path, 1, win("Lions", "Owls")))
  })
}

test "a captain whose address was refused is mailed once it's corrected" {
  with_server(() => {
    ann = new_organizer("ann")
    path = create_cup(ann, village_cup.replace("owls@example.com", bad_address))
    refuse_bad_address()
    enter_first_result(ann, path)
    wait(5s)
    expect mail_shown(ann, path) == "sent failed sent"
    kill()
    start([])
    expect mail_shown(ann, path) == "sent failed sent"

    since = checkpoint()
    put_address(ann, path, "Owls", "owls@example.com")
    expect becomes_true(1m, () => mail_shown(ann, path) == "sent sent sent")
    mail = last_mail(since, "owls")
    expect mail.header("subject") == "Village Cup: Owls are still in contention"
    expect mail.body.starts_with("After 1 of 3 matches, Owls are still in contention.")

    put_address(ann, path, "Owls", "owls@example.com")
    expect consistently(1m, () => since.outgoing_calls("MAIL").size == 1)
  })
}

test "before any result, a change of address mails nobody" {
  with_server(() => {
    ann = new_organizer("ann")
    path = create_cup(ann, village_cup)
    since = checkpoint()
    expect mail_shown(ann, path) == "none none none"
    put_address(ann, path, "Owls", bad_address)
    expect consistently(1m, () => since.outgoing_calls("").is_empty())
    expect mail_shown(ann, path) == "none none none"
  })
}

test "mail that's given up after three days can be sent again, to one captain" {
  outage: PeerResponse = each(:down, :stall, :status(451))
  with_server(() => {
    ann = new_organizer("ann")
    path = create_cup(ann, village_cup)
    set_peer("smtp", outage)
    enter_first_result(ann, path)
    put_address(ann, path, "Owls", "owls@example.com")
    expect stored_rows("kit_jobs").size == 3

    // The three days count from the first failure, which takes a stalled relay ten minutes. Its
    // tries are twenty minutes apart, so with one of these waits the days end during a try.
    wait(1h)
    wait(70h + each(0m, 7m, 14m))
    expect mail_shown(ann, path) == "waiting waiting waiting"
    wait(2h)
    expect mail_shown(ann, path) == "failed failed failed"

    since = checkpoint()
    set_peer("smtp", :ok)
    put_address(ann, path, "Owls", "owls@example.com")
    wait(30m)
    expect mail_shown(ann, path) == "failed sent failed"
    expect since.outgoing_calls("MAIL").size == 1 and last_mail(since, "owls").contains("Owls are")

    expect enter(ann, path, 2, win("Foxes", "Lions")).status() == 200
    expect becomes_true(1m, () => mail_shown(ann, path) == "sent sent sent")
  })
}

test "the mail for a new address outlasts an outage and a crash, and spectators hear nothing" {
  with_server(() => {
    ann = new_organizer("ann")
    path = create_cup(ann, village_cup)
    enter_first_result(ann, path)
    expect becomes_true(1m, () => mail_shown(ann, path) == "sent sent sent")
    (shown, since) = (anonymous().get(path).body, checkpoint())

    // A stream's first event only says that it's open.
    watcher = anonymous().stream("{path}/events")
    set_peer("smtp", :down)
    put_address(ann, path, "Lions", "new@example.com")
    expect watcher.read_for(5s).size == 1 and mail_shown(ann, path) == "waiting sent sent"

    kill()
    start([])
    returned = anonymous().stream("{path}/events")
    expect mail_shown(ann, path) == "waiting sent sent"
    set_peer("smtp", :ok)
    expect becomes_true(10m, () => mail_shown(ann, path) == "sent sent sent")
    expect since.outgoing_calls("MAIL").size == 1 and last_mail(since, "new").contains("Lions are")
    expect returned.read_for(5s).size == 1 and anonymous().get(path).body == shown
  })
}

test "a mail that the relay confirms after a change doesn't count as sent" {
  change = each("result", "address", "address and back")
  with_server(() => {
    ann = new_organizer("ann")
    path = create_cup(ann, village_cup)
    since = checkpoint()
    set_peer("smtp", :slow(10s))
    enter_first_result(ann, path)
    wait(5s)

    // The relay has the first mails, but hasn't said so yet. It puts off any later ones.
    set_peer("smtp", :status(451))
    if change == "result" {
      expect ann.delete("{path}/matches/1/result").status() == 200
    } else {
      put_address(ann, path, "Owls", "new@example.com")
      if change == "address and back" { put_address(ann, path, "Owls", "owls@example.com") }
    }

    wait(1m)
    expect last_mail(since, "owls").contains("After 1 of 3 matches")
    expect mail_shown(ann, path)
      == if change == "result" { "waiting waiting waiting" } else { "sent waiting sent" }
  })
}

test "a captain's mail is only shown as failed once none is still being tried" {
  with_server(() => {
    ann = new_organizer("ann")
    path = create_cup(ann, village_cup)
    set_peer("smtp", :down)
    enter_first_result(ann, path)
    wait(day * 2)
    put_address(ann, path, "Owls", "new@example.com")
    wait(day * 2)
    expect mail_shown(ann, path) == "failed waiting failed"
    wait(day * 2)
    expect mail_shown(ann, path) == "failed failed failed"
  })
}

test "several requests at once to send a failed mail again send just one" {
  with_server(() => {
    ann = new_organizer("ann")
    path = create_cup(ann, village_cup)
    set_peer("smtp", :status(550))
    since = checkpoint()
    enter_first_result(ann, path)
    expect becomes_true(1m, () => mail_shown(ann, path) == "failed failed failed")
    expect since.was_logged("550") and not since.places_reached("owls@example.com").has(:log)

    set_peer("smtp", :ok)
    simulate(only: [], () => {
      _ = tasks.map_index(3, _ => put_address(ann, path, "Owls", "owls@example.com"))
    })

    wait(1m)
    expect since.outgoing_calls("MAIL").size == 1 and mail_shown(ann, path) == "failed sent failed"
  })
}

test "whatever fails as a result and an address change together, `sent` is true and comes at last" {
  with_server(() => {
    ann = new_organizer("ann")
    path = create_cup(ann, village_cup)
    since = checkpoint()
    enter_first_result(ann, path)
    expect becomes_true(1m, () => mail_shown(ann, path) == "sent sent sent")

    simulate(() => {
      _ = tasks.all(
        () => enter(ann, path, 2, win("Foxes", "Lions")),
        () => ann.put("{path}/captains", `{"name":"Owls","captain":"new@example.com"}`),
      )
      wait(2s)
    })

    expect becomes_true(30m, () => mail_shown(ann, path) == "sent sent sent")
    address = ann.get("{path}/captains").text_at("teams.1.captain")
    played = if anonymous().get(path).contains(`"team":"Foxes","runs"`) { 2 } else { 1 }
    expect since.outgoing_calls("MAIL {address}").any(it => it.contains("After {played} of 3"))
  })
}

test "mail that a full disk holds up is sent once, and shown as sent, when there's room" {
  with_server(() => {
    ann = new_organizer("ann")
    path = create_cup(ann, village_cup)
    set_peer("smtp", :down)
    for by_runs in 1..=10 { _ = enter(ann, path, 1, win("Lions", "Owls", by_runs)) }
    set_disk_fault(:full)
    expect enter(ann, path, 2, win("Foxes", "Lions")).status() == 507

    since = checkpoint()
    set_peer("smtp", :ok)
    expect consistently(2m, () => mail_shown(ann, path) == "waiting waiting waiting")
    set_disk_fault(:ok)
    wait(10m)
    expect since.outgoing_calls("MAIL").size == 30 and mail_shown(ann, path) == "sent sent sent"
  })
}

type Side = Int where 0 <= it < 3
type Address = usual | other | bad

type MailStep = change_result | put(Side, Address) | switch_relay | lose_power | pass_three_days

type MailSteps = List<MailStep> where it.size <= 10

// A captain as README.md describes one. `has_heard` is whether the relay has accepted a mail that
// was written since the last change to a result or to their address.
data Captain { address: Address = :usual, has_heard: Bool = false, waiting: Int = 0 }

fn Captain.mail(self, has_begun: Bool) -> Text {
  if not has_begun { return "none" }
  if @has_heard { return "sent" }
  if @waiting > 0 { "waiting" } else { "failed" }
}

fn address_of(side: Int, address: Address) -> Text {
  match address {
    :usual => "{captains[side]}@example.com"
    :other => "other{side}@example.com"
    :bad => bad_address
  }
}

test "whatever happens to a captain's mail, the organizer is shown it and can send it again" (
  steps: MailSteps,
) {
  set_time_limit(5m)
  with_server(() => {
    ann = new_organizer("ann")
    path = create_cup(ann, village_cup)
    refuse_bad_address()
    var model = List.filled(3, Captain {}), changes = 0, is_relay_up = true
    for step in steps {
      since = checkpoint()
      match step {
        :change_result => {
          changes += 1
          if changes % 2 == 1 {
            enter_first_result(ann, path)
          } else {
            expect ann.delete("{path}/matches/1/result").status() == 200
          }

          for edit captain in model {
            captain.has_heard = false
            captain.waiting += 1
          }
        }
        :put(side, address) => {
          put_address(ann, path, ["Lions", "Owls", "Foxes"][side], address_of(side, address))
          edit captain = model[side]
          if changes > 0 and (address != captain.address or captain.mail(true) == "failed") {
            captain.has_heard = false
            captain.waiting += 1
          }

          captain.address = address
        }
        :switch_relay => {
          is_relay_up = not is_relay_up
          set_peer("smtp", if is_relay_up { :ok } else { :down }, optional: true)
          if is_relay_up { refuse_bad_address() }
          wait(30m, jumps: 10)
        }
        :lose_power => {
          power_loss()
          start([])
        }
        :pass_three_days => {
          wait(75h, jumps: 20)
          for edit captain in model { captain.waiting = 0 }
        }
      }

      wait(10s)
      var mails = 0
      for side, edit captain in model {
        if not is_relay_up { continue }
        sent = replace(edit captain.waiting, 0)
        if sent == 0 or captain.address is :bad { continue }
        expect since.outgoing_calls("MAIL {address_of(side, captain.address)}").size == sent
        captain.has_heard = true
        mails += sent
      }

      expect since.outgoing_calls("MAIL").size == mails
      expect mail_shown(ann, path) == model.map(captain => captain.mail(changes > 0)).join(" ")
    }
  })
}

test "entering, correcting or withdrawing an innings mails every captain, and a repeat doesn't" {
  with_server(() => {
    ann = new_organizer("ann")
    path = cup_before_last_match(ann)
    for runs in [160, 170] {
      mails = mails_after(() => enter_innings(ann, path, 3, innings("Owls", runs)))
      news = "Match 3, Owls v Foxes: Owls {runs} (20.0 overs), at the innings break."
      expect mails.all(mail => mail.starts_with(news))
      expect mails[0].contains("You're 1st and through if Foxes make {runs - 40} to {runs - 10}.")
      expect mails[1].contains("You're 1st and through if Foxes make 0 to {runs - 41}.")
      expect_no_change(
        path,
        () => expect answer(enter_innings(ann, path, 3, innings("Owls", runs))) == "saved",
      )
    }

    for mail in mails_after(() => ann.delete("{path}/matches/3/innings")) {
      expect mail.starts_with("Match 3, Owls v Foxes: the first innings was withdrawn.")
      expect not mail.contains("Foxes make")
    }

    expect_no_change(path, () => expect answer(ann.delete("{path}/matches/3/innings")) == "saved")

    _ = mails_after(() => enter_innings(ann, path, 3, innings("Owls", 160)))
    for mail in mails_after(() => enter(ann, path, 3, win("Owls", "Foxes"))) {
      expect mail.starts_with("Match 3, Owls v Foxes: Owls 160 (20.0 overs), Foxes 150")
    }
  })
}

test "an innings counts as a change of result for `mail`, and for putting an address" {
  with_server(() => {
    ann = new_organizer("ann")
    path = create_cup(ann, village_cup.replace("owls@example.com", bad_address))
    refuse_bad_address()
    expect ann.delete("{path}/matches/3/innings").status() == 200
    expect mail_shown(ann, path) == "none none none"
    _ = enter_innings(ann, path, 3, innings("Owls", 160))
    expect becomes_true(1m, () => mail_shown(ann, path) == "sent failed sent")

    since = checkpoint()
    put_address(ann, path, "Owls", "owls@example.com")
    expect becomes_true(1m, () => mail_shown(ann, path) == "sent sent sent")
    expect since.outgoing_calls("MAIL").size == 1
    expect last_mail(since, "owls")
      .contains("You're 1st and still in contention if Foxes make 0 to 159.")
  })
}

test "an innings outlasts a crash, and its held-up mail tells of the result that has ended it" {
  with_server(() => {
    ann = new_organizer("ann")
    path = cup_before_last_match(ann)
    expect mail_shown(ann, path) == "sent sent sent"
    since = checkpoint()
    set_peer("smtp", :down)
    _ = enter_innings(ann, path, 3, innings("Owls", 160))
    expect mail_shown(ann, path) == "waiting waiting waiting"

    kill()
    start([])
    expect anonymous().get(path).int_at("matches.2.innings.first.runs") == 160
    _ = enter(ann, path, 3, scores(innings("Owls", 162), innings("Foxes", 140)))
    set_peer("smtp", :ok)
    expect becomes_true(30m, () => since.outgoing_calls("MAIL").size == 6)
    expect becomes_true(1m, () => mail_shown(ann, path) == "sent sent sent")
    expect since.outgoing_calls("MAIL")
      .all(mail => mail.contains("Owls 162 (20.0 overs), Foxes 140"))
    expect not since.outgoing_calls("MAIL").any(mail => mail.contains("Foxes make"))
    expect since.outgoing_calls("MAIL lions@").all(mail => mail.contains("Lions have qualified"))

    expect not ann.delete("{path}/matches/3/result").contains(`"innings"`)
    expect answer(chase_of(path, 3)) == "409 no_innings"
  })
}

test "whatever fails, an innings is saved if and only if every captain is mailed" {
  first = innings("Lions", 160)
  with_server(() => {
    expect_mail_just_if_saved("innings", (ann, path) => enter_innings(ann, path, 1, first))
  })
}

// Returns the bands in this field, as in "0-135 3 eliminated, 136-150 2 eliminated".
fn bands_at(shown: Reply, field: Str) -> Text {
  List
    .filled_by(shown.int_at("{field}.size"), at => {
      (from, to) = (shown.json_at("{field}.{at}.from"), shown.json_at("{field}.{at}.to"))
      "{from}-{to} {outcome_at(shown, "{field}.{at}")}".replace(`"`, "")
    })
    .join(", ")
}

fn expect_chase_of_owls_160(path: Str) {
  shown = chase_of(path, 3)
  expect shown.int_at("target") == 161 and shown.int_at("teams.size") == 3
  expect bands_at(shown, "teams.0.short")
    == "0-135 3 eliminated, 136-150 2 eliminated, 151-159 1 qualified"
  expect bands_at(shown, "teams.1.short")
    == "0-119 2 eliminated, 120-150 1 qualified, 151-159 2 eliminated"
  expect bands_at(shown, "teams.2.short")
    == "0-119 1 qualified, 120-135 2 eliminated, 136-159 3 eliminated"

  for at, (name, otherwise) in [
    ("Foxes", "1 qualified"),
    ("Lions", "2 eliminated"),
    ("Owls", "3 eliminated"),
  ] {
    team = "teams.{at}"
    expect shown.text_at("{team}.team") == name and shown.int_at("{team}.reached.size") == 6
    expect outcome_at(shown, "{team}.tie") == otherwise
    expect outcome_at(shown, "{team}.no_result") == otherwise
    for more, fastest in ["3.3", "3.3", "3.4", "3.4", "3.4", "3.4"] {
      expect shown.int_at("{team}.reached.{more}.runs") == 161 + more
      expect bands_at(shown, "{team}.reached.{more}.bands") == "{fastest}-20.0 {otherwise}"
    }
  }
}

test "anyone can see what the chase means for each team" {
  with_server(() => {
    ann = new_organizer("ann")
    path = cup_before_last_match(ann)
    mails =
      mails_after(() => enter_innings(ann, path, 3, innings("Owls", 160, "18.2", all_out: true)))
    expect mails[0].contains("You're 1st and through if Foxes make 120 to 150.")
    expect_chase_of_owls_160(path)

    shown = chase_of(path, 3)
    expect shown.json_at("teams.0.short.0")
      == `{"from":0,"to":135,"position":3,"status":"eliminated"}`
    expect shown.json_at("teams.0.reached.0")
      == `{"runs":161,"bands":[{"from":"3.3","to":"20.0","position":1,"status":"qualified"}]}`
    for field in ["super_over_won", "super_over_lost"] {
      expect shown.json_at("teams.0.{field}") == `{"position":1,"status":"qualified"}`
    }
  })
}

test "anyone can ask about a first innings that hasn't happened, which saves and mails nothing" {
  with_server(() => {
    path = cup_before_last_match(new_organizer("ann"))
    expect_no_change(path, () => {
      shown = chase_of(path, 3, "?first=Foxes&runs=160")
      expect bands_at(shown, "teams.2.reached.0.bands")
        == "3.3-15.1 1 qualified, 15.2-16.5 2 eliminated, 17.0-20.0 3 eliminated"
      expect bands_at(shown, "teams.2.reached.5.bands")
        == "3.4-15.5 1 qualified, 16.0-17.3 2 eliminated, 17.4-20.0 3 eliminated"
      expect bands_at(shown, "teams.1.reached.0.bands")
        == "3.3-15.1 2 eliminated, 15.2-18.4 1 qualified, 18.5-20.0 2 eliminated"
      expect bands_at(shown, "teams.0.short") == "0-159 1 qualified"

      for (number, query, status, code) in [
        (3, "", 409, "no_innings"),
        (1, "", 409, "no_innings"),
        (1, "?first=Owls&runs=160", 409, "already_played"),
        (4, "", 404, "not_found"),
        (3, "?first=Owls&runs=757", 400, "too_many_runs"),
        (3, "?first=Owls&runs=469&overs=12", 400, "too_many_runs"),
        (3, "?first=Lions&runs=160", 400, "wrong_teams"),
        (3, "?first=Owls&runs=160&overs=20.1", 400, "over_quota"),
        (3, "?first=Owls&runs=0&overs=0", 400, "no_balls"),
      ] {
        refused = chase_of(path, number, query)
        expect answer(refused) == "{status} {code}"
      }

      for query in [
        "first=Owls", "runs=160", "overs=12", "first=Owls&runs=", "first=Owls&runs=-1",
        "first=Owls&runs=9&overs=1.6",
      ] {
        expect chase_of(path, 3, "?{query}").status() == 400
      }
    })
  })
}

test "a chase covers just the endings that would be accepted, in a match of any length" {
  with_server(() => {
    ann = new_organizer("ann")
    path = cup_before_last_match(ann)
    _ = enter_innings(ann, path, 3, innings("Owls", 100, "12"), overs: "12")
    shown = chase_of(path, 3)
    expect bands_at(shown, "teams.1.short")
      == "0-61 2 eliminated, 62-88 1 qualified, 89-99 2 eliminated"
    expect bands_at(shown, "teams.1.reached.0.bands") == "1.5-12.0 2 eliminated"
    expect chase_of(path, 3, "?first=Owls&runs=100&overs=12").body == shown.body

    (least, most) =
      (chase_of(path, 3, "?first=Owls&runs=0"), chase_of(path, 3, "?first=Owls&runs=754"))
    for team in 0..3 {
      expect least.json_at("teams.{team}.short") == "[]"
      for more in 0..6 {
        bands = bands_at(most, "teams.{team}.reached.{more}.bands")
        expect if more < 2 { bands.starts_with("20.0-20.0 ") } else { bands.is_empty() }
      }
    }
  })
}

test "with two matches at their break, each chase takes the other as still to be played" {
  with_server(() => {
    ann = new_organizer("ann")
    path = cup_before_last_match(ann)
    _ = ann.delete("{path}/matches/2/result")
    _ = enter_innings(ann, path, 2, innings("Foxes", 150))
    wait(5s)
    for mail in mails_after(() => enter_innings(ann, path, 3, innings("Owls", 160))) {
      expect mail.contains("Match 2: Foxes 150") and mail.contains("Match 3: Owls 160")
    }

    expect chase_of(path, 2).text_at("teams.0.team") == "Lions"
    expect bands_at(chase_of(path, 2), "teams.0.short")
      == "0-139 2 in_contention, 140-149 1 in_contention"
    expect bands_at(chase_of(path, 3), "teams.0.short")
      == "0-69 2 in_contention, 70-159 1 in_contention"
    page = anonymous().get("{path}/table")
    expect page.contains("Match 2: Foxes 150") and page.contains("Match 3: Owls 160")

    result = scores(innings("Foxes", 150), innings("Lions", 130))
    for mail in mails_after(() => enter(ann, path, 2, result)) {
      expect not mail.contains("Lions need") and mail.contains("Match 3: Owls 160")
    }

    expect_chase_of_owls_160(path)
    later = anonymous().get("{path}/table")
    expect not later.contains("Match 2") and later.contains("Match 3: Owls 160")
  })
}

test "a mail that a corrected innings overtakes on its way to the relay is written again" {
  with_server(() => {
    ann = new_organizer("ann")
    path = cup_before_last_match(ann)
    since = checkpoint()
    for runs in [160, 170] { _ = enter_innings(ann, path, 3, innings("Owls", runs)) }
    expect becomes_true(10m, () => since.outgoing_calls("MAIL").size == 6)
    expect since.outgoing_calls("MAIL").all(mail => mail.contains("Foxes need 171 to win."))
  })
}

data Scenarios is json.Json { teams: List<advice.Advice> }

fn paths_of(path: Str, team: Str) -> List<advice.Path> {
  shown = json.decode<Scenarios>(anonymous().get("{path}/scenarios").body)
  shown.teams.first_where(it => it.team == team)?.paths else panic("that isn't a team")
}

// Returns what a path asks for, as in "9 beat Lions, 10 Foxes win, above Owls".
fn asked_by(shown: advice.Path) -> Text {
  wins = shown.wins.map(win => "{win.match} beat {win.against}")
  others = shown.other_results.map(other => "{other.match} {other.winner else "neither"} win")
  (wins + others + shown.finish_above.map(rival => "above {rival}")).join(", ")
}

test "a team that could pass a rival with a lower rate, with some help, is told so" {
  with_server(() => {
    ann = new_organizer("ann")
    path =
      create_cup(ann, tournament_of(["Lions", "Owls", "Foxes", "Bears", "Hawks"], qualifiers: 3))
    since = checkpoint()
    for at, (first, second) in [
      (innings("Hawks", 180), innings("Owls", 181)),
      (innings("Bears", 120), innings("Foxes", 100)),
      (innings("Foxes", 190), innings("Lions", 185)),
      (innings("Hawks", 160), innings("Bears", 120)),
      (innings("Bears", 180), innings("Owls", 181)),
      (innings("Lions", 190), innings("Hawks", 191, "12")),
      (innings("Foxes", 200), innings("Hawks", 180)),
      (innings("Lions", 190), innings("Owls", 170)),
    ] {
      expect enter(ann, path, at + 1, scores(first, second)).status() == 200
      wait(5s)
    }

    (bears, lions) = (paths_of(path, "Bears"), paths_of(path, "Lions"))
    expect bears.map(asked_by)
      == ["9 beat Lions, above Hawks", "9 beat Lions, 10 Foxes win, above Owls"]
    expect bears[1].margins.map(it => (it.runs, it.balls_to_spare))
      == List.filled(3, (some(1), some(0)))
    expect not bears[1].are_margins_final

    expect lions.map(asked_by)
      == ["9 beat Bears, above Hawks", "9 beat Bears, 10 Foxes win, above Owls"]
    expect lions[1].margins[1]
      == advice.MarginView { first_innings: 180, runs: 39, balls_to_spare: 26 }
    expect paths_of(path, "Hawks").size == 3

    expect last_mail(since, "bears").body.lines().join("\n").contains("""
      Path 2. You go through if all of this happens:
      - You beat Lions in match 9.
      - Foxes beat Owls in match 10.
      - You finish above Owls on net run rate.
      """)
  })
}

// Returns each team's outcomes for a tie, and for the chasing side's winning and losing a super
// over.
fn level_outcomes(shown: Reply) -> List<Text> {
  List.filled_by(3, at => {
    outcomes = ["tie", "super_over_won", "super_over_lost"].map(
      field => outcome_at(shown, "teams.{at}.{field}")
    )
    "{shown.text_at("teams.{at}.team")}: {outcomes.join(", ")}"
  })
}

test "a chase shows that a super over can put out a team that a tie would put through" {
  with_server(() => {
    ann = new_organizer("ann")
    path = cup_before_last_match(ann, lions_lost_by: 10)
    supposed = chase_of(path, 3, "?first=Owls&runs=160")
    expect level_outcomes(supposed) == [
      "Lions: 2 eliminated, 2 eliminated, 1 qualified",
      "Foxes: 1 qualified, 1 qualified, 2 eliminated",
      "Owls: 3 eliminated, 3 eliminated, 3 eliminated",
    ]

    _ = enter_innings(ann, path, 3, innings("Owls", 160))
    expect chase_of(path, 3).body == supposed.body
    wait(5s)
    expect level_outcomes(chase_of(wet_cup(ann), 3)) == [
      "Lions: 2 eliminated, 1 qualified, 2 eliminated",
      "Foxes: 1 qualified, 2 eliminated, 1 qualified",
      "Owls: 3 eliminated, 3 eliminated, 3 eliminated",
    ]
  })
}

type Total = Int where 1 <= it <= 200

// The proofs stop at `chase.for_team`. This follows each kind of ending through the reply.
test "whichever way a chase ends, its reply had each team's outcome" (
  earlier: [Winner?; 5],
  is_home_first: Bool,
  runs: Total,
  length: Length,
  is_entered: Bool,
) {
  set_time_limit(5m)
  with_server(() => {
    ann = new_organizer("ann")
    path = create_cup(ann)
    for at, winner in earlier {
      expect send_result(ann, path, at + 1, winner).status() == 200
    }

    (first, chaser) = if is_home_first { ("Owls", "Foxes") } else { ("Foxes", "Owls") }
    batted = innings(first, runs, length.overs)
    if is_entered {
      expect enter_innings(ann, path, 6, batted, length.overs).status() == 200
    }

    query = if is_entered { "" } else { "?first={first}&runs={runs}&overs={length.overs}" }
    told = chase_of(path, 6, query)

    level = innings(chaser, runs, length.overs)
    target = scores(batted, innings(chaser, runs + 1, length.overs), length.overs)
    for (field, ending) in [
      ("short.0", scores(batted, innings(chaser, 0, length.overs), length.overs)),
      ("tie", scores(batted, level, length.overs)),
      ("super_over_won", scores(batted, level, length.overs, super_over: chaser)),
      ("super_over_lost", scores(batted, level, length.overs, super_over: first)),
      ("no_result", `{"no_result":true}`),
      ("reached.0.bands", target),
    ] {
      expect enter(ann, path, 6, ending).status() == 200
      rows = statuses(path)
      for at in 0..4 {
        var place = "teams.{at}.{field}"
        if ending == target { place += ".{told.int_at("{place}.size") - 1}" }
        expect rows[told.int_at("{place}.position") - 1]
          == "{told.text_at("teams.{at}.team")} {told.text_at("{place}.status")}"
      }
    }
  })
}

test "a captain is told when a washout is enough" {
  with_server(() => {
    since = checkpoint()
    path = cup_before_last_match(new_organizer("ann"), lions_lost_by: 10)
    expect paths_of(path, "Foxes").map(asked_by) == ["3 beat Owls", "3 neither win"]
    expect anonymous().get("{path}/scenarios").json_at("teams.1.paths.1")
      == `{"wins":[],"other_results":[{"match":3,"home":"Owls","away":"Foxes"}],`
        + `"finish_above":[],"margins":[],"are_margins_final":false}`
    expect last_mail(since, "foxes")
      .contains("- Owls and Foxes tie with no super over, or have no result in match 3.")
    expect paths_of(path, "Lions").size == 1 and paths_of(path, "Owls").size == 1
  })
}

test "the path by one point comes between those by winning and after a defeat" {
  with_server(() => {
    ann = new_organizer("ann")
    path = create_cup(ann, tournament_of(four_teams, qualifiers: 3))
    expect enter(ann, path, 1, win("Lions", "Bears")).status() == 200
    expect enter(ann, path, 2, win("Owls", "Foxes")).status() == 200

    [by_win, by_point, after_defeat] = paths_of(path, "Lions") else panic("there are three paths")
    expect asked_by(by_win) == "4 beat Foxes" and asked_by(by_point) == "4 neither win"
    expect after_defeat.wins.is_empty() and after_defeat.other_results.all(it => it.match != 4)
    expect paths_of(path, "Foxes").map(asked_by) == ["4 beat Lions, 5 beat Bears"]
  })
}
