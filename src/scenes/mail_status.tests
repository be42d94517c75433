// What the organizer is shown of each captain's `mail`, and putting an address to send it again.
import json
import tasks
import server/scenarios {
  Behavior, PeerResponse, TestClient, anonymous, becomes_true, checkpoint, consistently, day, kill,
  power_loss, set_peer, set_peer_behavior, start, stored_rows, wait,
}
import ../main { with_server }
import ./steps {
  captains, create_cup, enter, enter_first_result, enter_innings, expect_no_change, innings,
  last_mail, mail_shown, mails_after, new_organizer, village_cup, win,
}

with scenarios

const bad_address = "owls@exmaple.com"

fn refuse_bad_address() {
  set_peer_behavior("smtp", Behavior { response: :status(550), path: bad_address }, optional: true)
}

fn put_address(organizer: TestClient, path: Str, team: Str, address: Str) {
  body = json.object().put("name", team).put("captain", address).finish()
  expect organizer.put("{path}/captains", body).status() == 204
}

test "a captain whose address was refused is mailed once it's corrected" {
  with_server(() => {
    ann = new_organizer("ann")
    path = create_cup(ann, village_cup.replace("owls@example.com", bad_address))
    refuse_bad_address()
    enter_first_result(ann, path)
    wait(5s)
    expect mail_shown(ann, path) == "sent failed sent"
    kill()
    start([])
    expect mail_shown(ann, path) == "sent failed sent"

    since = checkpoint()
    put_address(ann, path, "Owls", "owls@example.com")
    expect becomes_true(1m, () => mail_shown(ann, path) == "sent sent sent")
    mail = last_mail(since, "owls")
    expect mail.header("subject") == "Village Cup: Owls are still in contention"
    expect mail.body.starts_with("After 1 of 3 matches, Owls are still in contention.")

    put_address(ann, path, "Owls", "owls@example.com")
    expect consistently(1m, () => since.outgoing_calls("MAIL").size == 1)
  })
}

test "before any result, a change of address mails nobody" {
  with_server(() => {
    ann = new_organizer("ann")
    path = create_cup(ann, village_cup)
    since = checkpoint()
    expect mail_shown(ann, path) == "none none none"
    put_address(ann, path, "Owls", bad_address)
    expect consistently(1m, () => since.outgoing_calls("").is_empty())
    expect mail_shown(ann, path) == "none none none"
  })
}

test "an innings counts as a change of result for `mail`, and for putting an address" {
  with_server(() => {
    ann = new_organizer("ann")
    path = create_cup(ann, village_cup.replace("owls@example.com", bad_address))
    refuse_bad_address()
    expect ann.delete("{path}/matches/3/innings").status() == 200
    expect mail_shown(ann, path) == "none none none"
    _ = enter_innings(ann, path, 3, innings("Owls", 160))
    expect becomes_true(1m, () => mail_shown(ann, path) == "sent failed sent")

    since = checkpoint()
    put_address(ann, path, "Owls", "owls@example.com")
    expect becomes_true(1m, () => mail_shown(ann, path) == "sent sent sent")
    expect since.outgoing_calls("MAIL").size == 1
    expect last_mail(since, "owls")
      .contains("You're 1st and still in contention if Foxes make 0 to 159.")
  })
}

test "an address in another case is a new one, but a team's name in another case is the same" {
  with_server(() => {
    ann = new_organizer("ann")
    path = create_cup(ann, village_cup)
    _ = mails_after(() => enter_innings(ann, path, 3, innings("Owls", 160)))
    _ = mails_after(() => enter_innings(ann, path, 2, innings("Foxes", 150)))
    expect ann.get("{path}/captains").json_at("teams.1")
      == `{"name":"Owls","captain":"owls@example.com","mail":"sent"}`
    expect_no_change(path, () => put_address(ann, path, "owls", "owls@example.com"))

    since = checkpoint()
    put_address(ann, path, "owls", "Owls@example.com")
    wait(1m)
    expect since.outgoing_calls("MAIL").size == 1
    expect since.outgoing_calls("MAIL Owls@example.com").size == 1
  })
}

test "mail that's given up after three days can be sent again, to one captain" {
  outage: PeerResponse = each(:down, :stall, :status(451))
  with_server(() => {
    ann = new_organizer("ann")
    path = create_cup(ann, village_cup)
    set_peer("smtp", outage)
    enter_first_result(ann, path)
    put_address(ann, path, "Owls", "owls@example.com")
    expect stored_rows("kit_jobs").size == 3

    // The three days count from the first failure, which takes a stalled relay ten minutes. Its
    // tries are twenty minutes apart, so with one of these waits the days end during a try.
    wait(1h)
    wait(70h + each(0m, 7m, 14m))
    expect mail_shown(ann, path) == "waiting waiting waiting"
    wait(2h)
    expect mail_shown(ann, path) == "failed failed failed"

    since = checkpoint()
    set_peer("smtp", :ok)
    put_address(ann, path, "Owls", "owls@example.com")
    wait(30m)
    expect mail_shown(ann, path) == "failed sent failed"
    expect since.outgoing_calls("MAIL").size == 1 and last_mail(since, "owls").contains("Owls are")

    expect enter(ann, path, 2, win("Foxes", "Lions")).status() == 200
    expect becomes_true(1m, () => mail_shown(ann, path) == "sent sent sent")
  })
}

test "the mail for a new address outlasts an outage and a crash, and spectators hear nothing" {
  with_server(() => {
    ann = new_organizer("ann")
    path = create_cup(ann, village_cup)
    enter_first_result(ann, path)
    expect becomes_true(1m, () => mail_shown(ann, path) == "sent sent sent")
    (shown, since) = (anonymous().get(path).body, checkpoint())

    // A stream's first event only says that it's open.
    watcher = anonymous().stream("{path}/events")
    set_peer("smtp", :down)
    put_address(ann, path, "Lions", "new@example.com")
    expect watcher.read_for(5s).size == 1 and mail_shown(ann, path) == "waiting sent sent"

    kill()
    start([])
    returned = anonymous().stream("{path}/events")
    expect mail_shown(ann, path) == "waiting sent sent"
    set_peer("smtp", :ok)
    expect becomes_true(10m, () => mail_shown(ann, path) == "sent sent sent")
    expect since.outgoing_calls("MAIL").size == 1 and last_mail(since, "new").contains("Lions are")
    expect returned.read_for(5s).size == 1 and anonymous().get(path).body == shown
  })
}

test "a mail that the relay confirms after a change doesn't count as sent" {
  change = each("result", "address", "address and back")
  with_server(() => {
    ann = new_organizer("ann")
    path = create_cup(ann, village_cup)
    since = checkpoint()
    set_peer("smtp", :slow(10s))
    enter_first_result(ann, path)
    wait(5s)

    // The relay has the first mails, but hasn't said so yet. It puts off any later ones.
    set_peer("smtp", :status(451))
    if change == "result" {
      expect ann.delete("{path}/matches/1/result").status() == 200
    } else {
      put_address(ann, path, "Owls", "new@example.com")
      if change == "address and back" { put_address(ann, path, "Owls", "owls@example.com") }
    }

    wait(1m)
    expect last_mail(since, "owls").contains("After 1 of 3 matches")
    expect mail_shown(ann, path)
      == if change == "result" { "waiting waiting waiting" } else { "sent waiting sent" }
  })
}

test "a captain's mail is only shown as failed once none is still being tried" {
  with_server(() => {
    ann = new_organizer("ann")
    path = create_cup(ann, village_cup)
    set_peer("smtp", :down)
    enter_first_result(ann, path)
    wait(day * 2)
    put_address(ann, path, "Owls", "new@example.com")
    wait(day * 2)
    expect mail_shown(ann, path) == "failed waiting failed"
    wait(day * 2)
    expect mail_shown(ann, path) == "failed failed failed"
  })
}

test "several requests at once to send a failed mail again send just one" {
  with_server(() => {
    ann = new_organizer("ann")
    path = create_cup(ann, village_cup)
    set_peer("smtp", :status(550))
    since = checkpoint()
    enter_first_result(ann, path)
    expect becomes_true(1m, () => mail_shown(ann, path) == "failed failed failed")
    expect since.was_logged("550") and not since.places_reached("owls@example.com").has(:log)

    set_peer("smtp", :ok)
    simulate(only: [], () => {
      _ = tasks.map_index(3, _ => put_address(ann, path, "Owls", "owls@example.com"))
    })

    wait(1m)
    expect since.outgoing_calls("MAIL").size == 1 and mail_shown(ann, path) == "failed sent failed"
  })
}

test "whatever fails as a result and an address change together, `sent` is true and comes at last" {
  with_server(() => {
    ann = new_organizer("ann")
    path = create_cup(ann, village_cup)
    since = checkpoint()
    enter_first_result(ann, path)
    expect becomes_true(1m, () => mail_shown(ann, path) == "sent sent sent")

    simulate(() => {
      _ = tasks.all(
        () => enter(ann, path, 2, win("Foxes", "Lions")),
        () => ann.put("{path}/captains", `{"name":"Owls","captain":"new@example.com"}`),
      )
      wait(2s)
    })

    expect becomes_true(30m, () => mail_shown(ann, path) == "sent sent sent")
    address = ann.get("{path}/captains").text_at("teams.1.captain")
    played = if anonymous().get(path).contains(`"team":"Foxes","runs"`) { 2 } else { 1 }
    expect since.outgoing_calls("MAIL {address}").any(it => it.contains("After {played} of 3"))
  })
}

type VillageTeam = Int where 0 <= it < 3
type Address = usual | other | bad

type MailStep =
  | change_result
  | put(VillageTeam, Address)
  | switch_relay
  | lose_power
  | pass_three_days

type MailSteps = List<MailStep> where it.size <= 10

// A captain as README.md describes one. `has_heard` is whether the relay has accepted a mail that
// was written since the last change to a result or to their address.
data Captain { address: Address = :usual, has_heard: Bool = false, waiting: Int = 0 }

fn Captain.mail(self, has_begun: Bool) -> Text {
  if not has_begun { return "none" }
  if @has_heard { return "sent" }
  if @waiting > 0 { "waiting" } else { "failed" }
}

fn address_of(team: Int, address: Address) -> Text {
  match address {
    :usual => "{captains[team]}@example.com"
    :other => "other{team}@example.com"
    :bad => bad_address
  }
}

test "whatever happens to a captain's mail, the organizer is shown it and can send it again" (
  steps: MailSteps,
) {
  set_time_limit(5m)
  with_server(() => {
    ann = new_organizer("ann")
    path = create_cup(ann, village_cup)
    refuse_bad_address()
    var model = List.filled(3, Captain {}), changes = 0, is_relay_up = true
    for step in steps {
      since = checkpoint()
      match step {
        :change_result => {
          changes += 1
          if changes % 2 == 1 {
            enter_first_result(ann, path)
          } else {
            expect ann.delete("{path}/matches/1/result").status() == 200
          }

          for edit captain in model {
            captain.has_heard = false
            captain.waiting += 1
          }
        }
        :put(team, address) => {
          put_address(ann, path, ["Lions", "Owls", "Foxes"][team], address_of(team, address))
          edit captain = model[team]
          if changes > 0 and (address != captain.address or captain.mail(true) == "failed") {
            captain.has_heard = false
            captain.waiting += 1
          }

          captain.address = address
        }
        :switch_relay => {
          is_relay_up = not is_relay_up
          set_peer("smtp", if is_relay_up { :ok } else { :down }, optional: true)
          if is_relay_up { refuse_bad_address() }
          wait(30m, jumps: 10)
        }
        :lose_power => {
          power_loss()
          start([])
        }
        :pass_three_days => {
          wait(75h, jumps: 20)
          for edit captain in model { captain.waiting = 0 }
        }
      }

      wait(10s)
      var mails = 0
      for team, edit captain in model {
        if not is_relay_up { continue }
        sent = replace(edit captain.waiting, 0)
        if sent == 0 or captain.address is :bad { continue }
        expect since.outgoing_calls("MAIL {address_of(team, captain.address)}").size == sent
        captain.has_heard = true
        mails += sent
      }

      expect since.outgoing_calls("MAIL").size == mails
      expect mail_shown(ann, path) == model.map(captain => captain.mail(changes > 0)).join(" ")
    }
  })
}
