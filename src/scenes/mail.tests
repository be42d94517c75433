// Which changes mail the captains, and that the mail is delivered, and true, whatever fails.
import json
import server/scenarios {
  Reply, TestClient, anonymous, becomes_true, checkpoint, consistently, kill, power_loss,
  set_disk_fault, set_peer, start, wait,
}
import ../main { with_server }
import ./steps {
  answer, chase_of, create_cup, cup_before_last_match, enter, enter_five_results, enter_innings,
  expect_no_change, innings, last_mail, mail_counts, mail_shown, mails_after, new_organizer, scores,
  village_cup, win,
}

with scenarios

test "each result mails every captain their own scenarios, and a repeat mails nobody" {
  with_server(() => {
    ann = new_organizer("ann")
    path = create_cup(ann)
    since = checkpoint()
    enter_five_results(ann, path)
    expect becomes_true(1m, () => mail_counts(since) == [5, 5, 5, 5])
    expect last_mail(since, "lions").header("subject") == "Cup: Lions have qualified"
    expect last_mail(since, "bears").header("subject") == "Cup: Bears are eliminated"
    expect last_mail(since, "owls").contains("You beat Foxes in match 6.")
    expect not last_mail(since, "owls").contains("foxes@")
    expect since.places_reached("owls@example.com") == [:mail("owls@example.com")]

    expect_no_change(path, () => {
      expect enter(ann, path, 1, win("Lions", "Owls")).status() == 200
      expect enter(ann, path, 6, win("Lions", "Owls")).status() == 400
    })

    _ = ann.delete("{path}/matches/4/result")
    expect becomes_true(1m, () => mail_counts(since) == [6, 6, 6, 6])
    expect last_mail(since, "bears").contains("Match 4, Owls v Bears: the result was withdrawn.")
    expect last_mail(since, "bears").header("subject") == "Cup: Bears are still in contention"
  })
}

test "entering, correcting or withdrawing an innings mails every captain, and a repeat doesn't" {
  with_server(() => {
    ann = new_organizer("ann")
    path = cup_before_last_match(ann)
    for runs in [160, 170] {
      mails = mails_after(() => enter_innings(ann, path, 3, innings("Owls", runs)))
      news = "Match 3, Owls v Foxes: Owls {runs} (20.0 overs), at the innings break."
      expect mails.all(mail => mail.starts_with(news))
      expect mails[0].contains("You're 1st and through if Foxes make {runs - 40} to {runs - 10}.")
      expect mails[1].contains("You're 1st and through if Foxes make 0 to {runs - 41}.")
      expect_no_change(
        path,
        () => expect answer(enter_innings(ann, path, 3, innings("Owls", runs))) == "saved",
      )
    }

    for mail in mails_after(() => ann.delete("{path}/matches/3/innings")) {
      expect mail.starts_with("Match 3, Owls v Foxes: the first innings was withdrawn.")
      expect not mail.contains("Foxes make")
    }

    expect_no_change(path, () => expect answer(ann.delete("{path}/matches/3/innings")) == "saved")

    _ = mails_after(() => enter_innings(ann, path, 3, innings("Owls", 160)))
    for mail in mails_after(() => enter(ann, path, 3, win("Owls", "Foxes"))) {
      expect mail.starts_with("Match 3, Owls v Foxes: Owls 160 (20.0 overs), Foxes 150")
    }
  })
}

test "mail outlasts an outage and a power failure, and tells of no verdict that was since undone" {
  with_server(() => {
    ann = new_organizer("ann")
    path = create_cup(ann)
    set_peer("smtp", :down)
    enter_five_results(ann, path)
    wait(1m)
    _ = ann.delete("{path}/matches/4/result")
    power_loss()
    start([])

    since = checkpoint()
    set_peer("smtp", :ok)
    expect becomes_true(30m, () => mail_counts(since) == [6, 6, 6, 6])
    expect since.places_reached("Bears are eliminated").is_empty()
    expect since.places_reached("Bears are still in contention") == [:mail("bears@example.com")]
  })
}

test "an innings outlasts a crash, and its held-up mail tells of the result that has ended it" {
  with_server(() => {
    ann = new_organizer("ann")
    path = cup_before_last_match(ann)
    expect mail_shown(ann, path) == "sent sent sent"
    since = checkpoint()
    set_peer("smtp", :down)
    _ = enter_innings(ann, path, 3, innings("Owls", 160))
    expect mail_shown(ann, path) == "waiting waiting waiting"

    kill()
    start([])
    expect anonymous().get(path).int_at("matches.2.innings.first.runs") == 160
    _ = enter(ann, path, 3, scores(innings("Owls", 162), innings("Foxes", 140)))
    set_peer("smtp", :ok)
    expect becomes_true(30m, () => since.outgoing_calls("MAIL").size == 6)
    expect becomes_true(1m, () => mail_shown(ann, path) == "sent sent sent")
    expect since.outgoing_calls("MAIL")
      .all(mail => mail.contains("Owls 162 (20.0 overs), Foxes 140"))
    expect not since.outgoing_calls("MAIL").any(mail => mail.contains("Foxes make"))
    expect since.outgoing_calls("MAIL lions@").all(mail => mail.contains("Lions have qualified"))

    expect not ann.delete("{path}/matches/3/result").contains(`"innings"`)
    expect answer(chase_of(path, 3)) == "409 no_innings"
  })
}

test "mail that a full disk holds up is sent once, and shown as sent, when there's room" {
  with_server(() => {
    ann = new_organizer("ann")
    path = create_cup(ann, village_cup)
    set_peer("smtp", :down)
    for by_runs in 1..=10 { _ = enter(ann, path, 1, win("Lions", "Owls", by_runs)) }
    set_disk_fault(:full)
    expect enter(ann, path, 2, win("Foxes", "Lions")).status() == 507

    since = checkpoint()
    set_peer("smtp", :ok)
    expect consistently(2m, () => mail_shown(ann, path) == "waiting waiting waiting")
    set_disk_fault(:ok)
    wait(10m)
    expect since.outgoing_calls("MAIL").size == 30 and mail_shown(ann, path) == "sent sent sent"
  })
}

test "a mail that a correction overtakes on its way to the relay is written again" {
  with_server(() => {
    ann = new_organizer("ann")
    path = create_cup(ann)
    enter_five_results(ann, path)
    wait(1m)

    since = checkpoint()

    // The second arrives while the first one's mails are still being handed to the relay.
    _ = enter(ann, path, 6, win("Foxes", "Owls"))
    _ = enter(ann, path, 6, win("Owls", "Foxes"))
    expect becomes_true(10m, () => mail_counts(since) == [2, 2, 2, 2])
    expect since.places_reached("Owls are eliminated").is_empty()
    expect since.places_reached("Foxes are eliminated") == [:mail("foxes@example.com")]
  })
}

test "a mail that a corrected innings overtakes on its way to the relay is written again" {
  with_server(() => {
    ann = new_organizer("ann")
    path = cup_before_last_match(ann)
    since = checkpoint()
    for runs in [160, 170] { _ = enter_innings(ann, path, 3, innings("Owls", runs)) }
    expect becomes_true(10m, () => since.outgoing_calls("MAIL").size == 6)
    expect since.outgoing_calls("MAIL").all(mail => mail.contains("Foxes need 171 to win."))
  })
}

// `send` enters scores for match 1 of a new cup, whose `field` shows them if they're saved.
fn expect_mail_just_if_saved(field: Str, send: fn(TestClient, Str) -> Reply) {
  ann = new_organizer("ann")
  path = create_cup(ann)
  since = checkpoint()
  reply = simulate(() => {
    sent = send(ann, path)
    wait(2s)
    sent
  })

  is_saved = anonymous().get(path).json_at("matches.0").contains(json.quote(field))
  if reply.end is :status(200) { expect is_saved }
  if is_saved {
    expect becomes_true(30m, () => not mail_counts(since).has(0))
  } else {
    expect consistently(1m, () => mail_counts(since) == [0, 0, 0, 0])
  }
}

test "whatever fails, a result is saved if and only if every captain is mailed" {
  with_server(() => {
    expect_mail_just_if_saved("result", (ann, path) => enter(ann, path, 1, win("Lions", "Owls")))
  })
}

test "whatever fails, an innings is saved if and only if every captain is mailed" {
  first = innings("Lions", 160)
  with_server(() => {
    expect_mail_just_if_saved("innings", (ann, path) => enter_innings(ann, path, 1, first))
  })
}
