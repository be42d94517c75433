// Matches that have fewer overs than the tournament's, and the `overs` that their scores need.
import server/scenarios { Reply, TestClient, anonymous, kill, start }
import ../main { with_server }
import ./steps {
  Length, answer, chase_of, create_cup, enter, enter_innings, expect_no_change, foxes_all_out,
  innings, mails_after, new_organizer, scores, village_cup, village_table, wet_cup, win,
}

with scenarios

test "in a shortened match, a side that's bowled out is charged the shorter quota" {
  with_server(() => {
    ann = new_organizer("ann")
    body = `
      {"overs":12,"first":{"team":"Lions","runs":120,"overs":12},
       "second":{"team":"Owls","runs":60,"overs":8.5,"all_out":true}}
      `
    entered = enter(ann, create_cup(ann), 1, body)
    expect entered.int_at("table.0.balls_bowled") == 72
    expect entered.text_at("table.0.net_run_rate") == "+5.000"
  })
}

test "a match with too many overs is refused before its innings are, and in other words" {
  (overs, lions, message) = each(
    (
      "21",
      innings("Lions", 0, "0", all_out: true),
      "A match can't have more overs than the tournament's.",
    ),
    ("12", innings("Lions", 100, "13"), "An innings can't be longer than the match's overs."),
  )

  with_server(() => {
    ann = new_organizer("ann")
    path = create_cup(ann, village_cup)
    result = scores(lions, innings("Owls", 50, "10", all_out: true), overs)
    for refused in [enter_innings(ann, path, 1, lions, overs), enter(ann, path, 1, result)] {
      expect answer(refused) == "400 over_quota" and refused.text_at("message") == message
    }
  })
}

fn owls_chase(runs: Int = 91, overs: Str? = none, super_over: Str? = none) -> Text {
  scores(foxes_all_out(), innings("Owls", runs, "7"), overs, super_over)
}

fn expect_overs_needed(refused: Reply) {
  expect answer(refused) == "409 overs_needed" and refused.text_at("message").contains("11.0 overs")
}

test "a result needs `overs` after a shortened first innings" {
  with_server(() => {
    ann = new_organizer("ann")
    path = wet_cup(ann)
    expect_no_change(path, () => expect_overs_needed(enter(ann, path, 3, owls_chase())))
    expect chase_of(path, 3).int_at("target") == 91

    expect enter(ann, path, 3, owls_chase(overs: "11")).status() == 200
    expect village_table(path) == [
      "Lions 1-1-0 2 +0.500 qualified",
      "Owls 1-1-0 2 +0.121 eliminated",
      "Foxes 1-1-0 2 -0.814 eliminated",
    ]
  })
}

test "correcting a shortened result needs `overs`, which can make it full-length" {
  with_server(() => {
    ann = new_organizer("ann")
    path = wet_cup(ann)
    _ = mails_after(() => enter(ann, path, 3, owls_chase(overs: "11")))
    kill()
    start([])
    expect_no_change(path, () => expect_overs_needed(enter(ann, path, 3, owls_chase(92))))
    expect answer(enter_innings(ann, path, 3, foxes_all_out())) == "409 already_played"

    _ = mails_after(() => enter(ann, path, 3, owls_chase(92, overs: "11")))
    expect village_table(path)[1..]
      == ["Owls 1-1-0 2 +0.158 eliminated", "Foxes 1-1-0 2 -0.851 eliminated"]

    _ = mails_after(() => enter(ann, path, 3, owls_chase(overs: "20")))
    expect village_table(path)[0] == "Owls 1-1-0 2 +1.935 qualified"
    expect_no_change(path, () => expect answer(enter(ann, path, 3, owls_chase())) == "saved")
  })
}

test "a first innings needs `overs` too, and they're asked for before teams and scores are checked" {
  with_server(() => {
    ann = new_organizer("ann")
    path = wet_cup(ann)
    for first in [foxes_all_out(91), innings("Foxes", 90, "11"), innings("Lions", 90)] {
      expect_no_change(path, () => expect_overs_needed(enter_innings(ann, path, 3, first)))
    }

    for result in [
      scores(innings("Foxes", 90, "11"), innings("Owls", 80, "11")),
      win("Lions", "Owls"),
      owls_chase(super_over: "Owls"),
      owls_chase(overs: "").replace(`""`, "null"),
    ] {
      expect_no_change(path, () => expect_overs_needed(enter(ann, path, 3, result)))
    }
  })
}

test "no result needs no `overs`, and nor does a supposed chase or a withdrawn innings' match" {
  with_server(() => {
    ann = new_organizer("ann")
    expect enter(ann, wet_cup(ann), 3, `{"no_result":true}`).status() == 200

    path = wet_cup(ann)
    supposed = chase_of(path, 3, "?first=Owls&runs=160")
    expect supposed.status() == 200 and ann.delete("{path}/matches/3/innings").status() == 200
    expect chase_of(path, 3, "?first=Owls&runs=160").body == supposed.body
    expect enter(ann, path, 3, owls_chase()).text_at("matches.2.result.overs") == "20.0"
  })
}

type Entry = innings(Length?) | result(Length?) | no_result | withdraw_innings | withdraw_result
type FirstTwo = Int where 0 <= it < 2
type Entries = List<(FirstTwo, Entry)> where it.size <= 12

// A match as its scorer has described it. It has a `length` while it has scores.
data Described { has_result: Bool = false, length: Length? = none }

// Returns the `answer` that the entry should get.
fn Described.apply(edit self, entry: Entry) -> Text {
  if @has_result and entry is :innings(_) | :withdraw_innings { return "409 already_played" }
  match entry {
    :innings(length) | :result(length) => {
      if length is none and @length is some(:short | :one_ball_short) { return "409 overs_needed" }
      self = Described { has_result: entry is :result(_), length: length else :full }
    }
    :no_result => self = Described { has_result: true }
    :withdraw_innings => self = Described {}
    :withdraw_result => if @has_result { self = Described {} }
  }

  "saved"
}

// These scores would fit a match of any of the lengths.
fn send_entry(ann: TestClient, path: Str, at: FirstTwo, entry: Entry) -> Reply {
  first = innings("Lions", 50, "8", all_out: true)
  second = innings(["Owls", "Foxes"][at], 51, "6")
  match entry {
    :innings(length) => enter_innings(ann, path, at + 1, first, length?.overs)
    :result(length) => enter(ann, path, at + 1, scores(first, second, length?.overs))
    :no_result => enter(ann, path, at + 1, `{"no_result":true}`)
    :withdraw_innings => ann.delete("{path}/matches/{at + 1}/innings")
    :withdraw_result => ann.delete("{path}/matches/{at + 1}/result")
  }
}

test "whatever is entered, each match keeps its length until its scorer gives another" (
  entries: Entries,
) {
  set_time_limit(5m)
  with_server(() => {
    ann = new_organizer("ann")
    path = create_cup(ann, village_cup)
    var model = List.filled(2, Described {})
    for (at, entry) in entries {
      reply = send_entry(ann, path, at, entry)
      expect answer(reply) == model[at].apply(entry)
      if answer(reply) == "409 overs_needed" and model[at].length is some(length) {
        expect reply.text_at("message").contains("{length.overs} overs")
      }

      shown = anonymous().get(path)
      for position, described in model {
        length = described.length else continue
        field = if described.has_result { "result" } else { "innings" }
        expect shown.text_at("matches.{position}.{field}.overs") == length.overs
      }
    }
  })
}
