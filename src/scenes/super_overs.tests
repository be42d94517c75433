// Level scores that a super over settles.
import server/scenarios { anonymous, as_user, kill, start }
import ../main { with_server, with_server_on }
import ./steps {
  answer, chase_of, cup_before_last_match, enter, enter_innings, expect_no_change, foxes_all_out,
  innings, level_scores, mails_after, new_organizer, new_scorer, outcome_at, scores, village_table,
}

with scenarios

const after_owls_super_over: List<Text> = [
  "Lions 1-1-0 2 +0.500 qualified",
  "Foxes 1-1-0 2 +0.250 eliminated",
  "Owls 1-1-0 2 -0.750 eliminated",
]

const after_tie: List<Text> = [
  "Foxes 1-0-1 3 +0.250 qualified",
  "Lions 1-1-0 2 +0.500 eliminated",
  "Owls 0-1-1 1 -0.750 eliminated",
]

const level_news = "Match 3, Owls v Foxes: Owls 160 (20.0 overs), Foxes 160 (20.0 overs)."

test "a scorer's super over settles a tie, and is shown, mailed and kept" {
  with_server(() => {
    ann = new_organizer("ann")
    path = cup_before_last_match(ann, lions_lost_by: 10)
    (sam, _) = new_scorer(ann, path, "sam")
    mails = mails_after(() => enter(sam, path, 3, level_scores(super_over: "owls")))
    expect mails.all(mail => mail.starts_with("{level_news} Owls won the super over."))
    expect village_table(path) == after_owls_super_over

    shown = anonymous().get(path)
    expect shown.text_at("matches.2.result.super_over") == "Owls"
    for at in 0..2 {
      expect not shown.json_at("matches.{at}").contains("super_over")
    }

    expect enter(sam, path, 3, shown.json_at("matches.2.result")).body == shown.body

    kill()
    start([])
    expect anonymous().get(path).body == shown.body
  })
}

test "changing, removing or adding a super over is a correction, and a repeat isn't" {
  with_server(() => {
    ann = new_organizer("ann")
    path = cup_before_last_match(ann, lions_lost_by: 10)
    _ = mails_after(() => enter(ann, path, 3, level_scores(super_over: "owls")))
    watcher = anonymous().stream("{path}/events")
    expect watcher.read_for(1s).size == 1

    by_owls = level_scores(super_over: "Owls")
    expect_no_change(path, () => expect answer(enter(ann, path, 3, by_owls)) == "saved")
    expect watcher.read_for(2s).is_empty()

    by_foxes = level_scores(super_over: "Foxes")
    after_foxes: List<Text> = [
      "Foxes 2-0-0 4 +0.250 qualified",
      "Lions 1-1-0 2 +0.500 eliminated",
      "Owls 0-2-0 0 -0.750 eliminated",
    ]

    for (result, sentence, rows) in [
      (by_foxes, " Foxes won the super over.", after_foxes),
      (level_scores(), "", after_tie),
      (by_owls, " Owls won the super over.", after_owls_super_over),
    ] {
      mails = mails_after(() => enter(ann, path, 3, result))
      expect mails.all(mail => mail.lines()[0] == "{level_news}{sentence}")
      expect watcher.read_for(2s).size == 1 and village_table(path) == rows
      expect anonymous().get(path).contains("super_over") == not sentence.is_empty()
    }
  })
}

test "a shortened match can have a super over" {
  with_server(() => {
    ann = new_organizer("ann")
    path = cup_before_last_match(ann, lions_lost_by: 10)
    body = scores(foxes_all_out(), innings("Owls", 90, "11"), overs: "11", super_over: "Owls")
    expect enter(ann, path, 3, body).text_at("matches.2.result.super_over") == "Owls"
    expect village_table(path) == [
      "Lions 1-1-0 2 +0.500 qualified",
      "Foxes 1-1-0 2 +0.323 eliminated",
      "Owls 1-1-0 2 -0.968 eliminated",
    ]
  })
}

test "the verdicts follow a super over's winner, with a match still to play" {
  with_server(() => {
    ann = new_organizer("ann")
    path = cup_before_last_match(ann, lions_lost_by: 10)
    (foxes, lions) = (innings("Foxes", 140), innings("Lions", 140))
    _ = mails_after(() => enter(ann, path, 2, scores(foxes, lions, super_over: "Lions")))
    expect village_table(path) == [
      "Lions 2-0-0 4 +0.750 qualified",
      "Foxes 0-1-0 0 0.000 eliminated",
      "Owls 0-1-0 0 -1.500 eliminated",
    ]

    mails = mails_after(() => enter(ann, path, 2, scores(foxes, lions, super_over: "Foxes")))
    expect village_table(path).all(row => row.ends_with("in_contention"))
    for at, team in ["Lions", "Owls", "Foxes"] {
      expect mails[at].contains("{team} are still in contention.")
    }
  })
}

test "a super over needs a sound result, then level totals, and then one of the two sides" {
  with_server(() => {
    ann = new_organizer("ann")
    path = cup_before_last_match(ann, lions_lost_by: 10)
    expect_no_change(path, () => {
      for (second, winner, code) in [
        (innings("Foxes", 159), "Owls", "not_tied"),
        (innings("Foxes", 161, "19"), "Foxes", "not_tied"),
        (innings("Foxes", 159), "Lions", "not_tied"),
        (innings("Foxes", 160), "Lions", "wrong_teams"),
        (innings("Foxes", 160), "Badgers", "wrong_teams"),
        (innings("Foxes", 160), "", "wrong_teams"),
        (innings("Foxes", 160, "18"), "Foxes", "unfinished_innings"),
        (innings("Foxes", 159, "18"), "Lions", "unfinished_innings"),
        (innings("Lions", 159), "Owls", "wrong_teams"),
      ] {
        refused = enter(ann, path, 3, scores(innings("Owls", 160), second, super_over: winner))
        expect answer(refused) == "400 {code}"
      }

      for body in [`{"no_result":true,"super_over":"Owls"}`, `{"super_over":"Owls"}`] {
        expect enter(ann, path, 3, body).status() == 400
      }
    })

    with_null = level_scores(super_over: "").replace(`""`, "null")
    expect enter(ann, path, 3, with_null).status() == 200 and village_table(path) == after_tie
  })
}

test "a super over that ends a break gives what the break's mail said that it would" {
  with_server(() => {
    ann = new_organizer("ann")
    path = cup_before_last_match(ann, lions_lost_by: 10)
    lions = mails_after(() => enter_innings(ann, path, 3, innings("Owls", 160)))[0]
    expect lions.contains("You're 2nd and out if Foxes tie on 160 and there's no super over.")
    expect lions.contains("You're 1st and through if Foxes tie on 160 and lose the super over.")
    expect outcome_at(chase_of(path, 3), "teams.0.tie") == "2 eliminated"

    _ = mails_after(() => enter(ann, path, 3, level_scores(super_over: "Owls")))
    expect village_table(path) == after_owls_super_over
  })
}

// The last release without super overs wrote these, once root had entered `level_scores` as match 3
// of a `cup_before_last_match` whose Lions lost by 10. The journal's padding of zeros is cut off.
const old_data = embed "../../test/before_super_overs/"

// It's a key to that data alone. A scene can't log in with a password that was hashed outside it.
const old_key = "scorer_ba2a65dedefabcd72a62201b8c3e35b1"

test "a tie that an earlier release saved keeps its points, and can be given a super over" {
  paths = old_data.map(((name, _)) => "data/{name}")
  with_server_on(List.filled_by(paths.size, at => (paths[at][..], old_data[at].1[..])), () => {
    path = "/tournaments/06647cae1912a8476042707212ff0b32"
    sam = as_user("sam").with_header("authorization", "Bearer {old_key}")
    expect village_table(path) == after_tie and not anonymous().get(path).contains("super_over")
    expect_no_change(path, () => expect answer(enter(sam, path, 3, level_scores())) == "saved")

    by_owls = level_scores(super_over: "Owls")
    _ = mails_after(() => enter(sam, path, 3, by_owls), to: ["ann", "bo", "cy"])
    expect village_table(path) == after_owls_super_over
    kill()
    start([])
    expect village_table(path) == after_owls_super_over
  })
}
