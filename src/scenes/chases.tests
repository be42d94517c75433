// What each ending of a chase would mean, for an innings that's entered or only supposed.
import server/scenarios { Reply, anonymous, wait }
import ../main { with_server }
import ./steps {
  Length, Winner, answer, chase_of, create_cup, cup_before_last_match, enter, enter_innings,
  expect_no_change, innings, mails_after, new_organizer, outcome_at, scores, send_result, statuses,
  village_cup, wet_cup,
}

with scenarios

// Returns the bands in this field, as in "0-135 3 eliminated, 136-150 2 eliminated".
fn bands_at(shown: Reply, field: Str) -> Text {
  List
    .filled_by(shown.int_at("{field}.size"), at => {
      (from, to) = (shown.json_at("{field}.{at}.from"), shown.json_at("{field}.{at}.to"))
      "{from}-{to} {outcome_at(shown, "{field}.{at}")}".replace(`"`, "")
    })
    .join(", ")
}

fn expect_chase_of_owls_160(path: Str) {
  shown = chase_of(path, 3)
  expect shown.int_at("target") == 161 and shown.int_at("teams.size") == 3
  expect bands_at(shown, "teams.0.short")
    == "0-135 3 eliminated, 136-150 2 eliminated, 151-159 1 qualified"
  expect bands_at(shown, "teams.1.short")
    == "0-119 2 eliminated, 120-150 1 qualified, 151-159 2 eliminated"
  expect bands_at(shown, "teams.2.short")
    == "0-119 1 qualified, 120-135 2 eliminated, 136-159 3 eliminated"

  for at, (name, otherwise) in [
    ("Foxes", "1 qualified"),
    ("Lions", "2 eliminated"),
    ("Owls", "3 eliminated"),
  ] {
    team = "teams.{at}"
    expect shown.text_at("{team}.team") == name and shown.int_at("{team}.reached.size") == 6
    expect outcome_at(shown, "{team}.tie") == otherwise
    expect outcome_at(shown, "{team}.no_result") == otherwise
    for more, fastest in ["3.3", "3.3", "3.4", "3.4", "3.4", "3.4"] {
      expect shown.int_at("{team}.reached.{more}.runs") == 161 + more
      expect bands_at(shown, "{team}.reached.{more}.bands") == "{fastest}-20.0 {otherwise}"
    }
  }
}

test "anyone can see what the chase means for each team" {
  with_server(() => {
    ann = new_organizer("ann")
    path = cup_before_last_match(ann)
    mails =
      mails_after(() => enter_innings(ann, path, 3, innings("Owls", 160, "18.2", all_out: true)))
    expect mails[0].contains("You're 1st and through if Foxes make 120 to 150.")
    expect_chase_of_owls_160(path)

    shown = chase_of(path, 3)
    expect shown.json_at("teams.0.short.0")
      == `{"from":0,"to":135,"position":3,"status":"eliminated"}`
    expect shown.json_at("teams.0.reached.0")
      == `{"runs":161,"bands":[{"from":"3.3","to":"20.0","position":1,"status":"qualified"}]}`
    for field in ["super_over_won", "super_over_lost"] {
      expect shown.json_at("teams.0.{field}") == `{"position":1,"status":"qualified"}`
    }
  })
}

test "anyone can ask about a first innings that hasn't happened, which saves and mails nothing" {
  with_server(() => {
    path = cup_before_last_match(new_organizer("ann"))
    expect_no_change(path, () => {
      shown = chase_of(path, 3, "?first=Foxes&runs=160")
      expect bands_at(shown, "teams.2.reached.0.bands")
        == "3.3-15.1 1 qualified, 15.2-16.5 2 eliminated, 17.0-20.0 3 eliminated"
      expect bands_at(shown, "teams.2.reached.5.bands")
        == "3.4-15.5 1 qualified, 16.0-17.3 2 eliminated, 17.4-20.0 3 eliminated"
      expect bands_at(shown, "teams.1.reached.0.bands")
        == "3.3-15.1 2 eliminated, 15.2-18.4 1 qualified, 18.5-20.0 2 eliminated"
      expect bands_at(shown, "teams.0.short") == "0-159 1 qualified"

      for (number, query, status, code) in [
        (3, "", 409, "no_innings"),
        (1, "", 409, "no_innings"),
        (1, "?first=Owls&runs=160", 409, "already_played"),
        (4, "", 404, "not_found"),
        (3, "?first=Owls&runs=757", 400, "too_many_runs"),
        (3, "?first=Owls&runs=469&overs=12", 400, "too_many_runs"),
        (3, "?first=Lions&runs=160", 400, "wrong_teams"),
        (3, "?first=Owls&runs=160&overs=20.1", 400, "over_quota"),
        (3, "?first=Owls&runs=0&overs=0", 400, "no_balls"),
      ] {
        refused = chase_of(path, number, query)
        expect answer(refused) == "{status} {code}"
      }

      for query in [
        "first=Owls", "runs=160", "overs=12", "first=Owls&runs=", "first=Owls&runs=-1",
        "first=Owls&runs=9&overs=1.6",
      ] {
        expect chase_of(path, 3, "?{query}").status() == 400
      }
    })
  })
}

test "a chase covers just the endings that would be accepted, in a match of any length" {
  with_server(() => {
    ann = new_organizer("ann")
    path = cup_before_last_match(ann)
    _ = enter_innings(ann, path, 3, innings("Owls", 100, "12"), overs: "12")
    shown = chase_of(path, 3)
    expect bands_at(shown, "teams.1.short")
      == "0-61 2 eliminated, 62-88 1 qualified, 89-99 2 eliminated"
    expect bands_at(shown, "teams.1.reached.0.bands") == "1.5-12.0 2 eliminated"
    expect chase_of(path, 3, "?first=Owls&runs=100&overs=12").body == shown.body

    (least, most) =
      (chase_of(path, 3, "?first=Owls&runs=0"), chase_of(path, 3, "?first=Owls&runs=754"))
    for team in 0..3 {
      expect least.json_at("teams.{team}.short") == "[]"
      for more in 0..6 {
        bands = bands_at(most, "teams.{team}.reached.{more}.bands")
        expect if more < 2 { bands.starts_with("20.0-20.0 ") } else { bands.is_empty() }
      }
    }
  })
}

test "with two matches at their break, each chase takes the other as still to be played" {
  with_server(() => {
    ann = new_organizer("ann")
    path = cup_before_last_match(ann)
    _ = ann.delete("{path}/matches/2/result")
    _ = enter_innings(ann, path, 2, innings("Foxes", 150))
    wait(5s)
    for mail in mails_after(() => enter_innings(ann, path, 3, innings("Owls", 160))) {
      expect mail.contains("Match 2: Foxes 150") and mail.contains("Match 3: Owls 160")
    }

    expect chase_of(path, 2).text_at("teams.0.team") == "Lions"
    expect bands_at(chase_of(path, 2), "teams.0.short")
      == "0-139 2 in_contention, 140-149 1 in_contention"
    expect bands_at(chase_of(path, 3), "teams.0.short")
      == "0-69 2 in_contention, 70-159 1 in_contention"
    page = anonymous().get("{path}/table")
    expect page.contains("Match 2: Foxes 150") and page.contains("Match 3: Owls 160")

    result = scores(innings("Foxes", 150), innings("Lions", 130))
    for mail in mails_after(() => enter(ann, path, 2, result)) {
      expect not mail.contains("Lions need") and mail.contains("Match 3: Owls 160")
    }

    expect_chase_of_owls_160(path)
    later = anonymous().get("{path}/table")
    expect not later.contains("Match 2") and later.contains("Match 3: Owls 160")
  })
}

test "a mail gives the chases in the schedule's order, whichever was entered first" {
  with_server(() => {
    ann = new_organizer("ann")
    path = create_cup(ann, village_cup)
    _ = mails_after(() => enter_innings(ann, path, 3, innings("Owls", 160)))
    for mail in mails_after(() => enter_innings(ann, path, 2, innings("Foxes", 150))) {
      expect mail.lines().filter(line => line.ends_with(" to win.")) == [
        "Match 2: Foxes 150 (20.0 overs). Lions need 151 to win.",
        "Match 3: Owls 160 (20.0 overs). Foxes need 161 to win.",
      ]
    }
  })
}

test "a blank field in a chase's query counts as left out" {
  with_server(() => {
    ann = new_organizer("ann")
    path = create_cup(ann, village_cup)
    _ = enter_innings(ann, path, 3, innings("Owls", 160))
    _ = enter_innings(ann, path, 2, innings("Foxes", 150))

    blank = chase_of(path, 3, "?first=&runs=&overs=")
    expect blank.status() == 200 and blank.body == chase_of(path, 3).body
    expect answer(chase_of(path, 1, "?first=&runs=")) == "409 no_innings"
  })
}

// Returns each team's outcomes for a tie, and for the chasing side's winning and losing a super
// over.
fn level_outcomes(shown: Reply) -> List<Text> {
  List.filled_by(3, at => {
    outcomes = ["tie", "super_over_won", "super_over_lost"].map(
      field => outcome_at(shown, "teams.{at}.{field}")
    )
    "{shown.text_at("teams.{at}.team")}: {outcomes.join(", ")}"
  })
}

test "a chase shows that a super over can put out a team that a tie would put through" {
  with_server(() => {
    ann = new_organizer("ann")
    path = cup_before_last_match(ann, lions_lost_by: 10)
    supposed = chase_of(path, 3, "?first=Owls&runs=160")
    expect level_outcomes(supposed) == [
      "Lions: 2 eliminated, 2 eliminated, 1 qualified",
      "Foxes: 1 qualified, 1 qualified, 2 eliminated",
      "Owls: 3 eliminated, 3 eliminated, 3 eliminated",
    ]

    _ = enter_innings(ann, path, 3, innings("Owls", 160))
    expect chase_of(path, 3).body == supposed.body
    wait(5s)
    expect level_outcomes(chase_of(wet_cup(ann), 3)) == [
      "Lions: 2 eliminated, 1 qualified, 2 eliminated",
      "Foxes: 1 qualified, 2 eliminated, 1 qualified",
      "Owls: 3 eliminated, 3 eliminated, 3 eliminated",
    ]
  })
}

type Total = Int where 1 <= it <= 200

// The proofs stop at `chase.for_team`. This follows each kind of ending through the reply.
test "whichever way a chase ends, its reply had each team's outcome" (
  earlier: [Winner?; 5],
  is_home_first: Bool,
  runs: Total,
  length: Length,
  is_entered: Bool,
) {
  set_time_limit(5m)
  with_server(() => {
    ann = new_organizer("ann")
    path = create_cup(ann)
    for at, winner in earlier {
      expect send_result(ann, path, at + 1, winner).status() == 200
    }

    (first, chaser) = if is_home_first { ("Owls", "Foxes") } else { ("Foxes", "Owls") }
    batted = innings(first, runs, length.overs)
    if is_entered {
      expect enter_innings(ann, path, 6, batted, length.overs).status() == 200
    }

    query = if is_entered { "" } else { "?first={first}&runs={runs}&overs={length.overs}" }
    told = chase_of(path, 6, query)

    level = innings(chaser, runs, length.overs)
    target = scores(batted, innings(chaser, runs + 1, length.overs), length.overs)
    for (field, ending) in [
      ("short.0", scores(batted, innings(chaser, 0, length.overs), length.overs)),
      ("tie", scores(batted, level, length.overs)),
      ("super_over_won", scores(batted, level, length.overs, super_over: chaser)),
      ("super_over_lost", scores(batted, level, length.overs, super_over: first)),
      ("no_result", `{"no_result":true}`),
      ("reached.0.bands", target),
    ] {
      expect enter(ann, path, 6, ending).status() == 200
      rows = statuses(path)
      for at in 0..4 {
        var place = "teams.{at}.{field}"
        if ending == target { place += ".{told.int_at("{place}.size") - 1}" }
        expect rows[told.int_at("{place}.position") - 1]
          == "{told.text_at("teams.{at}.team")} {told.text_at("{place}.status")}"
      }
    }
  })
}
