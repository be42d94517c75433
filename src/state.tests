// These tests break each rule in `State.rules` on purpose. The routes never do, so nothing else
// would notice if a rule were weakened or removed.
import ./league { Outcome }
import ./overs { Balls, Overs }
import ./samples { innings, named, new_league, played }
import ./scorecard { Innings }

// Returns whether the rules let `user_id` make this edit to a State in which Ann has a tournament.
fn is_allowed(user_id: Str, make_edit: fn(edit State)) -> Bool {
  broken_rule(user_id, make_edit) is none
}

fn broken_rule(user_id: Str, make_edit: fn(edit State)) -> Text? {
  var before = State {}
  add_tournament(edit before, "cup")
  var after = copy before, tx = saved_state.fake_tx(user_id, Moment.epoch())
  make_edit(edit after)
  saved_state.run_rules(before, after, edit tx)
  tx.broken_rule.map(rule => "{rule.text()}")
}

fn add_tournament(edit state: State, id: Str, cup: Tournament = named(new_league(2, 1))) {
  state.tournaments.insert(id, cup)
  for team in 0..cup.teams.size { state.captains.insert((id, team), "captain@example.com") }
}

fn abandon_match(edit state: State, revision: Int) {
  _ = state.tournaments.update("cup", cup => {
    cup.league.matches[0].outcome = :no_result
    cup.revision = revision
  })
}

test "only its organizer changes a tournament or its captains, if it has no keys" {
  user = each("ann", "bo", "key:1", "")
  is_ann = user == "ann"
  expect is_allowed(user, state => abandon_match(edit state, revision: 1)) == is_ann
  expect is_allowed(user, state => state.tournaments.remove("cup")) == is_ann
  expect is_allowed(user, state => add_tournament(edit state, "shield")) == is_ann
  expect is_allowed(user, state => state.captains.put(("cup", 0), "a@example.com")) == is_ann
  expect not is_allowed(user, state => {
    _ = state.tournaments.update("cup", cup => {
      cup.organizer = "bo"
      cup.revision = 1
    })
  })
}

test "each change to a tournament raises its revision" {
  expect not is_allowed("ann", state => abandon_match(edit state, revision: 0))
}

test "an organizer has at most 1,000 tournaments" {
  expect is_allowed("ann", state => for i in 1..1_000 { add_tournament(edit state, "{i}") })
  expect not is_allowed("ann", state => for i in 1..1_001 { add_tournament(edit state, "{i}") })
}

// Returns the rule that Ann would break by this edit of her tournament.
fn broken_by(change: fn(edit Tournament)) -> Text? {
  broken_rule("ann", state => {
    _ = state.tournaments.update("cup", cup => {
      change(edit cup)
      cup.revision += 1
    })
  })
}

test "a new tournament's matches are between its teams" {
  (home, away) = each((0, 2), (2, 0), (-1, 0), (0, -1))
  expect broken_rule("ann", state => {
    add_tournament(edit state, "shield")
    _ = state.tournaments.update("shield", shield => {
      shield.league.matches[0] = league.Match { home, away }
    })
  }) == "a new tournament's matches are between its teams"
}

test "a tournament's format never changes" {
  rule = "a tournament's teams, overs, places and schedule never change"
  expect broken_by(cup => cup.teams.swap(0, 1)) == rule
  expect broken_by(cup => cup.league.quota = Overs { balls: 60 }) == rule
  expect broken_by(cup => cup.league.places = 2) == rule
  expect broken_by(cup => cup.league.matches.clear()) == rule
  expect broken_by(cup => cup.league.matches[0].home = 2) == rule
  expect broken_by(cup => cup.league.matches[0].away = 2) == rule
}

test "a result is only saved if it could have happened" {
  expect broken_by(cup => cup.league.matches[0].outcome = played(true, innings(9), innings(8)))
    is none

  outcome: Outcome = each(
    played(true, innings(9), innings(8, 0, is_all_out: true)),
    played(true, innings(9), innings(8, 119)),
    played(true, innings(757), innings(8)),
    played(true, innings(9), innings(22)),
    played(true, innings(9, 126), innings(8, 126), Overs { balls: 126 }),
  )
  expect broken_by(cup => cup.league.matches[0].outcome = outcome)
    == "a result is only saved if it could have happened"
}

test "a super over is only saved if the totals were level" {
  runs = each(149, 150, 151)
  outcome = played(true, innings(150), innings(runs), super_over: each(league.Side.all))
  expect broken_by(cup => cup.league.matches[0].outcome = outcome)
    == if runs == 150 { none } else { some("a result is only saved if it could have happened") }
}

test "a result that an earlier release accepted may stay, but excuses no other" {
  mistyped = played(true, innings(150), each(innings(251, 90), innings(151, 11), innings(241)))
  var before = State {}, cup = named(new_league(3, 1))
  cup.league.matches[0].outcome = mistyped
  add_tournament(edit before, "cup", cup)

  outcome: Outcome = each(:no_result, mistyped)
  var after = copy before, tx = saved_state.fake_tx("ann", Moment.epoch())
  cup.league.matches[1].outcome = outcome
  cup.revision += 1
  after.tournaments.put("cup", cup)
  saved_state.run_rules(before, after, edit tx)
  expect (tx.broken_rule is none) == (outcome is :no_result)
}

fn break_after(first: Innings, balls: Balls = 120) -> Break {
  Break { is_home_first: true, quota: Overs { balls }, first }
}

test "a first innings is only saved if it could have happened, in a match with no result yet" {
  rule = "a first innings is only saved if it could have happened, in a match with no result yet"
  sound = break_after(innings(160))
  expect broken_by(cup => cup.breaks[0] = sound) is none
  for unsound in [
    break_after(innings(757)),
    break_after(innings(9, 119)),
    break_after(innings(9, 126), 126),
  ] {
    expect broken_by(cup => cup.breaks[0] = unsound) == rule
  }

  expect broken_by(cup => cup.breaks[1] = sound) == rule

  var before = State {}, cup = named(new_league(2, 1))
  cup.breaks[0] = sound
  expect broken_rule("ann", state => add_tournament(edit state, "shield", cup)) == rule

  add_tournament(edit before, "cup", cup)
  var after = copy before, tx = saved_state.fake_tx("ann", Moment.epoch())
  abandon_match(edit after, revision: 1)
  saved_state.run_rules(before, after, edit tx)
  expect tx.broken_rule.map(broken => "{broken.text()}") == rule
}

test "a change of first innings changes no result" {
  var before = State {}
  add_tournament(edit before, "cup", named(new_league(3, 1)))

  var after = copy before, tx = saved_state.fake_tx("ann", Moment.epoch())
  abandon_match(edit after, revision: 1)
  _ = after.tournaments.update("cup", it => it.breaks[1] = break_after(innings(160)))
  saved_state.run_rules(before, after, edit tx)
  expect tx.broken_rule.map(rule => "{rule.text()}")
    == "a change of first innings changes no result"
}

test "each team has a captain" {
  expect broken_rule("ann", state => state.captains.remove(("cup", 1)))
    == "a captain is only removed with the tournament"
  expect broken_rule("ann", state => {
    add_tournament(edit state, "shield")
    state.captains.remove(("shield", each(0, 1)))
  }) == "each team starts with a captain"
}

test "any change queues a mail to each captain for each result that it edits, and no other mail" {
  var before = State {}
  for id in ["cup", "shield"] { add_tournament(edit before, id, named(new_league(3, 1))) }

  edited = each(0..=3)
  var after = copy before, tx = saved_state.fake_tx("ann", Moment.epoch())
  _ = after.tournaments.update("cup", cup => {
    for at in 0..edited { cup.league.matches[at].outcome = :no_result }
    cup.revision += 1
  })

  saved_state.run_rules(before, after, edit tx)
  expect tx.broken_rule is none
  expect mailing.count_waiting(tx, "cup") == 3 * edited and mailing.count_waiting(tx, "shield") == 0
}

test "once there's been a result, an address can't change without a new mail" {
  (revision, is_mailed) = (each(0, 1), each(false, true))
  var before = State {}
  add_tournament(edit before, "cup", Tournament { ..named(new_league(2, 1)), revision })

  var after = copy before, tx = saved_state.fake_tx("ann", Moment.epoch())
  after.set_captain("cup", 1, "new@example.com")
  after.edit_delivery("cup", if is_mailed { 1 } else { 0 }, delivery => delivery.add_mail())
  saved_state.run_rules(before, after, edit tx)
  expect (tx.broken_rule is none) == (revision == 0 or is_mailed)
}

test "no mail is on record for a captain who isn't there" {
  expect broken_rule("ann", state => state.edit_delivery("shield", 0, it => it.add_mail()))
    == "a captain's mail is on record for as long as the captain is"
}

test "a captain from before mail was on record can be mailed without a change of address" {
  var state = State {}, tx = saved_state.fake_tx("ann", Moment.epoch())
  add_tournament(edit state, "cup", Tournament { ..named(new_league(2, 1)), revision: 1 })
  expect state.delivery("cup", 1).status() is :unqueued

  for _ in 0..2 {
    mailing.readdress(edit state, edit tx, "cup", 1, "captain@example.com")
  }

  expect state.delivery("cup", 1).status() is :waiting and mailing.count_waiting(tx, "cup") == 1
}
