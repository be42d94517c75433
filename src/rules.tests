// These tests break each rule in `State.rules` on purpose. The routes never do, so nothing else
// would notice if a rule were weakened or removed.
import ./league { Outcome }
import ./overs { Balls, Overs }
import ./samples { innings, named, new_league, played }
import ./scorecard { Innings }

fn add_tournament(edit state: State, id: Str, cup: Tournament = named(new_league(2, 1))) {
  state.tournaments.insert(id, cup)
  for team in 0..cup.teams.size { state.captains.insert((id, team), "captain@example.com") }
}

// Returns a State in which Ann has this tournament, whose id is "cup".
fn with_cup(cup: Tournament = named(new_league(2, 1))) -> State {
  var state = State {}
  add_tournament(edit state, "cup", cup)
  state
}

// Makes the edit as `user_id`, and returns the change once the rules have been run on it.
fn run_change(before: State, user_id: Str, make_edit: fn(edit State)) -> Tx {
  var after = copy before, tx = saved_state.fake_tx(user_id, Moment.epoch())
  make_edit(edit after)
  saved_state.run_rules(before, after, edit tx)
  tx
}

fn broken_rule(
  before: State = with_cup(),
  user_id: Str = "ann",
  make_edit: fn(edit State),
) -> Text? {
  run_change(before, user_id, make_edit).broken_rule.map(rule => "{rule.text()}")
}

fn is_allowed(user_id: Str, make_edit: fn(edit State)) -> Bool {
  broken_rule(user_id: user_id, make_edit) is none
}

// Edits the cup, and raises its revision.
fn edit_cup(edit state: State, change: fn(edit Tournament)) {
  _ = state.tournaments.update("cup", cup => {
    change(edit cup)
    cup.revision += 1
  })
}

// Returns the rule that Ann would break by this edit of her cup.
fn broken_by(before: State = with_cup(), change: fn(edit Tournament)) -> Text? {
  broken_rule(before, state => edit_cup(edit state, change))
}

fn abandon_match(edit cup: Tournament) { cup.league.matches[0].outcome = :no_result }

test "only its organizer changes a tournament or its captains, if it has no keys" {
  user = each("ann", "bo", "key:1", "")
  is_ann = user == "ann"
  expect is_allowed(user, state => edit_cup(edit state, abandon_match)) == is_ann
  expect is_allowed(user, state => state.tournaments.remove("cup")) == is_ann
  expect is_allowed(user, state => add_tournament(edit state, "shield")) == is_ann
  expect is_allowed(user, state => state.captains.put(("cup", 0), "a@example.com")) == is_ann
  expect not is_allowed(user, state => edit_cup(edit state, cup => cup.organizer = "bo"))
}

test "each change to a tournament raises its revision" {
  expect broken_rule(state => _ = state.tournaments.update("cup", abandon_match))
    == "each change to a tournament raises its revision"
}

test "an organizer has at most 1,000 tournaments" {
  expect is_allowed("ann", state => for i in 1..1_000 { add_tournament(edit state, "{i}") })
  expect not is_allowed("ann", state => for i in 1..1_001 { add_tournament(edit state, "{i}") })
}

test "a new tournament's matches are between its teams" {
  (home, away) = each((0, 2), (2, 0), (-1, 0), (0, -1))
  expect broken_rule(state => {
    add_tournament(edit state, "shield")
    _ = state.tournaments.update("shield", shield => {
      shield.league.matches[0] = league.Match { home, away }
    })
  }) == "a new tournament's matches are between its teams"
}

test "a tournament's format never changes" {
  rule = "a tournament's teams, overs, places and schedule never change"
  expect broken_by(cup => cup.teams.swap(0, 1)) == rule
  expect broken_by(cup => cup.league.quota = Overs { balls: 60 }) == rule
  expect broken_by(cup => cup.league.places = 2) == rule
  expect broken_by(cup => cup.league.matches.clear()) == rule
  expect broken_by(cup => cup.league.matches[0].home = 2) == rule
  expect broken_by(cup => cup.league.matches[0].away = 2) == rule
}

test "a result is only saved if it could have happened" {
  expect broken_by(cup => cup.league.matches[0].outcome = played(true, innings(9), innings(8)))
    is none

  outcome: Outcome = each(
    played(true, innings(9), innings(8, 0, is_all_out: true)),
    played(true, innings(9), innings(8, 119)),
    played(true, innings(757), innings(8)),
    played(true, innings(9), innings(22)),
    played(true, innings(9, 126), innings(8, 126), Overs { balls: 126 }),
  )
  expect broken_by(cup => cup.league.matches[0].outcome = outcome)
    == "a result is only saved if it could have happened"
}

test "a super over is only saved if the totals were level" {
  runs = each(149, 150, 151)
  outcome = played(true, innings(150), innings(runs), super_over: each(league.Side.all))
  expect broken_by(cup => cup.league.matches[0].outcome = outcome)
    == if runs == 150 { none } else { some("a result is only saved if it could have happened") }
}

test "a result that an earlier release accepted may stay, but excuses no other" {
  mistyped = played(true, innings(150), each(innings(251, 90), innings(151, 11), innings(241)))
  var saved = named(new_league(3, 1))
  saved.league.matches[0].outcome = mistyped

  outcome: Outcome = each(:no_result, mistyped)
  broken = broken_by(with_cup(saved), cup => cup.league.matches[1].outcome = outcome)
  expect (broken is none) == (outcome is :no_result)
}

fn break_after(first: Innings, balls: Balls = 120) -> Break {
  Break { is_home_first: true, quota: Overs { balls }, first }
}

test "a first innings is only saved if it could have happened, in a match with no result yet" {
  rule = "a first innings is only saved if it could have happened, in a match with no result yet"
  sound = break_after(innings(160))
  expect broken_by(cup => cup.breaks[0] = sound) is none
  for unsound in [
    break_after(innings(757)),
    break_after(innings(9, 119)),
    break_after(innings(9, 126), 126),
  ] {
    expect broken_by(cup => cup.breaks[0] = unsound) == rule
  }

  expect broken_by(cup => cup.breaks[1] = sound) == rule

  var at_break = named(new_league(2, 1))
  at_break.breaks[0] = sound
  expect broken_rule(state => add_tournament(edit state, "shield", at_break)) == rule
  expect broken_by(with_cup(at_break), abandon_match) == rule
}

test "a change of first innings changes no result" {
  broken = broken_by(with_cup(named(new_league(3, 1))), cup => {
    abandon_match(edit cup)
    cup.breaks[1] = break_after(innings(160))
  })

  expect broken == "a change of first innings changes no result"
}

test "each team has a captain" {
  expect broken_rule(state => state.captains.remove(("cup", 1)))
    == "a captain is only removed with the tournament"
  expect broken_rule(state => {
    add_tournament(edit state, "shield")
    state.captains.remove(("shield", each(0, 1)))
  }) == "each team starts with a captain"
}

test "any change queues a mail to each captain for each result that it edits, and no other mail" {
  var before = with_cup(named(new_league(3, 1)))
  add_tournament(edit before, "shield", named(new_league(3, 1)))

  edited = each(0..=3)
  tx = run_change(before, "ann", state => edit_cup(edit state, cup => {
    for at in 0..edited { cup.league.matches[at].outcome = :no_result }
  }))

  expect tx.broken_rule is none
  expect mailing.count_waiting(tx, "cup") == 3 * edited and mailing.count_waiting(tx, "shield") == 0
}

test "once there's been a result, an address can't change without a new mail" {
  (revision, is_mailed) = (each(0, 1), each(false, true))
  before = with_cup(Tournament { ..named(new_league(2, 1)), revision })
  broken = broken_rule(before, state => {
    state.set_captain("cup", 1, "new@example.com")
    state.edit_delivery("cup", if is_mailed { 1 } else { 0 }, delivery => delivery.add_mail())
  })

  expect (broken is none) == (revision == 0 or is_mailed)
}

test "no mail is on record for a captain who isn't there" {
  expect broken_rule(state => state.edit_delivery("shield", 0, it => it.add_mail()))
    == "a captain's mail is on record for as long as the captain is"
}

test "a captain from before mail was on record can be mailed without a change of address" {
  var state = with_cup(Tournament { ..named(new_league(2, 1)), revision: 1 })
  var tx = saved_state.fake_tx("ann", Moment.epoch())
  expect state.delivery("cup", 1).status() is :unqueued

  for _ in 0..2 {
    mailing.readdress(edit state, edit tx, "cup", 1, "captain@example.com")
  }

  expect state.delivery("cup", 1).status() is :waiting and mailing.count_waiting(tx, "cup") == 1
}
