// These tests break each rule in `State.rules` on purpose. The routes never do, so nothing else
// would notice if a rule were weakened or removed.
import ./samples { named, new_league }

// Returns whether the rules let `user_id` make this edit to a State in which Ann has a tournament.
fn is_allowed(user_id: Str, make_edit: fn(edit State)) -> Bool {
  var before = State {}
  add_tournament(edit before, "cup")
  var after = copy before, tx = saved_state.fake_tx(user_id, Moment.epoch())
  make_edit(edit after)
  saved_state.run_rules(before, after, edit tx)
  tx.broken_rule is none
}

fn add_tournament(edit state: State, id: Str) {
  state.tournaments.insert(id, named(new_league(2, 1)))
}

fn abandon_match(edit state: State, revision: Int) {
  _ = state.tournaments.update("cup", cup => {
    cup.league.matches[0].outcome = :no_result
    cup.revision = revision
  })
}

test "only its organizer changes a tournament or its captains, if it has no keys" {
  user = each("ann", "bo", "key:1", "")
  is_ann = user == "ann"
  expect is_allowed(user, state => abandon_match(edit state, revision: 1)) == is_ann
  expect is_allowed(user, state => state.tournaments.remove("cup")) == is_ann
  expect is_allowed(user, state => add_tournament(edit state, "shield")) == is_ann
  expect is_allowed(user, state => state.captains.put(("cup", 0), "a@example.com")) == is_ann
  expect not is_allowed(user, state => {
    _ = state.tournaments.update("cup", cup => {
      cup.organizer = "bo"
      cup.revision = 1
    })
  })
}

test "each change to a tournament raises its revision" {
  expect not is_allowed("ann", state => abandon_match(edit state, revision: 0))
}

test "an organizer has at most 1,000 tournaments" {
  expect is_allowed("ann", state => for i in 1..1_000 { add_tournament(edit state, "{i}") })
  expect not is_allowed("ann", state => for i in 1..1_001 { add_tournament(edit state, "{i}") })
}
