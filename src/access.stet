// Who may change a tournament. Anyone may read one, so a refusal needn't hide that it exists.
import error
import server/saved_state { Tx }
import ./state { State, Tournament, is_scorer }

// Returns the tournament, or fails unless this user is its organizer.
pub fn as_organizer(state: State, user_id: Str, id: Str) -> Tournament {
  claim if succeeds {
    result.organizer == user_id and state.tournaments.row(id) == result
  }

  tournament = error.found(state.tournaments.get(id))
  if tournament.organizer != user_id { fail error.forbidden() }
  tournament
}

// Returns the tournament, or fails unless the change is by its organizer or one of its scorers.
pub fn as_scorer(state: State, tx: Tx, id: Str) -> Tournament {
  if is_scorer(tx, id) {
    error.found(state.tournaments.get(id))
  } else {
    as_organizer(state, tx.user_id, id)
  }
}
