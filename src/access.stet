// Who may change a tournament. Anyone may read one, so a refusal needn't hide that it exists.
import error
import ./state { State, Tournament }

// Returns the tournament, or fails unless this user is its organizer.
pub fn as_organizer(state: State, user_id: Str, id: Str) -> Tournament {
  claim if succeeds {
    result.organizer == user_id and state.tournaments.row(id) == result
  }

  tournament = error.found(state.tournaments.get(id))
  if tournament.organizer != user_id { fail error.forbidden() }
  tournament
}
