// Proves that what's read of a tournament doesn't depend on any captain's address or mail, unless
// the caller is that captain's organizer. Nothing calls this code.
import error
import markup
import server/http { SignedIn }
import ./deliveries { Delivery }
import ./league { Team }
import ./replies
import ./state { Email, State, Tournament }
import ./views { TournamentView }

type Outcome<T> = replied(T) | refused(error.Error)

fn outcome<T>(reply: fn() -> T fails error.Error) -> Outcome<T> {
  :replied(reply() catch refusal { return :refused(refusal) })
}

// Add a field for each new public route. Scenarios and chases are worked out from `found` alone.
type Public {
  found: Outcome<Tournament>,
  tournament: Outcome<TournamentView>,
  page: Outcome<Html>,
  revision: Int?,
}

fn public_replies(state: State, id: Str) -> Public {
  Public {
    found: outcome(() => replies.find(state, id)),
    tournament: outcome(() => replies.tournament(state, id)),
    page: outcome(() => replies.page(state, id)),
    revision: replies.revision(state, id),
  }
}

pub fn captain_changes_no_public_reply(
  edit state: State,
  asked_id: Str,
  id: Str,
  team: Team,
  address: Email,
  delivery: Delivery,
) -> ProofOnly<Bool> fails nothing {
  claim result

  before = public_replies(state, asked_id)
  state.set_captain(id, team, address)
  state.edit_delivery(id, team, it => it = delivery)
  proof_only(identical(before, public_replies(state, asked_id)))
}

// `captains_for` is the only way in which a route can read either, so this covers new ones too.
pub fn captain_is_hidden_from_other_organizers(
  edit state: State,
  caller: SignedIn<Text>,
  asked_id: Str,
  id: Str,
  team: Team,
  address: Email,
  delivery: Delivery,
) -> ProofOnly<Bool> fails nothing {
  claim result

  if state.tournaments.get(id)?.organizer == caller.id { return proof_only(true) }

  before = (
    outcome(() => state.captains_for(caller, asked_id)),
    outcome(() => replies.captains(state, caller, asked_id)),
  )
  state.set_captain(id, team, address)
  state.edit_delivery(id, team, it => it = delivery)
  after = (
    outcome(() => state.captains_for(caller, asked_id)),
    outcome(() => replies.captains(state, caller, asked_id)),
  )
  proof_only(identical(before, after))
}
