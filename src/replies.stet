// What's read of one tournament, as functions of the stored data. privacy.stet proves that they
// show a captain's address and mail only to the organizer, so put new logic here and not in a
// handler.
import error
import json { Json }
import markup
import server/http { SignedIn }
import ./deliveries { MailStatus }
import ./state { Email, Name, State, Tournament }
import ./table_page
import ./views { TournamentView }

pub fn find(state: State, id: Str) -> Tournament { error.found(state.tournaments.get(id)) }

pub fn tournament(state: State, id: Str) -> TournamentView {
  views.of_tournament(id, find(state, id))
}

pub fn page(state: State, id: Str) -> Html { table_page.render(find(state, id)) }

// Spectators are sent an event whenever this changes.
pub fn revision(state: State, id: Str) -> Int? { state.tournaments.get(id)?.revision }

pub data Contact is Json { name: Name, captain: Email, mail: MailStatus }
pub data Captains is Json { teams: List<Contact> }

pub fn captains(state: State, caller: SignedIn<Text>, id: Str) -> Captains {
  Captains {
    teams: state.captains_for(caller, id)
      .map(((name, captain, mail)) => Contact { name, captain, mail }),
  }
}
