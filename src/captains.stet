// The only ways to reach captains' addresses. privacy.stet proves that no reply gives one away.
part of state

// Fails unless the caller is the tournament's organizer. A public route has no caller to pass.
pub fn State.captains_for(self, caller: SignedIn<Text>, id: Str) -> List<(Name, Email)> {
  tournament = error.found(@tournaments.get(id))
  if tournament.organizer != caller.id { fail error.forbidden() }
  teams = List.filled_by(tournament.teams.size, team => team)
  teams.map(team => (tournament.teams[team], @address_to_mail(id, team)))
}

// package.stet keeps this for the mailer.
pub fn State.address_to_mail(self, id: Str, team: Team) -> Email {
  @captains.get((id, team)) else panic("each team has a captain")
}

pub spec fn State.has_captain(self, id: Str, team: Team) -> Bool {
  @captains.row((id, team)) is not none
}

pub fn State.set_captain(edit self, id: Str, team: Team, captain: Email) {
  @captains.put((id, team), captain)
}

pub fn State.remove_captains(edit self, id: Str) { _ = @captains.remove_range(:under(id)) }
