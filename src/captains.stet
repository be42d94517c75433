// The only ways to reach captains' addresses, and what became of their mail. privacy.stet proves
// that no reply gives either away.
part of state

// Fails unless the caller is the tournament's organizer. A public route has no caller to pass.
pub fn State.captains_for(
  self,
  caller: SignedIn<Text>,
  id: Str,
) -> List<(Name, Email, MailStatus)> {
  tournament = error.found(@tournaments.get(id))
  if tournament.organizer != caller.id { fail error.forbidden() }
  teams = List.filled_by(tournament.teams.size, team => team)
  teams.map(
    team => (tournament.teams[team], @address_to_mail(id, team), @delivery(id, team).status())
  )
}

// package.stet keeps this and the next two for the mailer.
pub fn State.address_to_mail(self, id: Str, team: Team) -> Email {
  @captains.get((id, team)) else panic("each team has a captain")
}

// There's no row until a mail is queued.
pub fn State.delivery(self, id: Str, team: Team) -> Delivery {
  @deliveries.get((id, team)) else Delivery {}
}

pub fn State.edit_delivery(edit self, id: Str, team: Team, change: fn(edit Delivery)) {
  var delivery = @delivery(id, team)
  change(edit delivery)
  @deliveries.put((id, team), delivery)
}

pub spec fn State.has_captain(self, id: Str, team: Team) -> Bool {
  @captains.row((id, team)) is not none
}

pub fn State.set_captain(edit self, id: Str, team: Team, captain: Email) {
  @captains.put((id, team), captain)
}

pub fn State.remove_captains(edit self, id: Str) {
  _ = @captains.remove_range(:under(id))
  _ = @deliveries.remove_range(:under(id))
}
