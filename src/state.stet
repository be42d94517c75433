// The stored data. rules.stet has the rules that every change to it follows.
part captains, rules

import error
import smtp
import unicode
import server/api_keys
import server/http { SignedIn }
import server/saved_state { Tx }
import server/store
import ./breaks { Break }
import ./deliveries { Delivery, MailStatus }
import ./league { League, Match, Team }
import ./mailing
import ./overs { Overs }

// A tournament's or a team's name. It's one line, since it's also put in plain-text mail.
pub type Name = Text
  where 1 <= it.char_count() <= 80 and not it.is_blank(), "must have 1 to 80 characters",
    not it.chars.any(c => c.is_unsafe_to_print() or c is '\n' | '\t'), "must be one plain line"

pub type Email = Text
  where smtp.Address.parse_international(it) is not none, "must be an email address"

// All of this but `organizer` is public. `breaks` has the matches at their innings break, by their
// positions. It's kept out of `league`, which is all that the table and the scenarios come from.
// `revision` counts the changes to either.
pub data Tournament {
  organizer: Text,
  name: Name,
  teams: List<Name>,
  league: League,
  revision: Int = 0,
  breaks: Map<Int, Break> = Map(),
} where teams.size == league.team_count

// Whether a result or a first innings was ever entered. It may since have been withdrawn.
pub fn Tournament.has_had_scores(self) -> Bool { @revision > 0 }

// Returns the matches at their break with their positions, in the schedule's order.
pub fn Tournament.breaks_in_order(self) -> List<(Int, Break)> {
  @breaks.map((at, entered) => (at, entered)).sorted_by(((at, _)) => at)
}

// Returns the overs of the match at this position, as its saved result or first innings has them.
// With no saved scores, they're the tournament's.
pub fn Tournament.saved_quota(self, at: Int) -> Overs {
  if @league.matches[at].outcome is some(:played(played)) { return played.card.quota }
  @breaks.get(at)?.quota else @league.quota
}

// Returns the position of the match with this number, or fails if there's none.
pub fn Tournament.find_match(self, number: Int) -> Int {
  if not (1 <= number <= @league.matches.size) { fail error.not_found() }
  number - 1
}

pub fn find_team(teams: [Name], name: Str) -> Team? {
  key = unicode.name_key(name)
  teams.find_where(team => unicode.name_key(team) == key)
}

pub data TournamentIndexes { organizer: store.Index<Text> }

pub TournamentIndexes is store.Indexes<Text, Tournament> {
  fn add_keys(edit self, _id: Text, tournament: Tournament) { @organizer.add(tournament.organizer) }
}

pub type State {
  pub tournaments: store.Table<Text, Tournament, store.InMemory, TournamentIndexes> = store.Table(),

  // By tournament and team. Other modules only reach them through captains.stet.
  captains: store.Table<(Text, Team), Email> = store.Table(),
  deliveries: store.Table<(Text, Team), Delivery> = store.Table(),
}

pub State is store.Tables

pub const database = saved_state.Database<State>.new()

// Whether the change is made with one of this tournament's keys. The library refuses a change whose
// key has been revoked.
pub fn is_scorer(tx: Tx, id: Str) -> Bool {
  api_keys.list(tx.members, :team(id)).any(key => tx.user_id == "key:{key.id}")
}
