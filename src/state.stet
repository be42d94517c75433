// The stored data, and the rules that every change to it follows.
import smtp
import unicode
import server/api_keys
import server/saved_state { Tx }
import server/store
import ./league { League, Team }

// A tournament's or a team's name. It's one line, since it's also put in plain-text mail.
pub type Name = Text
  where 1 <= it.char_count() <= 80 and not it.is_blank(), "must have 1 to 80 characters",
    not it.chars.any(c => c.is_unsafe_to_print() or c is '\n' | '\t'), "must be one plain line"

pub type Email = Text
  where smtp.Address.parse_international(it) is not none, "must be an email address"

// All of this but `organizer` is public. `revision` counts the changes to its results.
pub data Tournament {
  organizer: Text,
  name: Name,
  teams: List<Name>,
  league: League,
  revision: Int = 0,
} where teams.size == league.team_count

pub fn find_team(teams: [Name], name: Str) -> Team? {
  key = unicode.name_key(name)
  teams.find_where(team => unicode.name_key(team) == key)
}

pub data TournamentIndexes { organizer: store.Index<Text> }

pub TournamentIndexes is store.Indexes<Text, Tournament> {
  fn add_keys(edit self, _id: Text, tournament: Tournament) { @organizer.add(tournament.organizer) }
}

pub type State {
  pub tournaments: store.Table<Text, Tournament, store.InMemory, TournamentIndexes> = store.Table(),

  // By tournament and team. They're kept apart so that no view of a tournament can show them.
  pub captains: store.Table<(Text, Team), Email> = store.Table(),
}

pub State is store.Tables

pub const database = saved_state.Database<State>.new()

// Whether the change is made with one of this tournament's keys. The library refuses a change whose
// key has been revoked.
pub fn is_scorer(tx: Tx, id: Str) -> Bool {
  api_keys.list(tx.members, :team(id)).any(key => tx.user_id == "key:{key.id}")
}

pub State is saved_state.Stored {
  keeps_members = true
  keeps_jobs = true

  fn rules(before: State, after: State, edit tx: Tx) {
    State { tournaments, captains } = after  // A new table won't compile until it's listed here.

    is_allowed = tournaments.all_changes(before.tournaments, (id, was, now) => match (was, now) {
      (some(earlier), some(later)) => later.organizer == earlier.organizer
        and (earlier.organizer == tx.user_id or is_scorer(tx, id))
      else => (was else now)?.organizer == tx.user_id
    })

    tx.guard_rule("only its organizer or one of its scorers changes a tournament", is_allowed)

    // Cached scenarios would be stale if this broke.
    is_counted = tournaments.all_changes(before.tournaments, (_, was, now) => {
      (some(earlier), some(later)) = (was, now) else return true
      later == earlier or later.revision > earlier.revision
    })

    tx.guard_rule("each change to a tournament raises its revision", is_counted)

    own_captains = captains.all_changes(before.captains, ((id, _), _, _) => {
      (tournaments.get(id) else before.tournaments.get(id))?.organizer == tx.user_id
    })

    tx.guard_rule("only its organizer changes a tournament's captains", own_captains)

    within_quota = tournaments.count_by(it => it.organizer, tx.user_id) <= 1_000
    tx.guard_rule(
      "an organizer has at most 1,000 tournaments",
      within_quota,
      message: "You have too many tournaments.",
    )
  }
}
