// The stored data, and the rules that every change to it follows.
part captains

import error
import smtp
import unicode
import server/api_keys
import server/http { SignedIn }
import server/saved_state { Tx }
import server/store
import ./breaks { Break }
import ./deliveries { Delivery, MailStatus }
import ./league { League, Match, Team }
import ./mailing
import ./overs { Overs }

// A tournament's or a team's name. It's one line, since it's also put in plain-text mail.
pub type Name = Text
  where 1 <= it.char_count() <= 80 and not it.is_blank(), "must have 1 to 80 characters",
    not it.chars.any(c => c.is_unsafe_to_print() or c is '\n' | '\t'), "must be one plain line"

pub type Email = Text
  where smtp.Address.parse_international(it) is not none, "must be an email address"

// All of this but `organizer` is public. `breaks` has the matches at their innings break, by their
// positions. It's kept out of `league`, which is all that the table and the scenarios come from.
// `revision` counts the changes to either.
pub data Tournament {
  organizer: Text,
  name: Name,
  teams: List<Name>,
  league: League,
  revision: Int = 0,
  breaks: Map<Int, Break> = Map(),
} where teams.size == league.team_count

// Whether a result or a first innings was ever entered. It may since have been withdrawn.
pub fn Tournament.has_had_scores(self) -> Bool { @revision > 0 }

fn Tournament.has_same_scores(self, other: Tournament) -> Bool {
  @league.matches == other.league.matches and @breaks == other.breaks
}

// Whether the two have the same teams, overs, places and schedule.
fn Tournament.has_same_format(self, other: Tournament) -> Bool {
  (ours, theirs) = (@league.matches, other.league.matches)
  @teams == other.teams
    and @league.quota == other.league.quota
    and @league.places == other.league.places
    and ours.size == theirs.size
    and every at, fixture in ours {
      fixture.home == theirs[at].home and fixture.away == theirs[at].away
    }
}

fn Tournament.has_only_possible_changes(self, earlier: Tournament) -> Bool {
  every at, fixture in @league.matches {
    earlier.league.matches.get(at) == some(fixture)
      or (fixture.outcome?.is_possible(@league.quota) else true)
  }
}

fn Tournament.has_only_possible_breaks(self, earlier: Tournament) -> Bool {
  every at, entered in @breaks {
    fixture = @league.matches.get(at)
    (earlier.breaks.get(at) == some(entered) and earlier.league.matches.get(at) == fixture)
      or (fixture is some(Match { outcome: none, .. }) and entered.is_possible(@league.quota))
  }
}

fn Tournament.has_same_breaks_in_unchanged_matches(self, earlier: Tournament) -> Bool {
  every at, fixture in @league.matches {
    earlier.league.matches.get(at) != some(fixture) or @breaks.get(at) == earlier.breaks.get(at)
  }
}

// Returns the matches at their break with their positions, in the schedule's order.
pub fn Tournament.breaks_in_order(self) -> List<(Int, Break)> {
  @breaks.map((at, entered) => (at, entered)).sorted_by(((at, _)) => at)
}

// Returns the overs of the match at this position, as its saved result or first innings has them.
// With no saved scores, they're the tournament's.
pub fn Tournament.saved_quota(self, at: Int) -> Overs {
  if @league.matches[at].outcome is some(:played(played)) { return played.card.quota }
  @breaks.get(at)?.quota else @league.quota
}

// Returns the position of the match with this number, or fails if there's none.
pub fn Tournament.find_match(self, number: Int) -> Int {
  if not (1 <= number <= @league.matches.size) { fail error.not_found() }
  number - 1
}

pub fn find_team(teams: [Name], name: Str) -> Team? {
  key = unicode.name_key(name)
  teams.find_where(team => unicode.name_key(team) == key)
}

pub data TournamentIndexes { organizer: store.Index<Text> }

pub TournamentIndexes is store.Indexes<Text, Tournament> {
  fn add_keys(edit self, _id: Text, tournament: Tournament) { @organizer.add(tournament.organizer) }
}

pub type State {
  pub tournaments: store.Table<Text, Tournament, store.InMemory, TournamentIndexes> = store.Table(),

  // By tournament and team. Other modules only reach them through captains.stet.
  captains: store.Table<(Text, Team), Email> = store.Table(),
  deliveries: store.Table<(Text, Team), Delivery> = store.Table(),
}

pub State is store.Tables

pub const database = saved_state.Database<State>.new()

fn State.has_captains(self, id: Str, team_count: Size) -> Bool {
  every team in 0..team_count { @captains.has((id, team)) }
}

fn State.has_new_mail(self, before: State, id: Str, team: Team) -> Bool {
  delivery = @delivery(id, team)
  delivery.queued > before.delivery(id, team).queued and delivery.status() is :waiting
}

// Whether the change is made with one of this tournament's keys. The library refuses a change whose
// key has been revoked.
pub fn is_scorer(tx: Tx, id: Str) -> Bool {
  api_keys.list(tx.members, :team(id)).any(key => tx.user_id == "key:{key.id}")
}

pub State is saved_state.Stored {
  keeps_members = true
  keeps_jobs = true

  // Every change passes through here, whichever route made it.
  fn add_to_change(before: State, edit after: State, edit tx: Tx) {
    tournaments = copy after.tournaments
    _ = tournaments.all_changes(before.tournaments, (id, was, now) => {
      if (was, now) is (some(earlier), some(later)) {
        mailing.notify_captains(edit after, edit tx, id, earlier, later)
      }

      true
    })
  }

  fn rules(before: State, after: State, edit tx: Tx) {
    // A new table won't compile until it's listed here.
    State { tournaments, captains, deliveries } = after

    is_allowed = tournaments.all_changes(before.tournaments, (id, was, now) => match (was, now) {
      (some(earlier), some(later)) => later.organizer == earlier.organizer
        and (earlier.organizer == tx.user_id or is_scorer(tx, id))
      else => (was else now)?.organizer == tx.user_id
    })

    kept_is_allowed =
      tx.keeps_rule("only its organizer or one of its scorers changes a tournament", is_allowed)
    proved require kept_is_allowed

    // Cached scenarios would be stale if this broke.
    revision_rises = tournaments.all_changes(before.tournaments, (_, was, now) => {
      (some(earlier), some(later)) = (was, now) else return true
      later == earlier or later.revision > earlier.revision
    })

    kept_revision_rises =
      tx.keeps_rule("each change to a tournament raises its revision", revision_rises)
    proved require kept_revision_rises

    teams_are_known = tournaments.all_changes(before.tournaments, (_, was, now) => {
      (none, some(created)) = (was, now) else return true
      created.league.has_only_its_teams()
    })

    kept_teams_are_known =
      tx.keeps_rule("a new tournament's matches are between its teams", teams_are_known)
    proved require kept_teams_are_known

    is_fixed = tournaments.all_changes(before.tournaments, (_, was, now) => {
      (some(earlier), some(later)) = (was, now) else return true
      later.has_same_format(earlier)
    })

    kept_is_fixed =
      tx.keeps_rule("a tournament's teams, overs, places and schedule never change", is_fixed)
    proved require kept_is_fixed

    // A result that an earlier release accepted stays until it's corrected.
    scores_are_possible = tournaments.all_changes(before.tournaments, (_, was, now) => {
      later = now else return true
      earlier = was else return later.league.has_possible_results()
      later.has_only_possible_changes(earlier)
    })

    kept_scores_are_possible =
      tx.keeps_rule("a result is only saved if it could have happened", scores_are_possible)
    proved require kept_scores_are_possible

    breaks_are_possible = tournaments.all_changes(before.tournaments, (_, was, now) => {
      later = now else return true
      earlier = was else return later.breaks.is_empty()
      later.has_only_possible_breaks(earlier)
    })

    kept_breaks_are_possible = tx.keeps_rule(
      "a first innings is only saved if it could have happened, in a match with no result yet",
      breaks_are_possible,
    )
    proved require kept_breaks_are_possible

    // The table and the scenarios come from the league and the teams alone.
    breaks_move_nothing = tournaments.all_changes(before.tournaments, (_, was, now) => {
      (some(earlier), some(later)) = (was, now) else return true
      later.league == earlier.league or later.has_same_breaks_in_unchanged_matches(earlier)
    })

    kept_breaks_move_nothing =
      tx.keeps_rule("a change of first innings changes no result", breaks_move_nothing)
    proved require kept_breaks_move_nothing

    // A rule can only count the queue, so older mail that's still waiting counts too.
    is_mailed = tournaments.all_changes(before.tournaments, (id, was, now) => {
      (some(earlier), some(later)) = (was, now) else return true
      later.has_same_scores(earlier) or mailing.count_waiting(tx, id) >= later.teams.size
    })

    tx.guard_rule("a change of scores leaves a mail waiting for each captain", is_mailed)

    // Otherwise the organizer could be shown `sent` for old scenarios, or for an old address.
    scores_are_news = tournaments.all_changes(before.tournaments, (id, was, now) => {
      (some(earlier), some(later)) = (was, now) else return true
      later.has_same_scores(earlier)
        or every team in 0..later.teams.size { after.has_new_mail(before, id, team) }
    })

    addresses_are_news = captains.all_changes(before.captains, ((id, team), was, now) => {
      was is none
        or now is none
        or tournaments.get(id)?.has_had_scores() != true
        or after.has_new_mail(before, id, team)
    })

    tx.guard_rule(
      "a change of scores or of address puts a captain's earlier mail out of date",
      scores_are_news and addresses_are_news,
    )

    are_captains = deliveries.all_changes(
      before.deliveries,
      (key, _, now) => (now is not none) == captains.has(key),
    )
    tx.guard_rule("a captain's mail is on record for as long as the captain is", are_captains)

    own_captains = captains.all_changes(before.captains, ((id, _), _, _) => {
      (tournaments.get(id) else before.tournaments.get(id))?.organizer == tx.user_id
    })

    kept_own_captains =
      tx.keeps_rule("only its organizer changes a tournament's captains", own_captains)
    proved require kept_own_captains

    // A mail can't be sent without an address.
    has_captains = tournaments.all_changes(before.tournaments, (id, was, now) => {
      (none, some(created)) = (was, now) else return true
      after.has_captains(id, created.teams.size)
    })

    kept_has_captains = tx.keeps_rule("each team starts with a captain", has_captains)
    proved require kept_has_captains

    captains_stay = captains.all_changes(
      before.captains,
      ((id, _), _, now) => now is not none or not tournaments.has(id),
    )
    kept_captains_stay =
      tx.keeps_rule("a captain is only removed with the tournament", captains_stay)
    proved require kept_captains_stay

    within_quota = tournaments.count_by(it => it.organizer, tx.user_id) <= 1_000
    tx.guard_rule(
      "an organizer has at most 1,000 tournaments",
      within_quota,
      message: "You have too many tournaments.",
    )
  }
}
