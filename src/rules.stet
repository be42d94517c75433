// The rules that every change to the stored data has to pass, whichever route or job made it.
part of state

pub State is saved_state.Stored {
  keeps_members = true
  keeps_jobs = true

  // Queues the mail for each result or first innings that the change edits.
  fn add_to_change(before: State, edit after: State, edit tx: Tx) {
    tournaments = copy after.tournaments
    _ = tournaments.all_changes(before.tournaments, (id, was, now) => {
      if (was, now) is (some(earlier), some(later)) {
        mailing.notify_captains(edit after, edit tx, id, earlier, later)
      }

      true
    })
  }

  fn rules(before: State, after: State, edit tx: Tx) {
    // A new table won't compile until it's listed here.
    State { tournaments: _, captains: _, deliveries: _ } = after

    // These are proved of every route and job, and checked at run time too. A `proved require` only
    // covers the routes if it's written here, and not in a helper.

    // Access.
    kept_access = tx.keeps_rule(
      "only its organizer or one of its scorers changes a tournament",
      is_by_organizer_or_scorer(before, after, tx),
    )
    proved require kept_access

    kept_own_captains = tx.keeps_rule(
      "only its organizer changes a tournament's captains",
      changes_only_own_captains(before, after, tx),
    )
    proved require kept_own_captains

    // The format.
    kept_known_teams = tx.keeps_rule(
      "a new tournament's matches are between its teams",
      after.all_new(before, (_, created) => created.league.has_only_its_teams()),
    )
    proved require kept_known_teams

    kept_format = tx.keeps_rule(
      "a tournament's teams, overs, places and schedule never change",
      after.all_edits(before, (_, earlier, later) => later.has_same_format(earlier)),
    )
    proved require kept_format

    // Scores.
    kept_revisions = tx.keeps_rule(
      "each change to a tournament raises its revision",
      revisions_rise(before, after),
    )
    proved require kept_revisions

    kept_possible_results = tx.keeps_rule(
      "a result is only saved if it could have happened",
      results_are_possible(before, after),
    )
    proved require kept_possible_results

    kept_possible_breaks = tx.keeps_rule(
      "a first innings is only saved if it could have happened, in a match with no result yet",
      breaks_are_possible(before, after),
    )
    proved require kept_possible_breaks

    kept_other_results = tx.keeps_rule(
      "a change of first innings changes no result",
      breaks_move_nothing(before, after),
    )
    proved require kept_other_results

    // Captains, without whose addresses a mail can't be sent.
    kept_first_captains = tx.keeps_rule(
      "each team starts with a captain",
      after.all_new(before, (id, created) => after.has_captains(id, created.teams.size)),
    )
    proved require kept_first_captains

    kept_captains =
      tx.keeps_rule("a captain is only removed with the tournament", captains_stay(before, after))
    proved require kept_captains

    // The rest are only checked at run time.

    // Mail.
    tx.guard_rule(
      "a change of scores leaves a mail waiting for each captain",
      scores_are_mailed(before, after, tx),
    )
    tx.guard_rule(
      "a change of scores or of address puts a captain's earlier mail out of date",
      scores_are_news(before, after) and addresses_are_news(before, after),
    )
    tx.guard_rule(
      "a captain's mail is on record for as long as the captain is",
      deliveries_follow_captains(before, after),
    )

    // Limits.
    tx.guard_rule(
      "an organizer has at most 1,000 tournaments",
      after.tournaments.count_by(it => it.organizer, tx.user_id) <= 1_000,
      message: "You have too many tournaments.",
    )
  }
}

// Whether `rule(id, earlier, later)` is true of each tournament that was edited since `before`.
inline fn State.all_edits(
  self,
  before: State,
  rule: fn(Text, Tournament, Tournament) -> Bool,
) -> Bool {
  @tournaments.all_changes(before.tournaments, (id, was, now) => {
    (some(earlier), some(later)) = (was, now) else return true
    rule(id, earlier, later)
  })
}

// Whether `rule(id, created)` is true of each tournament that was created since `before`.
inline fn State.all_new(self, before: State, rule: fn(Text, Tournament) -> Bool) -> Bool {
  @tournaments.all_changes(before.tournaments, (id, was, now) => {
    (none, some(created)) = (was, now) else return true
    rule(id, created)
  })
}

// Access.

fn is_by_organizer_or_scorer(before: State, after: State, tx: Tx) -> Bool {
  after.tournaments.all_changes(before.tournaments, (id, was, now) => match (was, now) {
    (some(earlier), some(later)) => later.organizer == earlier.organizer
      and (earlier.organizer == tx.user_id or is_scorer(tx, id))
    else => (was else now)?.organizer == tx.user_id
  })
}

fn changes_only_own_captains(before: State, after: State, tx: Tx) -> Bool {
  after.captains.all_changes(before.captains, ((id, _), _, _) => {
    (after.tournaments.get(id) else before.tournaments.get(id))?.organizer == tx.user_id
  })
}

// The format.

// Whether the two have the same teams, overs, places and schedule.
fn Tournament.has_same_format(self, other: Tournament) -> Bool {
  (ours, theirs) = (@league.matches, other.league.matches)
  @teams == other.teams
    and @league.quota == other.league.quota
    and @league.places == other.league.places
    and ours.size == theirs.size
    and every at, fixture in ours {
      fixture.home == theirs[at].home and fixture.away == theirs[at].away
    }
}

// Scores.

// Cached scenarios would be stale if this broke.
fn revisions_rise(before: State, after: State) -> Bool {
  after.all_edits(
    before,
    (_, earlier, later) => later == earlier or later.revision > earlier.revision,
  )
}

// A result that an earlier release accepted stays until it's corrected.
fn results_are_possible(before: State, after: State) -> Bool {
  after.tournaments.all_changes(before.tournaments, (_, was, now) => {
    later = now else return true
    earlier = was else return later.league.has_possible_results()
    later.has_only_possible_changes(earlier)
  })
}

fn Tournament.has_only_possible_changes(self, earlier: Tournament) -> Bool {
  every at, fixture in @league.matches {
    earlier.league.matches.get(at) == some(fixture)
      or (fixture.outcome?.is_possible(@league.quota) else true)
  }
}

fn breaks_are_possible(before: State, after: State) -> Bool {
  after.tournaments.all_changes(before.tournaments, (_, was, now) => {
    later = now else return true
    earlier = was else return later.breaks.is_empty()
    later.has_only_possible_breaks(earlier)
  })
}

fn Tournament.has_only_possible_breaks(self, earlier: Tournament) -> Bool {
  every at, entered in @breaks {
    fixture = @league.matches.get(at)
    (earlier.breaks.get(at) == some(entered) and earlier.league.matches.get(at) == fixture)
      or (fixture is some(Match { outcome: none, .. }) and entered.is_possible(@league.quota))
  }
}

// The table and the scenarios come from the league and the teams alone.
fn breaks_move_nothing(before: State, after: State) -> Bool {
  after.all_edits(before, (_, earlier, later) => {
    later.league == earlier.league or later.has_same_breaks_in_unchanged_matches(earlier)
  })
}

fn Tournament.has_same_breaks_in_unchanged_matches(self, earlier: Tournament) -> Bool {
  every at, fixture in @league.matches {
    earlier.league.matches.get(at) != some(fixture) or @breaks.get(at) == earlier.breaks.get(at)
  }
}

// Captains.

fn State.has_captains(self, id: Str, team_count: Size) -> Bool {
  every team in 0..team_count { @captains.has((id, team)) }
}

fn captains_stay(before: State, after: State) -> Bool {
  after.captains.all_changes(
    before.captains,
    ((id, _), _, now) => now is not none or not after.tournaments.has(id),
  )
}

// Mail.

// A rule can only count the queue, so older mail that's still waiting counts too.
fn scores_are_mailed(before: State, after: State, tx: Tx) -> Bool {
  after.all_edits(before, (id, earlier, later) => {
    later.has_same_scores(earlier) or mailing.count_waiting(tx, id) >= later.teams.size
  })
}

// Without these two, the organizer could be shown `sent` for old scenarios, or for an old address.
fn scores_are_news(before: State, after: State) -> Bool {
  after.all_edits(before, (id, earlier, later) => {
    later.has_same_scores(earlier)
      or every team in 0..later.teams.size { after.has_new_mail(before, id, team) }
  })
}

fn addresses_are_news(before: State, after: State) -> Bool {
  after.captains.all_changes(before.captains, ((id, team), was, now) => {
    was is none
      or now is none
      or after.tournaments.get(id)?.has_had_scores() != true
      or after.has_new_mail(before, id, team)
  })
}

fn deliveries_follow_captains(before: State, after: State) -> Bool {
  after.deliveries.all_changes(
    before.deliveries,
    (key, _, now) => (now is not none) == after.captains.has(key),
  )
}

fn Tournament.has_same_scores(self, other: Tournament) -> Bool {
  @league.matches == other.league.matches and @breaks == other.breaks
}

fn State.has_new_mail(self, before: State, id: Str, team: Team) -> Bool {
  delivery = @delivery(id, team)
  delivery.queued > before.delivery(id, team).queued and delivery.status() is :waiting
}
