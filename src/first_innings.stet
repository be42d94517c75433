// The routes by which a match's first innings is entered, corrected or withdrawn.
import error
import json { Json }
import server/http { Request, Response, SignedIn }
import server/verbs { Verbs }
import ./access
import ./advice
import ./breaks { Break }
import ./league { Match, Team }
import ./overs { Overs }
import ./results { SentInnings }
import ./state { Tournament, database, find_team }
import ./views

pub fn add_routes(edit router: http.Router<Text>) {
  router.with(http.Options { caller_kinds: ["_", "team_key"] }, group => {
    group.write("PUT /tournaments/:id/matches/:number/innings", enter)
    group.write("DELETE /tournaments/:id/matches/:number/innings", withdraw)
  })
}

// `overs` is each side's quota, if it's less than the tournament's.
pub data SentBreak is Json { first: SentInnings, overs: Overs? = none }

pub fn SentBreak.checked(self, tournament: Tournament, at: Int) -> Break {
  require 0 <= at < tournament.league.matches.size
  spec scheduled = tournament.league.matches[at]

  // A match only gets longer if the scorer says so.
  claim if succeeds and @overs is none { result.quota.balls <= tournament.saved_quota(at).balls }

  // It has just what was sent, for the side that it was sent for.
  claim if succeeds {
    @first.is_entered_as(result.first)
      and result.quota == (@overs else tournament.league.quota)
      and find_team(tournament.teams, @first.team)
        == if result.is_home_first { scheduled.home } else { scheduled.away }
  }

  // It's accepted just when it could have happened, to one of the teams of an unplayed match,
  // and has its `overs` if that match is shortened.
  claim {
    full = tournament.league.quota
    sent = Break { is_home_first: true, quota: @overs else full, first: @first.innings() }
    team = find_team(tournament.teams, @first.team)
    succeeds
      == (scheduled.outcome is none
        and (@overs is not none or tournament.saved_quota(at).balls >= full.balls)
        and (team == scheduled.home or team == scheduled.away)
        and sent.could_have_happened(full))
  }

  fixture = tournament.league.matches[at]
  check_unplayed(fixture)
  quota = @overs else results.default_quota(tournament, at)
  side = find_team(tournament.teams, @first.team)
  if side != fixture.home and side != fixture.away {
    fail error.bad_request("That isn't one of the two teams in this match.", code: "wrong_teams")
  }

  entered = Break { is_home_first: side == fixture.home, quota, first: @first.innings() }
  results.check_scores(entered.tied_card(), tournament.league.quota)
  entered
}

fn check_unplayed(fixture: Match) {
  if fixture.outcome is not none {
    fail error.conflict("This match already has a result.", code: "already_played")
  }
}

fn enter(
  caller: SignedIn<Text>,
  request: Request,
  id: Str,
  number: Int,
  sent: SentBreak,
) -> Response {
  set_break(caller, request, id, number, sent)
}

fn withdraw(caller: SignedIn<Text>, request: Request, id: Str, number: Int) -> Response {
  set_break(caller, request, id, number, none)
}

fn set_break(
  caller: SignedIn<Text>,
  request: Request,
  id: Str,
  number: Int,
  sent: SentBreak?,
) -> Response {
  database.write(request, caller, (state, tx) => {
    var tournament = access.as_scorer(state, tx, id)
    at = tournament.find_match(number)
    check_unplayed(tournament.league.matches[at])
    entered = sent.map(given => given.checked(tournament, at))

    // A script may send an innings again, and that's no news.
    if entered != tournament.breaks.get(at) {
      if entered is some(it) {
        tournament.breaks[at] = it
      } else {
        _ = tournament.breaks.swap_remove(at)
      }

      tournament.revision += 1
      state.tournaments.put(id, tournament)
    }

    http.json_of(200, views.of_tournament(id, tournament))
  })
}

// The stored rules say that a change of first innings leaves the league and the teams alone.
pub proof fn table_ignores_breaks(a: Tournament, b: Tournament) {
  require a.league == b.league, a.teams == b.teams
  claim if views.points_table(a) returns ours {
    if views.points_table(b) returns theirs { ours == theirs }
  }
}

pub proof fn scenarios_ignore_breaks(a: Tournament, b: Tournament, team: Team) {
  require a.league == b.league, a.teams == b.teams, 0 <= team < a.league.team_count
  claim advice.for_team(a, team) == advice.for_team(b, team)
}
