// The routes by which a match's first innings is entered, corrected or withdrawn.
import server/http { Request, Response, SignedIn }
import server/verbs { Verbs }
import ./access
import ./advice
import ./league { Team }
import ./sent_scores { SentBreak, check_unplayed }
import ./state { Tournament, database }
import ./views

pub fn add_routes(edit router: http.Router<Text>) {
  router.with(http.Options { caller_kinds: ["_", "team_key"] }, group => {
    group.write("PUT /tournaments/:id/matches/:number/innings", enter)
    group.write("DELETE /tournaments/:id/matches/:number/innings", withdraw)
  })
}

fn enter(
  caller: SignedIn<Text>,
  request: Request,
  id: Str,
  number: Int,
  sent: SentBreak,
) -> Response {
  set_break(caller, request, id, number, sent)
}

fn withdraw(caller: SignedIn<Text>, request: Request, id: Str, number: Int) -> Response {
  set_break(caller, request, id, number, none)
}

fn set_break(
  caller: SignedIn<Text>,
  request: Request,
  id: Str,
  number: Int,
  sent: SentBreak?,
) -> Response {
  database.write(request, caller, (state, tx) => {
    var tournament = access.as_scorer(state, tx, id)
    at = tournament.find_match(number)
    check_unplayed(tournament.league.matches[at])
    entered = sent.map(given => given.checked(tournament, at))

    // A script may send an innings again, and that's no news.
    if entered != tournament.breaks.get(at) {
      if entered is some(it) {
        tournament.breaks[at] = it
      } else {
        _ = tournament.breaks.swap_remove(at)
      }

      tournament.revision += 1
      state.tournaments.put(id, tournament)
    }

    http.json_of(200, views.of_tournament(id, tournament))
  })
}

// The stored rules say that a change of first innings leaves the league and the teams alone.
pub proof fn table_ignores_breaks(a: Tournament, b: Tournament) {
  require a.league == b.league, a.teams == b.teams
  claim if views.points_table(a) returns ours {
    if views.points_table(b) returns theirs { ours == theirs }
  }
}

pub proof fn scenarios_ignore_breaks(a: Tournament, b: Tournament, team: Team) {
  require a.league == b.league, a.teams == b.teams, 0 <= team < a.league.team_count
  claim advice.for_team(a, team) == advice.for_team(b, team)
}
