// The routes by which a match's result is entered, corrected or withdrawn.
import server/http { Request, Response, SignedIn }
import server/verbs { Verbs }
import ./access
import ./sent_scores { SentResult }
import ./state { database }
import ./views

pub fn add_routes(edit router: http.Router<Text>) {
  router.with(http.Options { caller_kinds: ["_", "team_key"] }, group => {
    group.write("PUT /tournaments/:id/matches/:number/result", enter)
    group.write("DELETE /tournaments/:id/matches/:number/result", withdraw)
  })
}

fn enter(
  caller: SignedIn<Text>,
  request: Request,
  id: Str,
  number: Int,
  sent: SentResult,
) -> Response {
  set_outcome(caller, request, id, number, sent)
}

fn withdraw(caller: SignedIn<Text>, request: Request, id: Str, number: Int) -> Response {
  set_outcome(caller, request, id, number, none)
}

fn set_outcome(
  caller: SignedIn<Text>,
  request: Request,
  id: Str,
  number: Int,
  sent: SentResult?,
) -> Response {
  database.write(request, caller, (state, tx) => {
    var tournament = access.as_scorer(state, tx, id)
    at = tournament.find_match(number)
    outcome = sent.map(given => given.checked(tournament, at))

    // A script may send a result again, and that's no news.
    if outcome != tournament.league.matches[at].outcome {
      tournament.league.matches[at].outcome = outcome
      _ = tournament.breaks.swap_remove(at)
      tournament.revision += 1
      state.tournaments.put(id, tournament)
    }

    http.json_of(200, views.of_tournament(id, tournament))
  })
}
