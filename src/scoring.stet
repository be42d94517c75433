// The routes by which a match's result or first innings is entered, corrected or withdrawn.
import error
import server/http { Request, Response, SignedIn }
import server/verbs { Verbs }
import ./access
import ./breaks { Break }
import ./league { Outcome }
import ./sent_scores { SentBreak, SentResult, check_unplayed }
import ./state { Tournament, database }
import ./views

pub fn add_routes(edit router: http.Router<Text>) {
  router.with(http.Options { caller_kinds: ["_", "team_key"] }, group => {
    group.write("PUT /tournaments/:id/matches/:number/result", enter_result)
    group.write("DELETE /tournaments/:id/matches/:number/result", withdraw_result)
    group.write("PUT /tournaments/:id/matches/:number/innings", enter_innings)
    group.write("DELETE /tournaments/:id/matches/:number/innings", withdraw_innings)
  })
}

fn enter_result(
  caller: SignedIn<Text>,
  request: Request,
  id: Str,
  number: Int,
  sent: SentResult,
) -> Response {
  save_stage(caller, request, id, number, (tournament, at) => :ended(sent.checked(tournament, at)))
}

fn withdraw_result(caller: SignedIn<Text>, request: Request, id: Str, number: Int) -> Response {
  save_stage(caller, request, id, number, (tournament, at) => {
    stage = stage_of(tournament, at)
    if stage is :ended(_) { :unplayed } else { stage }
  })
}

fn enter_innings(
  caller: SignedIn<Text>,
  request: Request,
  id: Str,
  number: Int,
  sent: SentBreak,
) -> Response {
  save_stage(
    caller,
    request,
    id,
    number,
    (tournament, at) => :at_break(sent.checked(tournament, at)),
  )
}

fn withdraw_innings(caller: SignedIn<Text>, request: Request, id: Str, number: Int) -> Response {
  save_stage(caller, request, id, number, (tournament, at) => {
    check_unplayed(tournament.league.matches[at])
    :unplayed
  })
}

// How far a match has got, with its scores.
type Stage = unplayed | at_break(Break) | ended(Outcome)

// Puts the match with this number at the stage that `decide` returns, which is given the tournament
// and the match's position, and fails to refuse the request.
fn save_stage(
  caller: SignedIn<Text>,
  request: Request,
  id: Str,
  number: Int,
  decide: fn(Tournament, Int) -> Stage fails error.Error,
) -> Response {
  database.write(request, caller, (state, tx) => {
    var tournament = access.as_scorer(state, tx, id)
    at = tournament.find_match(number)
    stage = decide(tournament, at)

    // A script may send the same scores again, and that's no news.
    if stage != stage_of(tournament, at) {
      set_stage(edit tournament, at, stage)
      tournament.revision += 1
      state.tournaments.put(id, tournament)
    }

    http.json_of(200, views.of_tournament(id, tournament))
  })
}

fn stage_of(tournament: Tournament, at: Int) -> Stage {
  if tournament.league.matches[at].outcome is some(outcome) { return :ended(outcome) }
  if tournament.breaks.get(at) is some(entered) { :at_break(entered) } else { :unplayed }
}

fn set_stage(edit tournament: Tournament, at: Int, stage: Stage) {
  tournament.league.matches[at].outcome = if stage is :ended(outcome) { outcome } else { none }
  if stage is :at_break(entered) {
    tournament.breaks[at] = entered
  } else {
    _ = tournament.breaks.swap_remove(at)
  }
}
