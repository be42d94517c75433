// What anyone who has a tournament's id can read.
import error
import json { Json }
import server/http { Anyone }
import server/page
import server/updates
import server/verbs { Verbs }
import ./advice { Advice }
import ./breaks { Break }
import ./chase { Prospects }
import ./current
import ./overs { Overs }
import ./replies
import ./scorecard { Runs }
import ./sent_scores { SentBreak, SentInnings }
import ./state { Tournament, database }
import ./views { TournamentView }

const live_script: Literal = embed "live.js"

pub fn add_routes(edit router: http.Router<Text>) {
  router.read("GET /tournaments/:id", show)
  router.read("GET /tournaments/:id/table", show_page)
  router.read("GET /live.js", (_: Anyone) => http.asset("text/javascript", live_script))
  router.stream("GET /tournaments/:id/events", watch)
  router.with(http.Options { cpu: current.cpu_limit, time_limit: 2m }, group => {
    group.read("GET /tournaments/:id/scenarios", show_scenarios)
    group.read("GET /tournaments/:id/matches/:number/chase", show_chase)
  })
}

fn show(_: Anyone, id: Str) -> TournamentView { replies.tournament(database.state(), id) }

fn show_page(_: Anyone, id: Str) -> http.Response {
  page.html(200, replies.page(database.state(), id))
}

fn watch(_: Anyone, edit out: http.Stream, id: Str, request: http.Request) {
  _ = replies.find(database.state(), id)

  // The spectators at one ground may all share an address.
  options = updates.Options { max_per_caller: 1_000 }
  updates.notify_on_change(
    request,
    "",
    edit out,
    options,
    () => replies.revision(database.state(), id),
  )
}

data Scenarios is Json { teams: List<Advice> }

// The teams are in the table's order.
fn show_scenarios(_: Anyone, id: Str) -> Scenarios {
  tournament = replies.find(database.state(), id)
  Scenarios {
    teams: tournament.league.standings().map(row => current.advice_for(id, tournament, row.team)),
  }
}

// A first innings to answer for, in place of any that's been entered.
data Supposed is http.Query { first: Text? = none, runs: Runs? = none, overs: Overs? = none }

fn Supposed.or_entered(self, tournament: Tournament, at: Int) -> Break {
  if self == Supposed {} {
    return tournament.breaks.get(at)
      else fail error.conflict("This match isn't at its innings break.", code: "no_innings")
  }

  (some(team), some(runs)) =
    (@first, @runs) else fail error.bad_request("Give both `first` and `runs`.")
  overs = @overs else tournament.league.quota
  SentBreak { first: SentInnings { team, runs, overs }, overs }.checked(tournament, at)
}

data ChaseView is Json { target: Int, teams: List<Prospects> }

// The teams are in the table's order.
fn show_chase(_: Anyone, id: Str, number: Int, supposed: Supposed) -> ChaseView {
  tournament = replies.find(database.state(), id)
  at = tournament.find_match(number)
  entered = supposed.or_entered(tournament, at)
  teams = tournament.league.standings().map(row => row.team)
  ChaseView {
    target: entered.target(),
    teams: current.prospects_for(id, tournament, at, entered, teams),
  }
}
