// What anyone who has a tournament's id can read.
import error
import json { Json }
import server/http { Anyone }
import server/verbs { Verbs }
import ./advice { Advice }
import ./current
import ./state { Tournament, database }
import ./views { TournamentView }

pub fn add_routes(edit router: http.Router<Text>) {
  router.read("GET /tournaments/:id", show)
  router.with(http.Options { cpu: current.cpu_limit, time_limit: 2m }, group => {
    group.read("GET /tournaments/:id/scenarios", show_scenarios)
  })
}

fn find(id: Str) -> Tournament { error.found(database.state().tournaments.get(id)) }

fn show(_: Anyone, id: Str) -> TournamentView { views.of_tournament(id, find(id)) }

data Scenarios is Json { teams: List<Advice> }

// The teams are in the table's order.
fn show_scenarios(_: Anyone, id: Str) -> Scenarios {
  tournament = find(id)
  Scenarios {
    teams: tournament.league.standings().map(row => current.advice_for(id, tournament, row.team)),
  }
}
