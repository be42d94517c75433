// What anyone who has a tournament's id can read.
import error
import server/http { Anyone }
import server/verbs { Verbs }
import ./state { Tournament, database }
import ./views { TournamentView }

pub fn add_routes(edit router: http.Router<Text>) { router.read("GET /tournaments/:id", show) }

fn find(id: Str) -> Tournament { error.found(database.state().tournaments.get(id)) }

fn show(_: Anyone, id: Str) -> TournamentView { views.of_tournament(id, find(id)) }
