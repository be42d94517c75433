// The routes by which organizers set up their tournaments.
import json { Json }
import server/http { Created, Reply, Request, Response, SignedIn }
import server/verbs { Verbs }
import ./state { Name, Tournament, database }

pub fn add_routes(edit router: http.Router<Text>) { router.write("POST /tournaments", create) }

data NewTournament is Json { name: Name }
data Listed is Json { id: Text, name: Text }

fn create(caller: SignedIn<Text>, request: Request, new: NewTournament) -> Response {
  database.write(request, caller, (state, tx) => {
    id = tx.new_id()
    state.tournaments.insert(id, Tournament { organizer: tx.user_id, name: new.name })
    Created(Listed { id, name: new.name }).respond()
  })
}
