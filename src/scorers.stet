// The keys with which scorers' scripts enter results. Each is for one tournament, and can do
// nothing else.
import json { Json }
import server/account
import server/api_keys
import server/http { Request, Response, SignedIn }
import server/members
import server/verbs { Verbs }
import ./access
import ./state { Name, database }

pub fn add_routes(edit router: http.Router<Text>) {
  router.with(members.slow, group => group.write("POST /tournaments/:id/keys", create))
  router.read("GET /tournaments/:id/keys", list)
  router.write("DELETE /tournaments/:id/keys/:key_id", revoke)
}

// A key outlasts a session, so ten minutes after logging in, making one takes the password.
data NewKey is Json { label: Name, password: account.Password? = none }

fn create(caller: SignedIn<Text>, request: Request, id: Str, new: NewKey) -> Response {
  // This is checked first too, or a refusal for too many keys could be about someone else's.
  _ = access.as_organizer(database.state(), caller.id, id)
  api_keys.create(
    request,
    caller,
    new.password,
    new.label,
    database,
    password_grace: 10m,
    (state, tx, key) => {
      _ = access.as_organizer(state, tx.user_id, id)
      http.json_of(201, key)
    },
    rights: :team(id),
    prefix: "scorer_",
  )
}

data Listing is Json { keys: List<api_keys.Key> }

fn list(caller: SignedIn<Text>, id: Str) -> Listing {
  _ = access.as_organizer(database.state(), caller.id, id)
  Listing { keys: api_keys.list(database.members(), :team(id)) }
}

fn revoke(caller: SignedIn<Text>, request: Request, id: Str, key_id: Str) -> Response {
  database.write(request, caller, (state, tx) => {
    _ = access.as_organizer(state, tx.user_id, id)
    api_keys.revoke(edit tx, :team(id), key_id)
    http.empty(204)
  })
}
