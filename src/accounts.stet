// Organizers' accounts. Nobody can sign themselves up, since an organizer chooses who gets mail.
import json { Json }
import server/account
import server/http { Anyone, NoLimit, Request, Response, SignedIn, Staff }
import server/members
import server/verbs { Verbs }
import ./state { database }

pub fn add_routes(edit router: http.Router<Text>) {
  router.write("POST /logout", log_out)

  // These hash a password, so they get a longer time limit.
  router.with(members.slow, group => {
    group.write("POST /organizers", add_organizer)
    group.write("POST /login", log_in)
    group.write("PUT /password", change_password)
  })
}

data NewOrganizer is Json { name: Text, password: account.Password }

fn add_organizer(_: Staff<Text>, request: Request, new: NewOrganizer) -> Response {
  login = members.Login(new.name, new.password)
  members.sign_up(request, login, database, (_, member) => member.to_member().to_response(201))
}

// server/members limits guesses itself.
fn log_in(_: Anyone<NoLimit>, request: Request) -> Response {
  members.log_in_by_name(request, database)
}

fn log_out(caller: SignedIn<Text>, request: Request) -> Response {
  members.log_out(request, caller, database)
}

data NewPassword is Json { old_password: account.Password, new_password: account.Password }

fn change_password(caller: SignedIn<Text>, request: Request, change: NewPassword) -> Response {
  members.new_password(
    request,
    caller,
    change.old_password,
    change.new_password,
    database,
    (_, member) => { member.to_response() },
  )
}
