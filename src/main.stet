// A service that keeps cricket tournaments' points tables, and mails each captain their team's
// qualification scenarios. NOTES.md lists the rules that must always hold.

import cores
import settings
import system
import server/auth
import server/config
import server/http
import server/members
import server/saved_state
import ./accounts
import ./mailing { Mailer }
import ./privacy
import ./scorers
import ./scoring
import ./spectators
import ./state { database }
import ./tournaments

fn add_routes(edit router: http.Router<Text>, mailer: Mailer) {
  from mailer

  accounts.add_routes(edit router)
  tournaments.add_routes(edit router)
  scoring.add_routes(edit router)
  scorers.add_routes(edit router)
  spectators.add_routes(edit router)
  router.background(() => mailer.send_queued())
  router.health("/healthz", () => true)
}

fn sign_in(request: http.SignInRequest) -> auth.SignIn<Text> {
  members.identify_caller(request, database.members())
}

fn main() {
  // Opening the data may upgrade it, and that can't be undone, so the settings are checked first.
  claim before saved_state.Database.open(_, _) {
    http.Config.validate returned _ and mailing.from_settings returned _
  }

  system.private_file_modes()  // so that this machine's other users can't read what it saves
  host = settings.host("HOST") else "127.0.0.1"
  port = settings.port("PORT") else 8080
  http_config = http.Config { max_body: 262_144, logged_params: ["id", "number"], staff_role: 1 }

  http_config.validate(host)
  _ = mailing.from_settings()  // Each core then makes its own mailer.
  with saved_state.Store = database.open() {
    members.add_admin_from_env("ADMIN_NAME", "ADMIN_PASSWORD", database)
    cores.each(config.core_count(port), _ => {
      mailer = mailing.from_settings()
      http.serve(
        host,
        port,
        http_config,
        sign_in,
        http.coded_errors,
        router => add_routes(edit router, mailer),
        store: database.upkeep(),
      )
    })
  }
}
