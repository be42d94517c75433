// Mails each captain after a result. A mail is written when it's sent and not when it's queued, so
// one that was held up never says what a later correction has made false.
import json { Json }
import settings
import smtp
import tasks
import server/jobs
import server/mail
import server/saved_state { Tx }
import ./current
import ./league { Team }
import ./letters
import ./state { Tournament, database }

// `at` is the position of the match whose result was entered.
data Notice { id: Text, at: Int, team: Team }
Notice is Json { is_saved = true }

data Notices {}

Notices is jobs.Queue {
  name = "notices"
  Value = Notice
}

// Queues a mail to each captain for each result that differs. `State.add_to_change` calls this in
// every change, so no route can save a result without its mail.
pub fn notify_captains(edit tx: Tx, id: Str, earlier: Tournament, later: Tournament) {
  claim every at, fixture in later.league.matches {
    if earlier.league.matches.get(at) != some(fixture) {
      every team in 0..later.teams.size { queue(_, id, at, team) called }
    }
  }

  for at, fixture in later.league.matches {
    if earlier.league.matches.get(at) == some(fixture) { continue }
    for team in 0..later.teams.size { queue(edit tx, id, at, team) }
  }
}

fn queue(edit tx: Tx, id: Str, at: Int, team: Team) {
  Notices {}.add(edit tx, id, Notice { id, at, team })
}

pub fn count_waiting(tx: Tx, id: Str) -> Int { Notices {}.count_for(tx, id) }

pub type Mailer { relay: mail.Relay, sender: smtp.Address }

pub fn from_settings() -> Mailer {
  sender = settings.parsed("MAIL_FROM", text => smtp.Address.parse(text), "an email address")
    else fail settings.invalid("MAIL_FROM", "it isn't set")
  relay = mail.relay("SMTP")
  Mailer {
    sender,
    relay: if settings.has("SMTP_LOGIN") { relay.with_login_from_env("SMTP_LOGIN") } else { relay },
  }
}

// Runs until the server stops.
pub fn Mailer.send_queued(self) {
  options = jobs.Options {
    try_timeout: mail.try_timeout,
    limits: tasks.Limits { cpu: :total(current.cpu_limit) },
  }

  Notices {}.run_calls(database, :one_peer, job => @send(job.value), options)
}

// Returns the tournament and the captain's address, or none if the tournament has been deleted.
fn look_up(notice: Notice) -> (Tournament, Text)? {
  state = database.state()
  (try state.tournaments.get(notice.id), state.address_to_mail(notice.id, notice.team))
}

fn Mailer.send(self, notice: Notice) {
  (tournament, captain) = look_up(notice) else return
  advice = current.advice_for(notice.id, tournament, notice.team)
  address = smtp.Address.parse_international(captain) else panic("a saved address is valid")
  email = smtp.Mail {
    sender: smtp.Mailbox { name: "", address: @sender },
    to: [smtp.Mailbox { name: "", address }],
    subject: letters.subject(tournament, advice),
    text: letters.body(tournament, notice.at, advice),
  }

  // A slow relay could let a correction overtake this mail, so look again before it's final.
  var is_stale = false
  verdict = mail.try_send_smtp_if(@relay, "", email, confirm: () => {
    is_stale = look_up(notice) != some((tournament, captain))
    not is_stale
  })

  if is_stale { fail jobs.again_in(1s) }
  jobs.require_sent(verdict)
}
