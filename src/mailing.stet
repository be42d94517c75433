// Mails each captain after a result or a first innings. A mail is written when it's sent and not
// when it's queued, so one that was held up never says what a later correction has made false.
import error
import json { Json }
import settings
import smtp
import tasks
import server/jobs
import server/mail
import server/saved_state { Tx }
import ./advice { Advice }
import ./chase_words { ChaseSection }
import ./current
import ./deliveries { MailReport }
import ./league { Team }
import ./letters
import ./state { Email, State, Tournament, database }

// `at` is the position of the match that changed, or none if the organizer asked for this mail.
// `is_for_break` is whether that was its first innings and not its result. `is_counted` is false if
// it was queued by a release that kept no Delivery.
data Notice { id: Text, at: Int?, team: Team, is_counted: Bool = false, is_for_break: Bool = false }
Notice is Json { is_saved = true }

data Notices {}

Notices is jobs.Queue {
  name = "notices"
  Value = Notice
}

// Queues a mail to each captain for each match whose result or first innings differs.
// `State.add_to_change` calls this in every change, so no route can save one without its mail.
pub fn notify_captains(
  edit state: State,
  edit tx: Tx,
  id: Str,
  earlier: Tournament,
  later: Tournament,
) {
  claim every at, fixture in later.league.matches {
    if earlier.league.matches.get(at) != some(fixture)
        or earlier.breaks.get(at) != later.breaks.get(at) {
      every team in 0..later.teams.size { queue(_, _, id, some(at), team, _) called }
    }
  }

  for at, fixture in later.league.matches {
    has_same_result = earlier.league.matches.get(at) == some(fixture)
    if has_same_result and earlier.breaks.get(at) == later.breaks.get(at) { continue }
    for team in 0..later.teams.size {
      queue(edit state, edit tx, id, at, team, is_for_break: has_same_result)
    }
  }
}

// Sets a captain's address, and mails them unless that address has its mail or is waiting for it.
pub fn readdress(edit state: State, edit tx: Tx, id: Str, team: Team, address: Email) {
  needs_mail = address != state.address_to_mail(id, team)
    or state.delivery(id, team).status() is not :sent | :waiting
  state.set_captain(id, team, address)
  if needs_mail and state.tournaments.get(id)?.has_had_scores() == true {
    queue(edit state, edit tx, id, none, team, is_for_break: false)
  }
}

fn queue(edit state: State, edit tx: Tx, id: Str, at: Int?, team: Team, is_for_break: Bool) {
  Notices {}.add(edit tx, id, Notice { id, at, team, is_counted: true, is_for_break })
  state.edit_delivery(id, team, delivery => delivery.add_mail())
}

pub fn count_waiting(tx: Tx, id: Str) -> Int { Notices {}.count_for(tx, id) }

pub type Mailer { relay: mail.Relay, sender: smtp.Address }

pub fn from_settings() -> Mailer {
  sender = settings.parsed("MAIL_FROM", text => smtp.Address.parse(text), "an email address")
    else fail settings.invalid("MAIL_FROM", "it isn't set")
  relay = mail.relay("SMTP")
  Mailer {
    sender,
    relay: if settings.has("SMTP_LOGIN") { relay.with_login_from_env("SMTP_LOGIN") } else { relay },
  }
}

// Runs until the server stops.
pub fn Mailer.send_queued(self) {
  // The limit that counts is in `work_out`. This one leaves room to report that it was reached.
  options = jobs.Options {
    try_timeout: mail.try_timeout,
    limits: tasks.Limits { cpu: :total(current.cpu_limit * 2) },
  }

  Notices {}.run(database, :one_peer, job => @try_to_send(job), record, options)
}

// The queue wouldn't say that it had given up on a mail, so a final failure is returned instead.
fn Mailer.try_to_send(self, job: jobs.Job<Notice>) -> MailReport {
  report = @send(job.value) catch e {
    if not job.is_last_try { fail e }
    give_up(job.value, e)
  }

  report else fail jobs.again_in(1s)
}

fn give_up(notice: Notice, reason: error.Error) -> MailReport {
  Log.line("gave up on a mail to team {notice.team + 1} of tournament {notice.id}: {reason}")
  :given_up
}

fn record(edit state: State, edit _tx: Tx, notice: Notice, report: MailReport) {
  if not state.tournaments.has(notice.id) { return }
  state.edit_delivery(notice.id, notice.team, it => it.end_mail(report, notice.is_counted))
}

// What a mail is written from, all read at one moment.
data Facts { tournament: Tournament, captain: Email, queued: Int }

// Returns none if the tournament has been deleted.
fn look_up(notice: Notice) -> Facts? {
  state = database.state()
  Facts {
    tournament: try state.tournaments.get(notice.id),
    captain: state.address_to_mail(notice.id, notice.team),
    queued: state.delivery(notice.id, notice.team).queued,
  }
}

// A search that panics or runs too long is a plain failure, so that the last try is still recorded.
fn work_out(notice: Notice, tournament: Tournament) -> (Advice, List<ChaseSection>) {
  limits = tasks.Limits { cpu: :total(current.cpu_limit) }
  tasks.isolated(limits, () => {
    advice = current.advice_for(notice.id, tournament, notice.team)
    chases = tournament.breaks_in_order().map(((at, entered)) => ChaseSection {
      at,
      entered,
      prospects: current.prospects_for(notice.id, tournament, at, entered, [notice.team])[0],
    })

    (advice, chases)
  }) catch tasks.StopReport(stop) {
    fail error.other("the scenarios weren't worked out: {stop}")
  }
}

// Returns none if the mail has to be written again, and fails if it's worth another try.
fn Mailer.send(self, notice: Notice) -> MailReport? {
  claim if succeeds and result is some(:accepted(_)) { mail.try_send_smtp_if returned :done(_) }

  facts = look_up(notice) else return :given_up
  (advice, chases) = work_out(notice, facts.tournament)
  address = smtp.Address.parse_international(facts.captain) else panic("a saved address is valid")
  email = smtp.Mail {
    sender: smtp.Mailbox { name: "", address: @sender },
    to: [smtp.Mailbox { name: "", address }],
    subject: letters.subject(facts.tournament, advice),
    text: letters.body(facts.tournament, notice.at, advice, notice.is_for_break, chases),
  }

  // A slow relay could let a correction overtake this mail, so look again before it's final.
  var is_stale = false
  verdict = mail.try_send_smtp_if(@relay, "", email, confirm: () => {
    is_stale = look_up(notice) != some(facts)
    not is_stale
  })

  if is_stale { return none }
  if verdict is :give_up(reason, _) { return give_up(notice, reason) }
  jobs.require_sent(verdict)
  :accepted(facts.queued)
}
