// The mail that reminds one delegate. It waits in a queue until the relay takes it.
import error
import json { Json }
import smtp
import server/backend { Tx }
import server/jobs
import server/mail
import server/members { Members }
import ./absence
import ./delegations
import ./mail_settings { Mailer }
import ./state { database, State }

// How a delegation stood when the chair reminded it. Mail isn't private, so this holds no article.
pub data Reminder {
  user_id: Text,
  delegation_id: Text,
  delegation: Text,
  missing: Int,
  overdue: Int,
  is_absent: Bool,
}

pub Reminder is Json { is_saved = true }

data ReminderMails {}

ReminderMails is jobs.Queue {
  name = "reminders"
  Value = Reminder
}

// main.stet says who may call this.
pub fn queue(edit tx: Tx, reminder: Reminder) {
  ReminderMails {}.add(edit tx, reminder.delegation_id, reminder)
}

// Runs until the server stops, if mail is set up.
pub fn send_queued() {
  mailer = mail_settings.mailer() else return
  ReminderMails {}.run_calls(database, :one_peer, job => deliver(mailer, job))
}

// If this fails, it's called again later, so it looks the delegate up each time.
fn deliver(mailer: Mailer, job: jobs.Job<Reminder>) {
  claim before mail.try_send_smtp(_, _, sent, _, _) {
    last email_for(_, _, reminder) returned some(found)
      and reminder == job.value
      and sent.to.size == 1
      and sent.to[0].address == smtp.Address.parse_international(found)
      and sent.cc.is_empty()
      and sent.bcc.is_empty()
  }

  email = email_for(database.state(), database.members(), job.value) else return
  address =
    smtp.Address.parse_international(email) else fail jobs.give_up(error.other("bad address"))
  message = smtp.Mail {
    sender: smtp.Mailbox { name: "", address: mailer.sender },
    to: [smtp.Mailbox { name: "", address }],
    subject: "The chair is waiting for your answers",
    text: wording(job.value, mailer.site_url),
  }

  jobs.require_sent(
    mail.try_send_smtp(mailer.relay, job.idempotency_key, message, date: job.added_at)
  )
}

// Returns none if the delegate has lost that seat, or can't sign in.
fn email_for(db: State, accounts: Members, reminder: Reminder) -> Text? {
  claim if result is some(email) {
    db.seats.row(reminder.user_id)?.delegation_id == reminder.delegation_id
      and accounts.get(reminder.user_id) is some(account)
      and account.name == email
      and not account.disabled
      and not account.invited
  }

  if db.seats.get(reminder.user_id)?.delegation_id != reminder.delegation_id { return none }
  account = try accounts.get(reminder.user_id)
  if delegations.can_sign_in(account) { account.name } else { none }
}

fn wording(reminder: Reminder, site_url: Href) -> Text {
  Reminder { delegation, missing, overdue, is_absent, .. } = reminder
  var text: Text = "The chair is waiting for answers from {delegation}.\n\n"
  text += "Missing: {count_or_none(missing)}\nOverdue: {count_or_none(overdue)}\n\n"
  if is_absent {
    text += "{delegation} is marked absent. {absence.what_it_means}\n\n"
  }

  link: Href = "{site_url}/answers"
  "{text}Answer here: {link}\n"
}

fn count_or_none(count: Int) -> Text {
  if count == 0 { "none" } else { "{count}" }
}
