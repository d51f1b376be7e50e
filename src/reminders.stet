// Reminding delegations of what they owe.
import server/backend { After, Staff, Tx }
import ../share/readiness { Status, status_of }
import ./access { saved_stance }
import ./articles
import ./delegations { Delegation }
import ./mail_settings
import ./reminder_mail { Reminder }
import ./state { Attendance, State }

// A delegation that's skipped has the first of the three reasons that applies.
pub type Outcome = reminded | owes_nothing | nobody_to_mail | too_soon

pub data Report { delegation: Text, outcome: Outcome }

// Returns a report on each delegation, in the order of their names. Checking the mail settings
// needs a port, so Reminding's `save` is the transaction.
export mutation send(_: Staff, ids: List<Text>) -> After<Reminding, List<Report>> {
  mail_settings.check_can_send()
  After(Reminding { ids })
}

data Reminding { ids: List<Text> }

Reminding is backend.Change {
  fn save(self, chair: Staff, edit db: State, edit tx: Tx) -> List<Report> {
    for id in @ids { delegations.check_exists(db, id) }
    var reports = List<Report>()
    for delegation in delegations.in_order(db) {
      if not @ids.has(delegation.id) { continue }
      outcome = remind(chair, edit db, edit tx, delegation)
      reports.push(Report { delegation: delegation.name, outcome })
    }

    reports
  }
}

fn remind(chair: Staff, edit db: State, edit tx: Tx, delegation: Delegation) -> Outcome {
  spec was = (old db).attendance_row(delegation.id)
  spec stood = statuses_of(chair, old db, delegation.id, (old tx).now)

  // A mail is only for one of the delegation's own delegates, and tells of that delegation alone.
  claim before reminder_mail.queue(_, mail) {
    (old db).seats.row(mail.user_id)?.delegation_id == delegation.id
      and mail.delegation_id == delegation.id
      and mail.delegation == delegation.name
      and mail.is_absent == was.is_absent
      and mail.missing == stood.count(it => it is :unanswered)
      and mail.overdue == stood.count(it => it is :overdue)
  }

  // Nobody is mailed about nothing, or twice in six hours.
  claim before reminder_mail.queue(_, mail) {
    mail.missing + mail.overdue > 0
      and if was.reminded_at is some(last) { last + 6h <= (old tx).now }
  }

  claim if result is :reminded {
    db.attendance_row(delegation.id) == Attendance { ..was, reminded_at: tx.now }
  } else {
    reminder_mail.queue never called and identical(db, old db)
  }

  statuses = statuses_of(chair, db, delegation.id, tx.now)
  missing = statuses.count(it => it is :unanswered)
  overdue = statuses.count(it => it is :overdue)
  if missing == 0 and overdue == 0 { return :owes_nothing }

  user_ids = delegations.active_delegate_ids(db, tx.members, delegation.id)
  if user_ids.is_empty() { return :nobody_to_mail }

  attendance = db.attendance_of(chair, delegation.id)
  if attendance.reminded_at is some(last) and tx.now < last + 6h { return :too_soon }

  for user_id in user_ids {
    reminder_mail.queue(edit tx, Reminder {
      user_id,
      delegation_id: delegation.id,
      delegation: delegation.name,
      missing,
      overdue,
      is_absent: attendance.is_absent,
    })
  }

  db.put_attendance(delegation.id, Attendance { ..attendance, reminded_at: tx.now })
  :reminded
}

// Returns where a delegation stands on each open article.
fn statuses_of(chair: Staff, db: State, id: Text, now: Moment) -> List<Status> {
  spec open = articles.all_open(db)
  claim result.size == open.size and every i in 0..open.size {
    result[i] == status_of(saved_stance(db, id, open[i].id), db.today(now))
  }

  today = db.today(now)
  articles.all_open(db).map(it => status_of(access.any_answer(chair, db, id, it.id)?.stance, today))
}
