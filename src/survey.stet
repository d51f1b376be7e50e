// Every delegation's answer on every article, for the chair.
import time { Date }
import server/backend { Now, Staff }
import ./absence { Standing }
import ./access
import ./answers { Answer }
import ./articles { Article }
import ./bundles
import ./delegations
import ./state { database }

pub data Survey { today: Date, delegations: List<Respondent>, rows: List<Row> }

// `delegate_count` takes in only those who can sign in.
pub data Respondent {
  id: Text,
  name: Text,
  has_seats: Bool,
  delegate_count: Int,
  standing: Standing,
  reminded_at: Moment?,
}

// `answers` is in the same order as the survey's delegations. `bundle` is empty if there's none.
pub data Row { article: Article, bundle: Text, answers: List<Answer?> }

export query all(chair: Staff, now: Now) -> Survey {
  (db, accounts) = (database.state(), database.members())
  everyone = delegations.in_order(db).map(it => Respondent {
    id: it.id,
    name: it.name,
    has_seats: not delegations.delegate_ids(db, it.id).is_empty(),
    delegate_count: delegations.active_delegate_ids(db, accounts, it.id).size,
    standing: absence.standing_of(chair, db, it.id),
    reminded_at: db.attendance_of(chair, it.id).reminded_at,
  })

  var rows = List<Row>()
  for group in bundles.group(chair, db) {
    for article in group.articles {
      given = everyone.map(
        it => access.any_answer(chair, db, it.id, article.id)
          .map(saved => Answer(db, accounts, saved))
      )
      rows.push(Row { article, bundle: group.bundle?.details.name else "", answers: given })
    }
  }

  Survey { today: db.today(now), delegations: everyone, rows }
}
