// A delegation's own answers.
import calls { CallError, Seen }
import time { Date }
import server/backend { Now, Tx, User }
import server/members { Members }
import server/private_rows { Private }
import server/saved_state
import ../share/readiness { Stance }
import ./absence
import ./access
import ./account
import ./articles { Article }
import ./delegations
import ./state { database, Remark, State }

// Two accounts can share a name, so only the address says who gave it. That's none if the account
// has gone.
pub data Answer {
  stance: Stance,
  remark: Remark,
  author: Text,
  author_email: Text?,
  given_at: Moment,
}

pub fn Answer.new(db: State, accounts: Members, saved: state.Answer) -> Answer {
  state.Answer { stance, remark, author_id, given_at } = saved
  Answer {
    stance,
    remark,
    author: account.name_of(db, author_id),
    author_email: accounts.get(author_id)?.name,
    given_at,
  }
}

// A line names its delegation, so that a delegate who has been moved can't answer from their old
// screen.
pub data Line { delegation: Text, article: Article, answer: Answer? }

pub data Sheet {
  delegation: Text,
  today: Date,
  notice: Text?,  // There's one only while the delegation is absent.
  lines: List<Line>,

  // The page shows neither of these. site/src/seen_lines.stet needs them to tell what's been seen.

  // If a save's reply is lost, this tells the reader's own answer from a colleague's.
  reader_email: Text?,

  // When the newest of the delegation's answers was given, even if its article is concluded. If one
  // is reopened, this tells whether its answer was already saved when the screen was opened.
  last_answered_at: Moment?,
}

const absence_notice = "The chair has marked your delegation absent. {absence.what_it_means}"

// A query that takes `db` can't read the accounts, so this fetches both. The proofs of secrecy are
// about `sheet_for`, and these claims carry them over to the call.
export query sheet(user: User, now: Now) -> Sheet {
  claim before sheet_for(db, accounts, asker, at) {
    identical(asker, user)
      and at == now
      and (last saved_state.Database<State>.state returned saved and identical(db, saved.value))
      and (last saved_state.Database<State>.members returned kept
        and identical(accounts, kept.value))
  }

  claim sheet_for.calls.size == 1
  claim if succeeds { last sheet_for returned reply and identical(result, reply) }
  claim if fails {
    fails CallError(refusal) and sheet_for failed CallError(refusal)
  }

  sheet_for(database.state(), database.members(), user, now)
}

pub fn sheet_for(db: State, accounts: Members, user: User, now: Now) -> Sheet {
  // The only addresses on its lines are those of the accounts that gave this delegation's answers.
  claim if succeeds {
    every line in result.lines {
      match access.own_answer(db, user, line.article.id) {
        some(saved) =>
          line.answer is some(shown) and shown.author_email == accounts.get(saved.author_id)?.name
        none => line.answer is none
      }
    }
  }

  claim if succeeds { (result.notice is not none) == db.is_own_absent(user) }

  Sheet {
    delegation: delegation_name(db, user),
    today: db.today(now),
    notice: if db.is_own_absent(user) { Text(absence_notice) } else { none },
    lines: lines_for(db, accounts, user, articles.all_open(db)),
    reader_email: accounts.get(user.id)?.name,
    last_answered_at: latest(db.articles.all().keys().map(id => access.own_answer(db, user, id))),
  }
}

fn latest(given: [state.Answer?]) -> Moment? { given.filter_map(it => it?.given_at).max() }

// Gives the same answer on each article in `seen`, and returns it as a sheet would show it. If one
// is refused, none are saved.
export mutation give(
  user: User,
  edit db: State,
  edit tx: Tx,
  seen: Seen<List<Line>>,
  stance: Stance,
  remark: Remark,
) -> Answer {
  claim if succeeds {
    every line in seen.value { is_current(old db, user, line) }
  }

  // It saves just what was asked, under the user's own delegation, so it can't copy a secret.
  claim if succeeds {
    replaces_own(old db, db, user, seen.value, state.Answer {
      stance,
      remark,
      author_id: user.id,
      given_at: tx.now,
    })
  }

  delegation_id = access.own_delegation(db, user)
  if stance is :awaiting(day) and day < db.today(tx.now) {
    fail calls.invalid("That day has passed. Choose today or a later day.", field: "day")
  }

  answer = state.Answer { stance, remark, author_id: user.id, given_at: tx.now }
  article_ids = unchanged_articles(db, tx.members, user, seen)
  for article_id in article_ids {
    db.put_answer((delegation_id, article_id), Private(delegation_id, answer))
  }

  if not article_ids.is_empty() { db.note_answering(delegation_id) }
  Answer(db, tx.members, answer)
}

// Leaves the articles in `seen` unanswered.
export mutation clear(user: User, edit db: State, edit tx: Tx, seen: Seen<List<Line>>) {
  claim if succeeds {
    every line in seen.value { is_current(old db, user, line) }
  }

  claim if succeeds { replaces_own(old db, db, user, seen.value, none) }

  delegation_id = access.own_delegation(db, user)
  article_ids = unchanged_articles(db, tx.members, user, seen)
  takes_any_back = article_ids.any(article_id => db.own_answer_row(user, article_id) is not none)
  for article_id in article_ids { db.remove_answer((delegation_id, article_id)) }

  // The answers are right by now, and what follows only touches the delegation's attendance.
  prove replaces_own(old db, db, user, seen.value, none)
  if takes_any_back { db.note_answering(delegation_id) }
}

// Whether a line is on an open article, and shows where the user's delegation stands on it.
spec fn is_current(db: State, user: User, line: Line) -> Bool {
  seat = db.seats.row(user.id) else return false
  articles.is_open(db, line.article.id)
    and line.answer?.stance == access.saved_stance(db, seat.delegation_id, line.article.id)
}

// Whether the user's delegation now has `answer` on each of these lines, and nothing else is
// changed but its own attendance.
spec fn replaces_own(
  before: State,
  after: State,
  user: User,
  lines: [Line],
  answer: state.Answer?,
) -> Bool {
  seat = before.seats.row(user.id) else return false
  after.differs_only_by_answering(before, seat.delegation_id) and every id: Text {
    every article_id: Int {
      if id == seat.delegation_id and any line in lines { line.article.id == article_id } {
        after.answer_row(id, article_id) == answer.map(it => Private(id, it))
      } else {
        identical(after.answer_row(id, article_id), before.answer_row(id, article_id))
      }
    }
  }
}

// Returns the ids of the articles that were seen. It refuses if a colleague has answered on one
// since, or the chair has changed its heading.
pub fn unchanged_articles(
  db: State,
  accounts: Members,
  user: User,
  seen: Seen<List<Line>>,
) -> List<Int> {
  ids = seen.value.map(line => line.article.id)
  seen.check_unchanged(lines_for(db, accounts, user, articles.get_each_open(db.articles, ids)))
  ids
}

fn lines_for(db: State, accounts: Members, user: User, listed: [Article]) -> List<Line> {
  // So no request can have the server build more than one sheet's worth.
  proved require every id: Int { listed.count(it => it.id == id) <= 1 }

  delegation = delegation_name(db, user)
  listed.map(article => Line {
    delegation,
    article,
    answer: access.own_answer(db, user, article.id).map(saved => Answer(db, accounts, saved)),
  })
}

fn delegation_name(db: State, user: User) -> Text {
  delegations.name_of(db, access.own_delegation(db, user))
}
