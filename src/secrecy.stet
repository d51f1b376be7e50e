// Proofs that nothing a delegate is told depends on what's hidden from them. Each has a delegate
// make the same call in two conferences that differ by one secret. Nothing calls these.
import calls { CallError, Seen }
import error
import server/backend { Now, Tx, User }
import server/members { Members }
import server/private_rows { Private }
import ../share/readiness { Stance }
import ./access
import ./account { Me }
import ./agendas { Published }
import ./answers { Line, Sheet }
import ./state { Answer, AnswerKey, Attendance, Bundle, Remark, State }

// Anyone in another delegation gives, changes or takes back an answer, or anything happens to that
// delegation's attendance, or the chair makes, changes or dissolves a bundle.
pub type Secret =
  | answer(AnswerKey, Private<Answer>?)
  | attendance(Text, Attendance?)
  | bundle(Text, Bundle?)

fn Secret.is_hidden_from(self, db: State, user: User) -> Bool {
  match self {
    :answer(key, _) => db.seats.get(user.id)?.delegation_id != key.0
    :attendance(id, _) => db.seats.get(user.id)?.delegation_id != id
    :bundle(_, _) => true
  }
}

fn with_secret(take db: State, secret: Secret) -> State {
  match secret {
    :answer(key, some(given)) => db.put_answer(key, given)
    :answer(key, none) => db.remove_answer(key)
    :attendance(id, some(row)) => db.put_attendance(id, row)
    :attendance(id, none) => db.remove_attendance(id)
    :bundle(id, some(made)) => db.put_bundle(id, made)
    :bundle(id, none) => db.remove_bundle(id)
  }

  db
}

pub fn queries_keep_secrets(
  db: State,
  accounts: Members,
  user: User,
  now: Now,
  secret: Secret,
) -> ProofOnly<Bool> fails nothing {
  claim result

  if not secret.is_hidden_from(db, user) { return proof_only(true) }
  other = with_secret(copy db, secret)
  prove every id: Int {
    identical(access.own_answer(db, user, id), access.own_answer(other, user, id))
  }

  before = read_everything(db, accounts, user, now)
  after = read_everything(other, accounts, user, now)
  proof_only(identical(before, after))
}

pub fn giving_keeps_secrets(
  edit db: State,
  edit tx: Tx,
  user: User,
  secret: Secret,
  seen: Seen<List<Line>>,
  stance: Stance,
  remark: Remark,
) -> ProofOnly<Bool> fails nothing {
  claim result

  if not secret.is_hidden_from(db, user) { return proof_only(true) }
  var other = with_secret(copy db, secret), other_tx = copy tx
  prove identical(
    outcome(() => answers.unchanged_articles(db, tx.members, user, seen)),
    outcome(() => answers.unchanged_articles(other, other_tx.members, user, seen)),
  )
  reply = outcome(() => answers.give(user, edit db, edit tx, seen, stance, remark))

  // allow(lost-edit): only the reply is compared.
  other_reply = outcome(() => answers.give(user, edit other, edit other_tx, seen, stance, remark))
  proof_only(identical(reply, other_reply))
}

pub fn clearing_keeps_secrets(
  edit db: State,
  edit tx: Tx,
  user: User,
  secret: Secret,
  seen: Seen<List<Line>>,
) -> ProofOnly<Bool> fails nothing {
  claim result

  if not secret.is_hidden_from(db, user) { return proof_only(true) }
  var other = with_secret(copy db, secret), other_tx = copy tx
  prove identical(
    outcome(() => answers.unchanged_articles(db, tx.members, user, seen)),
    outcome(() => answers.unchanged_articles(other, other_tx.members, user, seen)),
  )
  reply = outcome(() => answers.clear(user, edit db, edit tx, seen))

  // allow(lost-edit): only the reply is compared.
  other_reply = outcome(() => answers.clear(user, edit other, edit other_tx, seen))
  proof_only(identical(reply, other_reply))
}

// These are all the queries that don't take `Staff`. access.tests fails if another is added.
// `answers.sheet` is proved to reply as `sheet_for` does.
fn read_everything(
  db: State,
  accounts: Members,
  user: User,
  now: Now,
) -> (Outcome<Me>, Outcome<Sheet>, Outcome<Published>) {
  (
    outcome(() => account.me(user, db)),
    outcome(() => answers.sheet_for(db, accounts, user, now)),
    outcome(() => agendas.published(user, db, now)),
  )
}

// A refusal could give a secret away too.
type Outcome<T> = replied(T) | refused(CallError) | failed(error.Error)

fn outcome<T>(query: fn() -> T fails CallError | error.Error) -> Outcome<T> {
  :replied(query() catch failure {
    return match failure {
      CallError(refusal) => :refused(refusal)
      error.Error(fault) => :failed(fault)
    }
  })
}
