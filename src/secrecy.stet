// Proofs that nothing a delegate reads depends on what's hidden from them. Each reads everything
// that a delegate can, changes a secret, and reads it all again. Nothing calls these.
import calls { CallError }
import error
import server/backend { Now, User }
import server/private_rows { Private }
import ./account { Me }
import ./agendas { Published }
import ./answers { Sheet }
import ./state { Answer, AnswerKey, Bundle, State }

// Another delegation gives, changes or takes back an answer.
pub fn answers_stay_secret(
  edit db: State,
  user: User,
  now: Now,
  key: AnswerKey,
  answer: Private<Answer>?,
) -> ProofOnly<Bool> fails nothing {
  claim result

  if db.seats.get(user.id)?.delegation_id == key.0 { return proof_only(true) }
  before = read_everything(db, user, now)
  match answer {
    some(given) => db.put_answer(key, given)
    none => db.remove_answer(key)
  }

  after = read_everything(db, user, now)
  proof_only(identical(before, after))
}

// The chair makes, changes or dissolves a bundle.
pub fn bundles_stay_secret(
  edit db: State,
  user: User,
  now: Now,
  id: Text,
  bundle: Bundle?,
) -> ProofOnly<Bool> fails nothing {
  claim result

  before = read_everything(db, user, now)
  match bundle {
    some(made) => db.put_bundle(id, made)
    none => db.remove_bundle(id)
  }

  after = read_everything(db, user, now)
  proof_only(identical(before, after))
}

// These are all the queries that don't take `Staff`. A new one has to be added here.
fn read_everything(
  db: State,
  user: User,
  now: Now,
) -> (Outcome<Me>, Outcome<Sheet>, Outcome<Published>) {
  (
    outcome(() => account.me(user, db)),
    outcome(() => answers.sheet(user, db, now)),
    outcome(() => agendas.published(user, db, now)),
  )
}

// A refusal could give a secret away too.
type Outcome<T> = replied(T) | refused(CallError) | failed(error.Error)

fn outcome<T>(query: fn() -> T fails CallError | error.Error) -> Outcome<T> {
  :replied(query() catch failure {
    return match failure {
      CallError(refusal) => :refused(refusal)
      error.Error(fault) => :failed(fault)
    }
  })
}
