// Who may see and do what. An export that takes `Staff` is for chairs. Any other asks these
// functions, and doesn't test the user itself.
import calls
import server/backend { Staff, User }
import server/private_rows
import ../share/readiness { Stance }
import ./roles { Role }
import ./state { Answer, State }

// Returns the id of the delegation that the user sits in.
pub fn delegation_of(db: State, user: User) -> Text? { db.seats.get(user.id)?.delegation_id }

// The same, but refuses anyone who can't answer for a delegation.
pub fn own_delegation(db: State, user: User) -> Text {
  if is_chair(user) {
    fail calls.forbidden("A chair can't answer for a delegation.")
  }

  delegation_of(db, user)
    else fail calls.forbidden("Ask the chair to seat you with your delegation.")
}

// Refuses anyone who is neither a chair nor seated.
pub fn check_takes_part(db: State, user: User) {
  if not is_chair(user) { _ = own_delegation(db, user) }
}

// Returns what the user's own delegation has said about an article.
pub fn own_answer(db: State, user: User, article_id: Int) -> Answer? {
  claim if result is not none {
    db.seats.row(user.id) is some(seat)
      and db.answer_row(seat.delegation_id, article_id)?.owner == seat.delegation_id
  }

  delegation_id = try delegation_of(db, user)
  stored = try db.own_answer_row(user, article_id)
  stored.read(private_rows.read_as(delegation_id))
}

// Returns what any delegation has said about an article. Only a chair's call has a Staff.
pub fn any_answer(chair: Staff, db: State, delegation_id: Str, article_id: Int) -> Answer? {
  claim result?.stance == saved_stance(db, delegation_id, article_id)

  stored = try db.all_answers(chair).get((delegation_id, article_id))
  stored.read(private_rows.read_as(delegation_id))
}

// What a delegation's row says about an article. Only a claim can call this.
pub spec fn saved_stance(db: State, delegation_id: Str, article_id: Int) -> Stance? {
  stored = try db.answer_row(delegation_id, article_id)
  stored.read(private_rows.read_as(delegation_id))?.stance
}

fn is_chair(user: User) -> Bool { user.role >= Role.chair.rank() }
