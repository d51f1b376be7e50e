// Who may see and do what. An export that takes `Staff` is for chairs. Any other asks these
// functions, and doesn't test the user itself.
import server/backend { User }
import ./state { State }

// Returns the id of the delegation that the user sits in.
pub fn delegation_of(db: State, user: User) -> Text? { db.seats.get(user.id)?.delegation_id }
