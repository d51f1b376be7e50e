// Signing in, and a user's own account. People get one by invitation alone, from people.stet.
import calls
import server/backend { Password, Session, User }
import ./access
import ./delegations
import ./roles { Role }
import ./state { database, Name, State }

pub fn name_of(db: State, user_id: Str) -> Text { db.names.get(user_id) else "" }

pub data Me { name: Text, role: Role, delegation: Text? }

export query me(user: User, db: State) -> Me {
  Me {
    name: name_of(db, user.id),
    role: roles.with_rank(user.role),
    delegation: access.delegation_of(db, user).map(id => delegations.name_of(db, id)),
  }
}

// People could once join by themselves. The page no longer calls this, and it stays only to tell
// anything that still does why it can't.
// allow(unread): the parameters are what such a caller sends.
export mutation join(
  edit session: Session,
  name: Name,
  email: Text,
  password: Password,
  code: Text?,
) by anyone {
  safe to repeat

  // A stranger gets neither a code nor an account.
  claim fails and backend.sign_up_with_code never called

  fail calls.forbidden("You need an invitation to join.")
}

export mutation sign_in(edit session: Session, email: Text, password: Password) by anyone {
  safe to repeat

  backend.sign_in(edit session, email, password, database)
}

export mutation change_password(
  edit session: Session,
  user: User,
  old_password: Password,
  new_password: Password,
) {
  backend.change_password(edit session, user, old_password, new_password, database, (_, _) => {})
}
