// The delegations at the conference, which the chair keeps.
import calls { Edit, Seen }
import fields
import unicode
import extra/text_order
import server/backend { Staff, Tx }
import server/members { Members }
import ./state { Name, State }

pub data Delegation { key id: Text, name: Name }

pub Delegation is fields.Fields

pub fn in_order(db: State) -> List<Delegation> {
  claim are_all(db, result)

  var all = db.delegations.all().to_list().map(((id, saved)) => Delegation { id, name: saved.name })
  prove every id: Text {
    if db.delegations.row(id) is not none {
      any delegation in all { delegation.id == id }
    }
  }

  text_order.sort_by(edit all, delegation => copy delegation.name)
  all
}

pub spec fn are_all(db: State, everyone: [Delegation]) -> Bool {
  (every delegation in everyone { db.delegations.row(delegation.id)?.name == delegation.name })
    and every id: Text {
      if db.delegations.row(id) is not none {
        any delegation in everyone { delegation.id == id }
      }
    }
}

pub fn name_of(db: State, id: Str) -> Name {
  db.delegations.get(id)?.name else fail calls.not_found("That delegation has been removed.")
}

pub fn check_exists(db: State, id: Str) { _ = name_of(db, id) }

pub fn delegate_ids(db: State, id: Str) -> List<Text> {
  db.seats.all_with_key(it => it.delegation, id).keys()
}

// Leaves out those who are disabled, or haven't accepted their invitation.
pub fn active_delegate_ids(db: State, accounts: Members, id: Str) -> List<Text> {
  delegate_ids(db, id).filter(user_id => accounts.get(user_id) is some(it) and can_sign_in(it))
}

pub fn can_sign_in(account: members.Member) -> Bool { not account.disabled and not account.invited }

export query list(_: Staff, db: State) -> List<Delegation> { in_order(db) }

// Adds a delegation for each line. If one is refused, none are added.
export mutation add(_: Staff, edit db: State, edit tx: Tx, lines: Text) {
  names = lines.lines().map(line => Text(unicode.trim(line))).filter(line => not line.is_empty())
  if names.is_empty() {
    fail calls.invalid("Enter at least one delegation.", field: "lines")
  }

  for line in names {
    name =
      Name.of(line) else fail calls.invalid("Keep each name to 100 characters.", field: "lines")
    save(edit db, tx.new_id(), name)
  }
}

export mutation rename(_: Staff, edit db: State, id: Text, change: Edit<Name>) -> Name {
  name = change.over(name_of(db, id))
  save(edit db, id, name)
  name
}

export mutation remove(chair: Staff, edit db: State, seen: Seen<Delegation>) {
  id = seen.value.id
  seen.check_unchanged(Delegation { id, name: name_of(db, id) })
  for user_id in delegate_ids(db, id) { db.remove_seat(chair, user_id) }
  for key in db.all_answers(chair).all().under(id).keys() { db.remove_answer(key) }
  db.remove_attendance(id)
  db.delegations.remove(id)
}

fn save(edit db: State, id: Str, name: Name) {
  if db.delegations.find(it => it.name, unicode.name_key(name)) is some((other_id, other))
      and other_id != id {
    fail calls.invalid("There's already a delegation called {other.name}.")
  }

  db.delegations.put(id, state.Delegation { name })
}
