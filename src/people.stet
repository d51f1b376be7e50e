// What a chair does to other people's accounts, including another chair's. Nobody can change their
// own, so a chair is always left.
//
// Nothing here sets a password or an address, since whoever can do that can sign in as anyone, and
// read what's private to them. People choose their own passwords, by a link that's mailed to them.
import calls { Edit }
import fields
import server/backend { After, Staff, Tx }
import server/members
import server/password_reset
import ./account
import ./delegations
import ./mail_settings
import ./roles { Role }
import ./state { database, Name, Seat, State }

// A new server has nobody to invite its first chair, so they come from the settings. If no chair
// can sign in, a new ADMIN_EMAIL adds another, who can then disable the old ones.
pub fn add_first_chair() {
  members.add_admin_from_env_with(
    "ADMIN_EMAIL",
    "ADMIN_PASSWORD",
    database,
    Role.chair.rank(),
    (draft, chair) => { draft.state.names.insert(chair.id, "Chair") },
  )
}

// A chair has no delegation, and nor does a delegate who is waiting for a seat.
pub data Place { role: Role, delegation_id: Text? = none }

pub data Person {
  key id: Text,
  name: Text,
  email: Text,
  place: Place,
  is_invited: Bool,
  is_disabled: Bool,
  may_change: Bool,
}

pub Person is fields.Fields

export query list(chair: Staff) -> List<Person> {
  database.members().list().items.map(member => Person {
    id: member.id,
    name: account.name_of(database.state(), member.id),
    email: member.name,
    place: place_of(database.state(), member),
    is_invited: member.invited,
    is_disabled: member.disabled,
    may_change: member.id != chair.id,
  })
}

// Adds an account, and mails them a link. Checking the mail settings needs a port, which a
// transaction can't use. So this returns `After`, and Invitation's `save` is the transaction.
export mutation invite(_: Staff, name: Name, email: Text, place: Place) -> After<Invitation, ()> {
  mail_settings.check_can_send()
  After(Invitation { name, email, place })
}

data Invitation { name: Name, email: Text, place: Place }

Invitation is backend.Change {
  fn save(self, chair: Staff, edit db: State, edit tx: Tx) {
    // The form shows nobody's place, so it mustn't change that of anyone who is already listed.
    claim if succeeds {
      every id: Text {
        if (old db).names.row(id) is some(name) {
          db.names.row(id) == name and db.seats.row(id) == (old db).seats.row(id)
        }
      }
    }

    member = password_reset.invite(edit tx, @email, members.as_staff(chair), database)
    if db.names.has(member.id) {
      fail calls.invalid(
        "That address has already been invited. You can move them, or send a new link, from the list.",
        field: "email",
      )
    }

    put_in_place(chair, edit db, edit tx, member.id, @place)
    db.names.put(member.id, @name)
  }
}

// Mails a new link to someone who hasn't accepted, which ends their old one.
export mutation send_new_link(_: Staff, id: Text) -> After<NewLink, ()> {
  mail_settings.check_can_send()
  After(NewLink { id })
}

data NewLink { id: Text }

NewLink is backend.Change {
  fn save(self, chair: Staff, edit _db: State, edit tx: Tx) {
    email = member_with_id(tx, @id).name
    _ = password_reset.invite(edit tx, email, members.as_staff(chair), database)
  }
}

// Removes someone who hasn't accepted, which ends their link and frees their address.
export mutation withdraw(chair: Staff, edit db: State, edit tx: Tx, id: Text) {
  members.withdraw_invitation(edit tx, id, members.as_staff(chair), database)
  db.names.remove(id)
  db.remove_seat(chair, id)
}

export mutation move(
  chair: Staff,
  edit db: State,
  edit tx: Tx,
  id: Text,
  change: Edit<Place>,
) -> Place {
  member = member_with_id(tx, id)
  if id == chair.id {
    fail calls.forbidden("Only another chair can change your place.")
  }

  put_in_place(chair, edit db, edit tx, id, change.over(place_of(db, member)))
}

// For someone who has left. They're signed out and can't sign in, and their rows stay.
export mutation set_disabled(
  chair: Staff,
  edit _db: State,
  edit tx: Tx,
  id: Text,
  is_disabled: Bool,
) {
  if is_disabled {
    members.disable(edit tx, id, members.as_staff(chair), database)
  } else {
    members.enable(edit tx, id, members.as_staff(chair), database)
  }
}

fn member_with_id(tx: Tx, id: Str) -> members.Member {
  tx.members.get(id) else fail calls.not_found("That account has been removed.")
}

fn place_of(db: State, member: members.Member) -> Place {
  Place {
    role: roles.with_rank(member.role),
    delegation_id: db.seats.get(member.id)?.delegation_id,
  }
}

// Returns the place as it was saved, since someone who is made a chair gives up their seat.
fn put_in_place(
  chair: Staff,
  edit db: State,
  edit tx: Tx,
  id: Str,
  place: Place,
) -> ignorable Place {
  members.set_role(edit tx, id, place.role.rank(), members.as_staff(chair), database)
  if place.role is :delegate and place.delegation_id is some(delegation_id) {
    delegations.check_exists(db, delegation_id)
    db.put_seat(chair, id, Seat { delegation_id })
    return place
  }

  db.remove_seat(chair, id)
  Place { role: place.role }
}
