// The agenda for each day, which is all that delegations learn of the chair's plans.
import calls { Seen }
import time { Date }
import server/backend { Now, Staff, Tx, User }
import ./access
import ./board { Board }
import ./state { AgendaItem, Note, State }

pub data Agenda {
  key day: Date,
  items: List<AgendaItem>,
  note: Note,
  version: Int,
  published_at: Moment,
}

fn Agenda.new(day: Date, saved: state.Agenda) -> Agenda {
  state.Agenda { items, note, version, published_at } = saved
  Agenda { day, items, note, version, published_at }
}

// The agendas are in the order of their days.
pub data Published { conference: Text, today: Date, fixed_through: Date?, agendas: List<Agenda> }

export query published(user: User, db: State, now: Now) -> Published {
  access.check_takes_part(db, user)
  Published {
    conference: db.conference.name,
    today: db.today(now),
    fixed_through: db.fixed_through,
    agendas: db.agendas.all().map(row => Agenda(row.key(), row.value())),
  }
}

// `is_forced` says that the chair wants the item although the board doesn't show it as clear.
pub data Pick { item: AgendaItem, is_forced: Bool = false }

// `seen` is the agenda that this replaces, if the day has one.
export mutation publish(
  chair: Staff,
  edit db: State,
  edit tx: Tx,
  day: Date,
  seen: Seen<Agenda?>,
  picks: List<Pick>,
  note: Note,
) {
  current = agenda_to_change(db, tx, day)
  seen.check_unchanged(current, message: "Another chair has just changed this day's agenda.")

  items = picks.map(pick => copy pick.item)
  check_no_repeats(items)
  that_day = board.work_out(chair, db, db.today(tx.now), day)
  for pick in picks {
    if current?.items.has(pick.item) != true { check_can_add(that_day, pick) }
  }

  version = (current?.version else 0) + 1
  db.agendas.put(day, state.Agenda { items, note, version, published_at: tx.now })
}

export mutation withdraw(_: Staff, edit db: State, edit tx: Tx, seen: Seen<Agenda>) {
  current = agenda_to_change(db, tx, seen.value.day) else return
  seen.check_unchanged(current)
  db.agendas.remove(seen.value.day)
}

fn agenda_to_change(db: State, tx: Tx, day: Date) -> Agenda? {
  if db.is_fixed(day, db.today(tx.now)) {
    fail calls.invalid("That day has passed, so its agenda can't be changed.")
  }

  db.agendas.get(day).map(saved => Agenda(day, saved))
}

fn check_no_repeats(items: [AgendaItem]) {
  if items.is_empty() { fail calls.invalid("Put at least one item on the agenda.") }
  var ids = Set<Int>()
  for item in items {
    for article in item.articles {
      if ids.has(article.id) {
        fail calls.invalid("Article {article.heading.number} is on this agenda twice.")
      }

      ids.add(article.id)
    }
  }
}

fn check_can_add(that_day: Board, pick: Pick) {
  // Only a whole topic can be added, and one that isn't clear has to be forced.
  claim succeeds == any topic in that_day.topics {
    topic.item == pick.item and (topic.outlook is :clear or pick.is_forced)
  }

  matches = that_day.topics.filter(topic => topic.item == pick.item)
  if matches.is_empty() {
    fail calls.invalid(
      "“{pick.item.title}” has changed on the board. Take it off, and add it again."
    )
  }

  if not pick.is_forced and not matches.any(topic => topic.outlook is :clear) {
    fail calls.invalid("Not everyone expects instructions on “{pick.item.title}” by that day.")
  }
}
