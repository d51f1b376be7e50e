// The agenda for each day, which is all that delegations learn of the chair's plans.
import calls { Seen }
import time { Date }
import server/backend { Now, Staff, Tx, User }
import ../share/listing { AgendaItem }
import ./access
import ./board { Board }
import ./board_claims { group_of, ids_in, is_dated, is_whole, outlook_of }
import ./bundles { Group }
import ./state { Note, State }

pub data Agenda {
  key day: Date,
  items: List<AgendaItem>,
  note: Note,
  version: Int,
  published_at: Moment,
}

fn Agenda.new(day: Date, saved: state.Agenda) -> Agenda {
  state.Agenda { items, note, version, published_at } = saved
  Agenda { day, items, note, version, published_at }
}

// The agendas are in the order of their days.
pub data Published { conference: Text, today: Date, fixed_through: Date?, agendas: List<Agenda> }

export query published(user: User, db: State, now: Now) -> Published {
  // Readers get each agenda as it was saved, and not as the board now has it.
  claim if succeeds {
    every agenda in result.agendas { is_saved_as(db, agenda.day, agenda) }
  }

  claim if succeeds { result.agendas.size == db.agendas.size() }

  access.check_takes_part(db, user)
  Published {
    conference: db.conference.name,
    today: db.today(now),
    fixed_through: db.fixed_through,
    agendas: db.agendas.all().to_list().map(((day, saved)) => Agenda(day, saved)),
  }
}

// `is_forced` says that the chair wants the item although the board doesn't show it as clear.
pub data Pick { item: AgendaItem, is_forced: Bool = false }

// `seen` is the agenda that this replaces, if the day has one.
export mutation publish(
  chair: Staff,
  edit db: State,
  edit tx: Tx,
  day: Date,
  seen: Seen<Agenda?>,
  picks: List<Pick>,
  note: Note,
) {
  claim if succeeds {
    db.agendas.differs_only_at(old db.agendas, day)
      and db.agendas.row(day) is some(saved)
      and saved.items == picks.map(pick => pick.item)
      and saved.note == note
  }

  claim if succeeds { is_saved_as(old db, day, seen.value) }

  // An item that's new to the agenda is a whole topic, and is clear unless the chair insists.
  claim if succeeds {
    every pick in picks { can_be_on(old db, pick, (old db).today(tx.now), day) }
  }

  current = agenda_to_change(db, db.today(tx.now), day)
  seen.check_unchanged(current, message: "Another chair has just changed this day's agenda.")

  items = picks.map(pick => copy pick.item)
  check_no_repeats(items)
  check_new_items(chair, db, db.today(tx.now), day, picks)

  version = (current?.version else 0) + 1
  db.put_agenda(day, state.Agenda { items, note, version, published_at: tx.now })
}

export mutation withdraw(_: Staff, edit db: State, edit tx: Tx, seen: Seen<Agenda>) {
  spec day = seen.value.day
  claim if succeeds { db.agendas.row(day) is none }
  claim every other: Date {
    other == day or db.agendas.row(other) == (old db).agendas.row(other)
  }

  claim if succeeds {
    (old db).agendas.row(day) is none or is_saved_as(old db, day, seen.value)
  }

  current = agenda_to_change(db, db.today(tx.now), seen.value.day) else return
  seen.check_unchanged(current)
  db.remove_agenda(seen.value.day)
}

// Whether `shown` is the version that's saved.
pub spec fn is_saved_as(db: State, day: Date, shown: Agenda?) -> Bool {
  saved = db.agendas.row(day)
  saved?.version == shown?.version and saved?.items == shown?.items and saved?.note == shown?.note
}

pub spec fn can_be_on(db: State, pick: Pick, today: Date, day: Date) -> Bool {
  if db.agendas.row(day)?.items.has(pick.item) == true { return true }
  (any group: Group { group.is_whole(db) and group.is_listed_as(pick.item) })
    and (pick.is_forced
      or outlook_of(db, pick.item.articles.map(it => it.id), today, day) is :clear)
}

pub fn agenda_to_change(db: State, today: Date, day: Date) -> Agenda? {
  if db.is_fixed(day, today) {
    fail calls.invalid("That day has passed, so its agenda can't be changed.")
  }

  db.agendas.get(day).map(saved => Agenda(day, saved))
}

fn check_no_repeats(items: [AgendaItem]) {
  if items.is_empty() { fail calls.invalid("Put at least one item on the agenda.") }
  listed = listing.articles_on(items)
  var ids = Set<Int>()
  for article in listed {
    if ids.has(article.id) {
      fail calls.invalid("Article {listing.name_of(listed, article)} is on this agenda twice.")
    }

    ids.add(article.id)
  }
}

fn check_new_items(chair: Staff, db: State, today: Date, day: Date, picks: [Pick]) {
  claim if succeeds {
    every pick in picks { can_be_on(db, pick, today, day) }
  }

  kept = db.agendas.get(day)?.items else []
  that_day = board.work_out(chair, db, today, day)
  for pick in picks {
    if not kept.has(pick.item) { check_can_add(that_day, pick) }
    prove every topic in that_day.topics {
      if topic.item == pick.item and (topic.outlook is :clear or pick.is_forced) {
        can_be_on(db, pick, today, day)
      }
    } by {
      topic_can_be_on(db, topic, pick, today, day)
    }
  }
}

proof fn topic_can_be_on(db: State, topic: board.Topic, pick: Pick, today: Date, day: Date) {
  require is_whole(db, topic), is_dated(db, topic, today, day), topic.item == pick.item
  require topic.outlook is :clear or pick.is_forced
  claim can_be_on(db, pick, today, day)

  prove group_of(topic).is_whole(db) and group_of(topic).is_listed_as(pick.item)
  prove ids_in(topic) == pick.item.articles.map(it => it.id)
}

fn check_can_add(that_day: Board, pick: Pick) {
  // Only a whole topic can be added, and one that isn't clear has to be forced.
  claim succeeds == any topic in that_day.topics {
    topic.item == pick.item and (topic.outlook is :clear or pick.is_forced)
  }

  matches = that_day.topics.filter(topic => topic.item == pick.item)
  if matches.is_empty() {
    fail calls.invalid(
      "“{pick.item.title}” has changed on the board. Take it off, and add it again."
    )
  }

  if not pick.is_forced and not matches.any(topic => topic.outlook is :clear) {
    fail calls.invalid("Not everyone expects instructions on “{pick.item.title}” by that day.")
  }
}
