// Carrying an agenda's unfinished business over to another day.
import calls { Seen }
import time { Date }
import server/backend { Now, Staff, Tx }
import ../share/listing { AgendaItem }
import ./agendas { Agenda, Pick }
import ./articles { Article }
import ./board { Topic }
import ./board_claims
import ./state { State }

// What carrying over would do, for the chair to confirm. An article's name is its number, and has
// its title too if that day's agenda lists two under that number.
pub data Plan {
  items: List<AgendaItem>,
  early: List<AgendaItem>,  // those that the board doesn't show as clear on that day
  brought_along: List<Text>,  // the names of the articles that only go because their bundle does
  skipped: List<Text>,  // and of the unfinished ones that the day has already, as it lists them
  ahead_of: Agenda?,
}

// If there's nothing to carry over, or it can't be done, the refusal says why.
export query preview(chair: Staff, db: State, now: Now, source_day: Date, day: Date) -> Plan {
  plan_for(chair, db, db.today(now), source_day, day)
}

// `seen` is the preview that the chair's screen had, if any. `insisted` has the items that they
// want although they're early.
export mutation carry_over(
  chair: Staff,
  edit db: State,
  edit tx: Tx,
  source_day: Date,
  day: Date,
  seen: Seen<Plan?>,
  insisted: List<AgendaItem>,
) {
  spec today = (old db).today((old tx).now)
  spec shown = seen.value?.items else []
  claim if succeeds { source_day <= today and source_day < day and today <= day }

  // The items that the chair saw go ahead of the day's own, and no other day is touched.
  claim if succeeds {
    db.agendas.differs_only_at(old db.agendas, day)
      and db.agendas.row(day) is some(saved)
      and not shown.is_empty()
      and saved.items == shown + items_on(old db, day)
      and saved.note == ((old db).agendas.row(day)?.note else "")
  }

  claim if succeeds { are_unfinished(old db, source_day, day, shown) }

  // Nothing that's unfinished is left behind.
  claim if succeeds {
    every id: Int {
      if articles.is_open(old db, id) and has_article(items_on(old db, source_day), id) {
        has_article(items_on(db, day), id)
      }
    }
  }

  // Each is a whole bundle or a lone article, and can open that day unless the chair insists.
  claim if succeeds {
    every item in shown {
      agendas.can_be_on(old db, Pick { item, is_forced: insisted.has(item) }, today, day)
    }
  }

  plan = plan_for(chair, db, db.today(tx.now), source_day, day)
  seen.check_unchanged(plan, message: "What would go over has changed. Check it, and try again.")

  items = plan.items + (plan.ahead_of?.items else [])
  picks = items.map(item => Pick { item, is_forced: insisted.has(item) })
  note = plan.ahead_of?.note else ""
  agendas.publish(chair, edit db, edit tx, day, Seen.of(plan.ahead_of), picks, note)
}

// `kept` is what the chosen day has already, here and below.
fn plan_for(chair: Staff, db: State, today: Date, source_day: Date, day: Date) -> Plan {
  claim if succeeds {
    source_day <= today and source_day < day and not result.items.is_empty()
  }

  claim if succeeds { agendas.is_saved_as(db, day, result.ahead_of) }
  claim if succeeds { are_unfinished(db, source_day, day, result.items) }
  claim if succeeds {
    every id: Int {
      if articles.is_open(db, id) and has_article(items_on(db, source_day), id) {
        has_article(result.items, id) or has_article(items_on(db, day), id)
      }
    }
  }

  source = agenda_to_carry(db, today, source_day)
  ahead_of = agenda_to_carry_to(db, today, source_day, day)
  kept = ahead_of?.items else []
  unfinished = still_open(db, source.items)
  wanted = left_to_carry(unfinished, kept)
  going = topics_with(wanted, board.work_out(chair, db, today, day).topics)
  for topic in going { check_fits(topic.item, kept) }

  items = going.map(topic => copy topic.item)
  prove every topic in going { is_current(db, topic.item) } by { whole_is_current(db, topic) }
  prove every article in wanted { has_article(items, article.id) }
  Plan {
    items,
    early: going.filter(topic => topic.outlook is not :clear).map(topic => copy topic.item),
    brought_along: names_brought_along(items, source.items),
    skipped: names_skipped(unfinished, kept),
    ahead_of,
  }
}

// ## Refusing

fn agenda_to_carry(db: State, today: Date, source_day: Date) -> state.Agenda {
  source = db.agendas.get(source_day) else fail calls.invalid("This agenda has been withdrawn.")
  if source_day > today {
    fail calls.invalid("An agenda can't be carried over until its day has come.")
  }

  source
}

// Returns none if the day has no agenda yet.
fn agenda_to_carry_to(db: State, today: Date, source_day: Date, day: Date) -> Agenda? {
  current = agendas.agenda_to_change(db, today, day)
  if day <= source_day {
    fail calls.invalid("Choose a day that's later than this agenda's own.")
  }

  current
}

// Returns the unfinished articles that the day doesn't have, and refuses if there are none.
fn left_to_carry(unfinished: [Article], kept: [AgendaItem]) -> List<Article> {
  if unfinished.is_empty() {
    fail calls.invalid("There's nothing to carry over. It has all been concluded or removed.")
  }

  wanted = unfinished.filter(article => not is_on(kept, article.id))
  if wanted.is_empty() {
    fail calls.invalid("There's nothing to carry over. What's unfinished is on that day already.")
  }

  wanted
}

// Adding the bundle would repeat an article, and neither may it be cut down nor the article moved.
fn check_fits(item: AgendaItem, kept: [AgendaItem]) {
  claim succeeds == every article in item.articles { not has_article(kept, article.id) }

  if item.articles.first_where(article => is_on(kept, article.id)) is some(article) {
    name = listing.names_of(listing.articles_on(kept), [article.id])[0]
    fail calls.invalid(
      "“{item.title}” has to go over whole, but Article {name} is on that day already. Revise that day's agenda, or choose another day."
    )
  }
}

// ## Choosing what goes

// The articles come item by item, and within each in the treaty's order.
fn still_open(db: State, items: [AgendaItem]) -> List<Article> {
  claim every article in result { has_article(items, article.id) }
  claim every id: Int {
    if articles.is_open(db, id) and has_article(items, id) {
      any article in result { article.id == id }
    }
  }

  open = articles.all_open(db)
  prove every id: Int {
    if articles.is_open(db, id) {
      any article in open { article.id == id }
    }
  }

  items.flat_map(item => open.filter(article => lists(item, article.id)))
}

// An article brings the whole of the bundle that it's now in, at the place of the first that's
// wanted.
fn topics_with(wanted: [Article], topics: [Topic]) -> List<Topic> {
  claim every topic in result {
    any other in topics { identical(other, topic) }
  }

  claim every topic in result {
    any article in wanted { lists(topic.item, article.id) }
  }

  claim every article in wanted {
    any topic in result { lists(topic.item, article.id) }
  }

  var found = List<Topic>()
  for article in wanted {
    if found.any(topic => lists(topic.item, article.id)) { continue }
    found.push(
      topics.first_where(topic => lists(topic.item, article.id))
        else panic("every open article is on the board")
    )
  }

  found
}

fn lists(item: AgendaItem, article_id: Int) -> Bool { item.articles.any(it => it.id == article_id) }

fn is_on(items: [AgendaItem], article_id: Int) -> Bool {
  items.any(item => lists(item, article_id))
}

// ## Naming articles for the chair

// These are on no agenda yet, so they go by the numbers that they have now.
fn names_brought_along(going: [AgendaItem], source: [AgendaItem]) -> List<Text> {
  listing.articles_on(going)
    .filter(it => not is_on(source, it.id))
    .map(it => Text(it.heading.number))
}

// These come in the order that they would have gone in, and not in the day's own.
fn names_skipped(unfinished: [Article], kept: [AgendaItem]) -> List<Text> {
  listed = listing.articles_on(kept)
  unfinished.flat_map(it => listing.names_of(listed, [it.id]))
}

// ## What the claims mean

spec fn items_on(db: State, day: Date) -> [AgendaItem] { db.agendas.row(day)?.items else [] }

spec fn has_article(items: [AgendaItem], id: Int) -> Bool {
  any item in items {
    any article in item.articles { article.id == id }
  }
}

// Each item has an article from `source_day`, and none that's on `day` already.
spec fn are_unfinished(db: State, source_day: Date, day: Date, items: [AgendaItem]) -> Bool {
  every item in items {
    (any article in item.articles { has_article(items_on(db, source_day), article.id) })
      and is_current(db, item)
      and every article in item.articles { not has_article(items_on(db, day), article.id) }
  }
}

// Its articles are all open, and have the numbers and titles that are saved now.
spec fn is_current(db: State, item: AgendaItem) -> Bool {
  every article in item.articles {
    articles.is_open(db, article.id) and db.articles.row(article.id)?.heading == article.heading
  }
}

proof fn whole_is_current(db: State, topic: Topic) {
  require board_claims.is_whole(db, topic)
  claim is_current(db, topic.item)
}
