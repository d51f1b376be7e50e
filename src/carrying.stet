// Carrying an agenda's unfinished business over to another day.
import calls { Seen }
import time { Date }
import server/backend { Now, Staff, Tx }
import ./agendas { Agenda, Pick }
import ./articles { Article }
import ./board { Topic }
import ./state { AgendaItem, State }

// What carrying over would do, for the chair to confirm.
pub data Plan {
  items: List<AgendaItem>,
  early: List<AgendaItem>,    // those that the board doesn't show as clear on that day
  brought_along: List<Text>,  // the numbers of the articles that only go because their bundle does
  skipped: List<Text>,        // the numbers of the unfinished articles that are on that day already
  ahead_of: Agenda?,
}

// If there's nothing to carry over, or it can't be done, the refusal says why.
export query preview(chair: Staff, db: State, now: Now, source_day: Date, day: Date) -> Plan {
  plan_for(chair, db, db.today(now), source_day, day)
}

// `seen` is the preview that the chair's screen had, if any. `insisted` has the items that they
// want although they're early.
export mutation carry_over(
  chair: Staff,
  edit db: State,
  edit tx: Tx,
  source_day: Date,
  day: Date,
  seen: Seen<Plan?>,
  insisted: List<AgendaItem>,
) {
  plan = plan_for(chair, db, db.today(tx.now), source_day, day)
  seen.check_unchanged(plan, message: "What would go over has changed. Check it, and try again.")

  items = plan.items + (plan.ahead_of?.items else [])
  picks = items.map(item => Pick { item, is_forced: insisted.has(item) })
  note = plan.ahead_of?.note else ""
  agendas.publish(chair, edit db, edit tx, day, Seen.of(plan.ahead_of), picks, note)
}

fn plan_for(chair: Staff, db: State, today: Date, source_day: Date, day: Date) -> Plan {
  source = db.agendas.get(source_day) else fail calls.invalid("This agenda has been withdrawn.")
  if source_day > today {
    fail calls.invalid("An agenda can't be carried over until its day has come.")
  }

  ahead_of = agendas.agenda_to_change(db, today, day)
  if day <= source_day {
    fail calls.invalid("Choose a day that's later than this agenda's own.")
  }

  open = articles.all_open(db)
  unfinished = source.items.flat_map(item => open.filter(article => lists(item, article.id)))
  if unfinished.is_empty() {
    fail calls.invalid("There's nothing to carry over. It has all been concluded or removed.")
  }

  kept = ahead_of?.items else []
  wanted = unfinished.filter(article => not is_on(kept, article.id))
  if wanted.is_empty() {
    fail calls.invalid("There's nothing to carry over. What's unfinished is on that day already.")
  }

  going = topics_with(wanted, board.work_out(chair, db, today, day).topics)
  for topic in going { check_fits(topic.item, kept) }
  Plan {
    items: going.map(topic => copy topic.item),
    early: going.filter(topic => topic.outlook is not :clear).map(topic => copy topic.item),
    brought_along: going
      .flat_map(topic => topic.item.articles.filter(it => not is_on(source.items, it.id)))
      .map(it => Text(it.heading.number)),
    skipped: unfinished.filter(it => is_on(kept, it.id)).map(it => Text(it.heading.number)),
    ahead_of,
  }
}

// An article brings the whole of the bundle that it's now in, at the place of the first that's
// wanted.
fn topics_with(wanted: [Article], topics: [Topic]) -> List<Topic> {
  var found = List<Topic>()
  for article in wanted {
    if found.any(topic => lists(topic.item, article.id)) { continue }
    found.push(
      topics.first_where(topic => lists(topic.item, article.id))
        else panic("every open article is on the board")
    )
  }

  found
}

// Adding the bundle would repeat an article, and neither may it be cut down nor the article moved.
fn check_fits(item: AgendaItem, kept: [AgendaItem]) {
  if item.articles.first_where(article => is_on(kept, article.id)) is some(article) {
    fail calls.invalid(
      "“{item.title}” has to go over whole, but Article {article.heading.number} is on that day already. Revise that day's agenda, or choose another day."
    )
  }
}

fn lists(item: AgendaItem, article_id: Int) -> Bool { item.articles.any(it => it.id == article_id) }

fn is_on(items: [AgendaItem], article_id: Int) -> Bool {
  items.any(item => lists(item, article_id))
}
