// Where the chair chooses a day's business, puts it in order and publishes it.
import calls
import icons
import locale
import router
import time { Date }
import extra/sortable { Sortable }
import widgets/toasts
import ../../share/deadline
import ../../share/listing { AgendaItem }
import ../../src/agendas { Agenda, Pick }
import ../../src/board { Board, Topic }
import ../../src/state { Note }
import ./agenda_paper { Paper }
import ./insisting { early_warning, insists_on }
import ./layout { IconButton, Masthead, Shell }
import ./marks { Absentees, NotBefore, OpeningMark }

view AgendaEditor(day: Date) at "/agenda/{day}" in Shell {
  live that_day = await Server.board.for_day(day)
  live published = await Server.agendas.published()
  live current = @published.agendas.first_where(agenda => agenda.day == day)

  <Masthead
    title="Agenda for {locale.date(day, :full)}"
    lead="Delegations see none of this until you publish it."
  />
  if deadline.is_fixed(day, @published.today, @published.fixed_through) {
    <p class="empty">"That day has passed, so its agenda can't be changed."</p>
  } else {
    <Drafting key={day} board={@that_day} current={@current}/>
  }
}

view Drafting(board: Board, current: Agenda?) {
  var items =
    current?.items else board.topics.filter(it => it.outlook is :clear).map(it => copy it.item)
  var note: Note = current?.note else ""
  var untouched = (copy @items, copy @note)
  live decision = calls.deciding_on(current)
  live others = board.topics.filter(topic => not @items.has(topic.item))

  // An item that's already on the agenda doesn't have to be insisted on again.
  live early = board.topics
    .filter(topic => topic.outlook is not :clear)
    .map(topic => copy topic.item)
    .filter(item => @items.has(item) and current?.items.has(item) != true)

  // A draft is kept nowhere but on this screen.
  task guard_draft {
    run while (@items, @note) != @untouched

    await router.ask_before_leaving("Leave without publishing? Your changes will be lost.")
  }

  fn publish() {
    // Only what the chair is asked about is forced, even if an answer changes while they decide.
    picks = @items.map(item => Pick { item, is_forced: @early.has(item) })
    if not await insists_on(@early) { return }
    await Server.agendas.publish(board.day, @decision.seen, picks, @note)
    toasts.show("The agenda is published.", kind: :success)
    router.push("/agenda")
  }

  <div class="columns drafting">
    <div class="stack">
      <form class="card" on.submit={await publish()}>
        <h2>"Order of business"</h2>
        if @items.is_empty() { <p class="empty">"Add something from the board."</p> }
        <Sortable
          items={@items}
          id={item => key_of(item)}
          name={item => copy item.title}
          label="Order of business"
          on.move={value.apply(edit @items, item => key_of(item))}
        >
          view row(item) {
            <ItemSummary
              item={item}
              topic={copy board.topics.first_where(it => it.item == item)}
              today={board.today}
            />
            <IconButton
              label="Take off {item.title}"
              icon={icons.x}
              on.click={@items.retain(other => other != item)}
            />
          }
        </Sortable>
        if not @early.is_empty() { <p class="alert warning">{early_warning(@early)}</p> }
        <label>
          "Note to delegations (optional)" <textarea maxlength="2000" value={edit @note}></textarea>
        </label>
        if current is some(agenda) {
          <p class="muted">
            "This replaces version {agenda.version}, which has {marks.item_titles(agenda.items)}."
          </p>
        } else {
          <p class="muted">"This day has no published agenda."</p>
        }
        <footer>
          <button class="primary">"Publish"</button>
          <button type="button" on.click={router.push("/agenda")}>"Cancel"</button>
        </footer>
      </form>
      // The draft doesn't follow a colleague's new version, so this is where the chair sees one.
      if current is some(agenda) {
        <section class="stack">
          <h2>"What delegations see now"</h2>
          <Paper agenda={agenda} today={board.today}/>
        </section>
      }
    </div>
    <section>
      <h2>"Also on the board"</h2>
      if @others.is_empty() { <p class="muted">"There's nothing else."</p> }
      <ul class="list" tabindex="-1">
        for topic in @others {
          <li>
            <ItemSummary item={topic.item} topic={topic} today={board.today}/>
            <IconButton
              label="Add {topic.item.title}"
              icon={icons.plus}
              on.click={@items.push(topic.item)}
            />
          </li>
        }
      </ul>
    </section>
  </div>
}

// `topic` is none if the item's articles have been rearranged since it was chosen.
view ItemSummary(item: AgendaItem, topic: Topic?, today: Date) {
  <div class="item-summary">
    <div><b>{item.title}</b> <span class="aside">{marks.article_list(item)}</span></div>
    if topic is some(it) {
      <div class="row">
        <OpeningMark opening={it.opening} has_overdue={it.has_overdue} today={today}/>
        <NotBefore day={it.not_before} today={today}/>
      </div>
      <Absentees names={it.absent}/>
    } else {
      <span class="badge warning">"Changed on the board"</span>
    }
  </div>
}

// A draft may hold an item both as it was and as it now is, so this takes in all of it.
fn key_of(item: AgendaItem) -> Text {
  "{item.title}: {item.articles.map(it => "{it.id} {marks.article_name(it.heading)}").join(", ")}"
}
