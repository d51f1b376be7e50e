// Where the chair sees what's unfinished on an agenda, and carries it over to another day.
import calls
import time { Date }
import widgets/dialog { Dialog }
import widgets/toasts
import ../../src/carrying { Plan }
import ./insisting { insists_on }
import ./layout { Field }
import ./marks

pub view CarryDialog(source_day: Date, today: Date, on.close) {
  var day: Date? = if source_day < today { today } else { today.plus_days(1) }
  live latest = Server.carrying.preview(source_day, @day else source_day)
  live refusal = if @day is none {
    "Choose a day."
  } else {
    @latest.failure.map(it => "{it.message}")
  }

  // A list stays until the next day's has come. The server refuses it unless it fits that day too.
  live shown = calls.keep_previous(@latest)
  live decision = calls.deciding_on(@shown.value)

  fn carry_over() {
    (some(chosen), some(plan)) = (@day, @shown.value) else return

    // Only what the chair is asked about is insisted on, even if an answer changes while they
    // decide.
    early = copy plan.early
    if not await insists_on(early) { return }
    await Server.carrying.carry_over(source_day, chosen, @decision.seen, early)
    toasts.show("The agenda for {marks.day_name(chosen, today)} is published.", kind: :success)
    await on.close()
  }

  <Dialog aria-label="Carry over" on.close={on.close()}>
    <form class="carrying" data-never-store="" on.submit={await carry_over()}>
      <hgroup>
        <h2>"Carry over from {marks.day_name(source_day, today)}"</h2>
        <p>"The agenda for the day that you choose is published at once."</p>
      </hgroup>
      <Field label="To" type="date" min="{today}" value={edit @day} required autofocus/>
      <div class="stack" aria-live="polite" aria-busy={@refusal is none and @latest is none}>
        if @refusal is some(reason) {
          <p class="alert warning">{reason}</p>
        } else if @shown.value is some(plan) {
          <PlanSummary plan={plan}/>
        }
      </div>
      <footer>
        <button class="primary" disabled={@refusal is not none}>"Publish"</button>
        <button type="button" on.click={on.close()}>"Cancel"</button>
      </footer>
    </form>
  </Dialog>
}

view PlanSummary(plan: Plan) {
  <h3>"{plan.items.size.with_noun("item", "items")} will go over"</h3>

  // A long list scrolls by itself, so that the day and the buttons stay in view.
  <ol aria-label="What goes over" tabindex="0">
    for position, item in plan.items key position {
      <li>
        <b>{item.title}</b>
        if plan.early.has(item) {
          " " <span class="badge warning">"Not everyone is ready"</span>
        }
        <span class="aside">{marks.article_list(item)}</span>
      </li>
    }
  </ol>
  if not plan.brought_along.is_empty() {
    <p>"Since bundled with these, so going too: {marks.articles_named(plan.brought_along)}."</p>
  }
  if not plan.skipped.is_empty() {
    <p>"Skipped, as on that day already: {marks.articles_named(plan.skipped)}."</p>
  }
  if plan.ahead_of is some(agenda) {
    <p class="muted">
      "That day has version {agenda.version}. Its {agenda.items.size.with_noun("item", "items")} will come after these."
    </p>
  } else {
    <p class="muted">"That day has no agenda yet."</p>
  }
}
