// The chair's board: what can be opened on a day, and what the rest is waiting for.
import locale
import time { Date }
import ../../share/readiness { Outlook }
import ../../src/board { Board }
import ./bundle_form { BundleDialog }
import ./calendar { DayPicker, Legend }
import ./layout { Masthead, Shell }
import ./marks { on_day }
import ./topic_row { TopicRow }

view BoardScreen(day: Date? = none) at "/board" in Shell {
  live board = await Server.board.for_day(day)
  live is_set_up = @board.delegation_count > 0 and @board.article_count > 0
  var is_bundling = false

  <Masthead
    title="What can open {on_day(@board.day, @board.today)}?"
    lead={locale.date(@board.day, :full)}
  >
    if @is_set_up {
      <button on.click={@is_bundling = true}>"New bundle"</button>
      <a class="button primary" href="/agenda/{@board.day}">"Draft the agenda"</a>
    }
  </Masthead>
  if not @is_set_up {
    <FirstSteps board={@board}/>
  } else if @board.topics.is_empty() {
    <p class="empty">"Every article has been concluded."</p>
  } else {
    <Outlooks board={@board}/>
  }
  if @is_bundling {
    <BundleDialog bundle={none} board={@board} on.close={@is_bundling = false}/>
  }
}

view Outlooks(board: Board) {
  // The form isn't in its bundle's row, which a new answer may move to another section.
  var changing_id: Text? = none
  live changing = board.topics.first_where(topic => topic.id == @changing_id)?.bundle

  <dl class="stats">
    for outlook in Outlook.all {
      <div>
        <dt>{heading(outlook)}</dt>
        <dd class="tone-{marks.outlook_status(outlook).name}">
          "{board.topics.count(topic => topic.outlook == outlook)}"
        </dd>
      </div>
    }
    <div>
      <dt>"Sooner if split"</dt>
      <dd class="tone-split">"{board.topics.count(topic => not topic.splits.is_empty())}"</dd>
    </div>
  </dl>
  <div class="board">
    <DayPicker today={board.today} chosen={board.day}/>
    for outlook in Outlook.all {
      topics = board.topics.filter(topic => topic.outlook == outlook)
      if topics.is_empty() and outlook is not :clear { continue }
      <section class="outlook-{outlook.name}">
        <h2>
          {heading(outlook)} " " <small>{explanation(outlook, board.is_anyone_present)}</small>
        </h2>
        if topics.is_empty() { <p class="muted">"Nothing can open by then."</p> }
        <ul tabindex="-1">
          for topic in topics {
            <TopicRow topic={topic} board={board} on.change={@changing_id = topic.id}/>
          }
        </ul>
      </section>
    }
    <Legend/>
  </div>
  if @changing is not none {
    <BundleDialog bundle={@changing} board={board} on.close={@changing_id = none}/>
  }
}

table heading(outlook: Outlook) -> Str {
  :clear   => "Can open"
  :overdue => "Word overdue"
  :later   => "Later"
  :undated => "Undated"
}

table explanation(outlook: Outlook, is_anyone_present: Bool) -> Str {
  :clear   | _     => "Everyone concerned has instructions, or expects them by then."
  :overdue | _     => "A date has passed with no word. Ask before you open these."
  :later   | _     => "These are waiting on capitals."
  :undated | true  => "Someone hasn't answered."
  :undated | false => "Every delegation is absent."
}

view FirstSteps(board: Board) {
  <section class="card stack short-form">
    <h2>"Set up the conference"</h2>
    <ol class="stack">
      <li><a href="/setup/conference">"Name it, and set its time zone"</a></li>
      <li>
        <a href="/setup/articles">"List the articles"</a>
        if board.article_count > 0 { " " <span class="badge success">"Done"</span> }
      </li>
      <li>
        <a href="/setup/delegations">"Add the delegations"</a>
        if board.delegation_count > 0 { " " <span class="badge success">"Done"</span> }
      </li>
      <li><a href="/setup/people">"Invite their delegates"</a></li>
    </ol>
  </section>
}
