// One bundle or lone article on the board.
import calls
import icons
import locale
import time { Date }
import widgets/dialog
import widgets/menus
import ../../share/readiness
import ../../src/board { Board, DatedArticle, Holdup, Split, Topic }
import ../../src/bundles { Bundle }
import ./calendar { OpenDays }
import ./marks { OpeningMark }

pub view TopicRow(topic: Topic, board: Board, on.change) {
  <li class="topic">
    <div class="about">
      <h3>
        {topic.item.title} " "
        <small>{marks.article_list(topic.item)}</small>
      </h3>
      if topic.bundle is not none {
        <ul class="members">
          for dated in topic.articles key dated.article.id {
            <Member dated={dated} today={board.today}/>
          }
        </ul>
      }
      <ul class="holdups">
        for holdup in topic.holdups key holdup.stance {
          <HoldupLine holdup={holdup} today={board.today}/>
        }
      </ul>
      if topic.split is some(split) { <Suggestion split={split} today={board.today}/> }
    </div>
    <div class="when">
      <OpenDays topic={topic} board={board}/>
      <OpeningMark opening={topic.opening} has_overdue={topic.has_overdue} today={board.today}/>
      if topic.bundle is some(bundle) { <BundleMenu bundle={bundle} on.change={on.change()}/> }
    </div>
  </li>
}

view BundleMenu(bundle: Bundle, on.change) {
  live decision = calls.deciding_on(bundle)

  action dissolve() {
    skip if running

    question: Text = "Dissolve “{bundle.details.name}”?"
    if await dialog.confirm(
      question,
      detail: "Each article will stand alone.",
      accept: "Dissolve",
    ) {
      await Server.bundles.dissolve(@decision.seen)
    }
  }

  <menus.Menu class="ghost icon small" aria-label="Options for {bundle.details.name}">
    view label() { <icons.Icon name={icons.ellipsis}/> }
    <menus.MenuItem on.click={on.change()}>"Change the bundle"</menus.MenuItem>
    <menus.MenuItem on.click={dissolve()}>"Dissolve the bundle"</menus.MenuItem>
  </menus.Menu>
}

view Suggestion(split: Split, today: Date) {
  live name = "Article {split.article.heading.number}"
  live decision = calls.deciding_on(split)

  <div class="suggestion tone-split">
    <icons.Icon name={icons.scissors}/>
    <p>"Without {@name}, the rest could open " <b>{rest_opens(split, today)}</b> "."</p>
    <button
      class="small"
      aria-label="Split off {@name}"
      on.click={
        detail = if split.bundle.details.article_ids.size == 2 {
          "That dissolves the bundle, and both articles will stand alone."
        } else {
          "It will stand alone, and the rest will stay together."
        }

        if await dialog.confirm(
          "Split {@name} from “{split.bundle.details.name}”?",
          detail: detail,
          accept: "Split",
        ) {
          await Server.board.split_off(@decision.seen)
        }
      }
    >
      "Split it off"
    </button>
  </div>
}

fn rest_opens(split: Split, today: Date) -> Text {
  :on(day) = split.rest else return "now"
  if day < today { return "once overdue word comes" }
  if split.rest_has_overdue {
    return "{marks.on_day(day, today)}, if overdue word comes too"
  }

  marks.on_day(day, today)
}

view Member(dated: DatedArticle, today: Date) {
  <li class="tone-{marks.opening_status(dated.opening, dated.has_overdue).name}">
    "{marks.article_name(dated.article.heading)} "
    <small>{marks.opening_name(dated.opening, today)}</small>
  </li>
}

view HoldupLine(holdup: Holdup, today: Date) {
  <li>
    <b class="tone-{readiness.status_of(holdup.stance, today).name}">
      "{marks.stance_name(holdup.stance, today)}: "
    </b>
    {some_of(holdup.delegations)}
  </li>
}

// A large conference may be waiting on a hundred delegations.
fn some_of(names: [Text]) -> Text {
  if names.size <= 6 { return locale.list(names) }
  "{names[..5].join(", ")}, and {names.size - 5} others"
}
