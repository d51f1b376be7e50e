// What the chair can do to a topic on the board.
import calls
import icons { Icon }
import time { Date }
import widgets/dialog
import widgets/menus { Menu, MenuItem }
import ../../src/board { Split, Topic }
import ../../src/bundles { Bundle }
import ./marks

// `children` are any more items, which come first.
pub view TopicMenu(topic: Topic, children: view()) {
  live decision = calls.deciding_on(topic.item)

  action conclude() {
    skip if running

    detail: Text = "{marks.article_list(topic.item)} will leave the board and the delegations' lists. You can reopen an article in Setup."
    if await dialog.confirm("Conclude “{topic.item.title}”?", detail: detail, accept: "Conclude") {
      await Server.board.conclude(@decision.seen)
    }
  }

  <Menu class="ghost icon small end" aria-label="Options for {topic.item.title}">
    view label() { <Icon name={icons.ellipsis}/> }
    children()
    <MenuItem on.click={conclude()}>"Mark as concluded"</MenuItem>
  </Menu>
}

pub view BundleMenu(topic: Topic, bundle: Bundle, on.change) {
  live decision = calls.deciding_on(bundle)

  action dissolve() {
    skip if running

    question: Text = "Dissolve “{bundle.details.name}”?"
    if await dialog.confirm(
      question,
      detail: "Each article will stand alone.",
      accept: "Dissolve",
    ) {
      await Server.bundles.dissolve(@decision.seen)
    }
  }

  <TopicMenu topic={topic}>
    <MenuItem on.click={on.change()}>"Change the bundle"</MenuItem>
    <MenuItem on.click={dissolve()}>"Dissolve the bundle"</MenuItem>
  </TopicMenu>
}

pub view Suggestion(split: Split, today: Date) {
  live name = "Article {split.article.heading.number}"
  live decision = calls.deciding_on(split)

  <div class="suggestion tone-split">
    <Icon name={icons.scissors}/>
    <p>"Without {@name}, the rest could open " <b>{rest_opens(split, today)}</b> "."</p>
    <button
      class="small"
      aria-label="Split off {@name}"
      on.click={
        detail = if split.bundle.details.article_ids.size == 2 {
          "That dissolves the bundle, and both articles will stand alone."
        } else {
          "It will stand alone, and the rest will stay together."
        }

        if await dialog.confirm(
          "Split {@name} from “{split.bundle.details.name}”?",
          detail: detail,
          accept: "Split",
        ) {
          await Server.board.split_off(@decision.seen)
        }
      }
    >
      "Split it off"
    </button>
  </div>
}

fn rest_opens(split: Split, today: Date) -> Text {
  :on(day) = split.rest else return "now"
  if day < today { return "once overdue word comes" }
  if split.rest_has_overdue {
    return "{marks.on_day(day, today)}, if overdue word comes too"
  }

  marks.on_day(day, today)
}
