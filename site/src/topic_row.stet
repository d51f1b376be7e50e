// One bundle or lone article on the board.
import locale
import time { Date }
import ../../share/readiness
import ../../src/board { Board, DatedArticle, Holdup, Topic }
import ./calendar { OpenDays }
import ./marks { Absentees, NotBefore, OpeningMark }
import ./topic_actions { BundleMenu, Suggestion, TopicMenu }

pub view TopicRow(topic: Topic, board: Board, on.change) {
  <li class="topic">
    <div class="about">
      <h3>
        {topic.item.title} " "
        <small>{marks.article_list(topic.item)}</small>
      </h3>
      if topic.bundle is not none {
        <ul class="members">
          for dated in topic.articles key dated.article.id {
            <Member dated={dated} today={board.today}/>
          }
        </ul>
      }
      <ul class="holdups">
        for holdup in topic.holdups key holdup.stance {
          <HoldupLine holdup={holdup} today={board.today}/>
        }
      </ul>
      <Absentees names={topic.absent}/>
      for split in topic.splits key split.article.id {
        <Suggestion split={split} today={board.today}/>
      }
    </div>
    <div class="when">
      <OpenDays topic={topic} board={board}/>
      <OpeningMark opening={topic.opening} has_overdue={topic.has_overdue} today={board.today}/>
      <NotBefore day={topic.not_before} today={board.today}/>
      match topic.bundle {
        some(bundle) => <BundleMenu topic={topic} bundle={bundle} on.change={on.change()}/>
        none => <TopicMenu topic={topic}/>
      }
    </div>
  </li>
}

view Member(dated: DatedArticle, today: Date) {
  <li class="tone-{marks.opening_status(dated.opening, dated.has_overdue).name}">
    "{marks.article_name(dated.article.heading)} "
    <small>{marks.opening_name(dated.opening, today)}</small>
  </li>
}

view HoldupLine(holdup: Holdup, today: Date) {
  <li>
    <b class="tone-{readiness.status_of(holdup.stance, today).name}">
      "{marks.stance_name(holdup.stance, today)}: "
    </b>
    {some_of(holdup.delegations)}
  </li>
}

// A large conference may be waiting on a hundred delegations.
fn some_of(names: [Text]) -> Text {
  if names.size <= 6 { return locale.list(names) }
  "{names[..5].join(", ")}, and {names.size - 5} others"
}
