// The chair's board, which dates everything that could be opened. It's worked out afresh from the
// answers each time, so it can't fall behind them.
import calls { Seen }
import time { Date }
import server/backend { Now, Staff }
import ../share/readiness { Answers, Opening, Outlook, Stance }
import ../share/splitting
import ./access
import ./articles { Article }
import ./bundles { Bundle }
import ./delegations { Delegation }
import ./state { AgendaItem, State }

// `day` is the one that each topic's outlook is for.
pub data Board {
  today: Date,
  day: Date,
  delegation_count: Int,
  article_count: Int,
  topics: List<Topic>,
}

// What's opened as one: a bundle, or an article that isn't in any.
pub data Topic {
  key id: Text,
  item: AgendaItem,  // how it would appear on an agenda
  bundle: Bundle?,
  articles: List<DatedArticle>,
  opening: Opening,
  outlook: Outlook,
  has_overdue: Bool,
  holdups: List<Holdup>,
  split: Split?,
}

pub data DatedArticle { article: Article, opening: Opening, has_overdue: Bool }

// The delegations that are awaiting word by the same day, or that haven't answered.
pub data Holdup { stance: Stance?, delegations: List<Text> }

// If `article` stood alone, the rest of `bundle` could open at `rest`.
pub data Split { bundle: Bundle, article: Article, rest: Opening, rest_has_overdue: Bool }

// Gives the outlook for `day`, or for tomorrow if there's none or it has passed.
export query for_day(chair: Staff, db: State, now: Now, day: Date?) -> Board {
  today = db.today(now)
  chosen = if day is some(asked) and asked >= today { asked } else { today.plus_days(1) else today }
  work_out(chair, db, today, chosen)
}

// Makes a split that the board suggested, unless new answers have changed what it would gain.
export mutation split_off(chair: Staff, edit db: State, now: Now, seen: Seen<Split>) {
  today = db.today(now)
  splits = work_out(chair, db, today, today).topics.filter_map(topic => copy topic.split)
  split = splits.first_where(it => it.bundle.id == seen.value.bundle.id)
    else fail calls.invalid("That split would no longer help, so it wasn't made.")
  seen.check_unchanged(split)
  bundles.release(edit db, split.article.id)
}

// Takes a topic off the board and off the delegations' lists, once it has been dealt with.
export mutation conclude(chair: Staff, edit db: State, seen: Seen<AgendaItem>) {
  group = bundles.group(chair, db).first_where(it => it.item() == seen.value)
    else fail calls.invalid(
      "“{seen.value.title}” has changed since you saw it, so it wasn't concluded."
    )
  for article in group.articles {
    bundles.release(edit db, article.id)
    _ = db.articles.update(article.id, saved => { saved.is_concluded = true })
  }
}

// The topics come soonest first, and otherwise in the treaty's order.
pub fn work_out(chair: Staff, db: State, today: Date, day: Date) -> Board {
  everyone = delegations.in_order(db)
  var topics = bundles.group(chair, db).map(group => {
    answers = group.articles.map(article => answers_on(chair, db, everyone, article.id))
    topic_for(group, answers, everyone, today, day)
  })

  topics.sort_with((a, b) => a.opening.is_before(b.opening))
  Board { today, day, delegation_count: everyone.size, article_count: db.articles.size(), topics }
}

fn answers_on(chair: Staff, db: State, everyone: [Delegation], article_id: Int) -> Answers {
  everyone.map(delegation => access.any_answer(chair, db, delegation.id, article_id)?.stance)
}

// `answers` has a list for each of the group's articles, with an answer for each of `everyone`.
fn topic_for(
  group: bundles.Group,
  answers: [Answers],
  everyone: [Delegation],
  today: Date,
  day: Date,
) -> Topic {
  Topic {
    id: group.bundle?.id else "article-{group.articles[0].id}",
    item: group.item(),
    bundle: group.bundle,
    articles: List.filled_by(answers.size, i => DatedArticle {
      article: group.articles[i],
      opening: readiness.article_opening(answers[i]),
      has_overdue: readiness.has_overdue(answers[i], today),
    }),
    opening: readiness.bundle_opening(answers),
    outlook: readiness.outlook(answers, today, day),
    has_overdue: answers.any(given => readiness.has_overdue(given, today)),
    holdups: holdups(answers, everyone),
    split: split_for(group, answers, today),
  }
}

fn split_for(group: bundles.Group, answers: [Answers], today: Date) -> Split? {
  found = try splitting.find(answers, today)
  Split {
    bundle: try group.bundle,
    article: group.articles[found.index],
    rest: found.rest,
    rest_has_overdue: splitting.without(answers, found.index)
      .any(it => readiness.has_overdue(it, today)),
  }
}

// Missing answers come first, and then the latest dates.
fn holdups(answers: [Answers], everyone: [Delegation]) -> List<Holdup> {
  var found = List<Holdup>()
  for index, delegation in everyone {
    for article in answers {
      stance = article[index]
      if readiness.opening_for(stance) is :now { continue }
      match found.find_where(holdup => holdup.stance == stance) {
        some(at) => if not found[at].delegations.has(delegation.name) {
          found[at].delegations.push(delegation.name)
        }
        none => found.push(Holdup { stance, delegations: [delegation.name] })
      }
    }
  }

  found.sort_with(
    (a, b) => readiness.opening_for(b.stance).is_before(readiness.opening_for(a.stance))
  )
  found
}
