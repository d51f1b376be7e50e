// The chair's board, which dates everything that could be opened. It's worked out afresh from the
// answers each time, so it can't fall behind them.
part board_lemmas

import calls { Seen }
import time { Date }
import server/backend { Now, Staff }
import ../share/listing { AgendaItem }
import ../share/readiness { Answers, Opening, Outlook, Stance }
import ../share/splitting
import ./access
import ./articles { Article }
import ./board_claims {
  are_absent, counted_stance, is_anyone_present, passes_nobody_over, are_holdups, are_splits,
  group_of, helps, ids_in, is_answered, is_dated, is_given, is_listed, is_not_before, is_overdue,
  is_whole, open_at, outlook_of,
}
import ./bundles { Bundle }
import ./delegations { Delegation }
import ./state { State }

// `day` is the one that each topic's outlook is for.
pub data Board {
  today: Date,
  day: Date,
  delegation_count: Int,
  is_anyone_present: Bool,
  article_count: Int,
  topics: List<Topic>,
}

// What's opened as one: a bundle, or an article that isn't in any.
pub data Topic {
  key id: Text,
  item: AgendaItem,  // how it would appear on an agenda
  bundle: Bundle?,
  articles: List<DatedArticle>,
  opening: Opening,
  not_before: Date?,  // if it's undated, and some word is due after today
  outlook: Outlook,
  has_overdue: Bool,
  holdups: List<Holdup>,
  absent: List<Text>,  // the delegations that have something set aside on it
  splits: List<Split>,
}

pub data DatedArticle { article: Article, opening: Opening, has_overdue: Bool }

// The delegations that are awaiting word by the same day, or that haven't answered.
pub data Holdup { stance: Stance?, delegations: List<Text> }

// If `article` stood alone, the rest of `bundle` could open at `rest`.
pub data Split { bundle: Bundle, article: Article, rest: Opening, rest_has_overdue: Bool }

// Gives the outlook for `day`, or for tomorrow if there's none or it has passed.
export query for_day(chair: Staff, db: State, now: Now, day: Date?) -> Board {
  claim succeeds and identical(result, work_out(chair, db, db.today(now), result.day))
  claim succeeds
    and if day is some(asked) and asked >= result.today {
      result.day == asked
    } else {
      result.day == (result.today.plus_days(1) else result.today)
    }

  today = db.today(now)
  chosen = if day is some(asked) and asked >= today { asked } else { today.plus_days(1) else today }
  work_out(chair, db, today, chosen)
}

// Makes a split that the board suggested, unless new answers have changed what it would gain.
export mutation split_off(chair: Staff, edit db: State, now: Now, seen: Seen<Split>) {
  today = db.today(now)
  splits = work_out(chair, db, today, today).topics.flat_map(topic => copy topic.splits)
  split = splits.first_where(it => it.article.id == seen.value.article.id)
    else fail calls.invalid("That split would no longer help, so it wasn't made.")
  seen.check_unchanged(split)
  bundles.release(chair, edit db, split.article.id)
}

// Takes a topic off the board and off the delegations' lists, once it has been dealt with.
export mutation conclude(chair: Staff, edit db: State, seen: Seen<AgendaItem>) {
  group = bundles.group(chair, db).first_where(it => it.item() == seen.value)
    else fail calls.invalid(
      "“{seen.value.title}” has changed since you saw it, so it wasn't concluded."
    )
  for article in group.articles {
    bundles.release(chair, edit db, article.id)
    _ = db.articles.update(article.id, saved => { saved.is_concluded = true })
  }
}

// The topics come soonest first, and otherwise in the treaty's order. Of those that are undated,
// the first are the ones that only the missing answers hold up, since they're the most worth
// chasing.
pub fn work_out(chair: Staff, db: State, today: Date, day: Date) -> Board {
  claim result.today == today and result.day == day
  claim every topic in result.topics { is_whole(db, topic) and is_dated(db, topic, today, day) }
  claim every topic in result.topics { are_splits(db, group_of(topic), topic.splits, today) }

  claim every topic in result.topics { are_holdups(db, ids_in(topic), today, topic.holdups) }
  claim every topic in result.topics { are_absent(db, ids_in(topic), today, topic.absent) }
  claim every topic in result.topics { passes_nobody_over(db, topic, today) }

  // Each open article is on the board exactly once, and no other is.
  claim every id: Int {
    result.topics.sum(topic => group_of(topic).times_listed(id))
      == if articles.is_open(db, id) { 1 } else { 0 }
  }

  claim every i in 1..result.topics.size {
    not result.topics[i].opening.is_before(result.topics[i - 1].opening)
  }

  claim every i in 1..result.topics.size {
    if result.topics[i - 1].not_before is some(sooner) {
      result.topics[i].not_before is some(later) and sooner <= later
    }
  }

  everyone = delegations.in_order(db)
  groups = bundles.group(chair, db)
  var topics = groups.map(group => topic_for(chair, db, group, everyone, today, day))
  prove every id: Int {
    topics.sum(topic => group_of(topic).times_listed(id)) == groups.sum(it => it.times_listed(id))
  } by {
    same_groups(topics, groups, id)
  }

  topics.sort_by(topic => match topic.opening {
    :now => (0, today)
    :on(date) => (1, date)
    :undated => (2, topic.not_before else today)
  })

  Board {
    today,
    day,
    delegation_count: everyone.size,
    is_anyone_present: has_anyone_present(chair, db, everyone),
    article_count: db.articles.size(),
    topics,
  }
}

// ## One topic

fn topic_for(
  chair: Staff,
  db: State,
  group: bundles.Group,
  everyone: [Delegation],
  today: Date,
  day: Date,
) -> Topic {
  proved require delegations.are_all(db, everyone) and group.is_whole(db)
  claim identical(group_of(result), group)
  claim group.is_listed_as(result.item)
  claim is_dated(db, result, today, day)
  claim are_splits(db, group, result.splits, today)
  claim are_holdups(db, ids_in(result), today, result.holdups)
  claim are_absent(db, ids_in(result), today, result.absent)
  claim passes_nobody_over(db, result, today)

  ids = group.articles.map(it => it.id)
  counted = ids.map(id => counted_on(chair, db, everyone, id, today))
  dates = if has_anyone_present(chair, db, everyone) {
    dates_from(group, counted, today, day)
  } else {
    no_dates(group)
  }

  // An absent delegation's word that's still to come counts even if nobody is present. It can't
  // date the topic then, but it's still a holdup, and the topic can't open before it.
  topic = Topic {
    id: group.bundle?.id else "article-{group.articles[0].id}",
    item: group.item(),
    bundle: group.bundle,
    articles: dates.articles,
    opening: dates.opening,
    not_before: if dates.opening is :undated { readiness.not_before(counted, today) } else { none },
    outlook: dates.outlook,
    has_overdue: dates.has_overdue,
    holdups: holdups(counted, everyone),
    absent: absent_from(chair, db, everyone, ids, today),
    splits: dates.splits,
  }

  prove ids_in(topic) == ids
  proof same_dates(db, everyone, group, counted, today, day, dates_in(topic))
  proof same_not_before(db, everyone, ids, counted, today)
  proof same_holdups(db, everyone, ids, counted, today, topic.holdups)
  proof nobody_is_passed_over(db, topic, today, day)
  topic
}

// ## Gathering the answers

fn has_anyone_present(chair: Staff, db: State, everyone: [Delegation]) -> Bool {
  everyone.any(delegation => not db.attendance_of(chair, delegation.id).is_absent)
}

// Returns what counts from each of `everyone`, in their order.
fn counted_on(
  chair: Staff,
  db: State,
  everyone: [Delegation],
  article_id: Int,
  today: Date,
) -> Answers {
  everyone.map(
    delegation => readiness.what_counts(
      access.any_answer(chair, db, delegation.id, article_id)?.stance,
      db.attendance_of(chair, delegation.id).is_absent,
      today,
    )
  )
}

fn absent_from(
  chair: Staff,
  db: State,
  everyone: [Delegation],
  article_ids: [Int],
  today: Date,
) -> List<Text> {
  proved require delegations.are_all(db, everyone)
  claim are_absent(db, article_ids, today, result)

  everyone
    .filter(delegation => {
      db.attendance_of(chair, delegation.id).is_absent and article_ids.any(article_id => {
        readiness.is_owed(access.any_answer(chair, db, delegation.id, article_id)?.stance, today)
      })
    })
    .map(delegation => Text(delegation.name))
}

// ## Dating them

// The parts of a topic that say when it can open.
data Dates {
  articles: List<DatedArticle>,
  opening: Opening,
  outlook: Outlook,
  has_overdue: Bool,
  splits: List<Split>,
}

// `counted` has a list for each of the group's articles.
fn dates_from(group: bundles.Group, counted: [Answers], today: Date, day: Date) -> Dates {
  proved require group.articles.size == counted.size, group.bundle is not none or counted.size < 2
  claim are_dates_of(group, counted, today, day, result)

  Dates {
    articles: List.filled_by(counted.size, i => DatedArticle {
      article: group.articles[i],
      opening: readiness.article_opening(counted[i]),
      has_overdue: readiness.has_overdue(counted[i], today),
    }),
    opening: readiness.bundle_opening(counted),
    outlook: readiness.outlook(counted, today, day),
    has_overdue: counted.any(given => readiness.has_overdue(given, today)),
    splits: splits_for(group, counted, today),
  }
}

// With nobody present there's nobody to open it with, whatever has been answered. Any overdue word
// is set aside then, and no split can help.
fn no_dates(group: bundles.Group) -> Dates {
  Dates {
    articles: group.articles.map(article => DatedArticle {
      article,
      opening: :undated,
      has_overdue: false,
    }),
    opening: :undated,
    outlook: :undated,
    has_overdue: false,
    splits: [],
  }
}

fn splits_for(group: bundles.Group, answers: [Answers], today: Date) -> List<Split> {
  proved require group.articles.size == answers.size, group.bundle is not none or answers.size < 2
  claim are_splits_of(group, answers, today, result)

  bundle = group.bundle else return []
  splitting.find(answers, today).map(found => Split {
    bundle,
    article: group.articles[found.index],
    rest: found.rest,
    rest_has_overdue: found.rest_has_overdue,
  })
}

// ## Who is being waited on

// Missing answers come first, and then the latest dates.
fn holdups(answers: [Answers], everyone: [Delegation]) -> List<Holdup> {
  proved require every given in answers { given.size == everyone.size }
  claim lists_waiting(result, answers, everyone, everyone.size)

  var found = List<Holdup>()
  for index, delegation in everyone {
    invariant lists_waiting(found, answers, everyone, index)

    spec earlier = found
    for done, article in answers {
      invariant every name: Text {
        every answer: Stance? {
          is_listed(found, name, answer)
            == (is_listed(earlier, name, answer)
              or (name == delegation.name
                and answer is none | some(:awaiting(_))
                and any i in 0..done { answers[i][index] == answer }))
        }
      }

      stance = article[index]
      if readiness.opening_for(stance) is not :now {
        add_holdup(edit found, delegation.name, stance)
      }
    }
  }

  found.sort_with(
    (a, b) => readiness.opening_for(b.stance).is_before(readiness.opening_for(a.stance))
  )
  found
}

fn add_holdup(edit found: List<Holdup>, name: Text, stance: Stance?) {
  claim every other: Text {
    every answer: Stance? {
      is_listed(found, other, answer)
        == (is_listed(old found, other, answer) or (other == name and answer == stance))
    }
  }

  match found.find_where(holdup => holdup.stance == stance) {
    some(at) => if not found[at].delegations.has(name) { found[at].delegations.push(name) }
    none => found.push(Holdup { stance, delegations: [name] })
  }
}
