// What the board's claims mean, in terms of the saved rows alone. None of this runs, and it doesn't
// call the code that gathers or dates the answers.
import time { Date }
import ../share/readiness { Opening, Outlook, Stance }
import ./access { saved_stance }
import ./board { Holdup, Split, Topic }
import ./bundles
import ./state { State }

pub spec fn is_present(db: State, id: Str) -> Bool {
  db.delegations.row(id) is not none and not db.attendance_row(id).is_absent
}

pub spec fn is_anyone_present(db: State) -> Bool {
  any id: Text { is_present(db, id) }
}

// Whether a delegation is absent, and its answer is missing or its word is overdue.
pub spec fn is_set_aside(db: State, id: Str, article_id: Int, today: Date) -> Bool {
  db.attendance_row(id).is_absent and match saved_stance(db, id, article_id) {
    none => true
    some(:awaiting(due)) => due < today
    else => false
  }
}

pub spec fn counted_stance(db: State, id: Str, article_id: Int, today: Date) -> Stance? {
  if is_set_aside(db, id, article_id, today) { return Stance.no_concern }
  saved_stance(db, id, article_id)
}

// Whether some delegation has given this answer on one of these articles, and it counts. None is a
// missing answer.
pub spec fn is_given(db: State, article_ids: [Int], today: Date, answer: Stance?) -> Bool {
  any article_id in article_ids {
    any id: Text {
      db.delegations.row(id) is not none and counted_stance(db, id, article_id, today) == answer
    }
  }
}

pub spec fn is_answered(db: State, article_ids: [Int], today: Date) -> Bool {
  is_anyone_present(db) and not is_given(db, article_ids, today, none)
}

// The date is the latest that any delegation gave for any of the articles, and one missing answer
// leaves them undated. So does having nobody present.
pub spec fn open_at(db: State, article_ids: [Int], today: Date, opening: Opening) -> Bool {
  match opening {
    :undated => not is_answered(db, article_ids, today)
    :now => is_answered(db, article_ids, today)
      and every due: Date { not is_given(db, article_ids, today, Stance.awaiting(due)) }
    :on(day) => is_answered(db, article_ids, today)
      and is_given(db, article_ids, today, Stance.awaiting(day))
      and every due: Date {
        if is_given(db, article_ids, today, Stance.awaiting(due)) { due <= day }
      }
  }
}

// Something that's undated has the latest date that was given for it, if that's after today.
pub spec fn is_not_before(db: State, article_ids: [Int], today: Date, shown: Date?) -> Bool {
  if is_answered(db, article_ids, today) { return shown is none }
  (if shown is some(day) {
    today < day and is_given(db, article_ids, today, Stance.awaiting(day))
  })
    and every due: Date {
      if is_given(db, article_ids, today, Stance.awaiting(due)) { due <= (shown else today) }
    }
}

pub spec fn is_overdue(db: State, article_ids: [Int], today: Date) -> Bool {
  any due: Date {
    due < today and is_given(db, article_ids, today, Stance.awaiting(due))
  }
}

pub spec fn outlook_of(db: State, article_ids: [Int], today: Date, day: Date) -> Outlook {
  if not is_answered(db, article_ids, today) { return :undated }
  if any due: Date {
    day < due and is_given(db, article_ids, today, Stance.awaiting(due))
  } {
    return :later
  }

  if is_overdue(db, article_ids, today) { :overdue } else { :clear }
}

pub spec fn ids_in(topic: Topic) -> [Int] { topic.articles.map(it => it.article.id) }

pub spec fn group_of(topic: Topic) -> bundles.Group {
  bundles.Group { bundle: topic.bundle, articles: topic.articles.map(it => it.article) }
}

// A topic is all the open articles of a saved bundle, or one that's in no bundle. Its item on an
// agenda would have just those.
pub spec fn is_whole(db: State, topic: Topic) -> Bool {
  group_of(topic).is_whole(db) and group_of(topic).is_listed_as(topic.item)
}

pub spec fn is_dated(db: State, topic: Topic, today: Date, day: Date) -> Bool {
  open_at(db, ids_in(topic), today, topic.opening)
    and is_not_before(db, ids_in(topic), today, topic.not_before)
    and topic.outlook == outlook_of(db, ids_in(topic), today, day)
    and topic.has_overdue == is_overdue(db, ids_in(topic), today)
    and every dated in topic.articles {
      open_at(db, [dated.article.id], today, dated.opening)
        and dated.has_overdue == is_overdue(db, [dated.article.id], today)
    }
}

// Each split that helps is suggested, and no other. Each does what it says, and one that leaves
// overdue word comes last.
pub spec fn are_splits(db: State, group: bundles.Group, splits: [Split], today: Date) -> Bool {
  ids = group.articles.map(it => it.id)
  (every split in splits {
    group.bundle == split.bundle and any i in 0..ids.size {
      group.articles[i] == split.article
        and helps(db, ids, i, today)
        and open_at(db, ids.without(i), today, split.rest)
        and split.rest_has_overdue == is_overdue(db, ids.without(i), today)
    }
  })
    and (every i in 0..ids.size {
      if helps(db, ids, i, today) {
        any split in splits { split.article == group.articles[i] }
      }
    })
    and every i in 1..splits.size { splits[i - 1].rest_has_overdue <= splits[i].rest_has_overdue }
}

// Whether it helps to split off the article at `index`, in either of the ways that NOTES.md gives.
pub spec fn helps(db: State, ids: [Int], index: Int, today: Date) -> Bool {
  rest = ids.without(index)
  ids.size >= 2 and (gains_a_day(db, rest, ids, today) or might_gain_a_day(db, rest, ids, today))
}

pub spec fn gains_a_day(db: State, rest: [Int], whole: [Int], today: Date) -> Bool {
  any day: Date {
    today <= day
      and outlook_of(db, rest, today, day) is :clear
      and outlook_of(db, whole, today, day) is not :clear
  }
}

pub spec fn might_gain_a_day(db: State, rest: [Int], whole: [Int], today: Date) -> Bool {
  is_overdue(db, rest, today) and any sooner: Date {
    open_at(db, rest, today, :on(sooner))
      and (open_at(db, whole, today, :undated) or any later: Date {
        open_at(db, whole, today, :on(later)) and today < later and sooner < later
      })
  }
}

// Each delegation that's awaiting word or hasn't answered is listed under that answer, unless
// that's set aside, and nobody else is.
pub spec fn are_holdups(db: State, article_ids: [Int], today: Date, holdups: [Holdup]) -> Bool {
  every name: Text {
    every answer: Stance? {
      is_listed(holdups, name, answer)
        == (answer is none | some(:awaiting(_)) and any id: Text {
          db.delegations.row(id)?.name == name and any article_id in article_ids {
            counted_stance(db, id, article_id, today) == answer
          }
        })
    }
  }
}

// Just the delegations that have something set aside on these articles are named as absent.
pub spec fn are_absent(db: State, article_ids: [Int], today: Date, names: [Text]) -> Bool {
  every name: Text {
    names.has(name) == any id: Text {
      db.delegations.row(id)?.name == name
        and any article_id in article_ids { is_set_aside(db, id, article_id, today) }
    }
  }
}

// Whoever is absent, a topic isn't dated before word that's still to come. Nor does it pass over
// the missing answer or the overdue word of a delegation that's present.
pub spec fn passes_nobody_over(db: State, topic: Topic, today: Date) -> Bool {
  every article_id in ids_in(topic) {
    every id: Text {
      if db.delegations.row(id) is not none {
        match saved_stance(db, id, article_id) {
          none => if is_present(db, id) { topic.opening is :undated }
          some(:awaiting(due)) if due < today => if is_present(db, id) {
            topic.has_overdue and topic.outlook is not :clear
          }
          some(:awaiting(due)) => not topic.opening.is_before(:on(due))
          else => true
        }
      }
    }
  }
}

pub spec fn is_listed(holdups: [Holdup], name: Str, answer: Stance?) -> Bool {
  any holdup in holdups { holdup.stance == answer and holdup.delegations.has(name) }
}
