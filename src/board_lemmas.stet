// These carry what's proved of lists of answers, in share/, over to the saved rows.
part of board

// Whether `answers` has a list for each article, with the saved answer of each of `everyone`.
spec fn are_gathered(
  db: State,
  everyone: [Delegation],
  article_ids: [Int],
  answers: [Answers],
) -> Bool {
  answers.size == article_ids.size and every i in 0..answers.size {
    answers[i].size == everyone.size and every j in 0..everyone.size {
      answers[i][j] == access.saved_stance(db, everyone[j].id, article_ids[i])
    }
  }
}

proof fn same_answers(db: State, everyone: [Delegation], article_ids: [Int], answers: [Answers]) {
  require delegations.are_all(db, everyone), are_gathered(db, everyone, article_ids, answers)
  claim every answer: Stance? {
    is_given(db, article_ids, answer) == any given in answers {
      any it in given { it == answer }
    }
  }

  claim everyone.is_empty() == every id: Text { db.delegations.row(id) is none }
}

proof fn same_opening(db: State, everyone: [Delegation], article_ids: [Int], answers: [Answers]) {
  require delegations.are_all(db, everyone), are_gathered(db, everyone, article_ids, answers)
  require not article_ids.is_empty()
  claim open_at(db, article_ids, readiness.bundle_opening(answers))
  claim every opening: Opening {
    if open_at(db, article_ids, opening) { opening == readiness.bundle_opening(answers) }
  }

  same_answers(db, everyone, article_ids, answers)
}

proof fn same_outlook(
  db: State,
  everyone: [Delegation],
  article_ids: [Int],
  answers: [Answers],
  today: Date,
  day: Date,
) {
  require delegations.are_all(db, everyone), are_gathered(db, everyone, article_ids, answers)
  require not article_ids.is_empty()
  claim is_overdue(db, article_ids, today)
    == answers.any(given => readiness.has_overdue(given, today))
  claim readiness.outlook(answers, today, day) == outlook_of(db, article_ids, today, day)

  same_answers(db, everyone, article_ids, answers)
}

proof fn same_for_one(
  db: State,
  everyone: [Delegation],
  article_id: Int,
  answers: Answers,
  today: Date,
) {
  require delegations.are_all(db, everyone), are_gathered(db, everyone, [article_id], [answers])
  claim open_at(db, [article_id], readiness.article_opening(answers))
  claim readiness.has_overdue(answers, today) == is_overdue(db, [article_id], today)

  same_answers(db, everyone, [article_id], [answers])
}

proof fn same_groups(topics: [Topic], groups: [bundles.Group], id: Int) {
  require topics.size == groups.size,
    every i in 0..topics.size { identical(group_of(topics[i]), groups[i]) }
  claim topics.sum(topic => group_of(topic).times_listed(id))
    == groups.sum(it => it.times_listed(id))

  if not topics.is_empty() {
    same_groups(topics[..topics.size - 1], groups[..groups.size - 1], id)
  }
}

spec fn is_split_of(group: bundles.Group, answers: [Answers], today: Date, split: Split?) -> Bool {
  whole = readiness.bundle_opening(answers)
  match split {
    some(suggested) => answers.size >= 2
      and group.bundle == suggested.bundle
      and splitting.is_sooner(suggested.rest, whole, today)
      and any i in 0..answers.size {
        group.articles[i] == suggested.article
          and suggested.rest == readiness.bundle_opening(splitting.without(answers, i))
          and suggested.rest_has_overdue
            == splitting.without(answers, i).any(it => readiness.has_overdue(it, today))
      }
    none => answers.size < 2 or every i in 0..answers.size {
      not splitting.is_sooner(readiness.bundle_opening(splitting.without(answers, i)), whole, today)
    }
  }
}

proof fn same_split(
  db: State,
  everyone: [Delegation],
  group: bundles.Group,
  answers: [Answers],
  today: Date,
  split: Split?,
) {
  require delegations.are_all(db, everyone),
    are_gathered(db, everyone, group.articles.map(it => it.id), answers)
  require is_split_of(group, answers, today, split)
  claim is_split_right(db, group, readiness.bundle_opening(answers), split, today)

  ids = group.articles.map(it => it.id)
  if ids.size >= 2 {
    prove every i in 0..ids.size {
      open_at(db, ids.without(i), readiness.bundle_opening(splitting.without(answers, i)))
        and (every rest: Opening {
          if open_at(db, ids.without(i), rest) {
            rest == readiness.bundle_opening(splitting.without(answers, i))
          }
        })
        and is_overdue(db, ids.without(i), today)
          == splitting.without(answers, i).any(it => readiness.has_overdue(it, today))
    } by {
      same_opening(db, everyone, ids.without(i), splitting.without(answers, i))
      same_outlook(db, everyone, ids.without(i), splitting.without(answers, i), today, today)
    }
  }
}

// Whether `holdups` has just those of the first `count` delegations that are being waited on.
spec fn lists_waiting(
  holdups: [Holdup],
  answers: [Answers],
  everyone: [Delegation],
  count: Int,
) -> Bool {
  every name: Text {
    every answer: Stance? {
      is_listed(holdups, name, answer)
        == (answer is none | some(:awaiting(_)) and any j in 0..count {
          everyone[j].name == name and any i in 0..answers.size { answers[i][j] == answer }
        })
    }
  }
}

proof fn same_holdups(
  db: State,
  everyone: [Delegation],
  article_ids: [Int],
  answers: [Answers],
  holdups: [Holdup],
) {
  require delegations.are_all(db, everyone), are_gathered(db, everyone, article_ids, answers)
  require lists_waiting(holdups, answers, everyone, everyone.size)
  claim are_holdups(db, article_ids, holdups)
}
