// These carry what's proved of lists of answers, in share/, over to the saved rows.
part of board

// Whether `answers` has a list for each article, with what counts from each of `everyone`.
spec fn are_counted(
  db: State,
  everyone: [Delegation],
  article_ids: [Int],
  answers: [Answers],
  today: Date,
) -> Bool {
  answers.size == article_ids.size and every i in 0..answers.size {
    answers[i].size == everyone.size and every j in 0..everyone.size {
      answers[i][j] == counted_stance(db, everyone[j].id, article_ids[i], today)
    }
  }
}

proof fn same_answers(
  db: State,
  everyone: [Delegation],
  article_ids: [Int],
  answers: [Answers],
  today: Date,
) {
  require delegations.are_all(db, everyone), are_counted(db, everyone, article_ids, answers, today)
  claim every answer: Stance? {
    is_given(db, article_ids, today, answer) == any given in answers {
      any it in given { it == answer }
    }
  }

  claim if is_anyone_present(db) { not everyone.is_empty() }
}

proof fn same_opening(
  db: State,
  everyone: [Delegation],
  article_ids: [Int],
  answers: [Answers],
  today: Date,
) {
  require delegations.are_all(db, everyone), are_counted(db, everyone, article_ids, answers, today)
  require is_anyone_present(db), not article_ids.is_empty()
  claim open_at(db, article_ids, today, readiness.bundle_opening(answers))
  claim every opening: Opening {
    if open_at(db, article_ids, today, opening) { opening == readiness.bundle_opening(answers) }
  }

  same_answers(db, everyone, article_ids, answers, today)
}

proof fn same_outlook(
  db: State,
  everyone: [Delegation],
  article_ids: [Int],
  answers: [Answers],
  today: Date,
  day: Date,
) {
  require delegations.are_all(db, everyone), are_counted(db, everyone, article_ids, answers, today)
  require is_anyone_present(db), not article_ids.is_empty()
  claim is_overdue(db, article_ids, today)
    == answers.any(given => readiness.has_overdue(given, today))
  claim readiness.outlook(answers, today, day) == outlook_of(db, article_ids, today, day)

  same_answers(db, everyone, article_ids, answers, today)
}

proof fn same_not_before(
  db: State,
  everyone: [Delegation],
  article_ids: [Int],
  answers: [Answers],
  today: Date,
) {
  require delegations.are_all(db, everyone), are_counted(db, everyone, article_ids, answers, today)
  claim is_answered(db, article_ids, today)
    or is_not_before(db, article_ids, today, readiness.not_before(answers, today))

  same_answers(db, everyone, article_ids, answers, today)
}

proof fn same_for_one(
  db: State,
  everyone: [Delegation],
  article_id: Int,
  answers: Answers,
  today: Date,
) {
  require delegations.are_all(db, everyone),
    are_counted(db, everyone, [article_id], [answers], today)
  require is_anyone_present(db)
  claim open_at(db, [article_id], today, readiness.article_opening(answers))
  claim readiness.has_overdue(answers, today) == is_overdue(db, [article_id], today)

  same_answers(db, everyone, [article_id], [answers], today)
}

proof fn same_groups(topics: [Topic], groups: [bundles.Group], id: Int) {
  require topics.size == groups.size,
    every i in 0..topics.size { identical(group_of(topics[i]), groups[i]) }
  claim topics.sum(topic => group_of(topic).times_listed(id))
    == groups.sum(it => it.times_listed(id))

  if not topics.is_empty() {
    same_groups(topics[..topics.size - 1], groups[..groups.size - 1], id)
  }
}

spec fn dates_in(topic: Topic) -> Dates {
  Topic { articles, opening, outlook, has_overdue, splits, .. } = topic
  Dates { articles, opening, outlook, has_overdue, splits }
}

// Whether `dates` has what the rules in share/ make of `answers`.
spec fn are_dates_of(
  group: bundles.Group,
  answers: [Answers],
  today: Date,
  day: Date,
  dates: Dates,
) -> Bool {
  dates.opening == readiness.bundle_opening(answers)
    and dates.outlook == readiness.outlook(answers, today, day)
    and dates.has_overdue == answers.any(given => readiness.has_overdue(given, today))
    and are_splits_of(group, answers, today, dates.splits)
    and dates.articles.size == answers.size
    and every i in 0..answers.size {
      identical(dates.articles[i].article, group.articles[i])
        and dates.articles[i].opening == readiness.article_opening(answers[i])
        and dates.articles[i].has_overdue == readiness.has_overdue(answers[i], today)
    }
}

proof fn same_dates(
  db: State,
  everyone: [Delegation],
  group: bundles.Group,
  answers: [Answers],
  today: Date,
  day: Date,
  dates: Dates,
) {
  spec ids = group.articles.map(it => it.id)

  require delegations.are_all(db, everyone), are_counted(db, everyone, ids, answers, today)
  require not ids.is_empty()
  require if is_anyone_present(db) {
    are_dates_of(group, answers, today, day, dates)
  } else {
    identical(dates, no_dates(group))
  }

  claim open_at(db, ids, today, dates.opening)
  claim dates.outlook == outlook_of(db, ids, today, day)
  claim dates.has_overdue == is_overdue(db, ids, today)
  claim are_splits(db, group, dates.splits, today)
  claim every dated in dates.articles {
    open_at(db, [dated.article.id], today, dated.opening)
      and dated.has_overdue == is_overdue(db, [dated.article.id], today)
  }

  if is_anyone_present(db) {
    same_opening(db, everyone, ids, answers, today)
    same_outlook(db, everyone, ids, answers, today, day)
    same_splits(db, everyone, group, answers, today, dates.splits)
    prove every i in 0..answers.size {
      open_at(db, [ids[i]], today, readiness.article_opening(answers[i]))
        and readiness.has_overdue(answers[i], today) == is_overdue(db, [ids[i]], today)
    } by {
      same_for_one(db, everyone, ids[i], answers[i], today)
    }
  }
}

spec fn are_splits_of(
  group: bundles.Group,
  answers: [Answers],
  today: Date,
  splits: [Split],
) -> Bool {
  (every split in splits {
    group.bundle == split.bundle and any i in 0..answers.size {
      group.articles[i] == split.article
        and splitting.helps(answers, i, today)
        and split.rest == readiness.bundle_opening(answers.without(i))
        and split.rest_has_overdue == splitting.is_overdue(answers.without(i), today)
    }
  })
    and (every i in 0..answers.size {
      if splitting.helps(answers, i, today) {
        any split in splits { split.article == group.articles[i] }
      }
    })
    and every i in 1..splits.size { splits[i - 1].rest_has_overdue <= splits[i].rest_has_overdue }
}

proof fn same_splits(
  db: State,
  everyone: [Delegation],
  group: bundles.Group,
  answers: [Answers],
  today: Date,
  splits: [Split],
) {
  require delegations.are_all(db, everyone),
    are_counted(db, everyone, group.articles.map(it => it.id), answers, today)
  require is_anyone_present(db), are_splits_of(group, answers, today, splits)
  claim are_splits(db, group, splits, today)

  ids = group.articles.map(it => it.id)
  if ids.size >= 2 {
    prove every i in 0..ids.size {
      open_at(db, ids.without(i), today, readiness.bundle_opening(answers.without(i)))
        and is_overdue(db, ids.without(i), today) == splitting.is_overdue(answers.without(i), today)
        and helps(db, ids, i, today) == splitting.helps(answers, i, today)
    } by {
      same_rest(db, everyone, ids, answers, i, today)
    }
  }
}

proof fn same_rest(
  db: State,
  everyone: [Delegation],
  ids: [Int],
  answers: [Answers],
  index: Int,
  today: Date,
) {
  require delegations.are_all(db, everyone), are_counted(db, everyone, ids, answers, today)
  require is_anyone_present(db), ids.size >= 2, 0 <= index < ids.size
  claim open_at(db, ids.without(index), today, readiness.bundle_opening(answers.without(index)))
  claim is_overdue(db, ids.without(index), today)
    == splitting.is_overdue(answers.without(index), today)
  claim helps(db, ids, index, today) == splitting.helps(answers, index, today)

  (rest_ids, rest) = (ids.without(index), answers.without(index))
  same_opening(db, everyone, ids, answers, today)
  same_opening(db, everyone, rest_ids, rest, today)
  same_outlook(db, everyone, rest_ids, rest, today, today)

  // Whether a day is gained goes by the outlook of both the whole and the rest, on every day.
  prove every day: Date {
    readiness.outlook(answers, today, day) == outlook_of(db, ids, today, day)
      and readiness.outlook(rest, today, day) == outlook_of(db, rest_ids, today, day)
  } by {
    same_outlook(db, everyone, ids, answers, today, day)
    same_outlook(db, everyone, rest_ids, rest, today, day)
  }
}

// Whether `holdups` has just those of the first `count` delegations that are being waited on.
spec fn lists_waiting(
  holdups: [Holdup],
  answers: [Answers],
  everyone: [Delegation],
  count: Int,
) -> Bool {
  every name: Text {
    every answer: Stance? {
      is_listed(holdups, name, answer)
        == (answer is none | some(:awaiting(_)) and any j in 0..count {
          everyone[j].name == name and any i in 0..answers.size { answers[i][j] == answer }
        })
    }
  }
}

proof fn same_holdups(
  db: State,
  everyone: [Delegation],
  article_ids: [Int],
  answers: [Answers],
  today: Date,
  holdups: [Holdup],
) {
  require delegations.are_all(db, everyone), are_counted(db, everyone, article_ids, answers, today)
  require lists_waiting(holdups, answers, everyone, everyone.size)
  claim are_holdups(db, article_ids, today, holdups)
}

proof fn nobody_is_passed_over(db: State, topic: Topic, today: Date, day: Date) {
  require is_dated(db, topic, today, day)
  claim passes_nobody_over(db, topic, today)
}
