// These carry what's proved of lists of answers, in share/, over to the saved rows.
part of board

// Whether `answers` has a list for each article, with the saved answer of each of `everyone`.
spec fn are_gathered(
  db: State,
  everyone: [Delegation],
  article_ids: [Int],
  answers: [Answers],
) -> Bool {
  answers.size == article_ids.size and every i in 0..answers.size {
    answers[i].size == everyone.size and every j in 0..everyone.size {
      answers[i][j] == access.saved_stance(db, everyone[j].id, article_ids[i])
    }
  }
}

proof fn same_answers(db: State, everyone: [Delegation], article_ids: [Int], answers: [Answers]) {
  require delegations.are_all(db, everyone), are_gathered(db, everyone, article_ids, answers)
  claim every answer: Stance? {
    is_given(db, article_ids, answer) == any given in answers {
      any it in given { it == answer }
    }
  }

  claim everyone.is_empty() == every id: Text { db.delegations.row(id) is none }
}

proof fn same_opening(db: State, everyone: [Delegation], article_ids: [Int], answers: [Answers]) {
  require delegations.are_all(db, everyone), are_gathered(db, everyone, article_ids, answers)
  require not article_ids.is_empty()
  claim open_at(db, article_ids, readiness.bundle_opening(answers))

  same_answers(db, everyone, article_ids, answers)
}

proof fn same_outlook(
  db: State,
  everyone: [Delegation],
  article_ids: [Int],
  answers: [Answers],
  today: Date,
  day: Date,
) {
  require delegations.are_all(db, everyone), are_gathered(db, everyone, article_ids, answers)
  require not article_ids.is_empty()
  claim is_overdue(db, article_ids, today)
    == answers.any(given => readiness.has_overdue(given, today))
  claim readiness.outlook(answers, today, day) == outlook_of(db, article_ids, today, day)

  same_answers(db, everyone, article_ids, answers)
}

proof fn same_for_one(
  db: State,
  everyone: [Delegation],
  article_id: Int,
  answers: Answers,
  today: Date,
) {
  require delegations.are_all(db, everyone), are_gathered(db, everyone, [article_id], [answers])
  claim open_at(db, [article_id], readiness.article_opening(answers))
  claim readiness.has_overdue(answers, today) == is_overdue(db, [article_id], today)

  same_answers(db, everyone, [article_id], [answers])
}

proof fn same_groups(topics: [Topic], groups: [bundles.Group], id: Int) {
  require topics.size == groups.size,
    every i in 0..topics.size { identical(group_of(topics[i]), groups[i]) }
  claim topics.sum(topic => group_of(topic).times_listed(id))
    == groups.sum(it => it.times_listed(id))

  if not topics.is_empty() {
    same_groups(topics[..topics.size - 1], groups[..groups.size - 1], id)
  }
}
