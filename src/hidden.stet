// The only ways to the bundles and the answers. Only a chair's call has a Staff, so no other export
// can read, count or search them, apart from its user's own answers. That includes any export
// that's added later.
part of state

pub fn State.all_bundles(self, _: Staff) -> read Bundles {
  from self

  @bundles
}

pub fn State.all_answers(self, _: Staff) -> read Answers {
  from self

  @answers
}

// Returns the row of the delegation that the user sits in.
pub fn State.own_answer_row(self, user: User, article_id: Int) -> Private<Answer>? {
  claim match @seats.row(user.id) {
    some(seat) => identical(result, @answer_row(seat.delegation_id, article_id))
    none => result is none
  }

  seat = try @seats.get(user.id)
  @answers.get((seat.delegation_id, article_id))
}

// ## Seats
// A seat decides whose answers are the user's own. The store's rules don't see an edit that's never
// saved, so without `Staff` here, a query could seat its user anywhere in a copy of the State.

pub fn State.put_seat(edit self, _: Staff, user_id: Str, take seat: Seat) {
  @seats.put(user_id, seat)
}

pub fn State.remove_seat(edit self, _: Staff, user_id: Str) { @seats.remove(user_id) }

// ## Other edits
// These tell their caller nothing, and `State.rules` says who may make them.

pub fn State.put_bundle(edit self, id: Str, take bundle: Bundle) { @bundles.put(id, bundle) }

pub fn State.remove_bundle(edit self, id: Str) { @bundles.remove(id) }

pub fn State.put_answer(edit self, key: AnswerKey, take answer: Private<Answer>) {
  @answers.put(key, answer)
}

pub fn State.remove_answer(edit self, key: AnswerKey) { @answers.remove(key) }

// ## For claims, which never run

pub spec fn State.bundle_row(self, id: Str) -> Bundle? { @bundles.row(id) }

pub spec fn State.answer_row(self, delegation_id: Str, article_id: Int) -> Private<Answer>? {
  @answers.row((delegation_id, article_id))
}

pub spec fn State.differs_only_in_answers(self, was: State) -> Bool {
  identical(self, State { ..was, answers: @answers })
}
