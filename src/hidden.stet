// The only ways to the bundles, the answers and the attendance. Only a chair's call has a Staff, so
// no other export can read, count or search them, apart from the answers and the absence of its
// user's own delegation. That includes any export that's added later.
part of state

pub fn State.all_bundles(self, _: Staff) -> read Bundles {
  from self

  @bundles
}

pub fn State.all_answers(self, _: Staff) -> read Answers {
  from self

  @answers
}

// Returns the row of the delegation that the user sits in.
pub fn State.own_answer_row(self, user: User, article_id: Int) -> Private<Answer>? {
  claim match @seats.row(user.id) {
    some(seat) => identical(result, @answer_row(seat.delegation_id, article_id))
    none => result is none
  }

  seat = try @seats.get(user.id)
  @answers.get((seat.delegation_id, article_id))
}

pub fn State.attendance_of(self, _: Staff, delegation_id: Str) -> Attendance {
  @saved_attendance(delegation_id)
}

// Returns whether the delegation that the user sits in is absent.
pub fn State.is_own_absent(self, user: User) -> Bool {
  claim result
    == (@seats.row(user.id) is some(seat) and @attendance_row(seat.delegation_id).is_absent)

  seat = @seats.get(user.id) else return false
  @saved_attendance(seat.delegation_id).is_absent
}

fn State.saved_attendance(self, delegation_id: Str) -> Attendance {
  @attendance.get(delegation_id) else Attendance {}
}

// ## Seats
// A seat decides whose answers are the user's own. The store's rules don't see an edit that's never
// saved, so without `Staff` here, a query could seat its user anywhere in a copy of the State.

pub fn State.put_seat(edit self, _: Staff, user_id: Str, take seat: Seat) {
  @seats.put(user_id, seat)
}

pub fn State.remove_seat(edit self, _: Staff, user_id: Str) { @seats.remove(user_id) }

// ## Other edits
// These tell their caller nothing, and `State.rules` says who may make them.

pub fn State.put_bundle(edit self, id: Str, take bundle: Bundle) { @bundles.put(id, bundle) }

pub fn State.remove_bundle(edit self, id: Str) { @bundles.remove(id) }

pub fn State.put_answer(edit self, key: AnswerKey, take answer: Private<Answer>) {
  @answers.put(key, answer)
}

pub fn State.remove_answer(edit self, key: AnswerKey) { @answers.remove(key) }

pub fn State.put_attendance(edit self, delegation_id: Str, attendance: Attendance) {
  @attendance.put(delegation_id, attendance)
}

pub fn State.remove_attendance(edit self, delegation_id: Str) { @attendance.remove(delegation_id) }

// Call this once a delegation has given or taken back any answers. It ends an absence.
pub fn State.note_answering(edit self, delegation_id: Str) {
  was = @saved_attendance(delegation_id)
  @attendance.put(delegation_id, Attendance { ..was, is_absent: false, revision: was.revision + 1 })
}

// ## For claims, which never run

pub spec fn State.bundle_row(self, id: Str) -> Bundle? { @bundles.row(id) }

pub spec fn State.answer_row(self, delegation_id: Str, article_id: Int) -> Private<Answer>? {
  @answers.row((delegation_id, article_id))
}

pub spec fn State.attendance_row(self, delegation_id: Str) -> Attendance {
  @attendance.row(delegation_id) else Attendance {}
}

pub spec fn State.differs_only_in_attendance(self, was: State) -> Bool {
  identical(self, State { ..was, attendance: @attendance })
}

// Answering also changes the attendance of the delegation that does it.
pub spec fn State.differs_only_by_answering(self, was: State, delegation_id: Str) -> Bool {
  identical(self, State { ..was, answers: @answers, attendance: @attendance }) and every id: Text {
    id == delegation_id or @attendance_row(id) == was.attendance_row(id)
  }
}
