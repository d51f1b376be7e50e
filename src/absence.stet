// Marking delegations absent, so that the conference can go on without what they owe.
import calls { Seen }
import server/backend { Staff }
import ./delegations
import ./state { Attendance, State }

// An absent delegation is told this with its answers, and in a reminder.
pub const what_it_means = "The conference may go on without you until you answer something."

// What the chair's screen showed of a delegation. `revision` stands for its answers.
pub data Standing { id: Text, is_absent: Bool, revision: Int }

pub fn standing_of(chair: Staff, db: State, id: Str) -> Standing {
  attendance = db.attendance_of(chair, id)
  Standing { id, is_absent: attendance.is_absent, revision: attendance.revision }
}

// If one of these delegations is refused, none is marked.
export mutation mark(chair: Staff, edit db: State, seen: Seen<List<Standing>>) {
  // A delegation that has just answered isn't taken for silent.
  claim if succeeds {
    every shown in seen.value { (old db).attendance_row(shown.id).revision == shown.revision }
  }

  claim if succeeds { sets_absent(old db, db, seen.value, true) }

  set_absent(chair, edit db, seen, true)
}

export mutation end(chair: Staff, edit db: State, seen: Seen<List<Standing>>) {
  claim if succeeds { sets_absent(old db, db, seen.value, false) }

  set_absent(chair, edit db, seen, false)
}

fn set_absent(chair: Staff, edit db: State, seen: Seen<List<Standing>>, is_absent: Bool) {
  for shown in seen.value { delegations.check_exists(db, shown.id) }
  seen.check_unchanged(seen.value.map(shown => standing_of(chair, db, shown.id)))
  for shown in seen.value {
    db.put_attendance(shown.id, Attendance { ..db.attendance_of(chair, shown.id), is_absent })
  }
}

// Whether the listed delegations are now absent, or now present, and nothing else is changed.
spec fn sets_absent(before: State, after: State, listed: [Standing], is_absent: Bool) -> Bool {
  after.differs_only_in_attendance(before) and every id: Text {
    after.attendance_row(id)
      == if any shown in listed { shown.id == id } {
        Attendance { ..before.attendance_row(id), is_absent }
      } else {
        before.attendance_row(id)
      }
  }
}
