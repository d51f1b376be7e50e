// These tests break each rule on purpose. The mutations never do, so nothing else would notice if a
// rule were weakened or removed.
import ../share/numbering { ArticleNumber }

// Ann sits for Chile. Chile and Peru have both answered on Article 1, and 2 and 3 are bundled.
fn sample_state() -> State {
  var sample = State {}
  sample.articles.insert(1, article(1))
  for id in ["chile", "peru"] {
    sample.delegations.insert(id, Delegation { name: Name.of(id) else never })
  }

  sample.seats.insert("ann", Seat { delegation_id: "chile" })
  for id in [2, 3] { sample.articles.insert(id, article(id)) }
  sample.bundles.insert("gear", Bundle { name: "Gear", article_ids: [2, 3] })
  for id in ["chile", "peru"] { put_answer(edit sample, id, 1) }
  sample
}

fn article(id: Int) -> Article {
  Article { heading: Heading { number: ArticleNumber.of("{id}") else never, title: "Quotas" } }
}

fn put_answer(edit db: State, delegation_id: Str, article_id: Int, stance: Stance = :ready) {
  answer = Answer { stance, remark: "", author_id: "ann", given_at: Moment.epoch() }
  db.answers.put((delegation_id, article_id), Private(delegation_id, answer))
}

// Lets Ann change answers as far as the rule on absence goes, so that the other rules decide.
fn is_allowed_to_answer(user_id: Str, make_edit: fn(edit State)) -> Bool {
  is_allowed(user_id, db => {
    make_edit(edit db)
    if user_id == "ann" { db.note_answering("chile") }
  })
}

const empty_agenda = Agenda { items: [], note: "", version: 1, published_at: Moment.epoch() }

// Returns whether the rules let this user make this edit. The user "chair" is one.
fn is_allowed(user_id: Str, make_edit: fn(edit State)) -> Bool {
  is_allowed_from(sample_state(), user_id, make_edit)
}

fn is_allowed_from(before: State, user_id: Str, make_edit: fn(edit State)) -> Bool {
  role = if user_id == "chair" { Role.chair } else { Role.delegate }
  var after = copy before, tx = saved_state.fake_tx(user_id, Moment.epoch(), role.rank())
  make_edit(edit after)
  saved_state.run_rules(before, after, edit tx)
  tx.broken_rule is none
}

fn is_only_for_chair(make_edit: fn(edit State)) -> Bool {
  is_allowed("chair", make_edit) and not is_allowed("ann", make_edit)
}

test "only a chair can set someone else's name" {
  expect is_allowed("ann", db => db.names.put("ann", "Ann"))
  expect is_only_for_chair(db => db.names.put("bo", "Bo"))
}

test "only a chair can run the conference" {
  expect is_only_for_chair(db => db.agendas.put(time.date(Moment.epoch()), empty_agenda))
  expect is_only_for_chair(db => db.bundles.remove("gear"))
  expect is_only_for_chair(db => { db.fixed_through = time.date(Moment.epoch()) })
  expect is_only_for_chair(db => { db.last_article_id += 1 })
  expect is_only_for_chair(db => { db.conference.zone = "Pacific/Fiji" })
  expect is_only_for_chair(db => db.seats.put("ann", Seat { delegation_id: "peru" }))
  expect is_only_for_chair(db => db.delegations.put("fiji", Delegation { name: "Fiji" }))
  expect is_only_for_chair(db => db.articles.put(each(1, 4), article(4)))
}

test "every seat is in a delegation" {
  expect not is_allowed("chair", db => db.seats.put("bo", Seat { delegation_id: "atlantis" }))
  expect not is_allowed("chair", db => {
    db.answers.remove(("chile", 1))
    db.delegations.remove("chile")
  })
}

test "the day is the conference's, and not the server's" {
  evening = time.parse("2027-03-01T20:00:00Z") else never
  in_fiji = State { conference: Conference { zone: "Pacific/Fiji" } }
  expect "{State {}.today(evening)}" == "2027-03-01" and "{in_fiji.today(evening)}" == "2027-03-02"
}

test "only a delegation can change its answers" {
  expect is_allowed_to_answer("ann", db => put_answer(edit db, "chile", 1, :no_concern))
  expect is_allowed_to_answer("ann", db => db.answers.remove(("chile", 1)))

  // A row that's under Chile's key but private to Peru would be read by neither.
  answer = Answer { stance: :ready, remark: "", author_id: "ann", given_at: Moment.epoch() }
  expect not is_allowed_to_answer(
    "ann",
    db => db.answers.put(("chile", 1), Private("peru", answer)),
  )

  user_id = each("ann", "bo", "chair")
  expect not is_allowed_to_answer(user_id, db => put_answer(edit db, "peru", 1, :no_concern))
  expect not is_allowed_to_answer(user_id, db => db.answers.remove(("peru", 1)))
}

test "every answer has its delegation and its article" {
  expect not is_allowed_to_answer("ann", db => put_answer(edit db, "chile", 99))
  expect not is_allowed("chair", db => db.articles.remove(1))
  expect not is_allowed("chair", db => db.delegations.remove("peru"))
  expect is_allowed("chair", db => {
    db.answers.remove(("peru", 1))
    db.delegations.remove("peru")
  })
}

const absent = Attendance { is_absent: true }

fn with_absent(delegation_id: Str) -> State {
  var sample = sample_state()
  sample.attendance.put(delegation_id, absent)
  sample
}

test "only a chair can mark a delegation absent, or end another's absence" {
  expect is_only_for_chair(db => db.attendance.put(each("chile", "peru"), absent))
  for user_id in ["ann", "bo", "chair"] {
    is_saved = is_allowed_from(with_absent("peru"), user_id, db => db.note_answering("peru"))
    expect is_saved == (user_id == "chair")
  }

  expect not is_allowed_from(with_absent("chile"), "ann", db => db.attendance.remove("chile"))
}

test "only a chair can record a reminder" {
  expect is_only_for_chair(db => db.attendance.put("chile", Attendance {
    reminded_at: Moment.epoch(),
  }))
}

test "a delegation that answers is no longer absent" {
  takes_back = each(false, true)
  for (attendance, is_fair) in [
    (Attendance { revision: 1 }, true),
    (Attendance { revision: 0 }, false),
    (absent, false),
  ] {
    is_saved = is_allowed_from(with_absent("chile"), "ann", db => {
      if takes_back { db.answers.remove(("chile", 1)) } else { put_answer(edit db, "chile", 2) }
      db.attendance.put("chile", attendance)
    })

    expect is_saved == is_fair
  }
}

test "attendance is only kept for a delegation" {
  expect not is_allowed("chair", db => db.attendance.put("atlantis", absent))
  expect not is_allowed_from(with_absent("peru"), "chair", db => {
    db.answers.remove(("peru", 1))
    db.delegations.remove("peru")
  })
}

test "every bundled article is open" {
  expect not is_allowed("chair", db => db.articles.put(2, Article {
    ..article(2),
    is_concluded: true,
  }))

  expect not is_allowed("chair", db => db.articles.remove(2))
  expect not is_allowed("chair", db => db.bundles.put("gear", Bundle {
    name: "Gear",
    article_ids: [2, 99],
  }))
}

test "an agenda is fixed once its day has passed" {
  expect not is_allowed("chair", db => db.agendas.put(time.date(Moment.epoch() - 1h), empty_agenda))
}

test "an agenda is only ever published or withdrawn" {
  today = time.date(Moment.epoch())
  var before = sample_state()
  before.agendas.put(today, Agenda { ..empty_agenda, published_at: Moment.epoch() - 1h })
  second = Agenda { ..empty_agenda, note: "Room 4", version: 2 }
  expect is_allowed_from(before, "chair", db => db.agendas.put(today, second))
  expect is_allowed_from(before, "chair", db => db.agendas.remove(today))

  in_place =
    each(Agenda { ..second, version: 1 }, Agenda { ..second, published_at: Moment.epoch() - 1h })
  expect not is_allowed_from(before, "chair", db => db.agendas.put(today, in_place))
}

test "an agenda doesn't change along with anything else" {
  (today, other_edit) = (time.date(Moment.epoch()), each(0..6))
  var before = sample_state()
  before.agendas.put(today, empty_agenda)
  for also_withdraws in [false, true] {
    is_saved = is_allowed_from(before, "chair", db => {
      if also_withdraws { db.agendas.remove(today) }
      match other_edit {
        0 => db.conference.name = "Tuna talks"
        1 => db.articles.put(1, article(4))
        2 => db.delegations.put("fiji", Delegation { name: "Fiji" })
        3 => db.seats.remove("ann")
        4 => db.attendance.put("peru", absent)
        else => db.bundles.remove("gear")
      }
    })

    expect is_saved == not also_withdraws
  }
}

test "an agenda that's fixed stays fixed" {
  yesterday = time.date(Moment.epoch() - 1h)  // In Lima, that's still today.
  var in_utc = sample_state()
  in_utc.agendas.put(yesterday, empty_agenda)
  expect not is_allowed_from(in_utc, "chair", db => { db.conference.zone = "America/Lima" })
  expect is_allowed_from(in_utc, "chair", db => {
    db.conference.zone = "America/Lima"
    db.fixed_through = yesterday
  })

  in_lima = State {
    ..in_utc,
    conference: Conference { zone: "America/Lima" },
    fixed_through: yesterday,
  }

  expect not is_allowed_from(in_lima, "chair", db => db.agendas.remove(yesterday))
  expect not is_allowed_from(in_lima, "chair", db => { db.fixed_through = none })
}

test "a chair sits in no delegation" {
  for role in Role.all {
    var before = sample_state()
    var tx = saved_state.fake_tx("chair", Moment.epoch(), Role.chair.rank())
    id = members.add_account(edit tx, "bo@example.com", members.no_password(), database)
      .to_member().id
    seat = Seat { delegation_id: "peru" }

    // It makes no difference whether they already had the seat.
    if each(false, true) { before.seats.put(id, seat) }
    var after = copy before
    after.seats.put(id, seat)
    members.set_role(edit tx, id, role.rank(), members.allowed_by_app(), database)
    saved_state.run_rules(before, after, edit tx)
    expect (tx.broken_rule is none) == (role is :delegate)
  }
}
