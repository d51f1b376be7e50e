// The tests behind the rules that every change has to follow, which state.stet lists and enforces.
part of state

fn is_chair(rank: Int) -> Bool { rank >= Role.chair.rank() }

fn only_own_name(before: State, after: State, tx: saved_state.Tx) -> Bool {
  after.names.all_changes(
    before.names,
    (user_id, _, _) => user_id == tx.user_id or is_chair(tx.role),
  )
}

fn only_chair_runs_it(before: State, after: State, tx: saved_state.Tx) -> Bool {
  may = is_chair(tx.role)
  (after.conference == before.conference or may)
    and (after.fixed_through == before.fixed_through or may)
    and (after.last_article_id == before.last_article_id or may)
    and after.articles.all_changes(before.articles, (_, _, _) => may)
    and after.delegations.all_changes(before.delegations, (_, _, _) => may)
    and after.seats.all_changes(before.seats, (_, _, _) => may)
    and after.bundles.all_changes(before.bundles, (_, _, _) => may)
    and after.agendas.all_changes(before.agendas, (_, _, _) => may)
}

// An agenda is never edited in place, or as a side effect of a change to what it was made from.
fn agendas_change_alone(before: State, after: State, tx: saved_state.Tx) -> Bool {
  is_alone = after.conference == before.conference
    and after.articles.all_changes(before.articles, (_, _, _) => false)
    and after.delegations.all_changes(before.delegations, (_, _, _) => false)
    and after.seats.all_changes(before.seats, (_, _, _) => false)
    and after.bundles.all_changes(before.bundles, (_, _, _) => false)
    and after.attendance.all_changes(before.attendance, (_, _, _) => false)

  after.agendas.all_changes(before.agendas, (_, was, agenda) => match agenda {
    some(new) =>
      is_alone and new.version == (was?.version else 0) + 1 and new.published_at == tx.now
    none => is_alone
  })
}

fn no_agenda_is_reopened(before: State, after: State, tx: saved_state.Tx) -> Bool {
  // Most changes leave both of these alone, and needn't walk the agendas.
  if after.conference.zone == before.conference.zone
      and after.fixed_through == before.fixed_through {
    return true
  }

  (old_today, new_today) = (before.today(tx.now), after.today(tx.now))
  before.agendas.all().keys().all(day => {
    not before.is_fixed(day, old_today) or after.is_fixed(day, new_today)
  })
}

// Roles are kept with the accounts, so this can be broken from either side.
fn no_chair_is_seated(before: State, after: State, tx: saved_state.Tx) -> Bool {
  are_new_seats_fair = after.seats.all_changes(before.seats, (user_id, _, seat) => {
    seat is none or not is_chair(tx.members.get(user_id)?.role else 0)
  })

  are_new_seats_fair
    and not tx.members.new_roles().any(new => is_chair(new.role) and after.seats.has(new.id))
}

// Returns the id of the delegation whose answers this change may edit.
fn answering_for(before: State, tx: saved_state.Tx) -> Text? {
  if is_chair(tx.role) { none } else { before.seats.get(tx.user_id)?.delegation_id }
}

// Anyone else can only bring their own delegation back.
fn only_chair_keeps_attendance(before: State, after: State, tx: saved_state.Tx) -> Bool {
  own = answering_for(before, tx)
  after.attendance.all_changes(before.attendance, (id, was, row) => {
    is_chair(tx.role)
      or (own == id
        and row is some(new)
        and not new.is_absent
        and new.reminded_at == was?.reminded_at)
  })
}

// A new revision is what stops a chair who hasn't seen the answer from marking it absent again.
fn answering_ends_absence(before: State, after: State, tx: saved_state.Tx) -> Bool {
  own = answering_for(before, tx) else return true
  (was, now) = (before.saved_attendance(own), after.saved_attendance(own))
  is_back = not now.is_absent and now.revision > was.revision
  after.answers.all_changes(before.answers, (_, _, _) => is_back)
}

// ## References
// Each of these can be broken by saving a row, or by removing the one that it refers to.

fn seats_have_delegations(before: State, after: State) -> Bool {
  State { delegations, seats, .. } = after
  seats.all_new_values(before.seats, seat => seat.delegation_id, id => delegations.has(id))
    and delegations.all_changes(before.delegations, (id, _, _) => {
      delegations.has(id) or seats.count_by(it => it.delegation, id) == 0
    })
}

fn answers_are_anchored(before: State, after: State) -> Bool {
  State { articles, delegations, answers, .. } = after
  answers.all_changes(before.answers, ((delegation_id, article_id), _, answer) => {
    answer is none or (delegations.has(delegation_id) and articles.has(article_id))
  })
    and delegations.all_changes(before.delegations, (id, _, _) => {
      delegations.has(id) or answers.count_under(id) == 0
    })
    and articles.all_changes(before.articles, (id, _, _) => {
      articles.has(id) or answers.count_by(it => it.article, id) == 0
    })
}

fn attendance_is_anchored(before: State, after: State) -> Bool {
  State { attendance, delegations, .. } = after
  attendance.all_changes(before.attendance, (id, _, row) => row is none or delegations.has(id))
    and delegations.all_changes(before.delegations, (id, _, _) => {
      delegations.has(id) or not attendance.has(id)
    })
}

fn bundled_articles_are_open(before: State, after: State) -> Bool {
  State { articles, bundles, .. } = after
  bundles.all_new_values(
    before.bundles,
    it => it.article_ids,
    ids => ids.all(id => is_open(after, id)),
  )
    and articles.all_changes(before.articles, (id, _, _) => {
      is_open(after, id) or bundles.count_by(it => it.article, id) == 0
    })
}

fn is_open(db: State, article_id: Int) -> Bool {
  db.articles.get(article_id)?.is_concluded == false
}
