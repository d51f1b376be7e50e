// The conference's name and time zone.
import calls { Edit }
import time { Date }
import tzdata
import server/backend { Now, Staff }
import ../share/headings { Title }
import ./state { Conference, State, today_in }

// `zone` is none while the form's field is blank.
pub data Details { name: Title, zone: Text? }

export query details(_: Staff, db: State) -> Details { details_of(db) }

export query zones(_: Staff) -> List<Text> { tzdata.names() }

// Returns the days whose agendas can still be changed, but couldn't be in `zone`.
export query days_fixed_by(_: Staff, db: State, now: Now, zone: Text?) -> List<Date> {
  newly_fixed(db, now, checked_zone(zone))
}

// `agreed` has the days whose agendas the chair has agreed to fix.
export mutation change(
  _: Staff,
  edit db: State,
  now: Now,
  agreed: List<Date>,
  change: Edit<Details>,
) -> Details {
  // No agenda is fixed unless the chair agreed to that for its day.
  claim if succeeds {
    every day: Date {
      if db.agendas.row(day) is not none and db.is_fixed(day, db.today(now)) {
        (old db).is_fixed(day, (old db).today(now)) or agreed.has(day)
      }
    }
  }

  // Nothing undoes `fixed_through`, so it must only take in days that had already passed.
  spec old_today = (old db).today(now)
  claim if succeeds {
    every day: Date {
      if db.is_fixed(day, old_today) { (old db).is_fixed(day, old_today) }
    }
  }

  wanted = change.over(details_of(db))
  zone = checked_zone(wanted.zone)
  if not newly_fixed(db, now, zone).all(day => agreed.has(day)) {
    fail calls.invalid("That time zone would fix an agenda, so it has to be confirmed.")
      .with_code("unconfirmed")
  }

  today = db.today(now)
  fixed_through = if zone == db.conference.zone {
    db.fixed_through
  } else {
    db.agendas.all().keys().filter(day => db.is_fixed(day, today)).max()
  }

  db.put_conference(Conference { name: wanted.name, zone }, fixed_through)
  wanted
}

fn checked_zone(chosen: Text?) -> Text {
  zone = chosen else ""
  if tzdata.load(zone) is none {
    fail calls.invalid("Choose a time zone from the list.", field: "zone")
  }

  zone
}

fn newly_fixed(db: State, now: Moment, zone: Str) -> List<Date> {
  claim every day: Date {
    result.has(day)
      == (db.agendas.row(day) is not none
        and day < today_in(zone, now)
        and not db.is_fixed(day, db.today(now)))
  }

  (today, today_there) = (db.today(now), today_in(zone, now))
  db.agendas.all().keys().filter(day => day < today_there and not db.is_fixed(day, today))
}

fn details_of(db: State) -> Details {
  Details { name: db.conference.name, zone: db.conference.zone }
}
