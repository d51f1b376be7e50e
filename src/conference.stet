// The conference's name and time zone.
import calls { Edit }
import time { Date }
import tzdata
import server/backend { Now, Staff }
import ./state { Conference, State, Title }

// `zone` is none while the form's field is blank.
pub data Details { name: Title, zone: Text? }

export query details(_: Staff, db: State) -> Details { details_of(db) }

export query zones(_: Staff) -> List<Text> { tzdata.names() }

export mutation change(_: Staff, edit db: State, now: Now, change: Edit<Details>) -> Details {
  // Nothing undoes `fixed_through`, so it must only take in days that had already passed.
  spec old_today = (old db).today(now)
  claim if succeeds {
    every day: Date {
      if db.is_fixed(day, old_today) { (old db).is_fixed(day, old_today) }
    }
  }

  wanted = change.over(details_of(db))
  zone = wanted.zone else ""
  if tzdata.load(zone) is none {
    fail calls.invalid("Choose a time zone from the list.", field: "zone")
  }

  if zone != db.conference.zone {
    today = db.today(now)
    db.fixed_through = db.agendas.all().keys().filter(day => db.is_fixed(day, today)).max()
  }

  db.conference = Conference { name: wanted.name, zone }
  wanted
}

fn details_of(db: State) -> Details {
  Details { name: db.conference.name, zone: db.conference.zone }
}
