// When an agenda can no longer be published, replaced or withdrawn.
import time { Date }

// `fixed_through` is the day of the last agenda that had passed in an earlier time zone.
pub fn is_fixed(day: Date, today: Date, fixed_through: Date?) -> Bool {
  day < today or (fixed_through is some(last) and day <= last)
}
