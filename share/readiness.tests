pub fn march(day: Int) -> Date { Date.of(2027, 3, day) else panic("March has no such day") }

fn by(day: Int) -> Stance? { Stance.awaiting(march(day)) }

test "a bundle's date is the latest given for any of its articles, wherever that comes" {
  expect bundle_opening([[by(9), :ready], [by(4), by(5)]]) == :on(march(9))
  expect bundle_opening([[by(4), :no_concern], [by(9), by(9)]]) == :on(march(9))
}

test "dates are compared by year and month before day" {
  next_year = Date.of(2028, 1, 1) else never
  expect bundle_opening([[by(31), :awaiting(next_year)]]) == :on(next_year)
}

test "one missing answer leaves a bundle undated" {
  expect bundle_opening([[:ready, each(by(9), :ready, :no_concern)], [:ready, none]]) is :undated
}

test "a bundle can open now if everyone is ready or unconcerned" {
  expect bundle_opening([[:ready, :no_concern], [:no_concern, :no_concern]]) is :now
}

test "nothing has a date before there are delegations to ask" {
  expect bundle_opening([[], []]) is :undated
}

test "something can open on its own date, and not the day before" {
  expect Opening.on(march(4)).is_by(march(4)) and not Opening.on(march(4)).is_by(march(3))
  expect Opening.now.is_by(march(1)) and not Opening.undated.is_by(march(31))
}

test "word is overdue from the day after it was due" {
  expect status_of(by(4), march(4)) is :awaiting and status_of(by(4), march(5)) is :overdue
}

test "overdue word keeps a bundle from being clear, even if it isn't the latest" {
  (today, tomorrow) = (march(4), march(5))
  expect outlook([[by(4), by(5)]], today, tomorrow) is :clear
  expect outlook([[by(3), by(5)]], today, tomorrow) is :overdue
  expect outlook([[by(3), by(6)]], today, tomorrow) is :later
  expect outlook([[by(3), none]], today, tomorrow) is :undated
}
