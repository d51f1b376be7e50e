// The board's calendar, which has a column for each day of the coming fortnight.
import locale
import time { Date }
import ../../src/board { Board, Topic }
import ./marks { day_name }

fn fortnight(today: Date) -> List<Date> { today.through(today.plus_days(13) else today) }

// Heads the columns. Each day leads to the board for that day.
pub view DayPicker(today: Date, chosen: Date) {
  <nav class="calendar days" aria-label="Day to plan for">
    for day in fortnight(today) key day {
      <a
        href="/board?day={day}"
        aria-label={day_name(day, today)}
        aria-current={if day == chosen { "date" }}
      >
        <small>{locale.date(day, :short_weekday)}</small>
        "{day.day}"
      </a>
    }
  </nav>
}

// Shows the days on which a topic could open. Its row says the same in words.
pub view OpenDays(topic: Topic, board: Board) {
  <div class="calendar strip" aria-hidden="true">
    for day in fortnight(board.today) key day {
      <span class="day-{shade(topic, day).name}" class.chosen={day == board.day}></span>
    }
  </div>
}

table Shade   | meaning: Str {
  open        | "Can open"
  after_split | "The rest could, after a split"
  waiting     | "Awaiting word"
  doubtful    | "Word overdue"
  unknown     | "Undated"
}

fn shade(topic: Topic, day: Date) -> Shade {
  has_come = topic.opening.is_by(day)
  if has_come and not topic.has_overdue { return :open }
  if topic.splits.any(split => split.rest.is_by(day) and not split.rest_has_overdue) {
    return :after_split
  }

  if has_come { return :doubtful }
  if topic.opening is :undated { :unknown } else { :waiting }
}

pub view Legend() {
  <ul class="legend">
    for it in Shade.all { <li><span class="day-{it.name}"></span>{it.meaning}</li> }
  </ul>
}
