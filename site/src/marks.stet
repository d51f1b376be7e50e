// How days and answers are worded and drawn, on every screen.
import icons { Icon }
import locale
import time { Date }
import ../../share/readiness { Stance, Status, status_of }

// Gives "Thu, Mar 4", with the year if that isn't this one.
pub fn day_name(day: Date, today: Date) -> Text {
  date = locale.date(day, if day.year == today.year { :month_and_day } else { :medium })
  "{locale.date(day, :short_weekday)}, {date}"
}

pub table status_name(status: Status) -> Str {
  :unanswered => "Not answered"
  :overdue    => "Overdue"
  :awaiting   => "Awaiting word"
  :ready      => "Ready"
  :no_concern => "No concern"
}

pub fn stance_name(stance: Stance?, today: Date) -> Text {
  status = status_of(stance, today)
  some(:awaiting(day)) = stance else return status_name(status)
  if status is :overdue {
    "Was due {day_name(day, today)}"
  } else {
    "Word by {day_name(day, today)}"
  }
}

table icon_for(status: Status) -> icons.Drawing {
  :unanswered => icons.circle_question_mark
  :overdue    => icons.triangle_alert
  :awaiting   => icons.hourglass
  :ready      => icons.check
  :no_concern => icons.minus
}

pub view Mark(status: Status, children: view(), ...span) {
  <span class="mark tone-{status.name}" ...><Icon name={icon_for(status)}/>children()</span>
}

pub view StanceMark(stance: Stance?, today: Date) {
  <Mark status={status_of(stance, today)}>{stance_name(stance, today)}</Mark>
}
