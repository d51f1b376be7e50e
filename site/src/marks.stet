// How days and answers are worded and drawn, on every screen.
import icons { Icon }
import locale
import time { Date }
import ../../share/headings { Heading }
import ../../share/listing { AgendaItem }
import ../../share/readiness { Opening, Outlook, Stance, Status, status_of }
import ../../src/answers { Answer }

// Gives "Thu, Mar 4", with the year if that isn't this one.
pub fn day_name(day: Date, today: Date) -> Text {
  "{locale.date(day, :short_weekday)}, {short_date(day, today)}"
}

pub fn short_date(day: Date, today: Date) -> Text {
  locale.date(day, if day.year == today.year { :month_and_day } else { :medium })
}

// Gives "today", "tomorrow" or "on Thu, Mar 4".
pub fn on_day(day: Date, today: Date) -> Text {
  match time.days_between(today, day) {
    0 => "today"
    1 => "tomorrow"
    else => "on {day_name(day, today)}"
  }
}

// Two accounts can share a name, so it's never shown without the address.
pub fn author(answer: Answer) -> Text {
  "{answer.author} ({answer.author_email else "account removed"})"
}

pub fn article_name(heading: Heading) -> Text { "{heading.number} {heading.title}" }

// Gives "Article 4" or "Articles 2, 3 (Quotas), 7". Each name is a number, or comes from
// share/listing.stet.
pub fn articles_named(names: [Text]) -> Text {
  "{if names.size == 1 { "Article" } else { "Articles" }} {names.join(", ")}"
}

pub fn article_list(item: AgendaItem) -> Text {
  articles_named(item.articles.map(article => Text(article.heading.number)))
}

pub fn item_titles(items: [AgendaItem]) -> Text { locale.list(items.map(item => "“{item.title}”")) }

pub table status_name(status: Status) -> Str {
  :unanswered => "Not answered"
  :overdue    => "Overdue"
  :awaiting   => "Awaiting word"
  :ready      => "Ready"
  :no_concern => "No concern"
}

pub fn stance_name(stance: Stance?, today: Date) -> Text {
  status = status_of(stance, today)
  some(:awaiting(day)) = stance else return status_name(status)
  if status is :overdue {
    "Was due {day_name(day, today)}"
  } else {
    "Word by {day_name(day, today)}"
  }
}

pub fn opening_name(opening: Opening, today: Date) -> Text {
  match opening {
    :now => "Ready now"
    :on(day) if day < today => "Was due {day_name(day, today)}"
    :on(day) => "From {day_name(day, today)}"
    :undated => "Undated"
  }
}

// An opening and an outlook are drawn like the answer that's behind them.
pub table opening_status(opening: Opening, has_overdue: Bool) -> Status {
  :undated | _     => :unanswered
  :now     | _     => :ready
  :on(_)   | true  => :overdue
  :on(_)   | false => :awaiting
}

pub table outlook_status(outlook: Outlook) -> Status {
  :clear   => :ready
  :overdue => :overdue
  :later   => :awaiting
  :undated => :unanswered
}

table icon_for(status: Status) -> icons.Drawing {
  :unanswered => icons.circle_question_mark
  :overdue    => icons.triangle_alert
  :awaiting   => icons.hourglass
  :ready      => icons.check
  :no_concern => icons.minus
}

pub view Mark(status: Status, children: view(), ...span) {
  <span class="mark tone-{status.name}" ...><Icon name={icon_for(status)}/>children()</span>
}

pub view StanceMark(stance: Stance?, today: Date) {
  <Mark status={status_of(stance, today)}>{stance_name(stance, today)}</Mark>
}

pub view OpeningMark(opening: Opening, has_overdue: Bool, today: Date) {
  <Mark status={opening_status(opening, has_overdue)}>{opening_name(opening, today)}</Mark>
}

// Goes beside the mark of something that's undated.
pub view NotBefore(day: Date?, today: Date) {
  if day is some(soonest) {
    <span class="not-before tone-awaiting">"Not before {day_name(soonest, today)}"</span>
  }
}

// Names every delegation that a topic would go on without, however many there are.
pub view Absentees(names: [Text]) {
  if not names.is_empty() {
    <p class="absentees"><b>"Absent: "</b>{locale.list(names)}</p>
  }
}
