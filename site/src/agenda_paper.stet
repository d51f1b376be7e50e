// A published agenda, as everyone reads it.
import locale
import time { Date }
import ../../src/agendas { Agenda }
import ./marks

// `beside` and `foot` draw what's only for this reader, so they're left off a printout.
pub view Paper(agenda: Agenda, today: Date, beside: view(Int), foot: view()) {
  <article class="card paper">
    <hgroup>
      <h2>
        {locale.date(agenda.day, :full)}
        if time.days_between(today, agenda.day) is 0 | 1 {
          " " <span class="badge primary screen-only">{marks.on_day(agenda.day, today)}</span>
        }
      </h2>
      <p>
        if agenda.version == 1 { "Published " } else { "Version {agenda.version}, published " }
        {locale.date_time(agenda.published_at)}
      </p>
    </hgroup>
    if not agenda.note.is_blank() { <p class="note">{agenda.note}</p> }
    <ol>
      for position, item in agenda.items key position {
        <li>
          <h3>{item.title}</h3>
          for article in item.articles {
            <p>
              <span>"Article {article.heading.number}. {article.heading.title}"</span>
              <span class="screen-only">beside(article.id)</span>
            </p>
          }
        </li>
      }
    </ol>
    <div class="stack screen-only">foot()</div>
  </article>
}
