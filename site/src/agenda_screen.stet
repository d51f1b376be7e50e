// The published agendas. Beside each article, a delegate sees their own answer, and the chair sees
// whether the hall is ready for it.
import calls
import icons { Icon }
import time { Date }
import widgets/dialog
import ../../share/deadline
import ../../share/listing
import ../../src/account
import ../../src/agendas { Agenda }
import ../../src/answers
import ../../src/board
import ./agenda_paper { Paper }
import ./carry_dialog { CarryDialog }
import ./layout { Masthead, Shell }
import ./marks { OpeningMark, StanceMark }

view AgendaScreen() at "/agenda" in Shell {
  live me = await Server.account.me()
  live published = await Server.agendas.published()
  live coming = @published.agendas.filter(agenda => agenda.day >= @published.today)
  live past = @published.agendas.filter(agenda => agenda.day < @published.today).reversed()

  // The dialog is drawn here so that it stays open if midnight files its agenda under earlier days.
  var carrying_from: Date? = none

  <Masthead title="Agenda" lead={@published.conference}>
    if not @coming.is_empty() {
      <button class="ghost screen-only wide-only" on.click={Window.print()}>
        <Icon name={icons.printer}/>"Print"
      </button>
    }
    if @me.role is :chair and @published.today.plus_days(1) is some(tomorrow) {
      <a class="button primary screen-only" href="/agenda/{tomorrow}">"Draft tomorrow's"</a>
    }
  </Masthead>
  if @coming.is_empty() {
    <p class="empty">"No agenda has been published for the days ahead."</p>
  }
  for agenda in @coming {
    if @me.role is :chair {
      is_fixed = deadline.is_fixed(agenda.day, @published.today, @published.fixed_through)
      <ChairsCopy
        agenda={agenda}
        today={@published.today}
        is_fixed={is_fixed}
        on.carry={@carrying_from = agenda.day}
      />
    } else {
      <DelegatesCopy agenda={agenda} today={@published.today}/>
    }
  }
  if not @past.is_empty() {
    <details class="screen-only">
      <summary>"Earlier days"</summary>
      <div class="stack">
        for agenda in @past {
          <Paper agenda={agenda} today={@published.today}>
            view foot() {
              if @me.role is :chair {
                <div class="row">
                  <CarryButton
                    day={agenda.day}
                    today={@published.today}
                    on.click={@carrying_from = agenda.day}
                  />
                </div>
              }
            }
          </Paper>
        }
      </div>
    </details>
  }
  if @carrying_from is some(day) {
    <CarryDialog source_day={day} today={@published.today} on.close={@carrying_from = none}/>
  }
}

view DelegatesCopy(agenda: Agenda, today: Date) {
  live sheet = Server.answers.sheet()

  <Paper agenda={agenda} today={today}>
    view beside(article_id) {
      if @sheet?.lines.first_where(line => line.article.id == article_id) is some(line) {
        <StanceMark stance={line.answer?.stance} today={today}/>
      }
    }
    view foot() {
      <p class="muted">"The marks are " <a href="/answers">"your own answers"</a> "."</p>
    }
  </Paper>
}

view ChairsCopy(agenda: Agenda, today: Date, is_fixed: Bool, on.carry) {
  live that_day = Server.board.for_day(agenda.day)
  live dated = @that_day?.topics.flat_map(topic => copy topic.articles) else []
  live late = @dated.filter(it => it.has_overdue or not it.opening.is_by(agenda.day))
  live listed = listing.articles_on(agenda.items)
  live unready = listing.names_of(@listed, @late.map(it => it.article.id))
  live day = marks.day_name(agenda.day, today)
  live decision = calls.deciding_on(agenda)

  <Paper agenda={agenda} today={today}>
    view beside(article_id) {
      if @dated.first_where(it => it.article.id == article_id) is some(it) {
        <OpeningMark opening={it.opening} has_overdue={it.has_overdue} today={today}/>
      }
    }
    view foot() {
      if not @unready.is_empty() {
        <p class="alert warning">
          "Not everyone expects instructions on {marks.articles_named(@unready)} by this day."
        </p>
      }
      <div class="row">
        if agenda.day == today {
          <CarryButton day={agenda.day} today={today} on.click={on.carry()}/>
        }
        if is_fixed {
          <p>"This day had passed before the time zone was changed, so its agenda is fixed."</p>
        } else {
          <a class="button" href="/agenda/{agenda.day}" aria-label="Revise the agenda for {@day}">
            "Revise"
          </a>
          <button
            aria-label="Withdraw the agenda for {@day}"
            on.click={
              detail = "Delegations will no longer see it."
              if await dialog.confirm(
                "Withdraw this agenda?",
                detail: detail,
                accept: "Withdraw it",
                is_destructive: true,
              ) {
                await Server.agendas.withdraw(@decision.seen)
              }
            }
          >
            "Withdraw"
          </button>
        }
        <p class="muted">"Only chairs see the dates beside the articles."</p>
      </div>
    }
  </Paper>
}

view CarryButton(day: Date, today: Date, ...button) {
  <button aria-label="Carry over from {marks.day_name(day, today)}" ...>"Carry over"</button>
}
