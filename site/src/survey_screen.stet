// Where the chair reads every answer, and sees whom to chase.
import fields
import icons
import locale
import time { Date }
import extra/data_table { column }
import extra/data_table/cells
import extra/data_table/grid
import widgets/tabs
import ../../share/readiness { status_of }
import ../../src/answers { Answer }
import ../../src/survey { Respondent, Survey }
import ./delegation_list { ByDelegation }
import ./layout { Masthead, Shell }
import ./marks { Mark, status_name }

type Arrangement = article | delegation

view SurveyScreen(edit per: Arrangement = :article) at "/survey" in Shell {
  live everything = await Server.survey.all()

  <Masthead
    title="Answers"
    lead="What each delegation has told you. They can't see one another's."
  />
  <tabs.Tabs
    id="arrangement"
    aria-label="Arrangement"
    items={Arrangement.all}
    selected={@per}
    on.select={@per = value}
  >
    view label(choice) { "By {choice.name}" }
  </tabs.Tabs>
  <tabs.Panel id="arrangement">
    match @per {
      :article => <ByArticle everything={@everything}/>
      :delegation => <ByDelegation everything={@everything}/>
    }
  </tabs.Panel>
}

// `index` is the row's position in the survey.
data ArticleRow { index: Int, article: Text, bundle: Text }

ArticleRow is fields.Fields

view ByArticle(everything: Survey) {
  live rows = List.filled_by(everything.rows.size, index => ArticleRow {
    index,
    article: marks.article_name(everything.rows[index].article.heading),
    bundle: everything.rows[index].bundle,
  })

  live columns = [
    column("article", "Article", sortable: false, cell_class: "wrap"),
    column("bundle", "Bundle", sortable: false, filter: true, hidden: true),
  ] + everything.delegations.map(it => column(it.id, label(it), width: 152, has_data: false))
  live table = data_table.table(@rows, row => copy row.article, @columns, is_paged: false)
  live cursor = grid.cursor(@table, can_edit: (_, _) => false)

  // The cursor would otherwise start on the first article's name.
  task start_on_an_answer { @cursor.go_to(cells.Cell { line: 0, column: 1 }) }

  <data_table.Toolbar table={@table}/>

  // The grid keeps its cursor in view, and this does the same for the lines under it.
  <div
    id="answers"
    class="answers"
    role="presentation"
    on.keyup={Window.scroll_into_view("answers")}
    on.click={Window.scroll_into_view("answers")}
  >
    <grid.Grid
      table={@table}
      cursor={@cursor}
      label="Answers by article"
      empty="There are no articles yet."
      class="pin-first survey"
    >
      view cell(row, field) {
        if everything.delegations.find_where(it => it.id == field) is some(position) {
          answer = everything.rows.get(row.index)?.answers.get(position) else return
          <Cell answer={answer} today={everything.today}/>
        } else if field == "article" {
          <div class="row-heading">{row.article} <span class="aside">{row.bundle}</span></div>
        } else {
          "{@table.cell_text(row, field)}"
        }
      }
    </grid.Grid>
    <div class="current-answer" role="status">
      if @cursor.cell is some(cell)
          and @cursor.lines.get(cell.line) is some(:row(at))
          and @table.row_at(at)?.record.index is some(row)
          and @table.visible_columns.get(cell.column)?.field is some(field)
          and everything.delegations.find_where(it => it.id == field) is some(position) {
        <CurrentAnswer
          delegation={label(everything.delegations[position])}
          number={everything.rows[row].article.heading.number}
          answer={everything.rows[row].answers[position]}
          today={everything.today}
        />
      }
    </div>
  </div>
}

fn label(delegation: Respondent) -> Text {
  if delegation.standing.is_absent { "{delegation.name} (absent)" } else { delegation.name }
}

// A tooltip can't do this, since it's hidden by scrolling and a finger can't hover.
view CurrentAnswer(delegation: Str, number: Str, answer: Answer?, today: Date) {
  <p><b>"{delegation} on Article {number}: "</b>{marks.stance_name(answer?.stance, today)}</p>
  if answer is some(given) { <p class="muted">{byline(given)}</p> }
}

view Cell(answer: Answer?, today: Date) {
  live status = status_of(answer?.stance, today)

  if answer is some(given) {
    <Mark status={@status} class.bare={given.stance is not :awaiting(_)} data-tip={byline(given)}>
      if given.stance is :awaiting(day) {
        if @status is :overdue { <span class="sr-only">"Overdue since "</span> }
        {marks.short_date(day, today)}
        if not given.remark.is_blank() { <icons.Icon name={icons.message_square}/> }
      } else {
        {status_name(@status)}
      }
    </Mark>
  } else {
    <Mark status={@status} class="bare">{status_name(@status)}</Mark>
  }
}

fn byline(answer: Answer) -> Text {
  given: Text = "{marks.author(answer)}, {locale.date_time(answer.given_at)}"
  if answer.remark.is_blank() { given } else { "“{answer.remark}” {given}" }
}
