// Where a delegation says which articles it has instructions on.
import fields
import icons
import time { Date }
import extra/data_table { DataTable, FilterOption, column }
import widgets/relative_time { RelativeTime }
import ../../share/readiness { Status, status_of }
import ../../src/answers { Line }
import ./answer_buttons { AnswerButtons }
import ./answering { answering }
import ./layout { IconButton, Masthead, Shell }
import ./marks { StanceMark, status_name }

data Row { line: Line, article: Text, status: Status }

Row is fields.Fields

const statuses = Status.all.map(it => FilterOption { value: it.name, label: status_name(it) })

const columns = [
  column("article", "Article", sortable: false, cell_class: "wrap"),
  column("status", "Our answer", options: statuses, cell_class: "wrap"),
  data_table.actions_column("Change", width: 320),
]

view AnswersScreen() at "/answers" in Shell {
  live sheet = await Server.answers.sheet()
  live rows = @sheet.lines.map(line => Row {
    line,
    article: marks.article_name(line.article.heading),
    status: status_of(line.answer?.stance, @sheet.today),
  })

  live table = data_table.table(@rows, row => "{row.line.article.id}", columns, selectable: true)
  live saver = answering(@sheet)

  <Masthead
    title="Instructions for {@sheet.delegation}"
    lead="Only your delegation and the chair can see these answers."
  />
  if @sheet.notice is some(notice) { <p class="alert warning" role="status">{notice}</p> }
  <dl class="stats">
    for status in Status.all {
      count = @rows.count(row => row.status == status)
      <div>
        <dt>{status_name(status)}</dt>
        <dd class="tone-{status.name}">"{count}"</dd>
      </div>
    }
  </dl>
  <DataTable table={@table} label="Our answers" empty="The chair hasn't listed any articles yet.">
    view cell(row, field) {
      match field {
        "status" => <GivenAnswer line={row.line} today={@sheet.today}/>
        "actions" => <AnswerButtons
          saver={@saver}
          lines={[copy row.line]}
          subject="Article {row.line.article.heading.number}"
          today={@sheet.today}
        />
        else => "{@table.cell_text(row, field)}"
      }
    }
    view buttons() {
      if not @table.selected.is_empty() {
        <span class="muted">"Mark {@table.selected.size} as"</span>
        <AnswerButtons
          saver={@saver}
          lines={@table.selected_rows().map(row => copy row.line)}
          subject={@table.selected.size.with_noun("selected article", "selected articles")}
          today={@sheet.today}
          offers_clear={true}
          on.saved={@table.clear_selection()}
        />
      }
    }
  </DataTable>
  if not @saver.unseen.is_empty() {
    <div class="refusal">
      <Unseen lines={@saver.unseen} today={@sheet.today}/>
      <IconButton label="Dismiss" icon={icons.x} on.click={@saver.acknowledge()}/>
    </div>
  }
}

// Why a save was refused, and what another try would replace.
view Unseen(lines: [Line], today: Date) {
  <div class="unseen" role="alert">
    <p>
      if lines.size == 1 {
        "That wasn't saved, because this has changed since you opened the screen."
      } else {
        "That wasn't saved, because these {lines.size} have changed since you opened the screen."
      }
      " Press again to save yours instead."
    </p>
    <ul aria-label="What has changed" tabindex="0">
      for line in lines key line.article.id {
        <li>
          <b>"Article {line.article.heading.number}. {line.article.heading.title}"</b>
          <GivenAnswer line={line} today={today}/>
        </li>
      }
    </ul>
  </div>
}

view GivenAnswer(line: Line, today: Date) {
  <div class="given">
    <StanceMark stance={line.answer?.stance} today={today}/>
    if line.answer is some(answer) {
      if not answer.remark.is_blank() { <q class="aside">{answer.remark}</q> }
      <span class="aside">
        "{marks.author(answer)}, " <RelativeTime at={answer.given_at} is_past={true}/>
      </span>
    }
  </div>
}
