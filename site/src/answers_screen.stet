// Where a delegation says which articles it has instructions on.
import fields
import icons
import time { Date }
import extra/data_table { DataTable, FilterOption, column }
import widgets/relative_time { RelativeTime }
import ../../share/readiness { Status, status_of }
import ../../src/answers { Line }
import ./answer_buttons { AnswerButtons, WaitDialog }
import ./answering { answering }
import ./layout { IconButton, Masthead, Shell }
import ./marks { StanceMark, status_name }
import ./presses { Reply }

data Row { line: Line, article: Text, status: Status }

Row is fields.Fields

const statuses = Status.all.map(it => FilterOption { value: it.name, label: status_name(it) })

const columns = [
  column("article", "Article", sortable: false, cell_class: "wrap"),
  column("status", "Our answer", options: statuses, cell_class: "wrap"),
  data_table.actions_column("Change", width: 320),
]

// What "Awaiting…" was pressed for.
data Awaited { article_ids: List<Int>, are_ticked: Bool }

view AnswersScreen() at "/answers" in Shell {
  live sheet = await Server.answers.sheet()
  live rows = @sheet.lines.map(line => Row {
    line,
    article: marks.article_name(line.article.heading),
    status: status_of(line.answer?.stance, @sheet.today),
  })

  live table = data_table.table(@rows, row => "{row.line.article.id}", columns, selectable: true)
  live ticked = @table.selected_rows().map(row => copy row.line)
  live saver = answering(@sheet)

  // The dialog is drawn here so that it stays open if a colleague's answer filters its row out.
  var dialog: Awaited? = none
  live dialog_lines = @sheet.lines.filter(line => @dialog?.article_ids.has(line.article.id) == true)

  // Otherwise it would come back if its articles were concluded and then reopened.
  task close_empty_dialog {
    run while @dialog is not none and @dialog_lines.is_empty()

    @dialog = none
  }

  fn open_dialog(lines: [Line], are_ticked: Bool) {
    @saver.acknowledge()
    @dialog = Awaited { article_ids: lines.map(line => line.article.id), are_ticked }
  }

  fn save(lines: List<Line>, are_ticked: Bool, reply: Reply) -> Bool {
    is_saved = await @saver.save(lines, reply)
    if is_saved and are_ticked { @table.clear_selection() }
    is_saved
  }

  fn save_from_dialog(awaited: Awaited, reply: Reply) {
    if not await save(@dialog_lines, awaited.are_ticked, reply) {
      Window.scroll_into_view("dialog-refusal")
    } else if @dialog == awaited {
      @dialog = none
    }
  }

  <Masthead
    title="Instructions for {@sheet.delegation}"
    lead="Only your delegation and the chair can see these answers."
  />
  if @sheet.notice is some(notice) { <p class="alert warning" role="status">{notice}</p> }
  <dl class="stats">
    for status in Status.all {
      count = @rows.count(row => row.status == status)
      <div>
        <dt>{status_name(status)}</dt>
        <dd class="tone-{status.name}">"{count}"</dd>
      </div>
    }
  </dl>
  <DataTable table={@table} label="Our answers" empty="The chair hasn't listed any articles yet.">
    view cell(row, field) {
      match field {
        "status" => <GivenAnswer line={row.line} today={@sheet.today}/>
        "actions" => <AnswerButtons
          lines={[copy row.line]}
          are_ticked={false}
          on.reply={_ = await save([copy row.line], false, value)}
          on.choose_day={open_dialog([copy row.line], false)}
        />
        else => "{@table.cell_text(row, field)}"
      }
    }
    view buttons() {
      if not @table.selected.is_empty() {
        <span class="muted">"Mark {@table.selected.size} as"</span>
        <AnswerButtons
          lines={@ticked}
          are_ticked={true}
          on.reply={_ = await save(@ticked, true, value)}
          on.choose_day={open_dialog(@ticked, true)}
        />
      }
    }
  </DataTable>
  if @dialog is some(open) and not @dialog_lines.is_empty() {
    <WaitDialog
      lines={@dialog_lines}
      are_ticked={open.are_ticked}
      today={@sheet.today}
      on.reply={await save_from_dialog(open, value)}
      on.close={
        @saver.acknowledge()
        @dialog = none
      }
    >
      if not @saver.unseen.is_empty() {
        <div id="dialog-refusal" class="refusal">
          <Unseen lines={@saver.unseen} today={@sheet.today}/>
        </div>
      }
    </WaitDialog>
  } else if not @saver.unseen.is_empty() {
    <div class="refusal floating">
      <Unseen lines={@saver.unseen} today={@sheet.today}/>
      <IconButton label="Dismiss" icon={icons.x} on.click={@saver.acknowledge()}/>
    </div>
  }
}

// Why a save was refused, and what another try would replace.
view Unseen(lines: [Line], today: Date) {
  <div class="unseen" role="alert">
    <p>
      if lines.size == 1 {
        "That wasn't saved, because this has changed since you opened the screen."
      } else {
        "That wasn't saved, because these {lines.size} have changed since you opened the screen."
      }
      " Press again to save yours instead."
    </p>
    <ul aria-label="What has changed" tabindex="0">
      for line in lines key line.article.id {
        <li>
          <b>"Article {line.article.heading.number}. {line.article.heading.title}"</b>
          <GivenAnswer line={line} today={today}/>
        </li>
      }
    </ul>
  </div>
}

view GivenAnswer(line: Line, today: Date) {
  <div class="given">
    <StanceMark stance={line.answer?.stance} today={today}/>
    if line.answer is some(answer) {
      if not answer.remark.is_blank() { <q class="aside">{answer.remark}</q> }
      <span class="aside">
        "{marks.author(answer)}, " <RelativeTime at={answer.given_at} is_past={true}/>
      </span>
    }
  </div>
}
