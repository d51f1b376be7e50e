// Where a delegation says which articles it has instructions on.
import fields
import icons
import time { Date }
import extra/data_table { DataTable, FilterOption, column }
import widgets/relative_time { RelativeTime }
import ../../share/readiness { Status, status_of }
import ../../src/answers { Line }
import ./answer_buttons { AnswerButtons, WaitDialog }
import ./answering { answering }
import ./layout { IconButton, Masthead, Shell }
import ./marks { StanceMark, status_name }
import ./presses { Reply, Target }

data Row { line: Line, article: Text, status: Status }

Row is fields.Fields

const statuses = Status.all.map(it => FilterOption { value: it.name, label: status_name(it) })

const columns = [
  column("article", "Article", sortable: false, cell_class: "wrap"),
  column("status", "Our answer", options: statuses, cell_class: "wrap"),
  data_table.actions_column("Change", width: 320),
]

view AnswersScreen() at "/answers" in Shell {
  live sheet = await Server.answers.sheet()
  live rows = @sheet.lines.map(line => Row {
    line,
    article: marks.article_name(line.article.heading),
    status: status_of(line.answer?.stance, @sheet.today),
  })

  live table = data_table.table(@rows, row => "{row.line.article.id}", columns, selectable: true)
  live ticked = Target.ticked(@table.selected_rows().map(row => copy row.line))
  live saver = answering(@sheet)

  // What "Awaiting…" was pressed for. Its dialog is drawn here so that it stays open if a
  // colleague's answer filters its row out.
  var opened_for: Target? = none
  live dialog_target = @opened_for?.on_sheet(@sheet)

  // Otherwise it would come back if its articles were concluded and then reopened.
  task close_empty_dialog {
    run while @opened_for is not none and @dialog_target is none

    @opened_for = none
  }

  fn open_dialog(target: Target) {
    @saver.acknowledge()
    @opened_for = target
  }

  fn close_dialog() {
    @saver.acknowledge()
    @opened_for = none
  }

  fn save(target: Target, reply: Reply) -> Bool {
    is_saved = await @saver.save(target.lines(), reply)
    if is_saved and target is :ticked(_) { @table.clear_selection() }
    is_saved
  }

  // By the time that a slow save ends, the dialog may be open for something else.
  fn save_from_dialog(reply: Reply) {
    (some(opened), some(target)) = (copy @opened_for, copy @dialog_target) else return
    if not await save(target, reply) {
      Window.scroll_into_view("dialog-refusal")
    } else if @opened_for?.is_same_as(opened) == true {
      @opened_for = none
    }
  }

  <Masthead
    title="Instructions for {@sheet.delegation}"
    lead="Only your delegation and the chair can see these answers."
  />
  if @sheet.notice is some(notice) { <p class="alert warning" role="status">{notice}</p> }
  <dl class="stats">
    for status in Status.all {
      count = @rows.count(row => row.status == status)
      <div>
        <dt>{status_name(status)}</dt>
        <dd class="tone-{status.name}">"{count}"</dd>
      </div>
    }
  </dl>
  <DataTable table={@table} label="Our answers" empty="The chair hasn't listed any articles yet.">
    view cell(row, field) {
      match field {
        "status" => <GivenAnswer line={row.line} today={@sheet.today}/>
        "actions" => {
          target = Target.row(row.line)
          <AnswerButtons
            target={target}
            on.reply={_ = await save(target, value)}
            on.choose_day={open_dialog(target)}
          />
        }
        else => "{@table.cell_text(row, field)}"
      }
    }
    view buttons() {
      if not @table.selected.is_empty() {
        <span class="muted">"Mark {@table.selected.size} as"</span>
        <AnswerButtons
          target={@ticked}
          on.reply={_ = await save(@ticked, value)}
          on.choose_day={open_dialog(@ticked)}
        />
      }
    }
  </DataTable>
  if @dialog_target is some(target) {
    <WaitDialog
      target={target}
      today={@sheet.today}
      on.reply={await save_from_dialog(value)}
      on.close={close_dialog()}
    >
      if not @saver.unseen.is_empty() {
        <div id="dialog-refusal" class="refusal">
          <Unseen lines={@saver.unseen} today={@sheet.today}/>
        </div>
      }
    </WaitDialog>
  } else if not @saver.unseen.is_empty() {
    <div class="refusal floating">
      <Unseen lines={@saver.unseen} today={@sheet.today}/>
      <IconButton label="Dismiss" icon={icons.x} on.click={@saver.acknowledge()}/>
    </div>
  }
}

// Why a save was refused, and what another try would replace.
view Unseen(lines: [Line], today: Date) {
  <div class="unseen" role="alert">
    <p>
      if lines.size == 1 {
        "That wasn't saved, because this has changed since you opened the screen."
      } else {
        "That wasn't saved, because these {lines.size} have changed since you opened the screen."
      }
      " Press again to save yours instead."
    </p>
    <ul aria-label="What has changed" tabindex="0">
      for line in lines key line.article.id {
        <li>
          <b>"Article {line.article.heading.number}. {line.article.heading.title}"</b>
          <GivenAnswer line={line} today={today}/>
        </li>
      }
    </ul>
  </div>
}

view GivenAnswer(line: Line, today: Date) {
  <div class="given">
    <StanceMark stance={line.answer?.stance} today={today}/>
    if line.answer is some(answer) {
      if not answer.remark.is_blank() { <q class="aside">{answer.remark}</q> }
      <span class="aside">
        "{marks.author(answer)}, " <RelativeTime at={answer.given_at} is_past={true}/>
      </span>
    }
  </div>
}
