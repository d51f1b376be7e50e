// The chair's list of what each delegation owes, where they chase some and go on without others.
import calls
import fields
import locale
import extra/data_table { FilterOption, TableRow, column }
import ../../share/readiness { Status, status_of }
import ../../src/absence { Standing }
import ../../src/reminders { Outcome, Report }
import ../../src/survey { Survey }
import ./marks { Mark, status_name }

type Presence = present | absent

data Tally {
  id: Text,
  name: Text,
  standing: Standing,
  attendance: Presence,
  has_seats: Bool,
  delegates: Int,
  unanswered: Int,
  overdue: Int,
  awaiting: Int,
  ready: Int,
  no_concern: Int,
  reminded_at: Moment?,
}

Tally is fields.Fields

const presences = [
  FilterOption { value: "present", label: "Present" },
  FilterOption { value: "absent", label: "Absent" },
]

const columns = [
  column("name", "Delegation"),
  column("attendance", "Attendance", options: presences, hidden: true),
  column("delegates", "Delegates"),
]
  + Status.all.map(status => column(status.name, status_name(status)))
  + [column("reminded_at", "Last reminded", searchable: false)]

pub view ByDelegation(everything: Survey) {
  live rows = List.filled_by(everything.delegations.size, position => tally(everything, position))
  live table = data_table.table(
    @rows,
    row => copy row.id,
    columns,
    default_sort: "-unanswered,-overdue",
    selectable: true,
  )

  <data_table.Toolbar table={@table}/>
  <Chasing ticked={@table.selected_rows()} on.done={@table.clear_selection()}/>
  <data_table.Table
    table={@table}
    label="Answers by delegation"
    empty="There are no delegations yet."
    class="tallies"
  >
    // Otherwise the way to the buttons is back through every row above.
    view row(index, row) {
      <TableRow table={@table} index={index} row={row} on.keydown.enter={Window.focus("chasing")}>
        view cell(counts, field) {
          match field {
            "name" if counts.attendance is :absent => {
              "{counts.name} " <span class="badge warning">"Absent"</span>
            }
            "delegates" if counts.delegates == 0 => <a
              href="/setup/people"
              on.keydown.enter={event.stop_propagation()}
            >
              if counts.has_seats { "None can sign in" } else { "Nobody seated" }
            </a>
            "unanswered" if counts.unanswered > 0 => <Mark status={:unanswered}>
              "{counts.unanswered}"
            </Mark>
            "overdue" if counts.overdue > 0 => <Mark status={:overdue}>"{counts.overdue}"</Mark>
            "reminded_at" => "{counts.reminded_at.map(at => locale.date_time(at)) else "Never"}"
            else => "{@table.cell_text(counts, field)}"
          }
        }
      </TableRow>
    }
  </data_table.Table>
  <data_table.Footer table={@table}/>
}

// The buttons for the ticked delegations, and what came of the last press.
view Chasing(ticked: List<Tally>, on.done) {
  var outcome: List<Text> = []
  live absent = ticked.filter(it => it.attendance is :absent)
  live marking = calls.deciding_on(ticked.map(it => copy it.standing))
  live ending = calls.deciding_on(@absent.map(it => copy it.standing))

  // The buttons are disabled once nothing is ticked, so they can't keep the focus.
  fn finish(lines: List<Text>) {
    @outcome = lines
    Window.focus("outcome")
    await on.done()
  }

  fn remind() {
    @outcome = []
    reports = await Server.reminders.send(ticked.map(it => copy it.id))
    await finish(Outcome.all.filter_map(kind => line_on(kind, reports)))
  }

  fn mark_absent() {
    @outcome = []
    names = names_in(ticked)
    await Server.absence.mark(@marking.seen) catch refusal {
      if refusal.code != "changed_elsewhere" { fail refusal }
      fail calls.invalid(
        "A ticked delegation's answers or attendance have just changed, so nobody was marked absent."
      )
    }

    await finish(["Marked absent: {names}."])
  }

  fn end_absence() {
    @outcome = []
    names = names_in(@absent)
    await Server.absence.end(@ending.seen)
    await finish(["No longer absent: {names}."])
  }

  <div id="chasing" class="chasing" role="group" aria-label="Ticked delegations" tabindex="-1">
    <button disabled={ticked.is_empty()} on.click={await remind()}>"Remind"</button>
    <button disabled={@absent.size == ticked.size} on.click={await mark_absent()}>
      "Mark absent"
    </button>
    <button disabled={@absent.is_empty()} on.click={await end_absence()}>"End absence"</button>
    <small class="muted">
      if ticked.is_empty() {
        "Tick the delegations first."
      } else {
        "{ticked.size} ticked." <span class="wide-only">" Enter on a row comes back here."</span>
      }
    </small>
  </div>
  <div id="outcome" class="outcome" role="status" tabindex="-1">
    for line in @outcome { <p>{line}</p> }
  </div>
}

fn line_on(outcome: Outcome, reports: [Report]) -> Text? {
  names = reports.filter(it => it.outcome == outcome).map(it => copy it.delegation)
  if names.is_empty() { none } else { "{wording(outcome)}: {locale.list(names)}." }
}

table wording(outcome: Outcome) -> Str {
  :reminded       => "Reminded"
  :owes_nothing   => "Skipped, with nothing owed"
  :nobody_to_mail => "Skipped, with nobody to mail"
  :too_soon       => "Skipped, as reminded less than six hours ago"
}

fn names_in(rows: [Tally]) -> Text { locale.list(rows.map(row => copy row.name)) }

fn tally(everything: Survey, position: Int) -> Tally {
  delegation = everything.delegations[position]
  statuses = everything.rows.map(row => status_of(row.answers[position]?.stance, everything.today))
  Tally {
    id: delegation.id,
    name: delegation.name,
    standing: delegation.standing,
    attendance: if delegation.standing.is_absent { :absent } else { :present },
    has_seats: delegation.has_seats,
    delegates: delegation.delegate_count,
    unanswered: statuses.count(it => it is :unanswered),
    overdue: statuses.count(it => it is :overdue),
    awaiting: statuses.count(it => it is :awaiting),
    ready: statuses.count(it => it is :ready),
    no_concern: statuses.count(it => it is :no_concern),
    reminded_at: delegation.reminded_at,
  }
}
