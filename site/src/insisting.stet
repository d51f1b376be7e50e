// What the chair is told and asked before something goes on an agenda early, whether from a draft
// or by carrying over.
import widgets/dialog
import ../../share/listing { AgendaItem }
import ./marks

// Asks the chair, unless nothing is early.
pub fn insists_on(early: List<AgendaItem>) -> Bool {
  if early.is_empty() { return true }
  question = "Publish before everyone is ready?"
  await dialog.confirm(question, detail: early_warning(early), accept: "Publish anyway")
}

pub fn early_warning(early: [AgendaItem]) -> Text {
  "Not everyone expects instructions on {marks.item_titles(early)} by that day."
}
