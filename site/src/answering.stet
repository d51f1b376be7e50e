// Saves a delegate's answers over just what they've seen, and says what's in the way of a save.
import calls { Seen }
import ../../src/answers { Answer, Line, Sheet }
import ./presses { Reply }
import ./seen_lines { seen_lines }

// A screen has one of these for all of its buttons, so that none is stopped by another's save.
pub helper answering(sheet: Sheet) {
  live seen = seen_lines(sheet)
  live turns = taking_turns()

  // The lines that have stopped a save, as they were then. The screen has to show these.
  pub var unseen: List<Line> = []

  // Counts what a refusal has shown as seen.
  pub fn acknowledge() {
    @seen.note_seen(@unseen)
    @unseen = []
  }

  // Returns false if nothing was saved, because some of the lines have changed.
  pub fn save(lines: List<Line>, reply: Reply) -> Bool {
    acknowledge()

    // What an earlier press saves has to count as seen, so this waits to hear what that is.
    await @turns.wait()
    on_exit(() => @turns.pass_on())

    // An earlier press that was refused during that wait has filled `unseen` again. This press came
    // before that was shown, so it's stopped by the same changes, and mustn't list them twice.
    @unseen.retain(other => not lines.any(line => line.article.id == other.article.id))

    changed = await save_over(lines.map(line => @seen.as_seen(line)), reply)
    @unseen += changed
    changed.is_empty()
  }

  // Returns the lines that have changed. If there are any, nothing was saved.
  fn save_over(sent: List<Line>, reply: Reply) -> List<Line> {
    // allow(unchecked-edit): these lines come from `seen`, which a refresh doesn't change.
    answer = await send(Seen.of(sent), reply) catch refusal {
      if refusal.kind is :uncertain { @seen.note_in_doubt(sent, reply) }
      if refusal.code != "changed_elsewhere" { fail refusal }
      changed = await changes_to(sent)
      if changed.is_empty() { fail refusal }
      return changed
    }

    @seen.note_seen(sent.map(line => Line { ..line, answer }))
    []
  }
}

// Lets those who wait go on one at a time, in the order that they came.
helper taking_turns() {
  var started = 0
  var finished = 0

  pub fn wait() {
    turn = @started
    @started += 1
    await until @finished == turn
  }

  pub fn pass_on() { @finished += 1 }
}

// Returns the answer that the lines are left with.
fn send(seen: Seen<List<Line>>, reply: Reply) -> Answer? {
  match reply {
    :give(stance, remark) => await Server.answers.give(seen, stance, remark)
    :take_back => {
      await Server.answers.clear(seen)
      none
    }
  }
}

// This asks the server, since a handler keeps the sheet that it began with, and the change may have
// come after that.
fn changes_to(sent: List<Line>) -> List<Line> {
  latest = await Server.answers.sheet()
  latest.lines.filter(now => sent.any(was => was.article.id == now.article.id and was != now))
}
