// Saves a delegate's answers over just what they've seen. That's what was saved when they opened
// the screen, what they've saved from it, and what a refusal has shown them.
import calls { Seen }
import ../../share/readiness { Stance }
import ../../src/answers { Answer, Line, Sheet }
import ../../src/state { Remark }

pub type Reply = give(Stance, Remark) | take_back

// A screen has one of these for all of its buttons, so that none is stopped by another's save.
pub helper answering(sheet: Sheet) {
  var seen = Map.of(sheet.lines, line => (line.article.id, copy line))
  var answered_at_opening = sheet.last_answered_at

  // By article id. The server couldn't say whether these were saved.
  var in_doubt = Map<Int, Reply>()

  // These count the saves, which take turns.
  var started = 0
  var finished = 0

  // The lines that have stopped a save, as they were then. The screen has to show these.
  pub var unseen: List<Line> = []

  // So that a later change to an article that's new on the sheet is noticed too.
  task follow_sheet {
    restart on sheet.lines

    for line in sheet.lines { @seen[line.article.id] = as_seen(line) }
  }

  fn as_seen(line: Line) -> Line {
    earlier = copy @seen.get(line.article.id) else as_opened(line)
    if @in_doubt.get(line.article.id) is some(reply) and is_own(line.answer, reply) {
      return Line { ..earlier, answer: line.answer }
    }

    earlier
  }

  // For an article that has been added or reopened since the screen was opened.
  fn as_opened(line: Line) -> Line {
    is_old =
      line.answer is some(answer) and @answered_at_opening is some(last) and answer.given_at <= last
    if is_old { line } else { Line { ..line, answer: none } }
  }

  fn is_own(answer: Answer?, reply: Reply) -> Bool {
    :give(stance, remark) = reply else return answer is none
    answer is some(it)
      and it.author_email == sheet.reader_email
      and it.stance == stance
      and it.remark == remark
  }

  fn note_seen(line: Line) {
    @seen[line.article.id] = line
    _ = @in_doubt.swap_remove(line.article.id)
  }

  pub fn acknowledge() {
    for line in @unseen { note_seen(line) }
    @unseen = []
  }

  // Returns false if nothing was saved, because some of the lines have changed.
  pub fn save(lines: List<Line>, reply: Reply) -> Bool {
    acknowledge()

    // What an earlier press saves has to count as seen, so this waits to hear what that is.
    turn = @started
    @started += 1
    await until @finished == turn
    on_exit(() => { @finished += 1 })

    sent = lines.map(line => as_seen(line))
    @unseen.retain(other => not lines.any(line => line.article.id == other.article.id))

    // allow(unchecked-edit): these lines come from `seen`, which a refresh doesn't change.
    answer = await send(Seen.of(sent), reply) catch refusal {
      if refusal.kind is :uncertain {
        for line in sent { @in_doubt[line.article.id] = reply }
      }

      if refusal.code != "changed_elsewhere" { fail refusal }

      // Here `sheet` is as it was at the press, which may have been before the change came.
      latest = await Server.answers.sheet()
      changed = latest.lines.filter(now => {
        sent.any(was => was.article.id == now.article.id and was != now)
      })

      if changed.is_empty() { fail refusal }
      @unseen += changed
      return false
    }

    for line in sent { note_seen(Line { ..line, answer }) }
    true
  }
}

// Returns the answer that the lines are left with.
fn send(seen: Seen<List<Line>>, reply: Reply) -> Answer? {
  match reply {
    :give(stance, remark) => await Server.answers.give(seen, stance, remark)
    :take_back => {
      await Server.answers.clear(seen)
      none
    }
  }
}
