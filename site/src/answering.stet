// Saves a delegate's answers over just what they've seen. That's what was saved when they opened
// the screen, what they've saved from it, and what a refusal has shown them.
import calls { Seen }
import ../../share/readiness { Stance }
import ../../src/answers { Answer, Line, Sheet }
import ../../src/state { Remark }

pub type Reply = give(Stance, Remark) | take_back

// A screen has one of these for all of its buttons, so that none is stopped by another's save.
pub helper answering(sheet: Sheet) {
  var seen = Map.of(sheet.lines, line => (line.article.id, copy line))
  var started = 0
  var finished = 0

  // The lines that have stopped a save, as they were then. The screen has to show these.
  pub var unseen: List<Line> = []

  task meet_new_articles {
    restart on sheet.lines

    for line in sheet.lines { @seen[line.article.id] = as_seen(line) }
  }

  fn as_seen(line: Line) -> Line {
    copy @seen.get(line.article.id) else Line { ..line, answer: none }
  }

  pub fn acknowledge() {
    for line in @unseen { @seen[line.article.id] = line }
    @unseen = []
  }

  // Returns false if nothing was saved, because some of the lines have changed.
  pub fn save(lines: List<Line>, reply: Reply) -> Bool {
    acknowledge()

    // What an earlier press saves has to count as seen, so this waits to hear what that is.
    turn = @started
    @started += 1
    await until @finished == turn
    on_exit(() => { @finished += 1 })

    sent = lines.map(line => as_seen(line))
    @unseen.retain(other => not lines.any(line => line.article.id == other.article.id))
    answer = await send(Seen.of(sent), reply) catch refusal {
      changed = sheet.lines.filter(now => {
        sent.any(was => was.article.id == now.article.id and was != now)
      })

      if refusal.code != "changed_elsewhere" or changed.is_empty() { fail refusal }
      @unseen += changed
      return false
    }

    for line in sent { @seen[line.article.id] = Line { ..line, answer } }
    true
  }
}

// Returns the answer that the lines are left with.
fn send(seen: Seen<List<Line>>, reply: Reply) -> Answer? {
  match reply {
    :give(stance, remark) => await Server.answers.give(seen, stance, remark)
    :take_back => {
      await Server.answers.clear(seen)
      none
    }
  }
}
