// Keeps each line of a delegate's sheet as they last saw it. That's as it was when they opened the
// screen, until they save over it or a refusal shows them a change. A refresh doesn't count.
import ../../src/answers { Answer, Line, Sheet }
import ./presses { Reply }

pub helper seen_lines(sheet: Sheet) {
  var seen = Map.of(sheet.lines, line => (line.article.id, copy line))  // by article id
  var answered_at_opening = sheet.last_answered_at

  // By article id. The server couldn't say whether these were saved.
  var in_doubt = Map<Int, Reply>()

  // So that a later change to an article that's new on the sheet is noticed too.
  task follow_sheet {
    restart on sheet.lines

    for line in sheet.lines { @seen[line.article.id] = as_seen(line) }
  }

  // Given a line as the sheet now has it, returns what the delegate has seen of it.
  pub fn as_seen(line: Line) -> Line {
    earlier = copy @seen.get(line.article.id) else as_opened(line)
    if @in_doubt.get(line.article.id) is some(reply) and is_own(line.answer, reply) {
      return Line { ..earlier, answer: line.answer }
    }

    earlier
  }

  pub fn note_seen(lines: [Line]) {
    for line in lines {
      @seen[line.article.id] = line
      _ = @in_doubt.swap_remove(line.article.id)
    }
  }

  // If the sheet later has this reply on one of these lines, that will count as seen.
  pub fn note_in_doubt(lines: [Line], reply: Reply) {
    for line in lines { @in_doubt[line.article.id] = reply }
  }

  // For an article that has been added or reopened since the screen was opened. Its answer counts
  // as seen if it was saved by then.
  fn as_opened(line: Line) -> Line {
    is_old =
      line.answer is some(answer) and @answered_at_opening is some(last) and answer.given_at <= last
    if is_old { line } else { Line { ..line, answer: none } }
  }

  fn is_own(answer: Answer?, reply: Reply) -> Bool {
    :give(stance, remark) = reply else return answer is none
    answer is some(it)
      and it.author_email == sheet.reader_email
      and it.stance == stance
      and it.remark == remark
  }
}
