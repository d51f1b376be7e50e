// What a delegate's press on "Our answers" says, and what it's for.
import ../../share/readiness { Stance }
import ../../src/answers { Answer, Line, Sheet }
import ../../src/state { Remark }

pub type Reply = give(Stance, Remark) | take_back

// Each row has its own buttons, and there's another set for the rows that are ticked.
pub type Target = row(Line) | ticked(List<Line>)

pub fn Target.lines(self) -> List<Line> {
  match self {
    :row(line) => [copy line]
    :ticked(lines) => copy lines
  }
}

// Gives "Article 4" or "2 selected articles".
pub fn Target.label(self) -> Text {
  match self {
    :row(line) => "Article {line.article.heading.number}"
    :ticked(lines) => lines.size.with_noun("selected article", "selected articles")
  }
}

// Returns none if there's more than one article.
pub fn Target.only_answer(self) -> Answer? {
  match self {
    :row(line) | :ticked([line]) => copy line.answer
    else => none
  }
}

// Returns the same articles as a later sheet has them, or none if they've all left it.
pub fn Target.on_sheet(self, sheet: Sheet) -> Target? {
  ids = @article_ids()
  lines = sheet.lines.filter(line => ids.has(line.article.id))
  first = try lines.first()
  if self is :row(_) { Target.row(first) } else { Target.ticked(lines) }
}

// Unlike `==`, this ignores what has been answered.
pub fn Target.is_same_as(self, other: Target) -> Bool {
  (self is :row(_)) == (other is :row(_)) and @article_ids() == other.article_ids()
}

fn Target.article_ids(self) -> List<Int> { @lines().map(line => line.article.id) }
