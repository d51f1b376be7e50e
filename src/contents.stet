// Reads a table of contents, as a chair would paste it from the draft treaty.
import calls
import unicode
import ../share/numbering { ArticleNumber }
import ./state { Heading, Title }

// Each line that isn't blank has to be an article.
pub fn read(contents: Str) -> List<Heading> {
  var headings = List<Heading>()
  for index, line in contents.lines() {
    if unicode.trim(line).is_empty() { continue }
    heading = read_line(line) else fail calls.invalid(
      "Line {index + 1} needs a number, and then a title of up to 200 characters.",
      field: "lines",
    )
    headings.push(heading)
  }

  if headings.is_empty() {
    fail calls.invalid("Enter at least one article.", field: "lines")
  }

  headings
}

// Reads a line such as "7 Quotas" or "Article 7 bis. Transfer of quotas".
fn read_line(line: Str) -> Heading? {
  var words: List<Text> = line.replace("\u{a0}", " ").words().map(word => Text(word))
  if words.first()?.lower_ascii() is some("article" | "art." | "art") { _ = words.remove(0) }

  // The number takes two words if it has a "bis".
  for length in [2, 1] {
    if words.size < length { continue }
    number =
      ArticleNumber.of(without_dividers(words[..length].join(" ")).lower_ascii()) else continue
    title = try Title.of(without_dividers(words[length..].join(" ")))
    return Heading { number, title }
  }

  none
}

fn without_dividers(text: Str) -> Text { unicode.trim_where(text, c => " .:-–—".chars.has(c)) }
