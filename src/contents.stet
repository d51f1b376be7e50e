// Reads a table of contents, as a chair would paste it from the draft treaty.
import calls
import unicode
import ../share/headings { Heading, Title }
import ../share/numbering { ArticleNumber }

// Each line that isn't blank has to be an article.
pub fn read(contents: Str) -> List<Heading> {
  var headings = List<Heading>()
  for index, line in contents.lines() {
    if unicode.trim(line).is_empty() { continue }
    heading = read_line(line) else fail calls.invalid(
      "Line {index + 1} needs a number, and then a title of up to 200 characters.",
      field: "lines",
    )
    headings.push(heading)
  }

  if headings.is_empty() {
    fail calls.invalid("Enter at least one article.", field: "lines")
  }

  headings
}

// Reads a line such as "7 Quotas" or "Article 7 bis. Transfer of quotas".
fn read_line(line: Str) -> Heading? {
  var words: List<Text> = unicode.words(line).map(word => Text(word))
  if words.first()?.lower_ascii() is some("article" | "art." | "art") { _ = words.remove(0) }

  (number, rest) = try read_number(without_dividers(words.join(" ")))
  Heading { number, title: try Title.of(without_dividers(rest)) }
}

// Returns the number that `text` begins with, and what follows it. If the word after the digits is
// one such as "bis", it's part of the number.
fn read_number(text: Str) -> (ArticleNumber, Text)? {
  (digits, after_digits) = unicode.split_prefix_where(text, c => c is '0'..='9')
  (_, from_word) = unicode.split_prefix_where(after_digits, sets_word_off)
  (word, after_word) = unicode.split_prefix_where(from_word, c => not sets_word_off(c))
  if ArticleNumber.of("{digits} {word.lower_ascii()}") is some(number) {
    // A bracket that opens here is the title's, as in "7 bis (Reserved)".
    (_, rest) = unicode.split_prefix_where(after_word, c => is_divider(c) or c == ')')
    return (number, rest)
  }

  (first_word, rest) = text.cut(' ')
  (try ArticleNumber.of(without_dividers(first_word)), rest else "")
}

fn sets_word_off(c: Char) -> Bool { is_divider(c) or c is '(' | ')' }

// The range is Unicode's hyphens and dashes.
fn is_divider(c: Char) -> Bool { c is ' ' | '.' | ':' | '-' | '\u{2010}'..='\u{2015}' }

fn without_dividers(text: Str) -> Text { unicode.trim_where(text, is_divider) }
