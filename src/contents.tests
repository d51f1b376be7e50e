test "a line is read however the draft punctuates it" {
  line =
    each("7 Catch limits", "Article 7. Catch limits", " ART. 7\t–  Catch limits", "7: Catch limits")
  expect read_line(line) == Heading { number: "7", title: "Catch limits" }
}

test "an inserted article keeps its bis, and a title that only starts like one isn't cut" {
  expect read_line("Article 7 Bis — Transfers") == Heading { number: "7 bis", title: "Transfers" }
  expect read_line("7 Territorial sea") == Heading { number: "7", title: "Territorial sea" }
}

test "a dot after the digits doesn't move the bis into the title" {
  expect read_line("7. bis Gear") == Heading { number: "7 bis", title: "Gear" }
}

test "a typographic space is read as an ordinary one" {
  expect read_line("7 bis\u{2003}Transfers") == Heading { number: "7 bis", title: "Transfers" }
  expect read_line("7 bis\u{202f}: Engins") == Heading { number: "7 bis", title: "Engins" }
  pasted =
    "7\u{202f}: Pêche\n7\u{2009}bis\u{202f}: Engins\nArticle\u{2003}8\u{3000}Port\u{2002}measures"
  expect read(pasted) == [
    Heading { number: "7", title: "Pêche" },
    Heading { number: "7 bis", title: "Engins" },
    Heading { number: "8", title: "Port measures" },
  ]
}

// These are all of Unicode's category Zs.
const space_separators = " \u{a0}\u{1680}\u{2000}\u{2001}\u{2002}\u{2003}\u{2004}\u{2005}\u{2006}"
  + "\u{2007}\u{2008}\u{2009}\u{200a}\u{202f}\u{205f}\u{3000}"

test "every space separator is read as a space, anywhere in a line" {
  line =
    each(" Article 7 bis : Port measures ", "Art. 7 ( ter ) — Gear", "7  Port measures .", "7 bis ")
  for space in space_separators.chars {
    expect read_line(line.replace(" ", "{space}")) == read_line(line)
  }
}

test "a line needs both a number and a title" {
  expect read_line(each("Preamble", "7", "Article 7 -", "7 bis", "7.1 Scope", "Article")) is none
}

test "blank lines are skipped, but counted when a bad one is reported" {
  expect read("1 Terms\r\n\r\n2 Scope\r\n").map(it => copy it.title) == ["Terms", "Scope"]
  expect read("1 Terms\n\nScope") fails e and e.message.starts_with("Line 3 ")
  expect read(" \n") fails e and e.message == "Enter at least one article."
}

// ## Lines that are written from a heading

table Insertion | spelled: Str {
  bis           | "bis"
  ter           | "Ter"
  quater        | "QUATER"
  quinquies     | "quinquies"
  sexies        | "Sexies"
  septies       | "sePTies"
  octies        | "octies"
}

table Mark    | written: Str {
  space       | " "
  hard_space  | "\u{a0}"
  tab         | "\t"
  dot         | "."
  colon       | ":"
  hyphen      | "-"
  hard_hyphen | "\u{2011}"
  en_dash     | "–"
  em_dash     | "—"
  closing     | ")"
  opening     | "("
}

fn written(marks: [Mark]) -> Text { marks.map(mark => mark.written).join("") }

// Some begin like an insertion, and one has brackets of its own.
const titles: [Title] = ["Gear", "Terms", "Bisé", "Terça", "Ter’s nets", "(Reserved)", "Gear (bis)"]

type TitleIndex = Int where 0 <= it < titles.size
type Digits = Int where 1 <= it

test "a heading with an insertion is read back, whatever marks are around that" (
  digits: Digits,
  before: List<Mark>,
  insertion: Insertion,
  after: List<Mark>,
  which: TitleIndex,
) {
  // Something has to end the word, and a bracket that opens after it is the title's.
  ending = after.filter(mark => mark is not :opening)
  line: Text = "{each("", "Article ")}{digits}{written(before)}{insertion.spelled}"
    + "{if ending.is_empty() { " " } else { written(ending) }}{titles[which]}"
  number = ArticleNumber.of("{digits} {insertion.name}") else never
  expect read_line(line) == Heading { number, title: titles[which] }
}

test "a heading with no insertion keeps all of its title" (digits: Digits, which: TitleIndex) {
  line: Text = "{digits}{each(" ", ". ", ": ", " — ")}{titles[which]}"
  number = ArticleNumber.of("{digits}") else never
  expect read_line(line) == Heading { number, title: titles[which] }
}
