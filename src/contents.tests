test "a line is read however the draft punctuates it" {
  line =
    each("7 Catch limits", "Article 7. Catch limits", " ART. 7\t–  Catch limits", "7: Catch limits")
  expect read_line(line) == Heading { number: "7", title: "Catch limits" }
}

test "an inserted article keeps its bis, and a title that only starts like one isn't cut" {
  expect read_line("Article 7 Bis — Transfers") == Heading { number: "7 bis", title: "Transfers" }
  expect read_line("7 Territorial sea") == Heading { number: "7", title: "Territorial sea" }
}

test "a dot after the digits doesn't move the bis into the title" {
  expect read_line("7. bis Gear") == Heading { number: "7 bis", title: "Gear" }
}

test "a line needs both a number and a title" {
  expect read_line(each("Preamble", "7", "Article 7 -", "7 bis", "7.1 Scope", "Article")) is none
}

test "blank lines are skipped, but counted when a bad one is reported" {
  expect read("1 Terms\r\n\r\n2 Scope\r\n").map(it => copy it.title) == ["Terms", "Scope"]
  expect read("1 Terms\n\nScope") fails e and e.message.starts_with("Line 3 ")
  expect read(" \n") fails e and e.message == "Enter at least one article."
}
