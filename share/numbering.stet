// Treaties aren't renumbered while they're negotiated. An article that's put in after 12 is called
// "12 bis", and the next "12 ter".

const insertions: [Str] = ["", "bis", "ter", "quater", "quinquies", "sexies", "septies", "octies"]

pub type ArticleNumber = Text
  where position(it) is not none, "Enter a number, such as 12 or 12 bis."

// Returns where an article comes in the treaty, or none if this isn't an article's number. Each
// position has just one spelling.
pub fn position(number: Str) -> (Int, Int)? {
  (digits, insertion) = number.cut(' ')
  if digits.starts_with("0") or insertion == "" { return none }
  whole = Int.of(try digits.parse_digits(10))
  (try whole, try insertions.find(insertion else ""))
}

expect position("9") == (9, 0) and position("12 ter") == (12, 2)
expect position(each("", "0", "07", "-1", "7 ", "7bis", "7 Bis", "7 bis bis", "bis")) is none
