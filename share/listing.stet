// An agenda keeps the numbers that it was published with, which the treaty may no longer have. So
// whatever speaks of an article on one takes its name from here.

// An article, as an agenda lists it.
pub data Entry { id: Int, number: Text, title: Text }

// Returns the names of those of `ids` that are listed, in the agenda's order.
pub fn names_of(listed: [Entry], ids: [Int]) -> List<Text> {
  listed.filter(entry => ids.has(entry.id)).map(entry => name_of(listed, entry))
}

// Gives "3", or "3 (Quotas)" if another article is listed under that number too.
pub fn name_of(listed: [Entry], entry: Entry) -> Text {
  is_shared = listed.any(other => other.id != entry.id and other.number == entry.number)
  if is_shared { "{entry.number} ({entry.title})" } else { entry.number }
}
