// What an agenda lists. It keeps the headings that it was published with, which the treaty may no
// longer have. So whatever speaks of an article on one takes its name from here.
import ./headings { Heading }

// These are saved, so a change to either needs `stet accept`.
pub data AgendaArticle { key id: Int, heading: Heading }
pub data AgendaItem { title: Text, articles: List<AgendaArticle> }

pub fn articles_on(items: [AgendaItem]) -> List<AgendaArticle> {
  items.flat_map(item => copy item.articles)
}

// Returns the names of those of `ids` that are listed, in the agenda's order.
pub fn names_of(listed: [AgendaArticle], ids: [Int]) -> List<Text> {
  listed.filter(article => ids.has(article.id)).map(article => name_of(listed, article))
}

// Gives "3", or "3 (Quotas)" if another article is listed under that number too.
pub fn name_of(listed: [AgendaArticle], article: AgendaArticle) -> Text {
  Heading { number, title } = article.heading
  is_shared = listed.any(other => other.id != article.id and other.heading.number == number)
  if is_shared { "{number} ({title})" } else { "{number}" }
}
