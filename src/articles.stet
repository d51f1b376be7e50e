// The treaty's articles, which the chair keeps.
import calls
import server/backend { Staff }
import ../share/numbering { ArticleNumber }
import ./state { State, Title }

pub data Heading { number: ArticleNumber, title: Title }
pub data Article { key id: Int, heading: Heading }

pub fn Article.new(id: Int, saved: state.Article) -> Article {
  Article { id, heading: Heading { number: saved.number, title: saved.title } }
}

pub fn in_order(db: State) -> List<Article> {
  db.articles.all_by(it => it.position).map(row => Article(row.key(), row.value()))
}

export query list(_: Staff, db: State) -> List<Article> { in_order(db) }

export mutation add(_: Staff, edit db: State, heading: Heading) {
  if db.articles.all().values().any(other => other.number == heading.number) {
    fail calls.invalid("There's already an Article {heading.number}.", field: "number")
  }

  db.last_article_id += 1
  db.articles.insert(db.last_article_id, state.Article {
    number: heading.number,
    title: heading.title,
  })
}
