// The treaty's articles, which the chair keeps.
import calls { Edit, Seen }
import fields
import server/backend { Staff }
import ./bundles
import ./contents
import ./state { Heading, State }

pub data Article { key id: Int, heading: Heading, is_concluded: Bool }

pub Article is fields.Fields

fn Article.new(id: Int, saved: state.Article) -> Article {
  Article { id, heading: saved.heading, is_concluded: saved.is_concluded }
}

fn in_order(db: State) -> List<Article> {
  db.articles.all_by(it => it.position).map(row => Article(row.key(), row.value()))
}

// Returns the articles that are still to be negotiated, in the treaty's order.
pub fn all_open(db: State) -> List<Article> { in_order(db).filter(it => not it.is_concluded) }

fn get(db: State, id: Int) -> Article {
  Article(id, db.articles.get(id) else fail calls.not_found("That article has been removed."))
}

pub fn get_open(db: State, id: Int) -> Article {
  article = get(db, id)
  if article.is_concluded {
    fail calls.invalid("Article {article.heading.number} has been concluded.")
  }

  article
}

export query list(_: Staff, db: State) -> List<Article> { in_order(db) }

// Adds an article for each line. If one is refused, none are added.
export mutation add(_: Staff, edit db: State, lines: Text) {
  for heading in contents.read(lines) {
    check_number_is_free(db, heading, "lines")
    db.last_article_id += 1
    db.articles.insert(db.last_article_id, state.Article { heading })
  }
}

// The article keeps its answers.
export mutation change(_: Staff, edit db: State, id: Int, change: Edit<Heading>) -> Heading {
  saved = get(db, id).heading
  heading = change.over(saved)
  if heading.number != saved.number { check_number_is_free(db, heading, "number") }
  _ = db.articles.update(id, article => { article.heading = heading })
  heading
}

export mutation reopen(_: Staff, edit db: State, seen: Seen<Article>) {
  seen.check_unchanged(get(db, seen.value.id))
  _ = db.articles.update(seen.value.id, article => { article.is_concluded = false })
}

export mutation remove(_: Staff, edit db: State, seen: Seen<Article>) {
  id = seen.value.id
  seen.check_unchanged(get(db, id))
  for key in db.answers.all_with_key(it => it.article, id).keys() { db.answers.remove(key) }
  bundles.release(edit db, id)
  db.articles.remove(id)
}

fn check_number_is_free(db: State, heading: Heading, field: Str) {
  if db.articles.count_by(it => it.position, heading.position()) > 0 {
    fail calls.invalid("There's already an Article {heading.number}.", field: field)
  }
}
