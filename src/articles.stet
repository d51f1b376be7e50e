// The treaty's articles, which the chair keeps.
import calls { Edit, Seen }
import fields
import server/backend { Staff }
import ./bundles
import ./contents
import ./state { Heading, State }

pub data Article { key id: Int, heading: Heading }

pub Article is fields.Fields

pub fn in_order(db: State) -> List<Article> {
  db.articles
    .all_by(it => it.position)
    .map(row => Article { id: row.key(), heading: row.value().heading })
}

pub fn get(db: State, id: Int) -> Article {
  saved = db.articles.get(id) else fail calls.not_found("That article has been removed.")
  Article { id, heading: saved.heading }
}

export query list(_: Staff, db: State) -> List<Article> { in_order(db) }

// Adds an article for each line. If one is refused, none are added.
export mutation add(_: Staff, edit db: State, lines: Text) {
  for heading in contents.read(lines) {
    check_number_is_free(db, heading, "lines")
    db.last_article_id += 1
    db.articles.insert(db.last_article_id, state.Article { heading })
  }
}

// The article keeps its answers.
export mutation change(_: Staff, edit db: State, id: Int, change: Edit<Heading>) -> Heading {
  saved = get(db, id).heading
  heading = change.over(saved)
  if heading.number != saved.number { check_number_is_free(db, heading, "number") }
  db.articles.put(id, state.Article { heading })
  heading
}

export mutation remove(_: Staff, edit db: State, seen: Seen<Article>) {
  id = seen.value.id
  seen.check_unchanged(get(db, id))
  for key in db.answers.all_with_key(it => it.article, id).keys() { db.answers.remove(key) }
  bundles.release(edit db, id)
  db.articles.remove(id)
}

fn check_number_is_free(db: State, heading: Heading, field: Str) {
  if db.articles.count_by(it => it.position, heading.position()) > 0 {
    fail calls.invalid("There's already an Article {heading.number}.", field: field)
  }
}
