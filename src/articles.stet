// The treaty's articles, which the chair keeps.
import calls { Edit, Seen }
import fields
import server/backend { Staff }
import ../share/headings { Heading }
import ./bundles
import ./contents
import ./state { Articles, State }

pub data Article { key id: Int, heading: Heading, is_concluded: Bool }

pub Article is fields.Fields

fn Article.new(id: Int, saved: state.Article) -> Article {
  Article { id, heading: saved.heading, is_concluded: saved.is_concluded }
}

fn in_order(db: State) -> List<Article> {
  claim every id: Int {
    result.count(it => it.id == id) == if db.articles.row(id) is none { 0 } else { 1 }
  }

  claim every article in result {
    db.articles.row(article.id)
      == state.Article { heading: article.heading, is_concluded: article.is_concluded }
  }

  all = db.articles.all().to_list().map(((id, saved)) => Article(id, saved))
  prove every id: Int { all.count(it => it.id == id) <= 1 } by { counted_once(all, id) }
  prove every id: Int {
    (db.articles.row(id) is not none) == any it in all { it.id == id }
  }

  all.sorted_by(article => article.heading.position())
}

proof fn counted_once(all: [Article], id: Int) {
  require every i in 0..all.size {
    every j in 0..i { all[j].id < all[i].id }
  }

  claim all.count(it => it.id == id) <= 1

  if not all.is_empty() { counted_once(all[..all.size - 1], id) }
}

// Returns the articles that are still to be negotiated, in the treaty's order.
pub fn all_open(db: State) -> List<Article> {
  claim every article in result { article.is_open_in(db) }
  claim every id: Int {
    result.count(it => it.id == id) == if is_open(db, id) { 1 } else { 0 }
  }

  in_order(db).filter(it => not it.is_concluded)
}

pub spec fn is_open(db: State, id: Int) -> Bool { db.articles.row(id)?.is_concluded == false }

// Whether this is a true copy of an open article.
pub spec fn Article.is_open_in(self, db: State) -> Bool {
  is_open(db, @id) and db.articles.row(@id)?.heading == @heading and not @is_concluded
}

fn get(saved: Articles, id: Int) -> Article {
  Article(id, saved.get(id) else fail calls.not_found("That article has been removed."))
}

pub fn get_open(saved: Articles, id: Int) -> Article {
  article = get(saved, id)
  if article.is_concluded {
    fail calls.invalid("Article {article.heading.number} has been concluded.")
  }

  article
}

// This is given just the one table, so the proofs of secrecy needn't look inside it.
pub fn get_each_open(saved: Articles, ids: [Int]) -> List<Article> {
  claim if succeeds {
    result.size == ids.size and every i in 0..ids.size {
      result[i].id == ids[i] and saved.row(ids[i])?.is_concluded == false
    }
  }

  claim if succeeds {
    every id: Int { result.count(it => it.id == id) <= 1 }
  }

  var found = List<Article>(), taken = Set<Int>()
  for id in ids {
    invariant every other: Int {
      found.count(it => it.id == other) == if taken.has(other) { 1 } else { 0 }
    }

    article = get_open(saved, id)
    if taken.has(id) {
      fail calls.invalid("Article {article.heading.number} is listed twice.")
    }

    taken.add(id)
    found.push(article)
  }

  found
}

export query list(_: Staff, db: State) -> List<Article> { in_order(db) }

// Adds an article for each line. If one is refused, none are added.
export mutation add(_: Staff, edit db: State, lines: Text) {
  for heading in contents.read(lines) {
    check_number_is_free(db, heading, "lines")
    db.last_article_id += 1
    db.articles.insert(db.last_article_id, state.Article { heading })
  }
}

// The article keeps its answers.
export mutation change(_: Staff, edit db: State, id: Int, change: Edit<Heading>) -> Heading {
  saved = get(db.articles, id).heading
  heading = change.over(saved)
  if heading.number != saved.number { check_number_is_free(db, heading, "number") }
  _ = db.articles.update(id, article => { article.heading = heading })
  heading
}

export mutation reopen(_: Staff, edit db: State, seen: Seen<Article>) {
  seen.check_unchanged(get(db.articles, seen.value.id))
  _ = db.articles.update(seen.value.id, article => { article.is_concluded = false })
}

export mutation remove(chair: Staff, edit db: State, seen: Seen<Article>) {
  id = seen.value.id
  seen.check_unchanged(get(db.articles, id))
  for key in db.all_answers(chair).all_with_key(it => it.article, id).keys() {
    db.remove_answer(key)
  }

  bundles.release(chair, edit db, id)
  db.articles.remove(id)
}

fn check_number_is_free(db: State, heading: Heading, field: Str) {
  if db.articles.count_by(it => it.position, heading.position()) > 0 {
    fail calls.invalid("There's already an Article {heading.number}.", field: field)
  }
}
