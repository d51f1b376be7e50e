// The articles that the chair wants discussed together. Delegations don't see these.
import calls { Edit, Seen }
import server/backend { Staff, Tx }
import ./articles { Article }
import ./state { AgendaArticle, AgendaItem, ArticleIds, Name, State }

pub data Details { name: Name, article_ids: List<Int> }
pub data Bundle { key id: Text, details: Details }

pub fn get(_: Staff, db: State, id: Str) -> Bundle {
  saved = db.bundles.get(id) else fail calls.not_found("That bundle has been dissolved.")
  Bundle(id, saved)
}

// A bundle with its articles, or else one article that stands alone.
pub data Group { bundle: Bundle?, articles: List<Article> }

pub fn Group.item(self) -> AgendaItem {
  AgendaItem {
    title: @bundle?.details.name else @articles[0].heading.title,
    articles: @articles.map(it => AgendaArticle { id: it.id, heading: it.heading }),
  }
}

// Puts each open article in just one group, keeping to the treaty's order.
pub fn group(_: Staff, db: State) -> List<Group> {
  var groups = List<Group>()
  for article in articles.all_open(db) {
    bundle = db.bundles.find(it => it.article, article.id).map(((id, saved)) => Bundle(id, saved))
    if bundle is not none and groups.find_where(other => other.bundle == bundle) is some(at) {
      groups[at].articles.push(article)
    } else {
      groups.push(Group { bundle, articles: [article] })
    }
  }

  groups
}

fn Bundle.new(id: Str, saved: state.Bundle) -> Bundle {
  Bundle { id, details: Details { name: saved.name, article_ids: saved.article_ids } }
}

export mutation create(_: Staff, edit db: State, edit tx: Tx, details: Details) -> Bundle {
  id = tx.new_id()
  save(edit db, id, details)
  Bundle { id, details }
}

export mutation change(chair: Staff, edit db: State, id: Text, change: Edit<Details>) -> Details {
  details = change.over(get(chair, db, id).details)
  save(edit db, id, details)
  details
}

export mutation dissolve(chair: Staff, edit db: State, seen: Seen<Bundle>) {
  seen.check_unchanged(get(chair, db, seen.value.id))
  db.bundles.remove(seen.value.id)
}

// Takes an article out of its bundle, if it has one. A bundle of one is dissolved.
pub fn release(edit db: State, article_id: Int) {
  (id, bundle) = db.bundles.find(it => it.article, article_id) else return
  match ArticleIds.of(bundle.article_ids.filter(other => other != article_id)) {
    some(article_ids) => db.bundles.put(id, state.Bundle { name: bundle.name, article_ids })
    none => db.bundles.remove(id)
  }
}

fn save(edit db: State, id: Str, details: Details) {
  article_ids = ArticleIds.of(details.article_ids)
    else fail calls.invalid("Choose at least two articles.", field: "article_ids")
  for article_id in article_ids {
    number = articles.get_open(db, article_id).heading.number
    if db.bundles.find(it => it.article, article_id) is some((other_id, other)) and other_id != id {
      fail calls.invalid("Article {number} is already in “{other.name}”.", field: "article_ids")
    }
  }

  db.bundles.put(id, state.Bundle { name: details.name, article_ids })
}
