// The articles that the chair wants discussed together. Delegations don't see these.
import calls { Edit, Seen }
import server/backend { Staff, Tx }
import ../share/listing { AgendaArticle, AgendaItem }
import ./articles { Article }
import ./state { ArticleIds, Name, State }

pub data Details { name: Name, article_ids: List<Int> }
pub data Bundle { key id: Text, details: Details }

pub fn get(chair: Staff, db: State, id: Str) -> Bundle {
  saved = db.all_bundles(chair).get(id) else fail calls.not_found("That bundle has been dissolved.")
  Bundle(id, saved)
}

// A bundle with its articles, or else one article that stands alone.
pub data Group { bundle: Bundle?, articles: List<Article> }

pub fn Group.item(self) -> AgendaItem {
  claim @is_listed_as(result)

  AgendaItem {
    title: @bundle?.details.name else @articles[0].heading.title,
    articles: @articles.map(it => AgendaArticle { id: it.id, heading: it.heading }),
  }
}

// Puts each open article in just one group, keeping to the treaty's order.
pub fn group(chair: Staff, db: State) -> List<Group> {
  claim every id: Int {
    result.sum(it => it.times_listed(id)) == if articles.is_open(db, id) { 1 } else { 0 }
  }

  claim every found in result { found.is_whole(db) }

  var groups = List<Group>()
  open = articles.all_open(db)
  for done, article in open {
    invariant every id: Int {
      groups.sum(it => it.times_listed(id)) == open[..done].count(it => it.id == id)
    }

    invariant every found in groups { found.belongs_together(db) }
    invariant no_bundle_repeats(groups)

    bundle = containing(chair, db, article.id)
    if bundle is not none and groups.find_where(other => other.bundle == bundle) is some(at) {
      groups[at].articles.push(article)
    } else {
      groups.push(Group { bundle, articles: [article] })
    }
  }

  prove every found in groups { found.is_whole(db) } by { none_is_left_out(db, groups, found) }
  groups
}

spec fn no_bundle_repeats(groups: [Group]) -> Bool {
  every i in 0..groups.size {
    every j in 0..i {
      groups[i].bundle is none or groups[i].bundle != groups[j].bundle
    }
  }
}

// Each of a bundle's articles is in some group, and only one group has that bundle.
proof fn none_is_left_out(db: State, groups: [Group], found: Group) {
  require any other in groups { identical(other, found) }
  require no_bundle_repeats(groups), every other in groups { other.belongs_together(db) }
  require every id: Int {
    if articles.is_open(db, id) { groups.sum(it => it.times_listed(id)) == 1 }
  }

  claim found.is_whole(db)

  if found.bundle is some(bundle) {
    prove every id in bundle.details.article_ids {
      if articles.is_open(db, id) {
        any article in found.articles { article.id == id }
      }
    } by {
      prove is_bundle_of(db, found.articles[0].id, found.bundle)
      prove any other in groups { other.times_listed(id) > 0 }
      prove every other in groups {
        if other.times_listed(id) > 0 { other.bundle == found.bundle }
      }

      prove found.times_listed(id) > 0
    }
  }
}

pub spec fn Group.times_listed(self, article_id: Int) -> Int {
  @articles.count(it => it.id == article_id)
}

pub spec fn Group.is_listed_as(self, item: AgendaItem) -> Bool {
  item.articles.size == @articles.size and every i in 0..@articles.size {
    item.articles[i].id == @articles[i].id and item.articles[i].heading == @articles[i].heading
  }
}

spec fn Group.belongs_together(self, db: State) -> Bool {
  not @articles.is_empty()
    and (@bundle is not none or @articles.size == 1)
    and every article in @articles {
      article.is_open_in(db) and is_bundle_of(db, article.id, @bundle)
    }
}

pub spec fn Group.is_whole(self, db: State) -> Bool {
  @belongs_together(db)
    and if @bundle is some(bundle) {
      every id in bundle.details.article_ids {
        if articles.is_open(db, id) {
          any article in @articles { article.id == id }
        }
      }
    }
}

// Whether `bundle` is the one saved bundle that lists an article, or is none because none does.
spec fn is_bundle_of(db: State, article_id: Int, bundle: Bundle?) -> Bool {
  (if bundle is some(found) {
    db.bundle_row(found.id) is some(saved)
      and found.details.name == saved.name
      and found.details.article_ids == saved.article_ids
      and saved.article_ids.has(article_id)
  })
    and every id: Text {
      if db.bundle_row(id) is some(saved) and saved.article_ids.has(article_id) { bundle?.id == id }
    }
}

// Returns the bundle that an article is in.
fn containing(chair: Staff, db: State, article_id: Int) -> Bundle? {
  claim is_bundle_of(db, article_id, result)

  db.all_bundles(chair).find(it => it.article, article_id).map(((id, saved)) => Bundle(id, saved))
}

fn Bundle.new(id: Str, saved: state.Bundle) -> Bundle {
  Bundle { id, details: Details { name: saved.name, article_ids: saved.article_ids } }
}

export mutation create(chair: Staff, edit db: State, edit tx: Tx, details: Details) -> Bundle {
  id = tx.new_id()
  save(chair, edit db, id, details)
  Bundle { id, details }
}

export mutation change(chair: Staff, edit db: State, id: Text, change: Edit<Details>) -> Details {
  details = change.over(get(chair, db, id).details)
  save(chair, edit db, id, details)
  details
}

export mutation dissolve(chair: Staff, edit db: State, seen: Seen<Bundle>) {
  seen.check_unchanged(get(chair, db, seen.value.id))
  db.remove_bundle(seen.value.id)
}

// Takes an article out of its bundle, if it has one. A bundle of one is dissolved.
pub fn release(chair: Staff, edit db: State, article_id: Int) {
  (id, bundle) = db.all_bundles(chair).find(it => it.article, article_id) else return
  match ArticleIds.of(bundle.article_ids.filter(other => other != article_id)) {
    some(article_ids) => db.put_bundle(id, state.Bundle { name: bundle.name, article_ids })
    none => db.remove_bundle(id)
  }
}

fn save(chair: Staff, edit db: State, id: Str, details: Details) {
  article_ids = ArticleIds.of(details.article_ids)
    else fail calls.invalid("Choose at least two articles.", field: "article_ids")
  for article_id in article_ids {
    number = articles.get_open(db.articles, article_id).heading.number
    if db.all_bundles(chair).find(it => it.article, article_id) is some((other_id, other))
        and other_id != id {
      fail calls.invalid("Article {number} is already in “{other.name}”.", field: "article_ids")
    }
  }

  db.put_bundle(id, state.Bundle { name: details.name, article_ids })
}
