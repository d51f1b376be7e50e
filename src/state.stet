// What the server saves. Rows are held in memory, and each change is synced to a log on disk before
// the reply is sent.
import time { Date }
import tzdata
import unicode
import server/members
import server/private_rows { Private }
import server/saved_state
import server/store
import ../share/numbering { ArticleNumber }
import ../share/readiness { Stance }
import ./roles { Role }

// A form shows the message that follows each `where`.
pub type Name = Text
  where not it.is_blank() and it.char_count() <= 100, "Enter a name of up to 100 characters."

pub type Title = Text
  where not it.is_blank() and it.char_count() <= 200, "Enter a title of up to 200 characters."

pub type Remark = Text where it.char_count() <= 500, "Keep this to 500 characters."

pub data Conference { name: Title = "Fisheries treaty conference", zone: Text = "UTC" }

pub data Heading { number: ArticleNumber, title: Title }

pub fn Heading.position(self) -> (Int, Int) {
  numbering.position(@number) else panic("every ArticleNumber has one")
}

pub data Article { heading: Heading }

pub data ArticleIndexes { position: store.Index<(Int, Int)> }

pub ArticleIndexes is store.Indexes<Int, Article> {
  fn add_keys(edit self, _id: Int, article: Article) {
    @position.add_unique(article.heading.position())
  }
}

pub data Delegation { name: Name }

pub data DelegationIndexes { name: store.Index<Text> }

pub DelegationIndexes is store.Indexes<Text, Delegation> {
  fn add_keys(edit self, _id: Text, delegation: Delegation) {
    @name.add_unique(unicode.name_key(delegation.name))
  }
}

pub data Seat { delegation_id: Text }

pub data SeatIndexes { delegation: store.Index<Text> }

pub SeatIndexes is store.Indexes<Text, Seat> {
  fn add_keys(edit self, _user_id: Text, seat: Seat) { @delegation.add(seat.delegation_id) }
}

// The remark is for the chair and the author's colleagues.
pub data Answer { stance: Stance, remark: Remark, author_id: Text, given_at: Moment }

// A delegation's id and an article's.
pub type AnswerKey = (Text, Int)

pub data AnswerIndexes { article: store.Index<Int> }

pub AnswerIndexes is store.Indexes<AnswerKey, Private<Answer>> {
  fn add_keys(edit self, key: AnswerKey, _answer: Private<Answer>) { @article.add(key.1) }
}

pub type ArticleIds = List<Int>
  where it.size >= 2 and Set.of(it).size == it.size, "Choose at least two articles."

pub data Bundle { name: Name, article_ids: ArticleIds }

// The index is unique, so an article is never in two bundles.
pub data BundleIndexes { article: store.Index<Int> }

pub BundleIndexes is store.Indexes<Text, Bundle> {
  fn add_keys(edit self, _id: Text, bundle: Bundle) {
    for article_id in bundle.article_ids { @article.add_unique(article_id) }
  }
}

pub type State {
  pub conference: Conference = Conference {},
  pub names: store.Table<Text, Name> = store.Table(),  // by user id
  pub articles: store.Table<Int, Article, store.InMemory, ArticleIndexes> = store.Table(),
  pub delegations: store.Table<Text, Delegation, store.InMemory, DelegationIndexes> = store.Table(),
  pub seats: store.Table<Text, Seat, store.InMemory, SeatIndexes> = store.Table(),  // by user id
  pub bundles: store.Table<Text, Bundle, store.InMemory, BundleIndexes> = store.Table(),

  // Each is private to the delegation that gave it. Only access.stet can look inside one.
  pub answers: store.Table<AnswerKey, Private<Answer>, store.InMemory, AnswerIndexes> =
    store.Table(),

  // Delegates see articles' ids. One from `tx.new_id()` would let them count the hidden changes.
  pub last_article_id: Int = 0,
}

pub State is store.Tables

// Returns the date in the conference hall.
pub fn State.today(self, now: Moment) -> Date {
  zone = tzdata.load(@conference.zone) else panic("the zone was checked when it was saved")
  zone.to_local(now).date
}

pub const database = saved_state.Database<State>.new()

// Users sign in with an email address that they've shown is theirs. Their session is in a cookie.
pub const store_options: saved_state.Options = saved_state.Options {
  members: members.Options {
    token_transport: :cookie,
    names: :confirmed_emails,
    top_role: Role.chair.rank(),  // so that a chair who leaves can be removed by another
  },
}

pub State is saved_state.Stored {
  keeps_members = true
  keeps_jobs = true
  staff_role = Role.chair.rank()

  // This runs after every change, whichever mutation, job or sign-up made it. If a rule is broken,
  // nothing is saved. Each `proved require` has `stet prove` show that no mutation breaks its rule.
  fn rules(before: State, after: State, edit tx: saved_state.Tx) {
    State {
      conference,
      names,
      articles,
      delegations,
      seats,
      bundles,
      answers,
      last_article_id: _,
    } = after

    is_chair = tx.role >= Role.chair.rank()

    only_own_name = names.all_changes(before.names, (user_id, _, _) => user_id == tx.user_id)
    tx.guard_rule("only a chair can set someone else's name", only_own_name or is_chair)

    only_chair_runs_it = (conference == before.conference or is_chair)
      and articles.all_changes(before.articles, (_, _, _) => is_chair)
      and delegations.all_changes(before.delegations, (_, _, _) => is_chair)
      and seats.all_changes(before.seats, (_, _, _) => is_chair)
      and bundles.all_changes(before.bundles, (_, _, _) => is_chair)
    kept_chairs_work = tx.keeps_rule("only a chair can run the conference", only_chair_runs_it)
    proved require kept_chairs_work

    // Roles are kept with the accounts, so this can be broken from either side.
    no_chair_is_seated = seats.all_changes(before.seats, (user_id, _, seat) => {
      seat is none or (tx.members.get(user_id)?.role else 0) < Role.chair.rank()
    })

    no_seat_is_kept =
      tx.members.new_roles().all(new => new.role < Role.chair.rank() or not seats.has(new.id))
    tx.guard_rule("a chair sits in no delegation", no_chair_is_seated and no_seat_is_kept)

    // An answer also goes when its article or its delegation does.
    own_delegation = if is_chair { none } else { before.seats.get(tx.user_id)?.delegation_id }
    only_own_answers = answers.all_changes(
      before.answers,
      ((delegation_id, article_id), _, answer) => {
        is_own = own_delegation == delegation_id
        match answer {
          some(given) => is_own and given.owner == delegation_id
          none => is_own or not articles.has(article_id) or not delegations.has(delegation_id)
        }
      },
    )

    kept_answers = tx.keeps_rule("only a delegation can change its answers", only_own_answers)
    proved require kept_answers
  }

  // These run after every change too, and a new release tests them on the rows that it starts with.
  fn invariants(before: State, after: State, edit checks: saved_state.Checks) {
    State { articles, delegations, seats, bundles, answers, .. } = after

    seats_have_delegations = seats.all_new_values(
      before.seats,
      seat => seat.delegation_id,
      id => delegations.has(id),
    )
      and delegations.all_changes(before.delegations, (id, _, _) => {
        delegations.has(id) or seats.count_by(it => it.delegation, id) == 0
      })

    checks.guard_rule("every seat is in a delegation", seats_have_delegations)

    answers_are_anchored = answers.all_changes(before.answers, (key, _, answer) => {
      answer is none or (delegations.has(key.0) and articles.has(key.1))
    })
      and delegations.all_changes(before.delegations, (id, _, _) => {
        delegations.has(id) or answers.count_under(id) == 0
      })
      and articles.all_changes(before.articles, (id, _, _) => {
        articles.has(id) or answers.count_by(it => it.article, id) == 0
      })

    checks.guard_rule("every answer has its delegation and its article", answers_are_anchored)

    bundles_have_articles = bundles.all_new_values(
      before.bundles,
      bundle => bundle.article_ids,
      ids => ids.all(id => articles.has(id)),
    )
      and articles.all_changes(before.articles, (id, _, _) => {
        articles.has(id) or bundles.count_by(it => it.article, id) == 0
      })

    checks.guard_rule("every bundled article exists", bundles_have_articles)
  }
}
