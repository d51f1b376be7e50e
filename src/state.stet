// What the server saves. Rows are held in memory, and each change is synced to a log on disk before
// the reply is sent.
part hidden, rules

import time { Date }
import tzdata
import unicode
import server/backend { Staff, User }
import server/members
import server/private_rows { Private }
import server/saved_state
import server/store
import ../share/deadline
import ../share/headings { Heading, Title }
import ../share/listing { AgendaItem }
import ../share/readiness { Stance }
import ./roles { Role }

// A form shows the message that follows each `where`.
pub type Name = Text
  where not it.is_blank() and it.char_count() <= 100, "Enter a name of up to 100 characters."

pub type Remark = Text where it.char_count() <= 500, "Keep this to 500 characters."

pub type Note = Text where it.char_count() <= 2_000, "Keep this to 2,000 characters."

pub data Conference { name: Title = "Fisheries treaty conference", zone: Text = "UTC" }

// A concluded article keeps its answers, in case it's reopened.
pub data Article { heading: Heading, is_concluded: Bool = false }

pub data ArticleIndexes { position: store.Index<(Int, Int)> }

pub ArticleIndexes is store.Indexes<Int, Article> {
  fn add_keys(edit self, _id: Int, article: Article) {
    @position.add_unique(article.heading.position())
  }
}

pub data Delegation { name: Name }

pub data DelegationIndexes { name: store.Index<Text> }

pub DelegationIndexes is store.Indexes<Text, Delegation> {
  fn add_keys(edit self, _id: Text, delegation: Delegation) {
    @name.add_unique(unicode.name_key(delegation.name))
  }
}

// `revision` goes up whenever the delegation gives or takes back answers.
pub data Attendance { is_absent: Bool = false, revision: Int = 0, reminded_at: Moment? = none }

pub data Seat { delegation_id: Text }

pub data SeatIndexes { delegation: store.Index<Text> }

pub SeatIndexes is store.Indexes<Text, Seat> {
  fn add_keys(edit self, _user_id: Text, seat: Seat) { @delegation.add(seat.delegation_id) }
}

// The remark is for the chair and the author's colleagues.
pub data Answer { stance: Stance, remark: Remark, author_id: Text, given_at: Moment }

// A delegation's id and an article's.
pub type AnswerKey = (Text, Int)

pub data AnswerIndexes { article: store.Index<Int> }

pub AnswerIndexes is store.Indexes<AnswerKey, Private<Answer>> {
  fn add_keys(edit self, key: AnswerKey, _answer: Private<Answer>) { @article.add(key.1) }
}

pub type ArticleIds = List<Int> where it.size >= 2 and Set.of(it).size == it.size

pub data Bundle { name: Name, article_ids: ArticleIds }

// The index is unique, so an article is never in two bundles.
pub data BundleIndexes { article: store.Index<Int> }

pub BundleIndexes is store.Indexes<Text, Bundle> {
  fn add_keys(edit self, _id: Text, bundle: Bundle) {
    claim every id: Int {
      @article.has(id) == ((old @article).has(id) or bundle.article_ids.has(id))
    }

    for article_id in bundle.article_ids { @article.add_unique(article_id) }
  }
}

pub data Agenda { items: List<AgendaItem>, note: Note, version: Int, published_at: Moment }

pub type Articles = store.Table<Int, Article, store.InMemory, ArticleIndexes>
pub type Bundles = store.Table<Text, Bundle, store.InMemory, BundleIndexes>
pub type Answers = store.Table<AnswerKey, Private<Answer>, store.InMemory, AnswerIndexes>

pub type State {
  // Only `put_conference` edits this and `fixed_through`, and main.stet says who may call that.
  pub readonly conference: Conference = Conference {},
  pub names: store.Table<Text, Name> = store.Table(),  // by user id
  pub articles: Articles = store.Table(),
  pub delegations: store.Table<Text, Delegation, store.InMemory, DelegationIndexes> = store.Table(),

  // By user id. Only a chair's call can edit these, through hidden.stet.
  pub readonly seats: store.Table<Text, Seat, store.InMemory, SeatIndexes> = store.Table(),
  bundles: Bundles = store.Table(),  // Other modules go through hidden.stet.

  // Only `put_agenda` and `remove_agenda` edit these, and main.stet says who may call those.
  pub readonly agendas: store.Table<Date, Agenda> = store.Table(),

  // The day of the last agenda that had passed when the time zone was changed. The new zone may be
  // a day or two behind the old one, but it doesn't reopen that agenda or an earlier one.
  pub readonly fixed_through: Date? = none,

  // Each is private to the delegation that gave it. Other modules go through hidden.stet, and only
  // access.stet can look inside one.
  answers: Answers = store.Table(),

  // By delegation id. One that has no row has the defaults. Other modules go through hidden.stet.
  attendance: store.Table<Text, Attendance> = store.Table(),

  // Delegates see articles' ids. One from `tx.new_id()` would let them count the hidden changes.
  pub last_article_id: Int = 0,
}

pub State is store.Tables

// Returns the date in the conference hall.
pub fn State.today(self, now: Moment) -> Date { today_in(@conference.zone, now) }

pub fn today_in(zone: Str, now: Moment) -> Date {
  loaded = tzdata.load(zone) else panic("a zone is checked when it's chosen")
  loaded.to_local(now).date
}

// Returns whether it's too late to publish, replace or withdraw a day's agenda.
pub fn State.is_fixed(self, day: Date, today: Date) -> Bool {
  claim if day < today { result }
  claim if day >= today { result == (@fixed_through is some(last) and day <= last) }

  deadline.is_fixed(day, today, @fixed_through)
}

pub fn State.put_conference(edit self, take conference: Conference, fixed_through: Date?) {
  @conference = conference
  @fixed_through = fixed_through
}

pub fn State.put_agenda(edit self, day: Date, take agenda: Agenda) { @agendas.put(day, agenda) }

pub fn State.remove_agenda(edit self, day: Date) { @agendas.remove(day) }

pub const database = saved_state.Database<State>.new()

// Users sign in with an email address that they've shown is theirs. Their session is in a cookie.
pub const store_options: saved_state.Options = saved_state.Options {
  members: members.Options {
    token_transport: :cookie,
    names: :confirmed_emails,
    top_role: Role.chair.rank(),  // so that a chair who leaves can be removed by another
  },
}

pub State is saved_state.Stored {
  keeps_members = true
  keeps_jobs = true
  staff_role = Role.chair.rank()

  // This runs after every change, whichever mutation or job made it. If a rule is broken, nothing
  // is saved. Each `proved require` has `stet prove` show that no mutation breaks its rule.
  fn rules(before: State, after: State, edit tx: saved_state.Tx) {
    // A new table won't compile until it's listed here. Give it a rule too.
    State {
      conference: _,
      names: _,
      articles,
      delegations,
      seats: _,
      bundles: _,
      agendas,
      fixed_through: _,
      answers,
      attendance: _,
      last_article_id: _,
    } = after

    tx.guard_rule("only a chair can set someone else's name", only_own_name(before, after, tx))
    tx.guard_rule("a chair sits in no delegation", no_chair_is_seated(before, after, tx))

    is_chairs_work = only_chair_runs_it(before, after, tx)
    kept_chairs_work = tx.keeps_rule("only a chair can run the conference", is_chairs_work)
    proved require kept_chairs_work

    is_in_time = agendas.all_changes(
      before.agendas,
      (day, _, _) => not before.is_fixed(day, before.today(tx.now)),
    )
    kept_past = tx.keeps_rule("an agenda is fixed once its day has passed", is_in_time)
    proved require kept_past

    is_deliberate = agendas_change_alone(before, after, tx)
    kept_agendas = tx.keeps_rule("an agenda is only ever published or withdrawn", is_deliberate)
    proved require kept_agendas

    none_is_reopened = no_agenda_is_reopened(before, after, tx)
    kept_fixed = tx.keeps_rule("an agenda that's fixed stays fixed", none_is_reopened)
    proved require kept_fixed

    // An answer also goes when its article or its delegation does.
    own = answering_for(before, tx)
    are_own_answers = answers.all_changes(before.answers, ((owner, article_id), _, answer) => {
      match answer {
        some(given) => own == owner and given.owner == owner
        none => own == owner or not articles.has(article_id) or not delegations.has(owner)
      }
    })

    kept_answers = tx.keeps_rule("only a delegation can change its answers", are_own_answers)
    proved require kept_answers

    is_chairs_mark = only_chair_keeps_attendance(before, after, tx)
    kept_marks =
      tx.keeps_rule("only a chair can remind a delegation or mark it absent", is_chairs_mark)
    proved require kept_marks

    is_back = answering_ends_absence(before, after, tx)
    kept_returns = tx.keeps_rule("a delegation that answers is no longer absent", is_back)
    proved require kept_returns
  }

  // These run after every change too, and a new release tests them on the rows that it starts with.
  fn invariants(before: State, after: State, edit checks: saved_state.Checks) {
    checks.guard_rule("every seat is in a delegation", seats_have_delegations(before, after))
    checks.guard_rule(
      "attendance is only kept for a delegation",
      attendance_is_anchored(before, after),
    )
    checks.guard_rule("every bundled article is open", bundled_articles_are_open(before, after))
    checks.guard_rule(
      "every answer has its delegation and its article",
      answers_are_anchored(before, after),
    )
  }
}
