// A slow and obvious conference, written from SPEC.md and NOTES.md, for model.tests to compare the
// server with. It borrows the server's types, and none of its functions.
import time { Date }
import ../share/headings { Heading }
import ../share/listing { AgendaArticle, AgendaItem }
import ../share/readiness { Opening, Outlook, Stance }

pub data PlainAgenda { items: List<AgendaItem>, version: Int }

// A delegation goes by its name, and an article's id is its number.
pub data Plain {
  hours_from_utc: Int = 0,
  delegations: List<Text> = [],
  absent: Set<Text> = Set(),
  seats: List<Text?> = [],  // for each delegate
  headings: Map<Int, Heading> = Map(),
  last_article_id: Int = 0,
  concluded: Set<Int> = Set(),
  answers: Map<(Text, Int), Stance> = Map(),
  bundles: List<List<Int>> = [],
  agendas: Map<Date, PlainAgenda> = Map(),
  passed: Set<Date> = Set(),  // the days of the agendas that have ever been in the past
}

// `waiting_on` has each delegation's name with the day that it gave, or with none.
pub data PlainTopic {
  item: AgendaItem,
  opening: Opening,
  not_before: Date?,
  outlook: Outlook,
  has_overdue: Bool,
  waiting_on: List<(Stance?, List<Text>)>,
  absent: List<Text>,
  splits: List<PlainSplit>,
}

// The article to split off, the date of the rest, and whether that has overdue word.
pub type PlainSplit = (Int, Opening, Bool)

pub const bundle_name = "Package"

pub fn Plain.in_days(self, days: Int) -> Date {
  time.date(Clock.now() + 1h * @hours_from_utc + 24h * days)
}

pub fn Plain.today(self) -> Date { @in_days(0) }

pub fn Plain.open_ids(self) -> List<Int> {
  @headings.keys().filter(id => not @concluded.has(id)).sorted()
}

pub fn Plain.answer(self, delegation: Text, id: Int) -> Stance? {
  copy @answers.get((delegation, id))
}

// Returns the ids in each bundle, and those that stand alone, in the treaty's order.
pub fn Plain.groups(self) -> List<List<Int>> {
  alone = @open_ids().filter(id => not @bundles.any(ids => ids.has(id)))
  (@bundles + alone.map(id => List.filled(1, id))).sorted_by(ids => ids[0])
}

pub fn Plain.unbundle(edit self, id: Int) {
  for edit ids in @bundles { ids.retain(other => other != id) }
  @bundles.retain(ids => ids.size >= 2)
}

pub fn Plain.item(self, ids: [Int]) -> AgendaItem {
  articles = ids.map(id => AgendaArticle { id, heading: @headings.get(id) else never })
  AgendaItem { title: if ids.size > 1 { bundle_name } else { articles[0].heading.title }, articles }
}

pub fn Plain.board(self, day: Date) -> List<PlainTopic> {
  @groups().sorted_by(ids => (@wait(ids), @least_wait(ids))).map(ids => PlainTopic {
    item: @item(ids),
    opening: opening_after(@wait(ids)),
    not_before: if opening_after(@least_wait(ids)) is :on(soonest) { soonest } else { none },
    outlook: @outlook(ids, day),
    has_overdue: @has_overdue(ids),
    waiting_on: @waiting_on(ids),
    absent: @absent.keys().filter(name => ids.any(id => @owes(name, id))).sorted(),
    splits: @splits(ids),
  })
}

// ## Dates
// A wait is a number, so that the longest is just the largest.

const no_wait = 0
const endless = 1_000_000
const day_zero: Date = Date.of(2020, 1, 1) else never

fn wait_until(day: Date) -> Int { time.days_between(day_zero, day) }

fn wait_for(answer: Stance?) -> Int {
  given = answer else return endless
  if given is :awaiting(day) { wait_until(day) } else { no_wait }
}

fn opening_after(wait: Int) -> Opening {
  if wait == no_wait { return :now }
  if wait == endless { :undated } else { :on(day_zero.plus_days(wait) else never) }
}

fn Plain.owes(self, delegation: Text, id: Int) -> Bool {
  wait = wait_for(@answer(delegation, id))
  wait == endless or no_wait < wait < wait_until(@today())
}

fn Plain.counted(self, delegation: Text, id: Int) -> Stance? {
  if @absent.has(delegation) and @owes(delegation, id) { return Stance.no_concern }
  @answer(delegation, id)
}

fn Plain.waits(self, ids: [Int]) -> List<Int> {
  ids.flat_map(id => @delegations.map(name => wait_for(@counted(name, id))))
}

fn Plain.wait(self, ids: [Int]) -> Int {
  if @absent.size == @delegations.size { return endless }
  @waits(ids).max() else endless
}

// The wait that something undated has in any case.
fn Plain.least_wait(self, ids: [Int]) -> Int {
  if @wait(ids) != endless { return no_wait }
  today = wait_until(@today())
  @waits(ids).filter(wait => today < wait < endless).max() else no_wait
}

fn Plain.has_overdue(self, ids: [Int]) -> Bool {
  today = wait_until(@today())
  @waits(ids).any(wait => no_wait < wait < today)
}

fn Plain.outlook(self, ids: [Int], day: Date) -> Outlook {
  if @wait(ids) == endless { return :undated }
  if @wait(ids) > wait_until(day) { return :later }
  if @has_overdue(ids) { :overdue } else { :clear }
}

fn Plain.waiting_on(self, ids: [Int]) -> List<(Stance?, List<Text>)> {
  var found = List<(Stance?, List<Text>)>()
  for wait in Set.of(@waits(ids)).keys().sorted().reversed() {
    if wait == no_wait { continue }
    stance: Stance? = if opening_after(wait) is :on(day) { Stance.awaiting(day) } else { none }
    found.push(
      (stance, @delegations.filter(name => ids.any(id => @counted(name, id) == stance)).sorted())
    )
  }

  found
}

// The wait until these would come under "Can open", counting from today.
fn Plain.wait_to_open(self, ids: [Int]) -> Int {
  if @has_overdue(ids) { endless } else { max(@wait(ids), wait_until(@today())) }
}

pub fn Plain.splits(self, ids: [Int]) -> List<PlainSplit> {
  if ids.size < 2 { return [] }
  var sooner = List<PlainSplit>(), once_word_comes = List<PlainSplit>()
  for id in ids {
    rest = ids.filter(other => other != id)
    split = (id, opening_after(@wait(rest)), @has_overdue(rest))
    if @wait_to_open(rest) < @wait_to_open(ids) { sooner.push(split) }
    if @has_overdue(rest) and @wait(ids) > max(@wait(rest), wait_until(@today())) {
      once_word_comes.push(split)
    }
  }

  sooner + once_word_comes
}

// ## Agendas

pub fn Plain.note_passed_agendas(edit self) {
  today = @today()
  for day in @agendas.keys() {
    if day < today { @passed.add(day) }
  }
}

pub fn Plain.is_too_late(self, day: Date) -> Bool {
  day < @today() or @passed.keys().any(passed => day <= passed)
}

// Returns the days whose agendas are in time here, and would be too late at another offset.
pub fn Plain.days_fixed_by(self, hours_from_utc: Int) -> List<Date> {
  moved = Plain { ..self, hours_from_utc }
  @agendas.keys().filter(day => moved.is_too_late(day) and not @is_too_late(day)).sorted()
}

pub fn Plain.may_publish(self, day: Date, items: [AgendaItem], is_forced: Bool) -> Bool {
  ids = items.flat_map(item => item.articles.map(it => it.id))
  if @is_too_late(day) or ids.is_empty() or Set.of(ids).size < ids.size { return false }
  topics = @board(day)
  items.all(item => {
    @agendas.get(day)?.items.has(item) == true
      or topics.any(topic => topic.item == item and (is_forced or topic.outlook is :clear))
  })
}

// Returns the items that would go over, or none if there are none or it can't be done.
pub fn Plain.carried_over(self, source_day: Date, day: Date) -> List<AgendaItem>? {
  if source_day > @today() or day <= source_day or @is_too_late(day) { return none }
  there = (@agendas.get(day)?.items else []).flat_map(item => item.articles.map(it => it.id))
  var going = List<List<Int>>()
  for item in (try @agendas.get(source_day)).items {
    for id in item.articles.map(it => it.id).sorted() {
      for ids in @groups() {
        if ids.has(id) and not there.has(id) and not going.has(ids) { going.push(ids) }
      }
    }
  }

  if going.is_empty() or going.any(ids => ids.any(id => there.has(id))) { return none }
  going.map(ids => @item(ids))
}
