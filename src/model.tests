// Plays a conference at random, on the server and on the plain one in plain_conference.tests. They
// have to accept the same steps, and then show everyone the same things.
import calls { CallError, Edit, Seen }
import time { Date }
import server/scenarios { TestClient, kill, start, wait }
import ../share/headings { Heading }
import ../share/listing { AgendaItem }
import ../share/numbering { ArticleNumber }
import ../share/readiness { Stance }
import ./agendas { Pick }
import ./answers
import ./articles
import ./board { Topic }
import ./bundles { Details }
import ./carrying
import ./conference
import ./delegations
import ./fixtures {
  answer, answer_all, bundle, conclude, end_absence, find_article, find_delegation, mark_absent,
  moving_to, publish, reseat, set_heading, set_zone, topics, with_no_answers,
}
import ./main { play }
import ./plain_conference { Plain, PlainAgenda, PlainTopic, bundle_name }
import ./survey

type Choice = Int where 0 <= it <= 5
type DaysAhead = Int where -1 <= it <= 3
type Reply = ready | no_concern | await_word(DaysAhead) | take_back

// An item is a topic on the board, the same without its last article, or one from any agenda.
type Item = topic(Choice) | part(Choice) | published(Choice)

table Zone   | id: Str              | hours_from_utc: Int {
  utc        | "UTC"                | 0
  kiritimati | "Pacific/Kiritimati" | 14
  pago_pago  | "Pacific/Pago_Pago"  | -11
}

table Country | title: Str {
  chile       | "Chile"
  fiji        | "Fiji"
  norway      | "Norway"
  ghana       | "Ghana"
}

type Step =
  | answer(who: Choice, which: Choice, reply: Reply)
  | answer_all(who: Choice, reply: Reply)
  | bundle(Choice, Choice, Choice)
  | add_to_bundle(bundle: Choice, article: Choice)
  | dissolve(Choice)
  | split(bundle: Choice, suggestion: Choice)
  | conclude(Choice)
  | reopen(Choice)
  | add_article
  | retitle(Choice)
  | remove_article(Choice)
  | add_delegation(Country)
  | remove_delegation(Choice)
  | mark_absent(Choice, Choice, Choice)
  | end_absence(Choice)
  | move(who: Choice, to: Choice?)
  | publish(day: DaysAhead, item: Item, is_forced: Bool)
  | add_to_agenda(day: DaysAhead, item: Item, is_forced: Bool)
  | withdraw(Choice)
  | carry_over(agenda: Choice, day: DaysAhead, insists: Bool)
  | set_zone(Zone, agrees: Bool)
  | half_a_day
  | restart

// Articles 1 and 4 are ready. 2 and 3 are bundled and due on different days, and 5 is due today.
const opening_steps: List<Step> = [
  :answer_all(0, :ready),
  :answer_all(1, :no_concern),
  :answer_all(2, :ready),
  :answer(0, 1, :await_word(1)),
  :answer(1, 2, :await_word(2)),
  :answer(2, 4, :await_word(0)),
  :bundle(1, 2, 2),
  :publish(0, :topic(0), false),
  :publish(2, :topic(1), false),
]

test "the server agrees with a plain conference, whatever happens" (steps: [Step; 20])
    with scenarios {
  set_time_limit(2m)
  play_both(steps)
}

// Random steps seldom line up like these.
test "the server agrees with a plain conference as delegations come and go" with scenarios {
  play_both([
    :add_delegation(:ghana),
    :move(0, 3),
    :answer_all(0, :await_word(1)),
    :remove_delegation(1),
    :answer(1, 0, :ready),
    :add_delegation(:fiji),
    :move(1, 3),
    :answer_all(1, :ready),
    :publish(1, :topic(1), false),
    :remove_delegation(0),
    :remove_delegation(0),
    :remove_delegation(0),
    :remove_delegation(0),
    :publish(3, :topic(0), false),
  ])
}

test "the server agrees with a plain conference as the days pass" with scenarios {
  play_both([
    :add_to_bundle(0, 4),
    :half_a_day,
    :set_zone(:kiritimati, false),
    :set_zone(:kiritimati, true),
    :publish(2, :topic(1), false),
    :set_zone(:pago_pago, false),
    :withdraw(0),
    :set_zone(:kiritimati, false),
    :half_a_day,
    :half_a_day,
    :split(0, 0),
    :add_to_agenda(0, :topic(0), false),
    :answer(0, 1, :ready),
    :answer(2, 4, :ready),
    :split(0, 0),
    :publish(1, :published(1), true),
  ])
}

// Random steps seldom leave one article of a bundle overdue, so this one draws just the answers.
test "the server agrees with a plain conference on splits, as word falls overdue" (
  replies: [Reply; 3],
) with scenarios {
  set_time_limit(2m)
  play_both([
    :add_to_bundle(0, 4),
    :answer(0, 1, replies[0]),
    :answer(1, 2, replies[1]),
    :answer(2, 4, replies[2]),
    :half_a_day,
    :half_a_day,
    :half_a_day,
    :half_a_day,
    :split(0, 1),
  ])
}

// Nor do they often leave an absent delegation with word that falls overdue.
test "the server agrees with a plain conference as more and more delegations are absent" (
  replies: [Reply; 3],
) with scenarios {
  set_time_limit(2m)
  play_both([
    :answer(0, 1, replies[0]),
    :answer(0, 2, replies[1]),
    :answer(1, 1, replies[2]),
    :mark_absent(0, 0, 0),
    :half_a_day,
    :half_a_day,
    :mark_absent(1, 1, 1),
    :publish(1, :topic(2), false),
    :half_a_day,
    :half_a_day,
    :mark_absent(0, 1, 2),
    :answer(0, 1, :take_back),
    :end_absence(1),
  ])
}

// Nor do they often rearrange a full agenda's articles, and then carry it over.
type Upheaval = conclude(Choice) | remove(Choice) | dissolve | join(Choice) | bundle(Choice, Choice)

test "the server agrees with a plain conference on what's carried over" (
  upheavals: [Upheaval; 3],
  already_there: Choice,
  insists: Bool,
) with scenarios {
  set_time_limit(2m)
  rearranging: List<Step> = upheavals.map(upheaval => match upheaval {
    :conclude(which) => Step.conclude(which)
    :remove(which) => Step.remove_article(which)
    :dissolve => Step.dissolve(0)
    :join(which) => Step.add_to_bundle(0, which)
    :bundle(a, b) => Step.bundle(a, b, b)
  })

  before: List<Step> = [
    :publish(0, :topic(3), true),
    :add_to_agenda(0, :topic(1), true),
    :add_to_agenda(0, :topic(0), true),
    :publish(1, :topic(already_there), true),
  ]

  play_both(before + rearranging + [:carry_over(0, 1, insists), :carry_over(0, 3, insists)])
}

data Game { chair: TestClient, delegates: List<TestClient>, plain: Plain }

fn play_both(steps: [Step]) {
  play(() => {
    hall = with_no_answers()
    var game = Game {
      chair: hall.chair,
      delegates: [hall.chile(), hall.fiji(), hall.norway()],
      plain: Plain {
        delegations: ["Chile", "Fiji", "Norway"],
        seats: ["Chile", "Fiji", "Norway"],
        headings: Map.of(hall.chair.send(Server.articles.list()), it => (it.id, copy it.heading)),
        last_article_id: 5,
      },
    }

    for step in opening_steps { game.take_step(step) }
    for step in steps {
      game.take_step(step)
      game.plain.note_passed_agendas()
      game.check_chairs_screens()
      game.check_delegates_screens()
    }
  })
}

// ## What everyone sees

fn Game.check_chairs_screens(self) {
  for day in [@plain.today(), @plain.in_days(2)] {
    shown = @chair.send(Server.board.for_day(day))
    expect shown.today == @plain.today()
    expect shown.topics.map(as_plain) == @plain.board(day)
  }

  grid = @chair.send(Server.survey.all())
  names = @plain.delegations.sorted()
  expect grid.delegations.map(it => copy it.name) == names
  expect grid.delegations.map(it => it.standing.is_absent) == names.map(it => @plain.absent.has(it))
  expect grid.rows.map(row => row.article.id) == @plain.groups().flat_map(ids => copy ids)
  for row in grid.rows {
    expect row.answers.map(it => it?.stance)
      == names.map(name => @plain.answer(name, row.article.id))
  }

  @check_agendas(@chair)
}

fn as_plain(topic: Topic) -> PlainTopic {
  PlainTopic {
    item: topic.item,
    opening: topic.opening,
    not_before: topic.not_before,
    outlook: topic.outlook,
    has_overdue: topic.has_overdue,
    waiting_on: topic.holdups.map(it => (it.stance, copy it.delegations)),
    absent: topic.absent,
    splits: topic.splits.map(it => (it.article.id, it.rest, it.rest_has_overdue)),
  }
}

fn Game.check_delegates_screens(self) {
  for who, delegate in @delegates {
    if @plain.seats[who] is some(name) {
      sheet = delegate.send(Server.answers.sheet())
      expect sheet.delegation == name
      expect sheet.lines.map(line => (line.article.id, line.answer?.stance))
        == @plain.open_ids().map(id => (id, @plain.answer(name, id)))
      @check_agendas(delegate)
    } else {
      expect delegate.send(Server.answers.sheet()) fails e and e.kind is :forbidden
      expect delegate.send(Server.agendas.published()) fails e and e.kind is :forbidden
    }
  }
}

fn Game.check_agendas(self, reader: TestClient) {
  shown = reader.send(Server.agendas.published()).agendas
  expect shown.map(it => (it.day, PlainAgenda { items: it.items, version: it.version }))
    == @plain.agendas.map((day, agenda) => (day, copy agenda)).sorted_by(it => it.0)
}

// ## Taking a step
// A step that has nothing to choose from does nothing.

fn Game.take_step(edit self, step: Step) {
  open_ids = @plain.open_ids()
  all_ids = @plain.headings.keys().sorted()
  match step {
    :answer(who, which, reply) => @answer(who % 3, [choose(open_ids, which) else return], reply)
    :answer_all(who, reply) => @answer(who % 3, open_ids, reply)
    :bundle(a, b, c) =>
      @bundle(all_ids.filter(id => [a, b, c].any(it => choose(all_ids, it) == id)))
    :add_to_bundle(which, article) => @add_to_bundle(
      choose(@plain.bundles, which) else return,
      choose(all_ids, article) else return,
    )
    :dissolve(which) => {
      ids = choose(@plain.bundles, which) else return
      @chair.send(Server.bundles.dissolve(Seen.of(@topic(ids).bundle else never)))
      @plain.bundles.retain(other => other != ids)
    }
    :split(which, suggestion) => {
      ids = choose(@plain.bundles, which) else return
      (id, _, _) = choose(@plain.splits(ids), suggestion) else return
      @chair.send(
        Server.board.split_off(Seen.of(choose(@topic(ids).splits, suggestion) else never))
      )
      @plain.unbundle(id)
    }
    :conclude(which) => {
      ids = choose(@plain.groups(), which) else return
      @chair.send(Server.board.conclude(Seen.of(@plain.item(ids))))
      @plain.bundles.retain(other => other != ids)
      for id in ids { @plain.concluded.add(id) }
    }
    :reopen(which) => {
      id = choose(@plain.concluded.keys(), which) else return
      @chair.send(Server.articles.reopen(Seen.of(find_article(@chair, id))))
      _ = @plain.concluded.swap_remove(id)
    }
    :add_article => {
      @plain.last_article_id += 1
      id = @plain.last_article_id
      @chair.send(Server.articles.add("{id} Review"))
      @plain.headings[id] = Heading { number: ArticleNumber.of("{id}") else never, title: "Review" }
    }
    :retitle(which) => {
      id = choose(all_ids, which) else return
      heading = Heading { ..find_article(@chair, id).heading, title: "Amended" }
      set_heading(@chair, id, heading)
      @plain.headings[id] = heading
    }
    :remove_article(which) => {
      id = choose(all_ids, which) else return
      @chair.send(Server.articles.remove(Seen.of(find_article(@chair, id))))
      _ = @plain.headings.swap_remove(id)
      _ = @plain.concluded.swap_remove(id)
      @plain.unbundle(id)
    }
    :add_delegation(country) => {
      is_new = not @plain.delegations.has(country.title)
      expect is_accepted(() => @chair.send(Server.delegations.add(country.title))) == is_new
      if is_new { @plain.delegations.push(country.title) }
    }
    :remove_delegation(which) => @remove_delegation(choose(@plain.delegations, which) else return)
    :mark_absent(a, b, c) => {
      names = [a, b, c].filter_map(which => choose(@plain.delegations, which))
      mark_absent(@chair, names.map(name => name[..]))
      for name in names { @plain.absent.add(name) }
    }
    :end_absence(which) => {
      name = choose(@plain.absent.keys(), which) else return
      end_absence(@chair, [name])
      _ = @plain.absent.swap_remove(name)
    }
    :move(who, to) =>
      @move(who % 3, if to is some(which) { choose(@plain.delegations, which) } else { none })
    :publish(days, item, is_forced) => @publish(days, [@item(item) else return], is_forced)
    :add_to_agenda(days, item, is_forced) => {
      kept = copy @plain.agendas.get(@plain.in_days(days))?.items else []
      @publish(days, kept + [@item(item) else return], is_forced)
    }
    :withdraw(which) => {
      agenda = choose(@chair.send(Server.agendas.published()).agendas, which) else return
      is_in_time = not @plain.is_too_late(agenda.day)
      expect is_accepted(() => @chair.send(Server.agendas.withdraw(Seen.of(agenda)))) == is_in_time
      if is_in_time { _ = @plain.agendas.swap_remove(agenda.day) }
    }
    :carry_over(which, days, insists) =>
      @carry_over(choose(@plain.agendas.keys().sorted(), which) else return, days, insists)
    :set_zone(zone, agrees) => {
      days = @plain.days_fixed_by(zone.hours_from_utc)
      expect @chair.send(Server.conference.days_fixed_by(zone.id)) == days
      call = moving_to(@chair, zone.id, if agrees { days } else { [] })
      is_fair = agrees or days.is_empty()
      expect is_accepted(() => { _ = @chair.send(call) }) == is_fair
      if is_fair { @plain.hours_from_utc = zone.hours_from_utc }
    }
    :half_a_day => wait(12h)
    :restart => {
      kill()
      start([])
    }
  }
}

fn Game.answer(edit self, who: Int, ids: [Int], reply: Reply) {
  name = copy @plain.seats[who] else return
  delegate = copy @delegates[who]
  seen = Seen.of(delegate.send(Server.answers.sheet()).lines.filter(it => ids.has(it.article.id)))
  stance: Stance = match reply {
    :ready => :ready
    :no_concern => :no_concern
    :await_word(days) => :awaiting(@plain.in_days(days))
    :take_back => {
      delegate.send(Server.answers.clear(seen))
      for id in ids {
        if @plain.answers.swap_remove((name, id)) is not none {
          _ = @plain.absent.swap_remove(name)
        }
      }

      return
    }
  }

  is_fair = reply != :await_word(-1)
  expect is_accepted(() => { _ = delegate.send(Server.answers.give(seen, stance, "")) }) == is_fair
  if is_fair {
    for id in ids {
      @plain.answers[(name, id)] = stance
      _ = @plain.absent.swap_remove(name)
    }
  }
}

fn Game.bundle(edit self, ids: List<Int>) {
  is_fair = ids.size >= 2 and ids.all(id => @plain.groups().has([id]))

  // The board has to put them back in the treaty's order.
  details = Details { name: bundle_name, article_ids: ids.reversed() }
  expect is_accepted(() => { _ = @chair.send(Server.bundles.create(details)) }) == is_fair
  if is_fair { @plain.bundles.push(ids) }
}

fn Game.add_to_bundle(edit self, ids: List<Int>, id: Int) {
  bundle = @topic(ids).bundle else never
  change = Edit.of(bundle.details, Details { name: bundle_name, article_ids: ids + [id] })
  is_free = @plain.groups().has([id])
  expect is_accepted(() => { _ = @chair.send(Server.bundles.change(bundle.id, change)) }) == is_free
  if is_free {
    @plain.bundles[@plain.bundles.find(ids) else never] = (ids + [id]).sorted()
  }
}

fn Game.remove_delegation(edit self, name: Text) {
  @chair.send(Server.delegations.remove(Seen.of(find_delegation(@chair, name))))
  @plain.delegations.retain(other => other != name)
  _ = @plain.absent.swap_remove(name)
  @plain.answers.retain((key, _) => key.0 != name)
  for edit seat in @plain.seats {
    if seat == name { seat = none }
  }
}

fn Game.move(edit self, who: Int, to: Text?) {
  reseat(@chair, ["carla", "filipe", "nora"][who], to)
  @plain.seats[who] = to
}

fn Game.publish(edit self, days: DaysAhead, items: List<AgendaItem>, is_forced: Bool) {
  day = @plain.in_days(days)
  seen = @chair.send(Server.agendas.published()).agendas.first_where(it => it.day == day)
  call = Server.agendas.publish(day, Seen.of(seen), items.map(item => Pick { item, is_forced }), "")
  is_fair = @plain.may_publish(day, items, is_forced)
  expect is_accepted(() => @chair.send(call)) == is_fair
  version = (@plain.agendas.get(day)?.version else 0) + 1
  if is_fair { @plain.agendas[day] = PlainAgenda { items, version } }
}

fn Game.carry_over(edit self, source_day: Date, days: DaysAhead, insists: Bool) {
  day = @plain.in_days(days)
  expected = @plain.carried_over(source_day, day)
  plan = @chair.send(Server.carrying.preview(source_day, day)) catch refusal {
    expect refusal.kind is :invalid and expected is none
    return
  }

  expect plan.items == expected
  items = plan.items + (@plain.agendas.get(day)?.items else [])
  insisted = if insists { plan.early } else { [] }
  call = Server.carrying.carry_over(source_day, day, Seen.of(some(copy plan)), insisted)
  is_fair = @plain.may_publish(day, items, insists)
  expect is_accepted(() => @chair.send(call)) == is_fair
    and plan.early.is_empty() == @plain.may_publish(day, items, false)
  version = (@plain.agendas.get(day)?.version else 0) + 1
  if is_fair { @plain.agendas[day] = PlainAgenda { items, version } }
}

fn Game.item(self, item: Item) -> AgendaItem? {
  match item {
    :topic(which) => @plain.item(try choose(@plain.groups(), which))
    :part(which) => {
      ids = try choose(@plain.bundles, which)
      @plain.item(ids[..ids.size - 1])
    }
    :published(which) => choose(@plain.agendas.values().flat_map(it => copy it.items), which)
  }
}

fn Game.topic(self, ids: [Int]) -> Topic {
  topics(@chair).first_where(it => it.item == @plain.item(ids)) else panic("it isn't on the board")
}

// A step may be a mistake, but it mustn't get as far as breaking one of the store's rules.
fn is_accepted(send: fn() fails CallError) -> Bool {
  send() catch refusal {
    expect refusal.kind is :invalid
    return false
  }

  true
}

fn choose<T: Copy>(options: [T], choice: Choice) -> T? {
  if options.is_empty() { none } else { copy options[choice % options.size] }
}
