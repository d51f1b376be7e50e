// Plays a conference at random. After each step, the chair's board has to agree with a plain model,
// which is worked out from what the delegates themselves are shown.
import calls { Seen }
import time
import server/scenarios { TestClient, wait }
import ../share/readiness { Opening, Stance }
import ./agendas { Pick }
import ./answers { Line }
import ./articles
import ./board { Topic }
import ./bundles
import ./fixtures { Hall, by, in_session }
import ./main { play }

type Choice = Int where 0 <= it <= 4
type Day = Int where 1 <= it <= 9

type Step =
  | ready(Choice, Choice)
  | no_concern(Choice, Choice)
  | await_word(Choice, Choice, Day)
  | take_back(Choice, Choice)
  | bundle(Choice, Choice, Choice)
  | dissolve(Choice)
  | split(Choice)
  | conclude(Choice)
  | reopen(Choice)
  | remove(Choice)
  | publish(Choice, Day)
  | next_day

test "the board agrees with the delegations' answers, whatever happens" (steps: [Step; 12])
    with scenarios {
  play(() => {
    hall = in_session()
    for step in steps {
      // A step may be a mistake, but it mustn't get as far as breaking one of the store's rules.
      take_step(hall, step) catch refusal { expect refusal.kind is :invalid | :not_found }
      check_board(hall)
    }
  })
}

fn check_board(hall: Hall) {
  sheets = delegates(hall).map(delegate => delegate.send(Server.answers.sheet()).lines)
  topics = hall.chair.send(Server.board.for_day(none)).topics
  for topic in topics {
    ids = topic.articles.map(it => it.article.id)
    expect topic.opening == plain_opening(sheets, ids)
    if topic.split is some(split) {
      expect split.rest == plain_opening(sheets, ids.filter(id => id != split.article.id))
    }
  }

  on_the_board = topics.flat_map(topic => topic.articles.map(it => it.article.id))
  expect on_the_board.sorted() == sheets[0].map(line => line.article.id)
}

fn plain_opening(sheets: [List<Line>], article_ids: [Int]) -> Opening {
  var days = List<time.Date>()
  for lines in sheets {
    for line in lines {
      if not article_ids.has(line.article.id) { continue }
      answer = line.answer else return :undated
      if answer.stance is :awaiting(day) { days.push(day) }
    }
  }

  if days.max() is some(day) { :on(day) } else { :now }
}

fn delegates(hall: Hall) -> List<TestClient> { [copy hall.chile, copy hall.fiji, copy hall.norway] }

fn take_step(hall: Hall, step: Step) {
  chair = hall.chair
  (topics, treaty) =
    (chair.send(Server.board.for_day(none)).topics, chair.send(Server.articles.list()))
  match step {
    :ready(who, which) => say(hall, who, which, Stance.ready)
    :no_concern(who, which) => say(hall, who, which, Stance.no_concern)
    :await_word(who, which, day) => say(hall, who, which, by(day))
    :take_back(who, which) => say(hall, who, which, none)
    :bundle(a, b, c) =>
      _ = fixtures.bundle(chair, "Package", [1, 2, 3, 4, 5].filter(id => [a, b, c].has(id - 1)))
    :dissolve(which) => if choose(topics.filter_map(it => copy it.bundle), which) is some(bundle) {
      chair.send(Server.bundles.dissolve(Seen.of(bundle)))
    }
    :split(which) => if choose(topics.filter_map(it => copy it.split), which) is some(split) {
      chair.send(Server.board.split_off(Seen.of(split)))
    }
    :conclude(which) =>
      chair.send(Server.board.conclude(Seen.of(choose(topics, which)?.item else return)))
    :reopen(which) => chair.send(Server.articles.reopen(Seen.of(choose(treaty, which) else return)))
    :remove(which) => chair.send(Server.articles.remove(Seen.of(choose(treaty, which) else return)))
    :publish(which, day) =>
      fixtures.publish(chair, day, [Pick { item: choose(topics, which)?.item else return }])
    :next_day => wait(24h)
  }
}

fn say(hall: Hall, who: Choice, which: Choice, stance: Stance?) {
  delegate = choose(delegates(hall), who) else never
  line = choose(delegate.send(Server.answers.sheet()).lines, which) else return
  match stance {
    some(given) => delegate.send(Server.answers.give(Seen.of([line]), given, ""))
    none => delegate.send(Server.answers.clear(Seen.of([line])))
  }
}

fn choose<T: Copy>(options: [T], choice: Choice) -> T? {
  if options.is_empty() { none } else { copy options[choice % options.size] }
}
