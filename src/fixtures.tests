// A small conference for scenes to start from. A scene begins on Monday 1 March 2027, at 09:00 UTC.
import calls { Edit, ExportCall, Seen }
import time { Date }
import server/scenarios { TestClient, checkpoint, move_clock }
import ../share/readiness { Stance }
import ./absence { Standing }
import ./account { mailed_code, signed_in }
import ./agendas { Agenda, Pick }
import ./board
import ./answers { Answer, Line }
import ./bundles { Bundle, Details }
import ./carrying
import ./conference
import ./people { Place, invited }
import ./state { Name, Note }
import ./articles
import ./delegations
import ./survey

// Each of `chile`, `fiji` and `norway` is that delegation's one delegate.
pub data Hall { chair: TestClient, chile: TestClient, fiji: TestClient, norway: TestClient }

// Each article's id is the same as its number.
pub fn convene() -> Hall {
  chair = signed_in("chair")
  chair.send(Server.articles.add("1 Scope\n2 Quotas\n3 Transfers\n4 Inspection\n5 Disputes"))
  chair.send(Server.delegations.add("Chile\nFiji\nNorway"))
  Hall {
    chile: seated(chair, "carla", "Chile"),
    fiji: seated(chair, "filipe", "Fiji"),
    norway: seated(chair, "nora", "Norway"),
    chair,
  }
}

pub fn seated(chair: TestClient, name: Str, delegation: Str) -> TestClient {
  invited(name, delegation_id: id_of(chair, delegation)).0
}

pub fn id_of(chair: TestClient, delegation: Str) -> Text {
  chair.send(Server.delegations.list()).first_where(it => it.name == delegation)?.id else never
}

// Seats two people who can't sign in: Dora is disabled, and Ivan hasn't accepted.
pub fn seat_two_who_cant_sign_in(chair: TestClient, delegation: Str) {
  delegation_id = id_of(chair, delegation)
  chair.send(Server.people.set_disabled(invited("dora", delegation_id: delegation_id).1, true))
  since = checkpoint()
  chair.send(Server.people.invite("ivan", "ivan@example.com", Place {
    role: :delegate,
    delegation_id,
  }))

  _ = mailed_code("ivan", since)
}

pub fn march(day: Int) -> Date { Date.of(2027, 3, day) else panic("March has no such day") }

pub fn by(day: Int) -> Stance { :awaiting(march(day)) }

// Returns what a delegate's screen shows for the articles with these numbers.
pub fn lines(delegate: TestClient, numbers: [Str]) -> Seen<List<Line>> {
  sheet = delegate.send(Server.answers.sheet())
  Seen.of(sheet.lines.filter(line => numbers.has(line.article.heading.number)))
}

pub fn answering(delegate: TestClient, number: Str, stance: Stance) -> ExportCall<Answer> {
  Server.answers.give(lines(delegate, [number]), stance, "")
}

pub fn answer(delegate: TestClient, number: Str, stance: Stance) {
  _ = delegate.send(answering(delegate, number, stance))
}

pub fn stances(delegate: TestClient) -> List<Stance?> {
  delegate.send(Server.answers.sheet()).lines.map(line => line.answer?.stance)
}

pub fn bundle(chair: TestClient, name: Name, article_ids: List<Int>) -> Bundle {
  chair.send(Server.bundles.create(Details { name, article_ids }))
}

// Has each delegation answer on the first few articles, in order.
pub fn Hall.answer(self, chile: [Stance?], fiji: [Stance?], norway: [Stance?]) {
  answer_in_order(@chile, chile)
  answer_in_order(@fiji, fiji)
  answer_in_order(@norway, norway)
}

fn answer_in_order(delegate: TestClient, answers: [Stance?]) {
  for index, given in answers {
    if given is some(stance) { answer(delegate, "{index + 1}", stance) }
  }
}

// Scope is ready. Catch limits, which is 2 and 3, waits until the 9th, though Quotas only waits
// until tomorrow. Inspection waits until the 4th, and Norway hasn't answered on Disputes.
pub fn in_session() -> Hall {
  hall = convene()
  hall.answer(
    [:ready, by(2), by(5), :ready, :ready],
    [:no_concern, :ready, by(9), by(4), by(3)],
    [:ready, :no_concern, by(9), :no_concern],
  )
  _ = bundle(hall.chair, "Catch limits", [3, 2])
  hall
}

pub fn pick(chair: TestClient, title: Str) -> Pick {
  topics = chair.send(Server.board.for_day(none)).topics
  Pick {
    item: topics.first_where(it => it.item.title == title)?.item else panic("not on the board"),
  }
}

pub fn agenda(reader: TestClient, day: Int) -> Agenda? {
  reader.send(Server.agendas.published()).agendas.first_where(it => it.day == march(day))
}

pub fn publish(chair: TestClient, day: Int, picks: List<Pick>) {
  chair.send(Server.agendas.publish(march(day), Seen.of(agenda(chair, day)), picks, ""))
}

// Returns what the chair's screen shows for the delegations with these names.
pub fn standings(chair: TestClient, names: [Str]) -> Seen<List<Standing>> {
  listed = chair.send(Server.survey.all()).delegations.filter(it => names.has(it.name))
  Seen.of(listed.map(it => copy it.standing))
}

pub fn mark_absent(chair: TestClient, names: [Str]) {
  chair.send(Server.absence.mark(standings(chair, names)))
}

pub fn end_absence(chair: TestClient, names: [Str]) {
  chair.send(Server.absence.end(standings(chair, names)))
}

pub fn absentees(chair: TestClient) -> List<Text> {
  everyone = chair.send(Server.survey.all()).delegations
  everyone.filter(it => it.standing.is_absent).map(it => copy it.name)
}

// Agrees to fix whichever agendas that would.
pub fn set_zone(chair: TestClient, zone: Text) {
  _ = chair.send(moving_to(chair, zone, chair.send(Server.conference.days_fixed_by(zone))))
}

pub fn moving_to(
  chair: TestClient,
  zone: Text,
  agreed: List<Date>,
) -> ExportCall<conference.Details> {
  saved = chair.send(Server.conference.details())
  Server.conference.change(agreed, Edit.of(saved, conference.Details { ..saved, zone }))
}

// ## A conference of two, in January

pub data Pair { chair: TestClient, chile: TestClient, fiji: TestClient }

pub fn january(day: Int) -> Date { Date.of(2027, 1, day) else panic("January has no such day") }

// Sets the server's clock to a time in UTC, such as "23:00".
pub fn set_clock(day: Date, time_of_day: Str) {
  move_clock((time.parse("{day}T{time_of_day}:00Z") else panic("not a time")) - Clock.now())
}

// It's the 7th. Fiji is ready on all three articles, and Chile hasn't answered.
pub fn convene_in_january() -> Pair {
  set_clock(january(7), "09:00")
  chair = signed_in("chair")
  chair.send(Server.articles.add("1 Scope\n2 Quotas\n3 Transfers"))
  chair.send(Server.delegations.add("Chile\nFiji"))
  fiji = seated(chair, "filipe", "Fiji")
  _ = fiji.send(Server.answers.give(lines(fiji, ["1", "2", "3"]), :ready, ""))
  Pair { chile: seated(chair, "carla", "Chile"), fiji, chair }
}

// ## A conference with a silent delegation

pub data Trio { chair: TestClient, chile: TestClient, fiji: TestClient, nauru: TestClient }

pub fn by_january(day: Int) -> Stance { :awaiting(january(day)) }

// It's 08:00 on 9 January, and Articles 2 and 3 are bundled as Quotas. Fiji is ready on all four,
// and Chile awaits word on 1 and 3. Nauru gave the answers in `nauru_said` on the 7th.
pub fn waiting_on_nauru(nauru_said: [Stance?] = []) -> Trio {
  set_clock(january(7), "09:00")
  chair = signed_in("chair")
  chair.send(Server.articles.add("1 Scope\n2 Catches\n3 Transfers\n4 Inspection"))
  chair.send(Server.delegations.add("Chile\nFiji\nNauru"))
  _ = bundle(chair, "Quotas", [2, 3])
  trio = Trio {
    chile: seated(chair, "carla", "Chile"),
    fiji: seated(chair, "filipe", "Fiji"),
    nauru: seated(chair, "nina", "Nauru"),
    chair,
  }

  answer_in_order(trio.fiji, [:ready, :ready, :ready, :ready])
  answer_in_order(trio.chile, [by_january(14), :ready, by_january(12), :ready])
  answer_in_order(trio.nauru, nauru_said)
  set_clock(january(9), "08:00")
  trio
}

// ## A sitting with business left over

// It's 11 January, and Chile and Fiji are ready on all six articles. 2, 3 and 4 are bundled as
// Quotas. Today's agenda has Article 5, Quotas and Article 1.
pub fn in_sitting() -> Pair {
  set_clock(january(11), "09:00")
  chair = signed_in("chair")
  chair.send(
    Server.articles.add("1 Objective\n2 Catches\n3 Transfers\n4 Reserves\n5 Inspection\n6 Disputes")
  )
  chair.send(Server.delegations.add("Chile\nFiji"))
  _ = bundle(chair, "Quotas", [2, 3, 4])
  pair = Pair {
    chile: seated(chair, "carla", "Chile"),
    fiji: seated(chair, "filipe", "Fiji"),
    chair,
  }

  for delegate in [pair.chile, pair.fiji] {
    _ = delegate.send(
      Server.answers.give(lines(delegate, ["1", "2", "3", "4", "5", "6"]), :ready, "")
    )
  }

  publish_in_january(pair.chair, 11, ["Inspection", "Quotas", "Objective"], "Room 2")
  pair
}

pub fn january_agenda(reader: TestClient, day: Int) -> Agenda? {
  reader.send(Server.agendas.published()).agendas.first_where(it => it.day == january(day))
}

pub fn publish_in_january(chair: TestClient, day: Int, titles: [Str], note: Note = "") {
  (seen, picks) = (Seen.of(january_agenda(chair, day)), titles.map(title => pick(chair, title)))
  chair.send(Server.agendas.publish(january(day), seen, picks, note))
}

// The call that confirms what the chair is shown now, without insisting on anything.
pub fn carrying_over(chair: TestClient, source_day: Int, day: Int) -> ExportCall<()> {
  plan = chair.send(Server.carrying.preview(january(source_day), january(day)))
  Server.carrying.carry_over(january(source_day), january(day), Seen.of(some(plan)), [])
}

// ## Two colleagues

pub data Colleagues { chair: TestClient, ann: TestClient, bo: TestClient }

// It's 9 January, and Ann and Bo sit for Chile, which is the only delegation.
pub fn chile_alone(contents: Text) -> Colleagues {
  set_clock(january(9), "09:00")
  chair = signed_in("chair")
  chair.send(Server.articles.add(contents))
  chair.send(Server.delegations.add("Chile"))
  Colleagues { ann: seated(chair, "ann", "Chile"), bo: seated(chair, "bo", "Chile"), chair }
}
