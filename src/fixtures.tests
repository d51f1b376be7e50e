// The conferences that scenes start from, and the steps that they share. Until it sets the clock, a
// scene is at 09:00 UTC on Monday 1 March 2027. A step that returns an ExportCall hasn't sent it.
import calls { Edit, ExportCall, Seen }
import time { Date }
import server/scenarios { TestClient, checkpoint, move_clock }
import ../share/headings { Heading }
import ../share/readiness { Stance }
import ./absence { Standing }
import ./account { mailed_code, signed_in }
import ./agendas { Agenda, Pick }
import ./answers { Answer, Line }
import ./articles { Article }
import ./board { Topic }
import ./bundles { Bundle, Details }
import ./carrying
import ./conference
import ./delegations { Delegation }
import ./people { Person, Place, invited }
import ./state { Name, Note, Remark }
import ./survey

// ## The conferences

// `delegates` has each delegation's one delegate, by its name. A scene can seat more.
pub type Hall { pub chair: TestClient, delegates: Map<Text, TestClient> }

pub fn Hall.chile(self) -> TestClient { @delegate_of("Chile") }
pub fn Hall.fiji(self) -> TestClient { @delegate_of("Fiji") }
pub fn Hall.nauru(self) -> TestClient { @delegate_of("Nauru") }
pub fn Hall.norway(self) -> TestClient { @delegate_of("Norway") }

pub fn Hall.delegate_of(self, delegation: Str) -> TestClient {
  copy @delegates.get(delegation) else panic("that delegation wasn't convened")
}

// Every conference starts here. `seats` has each delegation with its delegate's name. If the
// articles are numbered from 1, each one's id is the number that it starts with.
pub fn convene(contents: Str, seats: [(Str, Str)]) -> Hall {
  chair = signed_in("chair")
  chair.send(Server.articles.add(contents))
  chair.send(Server.delegations.add(seats.map(seat => seat.0).join("\n")))
  delegates =
    Map.of(seats, ((delegation, name)) => (Text(delegation), seated(chair, name, delegation)))
  Hall { chair, delegates }
}

const five_articles = "1 Scope\n2 Quotas\n3 Transfers\n4 Inspection\n5 Disputes"

// It's 1 March, and Chile, Fiji and Norway haven't answered on any of five articles.
pub fn with_no_answers() -> Hall {
  convene(five_articles, [("Chile", "carla"), ("Fiji", "filipe"), ("Norway", "nora")])
}

// It's 1 March, and Scope is ready. Catch limits, which is 2 and 3, waits until the 9th, though
// Quotas only waits until tomorrow. Inspection waits until the 4th, and Norway hasn't answered on
// Disputes.
pub fn with_mixed_answers() -> Hall {
  hall = with_no_answers()
  answer_in_order(hall.chile(), [:ready, by(march(2)), by(march(5)), :ready, :ready])
  answer_in_order(hall.fiji(), [:no_concern, :ready, by(march(9)), by(march(4)), by(march(3))])
  answer_in_order(hall.norway(), [:ready, :no_concern, by(march(9)), :no_concern])
  _ = bundle(hall.chair, "Catch limits", [3, 2])
  hall
}

// It's 7 January. Fiji is ready on all three articles, and Chile hasn't answered.
pub fn waiting_on_chile() -> Hall {
  set_clock(january(7), "09:00")
  hall = convene("1 Scope\n2 Quotas\n3 Transfers", [("Chile", "carla"), ("Fiji", "filipe")])
  answer_all(hall.fiji(), :ready)
  hall
}

// It's 08:00 on 9 January, and Articles 2 and 3 are bundled as Quotas. Fiji is ready on all four,
// and Chile awaits word on 1 and 3. Nauru gave the answers in `nauru_said` on the 7th.
pub fn waiting_on_nauru(nauru_said: [Stance?] = []) -> Hall {
  set_clock(january(7), "09:00")
  hall = convene("1 Scope\n2 Catches\n3 Transfers\n4 Inspection", [
    ("Chile", "carla"), ("Fiji", "filipe"), ("Nauru", "nina"),
  ])
  _ = bundle(hall.chair, "Quotas", [2, 3])
  answer_all(hall.fiji(), :ready)
  answer_in_order(hall.chile(), [by(january(14)), :ready, by(january(12)), :ready])
  answer_in_order(hall.nauru(), nauru_said)
  set_clock(january(9), "08:00")
  hall
}

// It's 11 January, and Chile and Fiji are ready on all six articles. 2, 3 and 4 are bundled as
// Quotas. Today's agenda has Article 5, Quotas and Article 1.
pub fn with_todays_agenda() -> Hall {
  set_clock(january(11), "09:00")
  hall = convene("1 Objective\n2 Catches\n3 Transfers\n4 Reserves\n5 Inspection\n6 Disputes", [
    ("Chile", "carla"), ("Fiji", "filipe"),
  ])
  _ = bundle(hall.chair, "Quotas", [2, 3, 4])
  for delegate in [hall.chile(), hall.fiji()] { answer_all(delegate, :ready) }
  publish(hall.chair, january(11), ["Inspection", "Quotas", "Objective"], "Room 2")
  hall
}

// It's 9 January, and Ann sits for Chile, which is the only delegation and hasn't answered.
pub fn chile_alone(contents: Str = five_articles) -> Hall {
  set_clock(january(9), "09:00")
  convene(contents, [("Chile", "ann")])
}

// ## Days

pub fn january(day: Int) -> Date { Date.of(2027, 1, day) else panic("January has no such day") }

pub fn march(day: Int) -> Date { Date.of(2027, 3, day) else panic("March has no such day") }

pub fn by(day: Date) -> Stance { :awaiting(day) }

// Sets the server's clock to a time in UTC, such as "23:00".
pub fn set_clock(day: Date, time_of_day: Str) {
  move_clock((time.parse("{day}T{time_of_day}:00Z") else panic("not a time")) - Clock.now())
}

// ## Looking things up

pub fn find_person(chair: TestClient, name: Str) -> Person {
  chair.send(Server.people.list()).first_where(it => it.name == name) else panic("not listed")
}

pub fn find_delegation(chair: TestClient, name: Str) -> Delegation {
  chair.send(Server.delegations.list()).first_where(it => it.name == name) else panic("not listed")
}

pub fn find_article(chair: TestClient, id: Int) -> Article {
  chair.send(Server.articles.list()).first_where(it => it.id == id) else panic("not listed")
}

pub fn topics(chair: TestClient) -> List<Topic> { chair.send(Server.board.for_day(none)).topics }

pub fn find_topic(chair: TestClient, title: Str) -> Topic {
  topics(chair).first_where(it => it.item.title == title) else panic("not on the board")
}

// ## Seats

pub fn seated(chair: TestClient, name: Str, delegation: Str) -> TestClient {
  invited(name, delegation_id: find_delegation(chair, delegation).id).0
}

pub fn seat_in(chair: TestClient, delegation: Str) -> Place {
  Place { role: :delegate, delegation_id: find_delegation(chair, delegation).id }
}

// With no delegation, this takes their seat away.
pub fn reseat(chair: TestClient, name: Str, delegation: Text?) {
  person = find_person(chair, name)
  place = delegation.map(it => seat_in(chair, it)) else Place { role: :delegate }
  _ = chair.send(Server.people.move(person.id, Edit.of(person.place, place)))
}

// Seats two people who can't sign in: Dora is disabled, and Ivan hasn't accepted.
pub fn seat_two_who_cant_sign_in(chair: TestClient, delegation: Str) {
  _ = seated(chair, "dora", delegation)
  chair.send(Server.people.set_disabled(find_person(chair, "dora").id, true))
  since = checkpoint()
  chair.send(Server.people.invite("ivan", "ivan@example.com", seat_in(chair, delegation)))
  _ = mailed_code("ivan", since)
}

// ## Answers

// Returns what a delegate's screen shows for the articles with these numbers.
pub fn lines(delegate: TestClient, numbers: [Str]) -> Seen<List<Line>> {
  sheet = delegate.send(Server.answers.sheet())
  Seen.of(sheet.lines.filter(line => numbers.has(line.article.heading.number)))
}

pub fn answering(delegate: TestClient, number: Str, stance: Stance) -> ExportCall<Answer> {
  Server.answers.give(lines(delegate, [number]), stance, "")
}

pub fn answer(delegate: TestClient, number: Str, stance: Stance) {
  _ = delegate.send(answering(delegate, number, stance))
}

// Answers on the first few articles, one at a time.
pub fn answer_in_order(delegate: TestClient, answers: [Stance?]) {
  for index, given in answers {
    if given is some(stance) { answer(delegate, "{index + 1}", stance) }
  }
}

pub fn answer_all(delegate: TestClient, stance: Stance, remark: Remark = "") {
  seen = Seen.of(delegate.send(Server.answers.sheet()).lines)
  _ = delegate.send(Server.answers.give(seen, stance, remark))
}

pub fn stances(delegate: TestClient) -> List<Stance?> {
  delegate.send(Server.answers.sheet()).lines.map(line => line.answer?.stance)
}

// ## Articles and bundles

pub fn set_heading(chair: TestClient, id: Int, heading: Heading) {
  _ = chair.send(Server.articles.change(id, Edit.of(find_article(chair, id).heading, heading)))
}

pub fn bundle(chair: TestClient, name: Name, article_ids: List<Int>) -> Bundle {
  chair.send(Server.bundles.create(Details { name, article_ids }))
}

pub fn concluding(chair: TestClient, title: Str) -> ExportCall<()> {
  Server.board.conclude(Seen.of(find_topic(chair, title).item))
}

pub fn conclude(chair: TestClient, title: Str) { chair.send(concluding(chair, title)) }

// ## Agendas

pub fn pick(chair: TestClient, title: Str) -> Pick { Pick { item: find_topic(chair, title).item } }

pub fn agenda(reader: TestClient, day: Date) -> Agenda? {
  reader.send(Server.agendas.published()).agendas.first_where(it => it.day == day)
}

// Publishes a day's agenda or its next version, with the board's topics that have these titles.
pub fn publish(chair: TestClient, day: Date, titles: [Str], note: Note = "") {
  publish_picks(chair, day, titles.map(title => pick(chair, title)), note)
}

pub fn publish_picks(chair: TestClient, day: Date, picks: List<Pick>, note: Note = "") {
  chair.send(Server.agendas.publish(day, Seen.of(agenda(chair, day)), picks, note))
}

// The call that confirms what the chair is shown now, without insisting on anything.
pub fn carrying_over(chair: TestClient, source_day: Date, day: Date) -> ExportCall<()> {
  plan = chair.send(Server.carrying.preview(source_day, day))
  Server.carrying.carry_over(source_day, day, Seen.of(some(plan)), [])
}

// ## Absence

// Returns what the chair's screen shows for the delegations with these names.
pub fn standings(chair: TestClient, names: [Str]) -> Seen<List<Standing>> {
  listed = chair.send(Server.survey.all()).delegations.filter(it => names.has(it.name))
  Seen.of(listed.map(it => copy it.standing))
}

pub fn mark_absent(chair: TestClient, names: [Str]) {
  chair.send(Server.absence.mark(standings(chair, names)))
}

pub fn end_absence(chair: TestClient, names: [Str]) {
  chair.send(Server.absence.end(standings(chair, names)))
}

pub fn absentees(chair: TestClient) -> List<Text> {
  everyone = chair.send(Server.survey.all()).delegations
  everyone.filter(it => it.standing.is_absent).map(it => copy it.name)
}

// ## The time zone

// Agrees to fix whichever agendas that would.
pub fn set_zone(chair: TestClient, zone: Text) {
  _ = chair.send(moving_to(chair, zone, chair.send(Server.conference.days_fixed_by(zone))))
}

pub fn moving_to(
  chair: TestClient,
  zone: Text,
  agreed: List<Date>,
) -> ExportCall<conference.Details> {
  saved = chair.send(Server.conference.details())
  Server.conference.change(agreed, Edit.of(saved, conference.Details { ..saved, zone }))
}
