// Two delegates of one delegation, who answer on the same articles.
import calls { Edit, Seen }
import test_tabs { BrowserTab, css }
import time { Date }
import server/scenarios { TestClient, wait }
import ../share/headings { Heading }
import ../share/readiness { Stance }
import ./answers
import ./articles
import ./delegations
import ./fixtures {
  by, chile_alone, conclude, find_delegation, january, lines, seated, set_heading, stances,
}
import ./main { play }
import ./state { Remark }

with scenarios, test_tabs

// Returns Ann and Bo, who both sit for Chile. A page of "Our answers" has 25 articles.
fn with_articles(count: Size) -> (TestClient, TestClient) {
  hall = chile_alone(List.filled_by(count, i => "{i + 1} Subject").join("\n"))
  (hall.chile(), seated(hall.chair, "bo", "Chile"))
}

fn says(delegate: TestClient, number: Str, stance: Stance, remark: Remark = "") {
  _ = delegate.send(Server.answers.give(lines(delegate, [number]), stance, remark))
  wait(3s)
}

fn tick_page(tab: BrowserTab) { tab.click(css("thead input")) }

// Presses one of the buttons for the ticked rows.
fn press(tab: BrowserTab, button: Str) {
  wait(1s)
  tab.click(css("[role=group][aria-label*=selected] button", text: button))
}

fn save_wait(tab: BrowserTab, day: Date, remark: Str = "") {
  tab.type("We expect instructions by", "{day}")
  tab.type("Remark for the chair (optional)", remark)
  tab.click("Save")
}

// The articles that a refusal shows.
fn shown(tab: BrowserTab) -> List<Text> { tab.texts(css(".unseen li b")) }

fn shows_bos_objection(tab: BrowserTab) -> Bool {
  ["Word by Mon, Jan 18", "Minister objects", "bo (bo@example.com)"].all(
    part => tab.has_text(css(".unseen li"), part)
  )
}

// Returns the stances of `count` articles, which are all `usual` but for the numbers given.
fn all_but(count: Size, usual: Stance?, others: [(Int, Stance?)] = []) -> List<Stance?> {
  var all = List.filled(count, usual)
  for (number, stance) in others { all[number - 1] = stance }
  all
}

// Ann has selected all 30 from page 1, without seeing what Bo has just said on Article 28.
fn over_bos_objection(ann: TestClient, bo: TestClient) -> BrowserTab {
  tab = ann.open_tab("/answers")
  tick_page(tab)
  says(bo, "28", by(january(18)), "Minister objects")
  tab.click("Select all 30")
  tab
}

test "selecting all doesn't erase a colleague's new answer on another page before showing it" {
  play(() => {
    (ann, bo) = with_articles(30)
    tab = over_bos_objection(ann, bo)
    (button, wanted) =
      each(("Ready", some(Stance.ready)), ("No concern", some(:no_concern)), ("Take back", none))
    press(tab, button)
    expect stances(ann) == all_but(30, none, [(28, by(january(18)))])
    expect shown(tab) == ["Article 28. Subject"] and shows_bos_objection(tab)

    press(tab, button)
    expect stances(ann) == all_but(30, wanted) and shown(tab).is_empty()
  })
}

test "a second press is stopped by a newer change" {
  play(() => {
    (ann, bo) = with_articles(30)
    tab = over_bos_objection(ann, bo)
    press(tab, "Ready")
    says(bo, "29", :no_concern)
    press(tab, "Ready")
    expect stances(ann) == all_but(30, none, [(28, by(january(18))), (29, :no_concern)])
    expect shown(tab) == ["Article 29. Subject"]

    press(tab, "Ready")
    expect stances(ann) == all_but(30, :ready)
  })
}

test "what was saved before the screen was opened counts as seen" {
  play(() => {
    (ann, bo) = with_articles(30)
    says(bo, "28", by(january(18)), "Minister objects")
    tab = ann.open_tab("/answers")
    tick_page(tab)
    tab.click("Select all 30")
    press(tab, "Ready")
    expect stances(ann) == all_but(30, :ready)
  })
}

test "taking everything back shows a colleague's change, and none of the delegate's own" {
  play(() => {
    (ann, bo) = with_articles(30)
    tab = ann.open_tab("/answers")
    tick_page(tab)
    tab.click("Select all 30")
    press(tab, "Ready")
    says(bo, "28", by(january(18)), "Minister objects")
    tick_page(tab)
    tab.click("Select all 30")
    press(tab, "Take back")
    expect stances(ann) == all_but(30, :ready, [(28, by(january(18)))])
    expect shown(tab) == ["Article 28. Subject"]
  })
}

test "a change that the page hasn't had yet is shown at the first refusal too" {
  play(() => {
    (ann, bo) = with_articles(5)
    tab = ann.open_tab("/answers")
    seen = lines(bo, ["1"])
    _ = bo.send(Server.answers.give(seen, by(january(18)), "Minister objects"))
    expect tab.count(css("td q")) == 0
    tab.click("Ready on Article 1")
    expect shown(tab) == ["Article 1. Subject"] and shows_bos_objection(tab)
    wait(1s)
    tab.click("Ready on Article 1")
    expect stances(ann)[0] is some(:ready)
  })
}

test "a press that's made before a refusal has been shown doesn't count as pressing again" {
  play(() => {
    (ann, bo) = with_articles(30)
    tab = over_bos_objection(ann, bo)
    wait(1s)
    if each(true, false) {
      tab.double_click("Ready on 30 selected articles")
    } else {
      tab.set_network(:late_request(5s))
      tab.click("Ready on 30 selected articles")
      wait(600ms)
      tab.click("No concern on 30 selected articles")
    }

    wait(45s)
    expect stances(ann) == all_but(30, none, [(28, by(january(18)))])
    expect shown(tab) == ["Article 28. Subject"]
  })
}

test "a colleague's answer isn't taken for the delegate's own if it comes with her save's reply" {
  play(() => {
    (ann, bo) = with_articles(5)
    tab = ann.open_tab("/answers")
    tab.set_network(:late_reply(5s))
    tab.click("Ready on Article 1")
    says(bo, "1", by(january(18)), "Minister objects")
    wait(45s)
    tab.click("No concern on Article 1")
    expect stances(ann)[0] == by(january(18)) and shows_bos_objection(tab)

    tab.click("Dismiss")
    expect shown(tab).is_empty()
    tab.click("No concern on Article 1")
    expect stances(ann)[0] is some(:no_concern)
  })
}

// ## A delegate's own answers

test "a delegate answers on all five, and then corrects some at the first press" {
  play(() => {
    (ann, _) = with_articles(5)
    tab = ann.open_tab("/answers")
    tick_page(tab)
    press(tab, "Ready")
    for number in [2, 3] {
      wait(3s)
      tab.click("No concern on Article {number}")
    }

    expect stances(ann) == [:ready, :no_concern, :no_concern, :ready, :ready]
  })
}

test "a delegate goes back and forth between a row's buttons and those for the ticked rows" {
  play(() => {
    (ann, _) = with_articles(5)
    tab = ann.open_tab("/answers")
    tick_page(tab)
    tab.click("No concern on Article 2")
    press(tab, "Ready")
    tab.click("No concern on Article 3")
    tab.click("Awaiting… on Article 4")
    save_wait(tab, january(18))
    expect stances(ann) == [:ready, :ready, :no_concern, by(january(18)), :ready]
  })
}

test "corrections are saved in order, even if the first save is still on its way" {
  play(() => {
    (ann, _) = with_articles(5)
    tab = ann.open_tab("/answers")
    tick_page(tab)
    tab.set_network(each(:late_request(5s), :late_reply(5s), :lost_request(1), :lost_reply(1)))
    press(tab, "Ready")
    for button in ["No concern on Article 2", "No concern on Article 3", "Ready on Article 3"] {
      wait(600ms)
      tab.click(button)
    }

    wait(45s)
    expect stances(ann) == [:ready, :no_concern, :ready, :ready, :ready]
    expect not tab.has_text(css("body"), "wasn't saved")
  })
}

test "a save that the server never confirmed doesn't stop a correction either" {
  play(() => {
    (ann, bo) = with_articles(2)
    says(bo, "1", by(january(18)))
    says(bo, "2", by(january(18)))
    tab = ann.open_tab("/answers")
    tick_page(tab)
    tab.set_network(each(:lost_reply(1_000), :lost_request(1_000)))
    press(tab, each("Ready", "Take back"))
    wait(90s)
    tab.set_network(:ok)
    says(bo, "2", :ready)
    for number in [1, 2] {
      wait(3s)
      tab.click("No concern on Article {number}")
    }

    expect stances(ann) == [:no_concern, :ready] and shown(tab) == ["Article 2. Subject"]
  })
}

// ## Awaiting word

fn dialog_shows(tab: BrowserTab, parts: [Str]) -> Bool {
  parts.all(part => tab.has_text(css("dialog li"), part))
}

fn typed(tab: BrowserTab) -> (Text, Text) {
  (tab.value("We expect instructions by"), tab.value("Remark for the chair (optional)"))
}

// Ann's "Save" on Article 3 has just been refused, since Bo answered while she was typing.
fn awaiting_over_bo(bo: TestClient, tab: BrowserTab, remark: Str) {
  tab.click("Awaiting… on Article 3")
  tab.type("We expect instructions by", "2027-01-11")
  if remark != "" { tab.type("Remark for the chair (optional)", remark) }
  says(bo, "3", by(january(18)), "Minister objects")
  tab.click("Save")
  expect dialog_shows(tab, ["Word by Mon, Jan 18", "Minister objects", "bo (bo@example.com)"])
  expect typed(tab) == ("2027-01-11", remark) and stances(bo)[2] == by(january(18))
}

test "the dialog shows a colleague's answer, keeps the typing, and replaces just what it showed" {
  play(() => {
    (ann, bo) = with_articles(5)
    (tab, remark) = (ann.open_tab("/answers"), each("Cabinet meets", ""))
    awaiting_over_bo(bo, tab, remark)
    says(bo, "3", by(january(20)), "Minister objects")
    tab.click("Save")
    expect dialog_shows(tab, ["Word by Wed, Jan 20"]) and stances(ann)[2] == by(january(20))

    wait(1s)
    tab.click("Save")
    saved = copy lines(ann, ["3"]).value[0].answer else never
    expect saved.stance == by(january(11)) and saved.remark == remark
    expect tab.count(css("dialog[open]")) == 0 and shown(tab).is_empty()
  })
}

test "the dialog outlasts a row that the colleague's answer filters out, and can be canceled" {
  play(() => {
    (ann, bo) = with_articles(5)
    tab = ann.open_tab("/answers")
    tab.type("Search", "Not answered")
    wait(1s)
    awaiting_over_bo(bo, tab, "Cabinet meets")
    wait(1s)
    tab.click("Cancel")
    expect tab.count(css("tbody tr")) == 4 and shown(tab).is_empty()
    expect lines(ann, ["3"]).value[0].answer?.remark == "Minister objects"
  })
}

test "the dialog for the ticked rows shows a colleague's answer from another page" {
  play(() => {
    (ann, bo) = with_articles(30)
    tab = over_bos_objection(ann, bo)
    press(tab, "Awaiting…")
    save_wait(tab, january(11))
    expect dialog_shows(tab, ["Article 28", "Word by Mon, Jan 18", "Minister objects"])
    expect stances(ann) == all_but(30, none, [(28, by(january(18)))])
    wait(1s)
    tab.click("Save")
    expect stances(ann) == all_but(30, by(january(11)))
  })
}

test "a refusal is in full view in a small window, clear of the bar at its foot" {
  play(() => {
    (ann, bo) = with_articles(30)
    tab = over_bos_objection(ann, bo)
    is_dialog = each(false, true)
    if is_dialog { tab.resize(640, 360) } else { tab.resize(360, 640) }
    press(tab, if is_dialog { "Awaiting…" } else { "Ready" })
    if is_dialog { save_wait(tab, january(11)) }
    wait(1s)
    (item, frame) = (
      tab.bounding_box(css(".unseen li")),
      tab.bounding_box(css(if is_dialog { "dialog" } else { ".shell > header nav" })),
    )

    foot = if is_dialog { frame.y + frame.height } else { frame.y }
    expect item.y >= 0.0 and item.y + item.height <= foot
  })
}

// ## What the chair does meanwhile

test "an article that's added or reopened is only refused for an answer since the screen opened" {
  play(() => {
    hall = chile_alone("1 Scope\n2 Quotas\n3 Transfers")
    (chair, ann, bo) = (copy hall.chair, hall.chile(), seated(hall.chair, "bo", "Chile"))
    says(bo, "2", by(january(18)))
    says(bo, "3", by(january(18)))
    for title in ["Quotas", "Transfers"] { conclude(chair, title) }

    tab = ann.open_tab("/answers")
    tab.hide()
    for article in chair.send(Server.articles.list())[1..] {
      chair.send(Server.articles.reopen(Seen.of(article)))
    }

    chair.send(Server.articles.add("4 Inspection\n5 Disputes"))
    says(bo, "3", :no_concern)
    says(bo, "5", :no_concern)
    tab.show()
    tick_page(tab)
    press(tab, "Ready")
    expect shown(tab) == ["Article 3. Transfers", "Article 5. Disputes"]
    press(tab, "Ready")
    expect stances(ann) == all_but(5, :ready)
  })
}

test "a delegate is shown an article's new title before answering on it" {
  play(() => {
    hall = chile_alone("1 Scope")
    (chair, ann) = (copy hall.chair, hall.chile())
    tab = ann.open_tab("/answers")
    chair.send(Server.articles.add("2 Quotas"))
    wait(3s)
    for article in chair.send(Server.articles.list()) {
      set_heading(chair, article.id, Heading { ..article.heading, title: "Whaling" })
    }

    tick_page(tab)
    press(tab, "Ready")
    expect shown(tab) == ["Article 1. Whaling", "Article 2. Whaling"]
    press(tab, "Ready")
    expect stances(ann) == [:ready, :ready]
  })
}

test "a delegation's new name stops the first press, though the article hasn't been answered" {
  play(() => {
    hall = chile_alone()
    tab = hall.chile().open_tab("/answers")
    id = find_delegation(hall.chair, "Chile").id
    _ = hall.chair.send(Server.delegations.rename(id, Edit.of("Chile", "Republic of Chile")))
    wait(3s)
    tab.click("Ready on Article 1")
    expect stances(hall.chile()) == all_but(5, none)
    expect shown(tab) == ["Article 1. Scope"]
      and tab.texts(css(".unseen .mark")) == ["Not answered"]

    wait(1s)
    tab.click("Ready on Article 1")
    expect stances(hall.chile()) == all_but(5, none, [(1, :ready)]) and shown(tab).is_empty()
  })
}

// ## Whatever the two of them do

// With only a few articles in play, steps often meet on one.
table Spot | number: Int | page: Int {
  first    | 1           | 1
  second   | 2           | 1
  last     | 26          | 2
}

table Reply  | button: Str  | stance: Stance? {
  ready      | "Ready"      | :ready
  no_concern | "No concern" | :no_concern
  awaiting   | "Awaiting…"  | by(january(18))
  take_back  | "Take back"  | none
}

// Ann's other screen counts as a colleague's.
type Step =
  | elsewhere(Spot, Reply, is_ann: Bool)
  | on_row(Spot, Reply)
  | on_ticked(Spot, Reply)
  | on_all(Reply)
  | open_again

data Said { step: Int, stance: Stance, author: Text }

// `seen` has the answers that Ann's screen was opened with, has saved or has shown her in a
// refusal.
type Desk {
  ann: TestClient,
  bo: TestClient,
  tab: BrowserTab,
  step: Int = 0,
  saved: List<Said?> = List.filled(26, none),
  seen: List<Said?> = List.filled(26, none),
  ticked: List<Int> = [],
}

test "a press is refused just if it would replace a change that the screen hasn't shown" (
  steps: [Step; 12],
  is_hasty: Bool,
) {
  set_time_limit(2m)
  play(() => {
    (ann, bo) = with_articles(26)
    var desk = Desk { tab: ann.open_tab("/answers"), ann, bo }
    for step in steps {
      desk.take(step)
      expect stances(desk.bo) == desk.saved.map(it => it?.stance)

      // In her haste, Ann may press before her page has had the change.
      if step is not :elsewhere(_, _, _) or not is_hasty { wait(3s) }
    }
  })
}

fn Desk.take(edit self, step: Step) {
  @step += 1
  match step {
    :elsewhere(spot, reply, is_ann) => {
      delegate = if is_ann { copy @ann } else { copy @bo }
      if reply.stance is some(stance) {
        remark = Remark.of("Step {@step}.") else never
        _ = delegate.send(Server.answers.give(lines(delegate, ["{spot.number}"]), stance, remark))
      } else {
        delegate.send(Server.answers.clear(lines(delegate, ["{spot.number}"])))
      }

      @note_saved(spot.number, reply, if is_ann { "ann" } else { "bo" })
    }
    :on_row(_, :take_back) => {}  // A row has no such button.
    :on_row(spot, reply) => {
      @tab.click("Page {spot.page}")
      @tab.click("{reply.button} on Article {spot.number}")
      _ = @finish([spot.number], reply)
    }
    :on_ticked(spot, reply) => {
      if not @ticked.has(spot.number) {
        @tab.click("Page {spot.page}")
        @tab.click("Select {spot.number} Subject")
        @ticked = (@ticked + [spot.number]).sorted()
      }

      @press_for_ticked(reply)
    }
    :on_all(reply) => {
      @tab.click("Page 1")
      if not @tab.is_checked(css("thead input")) { tick_page(@tab) }
      if @tab.is_visible("Select all 26") { @tab.click("Select all 26") }
      @ticked = List.filled_by(26, i => i + 1)
      @press_for_ticked(reply)
    }
    :open_again => {
      @tab.click("Agenda")
      @tab.click("Our answers")
      (@seen, @ticked) = (copy @saved, [])
    }
  }
}

fn Desk.note_saved(edit self, number: Int, reply: Reply, author: Str) {
  @saved[number - 1] = reply.stance.map(stance => Said { step: @step, stance, author })
}

fn Desk.press_for_ticked(edit self, reply: Reply) {
  press(@tab, reply.button)
  if @finish(copy @ticked, reply) { @ticked = [] }
}

// Checks what Ann is shown after a press, and returns whether it should have been saved.
fn Desk.finish(edit self, numbers: [Int], reply: Reply) -> Bool {
  if reply is :awaiting { save_wait(@tab, january(18)) }
  unseen = numbers.filter(number => @seen[number - 1] != @saved[number - 1])
  expect shown(@tab) == unseen.map(number => "Article {number}. Subject")

  // She can't read what's behind a dialog.
  readable =
    @tab.texts(css(if @tab.is_visible(css("dialog")) { "dialog li" } else { ".unseen li" }))
  expect readable.size == unseen.size
  for index, number in unseen {
    for part in wording(@saved[number - 1]) { expect readable[index].contains(part) }
  }

  if reply is :awaiting and not unseen.is_empty() { @tab.click("Cancel") }
  for number in numbers {
    if unseen.is_empty() { @note_saved(number, reply, "ann") }
    @seen[number - 1] = @saved[number - 1]
  }

  unseen.is_empty()
}

fn wording(answer: Said?) -> List<Text> {
  Said { step, stance, author } = copy answer else return ["Not answered"]
  mark = match stance {
    :ready => "Ready"
    :no_concern => "No concern"
    :awaiting(_) => "Word by Mon, Jan 18"
  }

  [mark, "Step {step}.", "{author} ({author}@example.com)"]
}
