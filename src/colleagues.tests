// Two delegates of one delegation, who answer on the same articles.
import test_tabs { BrowserTab, css }
import server/scenarios { TestClient, wait }
import ../share/readiness { Stance }
import ./answers
import ./fixtures { Colleagues, answer, by_january, chile_alone, lines, stances }
import ./main { play }
import ./state { Remark }

with scenarios, test_tabs

// A page of "Our answers" has 25.
fn with_articles(count: Size) -> Colleagues {
  chile_alone(List.filled_by(count, i => "{i + 1} Subject").join("\n"))
}

fn says(delegate: TestClient, number: Str, stance: Stance, remark: Remark = "") {
  delegate.send(Server.answers.give(lines(delegate, [number]), stance, remark))
  wait(3s)
}

fn tick_page(tab: BrowserTab) { tab.click(css("thead input")) }

// Presses one of the buttons for the ticked rows.
fn press(tab: BrowserTab, button: Str) {
  wait(1s)
  tab.click(css("[role=group][aria-label*=selected] button", text: button))
}

fn save_wait(tab: BrowserTab, day: Int, remark: Str = "") {
  tab.type("We expect instructions by", "2027-01-{day.zero_pad(2)}")
  tab.type("Remark for the chair (optional)", remark)
  tab.click("Save")
}

// The articles that a refusal shows.
fn shown(tab: BrowserTab) -> List<Text> { tab.texts(css(".unseen li b")) }

fn shows_bos_objection(tab: BrowserTab) -> Bool {
  ["Word by Mon, Jan 18", "Minister objects", "bo (bo@example.com)"].all(
    part => tab.has_text(css(".unseen li"), part)
  )
}

// Returns the stances of `count` articles, which are all `usual` but for the numbers given.
fn all_but(count: Size, usual: Stance?, others: [(Int, Stance?)] = []) -> List<Stance?> {
  var all = List.filled(count, usual)
  for (number, stance) in others { all[number - 1] = stance }
  all
}

// Ann has selected all 30 from page 1, without seeing what Bo has just said on Article 28.
fn over_bos_objection(chile: Colleagues) -> BrowserTab {
  tab = chile.ann.open_tab("/answers")
  tick_page(tab)
  says(chile.bo, "28", by_january(18), "Minister objects")
  tab.click("Select all 30")
  tab
}

test "selecting all doesn't erase a colleague's new answer on another page before showing it" {
  play(() => {
    chile = with_articles(30)
    tab = over_bos_objection(chile)
    (button, wanted) =
      each(("Ready", some(Stance.ready)), ("No concern", some(:no_concern)), ("Take back", none))
    press(tab, button)
    expect stances(chile.ann) == all_but(30, none, [(28, by_january(18))])
    expect shown(tab) == ["Article 28. Subject"] and shows_bos_objection(tab)

    press(tab, button)
    expect stances(chile.ann) == all_but(30, wanted) and shown(tab).is_empty()
  })
}

test "a second press is stopped by a newer change" {
  play(() => {
    chile = with_articles(30)
    tab = over_bos_objection(chile)
    press(tab, "Ready")
    says(chile.bo, "29", :no_concern)
    press(tab, "Ready")
    expect stances(chile.ann) == all_but(30, none, [(28, by_january(18)), (29, :no_concern)])
    expect shown(tab) == ["Article 29. Subject"]

    press(tab, "Ready")
    expect stances(chile.ann) == all_but(30, :ready)
  })
}

test "what was saved before the screen was opened counts as seen" {
  play(() => {
    chile = with_articles(30)
    says(chile.bo, "28", by_january(18), "Minister objects")
    tab = chile.ann.open_tab("/answers")
    tick_page(tab)
    tab.click("Select all 30")
    press(tab, "Ready")
    expect stances(chile.ann) == all_but(30, :ready)
  })
}

test "taking everything back shows a colleague's change, and none of the delegate's own" {
  play(() => {
    chile = with_articles(30)
    tab = chile.ann.open_tab("/answers")
    tick_page(tab)
    tab.click("Select all 30")
    press(tab, "Ready")
    says(chile.bo, "28", by_january(18), "Minister objects")
    tick_page(tab)
    tab.click("Select all 30")
    press(tab, "Take back")
    expect stances(chile.ann) == all_but(30, :ready, [(28, by_january(18))])
    expect shown(tab) == ["Article 28. Subject"]
  })
}

// ## A delegate's own answers

test "a delegate answers on all five, and then corrects some at the first press" {
  play(() => {
    chile = with_articles(5)
    tab = chile.ann.open_tab("/answers")
    tick_page(tab)
    press(tab, "Ready")
    for number in [2, 3] {
      wait(3s)
      tab.click("No concern on Article {number}")
    }

    expect stances(chile.ann) == [:ready, :no_concern, :no_concern, :ready, :ready]
  })
}

test "a delegate goes back and forth between a row's buttons and those for the ticked rows" {
  play(() => {
    chile = with_articles(5)
    tab = chile.ann.open_tab("/answers")
    tick_page(tab)
    tab.click("No concern on Article 2")
    press(tab, "Ready")
    tab.click("No concern on Article 3")
    tab.click("Awaiting… on Article 4")
    save_wait(tab, 18)
    expect stances(chile.ann) == [:ready, :ready, :no_concern, by_january(18), :ready]
  })
}

test "corrections are saved in order, even if the first save is still on its way" {
  play(() => {
    chile = with_articles(5)
    tab = chile.ann.open_tab("/answers")
    tick_page(tab)
    tab.set_network(each(:late_request(5s), :late_reply(5s), :lost_request(1), :lost_reply(1)))
    press(tab, "Ready")
    for button in ["No concern on Article 2", "No concern on Article 3", "Ready on Article 3"] {
      wait(600ms)
      tab.click(button)
    }

    wait(45s)
    expect stances(chile.ann) == [:ready, :no_concern, :ready, :ready, :ready]
    expect not tab.has_text(css("body"), "wasn't saved")
  })
}
