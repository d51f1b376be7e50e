import test_tabs { BrowserTab, css }
import server/scenarios { wait }
import ./fixtures { answer, by, convene, in_session, lines }
import ./main { play }

with scenarios

fn row(tab: BrowserTab, number: Int) -> List<Text> {
  tab.texts(css("tbody tr:nth-child({number}) td"))
}

test "the chair reads each answer under the delegation that gave it" with test_tabs {
  play(() => {
    hall = in_session()
    hall.fiji.send(Server.answers.give(lines(hall.fiji, ["4"]), by(4), "Cabinet meets then"))
    tab = hall.chair.open_tab("/survey")
    expect tab.texts(css("th")) == ["Article", "Chile", "Fiji", "Norway"]
    expect row(tab, 2) == ["2 Quotas Catch limits", "Mar 2", "Ready", "No concern"]
    expect row(tab, 5) == ["5 Disputes", "Ready", "Mar 3", "Not answered"]
    tip = tab.attribute(css("tbody tr:nth-child(4) .tone-awaiting"), "data-tip") else ""
    expect tip.starts_with("“Cabinet meets then” filipe, Mar 1, 2027")
  })
}

test "the chair can find who said Ready without a mouse" with test_tabs {
  play(() => {
    tab = in_session().chair.open_tab("/survey")
    ready = css("tbody tr:nth-child(1) td:nth-child(2) .mark")
    expect tab.attribute(ready, "tabindex") == "0"
    expect (tab.attribute(ready, "data-tip") else "").starts_with("carla, Mar 1, 2027")
  })
}

// Returns what's said, under the grid, of its current answer.
pub fn current(tab: BrowserTab) -> Text { tab.texts(css(".current-answer p")).join(" ") }

pub fn tab_to_answers(tab: BrowserTab) { tab.press_in(css("[data-column-chooser]"), "tab") }

test "with 193 delegations, the answers are one tab stop, and the arrows move among them"
    with test_tabs {
  set_time_limit(2m)
  play(() => {
    hall = convene()
    hall.chair.send(Server.articles.add(List.filled_by(115, i => "{i + 6} Review").join("\n")))
    hall.chair.send(Server.delegations.add(List.filled_by(190, i => "State {i + 1}").join("\n")))
    for delegate in [hall.chile, hall.fiji] {
      for number in ["1", "2"] { answer(delegate, number, :ready) }
    }

    tab = hall.chair.open_tab("/survey")
    answers = css(".survey:focus-within")
    tab_to_answers(tab)
    expect tab.count(answers) == 1
    tab.press("tab")
    expect tab.count(answers) == 0

    tab_to_answers(tab)
    expect current(tab).starts_with("Chile on Article 1: Ready carla")
    for key in ["right", "down"] { tab.press(key) }
    expect current(tab).starts_with("Fiji on Article 2: Ready filipe")
    tab.press("tab")
    expect tab.count(answers) == 0
  })
}

test "the delegations that most need chasing come first" with test_tabs {
  play(() => {
    hall = in_session()
    hall.chair.send(Server.delegations.add("Tonga"))
    wait(96h)
    tab = hall.chair.open_tab("/survey")
    tab.click("By delegation")

    // A sorted column has its rank in its heading.
    expect tab.texts(css("th"))[2..]
      == ["Not answered 1", "Overdue 2", "Awaiting word", "Ready", "No concern"]
    expect row(tab, 1) == ["Tonga", "Nobody seated", "5", "0", "0", "0", "0"]
    expect row(tab, 2) == ["Norway", "1", "1", "0", "1", "1", "2"]
    expect row(tab, 3) == ["Fiji", "1", "0", "2", "1", "1", "1"]
    expect row(tab, 4) == ["Chile", "1", "0", "1", "1", "3", "0"]
  })
}

test "a delegate can't read the survey" {
  play(() => {
    expect convene().chile.send(Server.survey.all()) fails e and e.kind is :forbidden
  })
}
