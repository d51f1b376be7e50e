import test_tabs { BrowserTab, css }
import server/scenarios { wait }
import ./account { signed_in }
import ./fixtures {
  answer, by, lines, march, seat_two_who_cant_sign_in, seated, with_mixed_answers, with_no_answers,
}
import ./main { play }
import ./state { Remark }

with scenarios

fn row(tab: BrowserTab, number: Int) -> List<Text> {
  tab.texts(css("tbody tr:nth-child({number}) td:not(:has(input))"))
}

// The grid has an empty row before those that it draws, and counts its header as the first.
pub fn grid_row(number: Int) -> Text { "tr[aria-rowindex='{number + 1}']" }

test "the chair reads each answer under the delegation that gave it" with test_tabs {
  play(() => {
    hall = with_mixed_answers()
    _ = hall.fiji()
      .send(Server.answers.give(lines(hall.fiji(), ["4"]), by(march(4)), "Cabinet meets then"))
    tab = hall.chair.open_tab("/survey")
    expect tab.texts(css("th")) == ["Article", "Chile", "Fiji", "Norway"]
    expect tab.texts(css("{grid_row(2)} td"))
      == ["2 Quotas Catch limits", "Mar 2", "Ready", "No concern"]
    expect tab.texts(css("{grid_row(5)} td")) == ["5 Disputes", "Ready", "Mar 3", "Not answered"]
    tip = tab.attribute(css("{grid_row(4)} .tone-awaiting"), "data-tip") else ""
    expect tip.starts_with("“Cabinet meets then” filipe (filipe@example.com), Mar 1, 2027")
  })
}

test "the chair can find who said Ready without a mouse" with test_tabs {
  play(() => {
    tab = with_mixed_answers().chair.open_tab("/survey")
    tab_to_answers(tab)
    expect current(tab)
      .starts_with("Chile on Article 1: Ready carla (carla@example.com), Mar 1, 2027")
  })
}

// Returns what's said, under the grid, of its current answer.
pub fn current(tab: BrowserTab) -> Text { tab.texts(css(".current-answer p")).join(" ") }

fn tab_to_answers(tab: BrowserTab) { tab.press_in(css("[data-column-chooser]"), "tab") }

test "with 193 delegations, the answers are one tab stop, and the arrows move among them"
    with test_tabs {
  set_time_limit(2m)
  play(() => {
    hall = with_no_answers()
    hall.chair.send(Server.articles.add(List.filled_by(115, i => "{i + 6} Review").join("\n")))
    hall.chair.send(Server.delegations.add(List.filled_by(190, i => "State {i + 1}").join("\n")))
    for delegate in [hall.chile(), hall.fiji()] {
      for number in ["1", "2"] { answer(delegate, number, :ready) }
    }

    tab = hall.chair.open_tab("/survey")
    answers = css(".survey:focus-within")
    tab_to_answers(tab)
    expect tab.count(answers) == 1
    tab.press("tab")
    expect tab.count(answers) == 0

    tab_to_answers(tab)
    expect current(tab).starts_with("Chile on Article 1: Ready carla")
    for key in ["right", "down"] { tab.press(key) }
    expect current(tab).starts_with("Fiji on Article 2: Ready filipe")
    tab.press("tab")
    expect tab.count(answers) == 0
  })
}

test "the arrows reach a missing answer, and follow a search" with test_tabs {
  play(() => {
    tab = with_mixed_answers().chair.open_tab("/survey")
    tab.type("Search", "nothing of the kind")
    wait(1s)
    expect current(tab) == ""
    tab.type("Search", "Disputes")
    wait(1s)
    tab_to_answers(tab)
    for key in ["right", "right", "right", "right"] { tab.press(key) }
    expect current(tab) == "Norway on Article 5: Not answered"
  })
}

test "the current answer stays in view, along with who gave it" with test_tabs {
  set_time_limit(2m)
  play(() => {
    hall = with_no_answers()
    hall.chair.send(Server.articles.add(List.filled_by(10, i => "{i + 6} Review").join("\n")))
    hall.chair.send(Server.delegations.add(List.filled_by(9, i => "State {i + 1}").join("\n")))
    remark = Remark.of("Not yet. ".repeat(55)) else never
    _ = hall.fiji().send(Server.answers.give(lines(hall.fiji(), ["1", "15"]), by(march(4)), remark))
    tab = hall.chair.open_tab("/survey")

    // A phone has the page's links along its foot.
    (width, height, foot) = each((1280, 600, 0.0), (390, 740, bar_height))
    tab.resize(width, height)
    tab_to_answers(tab)
    for (key, times) in [("right", 11), ("down", 14), ("left", 10), ("up", 14)] {
      for _ in 0..times { tab.press(key) }
      id = tab.attribute(css("[role=grid]"), "aria-activedescendant") else ""
      (cell, frame) = (tab.bounding_box(css("[id='{id}']")), tab.bounding_box(css(".survey")))
      corner = tab.bounding_box(css("th:first-child"))
      under = tab.bounding_box(css(".current-answer"))
      expect is_between(cell.x, cell.width, corner.x + corner.width, frame.x + frame.width)
      expect is_between(cell.y, cell.height, corner.y + corner.height, frame.y + frame.height)
      expect frame.y >= bar_height
      expect under.y + under.height <= F64(height) - foot
    }
  })
}

const bar_height = 56.0  // of the page's header, and of a phone's links

// Scrolling goes by whole pixels, so this allows for one.
fn is_between(start: F64, length: F64, low: F64, high: F64) -> Bool {
  low - 1.0 <= start and start + length <= high + 1.0
}

test "the grid opens before there are any articles or delegations" with test_tabs {
  play(() => {
    chair = signed_in("chair")
    tab = chair.open_tab("/survey")
    expect tab.is_visible("There are no articles yet.")
    chair.send(Server.articles.add("1 Scope"))
    tab.reload()
    tab_to_answers(tab)
    tab.press("right")
    expect tab.texts(css("{grid_row(1)} td")) == ["1 Scope"] and current(tab) == ""
  })
}

test "the delegations that most need chasing come first" with test_tabs {
  play(() => {
    hall = with_mixed_answers()
    hall.chair.send(Server.delegations.add("Tonga"))
    wait(96h)
    tab = hall.chair.open_tab("/survey")
    tab.click("By delegation")

    // A sorted column has its rank in its heading.
    expect tab.texts(css("th"))[3..]
      == ["Not answered 1", "Overdue 2", "Awaiting word", "Ready", "No concern", "Last reminded"]
    expect row(tab, 1) == ["Tonga", "Nobody seated", "5", "0", "0", "0", "0", "Never"]
    expect row(tab, 2) == ["Norway", "1", "1", "0", "1", "1", "2", "Never"]
    expect row(tab, 3) == ["Fiji", "1", "0", "2", "1", "1", "1", "Never"]
    expect row(tab, 4) == ["Chile", "1", "0", "1", "1", "3", "0", "Never"]
  })
}

test "a delegation's count of delegates takes in only those who can sign in" with test_tabs {
  play(() => {
    chair = with_no_answers().chair
    chair.send(Server.delegations.add("Nauru"))
    seat_two_who_cant_sign_in(chair, "Nauru")
    tab = chair.open_tab("/survey?per=delegation")
    tab.type("Search", "Nauru")
    wait(1s)
    expect row(tab, 1)[..2] == ["Nauru", "None can sign in"]

    for name in ["nina", "noah"] { _ = seated(chair, name, "Nauru") }
    wait(5s)
    expect row(tab, 1)[..2] == ["Nauru", "2"]
  })
}

test "a delegate can't read the survey" {
  play(() => {
    expect with_no_answers().chile().send(Server.survey.all()) fails e and e.kind is :forbidden
  })
}
