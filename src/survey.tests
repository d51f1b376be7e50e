import test_tabs { BrowserTab, css }
import server/scenarios { wait }
import ./fixtures { by, convene, in_session, lines }
import ./main { play }

with scenarios

fn row(tab: BrowserTab, number: Int) -> List<Text> {
  tab.texts(css("tbody tr:nth-child({number}) td"))
}

test "the chair reads each answer under the delegation that gave it" with test_tabs {
  play(() => {
    hall = in_session()
    hall.fiji.send(Server.answers.give(lines(hall.fiji, ["4"]), by(4), "Cabinet meets then"))
    tab = hall.chair.open_tab("/survey")
    expect tab.texts(css("th")) == ["Article", "Chile", "Fiji", "Norway"]
    expect row(tab, 2) == ["2 Quotas Catch limits", "Mar 2", "Ready", "No concern"]
    expect row(tab, 5) == ["5 Disputes", "Ready", "Mar 3", "Not answered"]
    tip = tab.attribute(css("tbody tr:nth-child(4) .tone-awaiting"), "data-tip") else ""
    expect tip.starts_with("“Cabinet meets then” filipe, Mar 1, 2027")
  })
}

test "the chair can find who said Ready without a mouse" with test_tabs {
  play(() => {
    tab = in_session().chair.open_tab("/survey")
    ready = css("tbody tr:nth-child(1) td:nth-child(2) .mark")
    expect tab.attribute(ready, "tabindex") == "0"
    expect (tab.attribute(ready, "data-tip") else "").starts_with("carla, Mar 1, 2027")
  })
}

test "the delegations that most need chasing come first" with test_tabs {
  play(() => {
    hall = in_session()
    hall.chair.send(Server.delegations.add("Tonga"))
    wait(96h)
    tab = hall.chair.open_tab("/survey")
    tab.click("By delegation")

    // A sorted column has its rank in its heading.
    expect tab.texts(css("th"))[2..]
      == ["Not answered 1", "Overdue 2", "Awaiting word", "Ready", "No concern"]
    expect row(tab, 1) == ["Tonga", "Nobody seated", "5", "0", "0", "0", "0"]
    expect row(tab, 2) == ["Norway", "1", "1", "0", "1", "1", "2"]
    expect row(tab, 3) == ["Fiji", "1", "0", "2", "1", "1", "1"]
    expect row(tab, 4) == ["Chile", "1", "0", "1", "1", "3", "0"]
  })
}

test "a delegate can't read the survey" {
  play(() => {
    expect convene().chile.send(Server.survey.all()) fails e and e.kind is :forbidden
  })
}
