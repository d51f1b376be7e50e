import calls { Edit }
import tasks
import test_tabs { BrowserTab, css }
import server/scenarios { TestClient, checkpoint, kill, start, wait }
import ./board { shades, suggestions, titles }
import ./fixtures {
  absentees, answer, answering, by, end_absence, find_article, find_delegation, january, lines,
  mark_absent, pick, set_clock, stances, standings, waiting_on_nauru,
}
import ./main { play }
import ./survey { current, grid_row }
import ./answers
import ./articles
import ./agendas
import ./account

with scenarios

test "absence lasts through a restart and a new name, changes no answer and sends no mail" {
  play(() => {
    hall = waiting_on_nauru()
    (chair, since) = (copy hall.chair, checkpoint())
    mark_absent(chair, ["Chile", "Fiji", "Nauru"])
    kill()
    start([])
    _ = chair.send(
      Server.delegations.rename(find_delegation(chair, "Nauru").id, Edit.of("Nauru", "Naoero"))
    )
    expect absentees(chair) == ["Chile", "Fiji", "Naoero"]
    expect stances(hall.chile()) == [by(january(14)), :ready, by(january(12)), :ready]

    end_absence(chair, ["Chile", "Naoero"])
    expect absentees(chair) == ["Fiji"]
    wait(1m)
    expect since.outgoing_calls("MAIL").is_empty()
  })
}

test "nobody is marked absent if one of them has answered since the chair looked" {
  play(() => {
    hall = waiting_on_nauru([:ready])
    marking = Server.absence.mark(standings(hall.chair, ["Chile", "Nauru"]))
    match each("new", "the same", "taken back", "given and taken back") {
      "new" => answer(hall.nauru(), "2", :ready)
      "the same" => answer(hall.nauru(), "1", :ready)
      "taken back" => hall.nauru().send(Server.answers.clear(lines(hall.nauru(), ["1"])))
      else => {
        answer(hall.nauru(), "2", :ready)
        hall.nauru().send(Server.answers.clear(lines(hall.nauru(), ["2"])))
      }
    }

    expect hall.chair.send(marking) fails e and e.code == "changed_elsewhere"
    expect absentees(hall.chair).is_empty()
  })
}

test "an answer from a delegation that isn't ticked doesn't stop the chair" {
  play(() => {
    hall = waiting_on_nauru()
    marking = Server.absence.mark(standings(hall.chair, ["Nauru"]))
    answer(hall.chile(), "1", :ready)
    hall.chair.send(marking)
    expect absentees(hall.chair) == ["Nauru"]
  })
}

test "a chair doesn't undo a colleague's mark that they haven't seen" {
  play(() => {
    chair = waiting_on_nauru().chair
    ending = Server.absence.end(standings(chair, ["Nauru"]))
    mark_absent(chair, ["Nauru"])
    expect chair.send(ending) fails e and e.code == "changed_elsewhere"
    expect absentees(chair) == ["Nauru"]
  })
}

test "giving or taking back any answer ends an absence, and a save that does neither doesn't" {
  play(() => {
    hall = waiting_on_nauru([:ready])
    (chair, nauru, chile) = (copy hall.chair, hall.nauru(), hall.chile())
    mark_absent(chair, ["Fiji", "Nauru"])
    expect answer(nauru, "2", by(january(8))) fails e and e.kind is :invalid
    _ = nauru.send(Server.answers.give(lines(nauru, []), :ready, ""))
    nauru.send(Server.answers.clear(lines(nauru, ["2"])))
    answer(chile, "1", :ready)
    expect absentees(chair) == ["Fiji", "Nauru"]

    if each(true, false) {
      answer(nauru, "1", :ready)
    } else {
      nauru.send(Server.answers.clear(lines(nauru, ["1", "2"])))
    }

    expect absentees(chair) == ["Fiji"]
  })
}

test "an absent delegation stays so when its article is removed, and can be removed itself" {
  play(() => {
    chair = waiting_on_nauru([:ready]).chair
    mark_absent(chair, ["Nauru"])
    chair.send(Server.articles.remove(Seen.of(find_article(chair, 1))))
    expect absentees(chair) == ["Nauru"]

    marking = Server.absence.mark(standings(chair, ["Chile", "Nauru"]))
    chair.send(Server.delegations.remove(Seen.of(find_delegation(chair, "Nauru"))))
    expect chair.send(marking) fails e and e.message == "That delegation has been removed."
    chair.send(Server.delegations.add("Nauru"))
    expect absentees(chair).is_empty()
  })
}

test "a delegation that answers as the chair marks it is present, whichever comes first" {
  play(() => {
    hall = waiting_on_nauru()
    requests = [
      hall.chair.new_call(Server.absence.mark(standings(hall.chair, ["Nauru"]))),
      hall.nauru().new_call(answering(hall.nauru(), "1", :ready)),
    ]
    replies = simulate(only: [], () => tasks.map_index(2, i => requests[i].send()))
    expect replies[1].status() == 200 and absentees(hall.chair).is_empty()
  })
}

test "a delegate can't mark or end an absence" {
  play(() => {
    hall = waiting_on_nauru()
    mark_absent(hall.chair, ["Nauru"])
    seen = standings(hall.chair, ["Chile", "Nauru"])
    expect hall.nauru().send(each(Server.absence.mark(seen), Server.absence.end(seen))) fails e
      and e.kind is :forbidden
    expect absentees(hall.chair) == ["Nauru"]
  })
}

// ## The board and the drafts

// Returns each topic's title and date, and whom it names as absent.
fn board_lines(tab: BrowserTab) -> List<Text> {
  tab.texts(css(".topic h3, .absentees, .when .mark, .not-before"))
}

test "the conference goes on without an absent delegation, and says so to the chair alone"
    with test_tabs {
  play(() => {
    hall = waiting_on_nauru()
    mark_absent(hall.chair, ["Nauru"])
    tab = hall.chair.open_tab("/board")
    expect titles(tab, :clear) == ["Inspection Article 4"] and titles(tab, :later).size == 2
    expect board_lines(tab) == [
      "Inspection Article 4", "Absent: Nauru", "Ready now",
      "Quotas Articles 2, 3", "Absent: Nauru", "From Tue, Jan 12",
      "Scope Article 1", "Absent: Nauru", "From Thu, Jan 14",
    ]
    expect suggestions(tab) == ["Without Article 3, the rest could open now."]
    expect shades(tab, :later, 1, 4) == "after_split after_split* after_split open"

    tab.click("Draft the agenda")
    expect tab.texts(css("form :is(.aside, .absentees)")) == ["Article 4", "Absent: Nauru"]
    tab.click("Publish")
    expect tab.is_visible("The agenda is published.")

    expect hall.chile().send(Server.agendas.published()).agendas.map(it => it.day) == [january(10)]
    for reply in [
      hall.chile().post_call(Server.account.me()),
      hall.chile().post_call(Server.agendas.published()),
      hall.chile().post_call(Server.answers.sheet()),
    ] {
      expect reply.status() == 200 and not reply.contains("Nauru") and not reply.contains("bsen")
    }
  })
}

test "an answer brings a delegation back into the dates and the drafts, but not a published agenda"
    with test_tabs {
  play(() => {
    hall = waiting_on_nauru()
    (chair, nauru) = (copy hall.chair, hall.nauru())
    mark_absent(chair, ["Nauru"])
    chair.open_tab("/agenda/2027-01-10").click("Publish")
    published = chair.send(Server.agendas.published())
    (board_tab, draft) = (chair.open_tab("/board"), chair.open_tab("/agenda/2027-01-11"))
    unforced = Server.agendas.publish(january(11), Seen.of(none), [pick(chair, "Inspection")], "")

    answer(nauru, "1", :ready)
    wait(5s)
    expect board_lines(board_tab) == [
      "Scope Article 1", "From Thu, Jan 14",
      "Inspection Article 4", "Undated",
      "Quotas Articles 2, 3", "Undated", "Not before Tue, Jan 12",
    ]
    expect published.agendas.size == 1 and chair.send(Server.agendas.published()) == published

    expect chair.send(unforced) fails e and e.message.starts_with("Not everyone expects")
    expect draft.count(css(".absentees")) == 0
    draft.click("Publish")
    expect draft.is_visible("Publish before everyone is ready?")
  })
}

test "an absent delegation's date counts until it has passed" with test_tabs {
  play(() => {
    chair = waiting_on_nauru([:ready, by(january(8)), :ready, by(january(11))]).chair
    mark_absent(chair, ["Nauru"])
    for day in [9, 11] {
      set_clock(january(day), "23:00")
      tab = chair.open_tab("/board")
      expect board_lines(tab) == [
        "Inspection Article 4", "From Mon, Jan 11",
        "Quotas Articles 2, 3", "Absent: Nauru", "From Tue, Jan 12",
        "Scope Article 1", "From Thu, Jan 14",
      ]
      expect tab.texts(css(".holdups li")) == [
        "Word by Mon, Jan 11: Nauru",
        "Word by Tue, Jan 12: Chile",
        "Word by Thu, Jan 14: Chile",
      ]
      expect tab.count(css(".topic .tone-overdue")) == 0
    }

    set_clock(january(12), "00:00")
    tab = chair.open_tab("/board")
    expect board_lines(tab)[..3] == ["Inspection Article 4", "Absent: Nauru", "Ready now"]
    end_absence(chair, ["Nauru"])
    wait(5s)
    expect titles(tab, :overdue) == ["Inspection Article 4", "Quotas Articles 2, 3"]
  })
}

test "with every delegation absent, everything is undated, even what they're all ready on"
    with test_tabs {
  play(() => {
    chair = waiting_on_nauru([none, none, none, :ready]).chair
    mark_absent(chair, ["Chile", "Fiji", "Nauru"])
    tab = chair.open_tab("/board")
    expect tab.texts(css(".outlook-undated h2")) == ["Undated Every delegation is absent."]
    expect board_lines(tab) == [
      "Inspection Article 4", "Undated",
      "Quotas Articles 2, 3", "Absent: Nauru", "Undated", "Not before Tue, Jan 12",
      "Scope Article 1", "Absent: Nauru", "Undated", "Not before Thu, Jan 14",
    ]
    expect suggestions(tab).is_empty()
  })
}

test "a new bundle's date leaves out what's set aside" with test_tabs {
  play(() => {
    chair = waiting_on_nauru().chair
    mark_absent(chair, ["Nauru"])
    tab = chair.open_tab("/board")
    tab.click("New bundle")
    for title in ["Scope", "Inspection"] {
      tab.type("Articles", title)
      tab.press("enter")
    }

    expect tab.texts(css("dialog .mark")) == ["From Thu, Jan 14"]
  })
}

// ## The answers

test "an absent delegation sees a notice until it answers something" with test_tabs {
  play(() => {
    hall = waiting_on_nauru()
    tab = hall.nauru().open_tab("/answers")
    expect tab.count(css(".alert")) == 0
    mark_absent(hall.chair, ["Nauru"])
    expect answer(hall.nauru(), "1", by(january(8))) fails e and e.kind is :invalid
    wait(5s)
    expect tab.texts(css(".alert")) == [
      "The chair has marked your delegation absent. The conference may go on without you until you answer something.",
    ]
    expect tab.texts(css(".stats dd")) == ["4", "0", "0", "0", "0"]
    expect hall.chile().open_tab("/answers").count(css(".alert")) == 0

    tab.click("Ready on Article 1")
    expect tab.count(css(".alert")) == 0 and absentees(hall.chair).is_empty()
  })
}

test "the grid marks a delegation absent, and shows its answers as they are" with test_tabs {
  play(() => {
    chair = waiting_on_nauru([none, by(january(8))]).chair
    tab = chair.open_tab("/survey")
    mark_absent(chair, ["Nauru"])
    wait(5s)
    expect tab.texts(css("th")) == ["Article", "Chile", "Fiji", "Nauru (absent)"]
    expect tab.texts(css("td:nth-child(4)"))
      == ["Not answered", "Overdue since Jan 8", "Not answered", "Not answered"]
    tab.click(css("{grid_row(1)} td:nth-child(4)"))
    expect current(tab) == "Nauru (absent) on Article 1: Not answered"
  })
}

// ## The list of delegations

pub fn open_list(chair: TestClient) -> BrowserTab { chair.open_tab("/survey?per=delegation") }

pub fn tick(tab: BrowserTab, names: [Str]) {
  for name in names { tab.click("Select {name}") }
}

pub fn outcome(tab: BrowserTab) -> List<Text> { tab.texts(css(".outcome p")) }

fn listed_as_absent(tab: BrowserTab) -> List<Text> { tab.texts(css("td:has(.badge)")) }

test "the chair ticks delegations, marks them absent, and ends an absence" with test_tabs {
  play(() => {
    chair = waiting_on_nauru().chair
    tab = open_list(chair)
    expect tab.is_disabled("Mark absent") and tab.is_disabled("End absence")
    tick(tab, ["Chile", "Nauru"])
    tab.click("Mark absent")
    expect outcome(tab) == ["Marked absent: Nauru and Chile."]
    expect listed_as_absent(tab) == ["Nauru Absent", "Chile Absent"]

    tick(tab, ["Chile", "Fiji"])
    tab.click("End absence")
    expect outcome(tab) == ["No longer absent: Chile."]
    expect listed_as_absent(tab) == ["Nauru Absent"] and absentees(chair) == ["Nauru"]
  })
}

test "the chair is told that nobody was marked, whether or not the screen has the new answer yet"
    with test_tabs {
  play(() => {
    hall = waiting_on_nauru()
    tab = open_list(hall.chair)
    tick(tab, ["Chile", "Nauru"])
    if each(true, false) {
      answer(hall.nauru(), "1", :ready)
      wait(5s)
      tab.click("Mark absent")
    } else {
      tab.set_network(:late_request(5s))
      tab.click("Mark absent")
      answer(hall.nauru(), "1", :ready)
      tab.set_network(:ok)
    }

    wait(8s)
    expect tab.has_text(css("body"), "so nobody was marked absent.")
    expect absentees(hall.chair).is_empty()

    tab.click("Mark absent")
    expect absentees(hall.chair) == ["Chile", "Nauru"]
  })
}

test "the chair marks a delegation absent by keyboard, and the focus isn't lost" with test_tabs {
  play(() => {
    chair = waiting_on_nauru().chair
    tab = open_list(chair)
    tab.press_in("Select Fiji", "space")
    for key in ["enter", "tab", "tab"] { tab.press(key) }
    expect tab.is_focused("Mark absent")
    tab.press("enter")
    expect absentees(chair) == ["Fiji"] and tab.is_focused(css(".outcome"))
  })
}

test "Enter still follows a link in the list" with test_tabs {
  play(() => {
    chair = waiting_on_nauru().chair
    chair.send(Server.delegations.add("Tuvalu"))
    tab = open_list(chair)
    tab.press_in("Nobody seated", "enter")
    expect tab.address() == "/setup/people"
  })
}

test "the buttons and what came of them stay in view, far down a phone's list" with test_tabs {
  set_time_limit(2m)
  play(() => {
    chair = waiting_on_nauru().chair
    chair.send(Server.delegations.add(List.filled_by(20, i => "State {i + 1}").join("\n")))
    tab = open_list(chair)
    tab.resize(390, 740)
    tab.press_in("Select Fiji", "space")
    expect 0.0 < tab.bounding_box("Select Fiji").y < 740.0
    expect 50.0 < tab.bounding_box("Mark absent").y < 100.0

    tab.click("Mark absent")
    (buttons, said) = (tab.bounding_box(css(".chasing")), tab.bounding_box(css(".outcome")))
    expect buttons.y + buttons.height <= said.y + 1.0 and said.y + said.height < 680.0
  })
}
