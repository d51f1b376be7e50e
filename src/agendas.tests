import calls { Edit, Seen }
import test_tabs { css }
import server/scenarios { TestClient, kill, start, wait }
import ../share/headings { Heading }
import ./account { unseated }
import ./bundles { Details }
import ./fixtures {
  agenda, answer, by, find_article, find_topic, march, pick, publish, publish_picks, set_heading,
  set_zone, with_mixed_answers,
}
import ./main { play }
import ./people { invited }
import ./articles

with scenarios

fn item_titles(reader: TestClient, day: Date) -> List<Text> {
  agenda(reader, day)?.items.map(item => copy item.title) else []
}

test "delegations read an agenda in the chair's order, and someone with no seat can't" {
  play(() => {
    hall = with_mixed_answers()
    publish(hall.chair, march(4), ["Inspection", "Scope"])
    expect item_titles(hall.norway(), march(4)) == ["Inspection", "Scope"]
      and agenda(hall.norway(), march(3)) is none
    expect agenda(unseated("mal"), march(4)) fails e and e.kind is :forbidden
  })
}

test "nothing goes on an agenda before it can open, unless the chair says so" {
  play(() => {
    hall = with_mixed_answers()
    early = pick(hall.chair, each("Inspection", "Catch limits", "Disputes"))
    expect publish_picks(hall.chair, march(3), [copy early]) fails e
      and e.message.starts_with("Not everyone expects")
    publish_picks(hall.chair, march(3), [Pick { ..early, is_forced: true }])
    expect item_titles(hall.chile(), march(3)) == [copy early.item.title]
  })
}

test "an agenda is refused if a delegation has lost its instructions since the chair looked" {
  play(() => {
    hall = with_mixed_answers()
    scope = pick(hall.chair, "Scope")
    answer(hall.norway(), "1", by(march(20)))
    expect publish_picks(hall.chair, march(2), [scope]) fails e and e.message.contains("“Scope”")
  })
}

test "an agenda can't be empty, repeat an article or have part of a bundle" {
  play(() => {
    chair = with_mixed_answers().chair
    var part = pick(chair, "Catch limits")
    part.item.articles.truncate(1)
    part.is_forced = true
    expect publish_picks(chair, march(9), [part]) fails e
      and e.message.contains("has changed on the board")
    expect publish_picks(chair, march(9), []) fails e
      and e.message == "Put at least one item on the agenda."
    expect publish(chair, march(9), ["Scope", "Scope"]) fails e
      and e.message == "Article 1 is on this agenda twice."
  })
}

test "a published agenda doesn't follow the board, and a new version may keep its items" {
  play(() => {
    hall = with_mixed_answers()
    catch_limits = pick(hall.chair, "Catch limits")
    publish_picks(hall.chair, march(9), [copy catch_limits])
    first = agenda(hall.chile(), march(9))
    answer(hall.fiji(), "2", by(march(20)))
    hall.chair.send(Server.articles.remove(Seen.of(find_article(hall.chair, 3))))
    expect agenda(hall.chile(), march(9)) == first

    publish_picks(hall.chair, march(9), [pick(hall.chair, "Scope"), catch_limits])
    expect item_titles(hall.chile(), march(9)) == ["Scope", "Catch limits"]
      and agenda(hall.chile(), march(9))?.version == 2
  })
}

test "a chair can't replace or withdraw a version that they haven't seen" {
  play(() => {
    chair = with_mixed_answers().chair
    publish(chair, march(4), ["Scope"])
    first = agenda(chair, march(4)) else never
    publish(chair, march(4), ["Inspection"])
    replacing = Server.agendas.publish(
      march(4),
      Seen.of(each(none, some(copy first))),
      [pick(chair, "Scope")],
      "",
    )
    expect chair.send(replacing) fails e and e.message.starts_with("Another chair")
    expect chair.send(Server.agendas.withdraw(Seen.of(first))) fails e
      and e.code == "changed_elsewhere"
    expect item_titles(chair, march(4)) == ["Inspection"]
  })
}

test "only a chair can change an agenda, and only until its day is over" {
  play(() => {
    hall = with_mixed_answers()
    scope = pick(hall.chair, "Scope")
    publish_picks(hall.chair, march(1), [copy scope])
    withdrawing = Server.agendas.withdraw(Seen.of(agenda(hall.chile(), march(1)) else never))
    expect publish_picks(hall.chile(), march(1), [copy scope]) fails e and e.kind is :forbidden
    expect hall.chile().send(withdrawing) fails e and e.kind is :forbidden
    wait(15h)
    expect publish_picks(hall.chair, march(1), [scope]) fails e
      and e.message.starts_with("That day has passed")
    expect hall.chair.send(withdrawing) fails e and e.message.starts_with("That day has passed")
  })
}

test "setting the time zone back doesn't reopen an agenda" {
  play(() => {
    chair = with_mixed_answers().chair
    scope = pick(chair, "Scope")
    for day in [1, 2] { publish_picks(chair, march(day), [copy scope]) }
    wait(3h)  // It's now the 2nd in Kiritimati, and still the 1st in the other zones here.
    for zone in ["Pacific/Kiritimati", "Pacific/Pago_Pago", "UTC"] {
      set_zone(chair, zone)
      kill()
      start([])
      withdrawing = Server.agendas.withdraw(Seen.of(agenda(chair, march(1)) else never))
      expect chair.send(withdrawing) fails e and e.message.starts_with("That day has passed")
      expect publish_picks(chair, march(1), [copy scope]) fails e
        and e.message.starts_with("That day has passed")
      publish_picks(chair, march(2), [copy scope])
    }

    expect chair.send(Server.agendas.published()).today == march(1)
  })
}

test "setting the time zone back frees a day that had no agenda" {
  play(() => {
    chair = with_mixed_answers().chair
    wait(16h)  // It's now the 2nd in UTC, and the evening of the 1st in Lima.
    set_zone(chair, "America/Lima")
    publish(chair, march(1), ["Scope"])
    chair.send(Server.agendas.withdraw(Seen.of(agenda(chair, march(1)) else never)))
    expect agenda(chair, march(1)) is none
  })
}

// ## Through the page

test "a delegate sees each agenda as it's published, with their own answers" with test_tabs {
  play(() => {
    hall = with_mixed_answers()
    tab = hall.chile().open_tab("/agenda")
    expect tab.is_visible("No agenda has been published for the days ahead.")
    publish(hall.chair, march(9), ["Catch limits"])
    publish(hall.chair, march(2), ["Scope"])
    wait(5s)
    expect tab.texts(css(".paper h2"))
      == ["Tuesday, March 2, 2027 tomorrow", "Tuesday, March 9, 2027"]
    expect tab.texts(css(".paper h3")) == ["Scope", "Catch limits"]
    expect tab.texts(css(".paper li p > :first-child"))
      == ["Article 1. Scope", "Article 2. Quotas", "Article 3. Transfers"]
    expect tab.texts(css(".paper .mark")) == ["Ready", "Word by Tue, Mar 2", "Word by Fri, Mar 5"]
    expect tab.count(css(".paper button")) == 0
  })
}

test "the chair is warned when an answer undercuts an agenda, and withdraws it" with test_tabs {
  play(() => {
    hall = with_mixed_answers()
    publish(hall.chair, march(9), ["Scope", "Catch limits"])
    tab = hall.chair.open_tab("/agenda")
    expect tab.count(css(".paper .alert")) == 0
    answer(hall.fiji(), "3", by(march(10)))
    wait(5s)
    expect tab.is_visible("Not everyone expects instructions on Article 3 by this day.")
    expect tab.texts(css(".paper .mark")) == ["Ready now", "From Tue, Mar 2", "From Wed, Mar 10"]

    tab.click("Withdraw the agenda for Tue, Mar 9")
    tab.click("Withdraw it")
    expect agenda(hall.chile(), march(9)) is none
  })
}

test "overdue word is flagged on an agenda, and left out of a new draft" with test_tabs {
  play(() => {
    chair = with_mixed_answers().chair
    publish(chair, march(6), ["Inspection"])
    wait(96h)
    tab = chair.open_tab("/agenda")
    expect tab.is_visible("Not everyone expects instructions on Article 4 by this day.")
    expect tab.texts(css(".paper .tone-overdue")) == ["Was due Thu, Mar 4"]
    tab.visit("/agenda/2027-03-05")
    expect tab.texts(css("form .item-summary b")) == ["Scope"]
    tab.visit("/agenda/2027-03-04")
    expect tab.is_visible("That day has passed, so its agenda can't be changed.")
  })
}

test "an agenda is filed under earlier days once its day is over" with test_tabs {
  play(() => {
    hall = with_mixed_answers()
    for day in 1..=3 { publish(hall.chair, march(day), ["Scope"]) }
    wait(48h)
    tab = hall.fiji().open_tab("/agenda")
    tab.click("Earlier days")
    expect tab.texts(css("main > .paper h2")) == ["Wednesday, March 3, 2027 today"]
    expect tab.texts(css("details h2")) == ["Tuesday, March 2, 2027", "Monday, March 1, 2027"]
  })
}

test "an agenda that an earlier time zone fixed is shown, but not offered for change"
    with test_tabs {
  play(() => {
    chair = with_mixed_answers().chair
    for day in [1, 2] { publish(chair, march(day), ["Scope"]) }
    wait(16h)
    set_zone(chair, "America/Lima")
    tab = chair.open_tab("/agenda")
    expect tab.texts(css("main > .paper h2"))[0] == "Monday, March 1, 2027 today"
    expect tab.texts(css(".paper button")) == ["Carry over", "Withdraw"]
      and tab.is_visible("Carry over from Mon, Mar 1")
      and tab.is_visible("Withdraw the agenda for Tue, Mar 2")
    tab.visit("/agenda/2027-03-01")
    expect tab.is_visible("That day has passed, so its agenda can't be changed.")
  })
}

test "a draft starts with what can open, and the chair orders and publishes it" with test_tabs {
  play(() => {
    hall = with_mixed_answers()
    tab = hall.chair.open_tab("/board?day=2027-03-09")
    tab.click("Draft the agenda")
    expect tab.texts(css("form .item-summary b")) == ["Scope", "Inspection", "Catch limits"]
    tab.click("Take off Inspection")
    tab.focus(css("form li:last-child button:first-of-type"))
    for key in ["space", "up", "space"] { tab.press(key) }
    tab.type("Note to delegations (optional)", "Room 4, from ten")
    expect agenda(hall.fiji(), march(9)) is none
    tab.click("Publish")
    expect item_titles(hall.fiji(), march(9)) == ["Catch limits", "Scope"]
    expect tab.address() == "/agenda" and tab.is_visible("Room 4, from ten")
    tab.click("Revise the agenda for Tue, Mar 9")
    expect tab.value("Note to delegations (optional)") == "Room 4, from ten"
  })
}

test "the chair is asked before opening something early, but only once" with test_tabs {
  play(() => {
    hall = with_mixed_answers()
    tab = hall.chair.open_tab("/agenda")
    tab.click("Draft tomorrow's")
    tab.click("Add Disputes")
    tab.click("Publish")
    expect tab.is_visible("Not everyone expects instructions on “Disputes” by that day.")
    expect agenda(hall.fiji(), march(2)) is none
    tab.click("Publish anyway")
    expect item_titles(hall.fiji(), march(2)) == ["Scope", "Disputes"]

    tab.click("Revise the agenda for Tue, Mar 2")
    tab.click("Take off Scope")
    tab.click("Publish")
    expect item_titles(hall.fiji(), march(2)) == ["Disputes"]
  })
}

test "a draft doesn't replace another chair's agenda without saying so" with test_tabs {
  play(() => {
    hall = with_mixed_answers()
    tab = invited("vice", :chair).0.open_tab("/agenda/2027-03-04")
    publish(hall.chair, march(4), ["Inspection"])
    wait(5s)
    expect tab.is_visible("This replaces version 1, which has “Inspection”.")
    tab.click("Publish")
    expect item_titles(hall.fiji(), march(4)) == ["Inspection"]
    tab.click("Publish")
    expect item_titles(hall.fiji(), march(4)) == ["Scope", "Inspection"]
  })
}

test "a draft doesn't replace another chair's note without showing it" with test_tabs {
  play(() => {
    chair = with_mixed_answers().chair
    publish(chair, march(4), ["Scope"])
    tab = invited("vice", :chair).0.open_tab("/agenda/2027-03-04")
    publish(chair, march(4), ["Scope"], "In Room 7")
    wait(5s)
    tab.click("Publish")
    expect tab.is_visible("In Room 7") and agenda(chair, march(4))?.note == "In Room 7"
  })
}

type Revision = add_note | reorder | add_to_bundle | retitle

test "whatever a colleague publishes, a draft shows all of it that delegations read"
    with test_tabs {
  play(() => {
    hall = with_mixed_answers()
    publish(hall.chair, march(9), ["Scope", "Catch limits"])
    drafter = invited("vice", :chair).0.open_tab("/agenda/2027-03-09")
    revise(hall.chair, each(Revision.add_note, :reorder, :add_to_bundle, :retitle))
    wait(5s)
    wording = hall.chile().open_tab("/agenda").texts(css(".note, h3, .paper li p > :first-child"))
    expect wording.size >= 5
    var unread = drafter.screen()
    for line in wording {
      expect unread.contains(line)
      unread = Text(unread.cut_text(line).1 else never)
    }
  })
}

// Publishes a new version for 9 March, which has Scope and Catch limits.
fn revise(chair: TestClient, revision: Revision) {
  match revision {
    :add_to_bundle => {
      saved = find_topic(chair, "Catch limits").bundle else never
      wider = Details { ..saved.details, article_ids: [2, 3, 4] }
      _ = chair.send(Server.bundles.change(saved.id, Edit.of(saved.details, wider)))
    }
    :retitle => set_heading(chair, 2, Heading { number: "2", title: "Caps" })
    else => {}
  }

  var picks: List<Pick> = [pick(chair, "Scope"), pick(chair, "Catch limits")]
  if revision is :reorder { picks.reverse() }
  note: Note = if revision is :add_note { "In Room 7" } else { "" }
  publish_picks(chair, march(9), picks, note)
}

test "a draft says so if a colleague withdraws the agenda that it began from" with test_tabs {
  play(() => {
    chair = with_mixed_answers().chair
    publish(chair, march(4), ["Scope"])
    tab = invited("vice", :chair).0.open_tab("/agenda/2027-03-04")
    chair.send(Server.agendas.withdraw(Seen.of(agenda(chair, march(4)) else never)))
    wait(5s)
    tab.click("Publish")
    expect tab.is_visible("This day has no published agenda.") and agenda(chair, march(4)) is none
  })
}

test "a glance at the board doesn't lose a draft" with test_tabs {
  play(() => {
    tab = with_mixed_answers().chair.open_tab("/agenda/2027-03-02")
    tab.click("Add Inspection")
    tab.click("Board")
    if tab.address() == "/board" { tab.back() }
    expect tab.texts(css("form .item-summary b")) == ["Scope", "Inspection"]
  })
}

type DraftEdit = add | take_off | reorder | write_note

// A test's tab says no when it's asked whether to leave. Its `reload` never asks, as a browser
// does.
test "no edit to a draft is lost by leaving, unless the chair agrees" with test_tabs {
  play(() => {
    tab = with_mixed_answers().chair.open_tab("/board?day=2027-03-04")
    tab.click("Draft the agenda")
    match each(DraftEdit.add, :take_off, :reorder, :write_note) {
      :add => tab.click("Add Disputes")
      :take_off => tab.click("Take off Scope")
      :reorder => {
        tab.focus("Move Inspection")
        for key in ["space", "up", "space"] { tab.press(key) }
      }
      :write_note => tab.type("Note to delegations (optional)", "Room 4")
    }

    drafted = (tab.texts(css("form .item-summary b")), tab.value("Note to delegations (optional)"))
    if each(false, true) { tab.back() } else { tab.click("Answers") }
    expect tab.address() == "/agenda/2027-03-04"
    expect (tab.texts(css("form .item-summary b")), tab.value("Note to delegations (optional)"))
      == drafted

    tab.set_allowed(:dialogs, true)
    tab.click("Board")
    expect tab.address() == "/board"
  })
}

test "the chair isn't asked about a draft that's untouched, or that they cancel" with test_tabs {
  play(() => {
    hall = with_mixed_answers()
    tab = hall.chair.open_tab("/agenda/2027-03-02")
    answer(hall.fiji(), "4", :ready)
    wait(5s)
    tab.click("Board")
    tab.click("Draft the agenda")
    tab.click("Take off Scope")
    tab.click("Cancel")
    expect tab.address() == "/agenda"
  })
}

test "an agenda is published once, even if the reply is lost" with test_tabs {
  play(() => {
    hall = with_mixed_answers()
    tab = hall.chair.open_tab("/agenda/2027-03-02")
    tab.set_network(:lost_reply(1))
    tab.click("Publish")
    wait(45s)
    expect agenda(hall.fiji(), march(2))?.version == 1 and tab.address() == "/agenda"
  })
}

test "the chair's printout of an agenda has none of the dates" with test_tabs {
  play(() => {
    chair = with_mixed_answers().chair
    publish(chair, march(4), ["Inspection"])
    tab = chair.open_tab("/agenda")
    expect tab.is_visible("From Thu, Mar 4")
    tab.set_printing(true)
    expect tab.is_visible("Article 4. Inspection") and not tab.is_visible("From Thu, Mar 4")
  })
}
