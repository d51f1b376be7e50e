import tasks
import test_tabs { css }
import server/scenarios { TestClient, anonymous, checkpoint, kill, start, wait }
import ../share/headings { Heading }
import ./account { mailed_code, signed_in, unseated }
import ./fixtures {
  answer, answering, by, chile_alone, find_article, find_person, january, lines, march, reseat,
  seat_in, seated, set_heading, set_zone, stances, with_no_answers,
}
import ./main { play }
import ./people
import ./reset
import ./survey { current, grid_row }

with scenarios

test "a delegation's answers are shared by its delegates, and by nobody else" {
  play(() => {
    hall = with_no_answers()
    _ = hall.chile().send(Server.answers.give(lines(hall.chile(), ["1", "3"]), :ready, ""))
    answer(hall.chile(), "2", by(march(4)))
    answer(hall.fiji(), "2", :no_concern)
    expect stances(seated(hall.chair, "carlos", "Chile"))
      == [:ready, by(march(4)), :ready, none, none]
    expect stances(hall.fiji()) == [none, :no_concern, none, none, none]

    hall.chile().send(Server.answers.clear(lines(hall.chile(), ["2", "3"])))
    expect stances(hall.chile()) == [:ready, none, none, none, none]
    expect stances(hall.fiji()) == [none, :no_concern, none, none, none]
  })
}

test "an answer that lists an article twice is refused" {
  play(() => {
    chile = with_no_answers().chile()
    line = copy lines(chile, ["1"]).value[0]
    seen = Seen.of(List.filled(each(2, 1_000), line))
    twice = "Article 1 is listed twice."
    expect chile.send(Server.answers.give(seen, :ready, "")) fails e and e.message == twice
    expect chile.send(Server.answers.clear(seen)) fails e and e.message == twice
    expect stances(chile)[0] is none
  })
}

test "neither the chair nor a stranger can answer" {
  play(() => {
    hall = with_no_answers()
    call = answering(hall.chile(), "1", :ready)
    expect hall.chair.send(call) fails e and e.message == "A chair can't answer for a delegation."
    expect unseated("mal").send(call) fails e and e.kind is :forbidden
    expect anonymous().send(call) fails e and e.kind is :signed_out
    expect stances(hall.chile())[0] is none
  })
}

test "word can be awaited today, but not on a day that has passed in the hall" {
  play(() => {
    hall = with_no_answers()
    set_zone(hall.chair, "Pacific/Fiji")
    answer(hall.chile(), "1", by(march(1)))
    wait(4h)  // It's now one in the afternoon in UTC, and after midnight in Fiji.
    expect answer(hall.chile(), "2", by(march(1))) fails e
      and e.message.starts_with("That day has passed.")
    answer(hall.chile(), "2", by(march(2)))
  })
}

test "of two colleagues who answer at once, one is saved and the other is told" {
  play(() => {
    hall = with_no_answers()
    colleagues = [hall.chile(), seated(hall.chair, "carlos", "Chile")]
    (seen, wanted) = (lines(hall.chile(), ["1"]), [Stance.ready, by(march(9))])
    replies = simulate(only: [], () => {
      tasks.map_index(2, i => colleagues[i].post_call(Server.answers.give(seen, wanted[i], "")))
    })

    winner = replies.find_where(reply => reply.status() == 200) else never
    expect stances(hall.chile())[0] == wanted[winner]
    expect replies[1 - winner].contains("changed since you saw it")
  })
}

test "an answer that's sent again after a crash doesn't undo a later one" {
  play(() => {
    hall = with_no_answers()
    (same_call, first) = (
      hall.chile().with_header("idempotency-key", "k1"),
      answering(hall.chile(), "1", by(march(4))),
    )
    saved = same_call.send(first)
    answer(hall.chile(), "1", :ready)
    kill()
    start([])
    expect same_call.send(first) == saved
    expect stances(hall.chile())[0] is some(:ready)
  })
}

test "several answers are saved together or not at all, whatever happens to the server" {
  play(() => {
    chile = with_no_answers().chile()
    same_call = chile.with_header("idempotency-key", "k1")
    giving = Server.answers.give(lines(chile, ["1", "3"]), :ready, "")
    _ = simulate(() => same_call.post_call(giving))
    expect stances(chile).count(stance => stance is not none) is 0 | 2
    _ = same_call.send(giving)
    expect stances(chile) == [:ready, none, :ready, none, none]
  })
}

test "nobody answers on an article that has been retitled or removed since they saw it" {
  play(() => {
    hall = with_no_answers()
    answer(hall.fiji(), "2", :ready)
    (on_scope, on_quotas) =
      (answering(hall.chile(), "1", :ready), answering(hall.chile(), "2", :ready))
    set_heading(hall.chair, 1, Heading { number: "1", title: "Whaling" })
    hall.chair.send(Server.articles.remove(Seen.of(find_article(hall.chair, 2))))
    expect hall.chile().send(on_scope) fails e and e.code == "changed_elsewhere"
    expect hall.chile().send(on_quotas) fails e and e.message == "That article has been removed."
  })
}

test "a delegate who has been moved can't answer from their old screen, or read it again" {
  play(() => {
    hall = with_no_answers()
    answer(hall.chile(), "2", by(march(4)))
    for_chile = answering(hall.chile(), "1", :ready)
    reseat(hall.chair, "carla", "Fiji")
    expect hall.chile().send(for_chile) fails e and e.code == "changed_elsewhere"
    expect stances(hall.chile()).all(stance => stance is none)
  })
}

// ## Through the page

test "a delegate gives each kind of answer, and sees them counted" with test_tabs {
  play(() => {
    hall = with_no_answers()
    answer(hall.fiji(), "5", :ready)
    tab = hall.chile().open_tab("/")
    tab.click("Ready on Article 1")
    tab.click("Ready on Article 4")
    tab.click("No concern on Article 3")
    tab.click("Awaiting… on Article 2")
    tab.type("We expect instructions by", "2028-03-04")
    tab.type("Remark for the chair (optional)", "After the election")
    tab.click("Save")

    expect tab.texts(css("td .mark"))
      == ["Ready", "Word by Sat, Mar 4, 2028", "No concern", "Ready", "Not answered"]
    expect tab.texts(css("td q")) == ["After the election"]
    expect tab.texts(css(".stats dt"))
      == ["Not answered", "Overdue", "Awaiting word", "Ready", "No concern"]
    expect tab.texts(css(".stats dd")) == ["1", "0", "1", "2", "1"]
    expect tab.texts(css("[aria-pressed=true]")) == ["Ready", "Awaiting…", "No concern", "Ready"]

    tab.click("Awaiting… on Article 2")
    expect tab.value("We expect instructions by") == "2028-03-04"
    expect tab.value("Remark for the chair (optional)") == "After the election"
  })
}

// Invites someone called Ann Rojas to sit with Chile.
fn ann_rojas(chair: TestClient, mailbox: Str) -> TestClient {
  since = checkpoint()
  chair.send(Server.people.invite("Ann Rojas", "{mailbox}@example.com", seat_in(chair, "Chile")))
  anonymous().send(Server.reset.set_password(mailed_code(mailbox, since), "a-password"))
  signed_in(mailbox)
}

test "two delegates with one name are told apart by address, which no other delegation is sent"
    with test_tabs {
  set_time_limit(2m)
  play(() => {
    hall = with_no_answers()
    answer(ann_rojas(hall.chair, "ann"), "1", :ready)
    answer(ann_rojas(hall.chair, "other"), "2", by(march(4)))
    authors = ["Ann Rojas (ann@example.com), ", "Ann Rojas (other@example.com), "]
    (ours, chairs) = (hall.chile().open_tab("/answers"), hall.chair.open_tab("/survey"))
    is_phone = each(false, true)
    if is_phone {
      for tab in [ours, chairs] { tab.resize(390, 740) }
    }

    for index, author in authors {
      expect ours.has_text(css("tbody tr:nth-child({index + 1})"), author)
      cell = css("{grid_row(index + 1)} td:nth-child(2)")
      if is_phone { chairs.tap(cell) } else { chairs.click(cell) }
      expect current(chairs).contains(author)
    }

    expect not ours.overflows_horizontally(css(".data-table"))

    theirs = hall.fiji().open_tab("/answers")
    theirs.visit("/agenda")
    expect theirs.received_text().contains("Quotas")
    for secret in ["Rojas", "ann@", "other@"] { expect not theirs.received_text().contains(secret) }
  })
}

test "an answer keeps its author's address after they've been moved and disabled" {
  play(() => {
    hall = with_no_answers()
    answer(hall.chile(), "1", :ready)
    reseat(hall.chair, "carla", none)
    carla = find_person(hall.chair, "carla")
    hall.chair.send(Server.people.set_disabled(carla.id, true))
    expect hall.chair.send(Server.people.withdraw(carla.id)) fails _
    line = copy lines(seated(hall.chair, "carlos", "Chile"), ["1"]).value[0]
    expect line.answer?.author_email == "carla@example.com"
  })
}

test "a delegate answers on several articles at once, and takes one back" with test_tabs {
  play(() => {
    hall = with_no_answers()
    tab = hall.chile().open_tab("/answers")
    for row in [2, 4] { tab.click(css("tbody tr:nth-child({row}) input")) }
    tab.click("Awaiting… on 2 selected articles")
    tab.type("We expect instructions by", "2027-03-04")
    tab.click("Save")
    expect stances(hall.chile()) == [none, by(march(4)), none, by(march(4)), none]

    tab.click(css("tbody tr:nth-child(4) input"))
    tab.click("Take back on 1 selected article")
    expect stances(hall.chile()) == [none, by(march(4)), none, none, none]
  })
}

test "word becomes overdue at midnight, on a screen that was left open" with test_tabs {
  play(() => {
    hall = with_no_answers()
    answer(hall.chile(), "1", by(march(1)))
    wait(14h + 50m)
    tab = hall.chile().open_tab("/answers")
    expect tab.is_visible("Word by Mon, Mar 1")
    wait(11m)
    expect tab.is_visible("Was due Mon, Mar 1")
    expect tab.texts(css(".stats dd")) == ["4", "1", "0", "0", "0"]
  })
}

test "a delegate is stopped once if a colleague has just answered" with test_tabs {
  play(() => {
    hall = with_no_answers()
    tab = seated(hall.chair, "carlos", "Chile").open_tab("/answers")
    tab.hide()
    answer(hall.chile(), "1", by(march(9)))
    tab.show()
    tab.click("Ready on Article 1")
    expect tab.has_text(css("body"), "has changed since")
      and stances(hall.chile())[0] == by(march(9))
    tab.click("Ready on Article 1")
    expect stances(hall.chile())[0] is some(:ready)
  })
}

test "an answer is saved without complaint, whatever the network does" with test_tabs {
  play(() => {
    tab = with_no_answers().chile().open_tab("/answers")
    tab.set_network(each(:lost_request(1), :lost_reply(1), :repeat(5s)))
    tab.click("Ready on Article 1")
    wait(45s)
    expect tab.texts(css("td .mark"))[0] == "Ready"
    expect not tab.has_text(css("body"), "changed since")
  })
}

test "a remark of 501 letters is refused and stays in the dialog, and one of 500 is saved"
    with test_tabs {
  play(() => {
    ann = chile_alone().chile()
    (tab, field) = (ann.open_tab("/answers"), "Remark for the chair (optional)")
    tab.click("Awaiting… on Article 3")
    tab.type("We expect instructions by", "2027-01-11")
    tab.type(field, "é".repeat(501))
    tab.click("Save")
    expect tab.has_text(css("dialog"), "Keep this to 500 characters.")
    expect tab.value(field) == "é".repeat(501) and stances(ann)[2] is none

    tab.type(field, "é".repeat(500))
    tab.click("Save")
    saved = copy lines(ann, ["3"]).value[0].answer else never
    expect saved.stance == by(january(11)) and saved.remark == "é".repeat(500)
  })
}
