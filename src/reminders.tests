import calls { Edit, Seen }
import tasks
import test_tabs { css }
import server/scenarios {
  Checkpoint, TestClient, checkpoint, kill, last_as_reply, move_clock, set_peer, start, wait,
}
import ./absence { open_list, outcome, tick }
import ./fixtures {
  answer, conclude, find_delegation, find_person, january, mark_absent, reseat,
  seat_two_who_cant_sign_in, seated, set_clock, waiting_on_nauru,
}
import ./main { play, usual_settings }
import ./state { Name }
import ./people { invited }
import ./survey

with scenarios

fn reminding(chair: TestClient, names: [Str]) -> calls.ExportCall<List<Report>> {
  Server.reminders.send(names.map(name => find_delegation(chair, name).id))
}

fn send_reminders(chair: TestClient, names: [Str]) -> List<(Text, Outcome)> {
  chair.send(reminding(chair, names)).map(it => (copy it.delegation, it.outcome))
}

fn reminded_at(chair: TestClient) -> List<Moment?> {
  chair.send(Server.survey.all()).delegations.map(it => it.reminded_at)
}

// Returns the name in the address of each mail, once those that can go have gone.
fn recipients(since: Checkpoint) -> List<Text> {
  wait(20s)
  since.outgoing_calls("MAIL").map(sent => Text(sent.text.cut('@').0.replace("MAIL ", ""))).sorted()
}

fn mail_to(name: Str, since: Checkpoint) -> List<Text> {
  body = last_as_reply(since.outgoing_calls("MAIL {name}@example.com")).body
  body.lines().filter(line => not line.is_blank()).map(line => Text(line))
}

test "each delegate who can sign in gets a mail of their own, at most once in six hours" {
  play(() => {
    chair = waiting_on_nauru().chair
    _ = seated(chair, "noah", "Nauru")
    seat_two_who_cant_sign_in(chair, "Nauru")
    chair.send(Server.delegations.add("Tuvalu"))
    colleague = invited("cleo", :chair).0

    set_clock(january(9), "09:00")
    since = checkpoint()
    expect send_reminders(chair, ["Tuvalu", "Nauru", "Fiji", "Chile", "Nauru"]) == [
      ("Chile", :owes_nothing),
      ("Fiji", :owes_nothing),
      ("Nauru", :reminded),
      ("Tuvalu", :nobody_to_mail),
    ]
    expect recipients(since) == ["nina", "noah"]
    for (name, other) in [("nina", "noah"), ("noah", "nina")] {
      expect mail_to(name, since) == [
        "The chair is waiting for answers from Nauru.",
        "Missing: 4",
        "Overdue: none",
        "Answer here: https://app.example/answers",
      ]
      expect not since.outgoing_calls("MAIL {name}@")[0].contains(other)
    }

    [none, none, some(first), none] = reminded_at(chair) else panic("just Nauru was reminded")
    set_clock(january(9), "14:59")
    expect send_reminders(colleague, ["Nauru"]) == [("Nauru", :too_soon)]
    expect recipients(since).size == 2 and reminded_at(chair)[2] == first

    move_clock(first + 6h - Clock.now())
    expect send_reminders(colleague, ["Nauru"]) == [("Nauru", :reminded)]
    expect recipients(since) == ["nina", "nina", "noah", "noah"]
  })
}

test "neither an answer, an absence nor a restart lets a delegation be reminded sooner" {
  play(() => {
    hall = waiting_on_nauru()
    (chair, nauru) = (copy hall.chair, hall.nauru())
    _ = send_reminders(chair, ["Nauru"])
    answer(nauru, "1", :ready)
    mark_absent(chair, ["Nauru"])
    kill()
    start([])
    expect send_reminders(chair, ["Nauru"]) == [("Nauru", :too_soon)]
  })
}

// It's 13 January, Article 4 is concluded, and Nauru is absent.
fn on_the_thirteenth() -> TestClient {
  chair = waiting_on_nauru().chair
  set_clock(january(13), "09:00")
  conclude(chair, "Inspection")
  mark_absent(chair, ["Nauru"])
  chair
}

test "a mail counts what's owed on open articles, and tells only an absent delegation of absence" {
  play(() => {
    (chair, since) = (on_the_thirteenth(), checkpoint())
    _ = send_reminders(chair, ["Chile", "Nauru"])
    expect recipients(since) == ["carla", "nina"]
    expect mail_to("carla", since) == [
      "The chair is waiting for answers from Chile.",
      "Missing: none",
      "Overdue: 1",
      "Answer here: https://app.example/answers",
    ]
    expect mail_to("nina", since) == [
      "The chair is waiting for answers from Nauru.",
      "Missing: 3",
      "Overdue: none",
      "Nauru is marked absent. The conference may go on without you until you answer something.",
      "Answer here: https://app.example/answers",
    ]
  })
}

test "a waiting mail isn't sent to someone who has lost the seat or been disabled, and others go" {
  play(() => {
    (chair, since) = (on_the_thirteenth(), checkpoint())
    set_peer("smtp", :down)
    _ = send_reminders(chair, ["Chile", "Nauru"])
    wait(1m)
    match each("moved", "unseated", "disabled", "removed") {
      "moved" => reseat(chair, "nina", "Fiji")
      "unseated" => reseat(chair, "nina", none)
      "disabled" => chair.send(Server.people.set_disabled(find_person(chair, "nina").id, true))
      else => chair.send(Server.delegations.remove(Seen.of(find_delegation(chair, "Nauru"))))
    }

    kill()
    start([])
    set_peer("smtp", :ok)
    wait(30m)
    expect recipients(since) == ["carla"]
  })
}

test "of two chairs who remind a delegation at once, one sends the mail and the other is told" {
  play(() => {
    chair = waiting_on_nauru().chair
    (chairs, call) = ([copy chair, invited("cleo", :chair).0], reminding(chair, ["Nauru"]))
    since = checkpoint()
    replies = simulate(only: [], () => tasks.map_index(2, i => chairs[i].post_call(call)))
    expect replies.count(it => it.contains("too_soon")) == 1 and recipients(since) == ["nina"]
  })
}

test "if mail isn't set up, a reminder is refused, and none is recorded" {
  play(() => {
    (chair, since) = (waiting_on_nauru().chair, checkpoint())
    start([each("SMTP=", "MAIL_FROM=", "SITE_URL=")])
    expect send_reminders(chair, ["Nauru"]) fails e
      and e.message == "This site can't send email yet."
    expect reminded_at(chair) == [none, none, none]
    start(usual_settings())
    expect recipients(since).is_empty()
  })
}

test "a mail goes out whatever its delegation is called" {
  play(() => {
    (chair, since) = (waiting_on_nauru().chair, checkpoint())
    name: Name = each("Côte d’Ivoire", "Nauru\r\nBcc: eve@example.com\r\n.\r\n")
    _ = chair.send(
      Server.delegations.rename(find_delegation(chair, "Nauru").id, Edit.of("Nauru", name))
    )
    _ = send_reminders(chair, [name])
    expect recipients(since) == ["nina"] and mail_to("nina", since)[0].contains(name.lines()[0])
  })
}

test "a delegate can't remind anyone" {
  play(() => {
    (hall, since) = (waiting_on_nauru(), checkpoint())
    expect hall.chile().send(reminding(hall.chair, ["Nauru"])) fails e and e.kind is :forbidden
    expect recipients(since).is_empty() and reminded_at(hall.chair) == [none, none, none]
  })
}

// ## Through the page

test "the chair is told who was reminded, who was skipped and why, and sees when" with test_tabs {
  play(() => {
    chair = waiting_on_nauru().chair
    chair.send(Server.delegations.add("Tuvalu"))
    (tab, since) = (open_list(chair), checkpoint())
    expect tab.is_disabled("Remind")
    tab.click("Select all rows shown")
    tab.set_network(each(:ok, :lost_reply(1)))
    tab.click("Remind")
    expect recipients(since) == ["nina"]
    expect outcome(tab) == [
      "Reminded: Nauru.",
      "Skipped, with nothing owed: Chile and Fiji.",
      "Skipped, with nobody to mail: Tuvalu.",
    ]
    [nauru, "Never", "Never", "Never"] = tab.texts(css("td:last-child")) else panic("just Nauru")
    expect nauru.starts_with("Jan 9, 2027, 8:00")

    tick(tab, ["Nauru"])
    tab.click("Remind")
    expect outcome(tab) == ["Skipped, as reminded less than six hours ago: Nauru."]
  })
}

test "the chair is told if mail isn't set up, and the ticks stay" with test_tabs {
  play(() => {
    chair = waiting_on_nauru().chair
    start(["MAIL_FROM="])
    tab = open_list(chair)
    tick(tab, ["Nauru"])
    tab.click("Remind")
    expect tab.has_text(css("body"), "This site can't send email yet.")
    expect outcome(tab).is_empty() and tab.is_checked("Select Nauru")
  })
}
