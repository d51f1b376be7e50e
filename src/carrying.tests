import calls { Edit, Seen }
import tasks
import test_tabs { BrowserTab, css }
import server/scenarios { TestClient, kill, start, wait }
import ../share/headings { Heading }
import ./bundles { Details }
import ./fixtures {
  agenda, answer, bundle, by, carrying_over, conclude, find_article, find_topic, january, lines,
  mark_absent, publish, publish_picks, set_clock, set_heading, set_zone, topics, with_todays_agenda,
}
import ./answers
import ./main { play }
import ./people { invited }

with scenarios

// Returns each item as its title and its articles' numbers.
fn listing(reader: TestClient, day: Date) -> List<Text> {
  items = agenda(reader, day)?.items else []
  items.map(item => "{item.title} {item.articles.map(it => Text(it.heading.number)).join(",")}")
}

fn carry(chair: TestClient, source_day: Date, day: Date) {
  chair.send(carrying_over(chair, source_day, day))
}

// Returns the reason, which has to be the same whether the chair looks first or just confirms.
fn refusal(chair: TestClient, source_day: Date, day: Date) -> Text {
  before = chair.send(Server.agendas.published())
  _ = chair.send(Server.carrying.preview(source_day, day)) catch shown {
    seen = Seen<Plan?>.of(none)
    expect chair.send(Server.carrying.carry_over(source_day, day, seen, [])) fails e
      and e.kind is :invalid
      and e.message == shown.message
    expect chair.send(Server.agendas.published()) == before
    return "{shown.message}"
  }

  panic("it wasn't refused")
}

fn quotas(chair: TestClient) -> bundles.Bundle { find_topic(chair, "Quotas").bundle else never }

fn set_quotas(chair: TestClient, article_ids: List<Int>) {
  saved = quotas(chair)
  change = Edit.of(saved.details, Details { ..saved.details, article_ids })
  _ = chair.send(Server.bundles.change(saved.id, change))
}

const all_three: List<Text> = ["Inspection 5", "Quotas 2,3,4", "Objective 1"]
const all_done = "There's nothing to carry over. It has all been concluded or removed."
const all_there = "There's nothing to carry over. What's unfinished is on that day already."
const too_late = "That day has passed, so its agenda can't be changed."
const not_later = "Choose a day that's later than this agenda's own."

test "what's unfinished makes a new agenda with no note, and the old one stays as it was" {
  play(() => {
    hall = with_todays_agenda()
    todays = agenda(hall.chile(), january(11))
    conclude(hall.chair, "Inspection")
    carry(hall.chair, january(11), january(12))
    expect listing(hall.chile(), january(12)) == ["Quotas 2,3,4", "Objective 1"]
    expect agenda(hall.chile(), january(12)) is some(made) and made.version == 1 and made.note == ""
    expect agenda(hall.chile(), january(11)) == todays and todays?.version == 1
  })
}

test "it goes ahead of a day's own items, skips what's there, and only goes once" {
  play(() => {
    chair = with_todays_agenda().chair
    publish(chair, january(12), ["Disputes", "Objective"], "Room 4")
    carry(chair, january(11), january(12))
    expect listing(chair, january(12))
      == ["Inspection 5", "Quotas 2,3,4", "Disputes 6", "Objective 1"]
    expect refusal(chair, january(11), january(12)) == all_there
    expect agenda(chair, january(12)) is some(made) and made.version == 2 and made.note == "Room 4"
  })
}

test "an item goes over as it's now split and titled" {
  play(() => {
    chair = with_todays_agenda().chair
    todays = agenda(chair, january(11))
    set_quotas(chair, [2, 4])
    set_heading(chair, 1, Heading { number: "1", title: "Purpose" })
    carry(chair, january(11), january(14))
    expect listing(chair, january(14)) == ["Inspection 5", "Quotas 2,4", "Transfers 3", "Purpose 1"]
    expect agenda(chair, january(14))?.items[3].articles[0].heading.title == "Purpose"
    expect agenda(chair, january(11)) == todays and listing(chair, january(11)) == all_three
  })
}

test "an item's parts go by the numbers that they have now, without those that are finished" {
  play(() => {
    chair = with_todays_agenda().chair
    chair.send(Server.bundles.dissolve(Seen.of(quotas(chair))))
    set_heading(chair, 2, Heading { number: "10", title: "Catches" })
    if each(false, true) {
      conclude(chair, "Transfers")
    } else {
      chair.send(Server.articles.remove(Seen.of(find_article(chair, 3))))
      chair.send(Server.articles.add("3 Transfers"))
    }

    carry(chair, january(11), january(12))
    expect listing(chair, january(12))
      == ["Inspection 5", "Reserves 4", "Catches 10", "Objective 1"]
  })
}

test "an earlier day's business goes to today but not to yesterday, and outlasts a restart" {
  play(() => {
    chair = with_todays_agenda().chair
    earlier = agenda(chair, january(11))
    set_clock(january(13), "09:00")
    expect refusal(chair, january(11), january(12)) == too_late
    carry(chair, january(11), january(13))
    kill()
    start([])
    expect listing(chair, january(13)) == all_three and agenda(chair, january(11)) == earlier
  })
}

test "nothing goes to the agenda's own day, or once it's all concluded or removed" {
  play(() => {
    chair = with_todays_agenda().chair
    expect refusal(chair, january(11), january(11)) == not_later
    for title in ["Quotas", "Inspection"] { conclude(chair, title) }
    chair.send(Server.articles.remove(Seen.of(find_article(chair, 1))))
    expect refusal(chair, january(11), january(12)) == all_done
      and agenda(chair, january(12)) is none

    chair.send(Server.articles.reopen(Seen.of(find_article(chair, 3))))
    carry(chair, january(11), january(12))
    expect listing(chair, january(12)) == ["Transfers 3"]
  })
}

test "only a chair can carry over, and only from an agenda whose day has come" {
  play(() => {
    hall = with_todays_agenda()
    expect hall.chile().send(carrying_over(hall.chair, january(11), january(12))) fails e
      and e.kind is :forbidden
    expect hall.chile().send(Server.carrying.preview(january(11), january(12))) fails e
      and e.kind is :forbidden
    expect agenda(hall.chair, january(12)) is none

    publish(hall.chair, january(15), ["Disputes"])
    expect refusal(hall.chair, january(15), january(16))
      == "An agenda can't be carried over until its day has come."
    expect refusal(hall.chair, january(10), january(16)) == "This agenda has been withdrawn."
    set_clock(january(15), "00:01")
    carry(hall.chair, january(15), january(16))
    expect listing(hall.chile(), january(16)) == ["Disputes 6"]
  })
}

test "an agenda that an earlier time zone fixed can be carried over from, but not to" {
  play(() => {
    chair = with_todays_agenda().chair
    publish(chair, january(12), ["Disputes"])
    set_clock(january(13), "01:00")
    set_zone(chair, "America/Lima")
    expect refusal(chair, january(11), january(12)) == too_late
    carry(chair, january(12), january(13))
    expect listing(chair, january(13)) == ["Disputes 6"]
  })
}

test "an article that has since been bundled brings its whole bundle, and brings it once" {
  play(() => {
    chair = with_todays_agenda().chair
    _ = bundle(chair, "Control", [1, 5, 6])
    carry(chair, january(11), january(12))
    expect listing(chair, january(12)) == ["Control 1,5,6", "Quotas 2,3,4"]
  })
}

test "what's on the day already is skipped, however it has been bundled since" {
  play(() => {
    chair = with_todays_agenda().chair
    publish(chair, january(12), ["Quotas"])
    set_quotas(chair, each([2, 4], [2, 3, 4, 6]))
    carry(chair, january(11), january(12))
    expect listing(chair, january(12)) == ["Inspection 5", "Objective 1", "Quotas 2,3,4"]
  })
}

test "nothing goes over if the day has just part of a bundle that has to" {
  play(() => {
    chair = with_todays_agenda().chair
    publish(chair, january(12), ["Disputes"])
    set_quotas(chair, [2, 3, 4, 6])
    expect refusal(chair, january(11), january(12))
      .starts_with("“Quotas” has to go over whole, but Article 6 is on")
  })
}

test "something that can't open on that day only goes over if the chair says so" {
  play(() => {
    hall = with_todays_agenda()
    answer(hall.fiji(), "3", by(january(14)))
    hall.chile().send(Server.answers.clear(lines(hall.chile(), ["1"])))
    plan = hall.chair.send(Server.carrying.preview(january(11), january(12)))
    expect plan.early.map(it => copy it.title) == ["Quotas", "Objective"]
    for insisted in [plan.early[..0], plan.early[..1], plan.early[1..]] {
      call =
        Server.carrying.carry_over(january(11), january(12), Seen.of(some(copy plan)), insisted)
      expect hall.chair.send(call) fails e and e.message.starts_with("Not everyone expects")
    }

    hall.chair.send(
      Server.carrying.carry_over(january(11), january(12), Seen.of(some(copy plan)), plan.early)
    )
    expect listing(hall.chile(), january(12)) == all_three

    mark_absent(hall.chair, ["Chile"])
    carry(hall.chair, january(11), january(14))
    expect listing(hall.chile(), january(14)) == all_three
  })
}

type Meanwhile = concluded | rebundled | put_off | source_revised | day_published

test "nothing is published that the chair wasn't shown" {
  play(() => {
    hall = with_todays_agenda()
    confirming = carrying_over(hall.chair, january(11), january(12))
    match each(Meanwhile.concluded, :rebundled, :put_off, :source_revised, :day_published) {
      :concluded => conclude(hall.chair, "Inspection")
      :rebundled => set_quotas(hall.chair, [2, 3, 4, 6])
      :put_off => answer(hall.fiji(), "5", by(january(20)))
      :source_revised => publish(hall.chair, january(11), ["Disputes"])
      :day_published => publish(hall.chair, january(12), ["Disputes"])
    }

    before = agenda(hall.chair, january(12))
    expect hall.chair.send(confirming) fails e and e.code == "changed_elsewhere"
    expect agenda(hall.chair, january(12)) == before
  })
}

test "of two chairs who carry over at once, one does it and the other is told" {
  play(() => {
    chairs = [with_todays_agenda().chair, invited("vice", :chair).0]
    requests = chairs.map(chair => chair.new_call(carrying_over(chair, january(11), january(12))))
    replies = simulate(only: [], () => tasks.map_index(2, i => requests[i].send()))
    winner = replies.find_where(reply => reply.status() == 200) else never
    expect replies[1 - winner].contains("nothing to carry over")
    expect listing(chairs[0], january(12)) == all_three
      and agenda(chairs[0], january(12))?.version == 1
  })
}

// ## Through the page

const from_the_11th = "Carry over from Mon, Jan 11"

fn open_dialog(chair: TestClient) -> BrowserTab {
  tab = chair.open_tab("/agenda")
  tab.click(from_the_11th)
  tab
}

fn going(tab: BrowserTab) -> List<Text> { tab.texts(css("dialog li b")) }

fn marked_early(tab: BrowserTab) -> List<Text> { tab.texts(css("dialog li:has(.badge) b")) }

// What the dialog says under the day, apart from the items.
fn remarks(tab: BrowserTab) -> List<Text> { tab.texts(css("dialog [aria-live] p")) }

test "the chair is offered tomorrow, is shown what will go, and confirms" with test_tabs {
  play(() => {
    hall = with_todays_agenda()
    conclude(hall.chair, "Inspection")
    tab = open_dialog(hall.chair)
    expect tab.value("To") == "2027-01-12" and going(tab) == ["Quotas", "Objective"]
    expect tab.texts(css("dialog .aside")) == ["Articles 2, 3, 4", "Article 1"]
    expect remarks(tab) == ["That day has no agenda yet."]
      and agenda(hall.chair, january(12)) is none
    tab.click("Publish")
    expect tab.count(css("dialog")) == 0
      and tab.is_visible("The agenda for Tue, Jan 12 is published.")

    reader = hall.chile().open_tab("/agenda")
    expect reader.texts(css(".paper h2, .paper .note, .paper h3")) == [
      "Monday, January 11, 2027 today", "Room 2", "Inspection", "Quotas", "Objective",
      "Tuesday, January 12, 2027 tomorrow", "Quotas", "Objective",
    ]
  })
}

test "the dialog follows the day, and says what's skipped, what comes along and why nothing can go"
    with test_tabs {
  play(() => {
    chair = with_todays_agenda().chair
    publish(chair, january(14), ["Objective"])
    _ = bundle(chair, "Control", [5, 6])
    tab = open_dialog(chair)
    expect going(tab) == ["Control", "Quotas", "Objective"]
    for (day, reason) in [("2027-01-11", not_later), ("", "Choose a day.")] {
      tab.type("To", day)
      expect remarks(tab) == [reason] and going(tab).is_empty() and tab.is_disabled("Publish")
    }

    tab.type("To", "2027-01-14")
    expect going(tab) == ["Control", "Quotas"]
    expect remarks(tab) == [
      "Since bundled with these, so going too: Article 6.",
      "Skipped, as on that day already: Article 1.",
      "That day has version 1. Its 1 item will come after these.",
    ]

    tab.click("Publish")
    expect listing(chair, january(14)) == ["Control 5,6", "Quotas 2,3,4", "Objective 1"]
    tab.click(from_the_11th)
    expect tab.value("To") == "2027-01-12"
    tab.type("To", "2027-01-14")
    expect remarks(tab) == [all_there] and tab.is_disabled("Publish")
  })
}

test "an agenda under earlier days is offered today" with test_tabs {
  play(() => {
    chair = with_todays_agenda().chair
    set_clock(january(13), "09:00")
    tab = chair.open_tab("/agenda")
    tab.click("Earlier days")
    tab.click(from_the_11th)
    expect tab.value("To") == "2027-01-13"
    tab.type("To", "2027-01-12")
    expect remarks(tab) == [too_late] and tab.is_disabled("Publish")
    tab.type("To", "2027-01-13")
    tab.click("Publish")
    expect listing(chair, january(13)) == all_three
    expect tab.texts(css("main > .paper h2")) == ["Wednesday, January 13, 2027 today"]
  })
}

test "only a chair is offered it, and only once an agenda's day has come" with test_tabs {
  play(() => {
    hall = with_todays_agenda()
    publish(hall.chair, january(15), ["Disputes"])
    buttons = css("button", text: "Carry over")
    for (day, offered) in [(11, 1), (14, 1), (15, 2)] {
      set_clock(january(day), "12:00")
      (chairs, delegates) = (hall.chair.open_tab("/agenda"), hall.chile().open_tab("/agenda"))
      if day > 11 {
        for tab in [chairs, delegates] { tab.click("Earlier days") }
      }

      expect chairs.count(buttons) == offered and delegates.count(buttons) == 0
      expect chairs.is_visible("Carry over from Fri, Jan 15") == (day == 15)
    }
  })
}

test "the chair is asked before something goes over early" with test_tabs {
  play(() => {
    hall = with_todays_agenda()
    answer(hall.fiji(), "3", by(january(14)))
    tab = open_dialog(hall.chair)
    expect marked_early(tab) == ["Quotas"]
    tab.click("Publish")
    expect tab.is_visible("Not everyone expects instructions on “Quotas” by that day.")
    tab.press("escape")
    expect agenda(hall.chair, january(12)) is none
    tab.click("Publish")
    tab.click("Publish anyway")
    expect listing(hall.chile(), january(12)) == all_three

    tab.click(from_the_11th)
    tab.type("To", "2027-01-14")
    tab.click("Publish")
    expect listing(hall.chile(), january(14)) == all_three
  })
}

test "insisting doesn't cover something that's put off while the chair decides" with test_tabs {
  play(() => {
    hall = with_todays_agenda()
    answer(hall.fiji(), "3", by(january(14)))
    tab = open_dialog(hall.chair)
    tab.click("Publish")
    answer(hall.fiji(), "5", by(january(14)))
    wait(5s)
    tab.click("Publish anyway")
    expect agenda(hall.chair, january(12)) is none
    expect marked_early(tab) == ["Inspection", "Quotas"]
  })
}

test "a press is stopped once if a colleague has changed what would go" with test_tabs {
  play(() => {
    chair = with_todays_agenda().chair
    tab = open_dialog(invited("vice", :chair).0)
    publish(chair, january(12), ["Quotas"], "Room 4")
    wait(5s)
    expect going(tab) == ["Inspection", "Objective"]
    tab.click("Publish")
    expect listing(chair, january(12)) == ["Quotas 2,3,4"]
    tab.click("Publish")
    expect listing(chair, january(12)) == ["Inspection 5", "Objective 1", "Quotas 2,3,4"]
  })
}

test "an open dialog follows midnight, and a refusal that no longer applies goes" with test_tabs {
  play(() => {
    chair = with_todays_agenda().chair
    publish(chair, january(12), ["Inspection", "Quotas", "Objective"])
    set_clock(january(11), "23:58")
    tab = open_dialog(chair)
    expect remarks(tab) == [all_there]
    publish(chair, january(12), ["Disputes"])
    wait(20m)
    expect tab.value("To") == "2027-01-12" and going(tab) == ["Inspection", "Quotas", "Objective"]
  })
}

test "a press that beats the new day's list only works if that list is the same" with test_tabs {
  play(() => {
    chair = with_todays_agenda().chair
    is_same = each(false, true)
    if not is_same { publish(chair, january(14), ["Quotas"]) }
    tab = open_dialog(chair)
    tab.set_network(:late_request(5s), only: "carrying/preview")
    tab.type("To", "2027-01-14")
    expect going(tab) == ["Inspection", "Quotas", "Objective"]
    tab.click("Publish")
    wait(30s)
    expect listing(chair, january(14)) == if is_same { all_three } else { ["Quotas 2,3,4"] }
    expect agenda(chair, january(12)) is none
  })
}

test "business is carried over once, even if the reply is lost" with test_tabs {
  play(() => {
    chair = with_todays_agenda().chair
    tab = open_dialog(chair)
    tab.set_network(:lost_reply(1))
    tab.click("Publish")
    wait(45s)
    expect agenda(chair, january(12))?.version == 1 and tab.count(css("dialog")) == 0
  })
}

test "it takes two presses of Enter, Escape backs out, and the focus comes back" with test_tabs {
  play(() => {
    chair = with_todays_agenda().chair
    tab = chair.open_tab("/agenda")
    tab.press_in(from_the_11th, "enter")
    expect tab.is_focused("To")
    tab.press("escape")
    expect tab.is_focused(from_the_11th) and agenda(chair, january(12)) is none
    for _ in 0..2 { tab.press("enter") }
    expect tab.is_focused(from_the_11th) and listing(chair, january(12)) == all_three
  })
}

test "a long list leaves the day and the buttons in view on a phone" with test_tabs {
  set_time_limit(2m)
  play(() => {
    hall = with_todays_agenda()
    titles = List.filled_by(30, i => "Subject {i + 7}")
    hall.chair.send(Server.articles.add(List.filled_by(30, i => "{i + 7} {titles[i]}").join("\n")))
    picks = topics(hall.chair).map(topic => Pick { item: topic.item, is_forced: true })
    publish_picks(hall.chair, january(11), picks)
    tab = hall.chair.open_tab("/agenda")
    tab.resize(390, 740)
    tab.click(from_the_11th)
    expect going(tab).size == 34 and tab.is_visible("34 items will go over")
    expect not tab.overflows_horizontally(css("dialog"))
    for control in ["To", "Publish", "Cancel"] {
      box = tab.bounding_box(control)
      expect 0.0 < box.y and box.y + box.height < 740.0
    }
  })
}
