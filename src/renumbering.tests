// An agenda keeps the numbers that it was published with, so whatever speaks of it has to use
// those.
import calls { Edit, Seen }
import test_tabs { css }
import server/scenarios { TestClient }
import ./agendas { Pick }
import ./answers
import ./articles
import ./carrying
import ./fixtures {
  Colleagues, answer, bundle, by_january, chile_alone, january, january_agenda, lines, pick,
  publish_in_january,
}
import ./main { play }
import ./state { Heading }

with scenarios

// Each article's id is the number that it starts with.
fn all_ready() -> Colleagues {
  chile = chile_alone("1 Scope\n2 Quotas\n3 Transfers")
  _ = chile.ann.send(Server.answers.give(lines(chile.ann, ["1", "2", "3"]), :ready, ""))
  chile
}

fn heading_of(chair: TestClient, id: Int) -> Heading {
  chair.send(Server.articles.list()).first_where(it => it.id == id)?.heading else never
}

fn set_heading(chair: TestClient, id: Int, heading: Heading) {
  _ = chair.send(Server.articles.change(id, Edit.of(heading_of(chair, id), heading)))
}

fn move_two_up(chair: TestClient) {
  set_heading(chair, 3, Heading { number: "4", title: "Transfers" })
  set_heading(chair, 2, Heading { number: "3", title: "Quotas" })
}

// Publishes a day's agenda again, with one more item.
fn add_item(chair: TestClient, day: Int, title: Str) {
  current = january_agenda(chair, day)
  picks = (current?.items else []).map(item => Pick { item }) + [pick(chair, title)]
  chair.send(Server.agendas.publish(january(day), Seen.of(current), picks, ""))
}

test "the warning on an agenda has that agenda's number, and the title if two share it"
    with test_tabs {
  play(() => {
    Colleagues { chair, ann, .. } = all_ready()
    publish_in_january(chair, 10, ["Scope", "Quotas", "Transfers"])
    publish_in_january(chair, 11, ["Transfers"])
    move_two_up(chair)
    add_item(chair, 11, "Quotas")
    answer(ann, "3", by_january(18))
    expect chair.open_tab("/agenda").texts(css(".paper .alert")) == [
      "Not everyone expects instructions on Article 2 by this day.",
      "Not everyone expects instructions on Article 3 (Quotas) by this day.",
    ]
  })
}

test "carrying over names what's on the chosen day as that day lists it" {
  play(() => {
    chair = all_ready().chair
    publish_in_january(chair, 9, ["Scope", "Quotas"])
    publish_in_january(chair, 10, ["Quotas", "Transfers"])
    move_two_up(chair)
    preview = Server.carrying.preview(january(9), january(10))
    expect chair.send(preview).skipped == ["2"]

    _ = bundle(chair, "Catches", [1, 2])
    expect chair.send(preview) fails e
      and e.message.starts_with("“Catches” has to go over whole, but Article 2 is on that day")
  })
}

test "an article that's drafted twice isn't mistaken for another with its number" {
  play(() => {
    chair = all_ready().chair
    publish_in_january(chair, 10, ["Quotas", "Transfers"])
    move_two_up(chair)
    expect add_item(chair, 10, "Quotas") fails e
      and e.message == "Article 3 (Quotas) is on this agenda twice."
  })
}
