// An agenda keeps the numbers that it was published with, so whatever speaks of it has to use
// those.
import test_tabs { css }
import time { Date }
import server/scenarios { TestClient, wait }
import ../share/headings { Heading, Title }
import ../share/numbering { ArticleNumber }
import ./agendas { Pick }
import ./articles
import ./carrying
import ./fixtures {
  Hall, agenda, answer, answer_all, bundle, by, chile_alone, find_article, january, pick, publish,
  publish_picks, set_heading,
}
import ./main { play }

with scenarios

fn all_ready() -> Hall {
  hall = chile_alone("1 Scope\n2 Quotas\n3 Transfers")
  answer_all(hall.chile(), :ready)
  hall
}

fn heading_of(chair: TestClient, id: Int) -> Heading { find_article(chair, id).heading }

fn move_two_up(chair: TestClient) {
  set_heading(chair, 3, Heading { number: "4", title: "Transfers" })
  set_heading(chair, 2, Heading { number: "3", title: "Quotas" })
}

// Publishes a day's agenda again, with one more item.
fn add_item(chair: TestClient, day: Date, title: Str) {
  kept = (agenda(chair, day)?.items else []).map(item => Pick { item })
  publish_picks(chair, day, kept + [pick(chair, title)])
}

test "the warning on an agenda has that agenda's number, and the title if two share it"
    with test_tabs {
  play(() => {
    hall = all_ready()
    (chair, ann) = (copy hall.chair, hall.chile())
    publish(chair, january(10), ["Scope", "Quotas", "Transfers"])
    publish(chair, january(11), ["Transfers"])
    move_two_up(chair)
    add_item(chair, january(11), "Quotas")
    answer(ann, "3", by(january(18)))
    expect chair.open_tab("/agenda").texts(css(".paper .alert")) == [
      "Not everyone expects instructions on Article 2 by this day.",
      "Not everyone expects instructions on Article 3 (Quotas) by this day.",
    ]
  })
}

test "carrying over names what's on the chosen day as that day lists it" {
  play(() => {
    chair = all_ready().chair
    publish(chair, january(9), ["Scope", "Quotas"])
    publish(chair, january(10), ["Quotas", "Transfers"])
    move_two_up(chair)
    preview = Server.carrying.preview(january(9), january(10))
    expect chair.send(preview).skipped == ["2"]

    _ = bundle(chair, "Catches", [1, 2])
    expect chair.send(preview) fails e
      and e.message.starts_with("“Catches” has to go over whole, but Article 2 is on that day")
  })
}

test "what's skipped in carrying over has its title, if that day lists its number twice"
    with test_tabs {
  play(() => {
    chair = all_ready().chair
    publish(chair, january(9), ["Scope", "Quotas"])
    publish(chair, january(10), ["Transfers"])
    move_two_up(chair)
    add_item(chair, january(10), "Quotas")
    tab = chair.open_tab("/agenda")
    tab.click("Carry over from Sat, Jan 9")
    expect tab.texts(css("dialog li b")) == ["Scope"]
    expect tab.is_visible("Skipped, as on that day already: Article 3 (Quotas).")

    tab.click("Publish")
    expect tab.texts(css(".paper:last-of-type li p > :first-child"))
      == ["Article 1. Scope", "Article 3. Transfers", "Article 3. Quotas"]
  })
}

test "an article that's drafted twice isn't mistaken for another with its number" {
  play(() => {
    chair = all_ready().chair
    publish(chair, january(10), ["Quotas", "Transfers"])
    move_two_up(chair)
    expect add_item(chair, january(10), "Quotas") fails e
      and e.message == "Article 3 (Quotas) is on this agenda twice."
  })
}

// ## Whatever the chair renumbers

// With few numbers, an article often gets one that another had.
type Id = Int where 1 <= it <= 3
type Number = Int where 1 <= it <= 4

data Edition { id: Id, number: Number, is_retitled: Bool, then_adds: Id? }

test "a warning names just the articles that are marked as waiting, in that agenda's words" (
  editions: [Edition; 8],
) with test_tabs {
  play(() => {
    hall = all_ready()
    (chair, ann) = (copy hall.chair, hall.chile())
    publish(chair, january(10), ["Quotas"])
    var listed: List<(Int, Heading)> = [(2, heading_of(chair, 2))]
    for index, edition in editions {
      number = ArticleNumber.of("{edition.number}") else never
      title = if edition.is_retitled {
        Title.of("Draft {index}") else never
      } else {
        heading_of(chair, edition.id).title
      }

      if not chair.send(Server.articles.list()).any(it => it.heading.number == number) {
        set_heading(chair, edition.id, Heading { number, title })
      }

      if edition.then_adds is some(id) and not listed.any(it => it.0 == id) {
        add_item(chair, january(10), heading_of(chair, id).title)
        listed.push((id, heading_of(chair, id)))
      }
    }

    tab = chair.open_tab("/agenda")
    var waiting = List<Int>()
    for id in [2, 1, 3] {
      answer(ann, heading_of(chair, id).number, by(january(18)))
      waiting.push(id)
      wait(3s)
      late = listed.filter(it => waiting.has(it.0)).map(it => copy it.1)
      expect tab.texts(css(".paper li p:has(.tone-awaiting) > :first-child"))
        == late.map(it => "Article {it.number}. {it.title}")

      names = late.map(heading => {
        is_shared = listed.count(it => it.1.number == heading.number) > 1
        if is_shared { "{heading.number} ({heading.title})" } else { "{heading.number}" }
      })

      noun = if names.size == 1 { "Article" } else { "Articles" }
      expect tab.texts(css(".paper .alert"))
        == ["Not everyone expects instructions on {noun} {names.join(", ")} by this day."]
    }
  })
}
