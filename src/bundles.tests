import tasks
import test_tabs { BrowserTab, css }
import server/scenarios { wait }
import ./board { titles }
import ./fixtures {
  bundle, conclude, concluding, find_article, lines, with_mixed_answers, with_no_answers,
}
import ./main { play }
import ./people { invited }
import ./answers

with scenarios

test "an article is in one bundle at a time, and is free again once that's dissolved" {
  play(() => {
    chair = with_no_answers().chair
    catch_limits = bundle(chair, "Catch limits", [2, 3])
    expect bundle(chair, "Control", [3, 4]) fails e
      and e.message == "Article 3 is already in “Catch limits”."
    chair.send(Server.bundles.dissolve(Seen.of(catch_limits)))
    _ = bundle(chair, "Control", [3, 4])
  })
}

test "a bundle takes two different articles that exist" {
  play(() => {
    chair = with_no_answers().chair
    expect bundle(chair, "Control", [4, 99]) fails e and e.kind is :not_found
    expect bundle(chair, "Control", each<List<Int>>([], [1], [1, 1], [1, 2, 1])) fails e
      and e.message == "Choose at least two articles."
  })
}

test "of two chairs who bundle the same article at once, just one succeeds" {
  play(() => {
    chairs = [with_no_answers().chair, invited("vice", :chair).0]
    wanted = [
      Details { name: "Catch", article_ids: [2, 3] },
      Details { name: "Control", article_ids: [3, 4] },
    ]
    replies = simulate(only: [], () => {
      tasks.map_index(2, i => chairs[i].post_call(Server.bundles.create(wanted[i])))
    })

    expect replies.map(reply => reply.status()).sorted() == [200, 400]
  })
}

test "a removed article leaves its bundle, and a bundle of one is dissolved" {
  play(() => {
    chair = with_no_answers().chair
    seen = bundle(chair, "Catch limits", [1, 2, 3])
    treaty = chair.send(Server.articles.list())
    chair.send(Server.articles.remove(Seen.of(treaty[0])))
    expect chair.send(Server.bundles.dissolve(Seen.of(seen))) fails e
      and e.code == "changed_elsewhere"
    chair.send(Server.articles.remove(Seen.of(treaty[1])))
    expect chair.send(Server.bundles.dissolve(Seen.of(seen))) fails e and e.kind is :not_found
  })
}

test "a delegate can't make or dissolve a bundle" {
  play(() => {
    hall = with_no_answers()
    expect bundle(hall.chile(), "Ours", [1, 2]) fails e and e.kind is :forbidden
    dissolving = Server.bundles.dissolve(Seen.of(bundle(hall.chair, "Catch limits", [2, 3])))
    expect hall.chile().send(dissolving) fails e and e.kind is :forbidden
  })
}

// ## Through the page

pub fn choose_article(tab: BrowserTab, article: Str) {
  tab.type("Articles", article)
  tab.click(css("[role=option]", showing: article))
}

test "the chair sees a bundle's date before saving it" with test_tabs {
  play(() => {
    tab = with_mixed_answers().chair.open_tab("/board")
    tab.click("New bundle")
    tab.type("Name", "General")
    choose_article(tab, "Scope")
    expect tab.texts(css("dialog .mark")) == ["Ready now"]
    tab.click("Save")
    expect tab.is_visible("Choose at least two articles.")

    tab.type("Articles", "Quotas")
    expect tab.count(css("[role=option]", showing: "2 Quotas")) == 0
    choose_article(tab, "Inspection")
    expect tab.texts(css("dialog .mark")) == ["From Thu, Mar 4"]
    tab.click("Save")
    expect titles(tab, :clear).is_empty()
    expect titles(tab, :later) == ["General Articles 1, 4", "Catch limits Articles 2, 3"]
  })
}

test "the chair adds to a bundle, and then dissolves it" with test_tabs {
  play(() => {
    hall = with_mixed_answers()
    tab = hall.chair.open_tab("/board")
    tab.click("Options for Catch limits")
    tab.click("Change the bundle")
    choose_article(tab, "Disputes")
    tab.click("Save")
    expect titles(tab, :undated) == ["Catch limits Articles 2, 3, 5"]

    tab.click("Options for Catch limits")
    tab.click("Dissolve the bundle")
    tab.click("Dissolve")
    expect titles(tab, :clear) == ["Scope Article 1", "Quotas Article 2"]
  })
}

test "a bundle's form stays open when an answer moves it down the board" with test_tabs {
  play(() => {
    hall = with_mixed_answers()
    tab = hall.chair.open_tab("/board")
    tab.click("Options for Catch limits")
    tab.click("Change the bundle")
    tab.type("Name", "Catches")
    hall.fiji().send(Server.answers.clear(lines(hall.fiji(), ["2"])))
    wait(5s)
    tab.click("Save")
    expect titles(tab, :undated) == ["Disputes Article 5", "Catches Articles 2, 3"]
  })
}

test "a bundle can still be saved once an article that was picked is concluded" with test_tabs {
  play(() => {
    chair = with_mixed_answers().chair
    tab = chair.open_tab("/board")
    tab.click("New bundle")
    tab.type("Name", "General")
    for article in ["Scope", "Inspection", "Disputes"] { choose_article(tab, article) }
    conclude(chair, "Scope")
    wait(5s)
    tab.click("Save")
    expect titles(tab, :undated) == ["General Articles 4, 5"]
  })
}

type Departure = picked_is_concluded | picked_is_removed | member_is_removed

test "a bundle's form saves the articles that it shows, whichever has left" with test_tabs {
  play(() => {
    chair = with_no_answers().chair
    _ = bundle(chair, "Catch limits", [2, 3, 4])
    tab = chair.open_tab("/board")
    tab.click("Options for Catch limits")
    tab.click("Change the bundle")
    for article in ["Scope", "Disputes"] { choose_article(tab, article) }

    treaty = chair.send(Server.articles.list())
    departure = each(Departure.picked_is_concluded, :picked_is_removed, :member_is_removed)
    chair.send(match departure {
      :picked_is_concluded => concluding(chair, "Scope")
      :picked_is_removed => Server.articles.remove(Seen.of(treaty[0]))
      :member_is_removed => Server.articles.remove(Seen.of(treaty[1]))
    })

    wait(5s)
    tab.click("Save")

    // The bundle itself has then changed, so the chair is asked whose articles to keep.
    if departure is :member_is_removed {
      tab.click("Keep mine")
      tab.click("Save")
    }

    numbers = if departure is :member_is_removed { "1, 3, 4, 5" } else { "2, 3, 4, 5" }
    expect titles(tab, :undated) == ["Catch limits Articles {numbers}"]
  })
}

test "a bundle's form follows a colleague's change to articles that it hasn't touched"
    with test_tabs {
  play(() => {
    chair = with_no_answers().chair
    _ = bundle(chair, "Catch limits", [2, 3, 4])
    tab = chair.open_tab("/board")
    tab.click("Options for Catch limits")
    tab.click("Change the bundle")
    chair.send(Server.articles.remove(Seen.of(find_article(chair, 2))))
    wait(5s)
    tab.type("Name", "Catches")
    tab.click("Save")
    expect titles(tab, :undated).has("Catches Articles 3, 4")
  })
}
