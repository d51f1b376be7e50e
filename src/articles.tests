import test_tabs { BrowserTab, css }
import server/scenarios
import ./account { signed_in, unseated }
import ./fixtures { find_article, set_heading }
import ./main { play }

with scenarios

fn paste(tab: BrowserTab, lines: Str) {
  tab.click("Add articles")
  tab.type("One article on each line", lines)
  tab.click("Add")
}

fn column(tab: BrowserTab, number: Int) -> List<Text> { tab.texts(css("td:nth-child({number})")) }

test "pasted articles are listed in the treaty's order" with test_tabs {
  play(() => {
    tab = signed_in("chair").open_tab("/setup/articles")
    paste(tab, "10 Gear\n9 ter Bycatch\nArticle 9. Quotas\n9 quater Discards\n9 bis Transfers")
    expect column(tab, 1) == ["9", "9 bis", "9 ter", "9 quater", "10"]
    expect column(tab, 2) == ["Quotas", "Transfers", "Bycatch", "Discards", "Gear"]
  })
}

test "a bis is part of the number, however it's set off from the digits" with test_tabs {
  play(() => {
    tab = signed_in("chair").open_tab("/setup/articles")
    paste(
      tab,
      "7 Gear\n7. bis Marking\nArticle 7 (Ter): Loss\n8bis Nets\n9. Terms\n10 Ter Apel declaration",
    )
    expect column(tab, 1) == ["7", "7 bis", "7 ter", "8 bis", "9", "10 ter"]
    expect column(tab, 2) == ["Gear", "Marking", "Loss", "Nets", "Terms", "Apel declaration"]
  })
}

test "if a pasted number is taken, nothing is added and the typing stays" with test_tabs {
  play(() => {
    chair = signed_in("chair")
    tab = chair.open_tab("/setup/articles")
    paste(tab, "1 Terms\n2 Scope\n1 Quotas")
    expect tab.is_visible("There's already an Article 1.")
    expect tab.value("One article on each line") == "1 Terms\n2 Scope\n1 Quotas"
    expect chair.send(Server.articles.list()).is_empty()
  })
}

test "an article is renumbered, though not to a number that's taken, and removed" with test_tabs {
  play(() => {
    tab = signed_in("chair").open_tab("/setup/articles")
    paste(tab, "1 Terms\n2 Scope")
    tab.click("Edit Article 1")
    tab.type("Number", "2")
    tab.click("Save")
    expect tab.is_visible("There's already an Article 2.")
    tab.type("Number", "2 bis")
    tab.click("Save")
    expect column(tab, 2) == ["Scope", "Terms"]
    tab.click("Remove Article 2")
    tab.click("Remove")
    expect column(tab, 1) == ["2 bis"]
  })
}

test "an article isn't removed from a screen that's out of date" {
  play(() => {
    chair = signed_in("chair")
    chair.send(Server.articles.add("1 Terms"))
    seen = find_article(chair, 1)
    set_heading(chair, 1, Heading { number: "1", title: "Quotas" })
    expect chair.send(Server.articles.remove(Seen.of(seen))) fails e
      and e.code == "changed_elsewhere"
  })
}

test "only a chair can add an article" {
  play(() => {
    expect unseated("ann").send(Server.articles.add("1 Quotas")) fails e and e.kind is :forbidden
  })
}
