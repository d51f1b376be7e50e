import test_tabs { css }
import server/scenarios
import ./account { joined, signed_in }
import ./main { play }

with scenarios

test "articles are listed in the treaty's order, and no number is used twice" with test_tabs {
  play(() => {
    tab = signed_in("chair").open_tab("/articles")
    for number in ["10", "9 ter", "9", "9 quater", "9 bis", "9"] {
      tab.type("Number", number)
      tab.type("Title", "Quotas")
      tab.click("Add")
    }

    expect tab.is_visible("There's already an Article 9.")
    expect tab.texts(css("main li"))
      == ["9 Quotas", "9 bis Quotas", "9 ter Quotas", "9 quater Quotas", "10 Quotas"]
  })
}

test "only a chair can add an article" {
  play(() => {
    adding = Server.articles.add(Heading { number: "1", title: "Quotas" })
    expect joined("ann").send(adding) fails e and e.kind is :forbidden
  })
}
