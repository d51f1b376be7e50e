// The example in README.md, step by step. If one of them changes, so must the other.
import test_tabs { BrowserTab, css, open_tab }
import server/scenarios { checkpoint }
import ./account { mailed_code, sign_in_by_form }
import ./bundles { choose_article }
import ./main { play }

test "the example runs as shown, from an empty server to a published agenda"
    with scenarios, test_tabs {
  play(() => {
    (tab, since) = (open_tab("/"), checkpoint())
    sign_in_by_form(tab, "chair", "a-password")
    tab.click("Setup")
    tab.click("Add articles")
    tab.type("One article on each line", "1 Scope\n2 Quotas\n3 Transfers")
    tab.click("Add")
    tab.click("Delegations")
    tab.click("Add delegations")
    tab.type("One delegation on each line", "Chile\nFiji")
    tab.click("Add")
    tab.click("People")
    invite(tab, "Ann", "Chile")
    invite(tab, "Filipe", "Fiji")

    accept(tab, "ann", mailed_code("ann", since))
    tab.click("Ready on Article 1")
    await_word(tab, "2", "2030-03-04")
    tab.click("Ready on Article 3")
    accept(tab, "filipe", mailed_code("filipe", since))
    tab.click("No concern on Article 1")
    tab.click("Ready on Article 2")
    await_word(tab, "3", "2030-03-11")

    tab.click("Sign out")
    sign_in_by_form(tab, "chair", "a-password")
    tab.click("New bundle")
    tab.type("Name", "Catch limits")
    for title in ["Quotas", "Transfers"] { choose_article(tab, title) }
    tab.click("Save")
    expect board_lines(tab, "clear") == ["Scope Article 1", "Ready now"]
    expect board_lines(tab, "later") == [
      "Catch limits Articles 2, 3",
      "Without Article 3, the rest could open on Mon, Mar 4, 2030.",
      "From Mon, Mar 11, 2030",
    ]

    tab.click("Split off Article 3")
    tab.click("Split")
    expect board_lines(tab, "later") == [
      "Quotas Article 2", "From Mon, Mar 4, 2030",
      "Transfers Article 3", "From Mon, Mar 11, 2030",
    ]

    tab.click("Draft the agenda")
    tab.click("Publish")
    tab.click("Sign out")
    sign_in_by_form(tab, "ann", "a-password")
    tab.click("Agenda")
    expect tab.texts(css(".paper :is(h2 .badge, li p > :first-child, .mark)"))
      == ["tomorrow", "Article 1. Scope", "Ready"]
  })
}

fn invite(tab: BrowserTab, name: Str, delegation: Str) {
  tab.click("Invite someone")
  tab.type("Their name", name)
  tab.type("Their email", "{name.lower_ascii()}@example.com")
  tab.type("Delegation", delegation)
  tab.click("Invite")
}

fn accept(tab: BrowserTab, name: Str, code: Str) {
  tab.visit("/reset#{code}")
  tab.type("Password", "a-password")
  tab.click("Set password")
  tab.click("Sign in with it")
  sign_in_by_form(tab, name, "a-password")
}

fn await_word(tab: BrowserTab, number: Str, day: Str) {
  tab.click("Awaiting… on Article {number}")
  tab.type("We expect instructions by", day)
  tab.click("Save")
}

fn board_lines(tab: BrowserTab, outlook: Str) -> List<Text> {
  tab.texts(css(".outlook-{outlook} :is(h3, .suggestion p, .when .mark)"))
}
