import test_tabs { css }
import server/scenarios
import ./account { signed_in }
import ./fixtures { find_delegation }
import ./main { play }

with scenarios

test "the chair adds, renames and removes delegations, which are listed by name" with test_tabs {
  play(() => {
    tab = signed_in("chair").open_tab("/setup/delegations")
    tab.click("Add delegations")
    tab.type("One delegation on each line", "Norway\n\n  Åland \nChile")
    tab.click("Add")
    expect tab.texts(css("td:first-child")) == ["Åland", "Chile", "Norway"]

    tab.click("Rename Norway")
    tab.type("Name", "Belize")
    tab.click("Save")
    tab.click("Remove Chile")
    tab.click("Remove")
    expect tab.texts(css("td:first-child")) == ["Åland", "Belize"]
  })
}

test "no two delegations share a name, though one can change its own capitals" {
  play(() => {
    chair = signed_in("chair")
    chair.send(Server.delegations.add("chile\nPeru"))
    expect chair.send(Server.delegations.add("Fiji\nPERU")) fails e
      and e.message == "There's already a delegation called Peru."

    chile = find_delegation(chair, "chile")
    expect chair.send(Server.delegations.rename(chile.id, Edit.of(chile.name, "Peru"))) fails e
      and e.kind is :invalid
    _ = chair.send(Server.delegations.rename(chile.id, Edit.of(chile.name, "Chile")))
    expect chair.send(Server.delegations.list()).map(it => copy it.name) == ["Chile", "Peru"]
  })
}
