import test_tabs
import server/scenarios
import ./account { signed_in }
import ./main { play }

with scenarios

test "the chair names the conference and chooses its time zone" with test_tabs {
  play(() => {
    chair = signed_in("chair")
    tab = chair.open_tab("/setup/conference")
    tab.type("Name", "Tuna talks")
    tab.type("Time zone", "fiji")
    tab.click("Pacific/Fiji")
    tab.click("Save")
    expect chair.send(Server.conference.details())
      == Details { name: "Tuna talks", zone: "Pacific/Fiji" }
  })
}

test "a time zone that doesn't exist is refused" {
  play(() => {
    chair = signed_in("chair")
    saved = chair.send(Server.conference.details())
    change = Edit.of(saved, Details { ..saved, zone: each(some("Atlantis/Poseidonia"), none) })
    expect chair.send(Server.conference.change(change)) fails e
      and e.message == "Choose a time zone from the list."
  })
}
