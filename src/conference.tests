import calls { Seen }
import tasks
import test_tabs { BrowserTab, css }
import server/scenarios { TestClient, wait }
import ./account { signed_in }
import ./agendas { Pick }
import ./fixtures { agenda, january, moving_to, pick, set_clock, set_zone, waiting_on_chile }
import ./main { play }
import ./people { invited }

with scenarios

test "the chair names the conference and chooses its time zone" with test_tabs {
  play(() => {
    chair = signed_in("chair")
    tab = chair.open_tab("/setup/conference")
    tab.type("Name", "Tuna talks")
    tab.type("Time zone", "fiji")
    tab.click("Pacific/Fiji")
    tab.click("Save")
    expect chair.send(Server.conference.details())
      == Details { name: "Tuna talks", zone: "Pacific/Fiji" }
  })
}

test "a time zone that doesn't exist is refused" {
  play(() => {
    chair = signed_in("chair")
    saved = chair.send(Server.conference.details())
    change = Edit.of(saved, Details { ..saved, zone: each(some("Atlantis/Poseidonia"), none) })
    expect chair.send(Server.conference.change([], change)) fails e
      and e.message == "Choose a time zone from the list."
  })
}

// ## Asking before an agenda is fixed

// Publishes a day's agenda, or its next version.
fn publishing(chair: TestClient, day: Date) -> calls.ExportCall<()> {
  scope = Pick { ..pick(chair, "Scope"), is_forced: true }
  Server.agendas.publish(day, Seen.of(agenda(chair, day)), [scope], "")
}

fn can_revise(chair: TestClient, day: Date) -> Bool {
  chair.send(publishing(chair, day)) catch refusal {
    expect refusal.message.starts_with("That day has passed")
    return false
  }

  true
}

// Returns the chair, at this time in UTC on 9 January.
fn with_agendas(zone: Text, time_of_day: Str, days: [Date]) -> TestClient {
  chair = waiting_on_chile().chair
  set_zone(chair, zone)
  for day in days { chair.send(publishing(chair, day)) }
  set_clock(january(9), time_of_day)
  chair
}

fn saved(chair: TestClient) -> Details { chair.send(Server.conference.details()) }

fn save_zone(tab: BrowserTab, zone: Str) {
  tab.type("Time zone", zone)
  tab.click(zone)
  tab.click("Save")
}

fn is_asked_about(tab: BrowserTab, agendas: Str) -> Bool {
  tab.is_visible("Change the time zone, and fix {agendas}?")
    and tab.has_text(css("dialog"), "This can't be undone")
}

test "a time zone that fixes no agenda is saved at once" with test_tabs {
  play(() => {
    chair = with_agendas("UTC", "23:00", [january(9), january(10)])
    tab = chair.open_tab("/setup/conference")
    save_zone(tab, "America/Santiago")
    expect tab.count(css("dialog")) == 0 and saved(chair).zone == "America/Santiago"
  })
}

test "a time zone that would fix an agenda saves nothing until the chair confirms" with test_tabs {
  play(() => {
    chair = with_agendas("UTC", "23:00", [january(9), january(10)])
    (before, tab) = (saved(chair), chair.open_tab("/setup/conference"))
    tab.type("Name", "Tuna talks")
    save_zone(tab, "Pacific/Auckland")
    expect is_asked_about(tab, "the agenda for Saturday, January 9, 2027")
      and saved(chair) == before
    tab.click("Cancel")
    expect saved(chair) == before and can_revise(chair, january(9))
    expect not tab.is_visible("Saved") and tab.count(css(".form-error")) == 0

    wait(1s)
    tab.click("Save")
    tab.click("Change the zone")
    expect saved(chair) == Details { name: "Tuna talks", zone: "Pacific/Auckland" }
    expect tab.is_visible("Saved") and not can_revise(chair, january(9))

    wait(1s)
    save_zone(tab, "UTC")
    expect saved(chair).zone == "UTC"
      and not can_revise(chair, january(9))
      and can_revise(chair, january(10))
  })
}

test "the chair is asked again if confirming would fix a day that wasn't named" with test_tabs {
  play(() => {
    chair = with_agendas("Pacific/Pago_Pago", "10:30", [january(8)])
    (other, _) = invited("bo", :chair)
    tab = chair.open_tab("/setup/conference")
    save_zone(tab, "Pacific/Kiritimati")
    expect is_asked_about(tab, "the agenda for Friday, January 8, 2027")

    other.send(publishing(other, january(9)))
    wait(5s)
    tab.click("Change the zone")
    expect saved(chair).zone == "Pacific/Pago_Pago" and can_revise(chair, january(8))
    expect is_asked_about(
      tab,
      "the agendas for Friday, January 8, 2027 and Saturday, January 9, 2027",
    )

    wait(1s)
    tab.click("Change the zone")
    expect saved(chair).zone == "Pacific/Kiritimati"
    expect not can_revise(chair, january(8)) and not can_revise(chair, january(9))
  })
}

test "the chair is asked again if another day ends in the new zone meanwhile" with test_tabs {
  play(() => {
    chair = with_agendas("Pacific/Pago_Pago", "09:58", [january(8), january(9)])
    tab = chair.open_tab("/setup/conference")
    save_zone(tab, "Pacific/Kiritimati")
    expect is_asked_about(tab, "the agenda for Friday, January 8, 2027")
    wait(3m)
    tab.click("Change the zone")
    expect saved(chair).zone == "Pacific/Pago_Pago"
    expect is_asked_about(
      tab,
      "the agendas for Friday, January 8, 2027 and Saturday, January 9, 2027",
    )
  })
}

test "confirming doesn't overwrite a name that another chair has saved meanwhile" with test_tabs {
  play(() => {
    chair = with_agendas("UTC", "23:00", [january(9)])
    tab = chair.open_tab("/setup/conference")
    save_zone(tab, "Pacific/Auckland")
    renamed = Details { name: "Tuna talks", zone: "UTC" }
    _ = chair.send(Server.conference.change([], Edit.of(saved(chair), renamed)))
    wait(5s)
    tab.click("Change the zone")
    expect saved(chair) == renamed
  })
}

test "of a change of zone and an agenda that it would fix, sent at once, only one is saved" {
  play(() => {
    chair = with_agendas("UTC", "23:00", [])
    (other, _) = invited("bo", :chair)
    racing = [
      chair.new_call(moving_to(chair, "Pacific/Auckland", [])),
      other.new_call(publishing(other, january(9))),
    ]
    replies = simulate(only: [], () => tasks.map_index(2, i => racing[i].send()))
    expect replies.count(reply => reply.status() == 200) == 1
    expect can_revise(chair, january(9)) == (saved(chair).zone == "UTC")
  })
}
