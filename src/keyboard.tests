import test_tabs { css }
import server/scenarios
import ./fixtures { in_session, pick, publish }
import ./main { play }

const chairs_screens: [Str] = [
  "/agenda",
  "/agenda/2027-03-02",
  "/board",
  "/setup/articles",
  "/setup/conference",
  "/setup/delegations",
  "/setup/people",
  "/survey",
  "/survey?per=delegation",
]

test "the keyboard can reach every tooltip on every screen" with scenarios, test_tabs {
  play(() => {
    hall = in_session()
    publish(hall.chair, 2, [pick(hall.chair, "Scope")])
    out_of_reach = css("[data-tip]:not(button, a[href], [tabindex='0'])")
    for screen in chairs_screens { expect hall.chair.open_tab(screen).count(out_of_reach) == 0 }
    for screen in ["/agenda", "/answers"] {
      expect hall.chile.open_tab(screen).count(out_of_reach) == 0
    }
  })
}
