import test_tabs { css }
import server/scenarios
import ./fixtures { answer_all, by, march, publish, with_mixed_answers, with_no_answers }
import ./main { play }

const chairs_screens: [Str] = [
  "/agenda",
  "/agenda/2027-03-02",
  "/board",
  "/setup/articles",
  "/setup/conference",
  "/setup/delegations",
  "/setup/people",
  "/survey",
  "/survey?per=delegation",
]

test "the keyboard can reach every tooltip on every screen" with scenarios, test_tabs {
  set_time_limit(3m)
  play(() => {
    hall = with_mixed_answers()
    publish(hall.chair, march(2), ["Scope"])

    // The arrows reach the grid's, and survey.tests checks that those are spelled out under it.
    out_of_reach =
      css("[data-tip]:not(button, a[href], [tabindex='0'], .survey [role=grid][tabindex='0'] *)")
    for screen in chairs_screens { expect hall.chair.open_tab(screen).count(out_of_reach) == 0 }
    for screen in ["/agenda", "/answers"] {
      expect hall.chile().open_tab(screen).count(out_of_reach) == 0
    }
  })
}

// There's an answer for each article and each delegation, which is far too many to tab through.
test "no screen of the chair's gains tab stops as the answers come in" with scenarios, test_tabs {
  set_time_limit(3m)
  play(() => {
    hall = with_no_answers()
    stops =
      css(":is(a[href], button, input, select, textarea, summary, [tabindex]):not([tabindex='-1'])")
    before = chairs_screens.map(screen => (screen, hall.chair.open_tab(screen).count(stops)))
    for delegate in [hall.chile(), hall.fiji(), hall.norway()] {
      answer_all(delegate, by(march(20)), "Soon")
    }

    for (screen, count) in before {
      expect (screen, hall.chair.open_tab(screen).count(stops)) == (screen, count)
    }
  })
}
