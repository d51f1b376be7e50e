import server/access_test { Customer }
import server/scenarios { anonymous }
import server/two_worlds
import ./account { joined, signed_in }
import ./fixtures { answer, by, lines, seated }
import ./main { play }
import ./people { Place, invited }
import ./state { Remark }
import ./articles
import ./delegations
import ./answers

// This fails if a user can see or change what's another's, or use what's only for a chair. It finds
// each export by itself.
test "each route keeps users apart" with scenarios {
  set_time_limit(5m)
  access_test.run(play_with_treaty, set_up_users, [
    :shared("/_calls/account/join"),
    :shared("/_calls/reset/*"),
    :shared_reply("/_calls/agendas/published"),
  ])
}

// The test above lets a `:shared` route send anything. This one plays a scene twice, changing only
// a secret, and fails if any route then sends an outsider something different.
test "only a chair can tell what someone's email address is" with scenarios {
  set_time_limit(5m)
  two_worlds.run(play, worlds => {
    (chair, (bo, _)) = (signed_in("chair"), invited("bo"))
    _ = worlds.secretly_either(
      owner: chair,
      outsiders: [bo, anonymous()],
      () => chair.post_call(Server.people.invite("Ann", "ann@example.com", Place {
        role: :delegate,
      })),
      () => chair.post_call(Server.people.invite("Ann", "amy@example.com", Place {
        role: :delegate,
      })),
    )
  })
}

// Every delegation is asked about the same articles.
fn play_with_treaty(scene: fn()) {
  play(() => {
    signed_in("chair").send(Server.articles.add("1 Scope\n2 Quotas\n3 Transfers\n4 Inspection"))
    scene()
  })
}

// This is called for each of two users, on one server. If the test can't make an export work, it
// prints a line to add here, and a release waits for that.
fn set_up_users(name: Str) -> Customer {
  (signed_out, chair) = (joined("old-{name}"), signed_in("chair"))
  expect signed_out.post("/_calls/sign_out", "").status() == 204
  (leaver, leaver_id) = invited("left-{name}", :chair)
  chair.send(Server.delegations.add("Republic of {name}"))
  delegate = seated(chair, name, "Republic of {name}")
  remark = Remark.of("The cabinet of {name} meets then") else never
  answer(delegate, "2", :ready)
  delegate.send(Server.answers.clear(lines(delegate, ["2"])))
  delegate.send(Server.answers.give(lines(delegate, ["1"]), by(9), remark))
  Customer {
    people: [delegate],
    staff: [copy chair],  // They may see every user's data.
    staff_only: [
      "/_calls/people/*", "/_calls/agendas/publish", "/_calls/agendas/withdraw",
      "/_calls/articles/*", "/_calls/survey/*", "/_calls/board/*", "/_calls/bundles/*",
      "/_calls/conference/*", "/_calls/delegations/*",
    ],
    refused: [(signed_out, "/_calls/account/me")],
    leavers: [(leaver, chair.new_call(Server.people.set_disabled(leaver_id, true)))],
  }
}
