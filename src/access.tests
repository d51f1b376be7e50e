import server/access_test { Customer }
import server/scenarios { anonymous }
import server/two_worlds
import ./account { joined, signed_in }
import ./main { play }
import ./people { Place, invited }
import ./articles
import ./delegations

// This fails if a user can see or change what's another's, or use what's only for a chair. It finds
// each export by itself.
test "each route keeps users apart" with scenarios {
  set_time_limit(5m)
  access_test.run(play, set_up_users, [
    :shared("/_calls/account/join"),
    :shared("/_calls/reset/*"),
  ])
}

// The test above lets a `:shared` route send anything. This one plays a scene twice, changing only
// a secret, and fails if any route then sends an outsider something different.
test "only a chair can tell what someone's email address is" with scenarios {
  set_time_limit(5m)
  two_worlds.run(play, worlds => {
    (chair, (bo, _)) = (signed_in("chair"), invited("bo"))
    _ = worlds.secretly_either(
      owner: chair,
      outsiders: [bo, anonymous()],
      () => chair.post_call(Server.people.invite("Ann", "ann@example.com", Place {
        role: :delegate,
      })),
      () => chair.post_call(Server.people.invite("Ann", "amy@example.com", Place {
        role: :delegate,
      })),
    )
  })
}

// This is called for each of two users, on one server. If the test can't make an export work, it
// prints a line to add here, and a release waits for that.
fn set_up_users(name: Str) -> Customer {
  (user, signed_out, chair) = (joined(name), joined("old-{name}"), signed_in("chair"))
  expect signed_out.post("/_calls/sign_out", "").status() == 204
  (leaver, leaver_id) = invited("left-{name}", :chair)
  chair.send(Server.articles.add("{name.size} Quotas for {name}"))
  chair.send(Server.delegations.add("Republic of {name}"))
  Customer {
    people: [user],
    staff: [copy chair],  // They may see every user's data.
    staff_only: [
      "/_calls/people/*", "/_calls/articles/*", "/_calls/conference/*", "/_calls/delegations/*",
    ],
    refused: [(signed_out, "/_calls/account/me")],
    leavers: [(leaver, chair.new_call(Server.people.set_disabled(leaver_id, true)))],
  }
}
