import calls { Edit, Seen }
import server/access_test { Customer }
import server/scenarios { TestClient, anonymous }
import server/two_worlds
import ./account { signed_in, unseated }
import ./agendas { Pick }
import ./bundles { Details }
import ./fixtures {
  Hall, answer, by, concluding, find_article, find_delegation, find_person, lines, march, pick,
  publish_picks, seated, standings, topics, with_mixed_answers,
}
import ./main { play }
import ./people { Place, invited }
import ./state { Remark }
import ./articles
import ./board
import ./carrying
import ./delegations
import ./answers
import ./absence
import ./reminders

// This fails if a user can see or change what's another's, or use what's only for a chair. It finds
// each export by itself.
test "each route keeps users apart" with scenarios {
  set_time_limit(5m)
  access_test.run(play_with_treaty, set_up_users, [
    :shared("/_calls/account/join"),
    :shared("/_calls/reset/*"),
    :shared_reply("/_calls/agendas/published"),
  ])
}

// The test above lets a `:shared` route send anything. This one plays a scene twice, changing only
// a secret, and fails if any route then sends an outsider something different.
test "only a chair can tell what someone's email address is" with scenarios {
  set_time_limit(5m)
  two_worlds.run(play, worlds => {
    (chair, (bo, _), visitor) = (with_mixed_answers().chair, invited("bo"), anonymous())
    _ = worlds.secretly_either(
      owner: chair,
      outsiders: [copy bo, copy visitor],
      () => chair.post_call(Server.people.invite("Ann", "ann@example.com", Place {
        role: :delegate,
      })),
      () => chair.post_call(Server.people.invite("Ann", "amy@example.com", Place {
        role: :delegate,
      })),
    )
    try_chairs_work(chair, bo, 403)
    try_chairs_work(chair, visitor, 401)
  })
}

test "a delegation can't tell what another has answered, or whether it has" with scenarios {
  set_time_limit(5m)
  two_worlds.run(play, worlds => {
    hall = with_mixed_answers()
    _ = worlds.secretly(
      owner: hall.norway(),
      outsiders: [hall.chile()],
      () => hall.norway().post_call(
        Server.answers.give(lines(hall.norway(), ["2", "5"]), by(march(20)), "Election")
      ),
    )

    // Neither a later article's id nor an agenda's contents may give it away.
    hall.chair.send(Server.articles.add("6 Review"))
    publish_picks(hall.chair, march(9), [
      Pick { ..pick(hall.chair, "Catch limits"), is_forced: true },
    ])
    act_as_chile(hall)
  })
}

test "a delegation can't tell who gave another's answer" with scenarios {
  set_time_limit(5m)
  two_worlds.run(play, worlds => {
    hall = with_mixed_answers()
    nils = seated(hall.chair, "nils", "Norway")
    giving = Server.answers.give(lines(hall.norway(), ["2"]), :ready, "")
    _ = worlds.secretly_either(
      owner: hall.norway(),
      outsiders: [hall.chile()],
      () => hall.norway().post_call(giving),
      () => nils.post_call(giving),
    )
    act_as_chile(hall)
  })
}

test "a delegation can't tell that another is absent, or has been reminded" with scenarios {
  set_time_limit(5m)
  is_reminder = each(false, true)
  two_worlds.run(play, worlds => {
    hall = with_mixed_answers()
    chasing = if is_reminder {
      hall.chair.new_call(Server.reminders.send([find_delegation(hall.chair, "Norway").id]))
    } else {
      hall.chair.new_call(Server.absence.mark(standings(hall.chair, ["Norway"])))
    }

    _ = worlds.secretly(owner: hall.chair, outsiders: [hall.chile()], () => chasing.send())
    hall.chair.send(Server.articles.add("6 Review"))
    publish_picks(hall.chair, march(9), [Pick { ..pick(hall.chair, "Disputes"), is_forced: true }])
    act_as_chile(hall)
  })
}

test "a delegation can't tell what the chair has bundled" with scenarios {
  set_time_limit(5m)
  two_worlds.run(play, worlds => {
    hall = with_mixed_answers()
    bundling = Server.bundles.create(Details { name: "Control", article_ids: [4, 5] })
    _ = worlds.secretly(
      owner: hall.chair,
      outsiders: [hall.chile()],
      () => hall.chair.post_call(bundling),
    )
    hall.chair.send(Server.articles.add("6 Review"))
    act_as_chile(hall)
  })
}

// These calls only get anywhere with what has been seen, so two_worlds can't make them up.
fn act_as_chile(hall: Hall) {
  answer(hall.chile(), "5", by(march(7)))
  hall.chile().send(Server.answers.clear(lines(hall.chile(), ["2", "4"])))
  hall.chair.send(Server.people.invite("Ann", "ann@example.com", Place { role: :delegate }))
  try_chairs_work(hall.chair, hall.chile(), 403)
}

// Each of these would succeed if the chair sent it.
fn try_chairs_work(chair: TestClient, outsider: TestClient, status: Int) {
  split = topics(chair).flat_map(topic => copy topic.splits).first() else never
  (scope, article) = (pick(chair, "Scope"), find_article(chair, 1))
  retitling = Edit.of(article.heading, article.heading)
  publish_picks(chair, march(1), [copy scope])
  plan = chair.send(Server.carrying.preview(march(1), march(3)))
  replies = [
    outsider.post_call(Server.absence.mark(standings(chair, ["Chile"]))),
    outsider.post_call(Server.absence.end(standings(chair, ["Chile"]))),
    outsider.post_call(Server.agendas.publish(march(3), Seen.of(none), [copy scope], "")),
    outsider.post_call(Server.articles.add("7 Amendments")),
    outsider.post_call(Server.articles.change(article.id, retitling)),
    outsider.post_call(concluding(chair, "Scope")),
    outsider.post_call(Server.board.split_off(Seen.of(split))),
    outsider.post_call(Server.bundles.create(Details { name: "Ours", article_ids: [1, 4] })),
    outsider.post_call(Server.carrying.preview(march(1), march(3))),
    outsider.post_call(Server.carrying.carry_over(march(1), march(3), Seen.of(some(plan)), [])),
    outsider.post_call(Server.people.send_new_link(find_person(chair, "Ann").id)),
    outsider.post_call(Server.reminders.send([find_delegation(chair, "Norway").id])),
  ]

  for reply in replies { expect reply.status() == status }
}

const chairs_routes: List<Text> = [
  "/_calls/absence/*",
  "/_calls/agendas/publish",
  "/_calls/agendas/withdraw",
  "/_calls/articles/*",
  "/_calls/board/*",
  "/_calls/bundles/*",
  "/_calls/carrying/*",
  "/_calls/conference/*",
  "/_calls/delegations/*",
  "/_calls/people/*",
  "/_calls/reminders/*",
  "/_calls/survey/*",
]

// Each route that's allowed is named, so that the test fails if a new one lets in anyone but a
// chair. Before you add one to either list, add it to the proofs in secrecy.stet.
const open_to_all: List<Text> = [
  "/_calls/account/change_password",
  "/_calls/account/join",
  "/_calls/account/me",
  "/_calls/account/sign_in",
  "/_calls/live",
  "/_calls/reset/send_link",
  "/_calls/reset/set_password",
  "/_calls/session",
  "/_calls/sign_out",
]

const open_to_delegates: List<Text> = [
  "/_calls/agendas/published",
  "/_calls/answers/clear",
  "/_calls/answers/give",
  "/_calls/answers/sheet",
]

const only_for_the_seated = "/_calls/* except {open_to_all.join(" ")}"
const only_for_chairs = "{only_for_the_seated} {open_to_delegates.join(" ")}"

// Every delegation is asked about the same articles.
fn play_with_treaty(scene: fn()) {
  play(() => {
    signed_in("chair").send(Server.articles.add("1 Scope\n2 Quotas\n3 Transfers\n4 Inspection"))
    scene()
  })
}

// This is called for each of two users, on one server. If the test can't make an export work, it
// prints a line to add here, and a release waits for that.
fn set_up_users(name: Str) -> Customer {
  (stranger, signed_out, chair) =
    (unseated("mal-{name}"), unseated("old-{name}"), signed_in("chair"))
  expect signed_out.post("/_calls/sign_out", "").status() == 204
  (leaver, leaver_id) = invited("left-{name}", :chair)
  chair.send(Server.delegations.add("Republic of {name}"))
  delegate = seated(chair, name, "Republic of {name}")
  remark = Remark.of("The cabinet of {name} meets then") else never
  answer(delegate, "2", :ready)
  answer(delegate, "3", :no_concern)
  delegate.send(Server.answers.clear(lines(delegate, ["2"])))
  _ = delegate.send(Server.answers.give(lines(delegate, ["1"]), by(march(9)), remark))
  Customer {
    people: [copy delegate],
    staff: [copy chair],  // They may see every user's data.
    staff_only: chairs_routes,
    refused: [
      (signed_out, "/_calls/account/me"),
      (delegate, only_for_chairs),
      (stranger, only_for_the_seated),
    ],
    leavers: [(leaver, chair.new_call(Server.people.set_disabled(leaver_id, true)))],
  }
}
