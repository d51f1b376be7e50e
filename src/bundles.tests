import tasks
import server/scenarios
import ./fixtures { bundle, convene }
import ./main { play }
import ./people { invited }

with scenarios

test "an article is in one bundle at a time, and is free again once that's dissolved" {
  play(() => {
    chair = convene().chair
    catch_limits = bundle(chair, "Catch limits", [2, 3])
    expect bundle(chair, "Control", [3, 4]) fails e
      and e.message == "Article 3 is already in “Catch limits”."
    chair.send(Server.bundles.dissolve(Seen.of(catch_limits)))
    _ = bundle(chair, "Control", [3, 4])
  })
}

test "a bundle takes two different articles that exist" {
  expect ArticleIds.of(each<List<Int>>([], [1], [1, 1], [1, 2, 1])) is none
  play(() => {
    expect bundle(convene().chair, "Control", [4, 99]) fails e and e.kind is :not_found
  })
}

test "of two chairs who bundle the same article at once, just one succeeds" {
  play(() => {
    chairs = [convene().chair, invited("vice", :chair).0]
    wanted = [
      Details { name: "Catch", article_ids: [2, 3] },
      Details { name: "Control", article_ids: [3, 4] },
    ]
    replies = simulate(only: [], () => {
      tasks.map_index(2, i => chairs[i].post_call(Server.bundles.create(wanted[i])))
    })

    expect replies.map(reply => reply.status()).sorted() == [200, 400]
  })
}

test "a removed article leaves its bundle, and a bundle of one is dissolved" {
  play(() => {
    chair = convene().chair
    seen = bundle(chair, "Catch limits", [1, 2, 3])
    treaty = chair.send(Server.articles.list())
    chair.send(Server.articles.remove(Seen.of(treaty[0])))
    expect chair.send(Server.bundles.dissolve(Seen.of(seen))) fails e
      and e.code == "changed_elsewhere"
    chair.send(Server.articles.remove(Seen.of(treaty[1])))
    expect chair.send(Server.bundles.dissolve(Seen.of(seen))) fails e and e.kind is :not_found
  })
}

test "a delegate can't make or dissolve a bundle" {
  play(() => {
    hall = convene()
    expect bundle(hall.chile, "Ours", [1, 2]) fails e and e.kind is :forbidden
    dissolving = Server.bundles.dissolve(Seen.of(bundle(hall.chair, "Catch limits", [2, 3])))
    expect hall.chile.send(dissolving) fails e and e.kind is :forbidden
  })
}
