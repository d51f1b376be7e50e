import server/scenarios { TestClient, kill, start, wait }
import ./fixtures { answer, bundle, by, convene, in_session, march }
import ./main { play }

with scenarios

fn topics(chair: TestClient) -> List<Topic> { chair.send(Server.board.for_day(none)).topics }

fn topic(chair: TestClient, title: Str) -> Topic {
  topics(chair).first_where(it => it.title == title) else panic("it isn't on the board")
}

test "the board dates each bundle and lone article, soonest first, and does after a restart" {
  play(() => {
    chair = in_session().chair
    kill()
    start([])
    expect topics(chair).map(it => (copy it.title, it.opening, it.outlook)) == [
      ("Scope", :now, :clear),
      ("Inspection", :on(march(4)), :later),
      ("Catch limits", :on(march(9)), :later),
      ("Disputes", :undated, :undated),
    ]
  })
}

test "the board says who is holding each topic up, the longest wait first" {
  play(() => {
    chair = in_session().chair
    expect topic(chair, "Scope").holdups.is_empty()
    expect topic(chair, "Catch limits").holdups == [
      Holdup { stance: by(9), delegations: ["Fiji", "Norway"] },
      Holdup { stance: by(5), delegations: ["Chile"] },
      Holdup { stance: by(2), delegations: ["Chile"] },
    ]
    expect topic(chair, "Disputes").holdups == [
      Holdup { stance: none, delegations: ["Norway"] },
      Holdup { stance: by(3), delegations: ["Fiji"] },
    ]
  })
}

test "a new delegation leaves everything undated, until it answers or is removed" {
  play(() => {
    chair = in_session().chair
    chair.send(Server.delegations.add("Tonga"))
    expect topics(chair).all(it => it.opening is :undated)
    expect topic(chair, "Catch limits").holdups[0].delegations == ["Tonga"]
    chair.send(
      Server.delegations.remove(calls.Seen.of(copy chair.send(Server.delegations.list())[3]))
    )
    expect topic(chair, "Catch limits").opening == :on(march(9))
  })
}

test "as the days pass, a topic comes up, becomes overdue, and is clear once word comes" {
  play(() => {
    hall = in_session()
    for expected in [Outlook.later, :later, :clear, :clear, :overdue] {
      expect topic(hall.chair, "Inspection").outlook == expected
      wait(24h)
    }

    expect topic(hall.chair, "Inspection").opening == :on(march(4))
    answer(hall.fiji, "4", :ready)
    expect topic(hall.chair, "Inspection").outlook is :clear
    expect hall.chair.send(Server.board.for_day(march(5))) fails e
      and e.message == "That day has passed."
  })
}

test "a delegate can't read the board" {
  play(() => {
    expect topics(convene().chile) fails e and e.kind is :forbidden
  })
}
