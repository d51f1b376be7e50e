import calls { Edit }
import tasks
import server/scenarios { checkpoint, kill, start, wait }
import ./fixtures {
  Trio, absentees, answer, answering, by_january, end_absence, id_of, lines, mark_absent, stances,
  standings, waiting_on_nauru,
}
import ./main { play }
import ./answers
import ./articles

with scenarios

test "absence lasts through a restart and a new name, changes no answer and sends no mail" {
  play(() => {
    trio = waiting_on_nauru()
    (chair, since) = (copy trio.chair, checkpoint())
    mark_absent(chair, ["Chile", "Fiji", "Nauru"])
    kill()
    start([])
    _ = chair.send(Server.delegations.rename(id_of(chair, "Nauru"), Edit.of("Nauru", "Naoero")))
    expect absentees(chair) == ["Chile", "Fiji", "Naoero"]
    expect stances(trio.chile) == [by_january(14), :ready, by_january(12), :ready]

    end_absence(chair, ["Chile", "Naoero"])
    expect absentees(chair) == ["Fiji"]
    wait(1m)
    expect since.outgoing_calls("MAIL").is_empty()
  })
}

test "nobody is marked absent if one of them has answered since the chair looked" {
  play(() => {
    trio = waiting_on_nauru([:ready])
    marking = Server.absence.mark(standings(trio.chair, ["Chile", "Nauru"]))
    match each("new", "the same", "taken back", "given and taken back") {
      "new" => answer(trio.nauru, "2", :ready)
      "the same" => answer(trio.nauru, "1", :ready)
      "taken back" => trio.nauru.send(Server.answers.clear(lines(trio.nauru, ["1"])))
      else => {
        answer(trio.nauru, "2", :ready)
        trio.nauru.send(Server.answers.clear(lines(trio.nauru, ["2"])))
      }
    }

    expect trio.chair.send(marking) fails e
      and e.message
        == "Nauru's answers have changed since you saw them, so nobody was marked absent."
    expect absentees(trio.chair).is_empty()
  })
}

test "an answer from a delegation that isn't ticked doesn't stop the chair" {
  play(() => {
    trio = waiting_on_nauru()
    marking = Server.absence.mark(standings(trio.chair, ["Nauru"]))
    answer(trio.chile, "1", :ready)
    trio.chair.send(marking)
    expect absentees(trio.chair) == ["Nauru"]
  })
}

test "a chair doesn't undo a colleague's mark that they haven't seen" {
  play(() => {
    chair = waiting_on_nauru().chair
    ending = Server.absence.end(standings(chair, ["Nauru"]))
    mark_absent(chair, ["Nauru"])
    expect chair.send(ending) fails e and e.code == "changed_elsewhere"
    expect absentees(chair) == ["Nauru"]
  })
}

test "giving or taking back any answer ends an absence, and a save that does neither doesn't" {
  play(() => {
    Trio { chair, nauru, chile, .. } = waiting_on_nauru([:ready])
    mark_absent(chair, ["Fiji", "Nauru"])
    expect answer(nauru, "2", by_january(8)) fails e and e.kind is :invalid
    nauru.send(Server.answers.give(lines(nauru, []), :ready, ""))
    nauru.send(Server.answers.clear(lines(nauru, ["2"])))
    answer(chile, "1", :ready)
    expect absentees(chair) == ["Fiji", "Nauru"]

    nauru.send(each(answering(nauru, "1", :ready), Server.answers.clear(lines(nauru, ["1", "2"]))))
    expect absentees(chair) == ["Fiji"]
  })
}

test "an absent delegation stays so when its article is removed, and can be removed itself" {
  play(() => {
    chair = waiting_on_nauru([:ready]).chair
    mark_absent(chair, ["Nauru"])
    chair.send(Server.articles.remove(Seen.of(copy chair.send(Server.articles.list())[0])))
    expect absentees(chair) == ["Nauru"]

    marking = Server.absence.mark(standings(chair, ["Chile", "Nauru"]))
    chair.send(Server.delegations.remove(Seen.of(copy chair.send(Server.delegations.list())[2])))
    expect chair.send(marking) fails e and e.message == "That delegation has been removed."
    chair.send(Server.delegations.add("Nauru"))
    expect absentees(chair).is_empty()
  })
}

test "a delegation that answers as the chair marks it is present, whichever comes first" {
  play(() => {
    trio = waiting_on_nauru()
    requests = [
      trio.chair.new_call(Server.absence.mark(standings(trio.chair, ["Nauru"]))),
      trio.nauru.new_call(answering(trio.nauru, "1", :ready)),
    ]
    replies = simulate(only: [], () => tasks.map_index(2, i => requests[i].send()))
    expect replies[1].status() == 200 and absentees(trio.chair).is_empty()
  })
}

test "a delegate can't mark or end an absence" {
  play(() => {
    trio = waiting_on_nauru()
    mark_absent(trio.chair, ["Nauru"])
    seen = standings(trio.chair, ["Chile", "Nauru"])
    expect trio.nauru.send(each(Server.absence.mark(seen), Server.absence.end(seen))) fails e
      and e.kind is :forbidden
    expect absentees(trio.chair) == ["Nauru"]
  })
}
