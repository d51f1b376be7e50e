import calls { Seen }
import test_tabs { BrowserTab, css }
import server/scenarios { kill, start, wait }
import ./account { signed_in }
import ./fixtures {
  Hall, answer, answer_in_order, answering, bundle, by, chile_alone, conclude, concluding, convene,
  find_delegation, find_topic, january, march, mark_absent, set_clock, stances, topics,
  waiting_on_chile, waiting_on_nauru, with_mixed_answers, with_no_answers,
}
import ./main { play }

with scenarios

test "the board dates each bundle and lone article, soonest first, and does after a restart" {
  play(() => {
    chair = with_mixed_answers().chair
    kill()
    start([])
    expect topics(chair).map(it => (copy it.item.title, it.opening, it.outlook)) == [
      ("Scope", :now, :clear),
      ("Inspection", :on(march(4)), :later),
      ("Catch limits", :on(march(9)), :later),
      ("Disputes", :undated, :undated),
    ]
  })
}

test "the board says who is holding each topic up, the longest wait first" {
  play(() => {
    chair = with_mixed_answers().chair
    expect find_topic(chair, "Scope").holdups.is_empty()
    expect find_topic(chair, "Catch limits").holdups == [
      Holdup { stance: by(march(9)), delegations: ["Fiji", "Norway"] },
      Holdup { stance: by(march(5)), delegations: ["Chile"] },
      Holdup { stance: by(march(2)), delegations: ["Chile"] },
    ]
    expect find_topic(chair, "Disputes").holdups == [
      Holdup { stance: none, delegations: ["Norway"] },
      Holdup { stance: by(march(3)), delegations: ["Fiji"] },
    ]
  })
}

test "a new delegation leaves everything undated, until it answers or is removed" {
  play(() => {
    chair = with_mixed_answers().chair
    chair.send(Server.delegations.add("Tonga"))
    expect topics(chair).all(it => it.opening is :undated)
    expect find_topic(chair, "Catch limits").holdups[0].delegations == ["Tonga"]
    chair.send(Server.delegations.remove(Seen.of(find_delegation(chair, "Tonga"))))
    expect find_topic(chair, "Catch limits").opening == :on(march(9))
  })
}

test "a delegation that's removed no longer holds anything up" {
  play(() => {
    chair = with_mixed_answers().chair
    chair.send(Server.delegations.remove(Seen.of(find_delegation(chair, "Fiji"))))
    expect find_topic(chair, "Inspection").opening is :now
  })
}

test "as the days pass, a topic comes up, becomes overdue, and is clear once word comes" {
  play(() => {
    hall = with_mixed_answers()
    for expected in [Outlook.later, :later, :clear, :clear, :overdue] {
      expect find_topic(hall.chair, "Inspection").outlook == expected
      wait(24h)
    }

    expect find_topic(hall.chair, "Inspection").opening == :on(march(4))
    answer(hall.fiji(), "4", :ready)
    expect find_topic(hall.chair, "Inspection").outlook is :clear
    expect hall.chair.send(Server.board.for_day(march(5))).day == march(7)
  })
}

test "a delegate can't read the board" {
  play(() => {
    expect topics(with_no_answers().chile()) fails e and e.kind is :forbidden
  })
}

test "a split isn't made if new answers have changed what it would gain" {
  play(() => {
    hall = with_mixed_answers()
    splitting =
      Server.board.split_off(Seen.of(copy find_topic(hall.chair, "Catch limits").splits[0]))
    expect hall.chile().send(splitting) fails e and e.kind is :forbidden
    answer(hall.chile(), "2", by(march(8)))
    expect hall.chair.send(splitting) fails e and e.code == "changed_elsewhere"
    answer(hall.chile(), "2", by(march(9)))
    expect hall.chair.send(splitting) fails e and e.message.contains("would no longer help")
    expect find_topic(hall.chair, "Catch limits").articles.size == 2
  })
}

test "a concluded article can't be answered on or bundled" {
  play(() => {
    hall = with_mixed_answers()
    late_answer = answering(hall.chile(), "1", :no_concern)
    call = concluding(hall.chair, "Scope")
    expect hall.chile().send(call) fails e and e.kind is :forbidden
    hall.chair.send(call)
    expect hall.chile().send(late_answer) fails e and e.message == "Article 1 has been concluded."
    expect bundle(hall.chair, "General", [1, 4]) fails e
      and e.message == "Article 1 has been concluded."
  })
}

test "an article isn't concluded alone if it has been bundled since the chair looked" {
  play(() => {
    chair = with_mixed_answers().chair
    call = concluding(chair, "Scope")
    _ = bundle(chair, "General", [1, 4])
    expect chair.send(call) fails e and e.message.contains("wasn't concluded")
  })
}

// ## Through the page

// Returns the headings of the topics that have an outlook.
pub fn titles(tab: BrowserTab, outlook: Outlook) -> List<Text> {
  tab.texts(css(".outlook-{outlook.name} h3"))
}

// Returns the first days of a topic's calendar, as the names of their shades.
pub fn shades(tab: BrowserTab, outlook: Outlook, row: Int, days: Int) -> Text {
  strip: Text = ".outlook-{outlook.name} .topic:nth-child({row}) .strip"
  List
    .filled_by(days, i => {
      classes = tab.attribute(css("{strip} span:nth-child({i + 1})"), "class") else ""
      Text(classes.replace("day-", "").replace(" chosen", "*"))
    })
    .join(" ")
}

test "the board shows each topic's date, its articles and who it's waiting on" with test_tabs {
  play(() => {
    tab = with_mixed_answers().chair.open_tab("/")
    expect tab.is_visible("What can open tomorrow?") and tab.is_visible("Tuesday, March 2, 2027")
    expect tab.texts(css(".stats dd")) == ["1", "0", "2", "1", "1"]
    expect titles(tab, :clear) == ["Scope Article 1"]
    expect titles(tab, :later) == ["Inspection Article 4", "Catch limits Articles 2, 3"]
    expect tab.texts(css(".when .mark"))
      == ["Ready now", "From Thu, Mar 4", "From Tue, Mar 9", "Undated"]
    expect tab.texts(css(".members li"))
      == ["2 Quotas From Tue, Mar 2", "3 Transfers From Tue, Mar 9"]
    expect tab.texts(css(".outlook-undated .holdups li"))
      == ["Not answered: Norway", "Word by Wed, Mar 3: Fiji"]
    expect shades(tab, :later, 1, 5) == "waiting waiting* waiting open open"
    expect shades(tab, :undated, 1, 2) == "unknown unknown*"
  })
}

test "the chair looks ahead to another day" with test_tabs {
  play(() => {
    tab = with_mixed_answers().chair.open_tab("/board")
    tab.click("Thu, Mar 4")
    expect tab.is_visible("What can open on Thu, Mar 4?")
    expect titles(tab, :clear) == ["Scope Article 1", "Inspection Article 4"]
  })
}

test "an open board follows the answers, and sets overdue word apart" with test_tabs {
  play(() => {
    hall = with_mixed_answers()
    wait(96h)
    tab = hall.chair.open_tab("/board")
    expect titles(tab, :overdue) == ["Inspection Article 4"]
    expect tab.texts(css(".outlook-overdue .when .mark")) == ["Was due Thu, Mar 4"]
    expect shades(tab, :overdue, 1, 2) == "doubtful doubtful*"
    answer(hall.fiji(), "4", :ready)
    wait(5s)
    expect titles(tab, :clear) == ["Scope Article 1", "Inspection Article 4"]
  })
}

test "the chair splits off one article after another, as the board suggests" with test_tabs {
  play(() => {
    hall = with_no_answers()
    answer_in_order(hall.chile(), [by(march(2)), by(march(9)), by(march(4))])
    for delegate in [hall.fiji(), hall.norway()] {
      answer_in_order(delegate, [:ready, :ready, :ready])
    }

    _ = bundle(hall.chair, "Catch limits", [3, 2, 1])
    tab = hall.chair.open_tab("/board")
    expect tab.texts(css(".suggestion p"))
      == ["Without Article 2, the rest could open on Thu, Mar 4."]
    expect shades(tab, :later, 1, 9)
      == "waiting waiting* waiting after_split after_split after_split after_split after_split open"

    tab.click("Split off Article 2")
    tab.click("Split")
    expect titles(tab, :later) == ["Catch limits Articles 1, 3", "Quotas Article 2"]
    expect tab.texts(css(".suggestion p")) == ["Without Article 3, the rest could open tomorrow."]

    tab.click("Split off Article 3")
    tab.click("Split")
    expect titles(tab, :clear) == ["Scope Article 1"] and tab.count(css(".suggestion")) == 0
  })
}

test "a split doesn't promise a day if the rest has overdue word" with test_tabs {
  play(() => {
    hall = with_mixed_answers()
    wait(48h)
    tab = hall.chair.open_tab("/board")
    expect tab.texts(css(".suggestion b")) == ["on Tue, Mar 9", "once overdue word comes"]
    expect shades(tab, :later, 1, 2) == "waiting waiting*"
    answer(hall.fiji(), "2", by(march(4)))
    wait(5s)
    expect tab.texts(css(".suggestion b"))
      == ["on Tue, Mar 9", "tomorrow, if overdue word comes too"]
  })
}

// It's 9 January, and the first few articles are bundled. Chile's word on each is due on these
// days.
fn awaiting_chile(due: [Date]) -> Hall {
  hall = waiting_on_chile()
  for index, day in due { answer(hall.chile(), "{index + 1}", by(day)) }
  _ = bundle(hall.chair, "Package", List.filled_by(due.size, index => index + 1))
  wait(48h)
  hall
}

pub fn suggestions(tab: BrowserTab) -> List<Text> { tab.texts(css(".suggestion p")) }

test "the split that would let work begin comes first, and the chair can make either"
    with test_tabs {
  play(() => {
    tab = awaiting_chile([january(8), january(10)]).chair.open_tab("/board")
    expect tab.is_visible("Sunday, January 10, 2027")
    expect suggestions(tab) == [
      "Without Article 1, the rest could open tomorrow.",
      "Without Article 2, the rest could open once overdue word comes.",
    ]
    expect shades(tab, :overdue, 1, 4) == "waiting after_split* after_split after_split"
    expect tab.texts(css(".stats .tone-split")) == ["1"]

    tab.click(each("Split off Article 1", "Split off Article 2"))
    tab.click("Split")
    expect titles(tab, :clear) == ["Quotas Article 2"]
    expect titles(tab, :overdue) == ["Scope Article 1"]
  })
}

test "overdue word is split from what's due today, until that word comes" with test_tabs {
  play(() => {
    hall = awaiting_chile([january(8), january(9)])
    tab = hall.chair.open_tab("/board?day=2027-01-09")
    expect suggestions(tab) == ["Without Article 1, the rest could open today."]
    expect shades(tab, :overdue, 1, 2) == "after_split* after_split"

    answer(hall.chile(), "1", :ready)
    wait(5s)
    expect titles(tab, :clear) == ["Package Articles 1, 2"] and suggestions(tab).is_empty()
  })
}

test "overdue word is split off even if that leaves the bundle's date as it was" with test_tabs {
  play(() => {
    tab = awaiting_chile([january(8), january(12), january(12)]).chair.open_tab("/board")
    expect suggestions(tab) == ["Without Article 1, the rest could open on Tue, Jan 12."]
    expect shades(tab, :later, 1, 5) == "waiting waiting* waiting after_split after_split"
  })
}

test "with two articles overdue, only the one that's due later is split off" with test_tabs {
  play(() => {
    tab = awaiting_chile([january(8), january(7), january(12)]).chair.open_tab("/board")
    expect suggestions(tab) == ["Without Article 3, the rest could open once overdue word comes."]
    expect shades(tab, :later, 1, 5) == "waiting waiting* waiting doubtful doubtful"
  })
}

test "a concluded bundle leaves the board, and an article is reopened with its answers"
    with test_tabs {
  play(() => {
    hall = with_mixed_answers()
    tab = hall.chair.open_tab("/board")
    tab.click("Options for Catch limits")
    tab.click("Mark as concluded")
    tab.click("Conclude")
    expect titles(tab, :later) == ["Inspection Article 4"]
    expect stances(hall.fiji()) == [:no_concern, by(march(4)), by(march(3))]

    tab.visit("/setup/articles")
    tab.click("Reopen Article 3")
    expect tab.texts(css("td:has(.badge)")) == ["Quotas Concluded"]
    expect find_topic(hall.chair, "Transfers").opening == :on(march(9))
  })
}

test "what's undated says what it can't open before, and what's worth chasing comes first"
    with test_tabs {
  play(() => {
    tab = waiting_on_nauru().chair.open_tab("/board")
    expect titles(tab, :undated)
      == ["Inspection Article 4", "Quotas Articles 2, 3", "Scope Article 1"]
    expect tab.texts(css(".when .mark, .not-before"))
      == ["Undated", "Undated", "Not before Tue, Jan 12", "Undated", "Not before Thu, Jan 14"]
    expect suggestions(tab).is_empty()

    tab.click("Draft the agenda")
    expect tab.is_visible("Add something from the board.")
    expect tab.texts(css(".not-before")) == ["Not before Tue, Jan 12", "Not before Thu, Jan 14"]
  })
}

test "what's undated keeps the treaty's order on a tie, and a date that has come isn't shown" {
  play(() => {
    hall = waiting_on_nauru()
    answer(hall.fiji(), "2", by(january(14)))
    expect topics(hall.chair).map(it => (copy it.item.title, it.not_before))
      == [("Inspection", none), ("Scope", january(14)), ("Quotas", january(14))]
    wait(120h)
    expect topics(hall.chair).map(it => (copy it.item.title, it.not_before))
      == [("Scope", none), ("Quotas", none), ("Inspection", none)]
  })
}

test "a long list of silent delegations is cut short, and the rest are counted" with test_tabs {
  play(() => {
    chair = with_no_answers().chair
    chair.send(Server.delegations.add("Peru\nSamoa\nTonga\nVanuatu"))
    expect chair.open_tab("/board").texts(css(".holdups li"))[0]
      == "Not answered: Chile, Fiji, Norway, Peru, Samoa, and 2 others"
  })
}

test "six silent delegations are all named and seven aren't, but every one that's absent is"
    with test_tabs {
  play(() => {
    set_clock(january(9), "09:00")
    hall = convene("1 Scope", [("Belize", "bea"), ("Chile", "ann")])
    for delegation in ["Belize", "Chile"] { answer(hall.delegate_of(delegation), "1", :ready) }
    hall.chair.send(Server.delegations.add("Fiji\nGhana\nNauru\nPeru\nSamoa\nTonga"))
    tab = hall.chair.open_tab("/board")
    expect tab.texts(css(".holdups li"))
      == ["Not answered: Fiji, Ghana, Nauru, Peru, Samoa, and Tonga"]

    hall.chair.send(Server.delegations.add("Tuvalu"))
    wait(5s)
    expect tab.texts(css(".holdups li"))
      == ["Not answered: Fiji, Ghana, Nauru, Peru, Samoa, and 2 others"]

    mark_absent(hall.chair, ["Fiji", "Ghana", "Nauru", "Peru", "Samoa", "Tonga", "Tuvalu"])
    wait(5s)
    expect tab.texts(css(".holdups li, .absentees, .when .mark"))
      == ["Absent: Fiji, Ghana, Nauru, Peru, Samoa, Tonga, and Tuvalu", "Ready now"]
  })
}

test "the question about a split is withdrawn if an answer makes it pointless" with test_tabs {
  play(() => {
    hall = with_mixed_answers()
    tab = hall.chair.open_tab("/board")
    tab.click("Split off Article 3")
    answer(hall.chile(), "2", by(march(9)))
    wait(5s)
    expect tab.has_text(css("body"), "This page changed before you could answer")
    expect tab.count(css("dialog, .suggestion")) == 0
    expect find_topic(hall.chair, "Catch limits").articles.size == 2
  })
}

test "a new conference's board says how to begin" with test_tabs {
  play(() => {
    expect signed_in("chair").open_tab("/").is_visible("Set up the conference")
  })
}

test "a board whose only article is concluded says so, and not how to begin" with test_tabs {
  play(() => {
    chair = chile_alone("1 Scope").chair
    conclude(chair, "Scope")
    tab = chair.open_tab("/board")
    expect tab.is_visible("Every article has been concluded.")
    expect not tab.is_visible("Set up the conference")
  })
}
