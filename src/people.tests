import calls { ExportCall, Seen }
import test_tabs { css, open_tab }
import server/scenarios { TestClient, anonymous, becomes_true, checkpoint, wait }
import ./account { mailed_code, sign_in_by_form, signed_in, unseated }
import ./delegations { Delegation }
import ./fixtures { answer, chile_alone, find_delegation, find_person, seat_in }
import ./main { play }
import ./people
import ./reset
import ./roles { Role }

// Returns someone whom the chair has invited, and their account's id.
pub fn invited(
  name: Str,
  role: Role = :delegate,
  delegation_id: Text? = none,
) -> (TestClient, Text) {
  (chair, since) = (signed_in("chair"), checkpoint())
  chair.send(Server.people.invite(name, "{name}@example.com", Place { role, delegation_id }))
  anonymous().send(Server.reset.set_password(mailed_code(name, since), "a-password"))
  (signed_in(name), find_person(chair, name).id)
}

fn promotion(id: Str, from: Text? = none) -> ExportCall<Place> {
  seated = Place { role: :delegate, delegation_id: from }
  Server.people.move(id, Edit.of(seated, Place { ..seated, role: :chair }))
}

fn add_fiji(chair: TestClient) -> Delegation {
  chair.send(Server.delegations.add("Fiji"))
  find_delegation(chair, "Fiji")
}

test "someone who is invited without a seat has none until the chair gives them one"
    with scenarios, test_tabs {
  play(() => {
    (chair, ann) = (signed_in("chair"), unseated("ann"))
    _ = add_fiji(chair)
    waiting = ann.open_tab("/")
    expect waiting.is_visible("You don't have a seat yet")

    office = chair.open_tab("/setup/people")
    expect office.texts(css("td.place")) == ["No seat", "Chair"]
    office.click("Move ann@example.com")
    office.type("Delegation", "Fiji")
    office.click("Save")
    expect office.texts(css("td.place")) == ["Fiji", "Chair"]
    expect ann.send(Server.account.me()).delegation == "Fiji"
    expect becomes_true(10s, () => waiting.is_visible("Instructions for Fiji"))
  })
}

test "a delegate who is made a chair gives up their seat" with scenarios {
  play(() => {
    chair = signed_in("chair")
    fiji = add_fiji(chair)
    (ann, ann_id) = invited("ann", delegation_id: fiji.id)
    expect chair.send(promotion(ann_id, from: fiji.id)) == Place { role: :chair }
    expect ann.send(Server.account.me()).delegation is none
  })
}

test "removing a delegation frees its seats, and nobody can then be seated in it" with scenarios {
  play(() => {
    chair = signed_in("chair")
    fiji = add_fiji(chair)
    (ann, _) = invited("ann", delegation_id: fiji.id)
    chair.send(Server.delegations.remove(Seen.of(fiji)))
    expect ann.send(Server.account.me()).delegation is none

    place = Place { role: :delegate, delegation_id: fiji.id }
    expect chair.send(Server.people.invite("bo", "bo@example.com", place)) fails e
      and e.message == "That delegation has been removed."
  })
}

test "a chair invites another, demotes them, and disables them" with scenarios, test_tabs {
  play(() => {
    (office, since) = (signed_in("chair").open_tab("/account"), checkpoint())
    office.click("Setup")
    office.click("People")
    office.click("Invite someone")
    office.type("Their name", "ann")
    office.type("Their email", "ann@example.com")
    office.type("Role", "chair")
    office.click("Invite")
    anonymous().send(Server.reset.set_password(mailed_code("ann", since), "a-password"))

    ann = signed_in("ann")
    expect ann.send(Server.people.list()).size == 2
    office.click("Move ann@example.com")
    office.type("Role", "delegate")
    office.click("Save")
    expect ann.send(Server.people.list()) fails e and e.kind is :forbidden
    office.click("Disable ann@example.com")
    expect ann.send(Server.people.list()) fails e and e.kind is :signed_out
  })
}

test "a delegate can't invite anyone, give a role or disable an account" with scenarios {
  play(() => {
    ((ann, ann_id), (_, bo_id)) = (invited("ann"), invited("bo"))
    inviting = Server.people.invite("cy", "cy@example.com", Place { role: :delegate })
    expect ann.send(inviting) fails e and e.kind is :forbidden
    expect ann.send(promotion(ann_id)) fails e and e.kind is :forbidden
    expect ann.send(Server.people.set_disabled(bo_id, true)) fails e and e.kind is :forbidden
  })
}

test "a chair can disable another, even the first, but not themselves" with scenarios {
  play(() => {
    ((ann, ann_id), first) = (invited("ann", :chair), signed_in("chair"))
    ann.send(Server.people.set_disabled(find_person(ann, "Chair").id, true))
    expect first.send(Server.people.list()) fails e and e.kind is :signed_out
    expect ann.send(Server.people.set_disabled(ann_id, true)) fails e and e.kind is :forbidden
  })
}

test "inviting an address a second time doesn't take away its seat" with scenarios {
  play(() => {
    chair = signed_in("chair")
    seat = Place { role: :delegate, delegation_id: add_fiji(chair).id }
    chair.send(Server.people.invite("Ann", "ann@example.com", seat))
    before = chair.send(Server.people.list())
    again = Server.people.invite("Anne", "ANN@example.com", Place {
      role: each(Role.delegate, Role.chair),
    })

    expect chair.send(again) fails e and e.message.contains("has already been invited")
    expect chair.send(Server.people.list()) == before
  })
}

test "a new link replaces the old one, and its owner keeps their seat" with scenarios, test_tabs {
  play(() => {
    (chair, at_first) = (signed_in("chair"), checkpoint())
    seat = Place { role: :delegate, delegation_id: add_fiji(chair).id }
    chair.send(Server.people.invite("Ann", "ann@example.com", seat))
    (old_code, since) = (mailed_code("ann", at_first), checkpoint())
    chair.open_tab("/setup/people").click("Send a new link to ann@example.com")
    new_code = mailed_code("ann", since)
    expect anonymous().send(Server.reset.set_password(old_code, "a-password")) fails _
    anonymous().send(Server.reset.set_password(new_code, "a-password"))
    expect signed_in("ann").send(Server.account.me()).delegation == "Fiji"
    expect chair.send(Server.people.send_new_link(find_person(chair, "Ann").id)) fails e
      and e.code == "taken"
  })
}

test "deleting an invitation ends its link, and frees the address for another"
    with scenarios, test_tabs {
  play(() => {
    (chair, at_first) = (chile_alone().chair, checkpoint())
    inviting = Server.people.invite("Ivan", "ivan@example.com", seat_in(chair, "Chile"))
    chair.send(inviting)
    old_code = mailed_code("ivan", at_first)
    office = chair.open_tab("/setup/people")
    expect office.is_visible("ivan@example.com")
    office.click("Delete ivan@example.com")
    expect office.texts(css("td:nth-child(2)")) == ["ann@example.com", "chair@example.com"]

    ivan = open_tab("/reset#{old_code}", browser: "ivan's")
    ivan.type("Password", "a-password")
    ivan.click("Set password")
    expect ivan.has_text(css("form"), "This link has been used or has expired.")

    since = checkpoint()
    chair.send(inviting)
    ivan.visit("/reset#{mailed_code("ivan", since)}")
    ivan.type("Password", "a-password")
    ivan.click("Set password")
    ivan.click("Sign in with it")
    sign_in_by_form(ivan, "ivan", "a-password")
    expect ivan.is_visible("Instructions for Chile")
  })
}

test "someone who is disabled and then enabled has the same password, seat and answers"
    with scenarios, test_tabs {
  play(() => {
    hall = chile_alone()
    answer(hall.chile(), "1", :ready)
    (office, ann) = (hall.chair.open_tab("/setup/people"), open_tab("/", browser: "ann's"))
    office.click("Disable ann@example.com")
    sign_in_by_form(ann, "ann", "a-password")
    expect ann.is_visible("That account has been disabled.")

    wait(1s)
    office.click("Enable ann@example.com")
    sign_in_by_form(ann, "ann", "a-password")
    expect ann.is_visible("Instructions for Chile")
    expect ann.texts(css("td .mark"))[..2] == ["Ready", "Not answered"]
  })
}
