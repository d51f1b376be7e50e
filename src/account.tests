// Scenes get their users from `unseated` and `signed_in`, and from people.tests and fixtures.tests.
import test_tabs { BrowserTab, css, open_tab }
import server/scenarios {
  Checkpoint, TestClient, anonymous, as_user, becomes_true, checkpoint, last_as_reply, wait,
}
import ./fixtures { chile_alone }
import ./main { play }
import ./people { invited }

// `Server.FILE.NAME(…)` makes the call that the page would. A client's `send` sends it and returns
// the result, or fails as it would on the page. `post_call` returns the whole reply.

// Returns someone who has accepted an invitation, and has no seat.
pub fn unseated(name: Str) -> TestClient { invited(name).0 }

// Returns the code that ends the link in the newest mail to them.
pub fn mailed_code(name: Str, since: Checkpoint) -> Text {
  to_them: Text = "MAIL {name.lower_ascii()}@example.com"
  expect becomes_true(20s, () => not since.outgoing_calls(to_them).is_empty())
  line = copy last_as_reply(since.outgoing_calls(to_them)).body.lines()[0]
  Text(line.cut('#').1 else panic("the mail doesn't start with a link"))
}

// The settings in `play` add a chair, who is `signed_in("chair")`.
pub fn signed_in(name: Str) -> TestClient {
  signing_in = Server.account.sign_in("{name}@example.com", "a-password")
  as_user(name).with_login(anonymous().post_call(signing_in))
}

pub fn sign_in_by_form(tab: BrowserTab, name: Str, password: Str) {
  tab.type("Email", "{name}@example.com")
  tab.type("Password", password)
  tab.click("Sign in")
}

test "signing in takes the right password, which its owner can change" with scenarios, test_tabs {
  play(() => {
    (_, tab) = (unseated("ann"), open_tab("/"))
    sign_in_by_form(tab, "ann", "a-wrong-one")
    expect tab.is_visible("Those details don't match an account.")
    sign_in_by_form(tab, "ann", "a-password")
    tab.visit("/account")
    tab.type("Current password", "a-password")
    tab.type("New password", "another-password")
    tab.click("Change password")
    expect tab.is_visible("Your password has been changed.")
  })
}

test "a stranger isn't offered an account, and can't get one by asking the server"
    with scenarios, test_tabs {
  play(() => {
    tab = open_tab("/")
    expect tab.is_visible("Sign in") and not tab.is_visible("Create an account")

    since = checkpoint()
    joining = Server.account.join(
      "ann",
      "ann@example.com",
      "a-password",
      each(none, some("r9ct-xk83-zyiv")),
    )
    expect anonymous().send(joining) fails e and e.message == "You need an invitation to join."
    wait(1m)
    expect since.outgoing_calls("MAIL").is_empty()
    expect anonymous().send(Server.account.sign_in("ann@example.com", "a-password")) fails _
    expect signed_in("chair").send(Server.people.list()).size == 1
  })
}

test "a new password signs an open screen out, and signing in there brings that screen back"
    with scenarios, test_tabs {
  play(() => {
    tab = chile_alone().chile().open_tab("/answers")
    signed_in("ann").send(Server.account.change_password("a-password", "another-password"))
    expect becomes_true(10s, () => tab.is_visible("Sign in"))
    expect not tab.is_visible("Instructions for Chile")
    expect tab.texts(css(".sign-in :is(a, button)")) == ["Sign in", "Forgot your password?"]

    sign_in_by_form(tab, "ann", "another-password")
    expect tab.is_visible("Instructions for Chile") and not tab.is_visible("Sign in")
  })
}
