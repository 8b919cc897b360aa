// Scenes get their users from `signed_in`, and from `invited` in people.tests.
import test_tabs { BrowserTab, open_tab }
import server/scenarios {
  Checkpoint, TestClient, anonymous, as_user, becomes_true, checkpoint, last_as_reply,
}
import ./main { play }
import ./people { invited }
import ./reset

pub fn mailed_code(name: Str, since: Checkpoint) -> Text {
  code_mailed_to("{name.lower_ascii()}@example.com", since)
}

// Returns the code in the newest mail to them, which starts with a link that ends in it.
pub fn code_mailed_to(address: Str, since: Checkpoint) -> Text {
  to_them: Text = "MAIL {address}"
  expect becomes_true(20s, () => not since.outgoing_calls(to_them).is_empty())
  code_in(since.outgoing_calls(to_them).last() else panic("one has come"))
}

pub fn code_in(mail: scenarios.OutgoingCall) -> Text {
  line = copy last_as_reply([mail]).body.lines()[0]
  Text(line.cut('#').1 else line)
}

pub fn link_works(code: Str) -> Bool {
  anonymous().send(Server.reset.set_password(code, "a-password")) catch e {
    expect e.code == "bad-link"
    return false
  }

  true
}

// The settings in `play` add an admin, who is `signed_in("admin")`.
pub fn signed_in(name: Str, address: Str? = none) -> TestClient {
  signing_in = Server.account.sign_in(address else "{name}@example.com", "a-password")
  as_user(name).with_login(anonymous().post_call(signing_in))
}

pub fn sign_in_by_form(tab: BrowserTab, signs_in_as: Str, password: Str = "a-password") {
  tab.type("Email or sign-in name", signs_in_as)
  tab.type("Password", password)
  tab.click("Sign in")
}

test "signing in takes the right password, which its owner can change" with scenarios, test_tabs {
  play(() => {
    (_, tab) = (invited("ann"), open_tab("/"))
    sign_in_by_form(tab, "ann@example.com", "a-wrong-one")
    expect tab.is_visible("Those details don't match an account.")
    sign_in_by_form(tab, "ann@example.com")
    tab.visit("/account")
    tab.type("Current password", "a-password")
    tab.type("New password", "another-password")
    tab.click("Change password")
    expect tab.is_visible("Your password has been changed.")
  })
}

test "signing in forgives what a browser's email field would" with scenarios {
  play(() => {
    (admin, since, address) = (signed_in("admin"), checkpoint(), "jo@xn--mller-kva.de")
    admin.send(Server.people.invite("Jo", address, :officer))
    anonymous().send(Server.reset.set_password(code_mailed_to(address, since), "a-password"))
    anonymous().send(Server.account.sign_in(" jo@müller.de ", "a-password"))
  })
}
