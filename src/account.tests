// Scenes get their users from `new_user` and `signed_in`, and from `invited` in people.tests.
//
// `Server.FILE.NAME(…)` makes the call that the page would. A client's `send` sends it and returns
// the result, or fails as it would on the page. `post_call` returns the whole reply.
import test_tabs { BrowserTab, css, open_tab }
import server/scenarios {
  Checkpoint, TestClient, anonymous, as_user, becomes_true, checkpoint, last_as_reply, wait,
}
import ./main { play }
import ./people { invited }
import ./reset

pub fn address(name: Str) -> Text { "{name.lower_ascii()}@example.com" }

// Returns the person's name, and expects it to come with their own address.
pub fn named(person: Identity) -> Text {
  expect person.email == address(person.name)
  person.name
}

// Someone who has been invited, has chosen a password and is signed in.
pub fn new_user(name: Str) -> TestClient { invited(name).0 }

// Returns the code that ends the link in the newest mail to them.
pub fn mailed_code(name: Str, since: Checkpoint) -> Text {
  to_them: Text = "MAIL {address(name)}"
  expect becomes_true(20s, () => not since.outgoing_calls(to_them).is_empty())
  line = copy last_as_reply(since.outgoing_calls(to_them)).body.lines()[0]
  Text(line.cut('#').1 else panic("the mail has no link"))
}

// The settings in `play` add an admin, who is `signed_in("admin")`.
pub fn signed_in(name: Str) -> TestClient {
  signing_in = Server.account.sign_in(address(name), "a-password")
  as_user(name).with_login(anonymous().post_call(signing_in))
}

pub fn sign_in_by_form(tab: BrowserTab, name: Str, password: Str) {
  tab.type("Email", "{name}@example.com")
  tab.type("Password", password)
  tab.click("Sign in")
}

test "signing in takes the right password, which its owner can change" with scenarios, test_tabs {
  play(() => {
    (_, tab) = (new_user("ann"), open_tab("/"))
    sign_in_by_form(tab, "ann", "a-wrong-one")
    expect tab.is_visible("Those details don't match an account.")
    sign_in_by_form(tab, "ann", "a-password")
    tab.visit("/account")
    tab.type("Current password", "a-password")
    tab.type("New password", "another-password")
    tab.click("Change password")
    expect tab.is_visible("Your password has been changed.")
  })
}

test "a call to join is refused, with or without a code, and makes no account" with scenarios {
  play(() => {
    for code in [none, some(Text("")), some(Text("123456"))] {
      joining = Server.account.join("bo", address("bo"), "a-password", code)
      expect anonymous().send(joining) fails e and e.message == "You need an invitation to join."
    }

    expect anonymous().send(Server.account.sign_in("bo@example.com", "a-password")) fails _
  })
}

test "a visitor isn't offered an account, and can't get one by asking" with scenarios, test_tabs {
  play(() => {
    tab = open_tab(each("/", "/join/some-review"))
    expect tab.texts(css("button")) == ["Sign in"]
    expect tab.has_text(css("main"), "Accounts are by invitation.")

    since = checkpoint()
    for code in [none, some(Text("123456"))] {
      joining = Server.account.join("Mal", address("Mal"), "a-password", code)
      expect anonymous().send(joining) fails e and e.kind is :forbidden
    }

    // Nor is a forgotten password a way in.
    anonymous().send(Server.reset.send_link(address("Mal")))
    wait(1m)
    expect since.outgoing_calls("MAIL").is_empty()
    expect signed_in("admin").send(Server.people.list()).map(it => it.name) == ["Admin"]
  })
}
