// Scenes get their users from `joined` and `signed_in`, and from people.tests.
import test_tabs { BrowserTab, css, open_tab }
import server/scenarios {
  Checkpoint, Reply, TestClient, anonymous, as_user, becomes_true, checkpoint, last_as_reply, wait,
}
import ../share/gate { rule }
import ./main { play, play_from_earlier, upgrade }
import ./people { invited }
import ./practice { passing_rules, try_rules, versions_of }
import ./stages { open_exercise }
import ./reset

// `Server.FILE.NAME(…)` makes the call that the page would. A client's `send` sends it and returns
// the result, or fails as it would on the page. `post_call` returns the whole reply.
pub fn joined(name: Str) -> TestClient { invited(name).0 }

fn post_join(name: Str, code: Text?) -> Reply {
  anonymous().post_call(Server.account.join(name, "{name}@example.com", "a-password", code))
}

// Returns the code in the newest mail to them, which starts with that or with a link that ends in
// it.
pub fn mailed_code(name: Str, since: Checkpoint) -> Text {
  to_them: Text = "MAIL {name.lower_ascii()}@example.com"
  expect becomes_true(20s, () => not since.outgoing_calls(to_them).is_empty())
  line = copy last_as_reply(since.outgoing_calls(to_them)).body.lines()[0]
  Text(line.cut('#').1 else line)
}

// The settings in `play` add an admin, who is `signed_in("admin")`.
pub fn signed_in(name: Str) -> TestClient {
  signing_in = Server.account.sign_in("{name}@example.com", "a-password")
  as_user(name).with_login(anonymous().post_call(signing_in))
}

pub fn sign_in_by_form(tab: BrowserTab, name: Str, password: Str) {
  tab.type("Email", "{name}@example.com")
  tab.type("Password", password)
  tab.click("Sign in")
}

test "signing in takes the right password, which its owner can change" with scenarios, test_tabs {
  play(() => {
    (_, tab) = (joined("ann"), open_tab("/"))
    sign_in_by_form(tab, "ann", "a-wrong-one")
    expect tab.is_visible("Those details don't match an account.")
    sign_in_by_form(tab, "ann", "a-password")
    tab.visit("/account")
    tab.type("Current password", "a-password")
    tab.type("New password", "another-password")
    tab.click("Change password")
    expect tab.is_visible("Your password has been changed.")
  })
}

test "a visitor is told to ask for an invitation, and can't get an account from the server"
    with scenarios, test_tabs {
  play(() => {
    (tab, since) = (open_tab("/"), checkpoint())
    expect tab.is_visible("No account? Ask your manager for an invitation.")
    expect tab.texts(css("button")) == ["Sign in"]

    for code in [none, some("12345678")] {
      expect post_join("eve", code).contains("You need an invitation")
    }

    // `Server.account.join` would follow a renamed parameter, as an old page can't.
    old_call = `{"name":"Eve","email":"eve@example.com","password":"a-password","code":"1234"}`
    expect anonymous().post("/_calls/account/join", old_call).contains("You need an invitation")

    anonymous().send(Server.reset.send_link("eve@example.com"))
    wait(1m)
    expect since.outgoing_calls("MAIL").is_empty()
    expect_no_account("eve")
  })
}

test "a code to join that was mailed earlier is no use" with scenarios {
  play_from_earlier(() => {
    since = checkpoint()
    expect anonymous().post("/earlier/mail_code/eve", "").status() == 204
    code = mailed_code("eve", since)
    upgrade()
    expect post_join("eve", code).contains("You need an invitation")
    expect_no_account("eve")
  })
}

test "someone who joined by themselves keeps their password and their versions" with scenarios {
  play_from_earlier(() => {
    expect anonymous().post("/earlier/join/ann", "").status() == 204
    ((_, id), before) = (open_exercise(), signed_in("ann"))
    expect try_rules(before, id, []) == "Bricks"
    expect try_rules(before, id, [rule([], :accept)]) == "Fence"
    upgrade()

    ann = signed_in("ann")
    expect versions_of(ann, id).map(it => it.rules.size) == [0, 1]
    expect try_rules(ann, id, passing_rules()) is none
    expect versions_of(ann, id).map(it => it.rules.size) == [0, 1, 4]
  })
}

pub fn expect_no_account(name: Str) {
  email: Text = "{name}@example.com"
  expect anonymous().send(Server.account.sign_in(email, "a-password")) fails e
    and e.message == "Those details don't match an account."
  expect not signed_in("admin").send(Server.people.list()).any(it => it.email == email)
}
