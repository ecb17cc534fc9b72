// The people in a scene, and their sign-ins.
import server/scenarios {
  Checkpoint, TestClient, anonymous, as_user, becomes_true, checkpoint, last_as_reply,
}
import ../account
import ../people
import ../reset
import ../roles { Role }

// The settings in `play` add an admin, who is `signed_in("admin")`.
pub fn signed_in(name: Str) -> TestClient {
  signing_in = Server.account.sign_in("{name}@example.com", "a-password")
  as_user(name).with_login(anonymous().post_call(signing_in))
}

// Returns someone whom the admin has invited, and who has chosen a password and signed in.
pub fn invited(name: Str, role: Role = :trainee) -> TestClient {
  (admin, since) = (signed_in("admin"), checkpoint())
  admin.send(Server.people.invite(name, "{name}@example.com", role))
  anonymous().send(Server.reset.set_password(mailed_code(name, since), "a-password"))
  client = signed_in(name)
  _ = id_of(admin, name)  // The searches in access.tests try each id that a scene has been sent.
  client
}

pub fn id_of(manager: TestClient, name: Str) -> Text {
  everyone = manager.send(Server.people.list())
  copy (everyone.first_where(it => it.email == "{name}@example.com") else panic("not listed")).id
}

// Returns the code in the newest mail to them, which starts with that or with a link that ends in
// it.
pub fn mailed_code(name: Str, since: Checkpoint) -> Text {
  to_them: Text = "MAIL {name.lower_ascii()}@example.com"
  expect becomes_true(20s, () => not since.outgoing_calls(to_them).is_empty())
  line = copy last_as_reply(since.outgoing_calls(to_them)).body.lines()[0]
  Text(line.cut('#').1 else line)
}

// Asking is itself a request, so it keeps a session that's still alive.
pub fn is_refused(client: TestClient) -> Bool {
  client.post_call(Server.account.my_name()).status() == 401
}

pub fn expect_no_account(name: Str) {
  email: Text = "{name}@example.com"
  expect anonymous().send(Server.account.sign_in(email, "a-password")) fails e
    and e.message == "Those details don't match an account."
  expect not signed_in("admin").send(Server.people.list()).any(it => it.email == email)
}
