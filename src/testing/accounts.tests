// How a scene gets its users. Each `name` is also the first part of their email address.
//
// `Server.FILE.NAME(…)` makes the call that the page would. A client's `send` sends it and returns
// the result, or fails as it would on the page. `post_call` returns the whole reply.
import test_tabs { BrowserTab }
import server/scenarios {
  Checkpoint, TestClient, anonymous, as_user, becomes_true, checkpoint, last_as_reply,
}
import ../account
import ../people
import ../reset
import ../roles { Role }

// The settings in `play` add an admin, who is `signed_in("admin")`.
pub fn signed_in(name: Str) -> TestClient {
  signing_in = Server.account.sign_in("{name}@example.com", "a-password")
  as_user(name).with_login(anonymous().post_call(signing_in))
}

pub fn sign_in_by_form(tab: BrowserTab, name: Str, password: Str) {
  tab.type("Email", "{name}@example.com")
  tab.type("Password", password)
  tab.click("Sign in")
}

// Returns the code in the newest mail to them, which starts with that or with a link that ends in
// it.
pub fn mailed_code(name: Str, since: Checkpoint) -> Text {
  to_them: Text = "MAIL {name.lower_ascii()}@example.com"
  expect becomes_true(20s, () => not since.outgoing_calls(to_them).is_empty())
  line = copy last_as_reply(since.outgoing_calls(to_them)).body.lines()[0]
  Text(line.cut('#').1 else line)
}

// Returns the code in the link that they're mailed.
pub fn send_invitation(sender: TestClient, name: Str, role: Role) -> Text {
  since = checkpoint()
  sender.send(Server.people.invite(name, "{name}@example.com", role))
  mailed_code(name, since)
}

pub fn send_crew_invitation(sender: TestClient, name: Str, crew_id: Str) -> Text {
  since = checkpoint()
  sender.send(Server.people.invite_crew(crew_id, "{name}@example.com"))
  mailed_code(name, since)
}

pub fn accept(code: Str) {
  anonymous().send(Server.reset.set_password(code, "a-password"))
}

// Returns someone whom the admin has invited, and their account's id.
pub fn invited(name: Str, role: Role = :crew) -> (TestClient, Text) {
  (admin, since) = (signed_in("admin"), checkpoint())
  user = name.lower_ascii()
  admin.send(Server.people.invite(name, "{user}@example.com", role))
  anonymous().send(Server.reset.set_password(mailed_code(user, since), "a-password"))
  (signed_in(user), id_of(admin, user))
}

// Returns a crew member who has been invited to sign in, and has.
pub fn crew_account(supervisor: TestClient, crew_id: Str, name: Str) -> TestClient {
  since = checkpoint()
  supervisor.send(Server.people.invite_crew(crew_id, "{name}@example.com"))
  anonymous().send(Server.reset.set_password(mailed_code(name, since), "a-password"))
  signed_in(name)
}

// Gives a crew member an account, and makes it a supervisor's.
pub fn promoted(supervisor: TestClient, crew_id: Str, name: Str) -> TestClient {
  client = crew_account(supervisor, crew_id, name)
  supervisor.send(Server.people.set_role(id_of(supervisor, name), :supervisor))
  client
}

pub fn id_of(staff: TestClient, name: Str) -> Text {
  everyone = staff.send(Server.people.list())
  copy (everyone.first_where(it => it.email == "{name}@example.com") else panic("not listed")).id
}
