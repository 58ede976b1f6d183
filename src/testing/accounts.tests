// How a scene gets its users.
//
// `Server.FILE.NAME(…)` makes the call that the page would. A client's `send` sends it and returns
// the result, or fails as it would on the page. `post_call` returns the whole reply.
import test_tabs { BrowserTab }
import server/scenarios {
  Checkpoint, TestClient, anonymous, as_user, becomes_true, checkpoint, last_as_reply,
}
import ../account
import ../people
import ../reset
import ../roles { Role }

fn email_of(name: Str) -> Text { "{name.lower_ascii()}@example.com" }

// The settings in `play` add an admin, who is `signed_in("admin")`.
pub fn signed_in(name: Str) -> TestClient {
  signing_in = Server.account.sign_in(email_of(name), "a-password")
  as_user(name).with_login(anonymous().post_call(signing_in))
}

pub fn sign_in_by_form(tab: BrowserTab, name: Str, password: Str) {
  tab.type("Email", email_of(name))
  tab.type("Password", password)
  tab.click("Sign in")
}

// Returns the code in the newest mail to them, which starts with a link that ends in it.
pub fn mailed_code(name: Str, since: Checkpoint) -> Text {
  to_them: Text = "MAIL {email_of(name)}"
  expect becomes_true(20s, () => not since.outgoing_calls(to_them).is_empty())
  line = copy last_as_reply(since.outgoing_calls(to_them)).body.lines()[0]
  Text(line.cut('#').1 else panic("there's no link"))
}

// Returns the code in the link that they're mailed.
pub fn send_invitation(sender: TestClient, name: Str, role: Role) -> Text {
  since = checkpoint()
  sender.send(Server.people.invite(name, email_of(name), role))
  mailed_code(name, since)
}

pub fn send_crew_invitation(sender: TestClient, name: Str, crew_id: Str) -> Text {
  since = checkpoint()
  sender.send(Server.people.invite_crew(crew_id, email_of(name)))
  mailed_code(name, since)
}

pub fn accept(code: Str) {
  anonymous().send(Server.reset.set_password(code, "a-password"))
}

// Returns someone whom the admin has invited, and their account's id.
pub fn invited(name: Str, role: Role = :crew) -> (TestClient, Text) {
  admin = signed_in("admin")
  accept(send_invitation(admin, name, role))
  (signed_in(name), id_of(admin, name))
}

// Returns a crew member who has been invited to sign in, and has.
pub fn crew_account(supervisor: TestClient, crew_id: Str, name: Str) -> TestClient {
  accept(send_crew_invitation(supervisor, name, crew_id))
  signed_in(name)
}

// Gives a crew member an account, and makes it a supervisor's.
pub fn promoted(supervisor: TestClient, crew_id: Str, name: Str) -> TestClient {
  client = crew_account(supervisor, crew_id, name)
  supervisor.send(Server.people.set_role(id_of(supervisor, name), :supervisor))
  client
}

pub fn id_of(staff: TestClient, name: Str) -> Text {
  everyone = staff.send(Server.people.list())
  copy (everyone.first_where(it => it.email == email_of(name)) else panic("not listed")).id
}
