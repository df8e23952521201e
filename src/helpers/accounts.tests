// Getting people into a scene. Everyone's password is "a-password".
//
// `Server.FILE.NAME(…)` makes the call that the page would. A client's `send` sends it and returns
// the result, or fails as it would on the page. `post_call` returns the whole reply.
import test_tabs { BrowserTab }
import server/scenarios { Reply, TestClient, anonymous, as_user, checkpoint }
import ../../share/joining { anyone_may_join }
import ../account
import ../people
import ../reset
import ../roles { Role }
import ./inbox { mailed_code }

pub fn joined(name: Str) -> TestClient {
  if not anyone_may_join { return invited(name).0 }
  since = checkpoint()
  _ = post_join(name, none)
  as_user(name).with_login(post_join(name, mailed_code(name, since)))
}

pub fn post_join(name: Str, code: Text?) -> Reply {
  anonymous().post_call(Server.account.join(name, "{name}@example.com", "a-password", code))
}

// The settings in `play` add an admin, who is `signed_in("admin")`.
pub fn signed_in(name: Str) -> TestClient {
  signing_in = Server.account.sign_in("{name}@example.com", "a-password")
  as_user(name).with_login(anonymous().post_call(signing_in))
}

pub fn sign_in_by_form(tab: BrowserTab, name: Str, password: Str) {
  tab.type("Email", "{name}@example.com")
  tab.type("Password", password)
  tab.click("Sign in")
}

// Returns someone whom the admin has invited, and their account's id.
pub fn invited(name: Str, role: Role = :handler) -> (TestClient, Text) {
  (id, code) = send_invitation(signed_in("admin"), name, role)
  anonymous().send(Server.reset.set_password(code, "a-password"))
  (signed_in(name), id)
}

// Returns the id of someone who hasn't accepted yet, and the code in their link.
pub fn send_invitation(staff: TestClient, name: Str, role: Role = :handler) -> (Text, Text) {
  since = checkpoint()
  staff.send(Server.people.invite(name, "{name}@example.com", role))
  (id_of(staff, name), mailed_code(name, since))
}

// Uses a mailed link, and returns whether it worked.
pub fn link_works(code: Str) -> Bool {
  anonymous().send(Server.reset.set_password(code, "a-password")) catch e {
    expect e.code == "bad-link"
    return false
  }

  true
}

pub fn id_of(staff: TestClient, name: Str) -> Text {
  everyone = staff.send(Server.people.list())
  copy (everyone.first_where(it => it.email == "{name}@example.com") else panic("not listed")).id
}

pub fn names_on_list(staff: TestClient) -> List<Text> {
  staff.send(Server.people.list()).map(person => person.name).sorted()
}
