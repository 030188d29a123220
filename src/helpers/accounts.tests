// The people in a scene, and their mail. Someone called "Ann" has the address ann@example.com.
import test_tabs { BrowserTab }
import server/scenarios {
  Checkpoint, TestClient, anonymous, as_user, becomes_true, checkpoint, last_as_reply, wait,
}
import ../account
import ../people
import ../reset
import ../roles { Role }

// The settings in `play` add an admin, who is `signed_in("admin")`.
pub fn signed_in(name: Str) -> TestClient {
  signing_in = Server.account.sign_in("{name}@example.com", "a-password")
  as_user(name).with_login(anonymous().post_call(signing_in))
}

pub fn sign_in_by_form(tab: BrowserTab, name: Str, password: Str) {
  tab.type("Email", "{name}@example.com")
  tab.type("Password", password)
  tab.click("Sign in")
}

// Who has had an email, once for each. It first lets them all go out.
pub fn mailed(since: Checkpoint) -> List<Text> {
  wait(10s)
  since.outgoing_calls("MAIL").map(it => Text(it.header("to").cut('@').0.replace("<", ""))).sorted()
}

// Returns the code in the newest link that they've been mailed.
pub fn mailed_code(name: Str, since: Checkpoint) -> Text {
  to_them: Text = "MAIL {name.lower_ascii()}@example.com"
  expect becomes_true(20s, () => not since.outgoing_calls(to_them).is_empty())
  line = copy last_as_reply(since.outgoing_calls(to_them)).body.lines()[0]
  Text(line.cut('#').1 else line)
}

// Returns the code in their link, which they haven't used yet.
pub fn invite(name: Str, role: Role = :member) -> Text {
  (admin, since) = (signed_in("admin"), checkpoint())
  admin.send(Server.people.invite(name, "{name.lower_ascii()}@example.com", role))
  mailed_code(name, since)
}

pub fn accept_invitation(code: Str) {
  anonymous().send(Server.reset.set_password(code, "a-password"))
}

// Someone who has been invited, has accepted, and is signed in.
pub fn joined(name: Str, role: Role = :member) -> TestClient {
  accept_invitation(invite(name, role))
  signed_in(name)
}

pub fn lead(name: Str) -> TestClient { joined(name, :lead) }

pub fn id_of(admin: TestClient, name: Str) -> Text {
  everyone = admin.send(Server.people.list())
  copy (everyone.first_where(it => it.email == "{name.lower_ascii()}@example.com")
    else panic("not listed")).id
}
