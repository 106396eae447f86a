// The people in a scene, and what a lead does to their accounts.
//
// `Server.FILE.NAME(…)` makes the call that the page would. A client's `send` sends it and returns
// the result, or fails as it would on the page. `post_call` returns the whole reply.
import calls { Edit, ExportCall, Seen }
import test_tabs { BrowserTab }
import server/scenarios {
  Checkpoint, Reply, TestClient, anonymous, as_user, becomes_true, checkpoint, last_as_reply,
}
import ../share/joining { anyone_may_join }
import ./account
import ./people { HeldRole, Person, PersonDetails }
import ./reset
import ./roles { Role }

// ## Joining and signing in

// Their address begins with `name`, which is also what they're called, unless `called` is given.
pub fn joined(name: Str, called: Str? = none) -> TestClient {
  if not anyone_may_join { return invited(name).0 }
  since = checkpoint()
  _ = post_join(name, none, called: called)
  as_user(name).with_login(post_join(name, mailed_code(name, since), called: called))
}

pub fn post_join(name: Str, code: Text?, called: Str? = none) -> Reply {
  joining = Server.account.join(called else name, "{name}@example.com", "a-password", code)
  anonymous().post_call(joining)
}

// Returns the code in the newest mail to them, which starts with that or with a link that ends in
// it.
pub fn mailed_code(name: Str, since: Checkpoint) -> Text {
  to_them: Text = "MAIL {name.lower_ascii()}@example.com"
  expect becomes_true(20s, () => not since.outgoing_calls(to_them).is_empty())
  line = copy last_as_reply(since.outgoing_calls(to_them)).body.lines()[0]
  Text(line.cut('#').1 else line)
}

// The settings in `play` add a quality lead, who is `signed_in("lead")`.
pub fn signed_in(name: Str) -> TestClient {
  signing_in = Server.account.sign_in("{name}@example.com", "a-password")
  as_user(name).with_login(anonymous().post_call(signing_in))
}

// Returns someone whom the lead has invited, and their account's id.
pub fn invited(name: Str, role: Role = :developer) -> (TestClient, Text) {
  (lead, since) = (signed_in("lead"), checkpoint())
  lead.send(Server.people.invite(name, "{name.lower_ascii()}@example.com", role))
  anonymous().send(Server.reset.set_password(mailed_code(name, since), "a-password"))
  (signed_in(name), id_of(lead, name))
}

pub fn developer(name: Str) -> TestClient { invited(name).0 }

pub fn join_by_form(tab: BrowserTab, name: Str) {
  if not anyone_may_join {
    _ = invited(name)
    return sign_in_by_form(tab, name, "a-password")
  }

  tab.click("Create an account")
  tab.type("Email", "{name}@example.com")
  tab.type("Name", name)
  tab.type("Password", "a-password")
  since = checkpoint()
  tab.click("Join")
  tab.type("Code", mailed_code(name, since))
  tab.click("Join")
}

pub fn sign_in_by_form(tab: BrowserTab, name: Str, password: Str) {
  tab.type("Email", "{name}@example.com")
  tab.type("Password", password)
  tab.click("Sign in")
}

// ## Managing people

pub fn give_role(lead: TestClient, name: Str, role: Role) {
  held = person(lead, name)
  lead.send(Server.people.set_role(Seen.of(HeldRole { id: held.id, role: held.role }), role))
}

pub fn give_name(lead: TestClient, name: Str, new_name: Str) {
  held = person(lead, name)
  _ = lead.send(renaming(held.id, held.name, new_name))
}

pub fn renaming(id: Str, old_name: Str, name: Str) -> ExportCall<PersonDetails> {
  Server.people.rename(id, Edit.of(PersonDetails { name: old_name }, PersonDetails { name }))
}

pub fn id_of(lead: TestClient, name: Str) -> Text { person(lead, name).id }

pub fn person(lead: TestClient, name: Str) -> Person {
  email: Text = "{name.lower_ascii()}@example.com"
  everyone = lead.send(Server.people.list())
  copy (everyone.first_where(it => it.email == email) else panic("not listed"))
}
