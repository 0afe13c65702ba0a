// How a scene gets its people, and changes their accounts. "ann" is ann@example.com, and every
// password is "a-password".
//
// `Server.FILE.NAME(…)` makes the call that the page would. A client's `send` sends it and returns
// the result, or fails as it would on the page. `post_call` returns the whole reply.
import calls { CallError, Edit, ExportCall }
import test_tabs { BrowserTab }
import server/scenarios {
  Checkpoint, Reply, TestClient, anonymous, as_user, becomes_true, checkpoint, last_as_reply,
}
import ../account
import ../people
import ../reset
import ../roles { Role }

// ## Signing in and joining

// The settings in `play` add a manager, who is `signed_in("manager")`.
pub fn signed_in(name: Str) -> TestClient { as_user(name).with_login(post_sign_in(name)) }

pub fn post_sign_in(name: Str) -> Reply {
  anonymous().post_call(Server.account.sign_in("{name}@example.com", "a-password"))
}

pub fn sign_in_by_form(tab: BrowserTab, name: Str, password: Str) {
  tab.type("Email", "{name}@example.com")
  tab.type("Password", password)
  tab.click("Sign in")
}

// With no code, this call has one mailed. `mailbox` is for a name that doesn't suit an address.
pub fn joining(name: Str, code: Text?, mailbox: Str? = none) -> ExportCall<()> {
  Server.account.join(name, "{mailbox else name}@example.com", "a-password", code)
}

// Returns a newcomer, who hasn't been let in.
pub fn joined(name: Str) -> TestClient {
  since = checkpoint()
  _ = anonymous().post_call(joining(name, none))
  as_user(name).with_login(anonymous().post_call(joining(name, mailed_code(name, since))))
}

// Returns the code in the newest mail to them, which starts with that or with a link that ends in
// it.
pub fn mailed_code(name: Str, since: Checkpoint) -> Text {
  to_them: Text = "MAIL {name.lower_ascii()}@example.com"
  expect becomes_true(20s, () => not since.outgoing_calls(to_them).is_empty())
  line = copy last_as_reply(since.outgoing_calls(to_them)).body.lines()[0]
  Text(line.cut('#').1 else line)
}

// ## Invitations

// Returns the code in the link.
pub fn invite(sender: TestClient, name: Str, role: Role = :grower, mailbox: Str? = none) -> Text {
  since = checkpoint()
  sender.send(Server.people.invite(name, "{mailbox else name}@example.com", role))
  mailed_code(mailbox else name, since)
}

// Returns whether the link worked.
pub fn accept(code: Str) -> Bool {
  anonymous().send(Server.reset.set_password(code, "a-password")) catch error {
    expect error.code == "bad-link"
    return false
  }

  true
}

// Returns someone who has accepted the first manager's invitation, and their account's id.
pub fn invited(name: Str, role: Role = :grower) -> (TestClient, Text) {
  manager = signed_in("manager")
  expect accept(invite(manager, name, role))
  (signed_in(name), id_of(manager, name))
}

pub fn id_of(manager: TestClient, name: Str) -> Text {
  everyone = manager.send(Server.people.list())
  copy (everyone.first_where(it => it.email == "{name}@example.com") else panic("not listed")).id
}

// ## Names

pub fn name_of(user: TestClient) -> Text { user.send(Server.account.me()).name }

pub fn rename(user: TestClient, name: Str) {
  _ = user.send(Server.account.rename(Edit.of(name_of(user), name)))
}

pub const name_is_taken = "Someone else has that name, so add something to tell you apart."

pub fn is_taken(error: CallError) -> Bool { error.message == name_is_taken }

// ## Disabling and demoting

pub fn disable(manager: TestClient, id: Str) { manager.send(Server.people.set_disabled(id, true)) }
pub fn enable(manager: TestClient, id: Str) { manager.send(Server.people.set_disabled(id, false)) }

// That removes their harvest and signs them out, so this returns a new client.
pub fn disabled_and_enabled(manager: TestClient, grower: TestClient) -> TestClient {
  me = grower.send(Server.account.me())
  disable(manager, me.id)
  enable(manager, me.id)
  signed_in(me.name)
}

// The ways in which someone stops being a manager.
pub type Dismissal = disable | demote

pub fn put_out(manager: TestClient, id: Str, how: Dismissal) {
  match how {
    :disable => disable(manager, id)
    :demote => manager.send(Server.people.set_role(id, :grower))
  }
}

// Returns the first manager's screen, with the question open.
pub fn asked_to(how: Dismissal, name: Str) -> BrowserTab {
  office = signed_in("manager").open_tab("/people")
  office.click(match how {
    :disable => "Disable {name}@example.com"
    :demote => "Make {name}@example.com a grower"
  })

  office
}
