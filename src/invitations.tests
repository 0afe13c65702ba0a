// What becomes of a manager's invitations when they stop being one.
import test_tabs { BrowserTab, css }
import server/scenarios { TestClient, anonymous, checkpoint, kill, start }
import ./account { mailed_code, signed_in }
import ./main { play }
import ./people { id_of, invited }
import ./reset
import ./roles { Role }

with scenarios, test_tabs

// Returns the code in the link.
fn invite(sender: TestClient, name: Str, role: Role = :grower) -> Text {
  since = checkpoint()
  sender.send(Server.people.invite(name, "{name}@example.com", role))
  mailed_code(name, since)
}

// Returns whether the link worked.
pub fn accept(code: Str) -> Bool {
  anonymous().send(Server.reset.set_password(code, "a-password")) catch error {
    expect error.code == "bad-link"
    return false
  }

  true
}

pub type Removal = disable | demote

pub fn put_out(manager: TestClient, id: Str, how: Removal) {
  match how {
    :disable => manager.send(Server.people.set_disabled(id, true))
    :demote => manager.send(Server.people.set_role(id, :grower))
  }
}

fn names_in_people() -> List<Text> {
  signed_in("manager").send(Server.people.list()).map(person => person.name).sorted()
}

// Returns the manager's screen, with the question open.
pub fn asked_to_disable(name: Str) -> BrowserTab {
  office = signed_in("manager").open_tab("/people")
  office.click("Disable {name}@example.com")
  office
}

test "a manager's invitations go when they're put out, and don't come back with them" {
  play(() => {
    (manager, (max, max_id)) = (signed_in("manager"), invited("max", :manager))
    (to_ann, to_bo) = (invite(max, "ann", :manager), invite(max, "bo"))
    expect accept(invite(max, "cy"))
    _ = invite(max, "di")
    to_di = invite(manager, "di")
    if each(false, true) { kill() }
    start([])

    put_out(manager, max_id, each(:disable, :demote))
    expect not accept(to_ann) and not accept(to_bo)
    expect names_in_people() == ["Mill manager", "cy", "di", "max"]
    expect signed_in("cy").send(Server.account.me()).role is :grower and accept(to_di)

    manager.send(Server.people.set_disabled(max_id, false))
    manager.send(Server.people.set_role(max_id, :manager))
    expect not accept(to_ann) and not accept(to_bo)
    expect accept(invite(manager, "ann", :manager)) and accept(invite(manager, "bo"))
  })
}

test "the question before disabling a manager counts their invitations, if they have any" {
  play(() => {
    (manager, (max, _)) = (signed_in("manager"), invited("max", :manager))
    expect accept(invite(max, "cy"))
    for sender in [copy max, copy manager] { _ = invite(sender, "di") }
    expect not asked_to_disable("max").has_text(css("dialog"), "invitation")

    _ = invite(max, "ann", :manager)
    expect asked_to_disable("max").has_text(css("dialog"), "1 invitation will be withdrawn")
    _ = invite(max, "bo")
    office = asked_to_disable("max")
    expect office.has_text(css("dialog"), "2 invitations will be withdrawn")
    office.click(css("dialog button", text: "Disable"))
    expect office.texts(css("tbody td:first-child")) == ["cy", "di", "max", "Mill manager"]
  })
}
