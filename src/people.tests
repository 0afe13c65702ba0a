import test_tabs { BrowserTab, css, open_tab }
import server/scenarios { TestClient, becomes_true, checkpoint, wait }
import ./account
import ./helpers/accounts {
  accept, disable, id_of, invite, invited, joined, mailed_code, signed_in,
}
import ./main { play }
import ./people
import ./roles { Role }

test "a manager invites another, demotes them, and disables them" with scenarios, test_tabs {
  play(() => {
    (office, since) = (signed_in("manager").open_tab("/account"), checkpoint())
    office.click("People")
    office.type("Their name", "ann")
    office.type("Their email", "ann@example.com")
    office.type("Their role", "manager")
    office.click("Invite")
    expect accept(mailed_code("ann", since))

    ann = signed_in("ann")
    expect ann.send(Server.people.list()).size == 2
    office.click("Make ann@example.com a grower")
    office.click(css("dialog button", text: "Make grower"))
    expect ann.send(Server.people.list()) fails e and e.kind is :forbidden
    office.click("Disable ann@example.com")
    office.click(css("dialog button", text: "Disable"))
    expect ann.send(Server.people.list()) fails e and e.kind is :signed_out
  })
}

test "a manager can disable another, even the first, but not themselves" with scenarios {
  play(() => {
    ((ann, ann_id), first) = (invited("ann", :manager), signed_in("manager"))
    disable(ann, id_of(ann, "manager"))
    expect first.send(Server.people.list()) fails e and e.kind is :signed_out
    expect disable(ann, ann_id) fails e and e.kind is :forbidden
  })
}

fn join_by_form(tab: BrowserTab, name: Str) {
  tab.click("Create an account")
  tab.type("Email", "{name}@example.com")
  tab.type("Name", name)
  tab.type("Password", "a-password")
  since = checkpoint()
  tab.click("Join")
  tab.type("Code", mailed_code(name, since))
  tab.click("Join")
}

test "a newcomer waits, and sees the mill once the manager lets them in" with scenarios, test_tabs {
  play(() => {
    tab = open_tab("/")
    join_by_form(tab, "ann")
    expect tab.is_visible("You're on the list")

    office = signed_in("manager").open_tab("/people")
    expect office.texts(css("nav .badge")) == ["1"]
    office.click("Let ann@example.com in")
    expect office.count(css("nav .badge")) == 0
    expect becomes_true(15s, () => tab.is_visible("The jar is resting"))
    expect not tab.is_visible("People")
  })
}

test "only a manager lets someone in, and doing it late demotes nobody" with scenarios {
  play(() => {
    (mal, (ann, _), (bo, bo_id)) = (joined("mal"), invited("ann"), invited("bo", :manager))
    letting_in = Server.people.let_in(mal.send(Server.account.me()).id)
    expect mal.send(letting_in) fails e and e.kind is :forbidden
    expect ann.send(letting_in) fails e and e.kind is :forbidden

    signed_in("manager").send(Server.people.let_in(bo_id))
    expect bo.send(Server.account.me()).role is :manager
  })
}

fn role_of(user: TestClient) -> Role { user.send(Server.account.me()).role }

test "letting someone in takes a click, but making them a manager or a grower asks first"
    with scenarios, test_tabs {
  play(() => {
    (abe, office) = (joined("abe"), signed_in("manager").open_tab("/people"))
    office.click("Let abe@example.com in")
    expect role_of(abe) is :grower

    for (was, role, detail) in [
      (Role.grower, Role.manager, "read every address, draw, and disable the other managers"),
      (Role.manager, Role.grower, "no longer"),
    ] {
      office.click("Make abe@example.com a {role.name}")
      expect role_of(abe) == was and office.is_visible("Make abe a {role.name}?")
      expect office.has_text(css("dialog"), detail) and office.is_focused("Cancel")
      if each(true, false) { office.click("Cancel") } else { office.press("escape") }
      expect role_of(abe) == was and office.count(css("dialog")) == 0

      office.click("Make abe@example.com a {role.name}")
      office.click(css("dialog button", text: "Make {role.name}"))
      expect role_of(abe) == role
    }
  })
}

// This finds a row's buttons by itself, so it covers any that are added later.
test "no clicks on someone's row change who is a manager, until a question is answered"
    with scenarios, test_tabs {
  play(() => {
    (manager, _) = (signed_in("manager"), joined("abe"))
    (id, role) = (id_of(manager, "abe"), each(Role.newcomer, :grower, :manager))
    if role is not :newcomer { manager.send(Server.people.set_role(id, role)) }
    manager.send(Server.people.set_disabled(id, each(false, true)))

    office = manager.open_tab("/people")
    for _ in 0..3 {
      buttons = "button[aria-label*='abe@example.com']"
      office.click(css("{buttons}:nth-child({each(1..=office.count(css(buttons)))})"))
      everyone = manager.send(Server.people.list())
      expect everyone.any(it => it.id == id and it.role is :manager) == (role is :manager)
      if office.count(css("dialog")) > 0 { return }
    }
  })
}

test "a yes is to the person and the role that were asked about, whatever has changed since"
    with scenarios, test_tabs {
  play(() => {
    (was, role) = each((Role.grower, Role.manager), (Role.manager, Role.grower))
    ((abe, abe_id), (bo, _), (max, _)) =
      (invited("abe", was), invited("bo", was), invited("max", :manager))
    office = signed_in("manager").open_tab("/people")
    office.click("Make abe@example.com a {role.name}")

    // That moves Abe's row, and turns his button into its opposite.
    max.send(Server.people.set_role(abe_id, role))
    wait(5s)
    office.click(css("dialog button", text: "Make {role.name}"))
    expect role_of(abe) == role and role_of(bo) == was
  })
}

test "one click withdraws an invitation, and one enables an account" with scenarios, test_tabs {
  play(() => {
    (manager, (_, ann_id)) = (signed_in("manager"), invited("ann"))
    disable(manager, ann_id)
    _ = invite(manager, "bo")
    office = manager.open_tab("/people")
    roles = css("tbody td:nth-child(3)")
    expect office.texts(roles) == ["Disabled", "Grower, invited", "Manager"]

    office.click("Withdraw the invitation to bo@example.com")
    expect office.texts(roles) == ["Disabled", "Manager"]
    office.click("Enable ann@example.com")
    expect office.texts(roles) == ["Grower", "Manager"] and role_of(signed_in("ann")) is :grower
  })
}
