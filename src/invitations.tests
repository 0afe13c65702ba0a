// What becomes of a manager's invitations when they stop being one.
import tasks
import test_tabs { css }
import server/scenarios { kill, start }
import ./account
import ./helpers/accounts {
  Dismissal, accept, asked_to, enable, id_of, invite, invited, put_out, signed_in,
}
import ./main { play }
import ./people
import ./roles { Role }

with scenarios, test_tabs

fn names_in_people() -> List<Text> {
  signed_in("manager").send(Server.people.list()).map(person => person.name).sorted()
}

test "a manager's invitations go when they're put out, and don't come back with them" {
  play(() => {
    (manager, (max, max_id)) = (signed_in("manager"), invited("max", :manager))
    (to_ann, to_bo) = (invite(max, "ann", :manager), invite(max, "bo"))
    expect accept(invite(max, "cy"))
    _ = invite(max, "di")
    to_di = invite(manager, "di")
    if each(false, true) { kill() }
    start([])

    put_out(manager, max_id, each(:disable, :demote))
    expect not accept(to_ann) and not accept(to_bo)
    expect names_in_people() == ["Mill manager", "cy", "di", "max"]
    expect signed_in("cy").send(Server.account.me()).role is :grower and accept(to_di)

    enable(manager, max_id)
    manager.send(Server.people.set_role(max_id, :manager))
    expect not accept(to_ann) and not accept(to_bo)
    expect accept(invite(manager, "ann", :manager)) and accept(invite(manager, "bo"))
  })
}

test "the question before putting a manager out counts their invitations, if they have any" {
  play(() => {
    (manager, (max, _)) = (signed_in("manager"), invited("max", :manager))
    (how, yes) = each((Dismissal.disable, "Disable"), (Dismissal.demote, "Make grower"))
    expect accept(invite(max, "cy"))
    for sender in [copy max, copy manager] { _ = invite(sender, "di") }
    expect not asked_to(how, "max").has_text(css("dialog"), "invitation")

    _ = invite(max, "ann", :manager)
    expect asked_to(how, "max").has_text(css("dialog"), "1 invitation will be withdrawn")
    _ = invite(max, "bo")
    office = asked_to(how, "max")
    expect office.has_text(css("dialog"), "2 invitations will be withdrawn")
    office.click(css("dialog button", text: yes))
    expect office.texts(css("tbody td:first-child")).sorted() == ["Mill manager", "cy", "di", "max"]
  })
}

test "an invitation that's sent as its sender is put out doesn't outlast them" {
  play(() => {
    (manager, (max, max_id), how) =
      (signed_in("manager"), invited("max", :manager), each(Dismissal.disable, :demote))
    inviting = Server.people.invite("rosa", "rosa@example.com", :manager)
    simulate(only: [], () => {
      _ = tasks.all(() => max.post_call(inviting), () => put_out(manager, max_id, how))
      expect names_in_people() == ["Mill manager", "max"]
    })
  })
}

// ## A plain model

// A guest who accepts as a manager goes on to invite people and put them out, like the others.
type Guest = ann | bo | cy

// Each number picks one of those who could take that part.
type Step =
  | invite(by: u8, Guest, as_manager: Bool)
  | accept(link: u8)
  | put_out(by: u8, whom: u8, Dismissal)
  | bring_back(by: u8, whom: u8)

// It has a sender until it's accepted, and only the latest link works.
data Account { name: Text, role: Role, is_disabled: Bool = false, sender: Text?, link: Text = "" }

data Model { accounts: List<Account>, links: List<Text> = [] }

fn Model.members(self) -> List<Text> {
  @accounts.filter(it => it.sender is none).map(it => it.name)
}

fn Model.managers(self) -> List<Text> {
  @accounts
    .filter(it => it.sender is none and it.role is :manager and not it.is_disabled)
    .map(it => it.name)
}

fn pick(choices: [Text], number: u8) -> Text? { choices.get(Int(number) % max(1, choices.size)) }

fn try_link(edit model: Model, link: Str) {
  at = model.accounts.find_where(it => it.sender is not none and it.link == link)
  expect accept(link) == (at is not none)
  if at is some(found) { model.accounts[found].sender = none }
}

fn take_step(edit model: Model, step: Step) {
  match step {
    :invite(by, guest, as_manager) => {
      if model.members().has(guest.name) { return }
      sender = pick(model.managers(), by) else panic("a manager is always left")
      role = if as_manager { Role.manager } else { Role.grower }
      link = invite(signed_in(sender), guest.name, role)
      model.accounts.retain(it => it.name != guest.name)
      model.accounts.push(Account { name: guest.name, role, sender, link })
      model.links.push(link)
    }
    :accept(number) => try_link(edit model, pick(model.links, number) else return)
    :put_out(by, whom, _) | :bring_back(by, whom) => {
      actor = pick(model.managers(), by) else panic("a manager is always left")
      name = pick(model.members().filter(other => other != actor), whom) else return
      at = model.accounts.find_where(it => it.name == name) else panic("that's a member")
      manager = signed_in(actor)
      id = id_of(manager, name)
      if step is :put_out(_, _, how) {
        put_out(manager, id, how)
        match how {
          :disable => model.accounts[at].is_disabled = true
          :demote => model.accounts[at].role = :grower
        }
      } else {
        enable(manager, id)
        manager.send(Server.people.set_role(id, :manager))
        model.accounts[at] = Account { name, role: :manager, sender: none }
      }
    }
  }
}

type Steps = List<Step> where it.size <= 4

test "an invitation lasts just as long as whoever sent it last is an enabled manager" (
  rounds: [(u8, Guest, Steps); 3],
) {
  set_time_limit(3m)
  play(() => {
    _ = invited("max", :manager)
    var model = Model {
      accounts: ["manager", "max"].map(name => Account { name, role: :manager, sender: none }),
    }

    for (by, guest, steps) in rounds {
      for step in [Step.invite(by, guest, true)] + steps {
        take_step(edit model, step)
        managers = model.managers()
        model.accounts.retain(it => it.sender is none or managers.any(name => it.sender == name))

        listed = signed_in(managers[0]).send(Server.people.list())
        expect listed.map(it => (it.email, it.is_invited, it.is_disabled)).sorted()
          == model.accounts
            .map(it => ("{it.name}@example.com", it.sender is not none, it.is_disabled))
            .sorted()
        for person in listed {
          name = person.email.cut('@').0
          expect person.invitation_count == model.accounts.count(it => it.sender == name)
        }
      }
    }

    for link in copy model.links { try_link(edit model, link) }
  })
}
