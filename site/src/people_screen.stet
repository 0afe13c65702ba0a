// The manager's list of accounts. For anyone else the query is refused, and they get the error
// page.
import extra/data_table { DataTable }
import widgets/dialog
import widgets/toasts
import ../../share/wording
import ../../src/people { Person }
import ../../src/roles { Role }
import ./layout { Field, Shell }

view PeopleScreen() at "/people" in Shell {
  live everyone = await Server.people.list()
  live columns = [
    data_table.column("name", "Name", cell_class: "wrap"),
    data_table.column("email", "Email"),
    data_table.column("role", "Role"),
    data_table.actions_column("Actions", width: 280),
  ]

  // Newcomers sort first, since they're waiting.
  live table = data_table.table(@everyone, person => person.id, @columns, default_sort: "role,name")

  <title>"People"</title>
  <header>
    <hgroup>
      <h1>"People"</h1>
      <p>"Anyone can join, but only those you let in can enter. Let each grower in once."</p>
    </hgroup>
  </header>
  <DataTable table={@table} label="People">
    view cell(person, field) {
      match field {
        "name" => "{wording.name(person.name)}"
        "role" => <RoleLabel person={person}/>
        "actions" => if person.may_change { <PersonButtons person={person}/> }
        else => "{@table.cell_text(person, field)}"
      }
    }
  </DataTable>
  <section>
    <h2>"Invite someone"</h2>
    <InviteForm/>
  </section>
}

view RoleLabel(person: Person) {
  match person.role {
    _ if person.is_disabled => <span class="badge">"Disabled"</span>
    :newcomer => <span class="badge warning">"Waiting"</span>
    :grower => "Grower"
    :manager => "Manager"
  }
  if person.is_invited { <span class="muted">", invited"</span> }
}

view PersonButtons(person: Person) {
  <div class="row table-buttons">
    if person.is_invited {
      <button
        class="small"
        aria-label="Withdraw the invitation to {person.email}"
        on.click={await Server.people.withdraw(person.id)}
      >
        "Withdraw invitation"
      </button>
    } else if person.is_disabled {
      <button
        class="small"
        aria-label="Enable {person.email}"
        on.click={await Server.people.set_disabled(person.id, false)}
      >
        "Enable"
      </button>
    } else {
      <RoleButton person={person}/>
      <button
        class="small ghost"
        aria-label="Disable {person.email}"
        on.click={
          detail = "They'll be signed out, and any harvest that they've entered will be removed. The draw's record will say that you removed it.{withdrawals(person)}"
          if await dialog.confirm(
            "Disable {wording.name(person.name)}?",
            detail,
            "Disable",
            is_destructive: true,
          ) {
            await Server.people.set_disabled(person.id, true)
          }
        }
      >
        "Disable"
      </button>
    }
  </div>
}

// A sentence to add to the question before someone stops being a manager.
fn withdrawals(person: Person) -> Text {
  if person.invitation_count == 0 { return "" }
  " {person.invitation_count.with_noun("invitation", "invitations")} will be withdrawn."
}

view RoleButton(person: Person) {
  if person.role is :newcomer {
    <button
      class="small primary"
      aria-label="Let {person.email} in"
      on.click={await Server.people.let_in(person.id)}
    >
      "Let in"
    </button>
  } else {
    role = if person.role is :grower { Role.manager } else { Role.grower }
    <button
      class="small ghost"
      aria-label="Make {person.email} a {role.name}"
      on.click={await ask_and_set_role(person, role)}
    >
      "Make {role.name}"
    </button>
  }
}

// The row may change while the question is open, so this goes by the arguments that it was given.
fn ask_and_set_role(person: Person, role: Role) {
  detail = if role is :manager {
    "A manager can read every address, draw, and disable the other managers, including you."
  } else {
    "They'll no longer be able to run the mill or manage people.{withdrawals(person)}"
  }

  question = "Make {wording.name(person.name)} a {role.name}?"
  if await dialog.confirm(question, detail, "Make {role.name}", is_destructive: true) {
    await Server.people.set_role(person.id, role)
  }
}

view InviteForm() {
  <form
    class="card short-form"
    on.submit={
      await Server.people.invite(form)
      form.reset()
      toasts.show("The invitation is on its way.", kind: :success)
    }
  >
    <Field label="Their name" name="name" dir="auto" required autocomplete="off"/>
    <Field label="Their email" name="email" type="email" required autocomplete="off"/>
    <label>
      "Their role"
      <select name="role">
        <option value="grower">"Grower"</option>
        <option value="manager">"Manager"</option>
      </select>
    </label>
    <small class="muted">"A manager can demote or disable any other manager, including you."</small>
    <button class="primary">"Invite"</button>
  </form>
}
