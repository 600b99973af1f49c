// The coordinators' list of accounts. For anyone else the query is refused, and they get the error
// page.
import widgets/dialog
import widgets/toasts
import ../../src/people { Person }
import ./layout { Field, Shell }

view PeopleScreen() at "/people" in Shell {
  live everyone = await Server.people.list()

  <title>"Accounts"</title>
  <hgroup>
    <h1>"Accounts"</h1>
    <p>"Invite one person from each kitchen. They choose a password and register it themselves."</p>
  </hgroup>
  <form
    class="card invitation"
    on.submit={
      await Server.people.invite(form)
      form.reset()
      toasts.show("The invitation is on its way.", kind: :success)
    }
  >
    <Field label="Their name" name="name" required autocomplete="off"/>
    <Field label="Their email" name="email" type="email" required autocomplete="off"/>
    <button class="primary">"Invite"</button>
  </form>
  <ul class="list">
    for person in @everyone { <PersonRow person={person}/> }
  </ul>
}

view PersonRow(person: Person) {
  <li tabindex="-1">
    <div>
      {person.name} <small>"{person.email} · {person.kitchen else "no kitchen yet"}"</small>
    </div>
    if person.role is :coordinator { <span class="badge primary">"Coordinator"</span> }
    if person.is_invited { <span class="badge">"Invited"</span> }
    if person.is_disabled { <span class="badge warning">"Disabled"</span> }
    if person.may_change {
      if person.is_invited {
        <button
          class="small"
          aria-label="Cancel the invitation to {person.email}"
          on.click={await Server.people.withdraw(person.id)}
        >
          "Cancel invitation"
        </button>
      } else {
        <div class="row">
          <RoleButton person={person}/>
          <DisableButton person={person}/>
        </div>
      }
    }
  </li>
}

view RoleButton(person: Person) {
  fn appoint() {
    detail = "They'll be able to read every report, and to demote or disable any other coordinator, including you."
    if await dialog.confirm("Make {person.name} a coordinator?", detail, accept: "Appoint") {
      await Server.people.set_role(person.id, :coordinator)
    }
  }

  if person.role is :member {
    <button class="small" aria-label="Make {person.email} coordinator" on.click={await appoint()}>
      "Make coordinator"
    </button>
  } else {
    <button
      class="small"
      aria-label="Make {person.email} member"
      on.click={await Server.people.set_role(person.id, :member)}
    >
      "Make member"
    </button>
  }
}

view DisableButton(person: Person) {
  fn disable() {
    detail = "They'll be signed out, and their kitchen will be left out of later draws. At the next draw, any visit that they have to make passes to another chef from its round, though not to you."
    if await dialog.confirm(
      "Disable {person.name}?",
      detail,
      accept: "Disable",
      is_destructive: true,
    ) {
      await Server.people.set_disabled(person.id, true)
    }
  }

  if person.is_disabled {
    <button
      class="small"
      aria-label="Enable {person.email}"
      on.click={await Server.people.set_disabled(person.id, false)}
    >
      "Enable"
    </button>
  } else {
    <button class="small" aria-label="Disable {person.email}" on.click={await disable()}>
      "Disable"
    </button>
  }
}
