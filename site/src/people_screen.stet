// The manager's list of accounts. Anyone else's query is refused, and they get the error page.
import avatar { Avatar }
import widgets/menus
import widgets/toasts
import ../../share/roles { Role }
import ../../src/people { Person }
import ./layout { Field, Shell }

view PeopleScreen() at "/people" in Shell {
  live everyone = await Server.people.list()

  <title>"People"</title>
  <header>
    <hgroup>
      <h1>"People"</h1>
      <p>
        "Everyone sees the whole plan. An engineer can change only their own stage's shutdowns."
      </p>
    </hgroup>
  </header>
  <div class="columns">
    <ul class="list wide people">
      for person in @everyone { <PersonRow person={person}/> }
    </ul>
    <InvitationForm/>
  </div>
}

view InvitationForm() {
  <form
    class="card"
    on.submit={
      await Server.people.invite(form)
      form.reset()
      toasts.show("The invitation is on its way.", kind: :success)
    }
  >
    <h2>"Invite someone"</h2>
    <Field label="Their name" name="name" required autocomplete="off"/>
    <Field label="Their email" name="email" type="email" required autocomplete="off"/>
    <label>
      "Their role"
      <select name="role">
        for role in Role.all key role { <option value={role}>{role.label}</option> }
      </select>
    </label>
    <p class="muted">"A manager can demote or disable any other manager, including you."</p>
    <button class="primary">"Invite"</button>
  </form>
}

view PersonRow(person: Person) {
  <li tabindex="-1">
    <Avatar name={person.name}/>
    <div>{person.name} <small>{person.email}</small></div>
    if person.is_invited { <span class="badge warning">"Invited"</span> }
    if person.is_disabled { <span class="badge danger">"Disabled"</span> }
    <span>{person.role.label}</span>
    if person.may_change { <PersonMenu person={person}/> }
  </li>
}

view PersonMenu(person: Person) {
  <menus.Menu class="small" aria-label="Change {person.email}">
    view label() { "Change" }
    for role in Role.all key role {
      <menus.RadioItem
        checked={role == person.role}
        on.click={await Server.people.set_role(person.id, role)}
      >
        {role.label}
      </menus.RadioItem>
    }
    <hr/>
    <menus.MenuItem on.click={await Server.people.set_disabled(person.id, not person.is_disabled)}>
      if person.is_disabled { "Enable" } else { "Disable" }
    </menus.MenuItem>
    if person.is_invited {
      <menus.MenuItem on.click={await Server.people.withdraw(person.id)}>
        "Withdraw the invitation"
      </menus.MenuItem>
    }
  </menus.Menu>
}
