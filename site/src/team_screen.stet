// The director's screen for the team: who has an account, and who looks after each category. For
// anyone else the query is refused, and they get the error page.
import avatar { Avatar }
import icons { Icon }
import widgets/dialog
import widgets/toasts
import ../../src/categories
import ../../src/people { Person }
import ../../src/roles { Role }
import ./category_list { CategoryList }
import ./form_parts { Field, FormButtons, FormDialog }
import ./layout { Shell }

view TeamScreen() at "/team" in Shell {
  live everyone = await Server.people.list()
  live categories = await Server.categories.list()
  var is_inviting = false

  <title>"Team"</title>
  <h1>"Team"</h1>
  <div class="columns team">
    <CategoryList listed={@categories} everyone={@everyone}/>
    <section>
      <header>
        <hgroup><h2>"People"</h2><p>"Everyone here can see the whole plan."</p></hgroup>
        <button on.click={@is_inviting = true}><Icon name={icons.mail}/>"Invite someone"</button>
      </header>
      <ul class="list">
        for person in @everyone { <PersonRow person={person}/> }
      </ul>
    </section>
  </div>
  if @is_inviting { <Invitation on.close={@is_inviting = false}/> }
}

view PersonRow(person: Person) {
  <li tabindex="-1">
    <Avatar name={person.name}/>
    <div>
      "{person.name} "
      if person.role is :director { <span class="badge primary">"Director"</span> }
      if person.is_invited { <span class="badge">"Invited"</span> }
      if person.is_disabled { <span class="badge danger">"Disabled"</span> }
      <small>{person.email}</small>
    </div>
    if person.may_change { <PersonButtons person={person}/> }
  </li>
}

view PersonButtons(person: Person) {
  live other_role: Role = if person.role is :director { :merchandiser } else { :director }
  live verb = if person.is_disabled { "Enable" } else { "Disable" }

  <button
    class="ghost small"
    aria-label="Make {person.email} {@other_role.name}"
    on.click={await give_role(person, @other_role)}
  >
    "Make {@other_role.name}"
  </button>
  <button
    class="ghost small"
    aria-label="{@verb} {person.email}"
    on.click={await Server.people.set_disabled(person.id, not person.is_disabled)}
  >
    {@verb}
  </button>
  if person.is_invited {
    <button
      class="ghost small"
      aria-label="Withdraw {person.email}"
      on.click={await Server.people.withdraw(person.id)}
    >
      "Withdraw"
    </button>
  }
}

fn give_role(person: Person, role: Role) {
  if role is :director {
    question = "Make {person.email} ({person.name}) a director?"
    if not await dialog.confirm(question, detail: directors_powers, accept: "Make director") {
      return
    }
  }

  await Server.people.set_role(person.id, role)
}

const directors_powers = "A director can cut styles, and can demote or disable you."

view Invitation(on.close) {
  <FormDialog title="Invite someone" on.close={on.close()}>
    <form
      on.submit={
        await Server.people.invite(form)
        toasts.show("The invitation is on its way.", kind: :success)
        on.close()
      }
    >
      <Field label="Their name" name="name" required autocomplete="off" autofocus/>
      <Field label="Their email" name="email" type="email" required autocomplete="off"/>
      <label>
        "Their role"
        <select name="role">
          for role in Role.all key role { <option value={role}>{role.name}</option> }
        </select>
      </label>
      <p class="muted">{directors_powers}</p>
      <FormButtons submit="Invite" on.cancel={on.close()}/>
    </form>
  </FormDialog>
}
