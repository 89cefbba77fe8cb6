// Inviting someone, and changing their role or line. `offered` are the roles that the user may
// give.
import editing { Draft }
import widgets/toasts
import ../../src/lines { Line }
import ../../src/people { Person }
import ../../src/roles { Role }
import ./layout { Field }
import ./parts { FormButtons, LineOptions, TitledDialog }

pub table role_label(role: Role) -> Str {
  :customer => "Customer"
  :staff    => "Staff"
  :director => "Director"
}

pub view InviteDialog(offered: [Role], all_lines: [Line], on.close) {
  var role = Role.customer

  <TitledDialog title="Send an invitation" on.close={on.close()}>
    <form
      on.submit={
        await Server.people.invite(form)
        toasts.show("The invitation is on its way.", kind: :success)
        on.close()
      }
    >
      <Field label="Their name" name="name" required autocomplete="off"/>
      <Field label="Their email" name="email" type="email" required autocomplete="off"/>
      <label>
        "Their role"
        <select name="role" value={edit @role}><RoleOptions offered={offered}/></select>
      </label>
      <fieldset name="line">
        if @role is :customer {
          <label>
            "Their shipping line"
            <select name="line" required><LineOptions all_lines={all_lines}/></select>
          </label>
        }
      </fieldset>
      if @role is :director {
        <p class="muted">"A director can demote or disable any other director, including you."</p>
      }
      <FormButtons submit="Invite" on.cancel={on.close()}/>
    </form>
  </TitledDialog>
}

pub view StandingDialog(person: Person, offered: [Role], all_lines: [Line], on.close) {
  var draft = Draft.of(person.standing)

  <TitledDialog title="What {person.name} may see" on.close={on.close()}>
    <form
      edits={edit @draft}
      key={person.id}
      on.submit={
        await Server.people.set_standing(person.id, form)
        on.close()
      }
    >
      <label>
        "Their role"
        <select value={edit @draft.role}><RoleOptions offered={offered}/></select>
      </label>
      if @draft.role.value() is some(:customer) {
        <label>
          "Their shipping line"
          <select value={edit @draft.line}><LineOptions all_lines={all_lines}/></select>
        </label>
      }
      <FormButtons submit="Save" on.cancel={on.close()}/>
    </form>
  </TitledDialog>
}

view RoleOptions(offered: [Role]) {
  for role in offered key role { <option value={role}>{role_label(role)}</option> }
}
