// What staff can do to a stay from its screen.
import calls
import editing { Draft }
import time { Date }
import ../../src/containers { Container }
import ../../src/gate
import ./gate_forms { DepartureDialog, KindOptions }
import ./layout { Field }
import ./parts { FormButtons, TitledDialog }

type Task = depart | correct | void

pub view StayActions(container: Container, today: Date) {
  var open: Task? = none

  <button class="ghost" on.click={@open = :void}>"Void"</button>
  <button on.click={@open = :correct}>"Correct"</button>
  if container.details.departed is none {
    <button class="primary" on.click={@open = :depart}>"Record departure"</button>
  }
  match @open {
    some(:depart) => <DepartureDialog container={container} today={today} on.close={@open = none}/>
    some(:correct) => <CorrectionDialog container={container} on.close={@open = none}/>
    some(:void) => <VoidDialog container={container} on.close={@open = none}/>
    none => {}
  }
}

view CorrectionDialog(container: Container, on.close) {
  var draft = Draft.of(container.details)

  <TitledDialog title="Correct {container.number}" on.close={on.close()}>
    <p class="muted">
      "This can change its charges. If the number or the line is wrong, void the stay and record it again."
    </p>
    <form
      edits={edit @draft}
      key={container.reference}
      on.submit={
        await Server.gate.correct(container.reference, form)
        on.close()
      }
    >
      <label>"Container type" <select value={edit @draft.kind}><KindOptions/></select></label>
      <Field label="Arrived on" type="date" value={edit @draft.arrived} required/>
      <Field
        label="Left on"
        hint="Leave this empty if it's still in the yard."
        type="date"
        value={edit @draft.departed}
      />
      <Field label="Reason" hint="{container.line_name} can read this." name="reason" required/>
      <FormButtons submit="Save correction" on.cancel={on.close()}/>
    </form>
  </TitledDialog>
}

view VoidDialog(container: Container, on.close) {
  live decision = calls.deciding_on(container.details)

  <TitledDialog title="Void stay {container.reference}" on.close={on.close()}>
    <p class="muted">
      "Do this if it was recorded by mistake. {container.line_name} will no longer see it or be charged for it. It can't be undone."
    </p>
    <form
      on.submit={
        await Server.gate.void(container.reference, @decision.seen, form)
        on.close()
      }
    >
      <Field label="Reason" name="reason" required/>
      <FormButtons submit="Void this stay" on.cancel={on.close()}/>
    </form>
  </TitledDialog>
}
