// Recording arrivals and departures.
import calls
import time { Date }
import widgets/toasts
import ../../share/dates { written }
import ../../share/tariff { Kind }
import ../../src/containers { Container }
import ../../src/gate
import ../../src/lines { Line }
import ./layout { Field }
import ./parts { FormButtons, LineOptions, TitledDialog }

pub view ArrivalDialog(all_lines: [Line], today: Date, on.close) {
  <TitledDialog title="Arrivals" on.close={on.close()}>
    // allow(unchecked-edit): it replaces nothing, and only suggests today's date.
    <form
      on.submit={
        recorded = await Server.gate.arrive(form)
        toasts.show("Recorded {recorded.size.with_noun("arrival", "arrivals")}.", kind: :success)
        on.close()
      }
    >
      <div>
        <label>
          "Container numbers"
          <textarea
            name="numbers"
            class="container-number"
            placeholder="CSQU3054383"
            spellcheck="false"
            required
          ></textarea>
        </label>
        <small class="muted">"One to a line. You can paste a column from a discharge list."</small>
      </div>
      <div>
        <label>
          "Shipping line" <select name="line" required><LineOptions all_lines={all_lines}/></select>
        </label>
      </div>
      <label>"Container type" <select name="kind"><KindOptions/></select></label>
      <Field label="Arrived on" name="arrived" type="date" value="{today}" required/>
      <Field
        label="Left on"
        hint="Leave this empty if they're still in the yard."
        name="departed"
        type="date"
      />
      <FormButtons submit="Record" on.cancel={on.close()}/>
    </form>
  </TitledDialog>
}

pub view DepartureDialog(container: Container, today: Date, on.close) {
  live decision = calls.deciding_on(container.details)

  <TitledDialog title="Departure of {container.number}" on.close={on.close()}>
    <p class="muted">
      "It arrived for {container.line_name} on {written(container.details.arrived)}."
    </p>
    <form
      on.submit={
        await Server.gate.depart(container.reference, @decision.seen, form)
        toasts.show("Recorded the departure of {container.number}.", kind: :success)
        on.close()
      }
    >
      <Field
        label="Left on"
        hint="This day is charged too."
        name="departed"
        type="date"
        value="{today}"
        required
      />
      <FormButtons submit="Record" on.cancel={on.close()}/>
    </form>
  </TitledDialog>
}

pub view KindOptions() {
  for kind in Kind.all key kind { <option value={kind}>{kind.label}</option> }
}
