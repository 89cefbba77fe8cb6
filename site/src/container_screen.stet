// One container's itemized estimate.
import icons { Icon }
import time { Date }
import ../../share/dates { day_and_month, shifted, written }
import ../../share/money { dollars }
import ../../share/periods { last_day_to_estimate }
import ../../share/price_book { total }
import ../../src/account
import ../../src/containers { Container }
import ../../src/estimates { Estimate }
import ./charge_chart { ChargeChart }
import ./charge_tables { DayTable, ItemTable }
import ./layout { Shell }
import ./parts { History, Stat }
import ./schedule_cards { price_label }
import ./stay_actions { StayActions }

view ContainerScreen(
  reference: Text,
  edit leaves: Date? = none,
) at "/containers/{reference}" in Shell {
  live estimate = await Server.estimates.for_stay(reference, @leaves)
  live me = await Server.account.me()
  live container = @estimate.container

  <title>{@container.number}</title>
  <header>
    <hgroup>
      <h1>"{@container.number} " <StatusBadge container={@container}/></h1>
      <p>"{@container.line_name} · {@container.details.kind.label} · Stay {reference}"</p>
    </hgroup>
    <button class="ghost" on.click={Window.print()}><Icon name={icons.printer}/>"Print"</button>
    if @me.is_staff and not @container.is_void {
      <StayActions container={@container} today={@estimate.today}/>
    }
  </header>
  if @container.is_void {
    <p class="alert">
      "This stay was recorded by mistake. It costs nothing, and its line can't see it."
    </p>
  } else {
    <Figures estimate={@estimate}/>
    <section>
      <header>
        <h2>"Itemized estimate"</h2>
        if @container.details.departed is none {
          <label class="beside">
            "If it leaves on"
            <input
              type="date"
              min="{@estimate.today}"
              max="{last_day_to_estimate(@estimate.today)}"
              value={@leaves else @estimate.last}
              on.change={@leaves = value}
            />
          </label>
        }
      </header>
      <ChargeChart days={@estimate.days} today={@estimate.today}/>
      <ItemTable days={@estimate.days}/>
      <p class="total">
        "Total to {written(@estimate.last)}, before GST " <b>{dollars(total(@estimate.days))}</b>
      </p>
    </section>
  }
  <div class="columns">
    if not @container.is_void {
      <section class="wide">
        <h2>"Day by day"</h2><DayTable days={@estimate.days} today={@estimate.today}/>
      </section>
    }
    <section><h2>"History"</h2><History entries={@estimate.history}/></section>
  </div>
}

view StatusBadge(container: Container) {
  if container.is_void {
    <span class="badge danger">"Void"</span>
  } else if container.details.departed is none {
    <span class="badge success">"In the yard"</span>
  } else {
    <span class="badge">"Departed"</span>
  }
}

view Figures(estimate: Estimate) {
  Container { details, day, edition, rate, charged, free_days, .. } = estimate.container
  last_free = if free_days == 0 {
    "Charged from day 1"
  } else {
    "Through {written(shifted(details.arrived, free_days - 1))}"
  }

  days = day.with_noun("day", "days")

  <dl class="stats">
    <Stat label="Arrived" value={day_and_month(details.arrived)} note="{days} in the yard"/>
    <Stat label="Free days" value="{free_days}" note={last_free}/>
    if details.departed is some(date) {
      <Stat label="Left" value={day_and_month(date)} note="Under edition {edition}"/>
      <Stat label="Charges" value={dollars(charged)} note="For the whole stay"/>
    } else {
      <Stat label="Today's rate" value={price_label(rate)} note="Under edition {edition}"/>
      <Stat label="Charges so far" value={dollars(charged)} note="Including today"/>
    }
  </dl>
}
