// A draft's effect on each customer.
import extra/data_table
import ../../share/dates { shifted, span, written }
import ../../share/money { Sgd, difference, dollars, percent_change }
import ../../share/periods { recent_days }
import ../../src/impact { Horizon, LineEffect, Proposal }
import ./parts { Change, Stat }

pub view ImpactFigures(proposal: Proposal) {
  Proposal { lines, edition, days, .. } = proposal
  (kept, change) = (lines.sum(it => it.yard.kept), lines.sum(it => it.yard.change))
  future = percent_change(lines.sum(it => it.future.current), lines.sum(it => it.future.change))

  <dl class="stats">
    <Stat
      label="In the yard"
      value={lines.sum(it => it.in_yard).with_commas()}
      note="For {lines.count(it => it.in_yard > 0).with_noun("line", "lines")}"
    />
    <Stat
      label="Their charges, {span(edition.starts, shifted(edition.starts, days - 1))}"
      value={dollars(kept + change)}
      note="{dollars(kept)} on their old terms"
    />
    <Stat label="Change for them" value={difference(change)} note="No earlier day changes"/>
    <Stat label="Future stays" value={future else "–"} note="Going by the last {recent_days} days"/>
  </dl>
}

pub view LineEffects(proposal: Proposal, edit days: Horizon) {
  live columns = [
    data_table.column("name", "Shipping line", width: 170, cell_class: "wrap"),
    data_table.column("in_yard", "In the yard", width: 110),
    data_table.column("yard.kept", "On old terms"),
    data_table.column("yard.switched", "If switched"),
    data_table.column("yard.change", "Difference"),
    data_table.column("first_change", "First change", numeric: true),
    data_table.column("future.change", "Future stays"),
  ]
  live table = data_table.table(
    proposal.lines,
    line => line.code,
    @columns,
    default_sort: "-yard.change",
    is_paged: false,
  )
  live last = shifted(proposal.edition.starts, proposal.days - 1)

  <section>
    <header>
      <hgroup>
        <h2>"Effect on each customer"</h2>
        <p>
          "From the starting date, if every container that's here now stays until {written(@last)}."
        </p>
      </hgroup>
      <div class="segmented" role="group" aria-label="Days to preview">
        for choice in [7, 14, 30, 90] {
          <button aria-pressed={@days == choice} on.click={@days = choice}>"{choice} days"</button>
        }
      </div>
    </header>
    <data_table.Table table={@table} label="Customers" empty="There are no shipping lines yet.">
      view cell(line, field) { <LineCell line={line} field={field}/> }
    </data_table.Table>
    <p class="muted">
      <small>
        "“First change” is the first date on which this draft would raise or lower a day's amount for any of the line's containers that are here now, however long they stayed. "
        "“Future stays” takes those that ended in the last {recent_days} days, and compares their cost under this draft with their cost under edition {proposal.book.editions.size}."
      </small>
    </p>
  </section>
}

view LineCell(line: LineEffect, field: Str) {
  match field {
    "name" => <b>{line.name}</b>
    "in_yard" => "{line.in_yard.with_commas()}"
    "yard.kept" => "{dollars(line.yard.kept)}"
    "yard.switched" => "{dollars(line.yard.switched)}"
    "yard.change" => <Change from={line.yard.kept} change={line.yard.change}/>
    "first_change" => if line.first_change is some(date) {
      "{written(date)}"
    } else {
      <span class="muted">"Never"</span>
    }
    else => if line.future.stays == 0 {
      <span class="muted">"No recent stays"</span>
    } else {
      <Change from={line.future.current} change={line.future.change}/>
    }
  }
}
