// A draft's effect on each container in the yard.
import icons { Icon }
import extra/data_table
import widgets/dialog
import ../../share/money { difference, dollars }
import ../../share/price_book { total }
import ../../src/impact { ContainerEffect, Horizon }
import ./charge_chart { ChargeChart }
import ./charge_tables { ItemTable }
import ./container_table { ContainerTable }
import ./parts { Change, Stat }

pub view ContainerEffects(draft_id: Text, days: Horizon, containers: List<ContainerEffect>) {
  live columns = [
    data_table.column("number", "Container"),
    data_table.column("line_name", "Line", filter: true),
    data_table.column("day_at_start", "Day at the start"),
    data_table.column("yard.kept", "On old terms"),
    data_table.column("yard.switched", "If switched"),
    data_table.column("yard.change", "Difference"),
  ]
  var opened: Text? = none

  <section>
    <h2>"Container by container"</h2>
    <ContainerTable
      rows={containers}
      id_of={it => it.reference}
      number_field="number"
      number_of={it => it.number}
      columns={@columns}
      default_sort="-yard.change"
      page_size={10}
      label="Containers"
      empty="The yard is empty."
    >
      view cell(row, field) {
        match field {
          "number" => <div>
            <button class="link container-number" on.click={@opened = row.reference}>
              {row.number}
            </button>
            <small>{row.kind.label}</small>
          </div>
          "line_name" => "{row.line_name}"
          "day_at_start" => "{row.day_at_start}"
          "yard.kept" => "{dollars(row.yard.kept)}"
          "yard.switched" => "{dollars(row.yard.switched)}"
          else => <Change from={row.yard.kept} change={row.yard.change}/>
        }
      }
    </ContainerTable>
  </section>
  if containers.first_where(it => it.reference == @opened) is some(container) {
    <StaySheet draft_id={draft_id} days={days} container={container} on.close={@opened = none}/>
  }
}

view StaySheet(draft_id: Text, days: Horizon, container: ContainerEffect, on.close) {
  live found = Server.impact.on_stay(draft_id, days, container.reference)

  <dialog.Sheet
    side={:right}
    class="stack wide-sheet"
    aria-label="Preview of {container.number}"
    on.close={on.close()}
  >
    <header class="row">
      <hgroup>
        <h2>"{container.number} with this draft"</h2>
        <p>"{container.line_name} · {container.kind.label}"</p>
      </hgroup>
      <button class="ghost icon end" aria-label="Close" on.click={on.close()}>
        <Icon name={icons.x}/>
      </button>
    </header>
    if @found is some(stay) {
      (current, drafted) = (total(stay.current), total(stay.drafted))
      <dl class="stats">
        <Stat
          label="On old terms"
          value={dollars(current)}
          note="For all {stay.current.size} days"
        />
        <Stat
          label="With this draft"
          value={dollars(drafted)}
          note={difference(drafted - current)}
        />
      </dl>
      <ChargeChart days={stay.drafted} today={stay.today}/>
      <ItemTable days={stay.drafted}/>
    }
  </dialog.Sheet>
}
