// The containers that are in the yard, and those that have left.
import icons { Icon }
import time { Date }
import extra/data_table { Column, FilterOption, Query }
import widgets/tabs
import ../../share/dates { written }
import ../../share/money { dollars }
import ../../share/periods { recent_days }
import ../../share/tariff { Kind }
import ../../src/account
import ../../src/containers { Container, Status }
import ../../src/editions
import ../../src/estimates
import ../../src/lines { Line }
import ./gate_forms { ArrivalDialog, DepartureDialog }
import ./layout { Shell }
import ./parts { ContainerLink }
import ./schedule_cards { price_label }

view ContainersScreen(
  edit status: Status = :in_yard,
  edit search: Text = "",
  edit filter: Text = "",
  edit sort: Text = "",
  edit page: Int = 1,
  edit page_size: Int = 25,
) at "/containers" in Shell {
  live found = await Server.containers.list(@status, Query {
    search: @search,
    filter: @filter,
    sort: @sort,
    page: @page,
    page_size: @page_size,
  })

  live me = await Server.account.me()
  live all_lines = await Server.lines.list()
  live today = await Server.editions.today()
  live query = Query {
    search: @search,
    filter: @filter,
    sort: @sort,
    page: @page,
    page_size: @page_size,
  }

  live columns = columns_for(@status, @me.is_staff, @all_lines)
  live table = data_table.table(
    @found.rows,
    row => row.reference,
    @columns,
    @query,
    default_sort: "-arrived",
    server_total: @found.total,
    is_loading: @found.query != @query,
    on.query: (@search, @filter, @sort, @page, @page_size) = value.parts(),
  )
  var is_arriving = false
  var leaving: Container? = none

  <title>"Containers"</title>
  <header>
    <hgroup>
      <h1>"Containers"</h1>
      <p>{explanation(@status)}</p>
    </hgroup>
    if @me.is_staff {
      <button class="primary" on.click={@is_arriving = true}>
        <Icon name={icons.plus}/>"Record arrivals"
      </button>
    }
  </header>
  <tabs.Tabs
    id="status"
    aria-label="Status"
    items={Status.all.filter(it => @me.is_staff or it is not :voided)}
    selected={@status}
    on.select={(@status, @page, @sort) = (value, 1, "")}
  >
    view label(item) { {tab_label(item)} }
  </tabs.Tabs>
  <tabs.Panel id="status">
    <data_table.DataTable table={@table} label="Containers" empty="There are no containers here.">
      view cell(row, field) {
        if field == "actions" {
          <button class="small" aria-label="Depart {row.number}" on.click={@leaving = row}>
            "Depart"
          </button>
        } else {
          <ContainerCell row={row} field={field}/>
        }
      }
    </data_table.DataTable>
  </tabs.Panel>
  if @is_arriving {
    <ArrivalDialog all_lines={@all_lines} today={@today} on.close={@is_arriving = false}/>
  }
  if @leaving is some(row) {
    <RowDeparture clicked={row} today={@today} on.close={@leaving = none}/>
  }
}

// This follows the stay by a query of its own, since other people's changes can take the row off
// the page.
view RowDeparture(clicked: Container, today: Date, on.close) {
  live latest = Server.estimates.for_stay(clicked.reference, none)

  <DepartureDialog container={@latest?.container else clicked} today={today} on.close={on.close()}/>
}

table tab_label(status: Status) -> Str {
  :in_yard  => "In the yard"
  :departed => "Departed"
  :voided   => "Voided"
}

table explanation(status: Status) -> Text {
  :in_yard  => "Charges include today. Open a container to see them day by day."
  :departed => "Those that left in the last {recent_days} days. Search by number to find an older one."
  :voided   => "Stays that were recorded by mistake. They cost nothing, and only staff see them."
}

fn columns_for(status: Status, is_staff: Bool, all_lines: [Line]) -> List<Column> {
  line_options = all_lines.map(line => FilterOption { value: line.code, label: line.name })
  kind_options = Kind.all.map(kind => FilterOption { value: kind.name, label: kind.label })
  var columns: List<Column> = [data_table.column("number", "Container")]
  if is_staff {
    columns.push(data_table.column("line", "Line", options: line_options))
  }

  columns.push(data_table.column("kind", "Type", options: kind_options))
  columns.push(data_table.column("arrived", "Arrived"))
  if status is :departed { columns.push(data_table.column("departed", "Left")) }
  if status is :voided { return columns }
  columns.push(data_table.column("day", "Days", numeric: true))
  if status is :in_yard {
    columns.push(data_table.column("rate", "Today", numeric: true))
  }

  columns.push(data_table.column("charged", "Charges", numeric: true))
  if status is :in_yard and is_staff {
    columns.push(data_table.actions_column("Actions", width: 90))
  }

  columns
}

view ContainerCell(row: Container, field: Str) {
  match field {
    "number" => <ContainerLink number={row.number} reference={row.reference} note={row.reference}/>
    "line" => "{row.line_name}"
    "kind" => "{row.details.kind.label}"
    "arrived" => "{written(row.details.arrived)}"
    "departed" => if row.details.departed is some(date) { "{written(date)}" }
    "day" => "{row.day}"
    "rate" => <div>
      <span class.success={row.rate == 0}>{price_label(row.rate)}</span>
      <small>"Edition {row.edition}"</small>
    </div>
    else => <b>{dollars(row.charged)}</b>
  }
}
