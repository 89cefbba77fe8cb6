// A line's itemized statement for a month.
import browser
import csv
import icons { Icon }
import time { YearMonth }
import extra/data_table
import ../../share/dates { month_name, span }
import ../../share/money { dollars }
import ../../src/lines
import ../../src/statements { Statement, StatementRow }
import ./container_table { ContainerTable }
import ./edition_parts { EditionBadge }
import ./layout { Shell }
import ./parts { ContainerLink, Stat }
import ./schedule_cards { price_label }

view StatementScreen(
  edit line: Text? = none,
  edit month: YearMonth? = none,
) at "/statement" in Shell {
  live found = await Server.statements.for_month(@line, @month)
  live all_lines = await Server.lines.list()

  <title>"Statement"</title>
  if @found is some(statement) {
    <header>
      <hgroup>
        <h1>"Statement for {month_name(statement.month)}"</h1>
        <p>
          "{statement.line_name}, {span(statement.month.first_day(), statement.through)}. An estimate before GST, and not an invoice."
        </p>
      </hgroup>
      <div class="row pickers">
        if @all_lines.size > 1 {
          <select aria-label="Shipping line" value={statement.line} on.change={@line = value}>
            for choice in @all_lines { <option value={choice.code}>{choice.name}</option> }
          </select>
        }
        <select
          aria-label="Month"
          value="{statement.month}"
          on.change={@month = YearMonth.parse(value)}
        >
          for choice in statement.months key choice {
            <option value="{choice}">{month_name(choice)}</option>
          }
        </select>
        <button aria-label="Download CSV" on.click={download(statement)}>
          <Icon name={icons.download}/>"CSV"
        </button>
      </div>
    </header>
    <Totals rows={statement.rows}/>
    <StatementTable rows={statement.rows}/>
  } else {
    <h1>"Statement"</h1>
    <p class="empty">"There are no shipping lines yet."</p>
  }
}

view Totals(rows: [StatementRow]) {
  <dl class="stats">
    <Subtotal label="Total" rows={rows}/>
    for number in Set.of(rows.map(row => row.item.edition)).into_list().sorted() key number {
      <Subtotal
        label="Under edition {number}"
        rows={rows.filter(row => row.item.edition == number)}
      />
    }
  </dl>
}

view Subtotal(label: Str, rows: [StatementRow]) {
  days = rows.sum(row => row.item.days)
  free = rows.filter(row => row.item.rate == 0).sum(row => row.item.days)

  <Stat
    label={label}
    value={dollars(rows.sum(row => row.item.amount))}
    note="{(days - free).with_noun("day", "days")} charged, {free.with_commas()} free"
  />
}

view StatementTable(rows: List<StatementRow>) {
  live columns = [
    data_table.column("number", "Container"),
    data_table.column("item.first", "Dates"),
    data_table.column("item.edition", "Edition"),
    data_table.column("item.days", "Days"),
    data_table.column("item.rate", "Rate"),
    data_table.column("item.amount", "Amount"),
  ]

  <ContainerTable
    rows={rows}
    id_of={row => "{row.reference} {row.item.first}"}
    number_field="number"
    number_of={row => row.number}
    columns={@columns}
    default_sort="number"
    label="Statement"
    empty="No container was in the yard in this month."
  >
    view cell(row, field) {
      match field {
        "number" => <ContainerLink
          number={row.number}
          reference={row.reference}
          note={row.kind.label}
        />
        "item.first" => "{span(row.item.first, row.item.last)}"
        "item.edition" => <EditionBadge number={row.item.edition}/>
        "item.days" => "{row.item.days}"
        "item.rate" => "{price_label(row.item.rate)}"
        else => "{dollars(row.item.amount)}"
      }
    }
  </ContainerTable>
}

fn download(statement: Statement) {
  var sheet = csv.Writer.for_people(',')
  sheet.write_row([
    "Stay", "Container", "Type", "From", "To", "Edition", "Days", "Rate (SGD)", "Amount (SGD)",
  ])
  for StatementRow { reference, number, kind, item } in statement.rows {
    sheet.write_row([
      reference,
      number,
      kind.label,
      "{item.first}",
      "{item.last}",
      "{item.edition}",
      "{item.days}",
      "{item.rate}",
      "{item.amount}",
    ])
  }

  Files.download(File([sheet.take_text()], "storage-{statement.line}-{statement.month}.csv"))
}
