// What a check found in a log.
import browser
import csv
import icons { Icon }
import extra/data_table { FilterOption }
import ../../share/dates { day_and_month, month_name, written }
import ../../share/money { difference }
import ../../src/imports { Check }
import ../../src/log_check { CheckedRow, Outcome }
import ./container_table { ContainerTable }
import ./parts { Stat }

table label(outcome: Outcome) -> Str {
  :new       => "New"
  :known     => "Known"
  :overruled => "Overruled"
  :problem   => "Problem"
  :left_out  => "Left out"
}

table meaning(outcome: Outcome) -> Str {
  :new       => "To be recorded"
  :known     => "Already recorded"
  :overruled => "Corrected or voided"
  :problem   => "To be mended"
  :left_out  => "With a problem row"
}

pub view LogReport(check: Check) {
  <dl class="stats">
    for outcome in Outcome.all key outcome {
      <Stat
        label={label(outcome)}
        value={
          check.rows.count(row => row.outcome == outcome and row.repeats is none).with_commas()
        }
        note={meaning(outcome)}
      />
    }
  </dl>
  <LineChanges check={check}/>
  <RowTable rows={check.rows}/>
}

view LineChanges(check: Check) {
  live columns = [
    data_table.column("name", "Shipping line", cell_class: "wrap"),
    data_table.column("arrivals", "Arrivals"),
    data_table.column("departures", "Departures"),
    data_table.column("change", "Change through {day_and_month(check.today)}"),
    data_table.column("earlier", "Before {month_name(check.today.year_month())}"),
  ]
  live table = data_table.table(
    check.lines,
    line => line.code,
    @columns,
    default_sort: "name",
    is_paged: false,
  )

  <section>
    <h2>"Effect on each line's charges"</h2>
    <data_table.Table table={@table} label="Lines" empty="There's nothing new to record.">
      view cell(line, field) {
        match field {
          "name" => <b>{line.name}</b>
          "arrivals" => "{line.arrivals.with_commas()}"
          "departures" => "{line.departures.with_commas()}"
          "change" => "{difference(line.change)}"
          else => "{difference(line.earlier)}"
        }
      }
    </data_table.Table>
  </section>
}

view RowTable(rows: List<CheckedRow>) {
  live outcomes = Outcome.all.map(it => FilterOption { value: it.name, label: label(it) })
  live columns = [
    data_table.column("position", "Row"),
    data_table.column("cells.container", "Container", cell_class: "container-number"),
    data_table.column("cells.move", "Move"),
    data_table.column("cells.date", "Date", sortable: false),
    data_table.column("cells.line", "Line"),
    data_table.column("cells.kind", "Type"),
    data_table.column("outcome", "Outcome", options: @outcomes, cell_class: "wrap", also_shows: [
      "note",
    ]),
  ]
  live left_out = rows.filter(row => row.outcome is :problem | :left_out)

  <section>
    <header>
      <h2>"Row by row"</h2>
      if not @left_out.is_empty() {
        <button on.click={download(@left_out)}>
          <Icon name={icons.download}/>"Download {@left_out.size.with_noun("row", "rows")} to mend"
        </button>
      }
    </header>
    <ContainerTable
      rows={rows}
      id_of={row => "{row.position}"}
      number_field="cells.container"
      number_of={row => row.cells.container}
      columns={@columns}
      default_sort="position"
      label="Rows"
      empty="This log has only its headings."
    >
      view cell(row, field) {
        match field {
          "position" => "{row.position}"
          "cells.container" => "{row.cells.container}"
          "cells.move" => "{row.cells.move}"
          "cells.date" => <DateCell row={row}/>
          "cells.line" => "{row.cells.line}"
          "cells.kind" => "{row.cells.kind}"
          else => <OutcomeCell row={row}/>
        }
      }
    </ContainerTable>
  </section>
}

view DateCell(row: CheckedRow) {
  if row.date is some(date) {
    <div><span>{written(date)}</span><small>{row.cells.date}</small></div>
  } else {
    "{row.cells.date}"
  }
}

view OutcomeCell(row: CheckedRow) {
  <div>
    <span
      class="badge"
      class.success={row.outcome is :new}
      class.danger={row.outcome is :problem}
      class.warning={row.outcome is :left_out}
    >
      {label(row.outcome)}
    </span>
    if row.repeats is some(first) { <small>"The same move as row {first}."</small> }
    if not row.note.is_empty() { <small>{row.note}</small> }
  </div>
}

// This is a log too, so it can be mended and imported.
fn download(rows: [CheckedRow]) {
  var sheet = csv.Writer.for_people(',')
  sheet.write_row(["Container", "Move", "Date", "Line", "Type", "Row", "Reason"])
  for CheckedRow { cells, position, note, .. } in rows {
    sheet.write_row([
      cells.container,
      cells.move,
      cells.date,
      cells.line,
      cells.kind,
      "{position}",
      note,
    ])
  }

  // Without the byte-order mark, a spreadsheet garbles the reasons' quotes.
  text: Text = "\u{feff}{sheet.take_text()}"
  Files.download(File([text], "rows-left-out.csv"))
}
