// Where staff import the gate's log, and see the imports so far.
import extra/data_table
import ../../share/dates { written_time }
import ../../src/past_imports { PastImport }
import ./layout { Shell }

view ImportsScreen() at "/imports" in Shell {
  live past = await Server.past_imports.list()

  <title>"Gate log"</title>
  <header>
    <hgroup>
      <h1>"Gate log"</h1>
      <p>"Record arrivals and departures from the gate's export. Logs may overlap."</p>
    </hgroup>
  </header>
  <PastImports past={@past}/>
}

view PastImports(past: List<PastImport>) {
  live columns = [
    data_table.column("name", "Log", cell_class: "wrap"),
    data_table.column("who", "Imported by"),
    data_table.column("at", "When"),
    data_table.column("arrivals", "Arrivals"),
    data_table.column("departures", "Departures"),
    data_table.column("status", "Status", has_data: false),
  ]
  live table = data_table.table(past, it => it.id, @columns, default_sort: "-at")

  <section>
    <h2>"Past imports"</h2>
    <data_table.DataTable table={@table} label="Past imports" empty="No log has been imported yet.">
      view cell(row, field) {
        match field {
          "name" => <a href="/imports/{row.id}">{row.name}</a>
          "who" => "{row.who}"
          "at" => "{written_time(row.at)}"
          "arrivals" => "{row.arrivals.with_commas()}"
          "departures" => "{row.departures.with_commas()}"
          else => if row.undoing is none {
            <span class="badge success">"Recorded"</span>
          } else {
            <span class="badge">"Undone"</span>
          }
        }
      }
    </data_table.DataTable>
  </section>
}
