// Where staff import the gate's log, and see the imports so far.
import calls { Seen }
import extra/data_table
import widgets/toasts
import ../../share/dates { written_time }
import ../../src/imports { Check }
import ../../src/past_imports { PastImport }
import ./layout { Shell }
import ./log_form { GivenLog, LogForm }
import ./log_report { LogReport }

// This is kept as it was shown. A live query would send the whole log again at each refresh.
// `refusal` says why the check before this one couldn't be recorded.
data Checked { log: GivenLog, check: Check, refusal: Text? }

view ImportsScreen() at "/imports" in Shell {
  live past = await Server.past_imports.list()
  var pasted = ""
  var checked: Checked? = none

  fn check_log(log: GivenLog, refusal: Text? = none) {
    check = await Server.imports.check(log.text)
    @checked = Checked { log, check, refusal }
  }

  action record(shown: Checked) {
    skip if running

    Checked { log, check, .. } = shown

    // allow(unchecked-edit): a check is kept in a var, so no refresh changes it.
    seen = Seen.of(check.new_moves)
    _ = await Server.imports.record(log.text, log.file_name, seen) catch refusal {
      // The log may have been saved, so it's too late to offer Cancel. Past imports will show.
      if refusal.kind is :uncertain { @checked = none }
      if refusal.code != "changed_elsewhere" { fail refusal }
      return await check_log(log, refusal: refusal.message)
    }

    toasts.show("Recorded {check.new_moves.size.with_noun("move", "moves")}.", kind: :success)
    if @pasted == log.text { @pasted = "" }
    @checked = none
  }

  <title>"Gate log"</title>
  if @checked is some(shown) {
    <header>
      <hgroup>
        <h1>"Check of {shown.log.file_name else "the pasted log"}"</h1>
        <p>"Nothing is saved yet. A container with any problem is left out whole."</p>
      </hgroup>
      <button disabled={record.running} on.click={@checked = none}>"Cancel"</button>
      if not shown.check.new_moves.is_empty() {
        <button class="primary" aria-busy={if record.running { true }} on.click={record(shown)}>
          "Record {shown.check.new_moves.size.with_noun("move", "moves")}"
        </button>
      }
    </header>
    if shown.refusal is some(why) {
      <p class="alert warning" role="alert">"{why} This is a fresh check."</p>
    }
    <LogReport check={shown.check}/>
  } else {
    <header>
      <hgroup>
        <h1>"Gate log"</h1>
        <p>"Record arrivals and departures from the gate's export. Logs may overlap."</p>
      </hgroup>
    </header>
    <LogForm pasted={edit @pasted} on.check={await check_log(value)}/>
    <PastImports past={@past}/>
  }
}

view PastImports(past: List<PastImport>) {
  live columns = [
    data_table.column("name", "Log", cell_class: "wrap"),
    data_table.column("who", "Imported by"),
    data_table.column("at", "When"),
    data_table.column("arrivals", "Arrivals"),
    data_table.column("departures", "Departures"),
    data_table.column("status", "Status", has_data: false),
  ]
  live table = data_table.table(past, it => it.id, @columns, default_sort: "-at")

  <section>
    <h2>"Past imports"</h2>
    <data_table.DataTable table={@table} label="Past imports" empty="No log has been imported yet.">
      view cell(row, field) {
        match field {
          "name" => <a href="/imports/{row.id}">{row.name}</a>
          "who" => "{row.who}"
          "at" => "{written_time(row.at)}"
          "arrivals" => "{row.arrivals.with_commas()}"
          "departures" => "{row.departures.with_commas()}"
          else => if row.undoing is none {
            <span class="badge success">"Recorded"</span>
          } else {
            <span class="badge">"Undone"</span>
          }
        }
      }
    </data_table.DataTable>
  </section>
}
