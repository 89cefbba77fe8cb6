// One import's moves, and undoing it.
import extra/data_table
import widgets/toasts
import ../../share/dates { written, written_time }
import ../../src/past_imports { PastMove }
import ./container_table { ContainerTable }
import ./layout { Field, Shell }
import ./parts { ContainerLink, FormButtons, TitledDialog }

view ImportScreen(id: Text) at "/imports/{id}" in Shell {
  live shown = await Server.past_imports.one(id)
  live moves = await Server.past_imports.moves_of(id)
  var is_undoing = false

  <title>{@shown.name}</title>
  <header>
    <hgroup>
      <h1>{@shown.name}</h1>
      <p>
        "{@shown.who} imported {@moves.size.with_noun("move", "moves")} on {written_time(@shown.at)}."
      </p>
    </hgroup>
    if @shown.undoing is none { <button on.click={@is_undoing = true}>"Undo"</button> }
  </header>
  if @shown.undoing is some(undoing) {
    <p class="alert">"Undone by {undoing.who} on {written_time(undoing.at)}: {undoing.what}"</p>
  }
  <MoveTable moves={@moves}/>
  if @is_undoing { <UndoDialog id={id} on.close={@is_undoing = false}/> }
}

view MoveTable(moves: List<PastMove>) {
  live columns = [
    data_table.column("move.number", "Container", also_shows: ["reference"]),
    data_table.column("move.direction", "Move"),
    data_table.column("move.date", "Date"),
    data_table.column("move.line", "Line", filter: true),
    data_table.column("move.kind", "Type"),
  ]

  <ContainerTable
    rows={moves}
    id_of={it => "{it.reference} {it.move.direction.name}"}
    number_field="move.number"
    number_of={it => it.move.number}
    columns={@columns}
    default_sort="move.date"
    label="Moves"
  >
    view cell(row, field) {
      match field {
        "move.number" => <ContainerLink
          number={row.move.number}
          reference={row.reference}
          note={row.reference}
        />
        "move.direction" => if row.move.direction is :arrival { "Arrival" } else { "Departure" }
        "move.date" => "{written(row.move.date)}"
        "move.line" => "{row.move.line}"
        else => "{row.move.kind.label}"
      }
    }
  </ContainerTable>
}

view UndoDialog(id: Text, on.close) {
  <TitledDialog title="Undo an import" on.close={on.close()}>
    <p class="muted">
      "This voids the stays that it began, and removes the departures that it added to others. Those moves can then be imported again."
    </p>
    <form
      on.submit={
        await Server.past_imports.undo(id, form)
        toasts.show("The import is undone.", kind: :success)
        on.close()
      }
    >
      <Field
        label="Reason"
        hint="Each shipping line whose container is put back in the yard can read this."
        name="reason"
        required
      />
      <FormButtons submit="Undo this import" on.cancel={on.close()}/>
    </form>
  </TitledDialog>
}
