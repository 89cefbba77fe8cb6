// The staff's list of shipping lines.
import editing { Draft }
import icons { Icon }
import extra/data_table { Column }
import ../../src/account
import ../../src/lines { Line }
import ./layout { Field, Shell }
import ./parts { FormButtons, TitledDialog }

view LinesScreen() at "/lines" in Shell {
  live all_lines = await Server.lines.list()
  live me = await Server.account.me()
  live columns = columns_for(@me.is_staff)
  live table =
    data_table.table(@all_lines, line => line.code, @columns, default_sort: "name", is_paged: false)
  var is_adding = false
  var renaming: Text? = none

  <title>"Shipping lines"</title>
  <header>
    <hgroup>
      <h1>"Shipping lines"</h1>
      <p>"The terminal's customers. Each sees only its own containers."</p>
    </hgroup>
    if @me.is_staff {
      <button class="primary" on.click={@is_adding = true}>
        <Icon name={icons.plus}/>"Add a line"
      </button>
    }
  </header>
  <data_table.Table table={@table} label="Shipping lines" empty="No shipping lines yet.">
    view cell(line, field) {
      if field == "actions" {
        <button
          class="ghost small"
          aria-label="Rename {line.name}"
          on.click={@renaming = line.code}
        >
          "Rename"
        </button>
      } else {
        {@table.cell_text(line, field)}
      }
    }
  </data_table.Table>
  if @is_adding { <AddLine on.close={@is_adding = false}/> }
  if @all_lines.first_where(it => it.code == @renaming) is some(line) {
    <RenameLine line={line} on.close={@renaming = none}/>
  }
}

fn columns_for(is_staff: Bool) -> List<Column> {
  var columns: List<Column> = [
    data_table.column("name", "Shipping line"),
    data_table.column("code", "Line code"),
  ]
  if is_staff {
    columns.push(data_table.actions_column("Actions", width: 110))
  }

  columns
}

view AddLine(on.close) {
  <TitledDialog title="New shipping line" on.close={on.close()}>
    <form
      on.submit={
        await Server.lines.add(form)
        on.close()
      }
    >
      <Field label="Name" name="name" required autocomplete="off"/>
      <Field
        label="Code"
        hint="2 to 4 letters. It begins each stay's reference, and can't be changed."
        name="code"
        required
        autocomplete="off"
      />
      <FormButtons submit="Add" on.cancel={on.close()}/>
    </form>
  </TitledDialog>
}

view RenameLine(line: Line, on.close) {
  var draft = Draft.of(line.name)

  <TitledDialog title="Rename line {line.code}" on.close={on.close()}>
    <form
      edits={edit @draft}
      key={line.code}
      on.submit={
        await Server.lines.rename(line.code, form)
        on.close()
      }
    >
      <Field label="Name" value={edit @draft} required/>
      <FormButtons submit="Save" on.cancel={on.close()}/>
    </form>
  </TitledDialog>
}
