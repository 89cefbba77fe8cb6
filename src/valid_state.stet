// What's true of all the saved rows. `State.invariants` is proved to let no other State be saved or
// started on, so a claim may suppose this.
part of state

pub spec fn State.is_valid(self) -> Bool {
  @lines.row(terminal) is none
    and @has_each_customers_line()
    and belong_to_the_terminal(@drafts)
    and belong_to_the_terminal(@decisions)
}

pub proof fn a_new_state_is_valid() { claim State {}.is_valid() }

spec fn State.has_each_customers_line(self) -> Bool {
  every id: Text {
    if @employers.row(id) is some(code) { @lines.row(code) is not none }
  }
}

spec fn belong_to_the_terminal<T: Owned + Copy>(rows: store.Table<Text, Private<T>>) -> Bool {
  every id: Text {
    if rows.row(id) is some(row) { row.owner == terminal }
  }
}
