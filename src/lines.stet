// The shipping lines, who are the terminal's customers.
import calls { Edit }
import fields
import unicode
import server/backend { Staff, User }
import ./access
import ./state { LineCode, State }

pub type LineName = state.LineName

pub data Line { key code: Text, name: LineName }

pub Line is fields.Fields

export query list(user: User, db: State) -> List<Line> {
  access.line_codes(db, access.viewer_for(db, user))
    .map(code => Line { code, name: db.line_name(code) })
}

export mutation add(_: Staff, edit db: State, name: LineName, code: Text) {
  line_code = LineCode.of(code.trim().upper_ascii())
    else fail calls.invalid("Enter 2 to 4 letters.", field: "code")
  if db.lines.get(line_code) is some(other) {
    fail calls.invalid("{other.name} already has that code.", field: "code")
  }

  check_name_is_free(db, line_code, name)
  db.lines.insert(line_code, state.Line { name })
}

export mutation rename(_: Staff, edit db: State, code: Text, name: Edit<LineName>) -> LineName {
  var line = db.lines.get(code) else fail calls.not_found("There's no such shipping line.")
  line.name = name.over(line.name)
  check_name_is_free(db, code, line.name)
  db.lines.put(code, line)
  line.name
}

// Staff choose a line by its name, so two that look alike could get each other's containers.
fn check_name_is_free(db: State, code: Str, name: Str) {
  for row in db.lines.all() {
    if row.key() != code and visible_key(row.value().name) == visible_key(name) {
      fail calls.invalid("There's already a line with that name.")
    }
  }
}

fn visible_key(name: Str) -> Text {
  var visible = ""
  for symbol in name.chars {
    if not symbol.is_space() and not unicode.is_default_ignorable(symbol) {
      visible.push_char(symbol)
    }
  }

  unicode.name_key(visible)
}
