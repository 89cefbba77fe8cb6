import test_tabs { css }
import server/scenarios
import ./helpers/accounts { invited, signed_in }
import ./main { play }

test "staff add a line and rename it" with scenarios, test_tabs {
  play(() => {
    tab = signed_in("director").open_tab("/lines")
    expect tab.is_visible("No shipping lines yet.")
    tab.click("Add a line")
    tab.type("Name", "Merlion")
    tab.type("Code", "mer")
    tab.click("Add")
    tab.click("Rename Merlion")
    tab.type("Name", "Merlion Line")
    tab.click("Save")
    expect tab.texts(css("tbody td")) == ["Merlion Line", "MER", "Rename"]
  })
}

test "a customer isn't offered a way to add or rename a line" with scenarios, test_tabs {
  play(() => {
    tab = invited("ann").0.open_tab("/lines")
    expect not tab.is_visible("Add a line") and not tab.is_visible("Rename Merlion Line")
  })
}

test "no two lines have the same code or name" with scenarios {
  play(() => {
    director = signed_in("director")
    director.send(Server.lines.add("Merlion Line", "MER"))
    director.send(Server.lines.add("Kestrel", "KES"))
    expect director.send(Server.lines.add("Meridian", "mer")) fails e
      and e.message == "Merlion Line already has that code."
    expect director.send(Server.lines.add("Meridian", each("M", "M3R", "MERID"))) fails e
      and e.message == "Enter 2 to 4 letters."
    expect director.send(Server.lines.rename("KES", Edit.of("Kestrel", "MERLION LINE"))) fails e
      and e.message == "There's already a line with that name."
  })
}

test "an extra space doesn't make a line's name a new one" with scenarios {
  play(() => {
    director = signed_in("director")
    director.send(Server.lines.add("Merlion Line", "MER"))
    expect director.send(Server.lines.add("Merlion  Line", "MRL")) fails e
      and e.message == "There's already a line with that name."
  })
}

// These come along when a name is pasted from a mail or a spreadsheet.
table Blank        | text: Str {
  space            | " "
  tab              | "\t"
  no_break_space   | "\u{a0}"
  wide_space       | "\u{3000}"
  zero_width_space | "\u{200b}"
  soft_hyphen      | "\u{ad}"
  byte_order_mark  | "\u{feff}"
}

test "a name is taken just when its visible letters are another line's" (
  blanks: List<(u8, Blank)>,
) {
  var db = State {}
  db.lines.insert("MER", state.Line { name: "Merlion Line" })
  for (name, is_taken) in [
    ("Merlion Line", true), ("MERLION line", true), ("Merlion Lines", false),
  ] {
    var pieces = List.filled_by(name.size, i => "{Char(name[i])}")
    for (place, blank) in blanks {
      pieces.insert(Int(place) % (pieces.size + 1), Text(blank.text))
    }

    if is_taken {
      expect check_name_is_free(db, "MRL", pieces.join("")) fails _
    } else {
      expect check_name_is_free(db, "MRL", pieces.join("")) succeeds
    }
  }
}
