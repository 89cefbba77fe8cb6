// The containers that tests use, and ways to spell their numbers.

// Good numbers, in ascending order. Comments call them A to E. A test only writes a number out
// where its spelling matters.
pub const box_a = "CSQU3054383"
pub const box_b = "MSCU6639870"
pub const box_c = "MSKU9070323"
pub const box_d = "TCLU1234568"
pub const box_e = "TOLU4734787"

pub table Gap | text: Str {
  nothing     | ""
  space       | " "
  hyphen      | "-"
  both        | " - "
  leading     | " -"
}

// Puts one of `gaps` after each character.
pub fn spelled(number: Str, gaps: [Gap]) -> Text {
  List.filled_by(11, i => "{Char(number[i])}{gaps[i].text}").join("")
}
