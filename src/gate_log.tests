import ../share/helpers { on }
import ./helpers/boxes { box_a, box_b }
import ./helpers/logs { log_of }

fn reading(row: Str) -> Reading { copy read(log_of([row]))[0].reading }

fn arrival(kind: Kind = :reefer) -> Reading {
  :move(Move { number: box_a, direction: :arrival, date: on("2027-02-03"), line: "MER", kind })
}

test "a log is read however its columns are ordered, separated, spaced and quoted" {
  log: Text = each(
    "Container,Move,Date,Line,Type\n{box_a},IN,2027-02-03,MER,RF",
    "Container,Move,Date,Line,Type\r{box_a},IN,2027-02-03,MER,RF\r",
    "container\tmove\tdate\tline\ttype\ncsqu 305438-3\tin\t2027-02-03\tmer\trf\n",
    "\tGate, lane, and, who, was, there\tContainer\tMove\tDate\tLine\tType\n\t\"1,2\"\t{box_a}\tIN\t2027-02-03\tMER\tRF",
    "\u{feff}\"Type\",Note,LINE,Date,Move,Container\r\nRF,\"Late, again\",MER,2027-02-03,IN,{box_a}\r\n",
    " Container , Move,Date,Line,Type \n {box_a}\u{a0}, \"IN\" , 2027-02-03 ,\tMER, RF ",
    "Container,Move,Date,Line,Type,Note,Note\n{box_a},IN,2027-02-03,MER,RF,a 5\" dent",
  )
  expect read(log).map(row => row.reading) == [arrival()]
}

test "a date is year first or day first, and its time is ignored" {
  date = each("2027-02-03", "03/02/2027", "3/2/2027")
  clock = each("", " 14:35", "  23:59:59", " 9:05", " 2:35 pm", "T14:35:00")
  expect reading("{box_a},IN,{date}{clock},MER,RF") == arrival()
}

test "a date that may be another day can't be read" {
  date = each(
    "30/02/2027",
    "02/30/2027",
    "3/2/27",
    "2027/02/03",
    "03-02-2027",
    "2027-02-034",
    "2027-02-03 or so",
    "2027-02-03T23:50:00Z",
    "2027-02-03 T14:35",
    "3/2/2027 14:35 SGT",
  )
  expect reading("{box_a},IN,{date},MER,RF")
    == :unreadable(box_a, "“{date}” isn't a date like 2027-02-20 or 20/02/2027.")
}

type DayOfYear = Int where 0 <= it <= 365

data Dated { day: DayOfYear, is_padded: Bool, has_bad_number: Bool }

test "a log's dates are read as they were meant, unless none shows that the month is first" (
  drawn: List<Dated>,
  is_month_first: Bool,
) {
  clock = each("", " 2:35 pm", "t14:35:00", " 14:35 SGT")
  meant = drawn.map(it => on("2028-01-01").plus_days(it.day) else never)
  var rows = List<Text>()
  for i, Dated { is_padded, has_bad_number, .. } in drawn {
    var parts = [meant[i].day, meant[i].month].map(it => it.zero_pad(if is_padded { 2 } else { 1 }))
    if is_month_first { parts.reverse() }
    rows.push(
      "{if has_bad_number { "CSQU" } else { box_a }},IN,{parts.join("/")}/2028{clock},MER,RF"
    )
  }

  if not is_month_first {
    for i, row in read(log_of(rows)) {
      expect row.date == if clock.ends_with("SGT") { none } else { some(meant[i]) }
      if row.reading is :move(move) { expect move.date == meant[i] }
    }
  } else if meant.find_where(date => date.day > 12) is some(i) {
    expect read(log_of(rows)) fails e and e.message.starts_with("Row {i + 2} has the month first")
  } else {
    expect read(log_of(rows)).size == rows.size
  }
}

test "a type is its code or its name" {
  for (kind, names) in [
    (Kind.dry_20, ["20", "20 ft dry"]),
    (Kind.dry_40, ["40", "40 FT DRY"]),
    (Kind.reefer, ["RF", "Reefer"]),
    (Kind.dangerous, ["dg", "dangerous goods"]),
  ] {
    for name in names {
      expect reading("{box_a},IN,2027-02-03,MER,{name}") == arrival(kind)
    }
  }
}

test "a row that can't be read says why, and names its container if it can" {
  expect reading("{box_a},UP,2027-02-03,MER,RF") == :unreadable(box_a, "“UP” isn't IN or OUT.")
  expect reading("{box_a},IN,2027-02-03,MER,45")
    == :unreadable(box_a, "“45” isn't 20, 40, RF or DG.")
  expect reading("{box_a},,2027-02-03,MER,RF") == :unreadable(box_a, "Its Move is missing.")
  expect reading("{box_a},IN,,MER,RF") == :unreadable(box_a, "Its Date is missing.")
  expect reading("{box_a},IN,2027-02-03, ,RF") == :unreadable(box_a, "Its Line is missing.")
  expect reading("{box_a},IN,2027-02-03,MER") == :unreadable(box_a, "Its Type is missing.")
  expect reading(",IN,2027-02-03,MER,RF") == :unreadable(none, "Its Container is missing.")
  expect reading("CSQU3054384,IN,2027-02-03,MER,RF")
    == :unreadable(none, "CSQU3054384 fails its check digit. If the rest is right, it's {box_a}.")
}

test "rows are numbered as in a spreadsheet" {
  row: Text = "{box_a},IN,2027-02-03,MER,RF"
  log = log_of(["", "{row},\"two\nlines\"", " , ,,,", row])
  expect read("\n{log}").map(it => it.position) == [4, 6]
}

test "a quote that's never closed doesn't swallow the rows after it" {
  row: Text = "{box_a},IN,2027-02-03,MER,RF"
  expect read(log_of(["{row},\"dented", "", row])).map(it => (it.position, it.reading))
    == [(2, arrival()), (4, arrival())]
}

// In `text`, ; stands for the log's separator.
table Note   | text: Str      | is_stray: Bool {
  blank      | ""             | false
  quoted     | `"late; wet"`  | false
  with_quote | `"a 5"" dent"` | false
  ditto      | `"`            | true
  spaced     | ` " `          | true
  opening    | `"dented`      | true
  closing    | `hole 5"`      | true
}

type Notes = List<Note> where 2 <= it.size <= 6
type NoteColumn = Int where 0 <= it <= 5

// The first note is among the headings.
test "whatever quotes its notes have, a log gives every move or is refused" (
  notes: Notes,
  column: NoteColumn,
) {
  (separator, line_end) = (each(",", "\t"), each("\n", "\r\n", "\r"))
  var lines = List<Text>()
  for i, note in notes {
    var cells: List<Text> = if i == 0 { headings } else { [box_a, "IN", "{i}/2/2027", "MER", "RF"] }
    cells.insert(column, note.text)
    lines.push(cells.join(";").replace(";", separator))
  }

  rows = read(lines.join(line_end)) catch _ {
    expect notes.count(note => note.is_stray) >= 2
    return
  }

  expect rows.size == notes.size - 1
  for i, row in rows { expect row.reading is :move(move) and move.date.day == i + 1 }
}

test "a row is refused once two of its lines each have four of the log's own separators" {
  (separator, other) = each((",", "\t"), ("\t", ","))
  row: Text = "{box_a},IN,2027-02-03,MER,RF,\"dented\nNOTE\""
  log = log_of([row, "", row]).replace(",", separator)
  for note in [separator.repeat(3), other.repeat(9)] {
    expect read(log.replace("NOTE", note)).map(it => it.position) == [2, 4]
  }

  expect read(log.replace("NOTE", separator.repeat(4))) fails e
    and e.message.starts_with("Quotes join several lines into row 2,")
}

test "a stray quote among the headings can't swallow the first move" {
  expect read("Container,Move,Date,Line,Type,\"\n{box_a},IN,2027-02-03,MER,RF,\"") fails e
    and e.message.starts_with("Quotes join several lines into row 1,")
}

test "no row is lost from a log that mixes its line endings" {
  row: Text = "{box_a},IN,2027-02-03,MER,RF"
  expect read(log_of(["{row}\r{row}\r", row])).map(it => it.position) == [2, 3, 4]
}

test "a log needs each heading once" {
  expect read("Container,Move,Line,Type\n{box_a},IN,MER,20") fails e
    and e.message == "That log has no Date column."
  expect read("Container\tMove\tDate\tLine") fails e and e.message == "That log has no Type column."
  expect read("Container,Move,Date,Line,Type,date") fails e
    and e.message == "That log has more than one Date column."
  expect read(" \n") fails e and e.message == "That log is empty."
  expect read(log_of([])).is_empty()
}

test "a log is refused for its quotes, then for its headings, and then for having the month first" {
  quoted: Text =
    "Container,Move,Date,Line,Note\n{box_a},IN,01/24/2027,MER,\"\n{box_b},IN,2027-02-20,MER,\""
  expect read(quoted) fails e and e.message.starts_with("Quotes join several lines into row 2,")
  unquoted = quoted.replace("\"", "")
  expect read(unquoted) fails e and e.message == "That log has no Type column."
  expect read(unquoted.replace("Note", "Type")) fails e
    and e.message.starts_with("Row 2 has the month first")
}

test "a log has up to 5,000 rows and 1 MB" {
  rows = List.filled(5_001, Text("{box_a},IN,2027-02-03,MER,RF\n"))
  expect read(log_of(rows[1..])).size == 5_000
  expect read(log_of(rows)) fails e
    and e.message == "That log has over 5,000 rows. Import it in parts."

  largest = log_of(["{box_a},IN,2027-02-03,MER,RF,"]).pad_end(1_000_000, 'x')
  expect read(largest).size == 1
  expect read("{largest}x") fails e and e.message == "That log is over 1 MB. Import it in parts."
}

test "whatever follows a row leaves it as it is" (rest: Text) {
  expect read(log_of(["{box_a},IN,2027-02-03,MER,RF", rest]))[0].reading == arrival()
}
