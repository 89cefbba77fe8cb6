// Reads the text of a gate's log. This knows nothing of the yard.
import calls
import csv { Separator }
import time { Date }
import unicode
import ../share/log_limits { max_rows }
import ../share/tariff { Kind }
import ./container_number { ContainerNumber }
import ./moves { Direction, Move }

// A row's five values as they're written, without the spaces around them.
pub data Cells { container: Text, move: Text, date: Text, line: Text, kind: Text }

// A row that can't be read may still say which container it's about.
pub type Reading = move(Move) | unreadable(number: ContainerNumber?, why: Text)

// `position` is the number that a spreadsheet shows beside the row. It has a `date` if that cell
// can be read, whatever is wrong with the others.
pub data LogRow { position: Int, cells: Cells, date: Date?, reading: Reading }

const headings: List<Text> = ["Container", "Move", "Date", "Line", "Type"]

pub fn read(log: Str) -> List<LogRow> {
  log_limits.check_size(log.size)
  (by_commas, by_tabs) = (split_rows(log, ','), split_rows(log, '\t'))
  rows = if count_headings(by_tabs) > count_headings(by_commas) { by_tabs } else { by_commas }
  top = rows.first() else fail calls.invalid("That log is empty.")
  if rows.first_where(row => row.may_hide_move) is some(row) {
    fail calls.invalid(
      "Quotes join several lines into row {row.position}, which could hide a move. Look for a stray quote (\") there."
    )
  }

  columns = headings.map(heading => column_of(heading, top))
  if are_too_many(rows) {
    fail calls.invalid("That log has over {max_rows.with_commas()} rows. Import it in parts.")
  }

  rows[1..].map(row => {
    // A row may leave off its last cells.
    [container, move, date, line, kind] =
      columns.map(at => Text(row.cells.get(at) else "")) else never
    cells = Cells { container, move, date, line, kind }
    if is_month_first(date.upper_ascii()) {
      fail calls.invalid(
        "Row {row.position} has the month first, in “{date.first_bytes(30)}”. The day goes first in every date, as in 20/02/2027."
      )
    }

    day = date_in(date.upper_ascii())
    LogRow { position: row.position, cells, date: day, reading: reading_of(cells) }
  })
}

// ## Rows and columns

data SplitRow { position: Int, cells: List<Text>, may_hide_move: Bool = false }

// This leaves out blank rows, and stops once there are too many. If a quote is never closed, each
// line is taken as a row, so that the quote doesn't swallow the rest.
fn split_rows(log: Str, separator: Separator) -> List<SplitRow> {
  if as_csv(log, separator) is some(rows) { return rows }
  var rows = List<SplitRow>()
  for i, line in log.replace("\r\n", "\n").replace("\r", "\n").lines() {
    cells = as_csv(line, separator)?.first()?.cells
      else trimmed(line.replace("\"", "").split(separator).list().map(cell => Text(cell)))
    if not is_blank(cells) { rows.push(SplitRow { position: i + 1, cells }) }
    if are_too_many(rows) { break }
  }

  rows
}

fn as_csv(text: Str, separator: Separator) -> List<SplitRow>? {
  leniency = csv.Leniency { quotes: :allow_stray, trim_around_quotes: true }
  repaired = csv.repair(text, separator, leniency)
  var reader = csv.reader(repaired, separator), rows = List<SplitRow>()
  while (reader.next() catch _ { return none }) {
    (cells, may_hide_move) = (trimmed(reader.row), joins_full_lines(reader.row, separator))
    if may_hide_move or not is_blank(cells) {
      rows.push(SplitRow { position: reader.row_number, cells, may_hide_move })
    }

    if are_too_many(rows) { break }
  }

  rows
}

// Whether two of the lines that a row was written on each have enough separators for a move.
// Nothing else tells two stray quotes from those around one long note.
fn joins_full_lines(cells: [Text], separator: Separator) -> Bool {
  if not cells.any(cell => cell.has('\n') or cell.has('\r')) { return false }
  lines = cells.join("{Char(separator)}").replace("\r", "\n").lines()
  lines.count(line => line.bytes.count(byte => byte == separator) >= headings.size - 1) >= 2
}

// The headings don't count.
fn are_too_many(rows: [SplitRow]) -> Bool { rows.size - 1 > max_rows }

fn trimmed(cells: [Text]) -> List<Text> { cells.map(cell => Text(unicode.trim(cell))) }

fn is_blank(cells: [Text]) -> Bool { cells.all(cell => cell.is_empty()) }

fn count_headings(rows: [SplitRow]) -> Int {
  top = rows.first() else return 0
  headings.count(heading => top.cells.any(cell => cell.equals_no_case_ascii(heading)))
}

fn column_of(heading: Str, top: SplitRow) -> Int {
  if top.cells.count(cell => cell.equals_no_case_ascii(heading)) > 1 {
    fail calls.invalid("That log has more than one {heading} column.")
  }

  top.cells.find_where(cell => cell.equals_no_case_ascii(heading))
    else fail calls.invalid("That log has no {heading} column.")
}

// ## Values

fn reading_of(cells: Cells) -> Reading {
  number = container_number.read_one(filled(cells.container, "Container")) catch mistake {
    return :unreadable(none, mistake.message)
  }

  :move(move_of(number, cells) catch mistake { return :unreadable(number, mistake.message) })
}

fn move_of(number: ContainerNumber, cells: Cells) -> Move {
  direction = direction_named(filled(cells.move, "Move").upper_ascii())
    else fail misread(cells.move, "IN or OUT")
  date = date_in(filled(cells.date, "Date").upper_ascii())
    else fail misread(cells.date, "a date like 2027-02-20 or 20/02/2027")
  line = filled(cells.line, "Line").upper_ascii()
  kind = kind_named(filled(cells.kind, "Type").upper_ascii())
    else fail misread(cells.kind, "20, 40, RF or DG")
  Move { number, direction, date, line, kind }
}

fn filled(cell: Str, heading: Str) -> Text {
  if cell.is_empty() { fail calls.invalid("Its {heading} is missing.") }
  cell
}

fn misread(cell: Str, expected: Str) -> calls.CallError {
  calls.invalid("“{cell.first_bytes(30)}” isn't {expected}.")
}

table direction_named(name: Str) -> Direction? {
  "IN"  => :arrival
  "OUT" => :departure
  else  => none
}

fn kind_named(name: Str) -> Kind? {
  match name {
    "20" => :dry_20
    "40" => :dry_40
    "RF" => :reefer
    "DG" => :dangerous
    else => Kind.all.first_where(kind => kind.label.upper_ascii() == name)
  }
}

fn date_in(cell: Str) -> Date? {
  (written, after) = cell.cut(if cell.has('T') { 'T' } else { ' ' })
  if after is some(rest) and not is_time(rest) { return none }
  [day, month, year] = written.split('/').list() else return Date.parse(written)
  date_of(day, month, year)
}

// Whether it's a real date only with the month first, whatever follows it.
fn is_month_first(cell: Str) -> Bool {
  [first, second, year] = cell.cut(' ').0.cut('T').0.split('/').list() else return false
  date_of(first, second, year) is none and date_of(second, first, year) is not none
}

fn date_of(day: Str, month: Str, year: Str) -> Date? {
  if day.size > 2 or month.size > 2 or year.size != 4 { return none }
  Date.of(try year.parse_digits(10), try month.parse_digits(10), try day.parse_digits(10))
}

// Such as 14:35, 14:35:07 or 2:35 PM.
fn is_time(text: Str) -> Bool {
  clock = unicode.trim(text.strip_suffix("AM") else text.strip_suffix("PM") else text)
  time.TimeOfDay.parse(clock) is not none or time.TimeOfDay.parse("0{clock}") is not none
}
