// Reads the text of a gate's log. This knows nothing of the yard.
import calls
import csv { Separator }
import time { Date }
import unicode
import ../share/log_limits { max_rows }
import ../share/tariff { Kind }
import ./container_number { ContainerNumber }
import ./log_date { DateReading }
import ./moves { Direction, Move }

// A row's five values as they're written, without the spaces around them.
pub data Cells { container: Text, move: Text, date: Text, line: Text, kind: Text }

// A row that can't be read may still say which container it's about.
pub type Reading = move(Move) | unreadable(number: ContainerNumber?, why: Text)

// `position` is the number that a spreadsheet shows beside the row. It has a `date` if that cell
// can be read, whatever is wrong with the others.
pub data LogRow { position: Int, cells: Cells, date: Date?, reading: Reading }

const headings: List<Text> = ["Container", "Move", "Date", "Line", "Type"]

// A log with several faults is refused for the first that's tested here.
pub fn read(log: Str) -> List<LogRow> {
  log_limits.check_size(log.size)
  rows = split(log)
  top = rows.first() else fail calls.invalid("That log is empty.")
  check_quotes(rows)
  columns = headings.map(heading => column_of(heading, top))
  check_row_count(rows)
  entries = rows[1..].map(row => entry_in(row, columns))
  check_day_is_first(entries)
  entries.map(log_row)
}

// ## Refusals

fn check_quotes(rows: [SplitRow]) {
  row = rows.first_where(it => it.may_hide_move) else return
  fail calls.invalid(
    "Quotes join several lines into row {row.position}, which could hide a move. Look for a stray quote (\") there."
  )
}

fn check_row_count(rows: [SplitRow]) {
  if are_too_many(rows) {
    fail calls.invalid("That log has over {max_rows.with_commas()} rows. Import it in parts.")
  }
}

fn check_day_is_first(entries: [Entry]) {
  Entry { position, cells, .. } = entries.first_where(it => it.date is :month_first) else return
  fail calls.invalid(
    "Row {position} has the month first, in “{cells.date.first_bytes(30)}”. The day goes first in every date, as in 20/02/2027."
  )
}

// ## Rows and columns

data SplitRow { position: Int, cells: List<Text>, may_hide_move: Bool = false }

// The separator is a comma, unless a tab gives more of the headings.
fn split(log: Str) -> List<SplitRow> {
  (by_commas, by_tabs) = (split_rows(log, ','), split_rows(log, '\t'))
  if count_headings(by_tabs) > count_headings(by_commas) { by_tabs } else { by_commas }
}

// This leaves out blank rows, and stops once there are too many. If a quote is never closed, each
// line is taken as a row, so that the quote doesn't swallow the rest.
fn split_rows(log: Str, separator: Separator) -> List<SplitRow> {
  if as_csv(log, separator) is some(rows) { return rows }
  var rows = List<SplitRow>()
  for i, line in log.replace("\r\n", "\n").replace("\r", "\n").lines() {
    cells = as_csv(line, separator)?.first()?.cells
      else trimmed(line.replace("\"", "").split(separator).list().map(cell => Text(cell)))
    if not is_blank(cells) { rows.push(SplitRow { position: i + 1, cells }) }
    if are_too_many(rows) { break }
  }

  rows
}

fn as_csv(text: Str, separator: Separator) -> List<SplitRow>? {
  leniency = csv.Leniency { quotes: :allow_stray, trim_around_quotes: true }
  repaired = csv.repair(text, separator, leniency)
  var reader = csv.reader(repaired, separator), rows = List<SplitRow>()
  while (reader.next() catch _ { return none }) {
    (cells, may_hide_move) = (trimmed(reader.row), joins_full_lines(reader.row, separator))
    if may_hide_move or not is_blank(cells) {
      rows.push(SplitRow { position: reader.row_number, cells, may_hide_move })
    }

    if are_too_many(rows) { break }
  }

  rows
}

// Whether two of the lines that a row was written on each have enough separators for a move.
// Nothing else tells two stray quotes from those around one long note.
fn joins_full_lines(cells: [Text], separator: Separator) -> Bool {
  if not cells.any(cell => cell.has('\n') or cell.has('\r')) { return false }
  lines = cells.join("{Char(separator)}").replace("\r", "\n").lines()
  lines.count(line => line.bytes.count(byte => byte == separator) >= headings.size - 1) >= 2
}

// The headings don't count.
fn are_too_many(rows: [SplitRow]) -> Bool { rows.size - 1 > max_rows }

fn trimmed(cells: [Text]) -> List<Text> { cells.map(cell => Text(unicode.trim(cell))) }

fn is_blank(cells: [Text]) -> Bool { cells.all(cell => cell.is_empty()) }

fn count_headings(rows: [SplitRow]) -> Int {
  top = rows.first() else return 0
  headings.count(heading => top.cells.any(cell => cell.equals_no_case_ascii(heading)))
}

fn column_of(heading: Str, top: SplitRow) -> Int {
  if top.cells.count(cell => cell.equals_no_case_ascii(heading)) > 1 {
    fail calls.invalid("That log has more than one {heading} column.")
  }

  top.cells.find_where(cell => cell.equals_no_case_ascii(heading))
    else fail calls.invalid("That log has no {heading} column.")
}

// ## Values

// A row below the headings. Its date is read first, since that can refuse the whole log.
data Entry { position: Int, cells: Cells, date: DateReading }

fn entry_in(row: SplitRow, columns: [Int]) -> Entry {
  // A row may leave off its last cells.
  [container, move, date, line, kind] =
    columns.map(at => Text(row.cells.get(at) else "")) else panic("each heading has a column")
  cells = Cells { container, move, date, line, kind }
  Entry { position: row.position, cells, date: log_date.read(cells.date) }
}

fn log_row(entry: Entry) -> LogRow {
  date = entry.date.if_real()
  LogRow {
    position: entry.position,
    cells: entry.cells,
    date,
    reading: reading_of(entry.cells, date),
  }
}

// The first mistake that's found is the one that staff see.
fn reading_of(cells: Cells, day: Date?) -> Reading {
  number = number_in(cells.container) catch mistake { return :unreadable(none, mistake.message) }

  :move(move_of(number, cells, day) catch mistake { return :unreadable(number, mistake.message) })
}

fn move_of(number: ContainerNumber, cells: Cells, day: Date?) -> Move {
  direction =
    direction_named(cells.move.upper_ascii()) else fail misread(cells.move, "Move", "IN or OUT")
  date = day else fail misread(cells.date, "Date", "a date like 2027-02-20 or 20/02/2027")
  if cells.line.is_empty() { fail missing("Line") }
  kind =
    kind_named(cells.kind.upper_ascii()) else fail misread(cells.kind, "Type", "20, 40, RF or DG")
  Move { number, direction, date, line: cells.line.upper_ascii(), kind }
}

fn number_in(cell: Str) -> ContainerNumber {
  if cell.is_empty() { fail missing("Container") }
  container_number.read_one(cell)
}

fn missing(heading: Str) -> calls.CallError { calls.invalid("Its {heading} is missing.") }

fn misread(cell: Str, heading: Str, expected: Str) -> calls.CallError {
  if cell.is_empty() { return missing(heading) }
  calls.invalid("“{cell.first_bytes(30)}” isn't {expected}.")
}

table direction_named(name: Str) -> Direction? {
  "IN"  => :arrival
  "OUT" => :departure
  else  => none
}

fn kind_named(name: Str) -> Kind? {
  match name {
    "20" => :dry_20
    "40" => :dry_40
    "RF" => :reefer
    "DG" => :dangerous
    else => Kind.all.first_where(kind => kind.label.upper_ascii() == name)
  }
}
