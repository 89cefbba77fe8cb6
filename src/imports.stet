// Staff check a gate's log here.
import fields
import time { Date }
import server/backend { Now, Staff }
import ../share/dates { in_singapore }
import ../share/money { Sgd }
import ../share/price_book { PriceBook, total }
import ./log_check { CheckedRow, Findings }
import ./moves { ImportedStay }
import ./state { State }
import ./stay { Details }

// `change` is in the line's charges through today, and `earlier` is the part before this month.
pub data LineChange {
  key code: Text,
  name: Text,
  arrivals: Int = 0,
  departures: Int = 0,
  change: Sgd = 0,
  earlier: Sgd = 0,
}

pub LineChange is fields.Fields

pub data Check { today: Date, rows: List<CheckedRow>, lines: List<LineChange> }

export query check(staff: Staff, now: Now, db: State, log: Text) -> Check {
  today = in_singapore(now)
  Findings { rows, stays } = log_check.check(db, staff, today, log)
  Check { today, rows, lines: line_changes(db, stays, today) }
}

fn line_changes(db: State, stays: [ImportedStay], today: Date) -> List<LineChange> {
  last_month_ended = dates.shifted(today.year_month().first_day(), -1)
  var lines = Map<Text, LineChange>()
  for planned in stays {
    code = planned.line
    edit line = lines.get_or_insert(code, LineChange { code, name: db.line_name(code) })
    if planned.ends is none { line.arrivals += 1 }
    if planned.details.departed is not none { line.departures += 1 }
    line.change += change_through(today, db.book, planned)
    line.earlier += change_through(last_month_ended, db.book, planned)
  }

  lines.values().sorted_by(line => line.code[..])
}

// How much the import adds to a stay's charges for the days up to `last`.
fn change_through(last: Date, book: PriceBook, planned: ImportedStay) -> Sgd {
  Details { kind, arrived, .. } = planned.details
  without: Sgd = if planned.ends is none { 0 } else { total(book.charges(kind, arrived, last)) }
  total(book.charges(kind, arrived, min(last, planned.details.ends()))) - without
}
