// All of one line's charges for one month.
import fields
import time { Date, YearMonth }
import server/backend { Now, User }
import ../share/dates { in_singapore }
import ../share/itemized { Item, are_consecutive, itemize }
import ../share/price_book { DayCharge }
import ../share/tariff { Kind }
import ./access { Viewer }
import ./state { State }

pub data StatementRow { reference: Text, number: Text, kind: Kind, item: Item }

pub StatementRow is fields.Fields

// `months` are those that have a statement, newest first. This month's runs through today.
pub data Statement {
  line: Text,
  line_name: Text,
  month: YearMonth,
  months: List<YearMonth>,
  through: Date,
  rows: List<StatementRow>,
}

// This begins with the viewer's first line and this month. It's none if they have no line.
export query for_month(
  user: User,
  now: Now,
  db: State,
  line: Text?,
  month: YearMonth?,
) -> Statement? {
  (viewer, today) = (access.viewer_for(db, user), in_singapore(now))
  code = line else try access.line_codes(db, viewer).first()
  access.check_line(db, viewer, code)

  opened = min(today, db.book.editions.first()?.starts else today)
  months = opened.year_month().through(today.year_month()).reversed()
  shown = months.first_where(it => it == month) else today.year_month()
  through = min(today, shown.last_day())
  rows = rows_between(db, viewer, code, shown.first_day(), through)
  Statement { line: code, line_name: db.line_name(code), month: shown, months, through, rows }
}

pub fn rows_between(
  db: State,
  viewer: Viewer,
  code: Str,
  first: Date,
  last: Date,
) -> List<StatementRow> {
  access.stays_of_line(db, viewer, code, since: first).flat_map(saved => {
    itemize(days_from(saved.charges(db.book, last), first)).map(item => StatementRow {
      reference: saved.reference,
      number: saved.number,
      kind: saved.details.kind,
      item,
    })
  })
}

fn days_from(charges: [DayCharge], first: Date) -> List<DayCharge> {
  claim every charge: DayCharge {
    result.has(charge) == (charges.has(charge) and charge.date >= first)
  }

  claim if are_consecutive(charges) { are_consecutive(result) }

  charges.filter(charge => charge.date >= first)
}
