// The containers that someone may see, with what they cost.
import calls
import fields
import text_search
import time { Date }
import extra/data_table { Query, ServerPage }
import server/backend { Now, User }
import ../share/dates { in_singapore }
import ../share/money { Sgd }
import ../share/periods { first_recent_day }
import ../share/price_book { total }
import ../share/spelling { without_gaps }
import ./access { Viewer }
import ./state { State }
import ./stay { Details, Stay }

// `day`, `edition` and `rate` are those of today, or else of the day that it left.
pub data Container {
  key reference: Text,
  number: Text,
  line: Text,
  line_name: Text,
  details: Details,
  is_void: Bool,
  free_days: Int,
  day: Int,
  edition: Int,
  rate: Sgd,
  charged: Sgd,
}

pub Container is fields.Fields

pub fn describe(db: State, saved: Stay, today: Date) -> Container {
  claim if saved.details.arrived <= today {
    result.charged
      == saved.charges(db.book, saved.details.departed else today).sum(day => day.amount)
  }

  Details { kind, arrived, .. } = saved.details
  last_day = saved.details.last_day(today)
  latest = db.book.charge_on(kind, arrived, last_day)
  Container {
    reference: saved.reference,
    number: saved.number,
    line: saved.line,
    line_name: db.line_name(saved.line),
    details: saved.details,
    is_void: saved.is_void,
    free_days: db.book.free_days(kind, arrived, departed: saved.details.departed),
    day: latest.day,
    edition: latest.edition,
    rate: latest.amount,
    charged: total(saved.charges(db.book, last_day)),
  }
}

pub type Status = in_yard | departed | voided

export query list(
  user: User,
  now: Now,
  db: State,
  status: Status,
  query: Query,
) -> ServerPage<Container> {
  short = ShortQuery.of(query) else fail calls.invalid("That search is too long.")
  Wanted { words, codes, kinds, order } = wanted_by(short)
  (viewer, today) = (access.viewer_for(db, user), in_singapore(now))
  var found = stays_with(status, db, viewer, today, is_search: not query.search.is_blank())
  found.retain(it => words.all(word => is_found_by(it, word)))
  found.retain(it => codes.is_empty() or codes.has(it.line))
  found.retain(it => kinds.is_empty() or kinds.has(it.details.kind.name))

  var rows = found.map(it => describe(db, it, today))
  sort(edit rows, order)
  query.page_of(rows)
}

// Reading a query can take time that grows with the square of its length. This leaves room for a
// filter that names a thousand lines.
type ShortQuery = Query where it.search.size + it.filter.size + it.sort.size <= 12_000

data Wanted { words: List<Word>, codes: List<Text>, kinds: List<Text>, order: data_table.Sort }

fn wanted_by(query: ShortQuery) -> Wanted {
  Wanted {
    words: query.search_words().map(typed => Word { typed, in_number: without_gaps(typed) }),
    codes: query.filter_values("line"),
    kinds: query.filter_values("kind"),
    order: query.order("-arrived"),
  }
}

// A word of a search, and the same as part of a saved number.
data Word { typed: Text, in_number: Text }

fn is_found_by(saved: Stay, word: Word) -> Bool {
  text_search.contains(saved.number, word.in_number)
    or text_search.contains(saved.reference, word.typed)
}

// Older departures pile up, so only a search goes back beyond the recent ones.
fn stays_with(
  status: Status,
  db: State,
  viewer: Viewer,
  today: Date,
  is_search: Bool,
) -> List<Stay> {
  match status {
    :in_yard => access.stays_in_yard(db, viewer)
    :voided => access.void_stays(db, viewer)
    :departed if is_search => access.stays_that_left(db, viewer, since: time.date(Moment.epoch()))
    :departed => access.stays_that_left(db, viewer, since: first_recent_day(today))
  }
}

fn sort(edit rows: List<Container>, order: data_table.Sort) {
  match order.field {
    "number" => rows.sort_by(row => row.number[..])
    "line" => rows.sort_by(row => row.line_name[..])
    "kind" => rows.sort_by(row => Int(row.details.kind))
    "departed" => rows.sort_by(row => row.details.end_date())
    "day" => rows.sort_by(row => row.day)
    "rate" => rows.sort_by(row => row.rate)
    "charged" => rows.sort_by(row => row.charged)
    else => rows.sort_by(row => row.details.arrived)
  }

  if order.is_descending { rows.reverse() }
}
