// The state of the yard today, over the lines that someone may see.
import fields
import time { Date }
import server/backend { Now, User }
import ../share/dates { in_singapore, shifted }
import ../share/money { Sgd }
import ../share/price_book { DayCharge }
import ./access
import ./containers { Container }
import ./state { State }
import ./statements

// `so_far` is for the containers in the yard, and `this_month` includes those that have left.
pub data LineTotals {
  code: Text,
  name: Text,
  in_yard: Int,
  still_free: Int,
  today: Sgd,
  so_far: Sgd,
  this_month: Sgd,
}

pub LineTotals is fields.Fields

// The next day on which a container costs more than it does today.
pub data Rise { container: Container, next: DayCharge }

// `rises` has the soonest few of the `rise_count` that come in the next three days.
pub data Overview {
  today: Date,
  lines: List<LineTotals>,
  rises: List<Rise>,
  rise_count: Int,
  costliest: List<Container>,
}

const few = 6

export query get(user: User, now: Now, db: State) -> Overview {
  (viewer, today) = (access.viewer_for(db, user), in_singapore(now))
  var in_yard = access.stays_in_yard(db, viewer).map(it => containers.describe(db, it, today))
  lines = access.line_codes(db, viewer).map(code => {
    own = in_yard.filter(it => it.line == code)
    LineTotals {
      code,
      name: db.line_name(code),
      in_yard: own.size,
      still_free: own.count(it => it.rate == 0),
      today: own.sum(it => it.rate),
      so_far: own.sum(it => it.charged),
      this_month: statements.rows_between(db, viewer, code, today.with_day(1), today)
        .sum(row => row.item.amount),
    }
  })

  var rises = in_yard.filter_map(it => coming_rise(db, it, today))
  rise_count = rises.size
  rises.sort_by(it => (it.next.date, it.container.rate - it.next.amount))
  rises.truncate(few)

  in_yard.retain(it => it.charged > 0)
  in_yard.sort_by(it => -it.charged)
  in_yard.truncate(few)
  Overview { today, lines, rises, rise_count, costliest: in_yard }
}

fn coming_rise(db: State, container: Container, today: Date) -> Rise? {
  for ahead in 1..=3 {
    next =
      db.book.charge_on(container.details.kind, container.details.arrived, shifted(today, ahead))
    if next.amount > container.rate { return Rise { container, next } }
  }

  none
}
