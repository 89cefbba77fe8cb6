// One container's charges, day by day.
import time { Date }
import server/backend { Now, User }
import ../share/dates { in_singapore, shifted }
import ../share/itemized { are_consecutive }
import ../share/periods { last_day_to_estimate }
import ../share/price_book { DayCharge }
import ./access
import ./containers { Container }
import ./history
import ./state { State }

// `days` runs from the arrival to `last`, which is the real departure or else the supposed one.
pub data Estimate {
  container: Container,
  today: Date,
  last: Date,
  days: List<DayCharge>,
  history: List<history.Entry>,
}

// `leaves` supposes a departure, from today to a year ahead. Without it, that's in a week.
export query for_stay(user: User, now: Now, db: State, reference: Text, leaves: Date?) -> Estimate {
  claim if succeeds {
    db.stay_at(reference) is some(asked) and result.days == asked.charges(db.book, result.last)
  }

  // No day that has been charged is left out, and a departure that's in range is the one supposed.
  claim if succeeds and db.stay_at(reference) is some(asked) {
    if asked.details.departed is some(left) {
      result.last == left
    } else {
      result.last >= in_singapore(now)
        and if leaves is some(chosen) and 0 <= time.days_between(in_singapore(now), chosen) <= 366 {
          result.last == chosen
        }
    }
  }

  // The page itemizes these days, and `itemize` claims the most about consecutive ones.
  claim if succeeds { are_consecutive(result.days) }

  saved = access.one_stay(db, access.viewer_for(db, user), reference)
  today = in_singapore(now)
  supposed = max(today, min(leaves else shifted(today, 7), last_day_to_estimate(today)))
  last = saved.details.departed else supposed
  Estimate {
    container: containers.describe(db, saved, today),
    today,
    last,
    days: saved.charges(db.book, last),
    history: history.newest_first(db, saved.history),
  }
}
