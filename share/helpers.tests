// Dates and editions for any test.
import time { Date }
import ./money { Sgd }
import ./price_book { Edition, Title, Transition }
import ./tariff { FreeDays, Schedule, Step, Tariff }

pub fn on(date: Str) -> Date { Date.parse(date) else panic("that isn't a date") }

// The rate doubles on day 7, and again on day 11.
fn doubling(free_days: FreeDays, rate: Sgd) -> Tariff {
  Tariff {
    free_days,
    first_rate: rate,
    steps: [Step { from_day: 7, rate: rate * 2 }, Step { from_day: 11, rate: rate * 4 }],
  }
}

// A 20 ft container begins at `rate`, and the other kinds at two, three and five times that.
pub fn edition(
  title: Title,
  starts: Str,
  transition: Transition,
  free_days: FreeDays,
  rate: Sgd,
) -> Edition {
  schedule = Schedule {
    dry_20: doubling(free_days, rate),
    dry_40: doubling(free_days, rate * 2),
    reefer: doubling(free_days, rate * 3),
    dangerous: doubling(free_days, rate * 5),
  }

  Edition { title, starts: on(starts), transition, schedule }
}

pub fn opening_edition() -> Edition { edition("Opening rates", "2027-01-01", :keep, 3, 10) }

// Every kind has five free days, and then pays `rate` until the first of `steps`.
pub fn flat(starts: Str, transition: Transition, rate: Sgd, steps: List<Step> = []) -> Edition {
  prices = Tariff { free_days: 5, first_rate: rate, steps }
  schedule = Schedule { dry_20: prices, dry_40: prices, reefer: prices, dangerous: prices }
  Edition { title: "Flat", starts: on(starts), transition, schedule }
}
