// What a new edition can and can't do to a stay. `stet prove` shows each of these for every price
// book, container and day.
import time { Date }
import ./price_book { Edition, PriceBook }
import ./tariff { Kind }

// Whether two books differ only in editions that start after `today`. `State.rules` requires this
// of every change to a book that has been opened.
pub fn keeps_the_past(before: PriceBook, after: PriceBook, today: Date) -> Bool {
  has_started_editions_of(before, after, today) and has_started_editions_of(after, before, today)
}

fn has_started_editions_of(book: PriceBook, other: PriceBook, today: Date) -> Bool {
  every i, edition in other.editions { edition.starts > today or book.editions.get(i) == edition }
}

pub proof fn the_past_is_never_repriced(
  before: PriceBook,
  after: PriceBook,
  today: Date,
  kind: Kind,
  arrived: Date,
  date: Date,
) {
  require keeps_the_past(before, after, today)
  require before.covers(arrived) and arrived <= date <= today
  claim after.covers(arrived)
    and after.charge_on(kind, arrived, date) == before.charge_on(kind, arrived, date)
}

// The edition at `position` is the one that was in force when the container arrived.
pub proof fn free_days_are_those_given_on_arrival(
  book: PriceBook,
  position: Int,
  kind: Kind,
  arrived: Date,
  date: Date,
) {
  require 0 <= position < book.editions.size and book.editions[position].starts <= arrived
  require position + 1 == book.editions.size or arrived < book.editions[position + 1].starts
  claim book.charge_on(kind, arrived, arrived).edition == position + 1
  claim (book.charge_on(kind, arrived, date).amount == 0)
    == (time.days_between(arrived, date) < book.editions[position].schedule.tariff(kind).free_days)
}

// This covers the days that are still to come, too.
pub proof fn a_stay_keeps_its_free_days(
  before: PriceBook,
  after: PriceBook,
  today: Date,
  kind: Kind,
  arrived: Date,
  date: Date,
) {
  require keeps_the_past(before, after, today)
  require before.covers(arrived) and arrived <= today
  claim after.covers(arrived)
    and (after.charge_on(kind, arrived, date).amount == 0)
      == (before.charge_on(kind, arrived, date).amount == 0)
}

pub proof fn no_free_day_follows_a_paid_one(
  book: PriceBook,
  kind: Kind,
  arrived: Date,
  paid: Date,
  later: Date,
) {
  require book.covers(arrived) and paid <= later
  require book.charge_on(kind, arrived, paid).amount > 0
  claim book.charge_on(kind, arrived, later).amount > 0
}

pub proof fn a_day_is_priced_by_the_edition_that_it_names(
  book: PriceBook,
  kind: Kind,
  arrived: Date,
  date: Date,
) {
  require book.covers(arrived) and arrived <= date

  spec charge = book.charge_on(kind, arrived, date)
  claim charge.day == time.days_between(arrived, date) + 1
  claim book.editions.get(charge.edition - 1) is some(named)
    and named.starts <= date
    and (charge.amount == 0 or charge.amount == named.schedule.tariff(kind).rate_on(charge.day))
}

// Whether an edition has taken over a stay by `date`. One that keeps old terms takes only those
// that arrive once it has started, and one that switches takes every stay from its starting date.
spec fn has_taken_over(edition: Edition, arrived: Date, date: Date) -> Bool {
  match edition.transition {
    :keep => edition.starts <= arrived
    :switch | :switch_with_free_days => edition.starts <= date
  }
}

// This settles each day's edition, in any mix of keeps and switches.
pub proof fn an_edition_prices_a_stay_until_a_later_one_takes_over(
  book: PriceBook,
  position: Int,
  kind: Kind,
  arrived: Date,
  date: Date,
) {
  require book.covers(arrived) and arrived <= date and 0 <= position < book.editions.size

  spec edition = book.editions[position]
  claim (book.charge_on(kind, arrived, date).edition == position + 1)
    == (has_taken_over(edition, arrived, date) and every other in book.editions {
      other.starts <= edition.starts or not has_taken_over(other, arrived, date)
    })
}

// A stay never goes back to older terms, and only a switch that starts meanwhile gives it new ones.
pub proof fn a_stay_changes_edition_only_when_a_switch_starts(
  book: PriceBook,
  kind: Kind,
  arrived: Date,
  date: Date,
  later: Date,
) {
  require book.covers(arrived) and arrived <= date <= later

  spec was = book.charge_on(kind, arrived, date).edition
  spec now = book.charge_on(kind, arrived, later).edition
  claim was <= now
  claim if was != now {
    book.editions[now - 1].transition is :switch and date < book.editions[now - 1].starts <= later
  }
}

// The price book's screen, and a preview's guess at future stays, use `price_on`.
pub proof fn a_stay_on_its_first_terms_pays_the_listed_price(
  book: PriceBook,
  kind: Kind,
  arrived: Date,
  date: Date,
) {
  require book.covers(arrived) and arrived <= date

  spec charge = book.charge_on(kind, arrived, date)
  claim if charge.edition == book.charge_on(kind, arrived, arrived).edition {
    charge.amount == book.editions[charge.edition - 1].schedule.tariff(kind).price_on(charge.day)
  }
}

pub proof fn kept_terms_never_change(
  before: PriceBook,
  after: PriceBook,
  kind: Kind,
  arrived: Date,
  date: Date,
) {
  require before.covers(arrived)
  require after.editions.last() is some(added)
    and after.editions == before.editions + [added]
    and added.transition is :keep
    and arrived < added.starts
  claim after.covers(arrived)
    and after.charge_on(kind, arrived, date) == before.charge_on(kind, arrived, date)
}

pub proof fn a_switch_reaches_every_stay(book: PriceBook, kind: Kind, arrived: Date, date: Date) {
  require book.covers(arrived)
  require book.editions.last() is some(newest)
    and newest.transition is :switch
    and newest.starts <= date
  claim book.charge_on(kind, arrived, date).edition == book.editions.size
}
