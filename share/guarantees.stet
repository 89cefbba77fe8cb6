// What a new edition can and can't do to a stay. `stet prove` shows each of these for every price
// book, container and day.
import time { Date }
import ./price_book { Edition, PriceBook }
import ./tariff { Kind }

// Whether two books differ only in editions that start after `today`. `State.rules` requires this
// of every change to a book that has been opened.
pub fn keeps_the_past(before: PriceBook, after: PriceBook, today: Date) -> Bool {
  has_started_editions_of(before, after, today) and has_started_editions_of(after, before, today)
}

fn has_started_editions_of(book: PriceBook, other: PriceBook, today: Date) -> Bool {
  every i, edition in other.editions { edition.starts > today or book.editions.get(i) == edition }
}

pub proof fn the_past_is_never_repriced(
  before: PriceBook,
  after: PriceBook,
  today: Date,
  kind: Kind,
  arrived: Date,
  date: Date,
) {
  require keeps_the_past(before, after, today)
  require before.covers(arrived) and arrived <= date <= today
  claim after.covers(arrived)
    and after.charge_on(kind, arrived, date) == before.charge_on(kind, arrived, date)

  free_days_carry_over(before, after, today, kind, arrived)
  free_days_carry_over(after, before, today, kind, arrived)
}

// The only free days that a change can take back are those of a switch that hasn't started.
proof fn free_days_carry_over(
  before: PriceBook,
  after: PriceBook,
  today: Date,
  kind: Kind,
  arrived: Date,
) {
  require keeps_the_past(before, after, today)
  require before.covers(arrived) and after.covers(arrived) and arrived <= today

  spec kept = after.free_days(kind, arrived)
  claim if kept < before.free_days(kind, arrived) {
    time.days_between(arrived, today) < kept and not passes_none_on_after(before, today)
  }

  if kept < before.free_days(kind, arrived) {
    prove before.offers_free(kind, arrived, none, kept + 1)
  }
}

// The edition at `position` is the one that was in force when the container arrived.
pub proof fn free_days_are_those_given_on_arrival_unless_a_switch_adds_more(
  book: PriceBook,
  position: Int,
  kind: Kind,
  arrived: Date,
  date: Date,
) {
  require 0 <= position < book.editions.size and book.editions[position].starts <= arrived
  require position + 1 == book.editions.size or arrived < book.editions[position + 1].starts

  spec is_free = book.charge_on(kind, arrived, date).amount == 0
  spec was_given =
    time.days_between(arrived, date) < book.editions[position].schedule.tariff(kind).free_days
  claim book.charge_on(kind, arrived, arrived).edition == position + 1
  claim if was_given { is_free }
  claim if passes_none_on_after(book, arrived) { is_free == was_given }
}

spec fn passes_none_on_after(book: PriceBook, date: Date) -> Bool {
  every edition in book.editions {
    edition.starts <= date or edition.transition is not :switch_with_free_days
  }
}

// This covers the days that are still to come, too. Only a switch that passes on extra free days,
// and hasn't started, can be published to add some or withdrawn to take them back.
pub proof fn a_stay_keeps_its_free_days(
  before: PriceBook,
  after: PriceBook,
  today: Date,
  kind: Kind,
  arrived: Date,
  date: Date,
) {
  require keeps_the_past(before, after, today)
  require before.covers(arrived) and arrived <= today
  claim after.covers(arrived)
  claim if passes_none_on_after(before, today)
      and before.charge_on(kind, arrived, date).amount == 0 {
    after.charge_on(kind, arrived, date).amount == 0
  }

  claim if passes_none_on_after(after, today) and before.charge_on(kind, arrived, date).amount > 0 {
    after.charge_on(kind, arrived, date).amount > 0
  }

  free_days_carry_over(before, after, today, kind, arrived)
  free_days_carry_over(after, before, today, kind, arrived)
}

pub proof fn no_switch_takes_a_free_day_away(
  before: PriceBook,
  after: PriceBook,
  kind: Kind,
  arrived: Date,
  date: Date,
) {
  require before.covers(arrived) and after.is_next_after(before)
  require arrived < after.editions[before.editions.size].starts
  require before.charge_on(kind, arrived, date).amount == 0
  claim after.charge_on(kind, arrived, date).amount == 0

  one_more_edition(before, after, kind, arrived, none)
}

// Free days end at the first day that isn't offered, so the steps look for it in the other book.
proof fn one_more_edition(
  before: PriceBook,
  after: PriceBook,
  kind: Kind,
  arrived: Date,
  departed: Date?,
) {
  require before.covers(arrived) and after.is_next_after(before)
  require arrived < after.editions[before.editions.size].starts

  spec added = after.editions[before.editions.size]
  spec own = before.free_days(kind, arrived, departed: departed)
  spec now = after.free_days(kind, arrived, departed: departed)
  spec gets_extra = added.transition is :switch_with_free_days
    and added.starts <= (departed else added.starts)
    and time.days_between(arrived, added.starts) <= own
  claim now == if gets_extra { max(own, added.schedule.tariff(kind).free_days) } else { own }

  if now < own { prove before.offers_free(kind, arrived, departed, now + 1) }
  if own < now {
    prove after.offers_free(kind, arrived, departed, own + 1)
    prove after.offers_free(kind, arrived, departed, now)
  }
}

// This settles a stay's free days an edition at a time. `eve` is the day before the new one starts.
pub proof fn extra_free_days_go_to_a_stay_that_is_here_and_has_not_paid(
  before: PriceBook,
  after: PriceBook,
  kind: Kind,
  arrived: Date,
  departed: Date?,
  eve: Date,
) {
  require before.covers(arrived) and after.is_next_after(before)
  require arrived <= eve
    and time.days_between(eve, after.editions[before.editions.size].starts) == 1

  spec added = after.editions[before.editions.size]
  spec own = before.free_days(kind, arrived, departed: departed)
  spec gets_extra = added.transition is :switch_with_free_days
    and added.starts <= (departed else added.starts)
    and before.charge_on(kind, arrived, eve).amount == 0
  claim after.free_days(kind, arrived, departed: departed)
    == if gets_extra { max(own, added.schedule.tariff(kind).free_days) } else { own }

  one_more_edition(before, after, kind, arrived, departed)
  if added.starts <= (departed else added.starts) {
    the_free_days_shown_are_those_not_charged(before, kind, arrived, departed, eve)
  }
}

// A container's screen shows `free_days`.
pub proof fn the_free_days_shown_are_those_not_charged(
  book: PriceBook,
  kind: Kind,
  arrived: Date,
  departed: Date?,
  date: Date,
) {
  require book.covers(arrived) and arrived <= date <= (departed else date)
  claim (book.charge_on(kind, arrived, date).amount == 0)
    == (time.days_between(arrived, date) < book.free_days(kind, arrived, departed: departed))

  spec shown = book.free_days(kind, arrived, departed: departed)
  spec endless = book.free_days(kind, arrived)
  if shown < endless { prove book.offers_free(kind, arrived, none, shown + 1) }
  if endless < shown { prove book.offers_free(kind, arrived, departed, endless + 1) }
}

pub proof fn no_free_day_follows_a_paid_one(
  book: PriceBook,
  kind: Kind,
  arrived: Date,
  paid: Date,
  later: Date,
) {
  require book.covers(arrived) and paid <= later
  require book.charge_on(kind, arrived, paid).amount > 0
  claim book.charge_on(kind, arrived, later).amount > 0
}

pub proof fn a_day_is_priced_by_the_edition_that_it_names(
  book: PriceBook,
  kind: Kind,
  arrived: Date,
  date: Date,
) {
  require book.covers(arrived) and arrived <= date

  spec charge = book.charge_on(kind, arrived, date)
  claim charge.day == time.days_between(arrived, date) + 1
  claim book.editions.get(charge.edition - 1) is some(named)
    and named.starts <= date
    and (charge.amount == 0 or charge.amount == named.schedule.tariff(kind).rate_on(charge.day))
}

// Whether an edition has taken over a stay by `date`. One that keeps old terms takes only those
// that arrive once it has started, and one that switches takes every stay from its starting date.
spec fn has_taken_over(edition: Edition, arrived: Date, date: Date) -> Bool {
  match edition.transition {
    :keep => edition.starts <= arrived
    :switch | :switch_with_free_days => edition.starts <= date
  }
}

// This settles each day's edition, in any mix of keeps and switches.
pub proof fn an_edition_prices_a_stay_until_a_later_one_takes_over(
  book: PriceBook,
  position: Int,
  kind: Kind,
  arrived: Date,
  date: Date,
) {
  require book.covers(arrived) and arrived <= date and 0 <= position < book.editions.size

  spec edition = book.editions[position]
  claim (book.charge_on(kind, arrived, date).edition == position + 1)
    == (has_taken_over(edition, arrived, date) and every other in book.editions {
      other.starts <= edition.starts or not has_taken_over(other, arrived, date)
    })
}

// A stay never goes back to older terms, and only a switch that starts meanwhile gives it new ones.
pub proof fn a_stay_changes_edition_only_when_a_switch_starts(
  book: PriceBook,
  kind: Kind,
  arrived: Date,
  date: Date,
  later: Date,
) {
  require book.covers(arrived) and arrived <= date <= later

  spec was = book.charge_on(kind, arrived, date).edition
  spec now = book.charge_on(kind, arrived, later).edition
  claim was <= now
  claim if was != now {
    book.editions[now - 1].transition is not :keep and date < book.editions[now - 1].starts <= later
  }
}

// The price book's screen, and a preview's guess at future stays, use `price_on`.
pub proof fn a_stay_on_its_first_terms_pays_the_listed_price(
  book: PriceBook,
  kind: Kind,
  arrived: Date,
  date: Date,
) {
  require book.covers(arrived) and arrived <= date

  spec charge = book.charge_on(kind, arrived, date)
  claim if charge.edition == book.charge_on(kind, arrived, arrived).edition {
    charge.amount == book.editions[charge.edition - 1].schedule.tariff(kind).price_on(charge.day)
  }

  spec listed = book.editions[charge.edition - 1].schedule.tariff(kind).free_days
  if listed < book.free_days(kind, arrived) {
    prove book.offers_free(kind, arrived, none, listed + 1)
  }
}

pub proof fn kept_terms_never_change(
  before: PriceBook,
  after: PriceBook,
  kind: Kind,
  arrived: Date,
  date: Date,
) {
  require before.covers(arrived)
  require after.editions.last() is some(added)
    and after.editions == before.editions + [added]
    and added.transition is :keep
    and arrived < added.starts
  claim after.covers(arrived)
    and after.charge_on(kind, arrived, date) == before.charge_on(kind, arrived, date)

  one_more_edition(before, after, kind, arrived, none)
}

pub proof fn a_switch_reaches_every_stay(book: PriceBook, kind: Kind, arrived: Date, date: Date) {
  require book.covers(arrived)
  require book.editions.last() is some(newest)
    and newest.transition is not :keep
    and newest.starts <= date
  claim book.charge_on(kind, arrived, date).edition == book.editions.size
}
