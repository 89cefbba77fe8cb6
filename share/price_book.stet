// The published editions, and what they charge for each day of a stay.
import fields
import json { Json }
import time { Date }
import ./dates { shifted }
import ./money { Sgd }
import ./tariff { Kind, Schedule }

pub type Title = Text
  where not it.is_blank() and it.char_count() <= 60, "Enter a title of up to 60 characters."

// What an edition does to the containers that arrived before it starts.
pub type Transition = keep | switch | switch_with_free_days

pub data Edition { title: Title, starts: Date, transition: Transition, schedule: Schedule }

// The editions are oldest first, and are numbered from 1.
pub data PriceBook { editions: List<Edition> = [] }
  where every later in 0..editions.size {
    every earlier in 0..later { editions[earlier].starts < editions[later].starts }
  }

// All of the book is published, so it's sent to the page just as it's saved.
pub PriceBook is Json

pub fn PriceBook.followed_by(take self, next: Edition) -> PriceBook {
  require @editions.all(edition => edition.starts < next.starts)

  PriceBook { editions: @editions + [next] }
}

pub spec fn PriceBook.is_next_after(self, earlier: PriceBook) -> Bool {
  @editions.last() is some(added) and @editions == earlier.editions + [added]
}

// One day of a stay. `day` is 1 on the day of arrival, and `edition` is an edition's number.
pub data DayCharge { key date: Date, day: Int, edition: Int, amount: Sgd }

pub DayCharge is fields.Fields

// Whether a container that arrives on this date has a price.
pub fn PriceBook.covers(self, date: Date) -> Bool {
  // Most guarantees require this, so they'd say nothing of a date that it wrongly left out.
  claim result == (@editions.first() is some(oldest) and oldest.starts <= date)

  @editions.any(edition => edition.starts <= date)
}

// This is also the number of the edition that a container gets if it arrives on `date`.
pub fn PriceBook.count_started(self, date: Date) -> Int {
  @editions.count(edition => edition.starts <= date)
}

// Returns the position of the newest edition that has reached this stay by `date`.
fn PriceBook.position_for(self, arrived: Date, date: Date) -> Int {
  require @covers(arrived)

  @editions.find_last_where(edition => {
    edition.starts <= arrived or (edition.transition is not :keep and edition.starts <= date)
  }) else never
}

// A stay's free days: those of the edition that it arrived under, or more if a switch passes them
// on while it's in the yard. Once it has paid for a day, it never gets another free one.
pub fn PriceBook.free_days(self, kind: Kind, arrived: Date, departed: Date? = none) -> Int {
  require @covers(arrived)

  // They run from the arrival for as long as each day is offered, without a gap.
  claim result >= 0 and every day in 1..=result { @offers_free(kind, arrived, departed, day) }
  claim not @offers_free(kind, arrived, departed, result + 1)

  position = @position_for(arrived, arrived)
  var days: Int = @editions[position].schedule.tariff(kind).free_days
  for later in position + 1..@editions.size {
    edition = @editions[later]
    if edition.transition is not :switch_with_free_days { continue }
    has_left = departed is some(left) and left < edition.starts
    has_paid = time.days_between(arrived, edition.starts) > days
    if has_left or has_paid { break }
    days = max(days, edition.schedule.tariff(kind).free_days)
  }

  days
}

// Whether this day of a stay is among the free days of the edition that it arrived under, or of a
// switch that passes them on, and that has started by that day and before the container left.
pub spec fn PriceBook.offers_free(
  self,
  kind: Kind,
  arrived: Date,
  departed: Date?,
  day: Int,
) -> Bool {
  any i, edition in @editions {
    day <= edition.schedule.tariff(kind).free_days
      and if edition.starts <= arrived {
        i + 1 == @editions.size or arrived < @editions[i + 1].starts
      } else {
        edition.transition is :switch_with_free_days
          and time.days_between(arrived, edition.starts) < day
          and edition.starts <= (departed else edition.starts)
      }
  }
}

pub fn PriceBook.charge_on(self, kind: Kind, arrived: Date, date: Date) -> DayCharge {
  require @covers(arrived)

  @charge_given(@free_days(kind, arrived), kind, arrived, date)
}

// This lets a run of days share the work of finding the stay's free days.
fn PriceBook.charge_given(self, free: Int, kind: Kind, arrived: Date, date: Date) -> DayCharge {
  require @covers(arrived)

  day = time.days_between(arrived, date) + 1
  position = @position_for(arrived, date)
  amount: Sgd = if day <= free { 0 } else { @editions[position].schedule.tariff(kind).rate_on(day) }
  DayCharge { date, day, edition: position + 1, amount }
}

// Prices every day from the arrival to `last`, including both.
pub fn PriceBook.charges(self, kind: Kind, arrived: Date, last: Date) -> List<DayCharge> {
  require @covers(arrived)

  // No day is left out, and none is priced twice.
  claim result.size == max(0, time.days_between(arrived, last) + 1)
  claim every i, charge in result {
    time.days_between(arrived, charge.date) == i
      and charge == @charge_on(kind, arrived, charge.date)
  }

  free = @free_days(kind, arrived)
  arrived.through(last).map(date => @charge_given(free, kind, arrived, date))
}

pub fn PriceBook.cost_of(self, kind: Kind, arrived: Date, dates: [Date]) -> Sgd {
  require @covers(arrived)
  claim result == dates.sum(date => @charge_on(kind, arrived, date).amount)

  free = @free_days(kind, arrived)
  dates.sum(date => @charge_given(free, kind, arrived, date).amount)
}

// Whether this day of a stay has another amount in `drafted`. Its edition doesn't matter.
pub spec fn PriceBook.differs_on(
  self,
  drafted: PriceBook,
  kind: Kind,
  arrived: Date,
  date: Date,
) -> Bool {
  @covers(arrived)
    and arrived <= date
    and @charge_on(kind, arrived, date).amount != drafted.charge_on(kind, arrived, date).amount
}

// The first date on which the edition that `drafted` adds changes an endless stay's amount.
pub fn PriceBook.first_change(self, drafted: PriceBook, kind: Kind, arrived: Date) -> Date? {
  require @covers(arrived)
  proved require drafted.is_next_after(self)
  claim if result is some(date) { @differs_on(drafted, kind, arrived, date) }
  claim every date: Date {
    if @differs_on(drafted, kind, arrived, date) { result is some(first) and first <= date }
  }

  // These only differ for a stay that arrives under the new edition, or gets its extra free days.
  (old_free, new_free) = (@free_days(kind, arrived), drafted.free_days(kind, arrived))
  if old_free != new_free { return shifted(arrived, min(old_free, new_free)) }

  // The books agree until this date, and after it neither moves the stay to another edition.
  starts = max(arrived, drafted.editions[@editions.size].starts)
  from = max(time.days_between(arrived, starts), old_free) + 1
  old_terms = @editions[@position_for(arrived, starts)].schedule.tariff(kind)
  new_terms = drafted.editions[drafted.position_for(arrived, starts)].schedule.tariff(kind)
  day = try old_terms.first_difference(new_terms, from)
  shifted(arrived, day - 1)
}

pub fn total(charges: [DayCharge]) -> Sgd { charges.sum(charge => charge.amount) }
