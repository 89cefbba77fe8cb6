// A slow, plain terminal, written from SPEC.md and NOTES.md. It uses the app's records but none of
// its functions, so that a slip in one of those can't be in both. drawn_yards.tests compares the
// two.
import time { Date }
import ../share/money { Sgd }
import ../share/price_book { DayCharge, Edition }
import ../share/tariff { Kind, Tariff }
import ./impact { FutureEffect, LineEffect, YardEffect }

pub data PlainStay {
  reference: Text,
  line: Text,
  number: Text,
  kind: Kind,
  arrived: Date,
  departed: Date? = none,
  is_void: Bool = false,
}

// `dates_left` are those that the clock has shown before, and that haven't been forgotten.
pub data PlainYard {
  today: Date,
  dates_left: List<Date> = [],
  editions: List<Edition>,
  stays: List<PlainStay> = [],
}

pub fn PlainYard.set_clock(edit self, date: Date) {
  @dates_left.push(@today)
  if @dates_left.any(left => left > plus(date, 30)) { @dates_left.clear() }
  @today = date
}

pub fn plus(date: Date, days: Int) -> Date { date.plus_days(days) else never }

fn tariff_in(edition: Edition, kind: Kind) -> Tariff {
  schedule = edition.schedule
  copy [schedule.dry_20, schedule.dry_40, schedule.reefer, schedule.dangerous][Int(kind)]
}

// Lives through a stay a day at a time, until it leaves or `last` is over.
pub fn PlainYard.days_of(self, stay: PlainStay, last: Date) -> List<DayCharge> {
  if stay.is_void { return [] }
  var terms = @editions.count(edition => edition.starts <= stay.arrived) - 1
  var free_days_left: Int = tariff_in(@editions[terms], stay.kind).free_days
  var days = List<DayCharge>()
  for date in stay.arrived.through(last) {
    for i, edition in @editions {
      if edition.starts != date or edition.transition is :keep { continue }
      terms = i
      if edition.transition is :switch_with_free_days and days.all(it => it.amount == 0) {
        offered = tariff_in(edition, stay.kind).free_days
        if offered > days.size + free_days_left { free_days_left = offered - days.size }
      }
    }

    (day, tariff) = (days.size + 1, tariff_in(@editions[terms], stay.kind))
    var amount: Sgd = tariff.first_rate
    for step in tariff.steps {
      if day >= step.from_day { amount = step.rate }
    }

    if free_days_left > 0 {
      free_days_left -= 1
      amount = 0
    }

    days.push(DayCharge { date, day, edition: terms + 1, amount })
    if stay.departed == date { break }
  }

  days
}

// No stay has over 90 free days. One that has left only knows of the editions that it was here for.
pub fn PlainYard.free_days_of(self, stay: PlainStay) -> Int {
  known = @editions.filter(edition => edition.starts <= (stay.departed else edition.starts))
  (yard, unending) = (PlainYard { ..self, editions: known }, PlainStay { ..stay, departed: none })
  yard.days_of(unending, plus(stay.arrived, 90)).count(day => day.amount == 0)
}

// The line's stays, without the void ones.
pub fn PlainYard.stays_of(self, line: Str) -> List<PlainStay> {
  @stays.filter(stay => stay.line == line and not stay.is_void)
}

pub fn PlainYard.in_yard(self, line: Str) -> List<PlainStay> {
  @stays_of(line).filter(stay => stay.departed is none)
}

pub fn PlainYard.lately_left(self, line: Str) -> List<PlainStay> {
  @stays_of(line).filter(stay => stay.departed is some(left) and left.through(@today).size <= 90)
}

// Whether a stay may be added, or replace the one that has its reference.
pub fn PlainYard.allows(self, stay: PlainStay) -> Bool {
  last = stay.departed else @today
  first = @editions.first() else return false
  if stay.is_void or not (first.starts <= stay.arrived <= last <= @today) { return false }
  @stays.all(other => {
    other.is_void
      or other.number != stay.number
      or other.reference == stay.reference
      or not (@busy_days(stay).has(other.arrived) or @busy_days(other).has(stay.arrived))
  })
}

// The days on which this stay's container can't arrive again.
fn PlainYard.busy_days(self, stay: PlainStay) -> List<Date> {
  stay.arrived.through(stay.departed else @today)
    .filter(date => date == stay.arrived or date != stay.departed)
}

fn PlainYard.is_still_to_come(self, date: Date) -> Bool {
  date > @today and @dates_left.all(left => date > left)
}

pub fn PlainYard.may_publish(self, next: Edition) -> Bool {
  if @editions.is_empty() { return next.starts >= plus(@today, -366) }
  @is_still_to_come(next.starts) and @editions.all(edition => edition.starts < next.starts)
}

pub fn PlainYard.may_withdraw(self) -> Bool {
  @editions.last() is some(newest) and (@stays.is_empty() or @is_still_to_come(newest.starts))
}

// ## Previews

pub fn PlainYard.with_edition(self, next: Edition) -> PlainYard {
  PlainYard { ..self, editions: @editions + [next] }
}

fn PlainYard.cost(self, stays: [PlainStay], first: Date, days: Int) -> Sgd {
  stays
    .flat_map(stay => @days_of(stay, plus(first, days - 1)))
    .filter(day => day.date >= first)
    .sum(day => day.amount)
}

pub fn PlainYard.effect_on(self, stays: [PlainStay], next: Edition, days: Int) -> YardEffect {
  kept = @cost(stays, next.starts, days)
  var switching = copy next
  if next.transition is not :switch_with_free_days { switching.transition = :switch }
  switched = @with_edition(switching).cost(stays, next.starts, days)
  YardEffect { kept, switched, change: @with_edition(next).cost(stays, next.starts, days) - kept }
}

pub fn PlainYard.line_effect(self, code: Str, name: Str, next: Edition, days: Int) -> LineEffect {
  (in_yard, left) = (@in_yard(code), @lately_left(code))
  current = @cost_afresh(left)
  future = FutureEffect {
    stays: left.size,
    current,
    change: @with_edition(next).cost_afresh(left) - current,
  }

  LineEffect {
    code,
    name,
    in_yard: in_yard.size,
    yard: @effect_on(in_yard, next, days),
    first_change: in_yard.flat_map(stay => @changed_dates(stay, next)).min(),
    future,
  }
}

// No rate starts after a stay's day 365, so every day after these is like the last.
fn PlainYard.changed_dates(self, stay: PlainStay, next: Edition) -> List<Date> {
  last = plus(max(stay.arrived, next.starts), 365)
  drafted = @with_edition(next).days_of(stay, last)
  @days_of(stay, last).filter(it => it.amount != drafted[it.day - 1].amount).map(it => it.date)
}

// What stays as long as these would cost if they began with the newest edition.
fn PlainYard.cost_afresh(self, stays: [PlainStay]) -> Sgd {
  stays.sum(stay => {
    arrived = @editions.last()?.starts else never
    length = stay.arrived.through(stay.departed else never).size
    @cost([PlainStay { ..stay, arrived, departed: none }], arrived, length)
  })
}
