// What a draft would do to each customer. It's priced by the same code as a published edition.
import calls
import fields
import time { Date }
import server/backend { Now, Staff }
import ../share/dates { in_singapore, shifted }
import ../share/money { Sgd }
import ../share/periods { first_recent_day }
import ../share/price_book { DayCharge, Edition, PriceBook, Transition, total }
import ../share/tariff { Kind }
import ./access
import ./editions { hash_of, obstacle }
import ./state { State }
import ./stay { Details, Stay }

// How many days a preview covers, from the draft's starting date.
pub type Horizon = Int where 1 <= it <= 90

// What containers in the yard would pay over those days: with the book as it is, if they switched,
// and how much more with the draft as it's written. The switch is a plain one unless the draft
// passes on extra free days.
pub data YardEffect { kept: Sgd, switched: Sgd, change: Sgd }

pub data ContainerEffect {
  reference: Text,
  number: Text,
  line_name: Text,
  kind: Kind,
  day_at_start: Int,
  yard: YardEffect,
}

pub ContainerEffect is fields.Fields

// A guess at future stays, from pricing the recent ones afresh. `current` is their cost under
// the newest edition.
pub data FutureEffect { stays: Int, current: Sgd, change: Sgd }

// `first_change` is none if the draft never changes an amount for the containers in the yard.
pub data LineEffect {
  code: Text,
  name: Text,
  in_yard: Int,
  yard: YardEffect,
  first_change: Date?,
  future: FutureEffect,
}

pub LineEffect is fields.Fields

// A draft, and what it would do to each line if it were added to `book`.
pub data Proposal {
  book: PriceBook,
  book_hash: Text,
  edition: Edition,
  days: Horizon,
  lines: List<LineEffect>,
}

pub type Preview =
  | ready(proposal: Proposal, containers: List<ContainerEffect>)
  | blocked(reason: Text)

export query preview(staff: Staff, now: Now, db: State, id: Text, days: Horizon) -> Preview {
  (edition, today, viewer) =
    (access.draft(db, staff, id).edition, in_singapore(now), access.as_staff(staff))
  if obstacle(db, edition.starts, today) is some(found) { return :blocked(found.explained()) }

  trial = Trial(db.book, edition, days)
  var lines = List<LineEffect>(), containers = List<ContainerEffect>()
  for code in access.line_codes(db, viewer) {
    (name, stays) =
      (db.line_name(code), access.stays_of_line(db, viewer, code, since: first_recent_day(today)))
    staying = stays.filter(it => it.details.departed is none)
    in_yard = staying.map(it => trial.effect_on(it, name))
    future = future_effect(db.book, edition, stays)
    lines.push(LineEffect {
      code,
      name,
      in_yard: in_yard.size,
      yard: sum_of(in_yard),
      first_change: trial.first_change(staying),
      future,
    })

    containers.append(in_yard)
  }

  :ready(Proposal { book: db.book, book_hash: hash_of(db.book), edition, days, lines }, containers)
}

// One container's whole stay, to the end of the preview, without the draft and with it.
pub data StayPreview { today: Date, current: List<DayCharge>, drafted: List<DayCharge> }

export query on_stay(
  staff: Staff,
  now: Now,
  db: State,
  id: Text,
  days: Horizon,
  reference: Text,
) -> StayPreview {
  (edition, today) = (access.draft(db, staff, id).edition, in_singapore(now))
  if obstacle(db, edition.starts, today) is some(found) { fail calls.invalid(found.explained()) }

  (trial, saved) =
    (Trial(db.book, edition, days), access.one_stay(db, access.as_staff(staff), reference))
  StayPreview {
    today,
    current: saved.charges(trial.current, trial.last),
    drafted: saved.charges(trial.drafted, trial.last),
  }
}

// The books that a preview compares, and the days that it compares them over.
type Trial { current: PriceBook, drafted: PriceBook, switched: PriceBook, first: Date, last: Date }
  claim @drafted.is_next_after(@current)

fn Trial.new(book: PriceBook, edition: Edition, days: Horizon) -> Trial {
  switch: Transition = if edition.transition is :keep { :switch } else { edition.transition }
  Trial {
    current: book,
    drafted: book.followed_by(edition),
    switched: book.followed_by(Edition { ..edition, transition: switch }),
    first: edition.starts,
    last: shifted(edition.starts, days - 1),
  }
}

fn Trial.cost(self, book: PriceBook, details: Details) -> Sgd {
  book.cost_of(details.kind, details.arrived, @first.through(@last))
}

fn Trial.effect_on(self, saved: Stay, line_name: Str) -> ContainerEffect {
  Stay { reference, number, details, .. } = saved
  kept = @cost(@current, details)
  ContainerEffect {
    reference,
    number,
    line_name,
    kind: details.kind,
    day_at_start: time.days_between(details.arrived, @first) + 1,
    yard: YardEffect {
      kept,
      switched: @cost(@switched, details),
      change: @cost(@drafted, details) - kept,
    },
  }
}

spec fn Trial.changes_amount(self, details: Details, date: Date) -> Bool {
  @current.differs_on(@drafted, details.kind, details.arrived, date)
}

// This supposes that the containers stay for ever.
fn Trial.first_change(self, stays: [Stay]) -> Date? {
  claim if result is some(date) {
    any saved in stays { @changes_amount(saved.details, date) }
  }

  // No amount changes before the date that's given, and none at all if there's no date.
  claim every saved in stays {
    every date: Date {
      if @changes_amount(saved.details, date) { result is some(given) and given <= date }
    }
  }

  var earliest: Date? = none
  for Stay { details, .. } in stays {
    date = @current.first_change(@drafted, details.kind, details.arrived) else continue
    earliest = min(date, earliest else date)
  }

  earliest
}

fn sum_of(containers: [ContainerEffect]) -> YardEffect {
  YardEffect {
    kept: containers.sum(it => it.yard.kept),
    switched: containers.sum(it => it.yard.switched),
    change: containers.sum(it => it.yard.change),
  }
}

fn future_effect(book: PriceBook, edition: Edition, stays: [Stay]) -> FutureEffect {
  var effect = FutureEffect { stays: 0, current: 0, change: 0 }
  newest = book.editions.last() else return effect
  for Stay { details, .. } in stays {
    length = time.days_between(details.arrived, details.departed else continue) + 1
    current = newest.schedule.tariff(details.kind).price_of_stay(length)
    effect.stays += 1
    effect.current += current
    effect.change += edition.schedule.tariff(details.kind).price_of_stay(length) - current
  }

  effect
}
