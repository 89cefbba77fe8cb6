// The price book, which everyone may read, and only a director may change.
import calls { Seen }
import codec
import json
import sha256
import time { Date }
import server/backend { Now, Staff, Tx, User }
import server/private_rows { Private }
import ../share/dates { in_singapore, written }
import ../share/price_book { Edition, PriceBook }
import ./access
import ./history
import ./roles { Role }
import ./state { Event, State }

export query book(_: User, db: State) -> PriceBook { db.book }

// The page asks for this, since its own clock may be wrong or in another zone.
export query today(_: User, now: Now) -> Date { in_singapore(now) }

// Why an edition can't start on some date.
pub type Obstacle = clock_behind(Date) | too_early | not_after(Date) | too_far

pub fn obstacle(db: State, starts: Date, date_today: Date) -> Obstacle? {
  spec is_to_come = db.charged_through(date_today) < starts
  claim (result is none)
    == (time.days_between(date_today, starts).abs() <= 366
      and db.book.editions.all(other => other.starts < starts and is_to_come))

  if time.days_between(date_today, starts).abs() > 366 { return :too_far }
  newest = try db.book.editions.last()
  if clock_obstacle(db, starts, date_today) is some(found) { return found }
  if starts <= date_today { return :too_early }
  if starts <= newest.starts { return :not_after(newest.starts) }
  none
}

fn clock_obstacle(db: State, starts: Date, date_today: Date) -> Obstacle? {
  latest = db.charged_through(date_today)
  if date_today < latest and starts <= latest { :clock_behind(latest) } else { none }
}

pub fn Obstacle.explained(self) -> Text {
  match self {
    :clock_behind(latest) => "The server's clock is behind. It has already run on {written(latest)}, so no edition that starts by then can be published or withdrawn."
    :too_early =>
      "It has to start tomorrow or later, since today and earlier days have already been priced."
    :not_after(date) => "It has to start after {written(date)}, when the newest edition does."
    :too_far => "It has to start within a year of today."
  }
}

// All that a director decides on: a draft, and the book that they saw it against. Its effect on the
// yard is left out, since every arrival changes that.
pub data Publication { book_hash: Text, edition: Edition }

// This stands for the book in a request, which the book itself could outgrow.
pub fn hash_of(prices: PriceBook) -> Text { codec.hex(sha256.sha256(json.encode(prices))) }

// Returns the new edition's number.
export mutation publish(
  staff: Staff,
  edit db: State,
  edit tx: Tx,
  id: Text,
  seen: Seen<Publication>,
) -> Int {
  claim if succeeds {
    db.book.editions == old db.book.editions + [seen.value.edition]
      and result == db.book.editions.size
  }

  // Nothing else stops a director, so no work at the gate can.
  claim succeeds
    == (staff.role >= Role.director.rank()
      and (old db).draft_at(id) == seen.value.edition
      and hash_of(old db.book) == seen.value.book_hash
      and obstacle(old db, seen.value.edition.starts, in_singapore(old tx.now)) is none)

  access.check_director(staff, "publish an edition")
  edition = access.draft(db, staff, id).edition
  if obstacle(db, edition.starts, in_singapore(tx.now)) is some(found) {
    fail calls.invalid(found.explained())
  }

  seen.check_unchanged(
    Publication { book_hash: hash_of(db.book), edition },
    message: "The draft or the price book has changed. Look it over, and publish again.",
  )
  db.book = db.book.followed_by(edition)
  db.drafts.remove(id)
  record(edit db, edit tx, "Published", db.book.editions.size, edition)
  db.book.editions.size
}

// Turns the newest edition back into a draft, whose id is returned.
export mutation withdraw(staff: Staff, edit db: State, edit tx: Tx, seen: Seen<Edition>) -> Text {
  claim if succeeds { db.book.editions + [seen.value] == old db.book.editions }

  // Until there's a stay, a director can always undo the newest edition.
  claim if staff.role >= Role.director.rank()
      and old db.stays.size() == 0
      and old db.book.editions.last() == seen.value {
    succeeds
  }

  access.check_director(staff, "withdraw an edition")
  var editions = copy db.book.editions
  newest = editions.pop() else fail calls.invalid("That edition has already been withdrawn.")
  seen.check_unchanged(newest, message: "That's no longer the newest edition.")
  if db.has_had_a_stay() { check_not_started(db, newest, in_singapore(tx.now)) }

  record(edit db, edit tx, "Withdrew", db.book.editions.size, newest)
  db.book = PriceBook { editions }
  id = tx.new_id()
  db.save_draft(tx, id, newest)
  id
}

fn check_not_started(db: State, edition: Edition, date_today: Date) {
  if clock_obstacle(db, edition.starts, date_today) is some(found) {
    fail calls.invalid(found.explained())
  }

  if edition.starts <= date_today {
    fail calls.invalid("That edition has started, so it can only be replaced by a new one.")
  }
}

fn record(edit db: State, edit tx: Tx, verb: Str, number: Int, edition: Edition) {
  what = "{verb} edition {number}, “{edition.title}”, starting {written(edition.starts)}"
  db.decisions.insert(
    tx.new_id(),
    Private(state.terminal, Event { what, user_id: tx.user_id, at: tx.now }),
  )
}

// Who published or withdrew each edition, newest first.
export query decisions(staff: Staff, db: State) -> List<history.Entry> {
  history.newest_first(db, access.decisions(db, staff))
}
