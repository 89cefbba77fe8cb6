// Staff record arrivals and departures here, and put mistakes right.
import calls { Edit, Seen }
import time { Date }
import server/backend { Staff, Tx }
import server/private_rows { Private }
import ../share/dates { in_singapore, written }
import ../share/tariff { Kind }
import ./access
import ./container_number { ContainerNumber }
import ./state { Event, State }
import ./stay { Details, Stay }

pub type Reason = Text
  where not it.is_blank() and it.char_count() <= 200, "Give a reason, in up to 200 characters."

// This is only for staff, since it would tell a line of another's stay.
export query has_had_a_stay(_: Staff, db: State) -> Bool { db.has_had_a_stay() }

// Records all of the containers or none, and returns their stays' references. `departed` is for
// stays that are already over, which would otherwise overlap any later stay of their containers.
export mutation arrive(
  staff: Staff,
  edit db: State,
  edit tx: Tx,
  numbers: Text,
  line: Text,
  kind: Kind,
  arrived: Date,
  departed: Date? = none,
) -> List<Text> {
  if not db.lines.has(line) { fail calls.invalid("Choose a shipping line.", field: "line") }
  details = details_from(kind, arrived, departed)
  var references = List<Text>()
  for number in container_number.read_all(numbers) {
    arrival = new_stay(db, line, number, details)
    check_dates(db, staff, arrival, in_singapore(tx.now))
    references.push(arrival.reference)
    save(edit db, tx, arrival, arrival_in_words(details))
  }

  references
}

export mutation depart(
  staff: Staff,
  edit db: State,
  edit tx: Tx,
  reference: Text,
  seen: Seen<Details>,
  departed: Date,
) {
  var leaving = access.stay_to_change(db, staff, reference)
  if leaving.details.departed is some(date) {
    fail calls.invalid("{leaving.number} is already recorded as leaving on {written(date)}.")
  }

  seen.check_unchanged(leaving.details)
  leaving.details = details_from(leaving.details.kind, leaving.details.arrived, departed)
  check_dates(db, staff, leaving, in_singapore(tx.now))
  save(edit db, tx, leaving, "Left on {written(departed)}")
}

export mutation correct(
  staff: Staff,
  edit db: State,
  edit tx: Tx,
  reference: Text,
  typed: Edit<Details>,
  reason: Reason,
) -> Details {
  saved = access.stay_to_change(db, staff, reference)
  details = typed.over(saved.details)
  if details == saved.details { return details }
  corrected = Stay { ..saved, details }
  check_dates(db, staff, corrected, in_singapore(tx.now))
  save(edit db, tx, corrected, "Corrected {differences(saved.details, details)}: {reason}")
  details
}

export mutation void(
  staff: Staff,
  edit db: State,
  edit tx: Tx,
  reference: Text,
  seen: Seen<Details>,
  reason: Reason,
) {
  saved = access.stay_to_change(db, staff, reference)
  seen.check_unchanged(saved.details)
  save(edit db, tx, Stay { ..saved, is_void: true }, "Voided: {reason}")
}

// Each line's stays are numbered separately, so that a reference says nothing about other lines.
pub fn new_stay(db: State, line: Str, number: ContainerNumber, details: Details) -> Stay {
  serial = db.stays.count_by(it => it.line, line) + 1
  Stay { reference: "{line}-{serial.zero_pad(4)}", line, number, details }
}

// Saves a stay, and adds `what` to its history.
pub fn save(edit db: State, tx: Tx, take changed: Stay, what: Str) {
  changed.history.push(Event { what, user_id: tx.user_id, at: tx.now })
  db.stays.put(changed.reference, Private(changed.line, changed))
}

pub fn details_from(kind: Kind, arrived: Date, departed: Date?) -> Details {
  if departed is some(left) and left < arrived {
    fail calls.invalid("It only arrived on {written(arrived)}.", field: "departed")
  }

  Details { kind, arrived, departed }
}

fn check_dates(db: State, staff: Staff, proposed: Stay, today: Date) {
  spec dates = proposed.details
  claim if db.has_stays_by_reference() and not proposed.is_void {
    succeeds
      == (dates.arrived <= today
        and (if dates.departed is some(left) { left <= today })
        and db.book.covers(dates.arrived)
        and db.has_room_for(proposed.reference, proposed))
  }

  Details { arrived, departed, .. } = proposed.details
  check_has_come(departed else arrived, today)
  check_has_price(db, arrived)
  for other in access.stays_of_container(db, staff, proposed.number) {
    if other.reference != proposed.reference and other.details.overlaps(proposed.details) {
      fail calls.invalid(
        "{other.number} is already recorded in the yard then, as {other.reference}."
      )
    }
  }
}

pub fn check_has_come(date: Date, today: Date) {
  if date > today {
    fail calls.invalid("That day hasn't come yet. Today is {written(today)} in Singapore.")
  }
}

pub fn check_has_price(db: State, arrived: Date) {
  if not db.book.covers(arrived) {
    fail calls.invalid("No edition had started by {written(arrived)}, so that day has no price.")
  }
}

pub fn arrival_in_words(details: Details) -> Text {
  and_left = details.departed.map(date => " and left on {written(date)}") else ""
  "Arrived on {written(details.arrived)}{and_left}"
}

fn differences(was: Details, now: Details) -> Text {
  var changes = List<Text>()
  if was.kind != now.kind {
    changes.push("the type from {was.kind.label} to {now.kind.label}")
  }

  if was.arrived != now.arrived {
    changes.push("the arrival from {written(was.arrived)} to {written(now.arrived)}")
  }

  if was.departed != now.departed {
    changes.push("the departure from {departure(was)} to {departure(now)}")
  }

  changes.join(" and ")
}

fn departure(details: Details) -> Text { details.departed.map(date => written(date)) else "none" }
