// Staff check a gate's log here, and then record its new moves.
import calls { Seen }
import fields
import time { Date }
import server/backend { Now, Staff, Tx }
import server/private_rows { Private }
import ../share/dates { in_singapore, written }
import ../share/money { Sgd }
import ../share/price_book { PriceBook, total }
import ./access
import ./gate
import ./log_check { CheckedRow, Findings }
import ./moves { ImportedStay, Move }
import ./state { Import, State, terminal }
import ./stay { Details, Stay }

pub type FileName = state.FileName

// `change` is in the line's charges through today, and `earlier` is the part before this month.
pub data LineChange {
  key code: Text,
  name: Text,
  arrivals: Int = 0,
  departures: Int = 0,
  change: Sgd = 0,
  earlier: Sgd = 0,
}

pub LineChange is fields.Fields

// `ends` is the reference of the saved stay that it ends. A new stay's reference is left out, since
// any arrival can change that.
pub data NewMove { move: Move, ends: Text? }

pub data Check {
  today: Date,
  rows: List<CheckedRow>,
  lines: List<LineChange>,
  new_moves: List<NewMove>,
}

export query check(staff: Staff, now: Now, db: State, log: Text) -> Check {
  today = in_singapore(now)
  Findings { rows, stays } = log_check.check(db, staff, today, log)
  Check { today, rows, lines: line_changes(db, stays, today), new_moves: new_moves(stays) }
}

// Returns the import's id.
export mutation record(
  staff: Staff,
  edit db: State,
  edit tx: Tx,
  log: Text,
  file_name: FileName?,
  seen: Seen<List<NewMove>>,
) -> Text {
  spec fresh = new_moves(
    log_check.check(old db, staff, in_singapore(old tx.now), log).stays
  ) catch _ {
    []
  }

  claim if succeeds { seen.value == fresh and not fresh.is_empty() }

  // Just the moves that were seen are added to those that have been imported.
  claim if succeeds {
    every move: Move {
      db.has_imported(move)
        == ((old db).has_imported(move) or any it in seen.value { it.move == move })
    }
  }

  stays = log_check.check(db, staff, in_singapore(tx.now), log).stays
  seen.check_unchanged(
    new_moves(stays),
    message: "Nothing was recorded, since what's new in this log has changed.",
  )
  if seen.value.is_empty() { fail calls.invalid("That log has nothing new to record.") }

  id = tx.new_id()
  db.imports.insert(id, Private(terminal, Import {
    file_name,
    user_id: tx.user_id,
    at: tx.now,
    arrivals: stays.count(it => it.is_new()),
    departures: stays.count(it => it.details.departed is not none),
  }))

  spec before = db
  for done, planned in stays {
    invariant every move: Move {
      db.has_imported(move)
        == (before.has_imported(move) or any i in 0..done { stays[i].moves().has(move) })
    }

    save_stay(staff, edit db, tx, id, planned)
  }

  id
}

fn new_moves(stays: [ImportedStay]) -> List<NewMove> {
  claim every move: Move {
    (any it in result { it.move == move }) == (any planned in stays { planned.moves().has(move) })
  }

  stays.flat_map(it => it.moves().map(move => NewMove { move, ends: it.ends }))
}

fn save_stay(staff: Staff, edit db: State, tx: Tx, id: Text, planned: ImportedStay) {
  claim if succeeds {
    every move: Move {
      db.has_imported(move) == ((old db).has_imported(move) or planned.moves().has(move))
    }
  }

  // An undo can find the stay that this changes, and finds it as the import left it.
  claim if succeeds {
    every key: Text {
      if db.stay_at(key) != (old db).stay_at(key) {
        db.imported_at(id, key) == planned and db.stay_at(key)?.details == planned.details
      }
    }
  }

  ImportedStay { number, line, details, ends } = planned
  changed = match ends {
    some(reference) => Stay { ..access.stay_to_change(db, staff, reference), details }
    none => gate.new_stay(db, line, number, details)
  }

  db.imported_stays.insert((id, changed.reference), Private(terminal, planned))
  given = planned.moves()
  for done, move in given {
    invariant every it: Move {
      db.has_imported(it) == ((old db).has_imported(it) or given[..done].has(it))
    }

    db.imported_moves.insert(move.key(), id)
  }

  // The line reads this, so it mustn't name the log.
  what = if planned.is_new() {
    gate.arrival_in_words(details)
  } else {
    "Left on {written(details.end_date())}"
  }

  gate.save(edit db, tx, changed, "{what}, imported from the gate's log")
}

fn line_changes(db: State, stays: [ImportedStay], today: Date) -> List<LineChange> {
  last_month_ended = dates.shifted(today.year_month().first_day(), -1)
  var lines = Map<Text, LineChange>()
  for planned in stays {
    code = planned.line
    edit line = lines.get_or_insert(code, LineChange { code, name: db.line_name(code) })
    if planned.is_new() { line.arrivals += 1 }
    if planned.details.departed is not none { line.departures += 1 }
    line.change += change_through(today, db.book, planned)
    line.earlier += change_through(last_month_ended, db.book, planned)
  }

  lines.values().sorted_by(line => line.code[..])
}

// How much the import adds to a stay's charges for the days up to `last`.
fn change_through(last: Date, book: PriceBook, planned: ImportedStay) -> Sgd {
  spec after = Stay {
    reference: "",
    line: planned.line,
    number: planned.number,
    details: planned.details,
  }

  claim result
    == total(after.charges(book, last)) - total(planned.taken_from(after).charges(book, last))

  Details { kind, arrived, .. } = planned.details
  without: Sgd = if planned.is_new() { 0 } else { total(book.charges(kind, arrived, last)) }
  total(book.charges(kind, arrived, min(last, planned.details.end_date()))) - without
}
