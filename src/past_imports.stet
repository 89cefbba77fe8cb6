// Staff look back over the imports here, and undo one.
import calls
import fields
import time { Date }
import server/backend { Staff, Tx }
import server/private_rows { Private }
import ../share/dates { in_singapore, written }
import ./access
import ./account
import ./gate { Reason }
import ./history
import ./moves { ImportedStay, Move }
import ./state { Event, State, terminal }
import ./stay { Details, Stay }

// An undoing's `what` is its reason.
pub data PastImport {
  key id: Text,
  name: Text,
  who: Text,
  at: Moment,
  arrivals: Int,
  departures: Int,
  undoing: history.Entry?,
}

pub PastImport is fields.Fields

pub data PastMove { reference: Text, move: Move }

pub PastMove is fields.Fields

// Gives the newest first.
export query list(staff: Staff, db: State) -> List<PastImport> {
  db.imports.all().reversed().keys().map(id => one(staff, db, id))
}

export query one(staff: Staff, db: State, id: Text) -> PastImport {
  saved = access.one_import(db, staff, id)
  PastImport {
    id,
    name: saved.file_name else "Pasted log",
    who: account.name_of(db, saved.user_id),
    at: saved.at,
    arrivals: saved.arrivals,
    departures: saved.departures,
    undoing: saved.undoing.map(event => history.entry_for(db, event)),
  }
}

export query moves_of(staff: Staff, db: State, id: Text) -> List<PastMove> {
  access.stays_of_import(db, staff, id)
    .flat_map(((reference, imported)) => imported.moves().map(move => PastMove { reference, move }))
}

// A stay as an import left it, and as it is now.
data Touched { imported: ImportedStay, saved: Stay }

// Whether `after` is what an undo should make of any one stay. `imported` is none if the import
// didn't touch it.
spec fn is_as_undo_leaves_it(imported: ImportedStay?, before: Stay?, after: Stay?) -> Bool {
  (some(left), some(was)) = (imported, before) else return after == before
  if was.is_void { return after == before }
  now = after else return false
  was.details == left.details
    and if left.ends is none {
      now.is_void
    } else {
      not now.is_void and now.details == Details { ..was.details, departed: none }
    }
}

export mutation undo(staff: Staff, edit db: State, edit tx: Tx, id: Text, reason: Reason) {
  claim if succeeds and (old db).has_stays_by_reference() {
    every reference: Text {
      is_as_undo_leaves_it(
        (old db).imported_at(id, reference),
        (old db).stay_at(reference),
        db.stay_at(reference),
      )
    }
  }

  var undone = access.one_import(db, staff, id)
  if undone.undoing is not none { fail calls.invalid("That import has already been undone.") }

  var stays = access.stays_of_import(db, staff, id).map(((reference, imported)) => Touched {
    imported,
    saved: access.one_stay(db, access.as_staff(staff), reference),
  })

  stays.retain(it => not it.saved.is_void)
  check_can_undo(db, staff, stays, in_singapore(tx.now))
  spec before = db
  for done, touched in stays {
    invariant if before.has_stays_by_reference() {
      every reference: Text {
        if any i in 0..done { stays[i].saved.reference == reference } {
          is_as_undo_leaves_it(
            before.imported_at(id, reference),
            before.stay_at(reference),
            db.stay_at(reference),
          )
        } else {
          db.stay_at(reference) == before.stay_at(reference)
        }
      }
    }

    take_back(edit db, tx, touched, reason)
  }

  undone.undoing = Event { what: reason, user_id: tx.user_id, at: tx.now }
  db.imports.put(id, Private(terminal, undone))
}

fn take_back(edit db: State, tx: Tx, touched: Touched, reason: Reason) {
  claim every reference: Text {
    if reference != touched.saved.reference { db.stay_at(reference) == (old db).stay_at(reference) }
  }

  claim if not touched.saved.is_void and touched.saved.details == touched.imported.details {
    is_as_undo_leaves_it(touched.imported, touched.saved, db.stay_at(touched.saved.reference))
  }

  Touched { imported, saved } = touched
  for move in imported.moves() { db.imported_moves.remove(move.key()) }
  what: Text = if imported.is_new() {
    "Voided"
  } else {
    "Removed the departure on {written(saved.details.end_date())}"
  }

  gate.save(edit db, tx, imported.taken_from(saved), "{what}, to undo an import: {reason}")
}

fn check_can_undo(db: State, staff: Staff, stays: [Touched], today: Date) {
  claim if succeeds {
    every it in stays { it.saved.details == it.imported.details }
  }

  to_void = Set.of(stays.filter(it => it.imported.is_new()).map(it => it.saved.reference))
  var changed = List<Text>(), obstacles = List<Text>()
  for Touched { imported, saved } in stays {
    if saved.details != imported.details {
      changed.push(saved.reference)
    } else if not imported.is_new() {
      others = access.stays_of_container(db, staff, saved.number)
        .filter(it => it.reference != saved.reference and not to_void.has(it.reference))
      if obstacle_to_reopening(imported.taken_from(saved), others, today) is some(found) {
        obstacles.push(found)
      }
    }
  }

  if not changed.is_empty() {
    obstacles.insert(0, "Changed since the import: {changed.join(", ")}.")
  }

  if not obstacles.is_empty() {
    fail calls.invalid("Nothing was undone. {obstacles.join(" ")}")
  }
}

fn obstacle_to_reopening(reopened: Stay, others: [Stay], today: Date) -> Text? {
  Stay { reference, number, details, .. } = reopened
  if details.arrived > today {
    return "The server's clock is behind the arrival of {reference}."
  }

  rivals = others.filter(it => it.details.overlaps(details)).map(it => it.reference)
  if rivals.is_empty() { return none }
  "{number} would be in the yard twice, as {reference} and {rivals.join(", ")}."
}
