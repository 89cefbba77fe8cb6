// Who may see and do what. Queries and mutations get their private rows from these functions, and
// don't test the user themselves.
import calls
import time { Date }
import server/backend { Staff, User }
import server/private_rows { Private }
import ./moves { ImportedStay }
import ./roles { Role }
import ./state { Event, DraftEdition, Import, State }
import ./stay { Stay, open_ended }

// Only this module can make one, so a query can't skip the check, or ask as someone else. `line` is
// the code of a customer's shipping line.
pub check Viewer { pub readonly is_staff: Bool, pub readonly line: Text? }

pub fn viewer_for(db: State, user: User) -> Viewer {
  claim result.is_staff == (user.role >= Role.staff.rank())
  claim result.line == db.employers.get(user.id)

  Viewer { is_staff: user.role >= Role.staff.rank(), line: db.employers.get(user.id) }
}

// This tests the rank again, since no claim covers the setting that says who gets a `Staff`.
pub fn as_staff(staff: Staff) -> Viewer {
  claim result.is_staff and staff.role >= Role.staff.rank()

  if staff.role < Role.staff.rank() { panic("`staff_role` lets in only the terminal's people") }
  Viewer { is_staff: true, line: none }
}

// This is the only way for a query to look inside a private row.
pub fn open<T>(viewer: Viewer, stored: Private<T>) -> read T? {
  from stored

  claim (result is not none) == (viewer.is_staff or viewer.line == stored.owner)

  if not viewer.is_staff and viewer.line != stored.owner { return none }
  stored.read(private_rows.read_as(stored.owner))
}

fn open_all<T: Owned + Copy>(viewer: Viewer, rows: [Private<T>]) -> List<T> {
  rows.filter_map(stored => copy open(viewer, stored))
}

// `action` finishes the sentence "Only a director can".
pub fn check_director(staff: Staff, action: Str) {
  if staff.role < Role.director.rank() { fail calls.forbidden("Only a director can {action}.") }
}

// ## Drafts and decisions

pub proof fn only_staff_open_drafts_and_decisions(db: State, user: User, id: Str) {
  require db.is_valid() and user.role < Role.staff.rank()
  claim if db.drafts.row(id) is some(row) { open(viewer_for(db, user), row) is none }
  claim if db.decisions.row(id) is some(row) { open(viewer_for(db, user), row) is none }
}

pub fn draft(db: State, staff: Staff, id: Str) -> DraftEdition {
  stored = db.drafts.get(id) else fail calls.not_found("That draft has been published or deleted.")
  open(as_staff(staff), stored) else never
}

pub fn decisions(db: State, staff: Staff) -> List<Event> {
  open_all(as_staff(staff), db.decisions.all().values())
}

// ## Imports

pub fn one_import(db: State, staff: Staff, id: Str) -> Import {
  stored = db.imports.get(id) else fail calls.not_found("There's no such import.")
  open(as_staff(staff), stored) else never
}

// Each comes with its reference.
pub fn stays_of_import(db: State, staff: Staff, id: Text) -> List<(Text, ImportedStay)> {
  claim every found in result { db.imported_at(id, found.0) == found.1 }
  claim every reference: Text {
    if db.imported_at(id, reference) is not none {
      any found in result { found.0 == reference }
    }
  }

  db.imported_stays.all()
    .under(id)
    .to_list()
    .map(((key, stored)) => { (key.1, copy (open(as_staff(staff), stored) else never)) })
}

// ## Lines and their stays

// The codes of the lines that the viewer may know of.
pub fn line_codes(db: State, viewer: Viewer) -> List<Text> {
  db.lines.all().keys().filter(code => viewer.is_staff or viewer.line == code)
}

pub fn check_line(db: State, viewer: Viewer, code: Str) {
  if not line_codes(db, viewer).has(code) { fail calls.not_found("There's no such shipping line.") }
}

// The stays that hadn't ended before `since`, without the void ones.
pub fn stays_of_line(db: State, viewer: Viewer, code: Str, since: Date) -> List<Stay> {
  rows = db.stays.all_by(it => it.line_and_end).from((code, since)).through((code, open_ended))
  open_all(viewer, rows.values())
}

pub fn stays_in_yard(db: State, viewer: Viewer) -> List<Stay> {
  line_codes(db, viewer).flat_map(code => stays_of_line(db, viewer, code, since: open_ended))
}

pub fn stays_that_left(db: State, viewer: Viewer, since: Date) -> List<Stay> {
  var found = line_codes(db, viewer).flat_map(code => stays_of_line(db, viewer, code, since))
  found.retain(it => it.details.departed is not none)
  found
}

pub fn void_stays(db: State, viewer: Viewer) -> List<Stay> {
  if not viewer.is_staff { return [] }
  open_all(viewer, db.stays.all_by(it => it.voided).values())
}

// Another line's stay gets the same answer as one that doesn't exist.
pub fn one_stay(db: State, viewer: Viewer, reference: Str) -> Stay {
  claim if db.stay_at(reference) is some(saved)
      and not saved.is_void
      and db.stays.row(reference)?.owner == viewer.line {
    succeeds
  }

  claim if succeeds and not viewer.is_staff {
    db.stays.row(reference)?.owner == viewer.line and not result.is_void
  }

  if db.stays.get(reference) is some(stored)
      and open(viewer, stored) is some(found)
      and (viewer.is_staff or not found.is_void) {
    return found
  }

  fail calls.not_found("There's no such container.")
}

pub fn stay_to_change(db: State, staff: Staff, reference: Str) -> Stay {
  found = one_stay(db, as_staff(staff), reference)
  if found.is_void { fail calls.invalid("That stay has been voided.") }
  found
}

// This leaves out the void ones.
pub fn stays_of_container(db: State, staff: Staff, number: Str) -> List<Stay> {
  claim every key: Text {
    if db.stay_at(key) is some(saved) and saved.number == number and not saved.is_void {
      result.has(saved)
    }
  }

  claim if db.has_stays_by_reference() {
    every found in result {
      db.stay_at(found.reference) == found and found.number == number and not found.is_void
    }
  }

  db.references_of(number).map(reference => {
    stored = db.stays.get(reference) else never
    copy (open(as_staff(staff), stored) else never)
  })
}
