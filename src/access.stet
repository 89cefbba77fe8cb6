// Who may see and do what. Queries and mutations get their private rows from these functions, and
// don't test the user themselves.
import calls
import server/backend { Staff, User }
import server/private_rows { Private }
import ./roles { Role }
import ./state { Event, DraftEdition, State }

// Only this module can make one, so a query can't skip the check, or ask as someone else. `line` is
// the code of a customer's shipping line.
pub check Viewer { pub readonly is_staff: Bool, pub readonly line: Text? }

pub fn viewer_for(db: State, user: User) -> Viewer {
  claim result.is_staff == (user.role >= Role.staff.rank())
  claim result.line == db.employers.get(user.id)

  Viewer { is_staff: user.role >= Role.staff.rank(), line: db.employers.get(user.id) }
}

pub fn as_staff(_staff: Staff) -> Viewer { Viewer { is_staff: true, line: none } }

// This is the only way for a query to look inside a private row.
pub fn open<T>(viewer: Viewer, stored: Private<T>) -> read T? {
  from stored

  claim (result is not none) == (viewer.is_staff or viewer.line == stored.owner)

  if not viewer.is_staff and viewer.line != stored.owner { return none }
  stored.read(private_rows.read_as(stored.owner))
}

// `action` finishes the sentence "Only a director can".
pub fn check_director(staff: Staff, action: Str) {
  if staff.role < Role.director.rank() { fail calls.forbidden("Only a director can {action}.") }
}

// ## Drafts and decisions

pub fn draft(db: State, staff: Staff, id: Str) -> DraftEdition {
  stored = db.drafts.get(id) else fail calls.not_found("That draft has been published or deleted.")
  open(as_staff(staff), stored) else never
}

pub fn decisions(db: State, staff: Staff) -> List<Event> {
  db.decisions.all().values().filter_map(stored => copy open(as_staff(staff), stored))
}
