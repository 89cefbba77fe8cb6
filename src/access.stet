// Who may see and do what. Queries and mutations get their rows from these functions, and don't
// test the user themselves.
import calls
import server/backend { Staff }
import ./roles { Role }

// `action` finishes the sentence "Only a director can".
pub fn check_director(staff: Staff, action: Str) {
  if staff.role < Role.director.rank() { fail calls.forbidden("Only a director can {action}.") }
}
