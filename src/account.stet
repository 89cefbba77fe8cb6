// Signing in, and a user's own account.
import calls
import server/backend { Password, Session, User }
import ./roles { Role }
import ./state { database, State }

pub type UserName = state.UserName

pub fn name_of(db: State, user_id: Str) -> Text { db.names.get(user_id) else "" }

pub fn company_of(db: State, user_id: Str) -> Text {
  code = db.employers.get(user_id) else return "The terminal"
  db.line_name(code)
}

pub data Me { name: Text, company: Text, role: Role, is_staff: Bool, is_director: Bool }

export query me(user: User, db: State) -> Me {
  Me {
    name: name_of(db, user.id),
    company: company_of(db, user.id),
    role: roles.with_rank(user.role),
    is_staff: user.role >= Role.staff.rank(),
    is_director: user.role >= Role.director.rank(),
  }
}

// Nobody gets an account without an invitation. No screen calls this, but whoever does is told why.
export mutation join(
  edit _: Session,
  name: UserName,
  email: Text,
  password: Password,
  code: Text?,
) by anyone {
  safe to repeat

  // A call with a field that isn't named here would get another refusal.
  _ = (name, email, password, code)
  fail calls.forbidden("You need an invitation to join.")
}

export mutation sign_in(edit session: Session, email: Text, password: Password) by anyone {
  safe to repeat

  backend.sign_in(edit session, email, password, database)
}

export mutation change_password(
  edit session: Session,
  user: User,
  old_password: Password,
  new_password: Password,
) {
  backend.change_password(edit session, user, old_password, new_password, database, (_, _) => {})
}
