// Signing in, and a user's own account.
import calls
import server/backend { Password, Session, User }
import ./roles { Role }
import ./state { database, State }

pub type UserName = state.UserName

pub fn name_of(db: State, user_id: Str) -> Text { db.names.get(user_id) else "" }

export query my_name(user: User, db: State) -> Text { name_of(db, user.id) }

export query is_manager(user: User) -> Bool { roles.is_manager(user.role) }
export query is_admin(user: User) -> Bool { user.role >= Role.admin.rank() }

// With a second account, a trainee could collect the examples, and then pass with none. So people
// come in only by invitation, and this is here to say so to a page from when anyone could join.
export mutation join(
  edit _session: Session,
  name: UserName,
  email: Text,
  password: Password,
  code: Text?,
) by anyone {
  safe to repeat

  // Nobody joins by themselves, even with a code that was mailed while they could.
  claim fails and backend.sign_up_with_code never called

  _ = (name, email, password, code)  // An old page sends these by name, so the names have to stay.
  fail calls.forbidden("You need an invitation to join.")
}

export mutation sign_in(edit session: Session, email: Text, password: Password) by anyone {
  safe to repeat

  backend.sign_in(edit session, email, password, database)
}

export mutation change_password(
  edit session: Session,
  user: User,
  old_password: Password,
  new_password: Password,
) {
  backend.change_password(edit session, user, old_password, new_password, database, (_, _) => {})
}
