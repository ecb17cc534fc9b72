// Who may see and do what. Queries and mutations get their rows from these functions, and don't
// test the user themselves.
import calls
import server/backend { Staff, User }
import ./roles
import ./state { Exercise, State }

// Returns the exercises that the user may see, by id, with the newest first.
pub fn exercises(db: State, user: User) -> List<(Text, Exercise)> {
  if roles.is_manager(user.role) { db.exercises.all().reversed().to_list() } else { [] }
}

// Managers share all the exercises.
pub fn exercise(db: State, _manager: Staff, id: Str) -> Exercise {
  db.exercises.get(id) else fail calls.not_found("That exercise isn't there any more.")
}
