// Who may see and do what. Queries and mutations get their rows from these functions, and don't
// test the user themselves.
import server/backend { User }
import ./roles
import ./state { Exercise, State }

// Returns the exercises that the user may see, by id, with the newest first.
pub fn exercises(db: State, user: User) -> List<(Text, Exercise)> {
  if roles.is_manager(user.role) { db.exercises.all().reversed().to_list() } else { [] }
}
