// Who may see and do what. Queries and mutations get their rows from these functions, and don't
// test the user themselves.
import calls
import server/backend { Staff, User }
import server/private_rows
import ./roles
import ./state { Exercise, SavedLoad, State }

// Returns the exercises that the user may see, by id, with the newest first.
pub fn exercises(db: State, user: User) -> List<(Text, Exercise)> {
  if roles.is_manager(user.role) { db.exercises.all().reversed().to_list() } else { [] }
}

// Managers share all the exercises.
pub fn exercise(db: State, _manager: Staff, id: Str) -> Exercise {
  db.exercises.get(id) else fail calls.not_found("That exercise isn't there any more.")
}

// Returns an exercise whose loads and features may still change.
pub fn draft(db: State, manager: Staff, id: Str) -> Exercise {
  found = exercise(db, manager, id)
  if found.stage != :draft {
    fail calls.invalid("This exercise has been opened, so it has to stay as it is.")
  }

  found
}

// ## Loads

// Returns an exercise's loads with their verdicts, oldest first. Only a manager has a `Staff`.
pub fn loads(db: State, _manager: Staff, exercise_id: Str) -> List<SavedLoad> {
  db.loads_in(exercise_id, private_rows.read_as(state.managers))
}
