// Who may see and do what. Queries and mutations get their rows from these functions, and don't
// test the user themselves.
import calls
import server/backend { Staff, User }
import server/private_rows
import ../share/gate { Load }
import ./roles
import ./state { Exercise, State }

// Returns the exercises that the user may see, by id, with the newest first.
pub fn exercises(db: State, user: User) -> List<(Text, Exercise)> {
  if roles.is_manager(user.role) { db.exercises.all().reversed().to_list() } else { [] }
}

// Managers share all the exercises.
pub fn exercise(db: State, _manager: Staff, id: Str) -> Exercise {
  db.exercises.get(id) else fail calls.not_found("That exercise isn't there any more.")
}

// ## Loads

pub data SavedLoad { key id: Text, load: Load }

// Returns an exercise's loads with their verdicts, oldest first. Only a manager has a `Staff`.
pub fn loads(db: State, _manager: Staff, exercise_id: Str) -> List<SavedLoad> {
  read_loads(db, exercise_id)
}

fn read_loads(db: State, exercise_id: Str) -> List<SavedLoad> {
  reader = private_rows.read_as(state.managers)
  db.loads.all().under(exercise_id).to_list().map(((key, stored)) => SavedLoad {
    id: key.1,
    load: stored.read(reader) else panic("every load belongs to the managers"),
  })
}
