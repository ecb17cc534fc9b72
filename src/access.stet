// Who may see and do what. Queries and mutations get their rows from these functions, and don't
// test the user themselves.
import calls
import server/backend { Staff, User }
import server/private_rows
import ../share/gate { Checklist, Load, Rule }
import ../share/judging
import ../share/progress { Version }
import ./roles
import ./state { Exercise, SavedLoad, State }

// Returns the exercises that the user may see, by id, with the newest first.
pub fn exercises(db: State, user: User) -> List<(Text, Exercise)> {
  claim every listed in result { listed.1.stage != :draft or user.role >= 1 }
  claim every id: Text {
    if db.exercises.row(id) is some(saved) and (saved.stage != :draft or user.role >= 1) {
      any listed in result { listed.0 == id and listed.1 == saved }
    }
  }

  all = db.exercises.all().reversed().to_list()
  all.filter(((_, exercise)) => exercise.stage != :draft or roles.is_manager(user.role))
}

// Managers share all the exercises.
pub fn exercise(db: State, _manager: Staff, id: Str) -> Exercise {
  db.exercises.get(id) else fail calls.not_found("That exercise isn't there any more.")
}

// Returns an exercise that's still a draft, so that its features may change.
pub fn draft(db: State, manager: Staff, id: Str) -> Exercise {
  found = exercise(db, manager, id)
  if found.stage != :draft {
    fail calls.invalid("This exercise has been opened, so it has to stay as it is.")
  }

  found
}

// To a trainee, a draft looks like an exercise that doesn't exist.
pub fn exercise_to_practice(db: State, role: Int, id: Str) -> Exercise {
  claim succeeds == (role < 1 and db.exercises.row(id)?.stage is some(:open | :closed))
  claim if succeeds { db.exercises.row(id) == result }

  if roles.is_manager(role) {
    fail calls.forbidden("That screen is for trainees. Managers have their own for each exercise.")
  }

  if db.exercises.get(id) is some(found) and found.stage != :draft { return found }
  fail calls.not_found("That exercise isn't open.")
}

// ## Loads

// Returns a draft's loads, or those in play, oldest first. Only a manager has a `Staff`.
pub fn loads(db: State, _manager: Staff, exercise_id: Str) -> List<SavedLoad> {
  db.loads_in(exercise_id, private_rows.read_as(state.managers))
}

pub fn waiting_loads(db: State, _manager: Staff, exercise_id: Str) -> List<SavedLoad> {
  db.waiting_in(exercise_id, private_rows.read_as(state.managers))
}

// Runs a checklist over the loads in play, and lets out only the one that's to be revealed. This is
// the only way for a load to reach a trainee.
pub fn judge(db: State, exercise_id: Str, rules: [Rule], seen: [Load]) -> Load? {
  // The store's rule about versions is proved from this.
  claim result == judging.load_to_reveal(
    rules,
    db.loads_in(exercise_id, private_rows.read_as(state.managers)).map(saved => saved.load),
    seen,
  )

  all = db.loads_in(exercise_id, private_rows.read_as(state.managers))
  judging.load_to_reveal(rules, all.map(saved => saved.load), seen)
}

// ## The yard's rules

pub fn yard_rules(db: State, _manager: Staff, exercise_id: Str) -> Checklist? {
  db.yard_rules_in(exercise_id, private_rows.read_as(state.managers))
}

// ## Versions

// Returns a trainee's versions in an exercise, oldest first.
pub fn versions(db: State, user: User, exercise_id: Str, trainee_id: Str) -> List<Version> {
  // Only they and the managers, whose ranks start at 1, can read them.
  claim succeeds == (user.id == trainee_id or user.role >= 1)

  if user.id != trainee_id and not roles.is_manager(user.role) { fail calls.not_found() }
  db.versions_in(exercise_id, private_rows.read_as(trainee_id))
}

pub fn is_run_in(db: State, _manager: Staff, exercise_id: Str, round: Int) -> Bool {
  db.is_run_in(exercise_id, round)
}

// Returns the ids of those who have run a checklist in an exercise.
pub fn starters(db: State, user: User, exercise_id: Str) -> List<Text> {
  roles.check_at_least(user.role, :manager)
  db.versions.all().under(exercise_id).keys().filter(key => key.2 == 1).map(key => key.1)
}
