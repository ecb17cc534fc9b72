// What managers do to an exercise as a whole.
import calls { Edit }
import server/backend { Staff, Tx, User }
import ../share/gate { Features }
import ./access
import ./state { Details, Exercise, SavedLoad, Stage, State }

pub data Summary { key id: Text, details: Details }

export query list(staff: Staff, db: State) -> List<Summary> {
  access.exercises(db, User.of_staff(staff))
    .map(((id, exercise)) => Summary { id, details: exercise.details })
}

// All that a manager has put in an exercise.
pub data Setup {
  id: Text,
  details: Details,
  stage: Stage,
  moves: Int,
  features: Features,
  loads: List<SavedLoad>,
}

export query setup(staff: Staff, db: State, id: Text) -> Setup {
  exercise = access.exercise(db, staff, id)
  Setup {
    id,
    details: exercise.details,
    stage: exercise.stage,
    moves: exercise.moves,
    features: exercise.features,
    loads: access.loads(db, staff, id),
  }
}

// A new exercise starts with these, which its manager can change.
const usual_features: Features = ["wood", "plaster", "steel", "missing paperwork"]

export mutation create(_: Staff, edit db: State, edit tx: Tx, details: Details) -> Text {
  id = tx.new_id()
  db.exercises.insert(id, Exercise { details, features: usual_features })
  id
}

export mutation describe(staff: Staff, edit db: State, id: Text, change: Edit<Details>) -> Details {
  var exercise = access.exercise(db, staff, id)
  exercise.details = change.over(exercise.details)
  db.exercises.put(id, copy exercise)
  exercise.details
}
