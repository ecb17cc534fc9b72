// What managers do to an exercise as a whole.
import calls { Edit }
import server/backend { Staff, Tx }
import ../share/gate { Checklist, Features, Load }
import ./access
import ./sample
import ./state { Details, Exercise, SavedLoad, Stage, State }

// All that a manager has put in an exercise. `loads` has a draft's, or else those in play.
pub data Setup {
  id: Text,
  details: Details,
  stage: Stage,
  moves: Int,
  round: Int,
  features: Features,
  loads: List<SavedLoad>,
  waiting: List<SavedLoad>,
  yard_rules: Checklist?,
}

export query setup(staff: Staff, db: State, id: Text) -> Setup {
  exercise = access.exercise(db, staff, id)
  Setup {
    id,
    details: exercise.details,
    stage: exercise.stage,
    moves: exercise.moves,
    round: exercise.round,
    features: exercise.features,
    loads: access.loads(db, staff, id),
    waiting: access.waiting_loads(db, staff, id),
    yard_rules: access.yard_rules(db, staff, id),
  }
}

// A new exercise starts with these, which its manager can change.
const usual_features: Features = ["wood", "plaster", "steel", "missing paperwork"]

export mutation create(_: Staff, edit db: State, edit tx: Tx, details: Details) -> Text {
  add_draft(edit db, edit tx, Exercise { details, features: usual_features }, [], none)
}

export mutation create_sample(_: Staff, edit db: State, edit tx: Tx) -> Text {
  add_draft(edit db, edit tx, sample.exercise(), sample.loads(), sample.yard_rules())
}

// A copy is how a manager corrects an exercise that trainees have started.
export mutation duplicate(staff: Staff, edit db: State, edit tx: Tx, id: Text) -> Text {
  original = setup(staff, db, id)
  title = state.Title.of("{original.details.title} (copy)") else original.details.title
  exercise = Exercise {
    details: Details { ..original.details, title },
    features: original.features,
  }

  loads = (original.loads + original.waiting).map(saved => saved.load)
  add_draft(edit db, edit tx, exercise, loads, original.yard_rules)
}

fn add_draft(
  edit db: State,
  edit tx: Tx,
  take exercise: Exercise,
  loads: [Load],
  yard_rules: Checklist?,
) -> Text {
  id = tx.new_id()
  db.exercises.insert(id, exercise)
  for load in loads { db.put_load(id, tx.new_id(), load) }
  db.set_yard_rules(id, yard_rules)
  id
}

export mutation describe(staff: Staff, edit db: State, id: Text, change: Edit<Details>) -> Details {
  var exercise = access.exercise(db, staff, id)
  exercise.details = change.over(exercise.details)
  db.exercises.put(id, copy exercise)
  exercise.details
}
