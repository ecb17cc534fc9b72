// What managers do to an exercise as a whole.
import server/backend { Staff, Tx, User }
import ./access
import ./state { Details, Exercise, State }

pub data Summary { key id: Text, details: Details }

export query list(staff: Staff, db: State) -> List<Summary> {
  access.exercises(db, User.of_staff(staff))
    .map(((id, exercise)) => Summary { id, details: exercise.details })
}

export mutation create(_: Staff, edit db: State, edit tx: Tx, details: Details) -> Text {
  id = tx.new_id()
  db.exercises.insert(id, Exercise { details })
  id
}
