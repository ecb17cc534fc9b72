// The practice loads of an exercise, with the verdicts that only managers may see. Once it's been
// opened, a new load waits for the next round, and only those that are waiting can change.
import calls { Edit, Seen }
import server/backend { Staff, Tx }
import ../share/gate { Load }
import ./access
import ./features
import ./state { SavedLoad, Stage, State }

// allow(mass-assignment): a manager sets every field of a load.
export mutation add(staff: Staff, edit db: State, edit tx: Tx, exercise_id: Text, load: Load) {
  exercise = access.exercise(db, staff, exercise_id)
  others = all_loads(db, staff, exercise_id)
  if others.size >= gate.max_loads {
    fail calls.invalid("An exercise can have up to {gate.max_loads} loads.")
  }

  put(edit db, exercise.stage, exercise_id, tx.new_id(), checked(load, exercise, others))
}

// allow(mass-assignment): a manager sets every field of a load.
export mutation update(
  staff: Staff,
  edit db: State,
  exercise_id: Text,
  id: Text,
  change: Edit<Load>,
) -> Load {
  exercise = access.exercise(db, staff, exercise_id)
  check_not_in_play(db, exercise.stage, exercise_id, id)
  all = all_loads(db, staff, exercise_id)
  saved =
    all.first_where(it => it.id == id) else fail calls.not_found("That load has been removed.")
  load = checked(change.over(saved.load), exercise, all.filter(other => other.id != id))
  put(edit db, exercise.stage, exercise_id, id, load)
  load
}

// allow(mass-assignment): the load that was seen is only compared.
export mutation remove(staff: Staff, edit db: State, exercise_id: Text, seen: Seen<SavedLoad>) {
  (stage, id) = (access.exercise(db, staff, exercise_id).stage, seen.value.id)
  check_not_in_play(db, stage, exercise_id, id)
  saved = all_loads(db, staff, exercise_id).first_where(it => it.id == id) else return
  seen.check_unchanged(saved)
  if stage == :draft {
    db.loads.remove((exercise_id, id))
  } else {
    db.waiting.remove((exercise_id, id))
  }
}

fn all_loads(db: State, staff: Staff, exercise_id: Str) -> List<SavedLoad> {
  access.loads(db, staff, exercise_id) + access.waiting_loads(db, staff, exercise_id)
}

fn check_not_in_play(db: State, stage: Stage, exercise_id: Str, id: Str) {
  if stage != :draft and db.loads.has((exercise_id, id)) {
    fail calls.invalid("This exercise has been opened, so a load in play has to stay as it is.")
  }
}

fn put(edit db: State, stage: Stage, exercise_id: Str, id: Str, take load: Load) {
  if stage == :draft {
    db.put_load(exercise_id, id, load)
  } else {
    db.put_waiting(exercise_id, id, load)
  }
}

// Returns the load with its features in the exercise's order, or refuses one that doesn't fit in.
fn checked(load: Load, exercise: state.Exercise, others: [SavedLoad]) -> Load {
  features.check_known(load.features, exercise.features)
  if others.first_where(other => other.load.contradicts(load)) is some(twin) {
    fail calls.invalid(
      "“{twin.load.name}” has the same features and another verdict, so no checklist could get both right. Add a feature that tells them apart."
    )
  }

  Load { ..load, features: exercise.features.filter(feature => load.features.has(feature)) }
}
