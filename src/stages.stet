// Opening an exercise to trainees, starting a round or taking it back, closing it, and deleting a
// draft. Each is decided on the whole exercise as the manager saw it.
import calls { Seen }
import server/backend { Staff }
import server/private_rows
import ./access
import ./exercises { Setup }
import ./state { Stage, State }
import ./yard_rules

// allow(mass-assignment): the setup that was seen is only compared.
export mutation move(staff: Staff, edit db: State, seen: Seen<Setup>, stage: Stage) {
  id = seen.value.id
  current = exercises.setup(staff, db, id)
  seen.check_unchanged(current)
  if stage == current.stage { return }
  if current.stage == :draft and stage == :closed {
    fail calls.invalid("A draft hasn't been opened, so it can't be closed.")
  }

  if stage == :draft and db.is_started(id) {
    fail calls.invalid("A trainee has started, so it can't be a draft again. Copy it instead.")
  }

  if current.loads.is_empty() {
    fail calls.invalid("Add a load before you open the exercise.")
  }

  if current.stage == :draft {
    yard_rules.check_agree(
      current.yard_rules,
      current.loads,
      "Change one or the other before you open the exercise.",
    )
  }

  var exercise = access.exercise(db, staff, id)
  exercise.stage = stage
  exercise.moves += 1
  if stage == :draft {
    db.gather_for_draft(id)
    exercise.round = 1
  }

  db.exercises.put(id, exercise)
}

// Puts all the waiting loads in play.
// allow(mass-assignment): the setup that was seen is only compared.
export mutation start_round(staff: Staff, edit db: State, seen: Seen<Setup>) {
  id = seen.value.id
  current = exercises.setup(staff, db, id)
  seen.check_unchanged(current)
  if current.stage != :open {
    fail calls.invalid("A round can start only in an open exercise.")
  }

  if current.waiting.is_empty() {
    fail calls.invalid("Add a load before you start a new round.")
  }

  var exercise = access.exercise(db, staff, id)
  exercise.round += 1
  db.put_in_play(id, exercise.round)
  db.exercises.put(id, exercise)

  // A refusal undoes all of the above.
  yard_rules.check_agree(
    current.yard_rules,
    access.loads(db, staff, id),
    "Change one or the other before you start the round.",
  )
}

// Makes the current round's loads wait again, and goes back to the round before.
// allow(mass-assignment): the setup that was seen is only compared.
export mutation take_back_round(staff: Staff, edit db: State, seen: Seen<Setup>) {
  spec was = (old db).exercises.row(seen.value.id)
  claim if succeeds {
    was is some(before)
      and db.exercises.row(seen.value.id) is some(after)
      and after.round == before.round - 1
      and after.round >= 1
      and after.stage == before.stage
  }

  // Just that round's loads go from play to waiting, each as it was. So no load is lost, and the
  // earlier rounds' stay in play.
  claim every key: (Text, Text) {
    if succeeds and key.0 == seen.value.id and (old db).load_rounds.row(key) == was?.round {
      db.loads.row(key) is none and identical(db.waiting.row(key), (old db).loads.row(key))
    } else {
      identical(db.loads.row(key), (old db).loads.row(key))
    }
  }

  claim every key: (Text, Text) {
    if (old db).waiting.row(key) is some(stored) { identical(db.waiting.row(key), some(stored)) }
  }

  // No trainee is left with a version in the round that has gone.
  claim every key: (Text, Text, Int) {
    if succeeds and key.0 == seen.value.id and db.versions.row(key) is some(stored) {
      stored.read(private_rows.read_as(stored.owner))?.round != was?.round
    }
  }

  claim identical(db.yard_rules, (old db).yard_rules)

  id = seen.value.id
  seen.check_unchanged(exercises.setup(staff, db, id))
  var exercise = access.exercise(db, staff, id)
  if exercise.round <= 1 { fail calls.invalid("Round 1 can't be taken back.") }

  // A version keeps its round and its score for good, so the loads that judged it stay in play.
  if access.is_run_in(db, staff, id, exercise.round) {
    fail calls.invalid(
      "A trainee has run a checklist in round {exercise.round}, so it can't be taken back. To correct one of its loads, copy the exercise."
    )
  }

  db.take_out_of_play(id, exercise.round)
  exercise.round -= 1
  exercise.moves += 1
  db.exercises.put(id, exercise)
}

// allow(mass-assignment): the setup that was seen is only compared.
export mutation delete(staff: Staff, edit db: State, seen: Seen<Setup>) {
  id = seen.value.id
  if not db.exercises.has(id) { return }
  _ = access.draft(db, staff, id)
  seen.check_unchanged(exercises.setup(staff, db, id))
  _ = db.loads.remove_range(:under(id))
  db.yard_rules.remove(id)
  db.exercises.remove(id)
}
