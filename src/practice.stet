// What a trainee does: reads an exercise, and runs a checklist over its loads in play.
import calls
import server/backend { Tx, User }
import server/private_rows { Private }
import ../share/gate { Checklist, Features }
import ../share/progress { Version }
import ./access
import ./state { Details, State }

// All that a trainee knows of an exercise. The only loads in it are those in their own versions.
pub data Sheet {
  id: Text,
  details: Details,
  features: Features,
  is_open: Bool,
  round: Int,
  versions: List<Version>,
}

export query sheet(user: User, db: State, id: Text) -> Sheet {
  exercise = access.exercise_to_practice(db, user.role, id)
  Sheet {
    id,
    details: exercise.details,
    features: exercise.features,
    is_open: exercise.stage == :open,
    round: exercise.round,
    versions: access.versions(db, user, id, user.id),
  }
}

// Saves the checklist as the trainee's next version, along with the load that it reveals.
// allow(mass-assignment): a trainee sets every field of their own rules.
export mutation run(user: User, edit db: State, edit tx: Tx, id: Text, rules: Checklist) {
  // A run that's accepted is saved just as it was sent, as one of the current round.
  spec next = (old db).versions.count_in(:under((id, (old tx).user_id))) + 1
  claim if succeeds {
    db.versions.row((id, tx.user_id, next)) is some(stored)
      and stored.read(private_rows.read_as(tx.user_id)) is some(saved)
      and identical(saved.rules, rules)
      and identical(saved.run_at, tx.now)
      and saved.round == (old db).exercises.row(id)?.round
  }

  // A trainee is never turned away without a reason, and no other run gets in.
  claim if user.id == (old tx).user_id {
    succeeds == ((old tx).role < 1 and may_run(old db, id, user.id, rules))
  }

  exercise = access.exercise_to_practice(db, tx.role, id)
  if exercise.stage != :open { fail calls.invalid("The manager has closed this exercise.") }
  if gate.objection(rules, exercise.features) is some(message) { fail calls.invalid(message) }

  earlier = access.versions(db, user, id, tx.user_id)
  if earlier.last() is some(latest) and latest.rules == rules and latest.round == exercise.round {
    fail calls.invalid(
      "You've just run this checklist, as version {earlier.size}. Change something first."
    )
  }

  if earlier.size >= progress.max_versions {
    fail calls.invalid(
      "You've used all {progress.max_versions} runs. Talk it over with the manager."
    )
  }

  revealed = access.judge(db, id, rules, seen: progress.revealed_loads(earlier))
  number = db.versions.count_under((id, tx.user_id)) + 1
  version = Version { rules, revealed, run_at: tx.now, round: exercise.round }
  db.versions.insert((id, tx.user_id, number), Private(tx.user_id, version))
}

spec fn may_run(db: State, id: Str, trainee_id: Str, rules: Checklist) -> Bool {
  runs = db.versions.count_in(:under((id, trainee_id)))
  if runs >= 200 { return false }
  is_repeat = runs > 0
    and db.versions.row((id, trainee_id, runs)) is some(stored)
    and stored.read(private_rows.read_as(trainee_id)) is some(latest)
    and latest.rules == rules
    and latest.round == db.exercises.row(id)?.round

  db.exercises.row(id) is some(exercise)
    and exercise.stage == :open
    and every rule in rules { gate.asks_sensibly(rule, exercise.features) }
    and not is_repeat
}
