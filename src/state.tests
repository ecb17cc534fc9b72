// These tests break each rule in `State.rules` on purpose. The mutations never do, so nothing else
// would notice if a rule were weakened or removed.
import ../share/gate { load }

// Returns whether the rules let someone make this edit. Mo is a manager, and the rest are trainees.
fn is_allowed(user_id: Str, make_edit: fn(edit State)) -> Bool {
  role: Role = if user_id == "mo" { :manager } else { :trainee }
  before = State {}
  var after = copy before, tx = saved_state.fake_tx(user_id, Moment.epoch(), role.rank())
  make_edit(edit after)
  saved_state.run_rules(before, after, edit tx)
  tx.broken_rule is none
}

test "only a manager can set someone else's name" {
  expect is_allowed(each("ann", "mo"), db => db.names.put("ann", "Ann"))
  expect not is_allowed("bo", db => db.names.put("ann", "Ann"))
}

test "only a manager can change an exercise or its loads" {
  exercise = Exercise { details: Details { title: "New" } }
  expect is_allowed("mo", db => db.exercises.put("new", exercise))
  expect not is_allowed("ann", db => db.exercises.put("new", exercise))
  expect is_allowed("mo", db => db.put_load("draft", "2", load("Bricks", [], :accept)))
  expect not is_allowed("ann", db => db.put_load("draft", "2", load("Bricks", [], :accept)))
}
