// These tests break each rule in `State.rules` on purpose. The mutations never do, so nothing else
// would notice if a rule were weakened or removed.
import ../share/gate { load, rule }

// There's one exercise at each stage, with the stage's name for its id, and each has one load.
// Ann has run one checklist in the open one.
fn sample_state() -> State {
  var db = State {}
  for stage in Stage.all {
    db.exercises.put(stage.name, exercise_at(stage))
    db.put_load(stage.name, "1", load("Fence", ["wood"], :sort))
  }

  db.versions.put(("open", "ann", 1), version_of("ann"))
  db
}

fn version_of(
  trainee_id: Str,
  rules: gate.Checklist = [],
  revealed: Load = load("Fence", ["wood"], :sort),
) -> Private<Version> {
  Private(trainee_id, Version { rules, revealed, run_at: Moment.epoch() })
}

fn exercise_at(stage: Stage) -> Exercise {
  Exercise { details: Details { title: "Monday" }, features: ["wood"], stage }
}

// Returns whether the rules let someone make this edit. Mo is a manager, and the rest are trainees.
fn is_allowed(user_id: Str, make_edit: fn(edit State)) -> Bool {
  is_allowed_on(sample_state(), user_id, make_edit)
}

fn is_allowed_on(before: State, user_id: Str, make_edit: fn(edit State)) -> Bool {
  role: Role = if user_id == "mo" { :manager } else { :trainee }
  var after = copy before, tx = saved_state.fake_tx(user_id, Moment.epoch(), role.rank())
  make_edit(edit after)
  saved_state.run_rules(before, after, edit tx)
  tx.broken_rule is none
}

test "only a manager can set someone else's name" {
  expect is_allowed(each("ann", "mo"), db => db.names.put("ann", "Ann"))
  expect not is_allowed("bo", db => db.names.put("ann", "Ann"))
}

test "only a manager can change an exercise, its loads or its yard's rules" {
  exercise = Exercise { details: Details { title: "New" } }
  expect is_allowed("mo", db => db.exercises.put("new", exercise))
  expect not is_allowed("ann", db => db.exercises.put("new", exercise))
  expect is_allowed("mo", db => db.put_load("draft", "2", load("Bricks", [], :accept)))
  expect not is_allowed("ann", db => db.put_load("draft", "2", load("Bricks", [], :accept)))
  expect is_allowed("mo", db => db.put_waiting("open", "2", load("Bricks", [], :accept)))
  expect not is_allowed("ann", db => db.put_waiting("open", "2", load("Bricks", [], :accept)))
  expect is_allowed("mo", db => db.set_yard_rules("draft", []))
  expect not is_allowed("ann", db => db.set_yard_rules("draft", []))
}

test "only a draft's loads and features can change" {
  stage = each(Stage.all)
  (id, may_change) = (stage.name, stage == :draft)
  expect is_allowed("mo", db => db.put_load(id, "2", load("Bricks", [], :accept))) == may_change
  expect is_allowed("mo", db => db.loads.remove((id, "1"))) == may_change
  expect is_allowed("mo", db => db.exercises.remove(id)) == may_change

  with_glass = Exercise { ..exercise_at(stage), features: ["wood", "glass"] }
  expect is_allowed("mo", db => db.exercises.put(id, with_glass)) == may_change
}

test "an exercise takes in loads as it goes back to a draft only if nobody has started it" {
  id = each("open", "closed")
  expect (id == "closed") == is_allowed("mo", db => {
    db.put_load(id, "2", load("Bricks", [], :accept))
    db.exercises.put(id, exercise_at(:draft))
  })
}

// Starts a round that puts one load in play, and lists that load as of `listed_round`.
fn start_round(edit db: State, id: Str, load_id: Str, added: Load, listed_round: Int? = 2) {
  _ = db.exercises.update(id, exercise => { exercise.round += 1 })
  db.put_load(id, load_id, added)
  if listed_round is some(round) { db.load_rounds.put((id, load_id), round) }
}

test "a load comes into play only with a new round, and as one of that round's" {
  bricks = load("Bricks", [], :accept)
  expect is_allowed("mo", db => start_round(edit db, "open", "2", bricks))
  expect not is_allowed("ann", db => start_round(edit db, "open", "2", bricks))
  expect not is_allowed("mo", db => start_round(edit db, "open", "1", bricks))
  expect not is_allowed("mo", db => {
    db.put_load("open", "2", bricks)
    db.load_rounds.put(("open", "2"), 1)
  })

  listed: Int? = each(none, some(1), some(3))
  expect not is_allowed("mo", db => start_round(edit db, "open", "2", bricks, listed))
}

test "rounds come in order, and a load keeps its round" {
  (stage, round) = (each(Stage.all), each(0, 2, 3))
  expect is_allowed("mo", db => db.exercises.put(stage.name, Exercise {
    ..exercise_at(stage),
    round,
  })) == (stage == :open and round == 2)

  var before = sample_state()
  start_round(edit before, "open", "2", load("Bricks", [], :accept))
  expect not is_allowed_on(before, "mo", db => db.exercises.put("open", exercise_at(:open)))
  expect not is_allowed_on(before, "mo", db => db.load_rounds.remove(("open", "2")))
  expect not is_allowed_on(before, "mo", db => {
    start_round(edit db, "open", "3", load("Rubble", [], :accept), 3)
    db.load_rounds.put(("open", "1"), 3)
  })
}

// The open exercise is in round 3, whose loads are "3" and "4". Round 2 added "2".
fn in_round_three() -> State {
  var db = sample_state()
  start_round(edit db, "open", "2", load("Bricks", [], :accept))
  start_round(edit db, "open", "3", load("Rubble", [], :accept), 3)
  db.put_load("open", "4", load("Shed", ["wood"], :sort))
  db.load_rounds.put(("open", "4"), 3)
  db
}

fn go_back(edit db: State, round: Int, waiting_ids: [Str]) {
  _ = db.exercises.update("open", exercise => { exercise.round = round })
  for id in waiting_ids {
    db.waiting.put(("open", id), db.loads.get(("open", id)) else panic("it's in play"))
    db.loads.remove(("open", id))
    db.load_rounds.remove(("open", id))
  }
}

test "a manager takes back one round at a time, with all of its loads and no others" {
  expect not is_allowed_on(in_round_three(), "ann", db => go_back(edit db, 2, ["3", "4"]))

  round = each(1, 2, 3)
  ids: List<Str> = each([], ["3"], ["3", "4"], ["2", "3", "4"], ["1", "3", "4"])
  expect is_allowed_on(in_round_three(), "mo", db => go_back(edit db, round, ids))
    == ((round == 2 and ids == ["3", "4"]) or (round == 3 and ids.is_empty()))
}

test "a load that's taken back waits just as it was, and is no longer in play" {
  key = ("open", "3")
  rubble = load("Rubble", [], :accept)
  expect not is_allowed_on(in_round_three(), "mo", db => {
    go_back(edit db, 2, ["3", "4"])
    match each("lost", "changed", "in play", "listed") {
      "lost" => db.waiting.remove(key)
      "changed" => db.put_waiting(key.0, key.1, Load { ..rubble, verdict: :sort })
      "in play" => db.put_load(key.0, key.1, rubble)
      else => db.load_rounds.put(key, 3)
    }
  })
}

test "a round isn't taken back once anyone has run a checklist in it" {
  (id, round) = (each("open", "closed"), each(2, 3))
  var before = in_round_three()
  version = Version { rules: [], revealed: none, run_at: Moment.epoch(), round }
  before.versions.put((id, "bo", 1), Private("bo", version))
  expect is_allowed_on(before, "mo", db => go_back(edit db, 2, ["3", "4"]))
    == ((id, round) != ("open", 3))
}

test "no round starts that can't be passed, or that the yard's rules get wrong" {
  verdict = each(gate.Verdict.all)
  expect is_allowed("mo", db => start_round(edit db, "open", "2", load("Shed", ["wood"], verdict)))
    == (verdict == :sort)

  var before = sample_state()
  before.set_yard_rules("open", [rule([], :sort)])
  expect (verdict == :sort) == is_allowed_on(before, "mo", db => {
    start_round(edit db, "open", "2", load("Bricks", [], verdict))
  })
}

test "a version is of the current round" {
  var before = sample_state()
  start_round(edit before, "open", "2", load("Shed", ["wood"], :sort))
  round = each(1, 2, 3)
  version = Version { rules: [rule([], :sort)], revealed: none, run_at: Moment.epoch(), round }
  expect (round == 2) == is_allowed_on(before, "ann", db => {
    db.versions.put(("open", "ann", 2), Private("ann", version))
  })
}

test "no exercise is opened that can't be passed" {
  verdict = each(gate.Verdict.sort, gate.Verdict.accept)
  expect (verdict == :sort) == is_allowed("mo", db => {
    db.put_load("draft", "2", load("Shed", ["wood"], verdict))
    db.exercises.put("draft", exercise_at(:open))
  })
}

test "the yard's rules get every load in play right" {
  (stage, verdict) = (each(Stage.all), each(gate.Verdict.all))
  expect is_allowed("mo", db => db.set_yard_rules(stage.name, [rule([], verdict)]))
    == (stage == :draft or verdict == :sort)

  var before = sample_state()
  before.set_yard_rules("draft", [rule([], verdict)])
  expect is_allowed_on(before, "mo", db => db.exercises.put("draft", exercise_at(:open)))
    == (verdict == :sort)
}

test "an exercise that's been started is never a draft again" {
  expect is_allowed("mo", db => db.exercises.put("closed", exercise_at(:draft)))
  expect not is_allowed("mo", db => db.exercises.put("open", exercise_at(:draft)))
}

test "a version is never changed or removed" {
  who = each("ann", "mo")
  key = ("open", "ann", 1)
  expect not is_allowed(who, db => db.versions.remove(key))
  expect not is_allowed(who, db => db.versions.put(key, version_of("ann", [rule([], :refuse)])))
}

test "a trainee saves only their own next version, in an open exercise" {
  expect is_allowed("ann", db => db.versions.put(("open", "ann", 2), version_of("ann")))
  expect not is_allowed("ann", db => db.versions.put(("open", "ann", 3), version_of("ann")))
  expect not is_allowed("ann", db => db.versions.put(("open", "ann", 2), version_of("bo")))
  expect not is_allowed("bo", db => db.versions.put(("open", "ann", 2), version_of("ann")))
  expect not is_allowed("mo", db => db.versions.put(("open", "mo", 1), version_of("mo")))

  id = each("draft", "closed", "missing")
  expect not is_allowed("ann", db => db.versions.put((id, "ann", 1), version_of("ann")))
}

test "a version reveals a load that it should" {
  (fence, sorting) = (load("Fence", ["wood"], :sort), [rule([], :sort)])
  expect may_reveal([], fence) and may_reveal(sorting, none)
  expect not may_reveal([], none)
  expect not may_reveal(sorting, fence)
  expect not may_reveal([], load("Another exercise's", ["wood"], :sort))
}

fn may_reveal(rules: [gate.Rule], revealed: Load?) -> Bool {
  version = Version { rules, revealed, run_at: Moment.epoch() }
  is_allowed("ann", db => db.versions.put(("open", "ann", 2), Private("ann", version)))
}

// Ann was shown the Fence. Bo was shown the Bricks, which were added before it.
test "a version reveals a load that its trainee has seen before a new one, and then the oldest" {
  (bricks, fence) = (load("Bricks", [], :accept), load("Fence", ["wood"], :sort))
  var before = sample_state()
  before.put_load("open", "0", bricks)
  before.put_load("open", "2", load("Shed", ["wood"], :sort))
  before.versions.put(("open", "bo", 1), version_of("bo", revealed: bricks))

  (who, number, due) = each(("ann", 2, "Fence"), ("bo", 2, "Bricks"), ("cy", 1, "Bricks"))
  revealed = each(bricks, fence, load("Shed", ["wood"], :sort))
  expect (revealed.name == due) == is_allowed_on(before, who, db => {
    db.versions.put(("open", who, number), version_of(who, revealed: revealed))
  })
}
