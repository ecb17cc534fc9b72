// The rules that every change to the saved data has to pass. state.tests breaks each on purpose.
part of state

pub State is saved_state.Stored {
  keeps_members = true
  keeps_jobs = true
  staff_role = Role.manager.rank()  // The lowest rank for an export that takes `Staff`.

  // This runs after every change, whichever mutation or job made it. If a rule is broken, nothing
  // is saved.
  fn rules(before: State, after: State, edit tx: saved_state.Tx) {
    // A new table won't compile until it's listed here.
    State { names, exercises, loads, load_rounds, waiting, yard_rules, versions } = after
    is_manager = roles.is_manager(tx.role)

    only_own_name = names.all_changes(before.names, (member_id, _, _) => member_id == tx.user_id)
    tx.guard_rule("only a manager can set someone else's name", only_own_name or is_manager)

    same_exercises = exercises.all_changes(before.exercises, (_, _, _) => false)
      and loads.all_changes(before.loads, (_, _, _) => false)
      and load_rounds.all_changes(before.load_rounds, (_, _, _) => false)
      and waiting.all_changes(before.waiting, (_, _, _) => false)
      and yard_rules.all_changes(before.yard_rules, (_, _, _) => false)
    kept_managers = tx.keeps_rule(
      "only a manager can change an exercise, its loads or its yard's rules",
      is_manager or same_exercises,
    )
    proved require kept_managers

    kept_features = tx.keeps_rule(
      "only a draft's features can change",
      features_change_only_in_drafts(before, after),
    )
    proved require kept_features

    kept_loads = tx.keeps_rule(
      "a load in play comes and goes only with its round, or as its exercise goes back to a draft",
      loads_in_play_stay_fixed(before, after),
    )
    proved require kept_loads

    kept_order = tx.keeps_rule("rounds come and go in order", rounds_go_in_order(before, after))
    proved require kept_order

    kept_rounds = tx.keeps_rule("a load keeps its round", loads_keep_their_rounds(before, after))
    proved require kept_rounds

    kept_runs = tx.keeps_rule(
      "a round is taken back whole, and only if nobody has run a checklist in it",
      only_unrun_rounds_go_back(before, after),
    )
    proved require kept_runs

    kept_opened = tx.keeps_rule(
      "an exercise that's been started is never a draft again",
      stays_opened(before, after),
    )
    proved require kept_opened

    kept_history = tx.keeps_rule(
      "a version is never changed or removed",
      versions.all_old_rows(before.versions, _ => false),
    )
    proved require kept_history

    kept_own_runs = tx.keeps_rule(
      "a trainee saves only their own next version, in an open exercise",
      only_own_runs(before, after, tx.user_id, is_manager),
    )
    proved require kept_own_runs

    kept_fair = tx.keeps_rule(
      "a version is of the current round, and reveals the load that it should",
      all_are_judged_fairly(before, after),
    )
    proved require kept_fair

    kept_agreed = tx.keeps_rule(
      "the yard's rules get every load in play right",
      yard_rules_stay_right(before, after),
    )
    proved require kept_agreed

    tx.guard_rule(
      "no exercise or round is opened that can't be passed",
      all_can_be_passed(before, after),
    )
  }
}

// ## Exercises and their loads

fn features_change_only_in_drafts(before: State, after: State) -> Bool {
  after.exercises.all_changes(before.exercises, (_, was, now) => {
    previous = was else return true
    previous.stage == :draft or now?.features == previous.features
  })
}

fn loads_in_play_stay_fixed(before: State, after: State) -> Bool {
  after.loads.all_changes(before.loads, (key, was, _) => {
    if before.stage_of(key.0) == :draft { return true }  // A draft's loads aren't in play.

    goes_back_to_draft = after.stage_of(key.0) == :draft
    comes_with_its_round = was is none and is_for_new_round(before, after, key)
    goes_back_to_draft or comes_with_its_round or is_taken_back(before, after, key)
  })
}

fn stays_opened(before: State, after: State) -> Bool {
  after.exercises.all_changes(before.exercises, (id, _, now) => {
    now?.stage is some(:open | :closed) or before.stage_of(id) == :draft or not after.is_started(id)
  })
}

fn all_can_be_passed(before: State, after: State) -> Bool {
  after.exercises.all_changes(before.exercises, (id, _, now) => {
    exercise = now else return true
    loads = after.loads_in(id, private_rows.read_as(managers)).map(saved => saved.load)
    exercise.stage == :draft or passing.can_be_passed(exercise.features, loads)
  })
}

// ## Rounds

fn rounds_go_in_order(before: State, after: State) -> Bool {
  after.exercises.all_changes(before.exercises, (id, _, now) => {
    exercise = now else return true
    round = before.round_of(id)
    if exercise.round == round { return true }

    starts_over_as_draft = exercise.stage == :draft and exercise.round == 1
    starts_the_next = before.stage_of(id) == :open and exercise.round - 1 == round
    takes_one_back = round > 1 and exercise.round == round - 1
    starts_over_as_draft or starts_the_next or takes_one_back
  })
}

fn loads_keep_their_rounds(before: State, after: State) -> Bool {
  after.load_rounds.all_changes(before.load_rounds, (key, _, now) => {
    if now is none {
      return after.stage_of(key.0) == :draft or is_taken_back(before, after, key)
    }

    not before.loads.has(key) and is_for_new_round(before, after, key)
  })
}

// Otherwise a version's score could change, or one round's runs be judged on different loads.
fn only_unrun_rounds_go_back(before: State, after: State) -> Bool {
  after.exercises.all_changes(before.exercises, (id, _, _) => {
    round = before.round_of(id)
    after.round_of(id) >= round
      or after.stage_of(id) == :draft
      or (not after.is_run_in(id, round) and after.added_in(id, round).is_empty())
  })
}

// Whether this change starts a round, and lists the load as one that it puts in play.
fn is_for_new_round(before: State, after: State, key: (Text, Text)) -> Bool {
  round = after.round_of(key.0)
  round > before.round_of(key.0) and after.load_rounds.get(key) == round
}

// Whether this change takes back the load's round, and leaves the load waiting, just as it was.
fn is_taken_back(before: State, after: State, key: (Text, Text)) -> Bool {
  round = before.round_of(key.0)
  after.round_of(key.0) < round
    and before.load_rounds.get(key) == round
    and not after.loads.has(key)
    and after.waiting.get(key) == before.loads.get(key)
}

// ## The yard's rules

// They could come to disagree if the rules change, an exercise is opened or a round starts.
fn yard_rules_stay_right(before: State, after: State) -> Bool {
  after.yard_rules.all_changes(before.yard_rules, (id, _, _) => after.has_right_yard_rules(id))
    and after.exercises.all_changes(before.exercises, (id, _, _) => {
      has_no_new_loads = before.stage_of(id) != :draft and after.round_of(id) <= before.round_of(id)
      has_no_new_loads or after.has_right_yard_rules(id)
    })
}

fn State.has_right_yard_rules(self, exercise_id: Str) -> Bool {
  reader = private_rows.read_as(managers)
  rules = @yard_rules_in(exercise_id, reader) else return true
  @stage_of(exercise_id) == :draft
    or @loads_in(exercise_id, reader).all(saved => judging.outcome(rules, saved.load) == :right)
}

// ## Versions

fn only_own_runs(before: State, after: State, user_id: Str, is_manager: Bool) -> Bool {
  after.versions.all_changes(before.versions, (key, _, now) => {
    (exercise_id, trainee_id, number) = key
    not is_manager
      and trainee_id == user_id
      and now?.owner == trainee_id
      and before.stage_of(exercise_id) == :open
      and number == before.versions.count_under((exercise_id, trainee_id)) + 1
  })
}

// A new version holds just what the judge picks, given all that its trainee has been shown so far.
fn all_are_judged_fairly(before: State, after: State) -> Bool {
  after.versions.all_changes(before.versions, (key, _, now) => {
    stored = now else return true
    trainee = private_rows.read_as(key.1)
    version = stored.read(trainee) else return false
    loads = before.loads_in(key.0, private_rows.read_as(managers)).map(saved => saved.load)
    seen = progress.revealed_loads(before.versions_in(key.0, trainee))
    version.round == before.round_of(key.0)
      and version.revealed == judging.load_to_reveal(version.rules, loads, seen)
  })
}
