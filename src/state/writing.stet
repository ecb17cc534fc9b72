// Saving loads and the yard's rules, and moving loads between play and waiting.
part of state

pub fn State.put_load(edit self, exercise_id: Str, id: Str, take load: Load) {
  @loads.put((exercise_id, id), Private(managers, load))
}

pub fn State.put_waiting(edit self, exercise_id: Str, id: Str, take load: Load) {
  @waiting.put((exercise_id, id), Private(managers, load))
}

pub fn State.set_yard_rules(edit self, exercise_id: Str, rules: Checklist?) {
  if rules is some(checklist) {
    @yard_rules.put(exercise_id, Private(managers, copy checklist))
  } else {
    @yard_rules.remove(exercise_id)
  }
}

// ## Moves
// Each of these does a whole move, in `loads`, `load_rounds` and `waiting`. A load keeps its id,
// and so its place in the order of adding.

// Puts the waiting loads in play as this round's, and leaves the earlier ones as they are.
pub fn State.put_in_play(edit self, exercise_id: Str, round: Int) {
  for key in @waiting.all().under(exercise_id).keys() {
    invariant every other: (Text, Text) {
      (identical(@loads.row(other), (old @loads).row(other))
          and @load_rounds.row(other) == (old @load_rounds).row(other))
        or (other.0 == exercise_id
          and (old @loads).row(other) is none
          and @load_rounds.row(other) == round)
    }

    @loads.insert(key, @take_waiting(key))
    @load_rounds.put(key, round)
  }
}

// Makes all the loads a draft's, whether they were waiting or in any round.
pub fn State.gather_for_draft(edit self, exercise_id: Str) {
  for key in @waiting.all().under(exercise_id).keys() {
    invariant every other: (Text, Text) {
      other.0 == exercise_id or identical(@loads.row(other), (old @loads).row(other))
    }

    @loads.put(key, @take_waiting(key))
  }

  _ = @load_rounds.remove_range(:under(exercise_id))
}

// Makes a round's loads wait again.
pub fn State.take_out_of_play(edit self, exercise_id: Str, round: Int) {
  claim every key: (Text, Text) {
    if key.0 == exercise_id and (old @load_rounds).row(key) == round {
      has_gone_to_wait(old self, self, key)
    } else {
      is_left_alone(old self, self, key)
    }
  }

  keys = @added_in(exercise_id, round)
  for done, key in keys {
    invariant every other: (Text, Text) {
      if keys[..done].has(other) {
        has_gone_to_wait(old self, self, other)
      } else {
        is_left_alone(old self, self, other)
      }
    }

    @waiting.insert(key, @loads.get(key) else panic("only a load in play is listed under a round"))
    @loads.remove(key)
    @load_rounds.remove(key)
  }
}

fn State.take_waiting(edit self, key: (Text, Text)) -> Private<Load> {
  stored = @waiting.get(key) else panic("it was listed as waiting")
  @waiting.remove(key)
  stored
}

spec fn has_gone_to_wait(before: State, after: State, key: (Text, Text)) -> Bool {
  before.waiting.row(key) is none
    and identical(after.waiting.row(key), before.loads.row(key))
    and after.loads.row(key) is none
    and after.load_rounds.row(key) is none
}

spec fn is_left_alone(before: State, after: State, key: (Text, Text)) -> Bool {
  identical(after.waiting.row(key), before.waiting.row(key))
    and identical(after.loads.row(key), before.loads.row(key))
    and after.load_rounds.row(key) == before.load_rounds.row(key)
}
