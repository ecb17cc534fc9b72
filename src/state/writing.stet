// Saving loads and the yard's rules, and moving loads between play and waiting.
part of state

pub fn State.put_load(edit self, exercise_id: Str, id: Str, take load: Load) {
  @loads.put((exercise_id, id), Private(managers, load))
}

pub fn State.put_loads(edit self, exercise_id: Str, loads: [SavedLoad]) {
  for saved in loads {
    invariant every key: (Text, Text) {
      key.0 == exercise_id or identical(@loads.row(key), (old @loads).row(key))
    }

    @put_load(exercise_id, saved.id, saved.load)
  }
}

// Adds loads that are new in this round, and leaves the earlier ones as they are.
pub fn State.put_in_play(edit self, exercise_id: Str, loads: [SavedLoad], round: Int) {
  for saved in loads {
    invariant every key: (Text, Text) {
      (identical(@loads.row(key), (old @loads).row(key))
          and @load_rounds.row(key) == (old @load_rounds).row(key))
        or (key.0 == exercise_id
          and (old @loads).row(key) is none
          and @load_rounds.row(key) == round)
    }

    @loads.insert((exercise_id, saved.id), Private(managers, saved.load))
    @load_rounds.put((exercise_id, saved.id), round)
  }
}

// Makes a round's loads wait again. They keep their ids, and so the order that they were added in.
pub fn State.take_out_of_play(edit self, exercise_id: Str, round: Int) {
  claim every key: (Text, Text) {
    if key.0 == exercise_id and (old @load_rounds).row(key) == round {
      has_gone_to_wait(old self, self, key)
    } else {
      is_left_alone(old self, self, key)
    }
  }

  keys = @added_in(exercise_id, round)
  for done, key in keys {
    invariant every other: (Text, Text) {
      if keys[..done].has(other) {
        has_gone_to_wait(old self, self, other)
      } else {
        is_left_alone(old self, self, other)
      }
    }

    @waiting.insert(key, @loads.get(key) else panic("only a load in play is listed under a round"))
    @loads.remove(key)
    @load_rounds.remove(key)
  }
}

spec fn has_gone_to_wait(before: State, after: State, key: (Text, Text)) -> Bool {
  before.waiting.row(key) is none
    and identical(after.waiting.row(key), before.loads.row(key))
    and after.loads.row(key) is none
    and after.load_rounds.row(key) is none
}

spec fn is_left_alone(before: State, after: State, key: (Text, Text)) -> Bool {
  identical(after.waiting.row(key), before.waiting.row(key))
    and identical(after.loads.row(key), before.loads.row(key))
    and after.load_rounds.row(key) == before.load_rounds.row(key)
}

pub fn State.put_waiting(edit self, exercise_id: Str, id: Str, take load: Load) {
  @waiting.put((exercise_id, id), Private(managers, load))
}

pub fn State.set_yard_rules(edit self, exercise_id: Str, rules: Checklist?) {
  if rules is some(checklist) {
    @yard_rules.put(exercise_id, Private(managers, copy checklist))
  } else {
    @yard_rules.remove(exercise_id)
  }
}
