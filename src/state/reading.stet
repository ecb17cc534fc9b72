// Reading the saved rows. Queries and mutations get the private ones through access.stet.
part of state

// `round` is the first that the load is in, or will be in.
pub data SavedLoad { key id: Text, load: Load, round: Int }

// Returns a draft's loads, or those in play, oldest first. It takes a Reader for `managers`.
pub fn State.loads_in(self, exercise_id: Str, reader: Reader) -> List<SavedLoad> {
  // The code and the rules both read through this, so it has to give every load, and no other.
  claim every id: Text {
    if @loads.row((exercise_id, id)) is some(stored) {
      any saved in result { saved.id == id and stored.read(reader) == saved.load }
    }
  }

  claim every saved in result {
    @loads.row((exercise_id, saved.id)) is some(stored) and stored.read(reader) == saved.load
  }

  @loads.all().under(exercise_id).to_list().map(((key, stored)) => SavedLoad {
    id: key.1,
    load: stored.read(reader) else panic("every load belongs to the managers"),
    round: @load_rounds.get(key) else 1,
  })
}

// Returns the loads that wait for an exercise's next round, oldest first.
pub fn State.waiting_in(self, exercise_id: Str, reader: Reader) -> List<SavedLoad> {
  @waiting.all().under(exercise_id).to_list().map(((key, stored)) => SavedLoad {
    id: key.1,
    load: stored.read(reader) else panic("every load belongs to the managers"),
    round: @round_of(exercise_id) + 1,
  })
}

// Returns none if the exercise has no yard's rules.
pub fn State.yard_rules_in(self, exercise_id: Str, reader: Reader) -> Checklist? {
  stored = try @yard_rules.get(exercise_id)
  stored.read(reader) else panic("the yard's rules belong to the managers")
}

// Returns the versions that the reader's owner has run in an exercise, oldest first. It gets each
// by its number, since a proof can't tell that a walk is unaffected by other trainees' rows.
pub fn State.versions_in(self, exercise_id: Str, reader: Reader) -> List<Version> {
  claim result.size == @versions.count_in(:under((exercise_id, reader.owner)))
  claim every at, version in result {
    @versions.row((exercise_id, reader.owner, at + 1)) is some(stored)
      and stored.read(reader) is some(saved)
      and identical(saved, version)
  }

  List.filled_by(@versions.count_under((exercise_id, reader.owner)), at => {
    stored = @versions.get((exercise_id, reader.owner, at + 1)) else panic("versions have no gaps")
    stored.read(reader) else panic("a version belongs to the trainee in its key")
  })
}

// Whether anyone has run a checklist in this exercise.
pub fn State.is_started(self, exercise_id: Str) -> Bool { @versions.count_under(exercise_id) > 0 }

// Whether anyone has run a checklist in this round. It looks inside every trainee's versions.
pub fn State.is_run_in(self, exercise_id: Str, round: Int) -> Bool {
  // This goes by key, since `values` would copy all the checklists at once.
  @versions.all().under(exercise_id).keys().any(key => {
    @versions.get(key) is some(stored)
      and stored.read(private_rows.read_as(stored.owner))?.round == round
  })
}

// Returns the keys of the loads that a round after the first put in play.
fn State.added_in(self, exercise_id: Str, round: Int) -> List<(Text, Text)> {
  claim every key: (Text, Text) {
    result.has(key) == (key.0 == exercise_id and @load_rounds.row(key) == round)
  }

  @load_rounds.all().under(exercise_id).keys().filter(key => @load_rounds.get(key) == round)
}

fn State.stage_of(self, exercise_id: Str) -> Stage {
  @exercises.get(exercise_id)?.stage else :draft
}

fn State.round_of(self, exercise_id: Str) -> Int { @exercises.get(exercise_id)?.round else 1 }
