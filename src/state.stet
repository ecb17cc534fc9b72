// What the server saves, and the rules that it follows. Rows are held in memory, and each change is
// synced to a log on disk before the reply is sent.
import server/members
import server/private_rows { Private, Reader }
import server/saved_state
import server/store
import ../share/gate { Checklist, Features, Load }
import ../share/idle
import ../share/judging
import ../share/passing
import ../share/progress { Version }
import ./roles { Role }

// A form shows the message that follows each `where`.
pub type UserName = Text
  where not it.is_blank() and it.char_count() <= 100, "Enter a name of up to 100 characters."

pub type Title = Text
  where not it.is_blank() and it.char_count() <= 80, "Enter a title of up to 80 characters."

pub type Briefing = Text where it.char_count() <= 1_000, "Keep the briefing to 1,000 characters."

// What a trainee reads before they start.
pub data Details { title: Title, briefing: Briefing = "" }

// Trainees can't see a draft, and can only read an exercise that's closed.
pub type Stage = draft | open | closed

// `moves` counts its changes of stage and the rounds taken back, so that a late Close can't undo a
// newer Reopen, nor a late take-back a round that's been started again.
pub data Exercise {
  details: Details,
  features: Features = [],
  stage: Stage = :draft,
  moves: Int = 0,
  round: Int = 1,
}

pub type State {
  // By user id. Show these to others, and not email addresses.
  pub names: store.Table<Text, UserName> = store.Table(),
  pub exercises: store.Table<Text, Exercise> = store.Table(),  // by id

  // A draft's loads, and those in play, by exercise and id. They all belong to `managers`.
  pub loads: store.Table<(Text, Text), Private<Load>> = store.Table(),

  // The round that put a load in play, by the load's key. Those of round 1 aren't listed.
  pub load_rounds: store.Table<(Text, Text), Int> = store.Table(),

  // Loads that wait for the next round. They're kept apart, where the judge doesn't look.
  pub waiting: store.Table<(Text, Text), Private<Load>> = store.Table(),

  // By exercise.
  pub yard_rules: store.Table<Text, Private<Checklist>> = store.Table(),

  // By exercise, trainee and number. Each belongs to its trainee.
  pub versions: store.Table<(Text, Text, Int), Private<Version>> = store.Table(),
}

pub State is store.Tables

// The owner of every load, and of the yard's rules. It can't be mistaken for a user's id.
pub const managers = "managers"

// `round` is the first that the load is in, or will be in.
pub data SavedLoad { key id: Text, load: Load, round: Int }

// Returns a draft's loads, or those in play, oldest first. It takes a Reader for `managers`.
pub fn State.loads_in(self, exercise_id: Str, reader: Reader) -> List<SavedLoad> {
  // The code and the rules both read through this, so it has to give every load, and no other.
  claim every id: Text {
    if @loads.row((exercise_id, id)) is some(stored) {
      any saved in result { saved.id == id and stored.read(reader) == saved.load }
    }
  }

  claim every saved in result {
    @loads.row((exercise_id, saved.id)) is some(stored) and stored.read(reader) == saved.load
  }

  @loads.all().under(exercise_id).to_list().map(((key, stored)) => SavedLoad {
    id: key.1,
    load: stored.read(reader) else panic("every load belongs to the managers"),
    round: @load_rounds.get(key) else 1,
  })
}

// Returns the loads that wait for an exercise's next round, oldest first.
pub fn State.waiting_in(self, exercise_id: Str, reader: Reader) -> List<SavedLoad> {
  @waiting.all().under(exercise_id).to_list().map(((key, stored)) => SavedLoad {
    id: key.1,
    load: stored.read(reader) else panic("every load belongs to the managers"),
    round: @round_of(exercise_id) + 1,
  })
}

// Returns none if the exercise has no yard's rules.
pub fn State.yard_rules_in(self, exercise_id: Str, reader: Reader) -> Checklist? {
  stored = try @yard_rules.get(exercise_id)
  stored.read(reader) else panic("the yard's rules belong to the managers")
}

// Returns the versions that the reader's owner has run in an exercise, oldest first. It gets each
// by its number, since a proof can't tell that a walk is unaffected by other trainees' rows.
pub fn State.versions_in(self, exercise_id: Str, reader: Reader) -> List<Version> {
  claim result.size == @versions.count_in(:under((exercise_id, reader.owner)))
  claim every at, version in result {
    @versions.row((exercise_id, reader.owner, at + 1)) is some(stored)
      and stored.read(reader) is some(saved)
      and identical(saved, version)
  }

  List.filled_by(@versions.count_under((exercise_id, reader.owner)), at => {
    stored = @versions.get((exercise_id, reader.owner, at + 1)) else panic("versions have no gaps")
    stored.read(reader) else panic("a version belongs to the trainee in its key")
  })
}

// Whether anyone has run a checklist in this exercise.
pub fn State.is_started(self, exercise_id: Str) -> Bool { @versions.count_under(exercise_id) > 0 }

// Whether anyone has run a checklist in this round. It looks inside every trainee's versions.
pub fn State.is_run_in(self, exercise_id: Str, round: Int) -> Bool {
  // This goes by key, since `values` would copy all the checklists at once.
  @versions.all().under(exercise_id).keys().any(key => {
    @versions.get(key) is some(stored)
      and stored.read(private_rows.read_as(stored.owner))?.round == round
  })
}

// Returns the keys of the loads that a round after the first put in play.
fn State.added_in(self, exercise_id: Str, round: Int) -> List<(Text, Text)> {
  claim every key: (Text, Text) {
    result.has(key) == (key.0 == exercise_id and @load_rounds.row(key) == round)
  }

  @load_rounds.all().under(exercise_id).keys().filter(key => @load_rounds.get(key) == round)
}

fn State.stage_of(self, exercise_id: Str) -> Stage {
  @exercises.get(exercise_id)?.stage else :draft
}

fn State.round_of(self, exercise_id: Str) -> Int { @exercises.get(exercise_id)?.round else 1 }

pub fn State.put_load(edit self, exercise_id: Str, id: Str, take load: Load) {
  @loads.put((exercise_id, id), Private(managers, load))
}

pub fn State.put_loads(edit self, exercise_id: Str, loads: [SavedLoad]) {
  for saved in loads {
    invariant every key: (Text, Text) {
      key.0 == exercise_id or identical(@loads.row(key), (old @loads).row(key))
    }

    @put_load(exercise_id, saved.id, saved.load)
  }
}

// Adds loads that are new in this round, and leaves the earlier ones as they are.
pub fn State.put_in_play(edit self, exercise_id: Str, loads: [SavedLoad], round: Int) {
  for saved in loads {
    invariant every key: (Text, Text) {
      (identical(@loads.row(key), (old @loads).row(key))
          and @load_rounds.row(key) == (old @load_rounds).row(key))
        or (key.0 == exercise_id
          and (old @loads).row(key) is none
          and @load_rounds.row(key) == round)
    }

    @loads.insert((exercise_id, saved.id), Private(managers, saved.load))
    @load_rounds.put((exercise_id, saved.id), round)
  }
}

// Makes a round's loads wait again. They keep their ids, and so the order that they were added in.
pub fn State.take_out_of_play(edit self, exercise_id: Str, round: Int) {
  claim every key: (Text, Text) {
    if key.0 == exercise_id and (old @load_rounds).row(key) == round {
      has_gone_to_wait(old self, self, key)
    } else {
      is_left_alone(old self, self, key)
    }
  }

  keys = @added_in(exercise_id, round)
  for done, key in keys {
    invariant every other: (Text, Text) {
      if keys[..done].has(other) {
        has_gone_to_wait(old self, self, other)
      } else {
        is_left_alone(old self, self, other)
      }
    }

    @waiting.insert(key, @loads.get(key) else panic("only a load in play is listed under a round"))
    @loads.remove(key)
    @load_rounds.remove(key)
  }
}

spec fn has_gone_to_wait(before: State, after: State, key: (Text, Text)) -> Bool {
  before.waiting.row(key) is none
    and identical(after.waiting.row(key), before.loads.row(key))
    and after.loads.row(key) is none
    and after.load_rounds.row(key) is none
}

spec fn is_left_alone(before: State, after: State, key: (Text, Text)) -> Bool {
  identical(after.waiting.row(key), before.waiting.row(key))
    and identical(after.loads.row(key), before.loads.row(key))
    and after.load_rounds.row(key) == before.load_rounds.row(key)
}

pub fn State.put_waiting(edit self, exercise_id: Str, id: Str, take load: Load) {
  @waiting.put((exercise_id, id), Private(managers, load))
}

pub fn State.set_yard_rules(edit self, exercise_id: Str, rules: Checklist?) {
  if rules is some(checklist) {
    @yard_rules.put(exercise_id, Private(managers, copy checklist))
  } else {
    @yard_rules.remove(exercise_id)
  }
}

pub const database = saved_state.Database<State>.new()

// Users sign in with an email address that they've shown is theirs. Their session is in a cookie.
pub const store_options: saved_state.Options = saved_state.Options {
  members: members.Options {
    token_transport: :cookie,
    idle_timeout: idle.timeout,
    names: :confirmed_emails,
    // So that an admin who leaves can be removed by another. Any admin can then demote or disable
    // the rest, so say that in your README.
    top_role: Role.admin.rank(),
  },
}

pub State is saved_state.Stored {
  keeps_members = true
  keeps_jobs = true
  staff_role = Role.manager.rank()  // The lowest rank for an export that takes `Staff`.

  // This runs after every change, whichever mutation, job or sign-up made it. If a rule is broken,
  // nothing is saved.
  fn rules(before: State, after: State, edit tx: saved_state.Tx) {
    // A new table won't compile until it's listed here.
    State { names, exercises, loads, load_rounds, waiting, yard_rules, versions } = after
    is_manager = roles.is_manager(tx.role)

    only_own_name = names.all_changes(before.names, (member_id, _, _) => member_id == tx.user_id)
    tx.guard_rule("only a manager can set someone else's name", only_own_name or is_manager)

    same_exercises = exercises.all_changes(before.exercises, (_, _, _) => false)
      and loads.all_changes(before.loads, (_, _, _) => false)
      and load_rounds.all_changes(before.load_rounds, (_, _, _) => false)
      and waiting.all_changes(before.waiting, (_, _, _) => false)
      and yard_rules.all_changes(before.yard_rules, (_, _, _) => false)
    kept_managers = tx.keeps_rule(
      "only a manager can change an exercise, its loads or its yard's rules",
      is_manager or same_exercises,
    )
    proved require kept_managers

    kept_fixed = tx.keeps_rule(
      "only a draft's loads and features can change, though a round's loads come and go with it",
      only_drafts_change(before, after),
    )
    proved require kept_fixed

    kept_rounds = tx.keeps_rule(
      "rounds come in order, and a load keeps its round",
      rounds_go_in_order(before, after),
    )
    proved require kept_rounds

    kept_runs = tx.keeps_rule(
      "a round is taken back whole, and only if nobody has run a checklist in it",
      only_unrun_rounds_go_back(before, after),
    )
    proved require kept_runs

    kept_opened = tx.keeps_rule(
      "an exercise that's been started is never a draft again",
      stays_opened(before, after),
    )
    proved require kept_opened

    kept_history = tx.keeps_rule(
      "a version is never changed or removed",
      versions.all_old_rows(before.versions, _ => false),
    )
    proved require kept_history

    kept_own_runs = tx.keeps_rule(
      "a trainee saves only their own next version, in an open exercise",
      only_own_runs(before, after, tx.user_id, is_manager),
    )
    proved require kept_own_runs

    kept_fair = tx.keeps_rule(
      "a version is of the current round, and reveals the load that it should",
      all_are_judged_fairly(before, after),
    )
    proved require kept_fair

    kept_agreed = tx.keeps_rule(
      "the yard's rules get every load in play right",
      yard_rules_stay_right(before, after),
    )
    proved require kept_agreed

    tx.guard_rule(
      "no exercise or round is opened that can't be passed",
      all_can_be_passed(before, after),
    )
  }
}

// One that goes back to being a draft takes in its waiting loads as it does so.
fn only_drafts_change(before: State, after: State) -> Bool {
  after.loads.all_changes(before.loads, (key, was, _) => {
    before.stage_of(key.0) == :draft
      or after.stage_of(key.0) == :draft
      or (was is none and is_for_new_round(before, after, key))
      or is_taken_back(before, after, key)
  })
    and after.exercises.all_changes(before.exercises, (_, was, now) => {
      previous = was else return true
      previous.stage == :draft or now?.features == previous.features
    })
}

// Whether this change starts a round, and lists the load as one that it puts in play.
fn is_for_new_round(before: State, after: State, key: (Text, Text)) -> Bool {
  round = after.round_of(key.0)
  round > before.round_of(key.0) and after.load_rounds.get(key) == round
}

// Whether this change takes back the load's round, and leaves the load waiting, just as it was.
fn is_taken_back(before: State, after: State, key: (Text, Text)) -> Bool {
  round = before.round_of(key.0)
  after.round_of(key.0) < round
    and before.load_rounds.get(key) == round
    and not after.loads.has(key)
    and after.waiting.get(key) == before.loads.get(key)
}

fn rounds_go_in_order(before: State, after: State) -> Bool {
  after.exercises.all_changes(before.exercises, (id, _, now) => {
    exercise = now else return true
    exercise.round == before.round_of(id)
      or (exercise.stage == :draft and exercise.round == 1)
      or (before.stage_of(id) == :open and exercise.round - 1 == before.round_of(id))
      or (before.round_of(id) > 1 and exercise.round == before.round_of(id) - 1)
  })
    and after.load_rounds.all_changes(before.load_rounds, (key, _, now) => {
      if now is none {
        return after.stage_of(key.0) == :draft or is_taken_back(before, after, key)
      }

      not before.loads.has(key) and is_for_new_round(before, after, key)
    })
}

// Otherwise a version's score could change, or one round's runs be judged on different loads.
fn only_unrun_rounds_go_back(before: State, after: State) -> Bool {
  after.exercises.all_changes(before.exercises, (id, _, _) => {
    round = before.round_of(id)
    after.round_of(id) >= round
      or after.stage_of(id) == :draft
      or (not after.is_run_in(id, round) and after.added_in(id, round).is_empty())
  })
}

fn stays_opened(before: State, after: State) -> Bool {
  after.exercises.all_changes(before.exercises, (id, _, now) => {
    now?.stage is some(:open | :closed) or before.stage_of(id) == :draft or not after.is_started(id)
  })
}

fn only_own_runs(before: State, after: State, user_id: Str, is_manager: Bool) -> Bool {
  after.versions.all_changes(before.versions, (key, _, now) => {
    (exercise_id, trainee_id, number) = key
    not is_manager
      and trainee_id == user_id
      and now?.owner == trainee_id
      and before.stage_of(exercise_id) == :open
      and number == before.versions.count_under((exercise_id, trainee_id)) + 1
  })
}

fn all_can_be_passed(before: State, after: State) -> Bool {
  after.exercises.all_changes(before.exercises, (id, _, now) => {
    exercise = now else return true
    loads = after.loads_in(id, private_rows.read_as(managers)).map(saved => saved.load)
    exercise.stage == :draft or passing.can_be_passed(exercise.features, loads)
  })
}

// They could come to disagree if the rules change, an exercise is opened or a round starts.
fn yard_rules_stay_right(before: State, after: State) -> Bool {
  after.yard_rules.all_changes(before.yard_rules, (id, _, _) => after.has_right_yard_rules(id))
    and after.exercises.all_changes(before.exercises, (id, _, _) => {
      has_no_new_loads = before.stage_of(id) != :draft and after.round_of(id) <= before.round_of(id)
      has_no_new_loads or after.has_right_yard_rules(id)
    })
}

fn State.has_right_yard_rules(self, exercise_id: Str) -> Bool {
  reader = private_rows.read_as(managers)
  rules = @yard_rules_in(exercise_id, reader) else return true
  @stage_of(exercise_id) == :draft
    or @loads_in(exercise_id, reader).all(saved => judging.outcome(rules, saved.load) == :right)
}

// A new version holds just what the judge picks, given all that its trainee has been shown so far.
fn all_are_judged_fairly(before: State, after: State) -> Bool {
  after.versions.all_changes(before.versions, (key, _, now) => {
    stored = now else return true
    trainee = private_rows.read_as(key.1)
    version = stored.read(trainee) else return false
    loads = before.loads_in(key.0, private_rows.read_as(managers)).map(saved => saved.load)
    seen = progress.examples(before.versions_in(key.0, trainee))
    version.round == before.round_of(key.0)
      and version.revealed == judging.load_to_reveal(version.rules, loads, seen)
  })
}
