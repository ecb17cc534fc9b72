// Proves that what a trainee is sent doesn't depend on the loads, the yard's rules or other
// trainees' versions. Nothing calls these. Each makes the page's call in two worlds, and compares
// the replies.
import calls { Seen }
import server/backend { Staff, Tx, User }
import server/private_rows { Private }
import server/store
import ../share/gate { Checklist, Load }
import ../share/progress { Version }
import ./access
import ./exercises { Setup }
import ./home
import ./practice
import ./stages
import ./state { State }

// How the two worlds differ: in all of their loads, their waiting loads or their yard's rules, or
// in one version that's added, changed or removed. If no such difference shows, then no series of
// them does.
pub type Difference =
  | loads(store.Table<(Text, Text), Private<Load>>, rounds: store.Table<(Text, Text), Int>)
  | waiting(store.Table<(Text, Text), Private<Load>>)
  | yard_rules(store.Table<Text, Private<Checklist>>)
  | version(key: (Text, Text, Int), row: Private<Version>?)

fn Difference.is_own_work(self, user: User) -> Bool {
  self is :version(key, _) and key.1 == user.id
}

fn Difference.apply(self, edit db: State) {
  match self {
    :loads(others, rounds) => {
      db.loads = copy others
      db.load_rounds = copy rounds
    }
    :waiting(others) => db.waiting = copy others
    :yard_rules(others) => db.yard_rules = copy others
    :version(key, some(row)) => db.versions.put(key, row)
    :version(key, none) => db.versions.remove(key)
  }
}

// A refusal could give something away too.
type Reply<T, E> = sent(T) | refused(E)

fn reply<T, E>(call: fn() -> T fails E) -> Reply<T, E> {
  :sent(call() catch refusal { return :refused(refusal) })
}

// ## The screens

// A trainee's screen for an exercise is the same. So a load can reach it only in one of their own
// versions.
pub fn sheet_is_the_same(
  edit db: State,
  user: User,
  id: Text,
  difference: Difference,
) -> ProofOnly<Bool> fails nothing {
  claim result

  if difference.is_own_work(user) { return proof_only(true) }
  before = reply(() => practice.sheet(user, db, id))
  difference.apply(edit db)
  after = reply(() => practice.sheet(user, db, id))
  proof_only(identical(before, after))
}

// So is their first screen, which is never refused. A manager's counts the loads and the passes.
pub fn cards_are_the_same(edit db: State, user: User, difference: Difference) -> ProofOnly<Bool>
    fails nothing {
  claim result

  if user.role >= 1 or difference.is_own_work(user) { return proof_only(true) }
  spec original = db
  before = home.cards(user, db) catch _ { return proof_only(false) }
  difference.apply(edit db)
  after = home.cards(user, db) catch _ { return proof_only(false) }
  prove have_same_versions(original, db, user.id)
  prove every id: Text {
    every round: Int {
      if home.summary(original, user, id, round) returns first
          and home.summary(db, user, id, round) returns second {
        identical(first, second)
      }
    }
  }

  proof_only(identical(before, after))
}

spec fn have_same_versions(one: State, other: State, trainee_id: Str) -> Bool {
  every id: Text {
    one.versions.count_in(:under((id, trainee_id)))
        == other.versions.count_in(:under((id, trainee_id)))
      and every number: Int {
        identical(
          one.versions.row((id, trainee_id, number)),
          other.versions.row((id, trainee_id, number)),
        )
      }
  }
}

// ## A run

// A run is refused in both worlds, in the same words, or else in neither.
// allow(lost-edit): the two worlds are only compared.
pub fn refusal_is_the_same(
  db: State,
  user: User,
  edit tx: Tx,
  id: Text,
  rules: Checklist,
  difference: Difference,
) -> ProofOnly<Bool> fails nothing {
  claim result

  if difference.is_own_work(user) or tx.user_id != user.id { return proof_only(true) }
  var one = copy db, other = copy db
  difference.apply(edit other)
  proof versions_are_the_same(one, other, user, id, tx.user_id)
  first = reply(() => practice.run(user, edit one, edit tx, id, rules))
  second = reply(() => practice.run(user, edit other, edit tx, id, rules))
  proof_only(identical(first, second))
}

// After a run, the screen can differ only if the loads in play do, and then only if another one
// was revealed. So it doesn't say how many loads there are, or how many were wrong.
// allow(lost-edit): the two worlds are only compared.
pub fn run_tells_only_its_load(
  db: State,
  user: User,
  edit tx: Tx,
  id: Text,
  rules: Checklist,
  difference: Difference,
) -> ProofOnly<Bool> fails nothing {
  claim result

  if difference.is_own_work(user) or tx.user_id != user.id { return proof_only(true) }
  var one = copy db, other = copy db
  difference.apply(edit other)
  proof versions_are_the_same(one, other, user, id, tx.user_id)

  // With the same loads and the same earlier versions, the judge picks the same load.
  prove if difference is not :loads(_, _)
      and access.versions(one, user, id, tx.user_id) returns earlier
      and progress.revealed_loads(earlier) returns seen
      and access.judge(one, id, rules, seen) returns picked
      and access.judge(other, id, rules, seen) returns other_picked {
    identical(picked, other_picked)
  }

  // The functions above cover refusals.
  first = sheet_after_run(edit one, user, edit tx, id, rules) catch _ { return proof_only(true) }
  second = sheet_after_run(edit other, user, edit tx, id, rules) catch _ { return proof_only(true) }

  proof_only(
    identical(first, second)
      or (difference is :loads(_, _)
        and not identical(first.versions.last()?.revealed, second.versions.last()?.revealed))
  )
}

proof fn versions_are_the_same(one: State, other: State, user: User, id: Text, trainee_id: Text) {
  require have_same_versions(one, other, trainee_id)
  claim if access.versions(one, user, id, trainee_id) returns first
      and access.versions(other, user, id, trainee_id) returns second {
    identical(first, second)
  }
}

fn sheet_after_run(
  edit db: State,
  user: User,
  edit tx: Tx,
  id: Text,
  rules: Checklist,
) -> practice.Sheet {
  practice.run(user, edit db, edit tx, id, rules)
  practice.sheet(user, db, id)
}

// ## Rounds

// Starting one changes nothing on a trainee's screen but its number.
pub fn round_tells_only_its_number(
  edit db: State,
  staff: Staff,
  seen: Seen<Setup>,
  user: User,
) -> ProofOnly<Bool> fails nothing {
  claim result

  id = seen.value.id
  before = practice.sheet(user, db, id) catch _ { return proof_only(true) }
  stages.start_round(staff, edit db, seen) catch _ { return proof_only(true) }
  after = practice.sheet(user, db, id) catch _ { return proof_only(false) }
  proof_only(identical(after, practice.Sheet { ..before, round: before.round + 1 }))
}

// Nor does taking one back.
pub fn taking_back_tells_only_the_number(
  edit db: State,
  staff: Staff,
  seen: Seen<Setup>,
  user: User,
) -> ProofOnly<Bool> fails nothing {
  claim result

  id = seen.value.id
  before = practice.sheet(user, db, id) catch _ { return proof_only(true) }
  stages.take_back_round(staff, edit db, seen) catch _ { return proof_only(true) }
  after = practice.sheet(user, db, id) catch _ { return proof_only(false) }
  proof_only(identical(after, practice.Sheet { ..before, round: before.round - 1 }))
}
