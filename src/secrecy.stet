// Proves that what a trainee reads doesn't depend on the loads. Nothing calls these.
import server/backend { User }
import server/private_rows { Private }
import server/store
import ../share/gate { Load }
import ./home
import ./practice
import ./state { State }

// A refusal could give something away too.
type Reply<T, E> = sent(T) | refused(E)

fn reply<T, E>(call: fn() -> T fails E) -> Reply<T, E> {
  :sent(call() catch refusal { return :refused(refusal) })
}

type Loads = store.Table<(Text, Text), Private<Load>>

// A trainee's screen for an exercise is the same whatever the loads are. So a load can reach it
// only in one of their own versions.
pub fn sheet_hides_loads(
  edit db: State,
  user: User,
  id: Text,
  take others: Loads,
) -> ProofOnly<Bool> fails nothing {
  claim result

  before = reply(() => practice.sheet(user, db, id))
  db.loads = others
  after = reply(() => practice.sheet(user, db, id))
  proof_only(identical(before, after))
}

// So are the figures on a trainee's first screen, where a manager is told how many loads there are.
pub fn summary_hides_loads(
  edit db: State,
  user: User,
  id: Text,
  take others: Loads,
) -> ProofOnly<Bool> fails nothing {
  claim result

  if user.role >= 1 { return proof_only(true) }
  before = reply(() => home.summary(db, user, id))
  db.loads = others
  after = reply(() => home.summary(db, user, id))
  proof_only(identical(before, after))
}
