// The list of exercises on the first screen.
import server/backend { User }
import ../share/progress { Standing }
import ./access
import ./roles
import ./state { Details, Stage, State }

// `loads` leaves out those that are waiting.
pub data Turnout { loads: Int, waiting: Int, started: Int, passed: Int }

// A trainee is told how they're doing, and a manager how everyone is.
pub type Summary = own(Standing) | turnout(Turnout)

pub data Card { key id: Text, details: Details, stage: Stage, round: Int, summary: Summary }

// Gives the newest first, with those that are closed at the end.
export query cards(user: User, db: State) -> List<Card> {
  claim succeeds

  listed = access.exercises(db, user).map(((id, exercise)) => Card {
    id,
    details: exercise.details,
    stage: exercise.stage,
    round: exercise.round,
    summary: summary(db, user, id, exercise.round),
  })

  listed.sorted_by(card => card.stage == :closed)
}

pub fn summary(db: State, user: User, id: Str, round: Int) -> Summary {
  claim succeeds

  if not roles.is_manager(user.role) {
    return :own(progress.standing(access.versions(db, user, id, user.id), round))
  }

  started = access.starters(db, user, id)
  passed = started.count(
    trainee_id => access.versions(db, user, id, trainee_id).any(it => it.has_passed_in(round))
  )
  :turnout(Turnout {
    loads: db.loads.count_under(id),
    waiting: db.waiting.count_under(id),
    started: started.size,
    passed,
  })
}
