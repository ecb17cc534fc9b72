// What managers see of the trainees' work.
import calls
import server/backend { Request, Staff, User }
import ../share/judging { Outcome }
import ../share/progress { Standing, Version }
import ./access
import ./account
import ./roles
import ./state { database, State }

// `trail` has what came of each version, and `examples` the ids of the loads that were revealed.
pub data TraineeResult {
  key id: Text,
  name: Text,
  standing: Standing,
  trail: List<Outcome>,
  examples: List<Text>,
  last_run: Moment?,
}

// Lists everyone who has started the exercise, and every other trainee who can sign in.
export query of_exercise(staff: Staff, request: Request, id: Text) -> List<TraineeResult> {
  roster = trainee_ids()
  database.read(request, db => results(db, staff, id, roster))
}

fn results(db: State, staff: Staff, id: Str, roster: [Text]) -> List<TraineeResult> {
  manager = User.of_staff(staff)
  loads = access.loads(db, staff, id)
  starters = access.starters(db, manager, id)
  (starters + roster.filter(other => not starters.has(other))).map(trainee_id => {
    versions = access.versions(db, manager, id, trainee_id)
    examples = progress.examples(versions)
    TraineeResult {
      id: trainee_id,
      name: account.name_of(db, trainee_id),
      standing: progress.standing(versions),
      trail: versions.map(version => version.outcome()),
      examples: loads.filter(saved => examples.has(saved.load)).map(saved => saved.id),
      last_run: versions.last()?.run_at,
    }
  })
}

fn trainee_ids() -> List<Text> {
  everyone = database.members().list().items
  everyone
    .filter(it => not (roles.is_manager(it.role) or it.disabled or it.invited))
    .map(it => it.id)
}

pub data TraineeWork { name: Text, versions: List<Version> }

export query of_trainee(staff: Staff, db: State, id: Text, trainee_id: Text) -> TraineeWork {
  TraineeWork {
    name: db.names.get(trainee_id) else fail calls.not_found("There's no such trainee."),
    versions: access.versions(db, User.of_staff(staff), id, trainee_id),
  }
}
