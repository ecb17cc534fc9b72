// What managers see of the trainees' work.
import calls
import server/backend { Request, Staff, User }
import server/members { Member }
import ../share/judging { Outcome }
import ../share/progress { Standing, Version }
import ./access
import ./account
import ./roles
import ./state { database, SavedLoad, State }

// `trail` has what came of each version, and `examples` the ids of the loads that were revealed.
pub data TraineeResult {
  key id: Text,
  name: Text,
  email: Text,
  standing: Standing,
  trail: List<Outcome>,
  examples: List<Text>,
  last_run: Moment?,
}

// Lists everyone who has started the exercise, and every other trainee who can sign in.
export query of_exercise(staff: Staff, request: Request, id: Text) -> List<TraineeResult> {
  everyone = database.members().list().items
  database.read(request, db => {
    manager = User.of_staff(staff)
    (loads, starters) = (access.loads(db, staff, id), access.starters(db, manager, id))
    listed = everyone.filter(member => starters.has(member.id) or is_active_trainee(member))
    listed.map(member => result_of(db, member, access.versions(db, manager, id, member.id), loads))
  })
}

fn is_active_trainee(member: Member) -> Bool {
  not (roles.is_manager(member.role) or member.disabled or member.invited)
}

fn result_of(db: State, member: Member, versions: [Version], loads: [SavedLoad]) -> TraineeResult {
  examples = progress.examples(versions)
  TraineeResult {
    id: member.id,
    name: account.name_of(db, member.id),
    email: member.name,
    standing: progress.standing(versions),
    trail: versions.map(version => version.outcome()),
    examples: loads.filter(saved => examples.has(saved.load)).map(saved => saved.id),
    last_run: versions.last()?.run_at,
  }
}

pub data TraineeWork { name: Text, versions: List<Version> }

export query of_trainee(staff: Staff, db: State, id: Text, trainee_id: Text) -> TraineeWork {
  TraineeWork {
    name: db.names.get(trainee_id) else fail calls.not_found("There's no such trainee."),
    versions: access.versions(db, User.of_staff(staff), id, trainee_id),
  }
}
