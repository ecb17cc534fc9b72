// What managers see of the trainees' work.
import calls
import json { Json }
import server/backend { Request, Staff, User }
import server/members { Member }
import ../share/gaps { GapCount }
import ../share/judging { Outcome }
import ../share/progress { Standing, Version }
import ./access
import ./account
import ./exercises { Setup }
import ./roles
import ./state { database, State }

// `trail` has what came of each version, and `revealed_ids` the loads that the trainee was shown.
// `gaps` are those of the latest pass in any round, if there is one, and there are yard's rules.
pub data TraineeResult {
  key id: Text,
  name: Text,
  email: Text,
  standing: Standing,
  trail: List<Outcome>,
  revealed_ids: List<Text>,
  gaps: GapCount?,
  last_run: Moment?,
}

// A page that was loaded before the field was renamed still reads it by this name.
pub TraineeResult is Json { revealed_ids as "examples" }

// Lists everyone who has started the exercise, and every other trainee who can sign in.
export query of_exercise(staff: Staff, request: Request, id: Text) -> List<TraineeResult> {
  everyone = database.members().list().items
  database.read(request, db => {
    manager = User.of_staff(staff)
    (setup, starters) = (exercises.setup(staff, db, id), access.starters(db, manager, id))
    listed = everyone.filter(member => starters.has(member.id) or is_active_trainee(member))
    listed.map(member => result_of(db, member, access.versions(db, manager, id, member.id), setup))
  })
}

fn is_active_trainee(member: Member) -> Bool {
  not (roles.is_manager(member.role) or member.disabled or member.invited)
}

fn result_of(db: State, member: Member, versions: [Version], setup: Setup) -> TraineeResult {
  // Of loads that are exactly alike, only the one that was added first is ever revealed.
  revealed_ids = progress.revealed_loads(versions)
    .filter_map(load => setup.loads.first_where(it => it.load == load)?.id)
  TraineeResult {
    id: member.id,
    name: account.name_of(db, member.id),
    email: member.name,
    standing: progress.standing(versions, setup.round),
    trail: versions.map(version => version.outcome()),
    revealed_ids,
    gaps: latest_gaps(versions, setup),
    last_run: versions.last()?.run_at,
  }
}

fn latest_gaps(versions: [Version], setup: Setup) -> GapCount? {
  yard_rules = try setup.yard_rules
  pass = try versions.last_where(version => version.has_passed())
  gaps.count(pass.rules, yard_rules, setup.features)
}

pub data TraineeWork { name: Text, versions: List<Version> }

export query of_trainee(staff: Staff, db: State, id: Text, trainee_id: Text) -> TraineeWork {
  TraineeWork {
    name: db.names.get(trainee_id) else fail calls.not_found("There's no such trainee."),
    versions: access.versions(db, User.of_staff(staff), id, trainee_id),
  }
}
