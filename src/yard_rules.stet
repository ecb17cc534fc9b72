// The checklist that a manager keeps as the yard's own. It judges no run, and no trainee sees it.
import calls { Edit }
import server/backend { Staff }
import ../share/gate { Checklist }
import ./access
import ./state { SavedLoad, State }

// Saves, replaces or clears them. An empty checklist is still one, and none clears them.
// allow(mass-assignment): a manager sets every field of the rules.
export mutation set(
  staff: Staff,
  edit db: State,
  exercise_id: Text,
  change: Edit<Checklist?>,
) -> Checklist? {
  exercise = access.exercise(db, staff, exercise_id)
  rules = change.over(access.yard_rules(db, staff, exercise_id))
  if rules is some(checklist) and gate.objection(checklist, exercise.features) is some(message) {
    fail calls.invalid(message)
  }

  if exercise.stage != :draft {
    check_agree(
      rules,
      access.loads(db, staff, exercise_id),
      "They have to get every load in play right.",
    )
  }

  db.set_yard_rules(exercise_id, rules)
  rules
}

// Refuses rules that get one of these loads wrong, and names the first.
pub fn check_agree(rules: Checklist?, loads: [SavedLoad], advice: Str) {
  claim succeeds == every saved in loads {
    if rules is some(checklist) {
      gate.decide(checklist, saved.load.features) == saved.load.verdict
    }
  }

  checklist = rules else return
  for saved in loads {
    (load, given) = (saved.load, gate.decide(checklist, saved.load.features))
    if given != load.verdict {
      fail calls.invalid(
        "The yard's rules would {given.name} “{load.name}”, but its verdict is {load.verdict.name}. {advice}"
      )
    }
  }
}
