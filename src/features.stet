// The features by which an exercise's loads are described, and which its rules can ask about.
import calls
import unicode
import server/backend { Staff }
import ../share/gate { Checklist, Feature, Features, Load, as_read }
import ./access
import ./state { State }

export mutation add(staff: Staff, edit db: State, exercise_id: Text, name: Feature) {
  var exercise = access.draft(db, staff, exercise_id)
  feature = new_name(name, exercise.features)
  exercise.features = Features.of(exercise.features + [feature])
    else fail calls.invalid("An exercise can have up to {gate.max_features} features.")
  db.exercises.put(exercise_id, exercise)
}

export mutation rename(
  staff: Staff,
  edit db: State,
  exercise_id: Text,
  feature: Feature,
  name: Feature,
) {
  var exercise = access.draft(db, staff, exercise_id)
  check_known([feature], exercise.features)
  renamed = new_name(name, exercise.features.filter(other => other != feature))
  exercise.features = replaced(exercise.features, feature, renamed)
  db.exercises.put(exercise_id, exercise)
  for saved in access.loads(db, staff, exercise_id) {
    features = replaced(saved.load.features, feature, renamed)
    db.put_load(exercise_id, saved.id, Load { ..saved.load, features })
  }

  if access.yard_rules(db, staff, exercise_id) is some(rules) {
    db.set_yard_rules(exercise_id, replaced_in_rules(rules, feature, renamed))
  }
}

export mutation remove(staff: Staff, edit db: State, exercise_id: Text, feature: Feature) {
  var exercise = access.draft(db, staff, exercise_id)
  for saved in access.loads(db, staff, exercise_id) {
    if saved.load.features.has(feature) {
      fail calls.invalid("“{saved.load.name}” has “{feature}”. Take it off every load first.")
    }
  }

  if access.yard_rules(db, staff, exercise_id) is some(rules)
      and rules.any(rule => rule.conditions.any(condition => condition.feature == feature)) {
    fail calls.invalid("The yard's rules ask about “{feature}”. Take it out of them first.")
  }

  exercise.features = exercise.features.filter(other => other != feature)
  db.exercises.put(exercise_id, exercise)
}

// Refuses a feature that the exercise doesn't have, as from a screen that's out of date.
pub fn check_known(named: [Feature], known: [Feature]) {
  if gate.unknown_feature(named, known) is some(message) { fail calls.invalid(message) }
}

// Tidies a name that was typed, and refuses one that would read as one of the `others`.
fn new_name(typed: Str, others: [Feature]) -> Feature {
  name = Feature.of(unicode.trim(typed)) else fail calls.invalid("Name the feature.", field: "name")
  key = as_read(name)
  if key.is_empty() { fail calls.invalid("Name the feature.", field: "name") }
  for other in others {
    other_key = as_read(other)
    if key == other_key {
      fail calls.invalid("“{other}” is already a feature.", field: "name")
    }

    // A rule shows that a load lacks wood as "no wood".
    if key == "no {other_key}" or other_key == "no {key}" {
      fail calls.invalid("A rule can already ask that by using “{other}”.", field: "name")
    }
  }

  name
}

fn replaced(features: Features, from: Feature, to: Feature) -> Features {
  features.map(feature => if feature == from { copy to } else { copy feature })
}

fn replaced_in_rules(take rules: Checklist, from: Feature, to: Feature) -> Checklist {
  for edit rule in rules {
    for edit condition in rule.conditions {
      if condition.feature == from { condition.feature = copy to }
    }
  }

  rules
}
