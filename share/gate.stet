// Loads, rules, and how a checklist of rules decides a load. The server judges with these, and the
// page uses them to show what a checklist does with the loads that it knows.
import json { Json }
import unicode

pub const max_features = 12
pub const max_loads = 60

// Any exercise can be passed with one rule for each load.
pub const max_rules = max_loads

pub table Verdict | label: Str {
  accept          | "Accept"
  sort            | "Sort"
  refuse          | "Refuse"
}

// A form shows the message that follows each `where`.
pub type Feature = Text
  where not it.is_blank() and it.char_count() <= 30, "Name the feature in up to 30 characters."

// Two names are the same if this is. A page shows any run of spaces as one, and some characters not
// at all.
pub fn as_read(name: Str) -> Text {
  var shown = ""
  for c in name.chars {
    if not unicode.is_default_ignorable(c) { shown.push_char(c) }
  }

  unicode.name_key(unicode.words(shown).join(" "))
}

pub type Features = List<Feature>
  where it.size <= max_features, "An exercise can have up to 12 features."

pub type LoadName = Text
  where not it.is_blank() and it.char_count() <= 80, "Name the load in up to 80 characters."

pub type Reason = Text where it.char_count() <= 300, "Keep the reason to 300 characters."

// A practice load, with the manager's verdict and their reason for it.
pub data Load { name: LoadName, features: Features, verdict: Verdict, reason: Reason = "" }

// Whoever may see a load may see all of it, so don't add a field that's for managers alone.
pub Load is Json

// Whether the two have the same features and different verdicts, so that no checklist could get
// both right.
pub fn Load.contradicts(self, other: Load) -> Bool {
  @verdict != other.verdict
    and @features.all(feature => other.features.has(feature))
    and other.features.all(feature => @features.has(feature))
}

// Asks that a load has a feature, or that it doesn't.
pub data Condition { feature: Feature, is_present: Bool }

pub type Conditions = List<Condition>
  where it.size <= max_features, "A rule can ask about up to 12 features."

pub data Rule { conditions: Conditions, verdict: Verdict }

// Whoever may see a rule may see all of it.
pub Rule is Json

pub type Checklist = List<Rule> where it.size <= max_rules, "A checklist can have up to 60 rules."

pub fn Rule.matches(self, features: [Feature]) -> Bool {
  claim result == every condition in @conditions {
    if condition.is_present {
      features.has(condition.feature)
    } else {
      not features.has(condition.feature)
    }
  }

  @conditions.all(condition => features.has(condition.feature) == condition.is_present)
}

// Returns the position of the rule that decides a load with these features.
pub fn deciding_rule(rules: [Rule], features: [Feature]) -> Size? {
  claim (result is none) == every rule in rules { not rule.matches(features) }
  claim if result is some(at) {
    at < rules.size
      and rules[at].matches(features)
      and every earlier in 0..at { not rules[earlier].matches(features) }
  }

  rules.find_where(rule => rule.matches(features))
}

pub fn decide(rules: [Rule], features: [Feature]) -> Verdict {
  // The first matching rule decides a load, and a load with no match is refused.
  claim every at in 0..rules.size {
    if rules[at].matches(features)
        and every earlier in 0..at { not rules[earlier].matches(features) } {
      result == rules[at].verdict
    }
  }

  claim if every rule in rules { not rule.matches(features) } { result == :refuse }

  // Nothing gets into the yard unless one of the trainee's own rules says that it may.
  claim if result != :refuse {
    any rule in rules { rule.matches(features) and rule.verdict == result }
  }

  if deciding_rule(rules, features) is some(at) { rules[at].verdict } else { :refuse }
}

// Returns the position of an earlier rule that takes every load that the one `at` would match.
pub fn shadowed_by(rules: [Rule], at: Size) -> Size? {
  require at < rules.size

  // The editor never says that a rule is useless when it could decide a load.
  claim if result is some(earlier) {
    earlier < at and every features: List<Feature> {
      if rules[at].matches(features) { rules[earlier].matches(features) }
    }
  }

  asked = rules[at].conditions
  rules[..at].find_where(earlier => earlier.conditions.all(condition => asked.has(condition)))
}

// Returns why a checklist can't be run in an exercise with these features, or none if it can.
pub fn objection(rules: [Rule], known: [Feature]) -> Text? {
  claim (result is none) == every rule in rules { asks_sensibly(rule, known) }

  for at, rule in rules {
    asked = rule.conditions.map(condition => condition.feature)
    if unknown_feature(asked, known) is some(message) { return message }
    if Set.of(asked).size < asked.size { return "Rule {at + 1} asks about the same feature twice." }
  }

  none
}

// It asks only about the exercise's features, and about each at most once.
pub spec fn asks_sensibly(rule: Rule, known: [Feature]) -> Bool {
  every at, condition in rule.conditions {
    known.has(condition.feature)
      and every earlier in 0..at { rule.conditions[earlier].feature != condition.feature }
  }
}

// Returns a message about a feature that the exercise doesn't have, as after a renaming.
pub fn unknown_feature(named: [Feature], known: [Feature]) -> Text? {
  unknown = try named.first_where(feature => not known.has(feature))
  "“{unknown}” is no longer one of this exercise's features."
}
