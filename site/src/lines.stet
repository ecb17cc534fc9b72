// A checklist while it's being edited.
import json { Json }
import ../../share/gate { Condition, Feature, Rule }

// A rule, with an id that stays with it as it's moved. `typed` is what's in its field, and
// hasn't been picked.
pub data Line { key id: Int, rule: Rule, typed: Text = "" }

pub Line is Json

pub fn lines_of(rules: [Rule]) -> List<Line> {
  List.filled_by(rules.size, at => Line { id: at, rule: rules[at] })
}

pub fn rules_of(lines: [Line]) -> List<Rule> { lines.map(line => line.rule) }

// Such as "wood" or "no steel". The server keeps features from reading like one another.
pub fn words_for(condition: Condition) -> Text {
  if condition.is_present { condition.feature } else { "no {condition.feature}" }
}

// What a rule could still ask. It asks about each feature only once.
pub fn unasked(rule: Rule, features: [Feature]) -> List<Condition> {
  left = features.filter(feature => not rule.conditions.any(asked => asked.feature == feature))
  left.flat_map(feature => [true, false].map(is_present => Condition { feature, is_present }))
}
