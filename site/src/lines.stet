// A checklist while it's being edited. A line's `rule` leaves out any words that aren't picked, so
// only this file makes a checklist of lines.
import calls
import json { Json }
import ../../share/gate { Condition, Feature, Rule }

// A rule, with an id that stays with it as it's moved. `typed` is what's in its field, and
// hasn't been picked.
pub data Line { key id: Int, rule: Rule, typed: Text = "" }

pub Line is Json

pub fn lines_of(rules: [Rule]) -> List<Line> {
  List.filled_by(rules.size, at => Line { id: at, rule: rules[at] })
}

pub fn Line.is_unfinished(self) -> Bool { not @typed.is_blank() }

pub const how_to_finish = "Pick a feature from its list, or delete the words."

// Returns the number of the first rule that's unfinished.
pub fn first_unfinished(lines: [Line]) -> Int? {
  claim if result is some(number) {
    1 <= number <= lines.size
      and not lines[number - 1].typed.is_blank()
      and every earlier in 0..number - 1 { lines[earlier].typed.is_blank() }
  }

  (try lines.find_where(line => line.is_unfinished())) + 1
}

// Returns the checklist that the editor shows, or none while a rule is unfinished.
pub fn rules_of(lines: [Line]) -> List<Rule>? {
  if first_unfinished(lines) is none { picked_so_far(lines) } else { none }
}

// The same for running or saving, with a refusal in place of none.
pub fn rules_to_send(lines: [Line]) -> List<Rule> {
  // No word that's in the editor is left out, and every rule goes as it's written.
  claim succeeds == every line in lines { line.typed.is_blank() }
  claim if succeeds {
    result.size == lines.size and every at, line in lines { result[at] == line.rule }
  }

  if first_unfinished(lines) is some(number) {
    fail calls.invalid("Rule {number} is unfinished. {how_to_finish}")
  }

  picked_so_far(lines)
}

// Whether the editor shows these rules, and nothing more.
pub fn shows(lines: [Line], rules: [Rule]?) -> Bool {
  rules_of(lines) is some(shown) and rules == shown
}

// Returns why these can't be run with an exercise's features. It goes by what's been picked, even
// in an unfinished rule, since picking more would mend nothing.
pub fn objection_to(lines: [Line], features: [Feature]) -> Text? {
  gate.objection(picked_so_far(lines), features)
}

// Returns, for each line, the position of an earlier one that takes all its loads. Picking more
// only narrows a rule. So an unfinished one can already be shadowed, but isn't blamed for another.
pub fn shadows(lines: [Line]) -> List<Size?> {
  rules = picked_so_far(lines)
  List.filled_by(rules.size, at => {
    earlier = try gate.shadowed_by(rules, at)
    if lines[earlier].is_unfinished() { none } else { earlier }
  })
}

fn picked_so_far(lines: [Line]) -> List<Rule> { lines.map(line => line.rule) }

// Such as "wood" or "no steel". The server keeps features from reading like one another.
pub fn words_for(condition: Condition) -> Text {
  if condition.is_present { condition.feature } else { "no {condition.feature}" }
}

// What a rule could still ask. It asks about each feature only once.
pub fn unasked(rule: Rule, features: [Feature]) -> List<Condition> {
  left = features.filter(feature => not rule.conditions.any(asked => asked.feature == feature))
  conditions_on(left)
}

// Returns the condition whose whole name has been typed.
pub fn named_by(typed: Str, features: [Feature]) -> Condition? {
  if typed.is_blank() { return none }
  name = gate.as_read(typed)
  conditions_on(features).first_where(it => gate.as_read(words_for(it)) == name)
}

fn conditions_on(features: [Feature]) -> List<Condition> {
  features.flat_map(feature => [true, false].map(is_present => Condition { feature, is_present }))
}
