// `rule(["wood", "no steel"], :sort)` is "if a load has wood and no steel, sort it".
pub fn rule(asked: [Str], verdict: Verdict) -> Rule {
  conditions = asked.map(words => Condition {
    feature: Text(words.strip_prefix("no ") else words),
    is_present: not words.starts_with("no "),
  })

  Rule { conditions, verdict }
}

pub fn load(name: Str, features: [Str], verdict: Verdict) -> Load {
  Load { name: Text(name), features: features.map(feature => Text(feature)), verdict }
}

test "the first matching rule decides" {
  (sort_wood, accept_steel) = (rule(["wood"], :sort), rule(["steel"], :accept))
  expect decide([copy sort_wood, copy accept_steel], ["steel", "wood"]) == :sort
  expect decide([accept_steel, sort_wood], ["steel", "wood"]) == :accept
}

test "a load with no match is refused" {
  expect decide([], []) == :refuse
  expect decide([rule(["wood"], :accept)], ["steel"]) == :refuse
}

test "a rule matches only if all that it asks is so" {
  wood_alone = rule(["wood", "no steel"], :sort)
  expect wood_alone.matches(["wood"]) and wood_alone.matches(["plaster", "wood"])
  expect not wood_alone.matches(["wood", "steel"]) and not wood_alone.matches([])
  expect rule([], :accept).matches([]) and rule([], :accept).matches(["wood"])
}

test "a rule is shadowed by an earlier one that asks no more than it does" {
  rules = [
    rule(["wood", "steel"], :sort),
    rule(["wood"], :refuse),
    rule(["plaster", "wood"], :sort),
    rule(["no wood"], :accept),
  ]
  expect List.filled_by(4, at => shadowed_by(rules, at)) == [none, none, some(1), none]
}
