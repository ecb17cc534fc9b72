// Shows that a trainee is never set an exercise that no checklist could pass.
import ./gate { Condition, Feature, Load, Rule, decide }

// What an exercise needs before it's opened.
pub fn can_be_passed(features: [Feature], loads: [Load]) -> Bool {
  features.size <= gate.max_features
    and loads.size <= gate.max_loads
    and loads.all(load => load.features.all(feature => features.has(feature)))
    and loads.all(load => loads.all(other => not load.contradicts(other)))
}

// A rule that says of every feature whether this load has it.
fn rule_for(load: Load, features: gate.Features) -> Rule {
  conditions =
    features.map(feature => Condition { feature, is_present: load.features.has(feature) })
  Rule { conditions, verdict: load.verdict }
}

proof fn rule_fits(load: Load, other: Load, features: gate.Features) {
  claim rule_for(load, features).matches(other.features)
    == every feature in features { load.features.has(feature) == other.features.has(feature) }
}

// Returns a checklist that passes. It's a dull one, and is only here to show that there is one.
pub fn spelled_out(features: gate.Features, loads: [Load]) -> gate.Checklist {
  require can_be_passed(features, loads)
  claim every load in loads { decide(result, load.features) == load.verdict }
  claim every rule in result {
    every condition in rule.conditions { features.has(condition.feature) }
  }

  // A trainee is allowed to run it.
  claim if every at in 0..features.size { not features[..at].has(features[at]) } {
    every rule in result { gate.asks_sensibly(rule, features) }
  }

  rules = loads.map(load => rule_for(load, features))
  prove every at in 0..loads.size { decide(rules, loads[at].features) == loads[at].verdict } by {
    // A load's own rule matches it, and any earlier one that does is for a load just like it.
    rule_fits(loads[at], loads[at], features)
    prove rules[at].matches(loads[at].features)
    if gate.deciding_rule(rules, loads[at].features) is some(first) {
      rule_fits(loads[first], loads[at], features)
      prove not loads[first].contradicts(loads[at])
    }
  }

  rules
}
