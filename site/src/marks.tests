import ../../share/gate { Verdict }

// There are only three different rules, so most checklists repeat some.
type Verdicts = List<Verdict> where it.size <= gate.max_rules

fn rule_for(verdict: Verdict) -> Rule { Rule { conditions: [], verdict } }

// Whether `whole` has all of `part`, in the same order.
fn is_within(part: [Rule], whole: [Rule]) -> Bool {
  var found = 0
  for rule in whole {
    if part.get(found) == rule { found += 1 }
  }

  found == part.size
}

test "the marks account for every copy of every rule" (before: Verdicts, after: Verdicts) {
  (earlier, rules) = (before.map(rule_for), after.map(rule_for))
  rows = marked(rules, earlier)
  expect rows.filter(it => it.mark != :removed).map(it => (it.number, it.rule))
    == List.filled_by(rules.size, at => (some(Int(at) + 1), rules[at]))
  for rule in Verdict.all.map(rule_for) {
    extra = rules.count(it => it == rule) - earlier.count(it => it == rule)
    expect rows.count(it => it.rule == rule and it.mark == :added) == max(extra, 0)
    expect rows.count(it => it.rule == rule and it.mark == :removed) == max(-extra, 0)
  }

  // What's unmarked or removed is in its old order.
  expect is_within(rows.filter(it => it.mark is :same | :removed).map(it => it.rule), earlier)
}

test "adding rules moves none, and nor does removing them" (all: Verdicts, kept: [Bool]) {
  whole = all.map(rule_for)
  var part = List<Rule>()
  for at, rule in whole {
    if kept.get(at) == true { part.push(rule) }
  }

  expect (marked(whole, part) + marked(part, whole)).all(it => it.mark != :moved)
}
