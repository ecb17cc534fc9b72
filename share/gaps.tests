import ./gate { Condition, rule }

const small: Features = ["wood", "plaster", "steel"]

fn small_yard_rules() -> List<Rule> {
  [rule(["plaster"], :refuse), rule(["wood"], :sort), rule([], :accept)]
}

fn described(gaps: [Gap]) -> List<Text> {
  gaps.map(gap => "{gap.features.join(" + ")}: {gap.given.name}, {gap.wanted.name}")
}

test "wrongly accepted gaps come first, and then those with fewer features" {
  anns: List<Rule> = [rule(["wood"], :sort), rule(["plaster"], :refuse), rule([], :accept)]
  expect count(anns, small_yard_rules(), small) == GapCount { all: 2, wrongly_accepted: 0 }
  expect described(list(anns, small_yard_rules(), small))
    == ["wood + plaster: sort, refuse", "wood + plaster + steel: sort, refuse"]

  bos = [rule(["wood", "steel"], :accept), rule(["steel"], :refuse)] + anns
  expect count(bos, small_yard_rules(), small) == GapCount { all: 4, wrongly_accepted: 2 }
  expect described(list(bos, small_yard_rules(), small)) == [
    "wood + steel: accept, sort",
    "wood + plaster + steel: accept, refuse",
    "steel: refuse, accept",
    "wood + plaster: sort, refuse",
  ]
}

test "a checklist that's worded differently, but decides alike, has no gaps" {
  reworded = [rule(["no wood", "no plaster"], :accept), rule(["no plaster"], :sort)]
  expect count(reworded, small_yard_rules(), small) == GapCount { all: 0, wrongly_accepted: 0 }
}

test "the mix with no features can be a gap, even where there are no features" {
  expect described(list([rule([], :accept)], [], [])) == [": accept, refuse"]
}

test "twelve features have 4,096 mixes, and go by their order and not their names" {
  features: Features = List.filled_by(12, at => Feature("f{at + 1}"))
  conditions = features.map(feature => Condition { feature, is_present: false })
  (rules, yard_rules) = ([rule([], :accept)], [Rule { conditions, verdict: :accept }])
  expect count(rules, yard_rules, features) == GapCount { all: 4_095, wrongly_accepted: 4_095 }
  names = list(rules, yard_rules, features).map(gap => gap.features.join(" "))
  expect names[..5] == ["f1", "f2", "f3", "f4", "f5"]
  expect names[21..24] == ["f1 f11", "f1 f12", "f2 f3"]
}

// What a rule asks of each of four features. None doesn't ask.
data PlainRule { asked: (Bool?, Bool?, Bool?, Bool?), verdict: Verdict }

const letters: Features = ["d", "c", "b", "a"]

// Every mix of the letters: fewer first, and then as in a dictionary whose alphabet is `letters`.
const mixes: List<Text> = [
  "", "d", "c", "b", "a", "dc", "db", "da", "cb", "ca", "ba", "dcb", "dca", "dba", "cba", "dcba",
]

fn PlainRule.real(self) -> Rule {
  var conditions = List<Condition>()
  for at, asked in [@asked.0, @asked.1, @asked.2, @asked.3] {
    if asked is some(is_present) {
      conditions.push(Condition { feature: letters[at], is_present })
    }
  }

  Rule { conditions, verdict: @verdict }
}

test "the gaps are those found by trying each mix in turn" (
  own: List<PlainRule>,
  yards: List<PlainRule>,
) {
  (rules, yard_rules) = (own.map(it => it.real()), yards.map(it => it.real()))
  tried = mixes.map(word => {
    features = letters.filter(letter => word.contains(letter))
    Gap { features, given: decide(rules, features), wanted: decide(yard_rules, features) }
  })

  accepted = tried.filter(it => it.given == :accept and it.wanted != :accept)
  others = tried.filter(it => it.given != :accept and it.wanted != it.given)
  expect list(rules, yard_rules, letters) == accepted + others
  expect count(rules, yard_rules, letters)
    == GapCount { all: accepted.size + others.size, wrongly_accepted: accepted.size }
}
