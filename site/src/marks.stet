// How a checklist differs from the one before.
import diff
import ../../share/gate { Rule }

pub table Mark | label: Str {
  same         | ""
  moved        | "Moved"
  added        | "New"
  removed      | "Removed"
}

// A rule that was removed has no number.
pub data MarkedRule { rule: Rule, number: Int?, mark: Mark }

// A rule has moved if one copy of it left a place and another arrived. Each copy is paired only
// once.
pub fn marked(rules: [Rule], earlier: [Rule]) -> List<MarkedRule> {
  changes = diff.items(earlier, rules)
  var left = List<Rule>(), arrived = List<Rule>()
  for change in changes {
    if change is :removed(at) { left.push(earlier[at]) }
    if change is :added(at) { arrived.push(rules[at]) }
  }

  var rows = List<MarkedRule>()
  for change in changes {
    match change {
      :same(_, at) => rows.push(MarkedRule { rule: rules[at], number: at + 1, mark: :same })
      :added(at) => {
        mark = if take_one(edit left, rules[at]) { Mark.moved } else { :added }
        rows.push(MarkedRule { rule: rules[at], number: at + 1, mark })
      }
      :removed(at) => if not take_one(edit arrived, earlier[at]) {
        rows.push(MarkedRule { rule: earlier[at], number: none, mark: :removed })
      }
    }
  }

  rows
}

// Returns false if there's no copy of the rule to take.
fn take_one(edit unpaired: List<Rule>, rule: Rule) -> Bool {
  at = unpaired.find(rule) else return false
  _ = unpaired.remove(at)
  true
}
