// How a checklist differs from the one before.
import diff
import ../../share/gate { Rule }

pub table Mark | label: Str {
  same         | ""
  moved        | "Moved"
  added        | "New"
  removed      | "Removed"
}

// A rule that was removed has no number.
pub data MarkedRule { rule: Rule, number: Int?, mark: Mark }

pub fn marked(rules: [Rule], earlier: [Rule]) -> List<MarkedRule> {
  var rows = List<MarkedRule>()
  for change in diff.items(earlier, rules) {
    match change {
      :same(_, at) => rows.push(MarkedRule { rule: rules[at], number: at + 1, mark: :same })
      :added(at) => {
        mark = if earlier.has(rules[at]) { Mark.moved } else { :added }
        rows.push(MarkedRule { rule: rules[at], number: at + 1, mark })
      }
      :removed(at) => if not rules.has(earlier[at]) {
        rows.push(MarkedRule { rule: earlier[at], number: none, mark: :removed })
      }
    }
  }

  rows
}
