// A checklist to read, marked with how it differs from the one before.
import diff
import ../../share/gate { Rule }
import ./lines { words_for }
import ./tags { VerdictBadge }

pub view RuleList(rules: [Rule], earlier: [Rule]) {
  <ol class="rule-list">
    for row, change in diff.items(earlier, rules) key row {
      match change {
        :same(_, at) => <RuleRow rule={rules[at]} number={at + 1}/>
        :added(at) => <RuleRow
          class="added"
          rule={rules[at]}
          number={at + 1}
          note={if earlier.has(rules[at]) { "Moved" } else { "New" }}
        />
        :removed(at) => if not rules.has(earlier[at]) {
          <RuleRow class="removed" rule={earlier[at]} number={none} note="Removed"/>
        }
      }
    }
    <li class="muted">
      <span class="tags">"If no rule matches"</span>
      <VerdictBadge verdict={:refuse}/>
    </li>
  </ol>
}

view RuleRow(rule: Rule, number: Int?, note: Str = "", ...li) {
  <li ...>
    <span class="rule-number">
      if number is some(shown) { "{shown}" } else { "–" }
    </span>
    <span class="tags">
      for condition in rule.conditions key condition.feature {
        <span class="tag" class.absent={not condition.is_present}>{words_for(condition)}</span>
      }
      if rule.conditions.is_empty() { "Any load" }
    </span>
    if not note.is_empty() { <small>{note}</small> }
    <VerdictBadge verdict={rule.verdict}/>
  </li>
}
