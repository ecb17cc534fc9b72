// A checklist to read, marked with how it differs from the one before.
import ../../share/gate { Rule }
import ./lines { words_for }
import ./marks { MarkedRule, marked }
import ./tags { VerdictBadge }

pub view RuleList(rules: [Rule], earlier: [Rule]) {
  <ol class="rule-list">
    for at, row in marked(rules, earlier) key at { <RuleRow row={row}/> }
    <li class="muted">
      <span class="tags">"If no rule matches"</span>
      <VerdictBadge verdict={:refuse}/>
    </li>
  </ol>
}

view RuleRow(row: MarkedRule) {
  MarkedRule { rule, number, mark } = row

  <li class.added={mark is :added | :moved} class.removed={mark == :removed}>
    <span class="rule-number">
      if number is some(shown) { "{shown}" } else { "–" }
    </span>
    <span class="tags">
      for condition in rule.conditions key condition.feature {
        <span class="tag" class.absent={not condition.is_present}>{words_for(condition)}</span>
      }
      if rule.conditions.is_empty() { "Any load" }
    </span>
    if mark != :same { <small>{mark.label}</small> }
    <VerdictBadge verdict={rule.verdict}/>
  </li>
}
