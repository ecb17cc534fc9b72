// Where a checklist is written. Its caller keeps the lines, and is told of each change.
import icons { Icon }
import extra/sortable
import ../../share/gate { Feature, Rule, Verdict }
import ./condition_picker { ConditionPicker }
import ./lines { Line, shadows }
import ./tags { FeatureTags, VerdictBadge }

pub view ChecklistEditor(lines: List<Line>, features: [Feature], on.change: List<Line>) {
  live shadowed_by = shadows(lines)
  live board = sortable.board(
    [lines],
    line => line.id,
    line => "rule {(position_of(line, lines) else lines.size) + 1}",
    on.move: move(value),
  )

  fn add() {
    (id, number) = (Random.below(1 << 50), lines.size + 1)
    on.change(lines + [Line { id, rule: Rule { conditions: [], verdict: :sort } }])
    Window.focus("features-{number}")
  }

  fn put(changed: Line) {
    on.change(lines.map(line => if line.id == changed.id { copy changed } else { copy line }))
  }

  fn move(dropped: sortable.Move<Int>) {
    var moved = copy lines
    dropped.apply(edit moved, line => line.id)
    on.change(moved)
  }

  <div id="editor" class="editor" class.moving={@board.holding is not none} tabindex="-1">
    <p class="feature-key">
      <span class="muted">"Look out for"</span><FeatureTags features={features}/>
    </p>
    <sortable.Column board={@board} index={0} label="Rules" by_handle_only={true}>
      view row(line) {
        at = position_of(line, lines) else return
        <RuleFields
          number={at + 1}
          line={line}
          features={features}
          shadowed_by={@shadowed_by[at]}
          on.change={put(value)}
          on.remove={on.change(lines.filter(other => other.id != line.id))}
        />
      }
    </sortable.Column>
    <button class="add-rule ghost" disabled={lines.size >= gate.max_rules} on.click={add()}>
      <Icon name={icons.plus}/>
      "Add a rule"
    </button>
    <p class="fallback">"If no rule matches" <VerdictBadge verdict={:refuse}/></p>
  </div>
}

fn position_of(line: Line, lines: [Line]) -> Size? { lines.find_where(it => it.id == line.id) }

view RuleFields(
  number: Int,
  line: Line,
  features: [Feature],
  shadowed_by: Size?,
  on.change: Line,
  on.remove,
) {
  rule = line.rule

  <div class="rule-fields">
    <span class="rule-number">{number}</span>
    <span class="rule-if">
      if rule.conditions.is_empty() { "For" } else { "If it has" }
    </span>
    <ConditionPicker number={number} line={line} features={features} on.change={on.change(value)}/>
    <select
      class="verdict-{rule.verdict.name}"
      aria-label="Verdict of rule {number}"
      value={rule.verdict}
      on.change={on.change(Line { ..line, rule: Rule { ..rule, verdict: value } })}
    >
      for verdict in Verdict.all { <option value={verdict.name}>{verdict.label}</option> }
    </select>
    <button class="ghost icon small" aria-label="Remove rule {number}" on.click={on.remove()}>
      <Icon name={icons.trash_2}/>
    </button>
    if shadowed_by is some(earlier) {
      <p class="rule-hint">
        <Icon name={icons.triangle_alert}/>
        "Rule {number} is never reached, since rule {earlier + 1} takes its loads first."
      </p>
    }
  </div>
}
