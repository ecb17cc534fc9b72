// What a passing version still decides differently from the yard's rules.
import extra/data_table
import ../../share/gaps { Gap }
import ../../share/gate { Checklist, Features }
import ../../src/exercises { Setup }
import ./tags { FeatureTags, VerdictBadge, WaitingBadge }

const shown_gaps = 5

pub view GapTable(setup: Setup, rules: Checklist, on.add: Gap) {
  live found = if setup.yard_rules is some(yard_rules) {
    gaps.list(rules, yard_rules, setup.features)
  } else {
    []
  }

  live first = @found[..min(@found.size, shown_gaps)].list()
  live columns = [
    data_table.column("features", "Features", cell_class: "wrap", has_data: false),
    data_table.column("given", "The checklist", sortable: false),
    data_table.column("wanted", "The yard's rules", sortable: false),
    data_table.column("load", "Load", cell_class: "wrap gap-load", has_data: false),
  ]
  live table = data_table.table(@first, gap => row_id(gap, setup.features), @columns)

  if setup.yard_rules is none {
    <NoYardRules exercise_id={setup.id}/>
    return
  }
  <div class="stack gaps">
    <hgroup>
      <h3>{heading(@found)}</h3>
      <p>
        if @found.is_empty() {
          "It agrees with the yard's rules on every mix of features."
        } else {
          "It passed, but decides these mixes of features differently from the yard's rules."
          if @found.size > shown_gaps { " Here are the first {shown_gaps}." }
        }
      </p>
    </hgroup>
    if not @found.is_empty() {
      <data_table.Table table={@table} label="Gaps">
        view cell(gap, field) {
          match field {
            "features" => <FeatureTags features={gap.features}/>
            "given" => <VerdictBadge verdict={gap.given}/>
            "wanted" => <VerdictBadge verdict={gap.wanted}/>
            else => <GapLoad setup={setup} features={gap.features} on.add={on.add(gap)}/>
          }
        }
      </data_table.Table>
    }
  </div>
}

fn row_id(gap: Gap, features: Features) -> Text {
  features.map(feature => if gap.features.has(feature) { "1" } else { "0" }).join("")
}

fn heading(found: [Gap]) -> Text {
  if found.is_empty() { return "No gaps" }
  accepted = found.count(gap => gap.given == :accept)
  "{found.size.with_noun("gap", "gaps")}, {accepted.with_commas()} wrongly accepted"
}

// A load's features are in the exercise's order, as a gap's are.
view GapLoad(setup: Setup, features: Features, on.add) {
  if (setup.loads + setup.waiting).first_where(it => it.load.features == features) is some(saved) {
    <span class="row">
      <span class="load-name">{saved.load.name}</span>
      if setup.waiting.has(saved) { <WaitingBadge/> }
    </span>
  } else {
    <button class="small" on.click={on.add()}>"Add as a load"</button>
  }
}

pub view NoYardRules(exercise_id: Text) {
  <p class="muted no-yard-rules">
    "To see the gaps that a pass still has, save "
    <a href="/manage/{exercise_id}?tab=yard_rules">"the yard's rules"</a>
    "."
  </p>
}
