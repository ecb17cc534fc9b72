// A manager's table of the loads in an exercise.
import calls
import fields
import icons { Icon }
import extra/data_table
import widgets/dialog
import ../../share/gate { Checklist, Load, Verdict }
import ../../share/judging
import ../../src/exercises { Setup }
import ../../src/loads
import ../../src/results { TraineeResult }
import ../../src/state { SavedLoad }
import ./load_dialogs { EditLoadDialog, NewLoadDialog }
import ./tags { FeatureTags, RoundBadge, VerdictBadge, WaitingBadge }

// What the table sorts and searches a load by.
data LoadRow { id: Text, name: Text, features: Text, verdict: Verdict, reveals: Int? }

LoadRow is fields.Fields

fn LoadRow.new(saved: SavedLoad, is_waiting: Bool, trainees: [TraineeResult]) -> LoadRow {
  load = saved.load
  LoadRow {
    id: saved.id,
    name: load.name,
    features: load.features.join(" "),
    verdict: load.verdict,
    reveals: if is_waiting { none } else { trainees.count(it => it.revealed_ids.has(saved.id)) },
  }
}

pub view LoadTable(setup: Setup, trainees: [TraineeResult]) {
  var is_adding = false
  var editing_id: Text? = none
  var query = data_table.Query { page_size: 100 }
  live all = setup.waiting + setup.loads
  live rows = @all.map(saved => LoadRow(saved, setup.waiting.has(saved), trainees))
  live columns = columns_for(setup)
  live table = data_table.table(@rows, row => row.id, @columns, @query, on.query: @query = value)

  <section class="stack">
    <header>
      <hgroup>
        <h2>"Practice loads"</h2>
        <p>{tally(@all)}</p>
      </hgroup>
      <button on.click={@is_adding = true}><Icon name={icons.plus}/>"Add a load"</button>
    </header>
    <data_table.Table table={@table} label="Practice loads" empty="There are no loads yet.">
      view cell(row, field) {
        saved = @all.first_where(it => it.id == row.id) else return
        is_waiting = setup.waiting.has(saved)
        match field {
          "name" => <div class="stacked">
            <span class="row">
              <span class="load-name">{saved.load.name}</span>
              if is_waiting { <WaitingBadge/> } else { <RoundBadge round={saved.round}/> }
            </span>
            <small class="muted">{saved.load.reason}</small>
            <Disagreement load={saved.load} yard_rules={setup.yard_rules}/>
          </div>
          "features" => <FeatureTags features={saved.load.features}/>
          "verdict" => <VerdictBadge verdict={saved.load.verdict}/>
          "reveals" => "{@table.cell_text(row, field)}"
          else => if setup.stage == :draft or is_waiting {
            <LoadButtons exercise_id={setup.id} saved={saved} on.edit={@editing_id = row.id}/>
          }
        }
      }
    </data_table.Table>
  </section>
  if @is_adding {
    <NewLoadDialog setup={setup} on.close={@is_adding = false}/>
  }
  if @all.first_where(it => it.id == @editing_id) is some(saved) {
    <EditLoadDialog key={saved.id} setup={setup} saved={saved} on.close={@editing_id = none}/>
  }
}

fn columns_for(setup: Setup) -> List<data_table.Column> {
  var columns: List<data_table.Column> = [
    data_table.column("name", "Load", cell_class: "wrap"),
    data_table.column("features", "Features", sortable: false, cell_class: "wrap"),
    data_table.column("verdict", "Verdict"),
  ]
  if setup.stage != :draft {
    columns.push(data_table.column("reveals", "Trainees shown it", cell_class: "reveals-cell"))
  }

  if setup.stage == :draft or not setup.waiting.is_empty() {
    columns.push(data_table.actions_column("Actions", width: 96))
  }

  columns
}

view Disagreement(load: Load, yard_rules: Checklist?) {
  rules = yard_rules else return

  if judging.outcome(rules, load) != :right {
    given = gate.decide(rules, load.features)
    <span class="disagreement">
      <Icon name={icons.triangle_alert}/>
      "Disagrees with the yard's rules, which {given.name} it"
    </span>
  }
}

fn tally(all: [SavedLoad]) -> Text {
  if all.is_empty() {
    return "Describe a load by its features, and say what should happen to it."
  }

  Verdict.all
    .map(verdict => "{all.count(saved => saved.load.verdict == verdict)} to {verdict.name}")
    .join(", ")
}

view LoadButtons(exercise_id: Text, saved: SavedLoad, on.edit) {
  live decision = calls.deciding_on(saved)

  <span class="load-buttons">
    <button class="ghost icon small" aria-label="Edit {saved.load.name}" on.click={on.edit()}>
      <Icon name={icons.pencil}/>
    </button>
    <button
      class="ghost icon small"
      aria-label="Remove {saved.load.name}"
      on.click={
        if await dialog.confirm(
          "Remove “{saved.load.name}”?",
          accept: "Remove",
          is_destructive: true,
        ) {
          await Server.loads.remove(exercise_id, @decision.seen)
        }
      }
    >
      <Icon name={icons.trash_2}/>
    </button>
  </span>
}
