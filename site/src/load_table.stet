// A manager's table of the loads in an exercise.
import calls
import fields
import icons { Icon }
import extra/data_table
import widgets/dialog
import ../../share/gate { Checklist, Load, Verdict }
import ../../src/exercises { Setup }
import ../../src/loads
import ../../src/results { TraineeResult }
import ../../src/state { SavedLoad }
import ./load_dialogs { EditLoadDialog, NewLoadDialog }
import ./tags { FeatureTags, VerdictBadge }

// What the table sorts and searches a load by.
data LoadRow { id: Text, name: Text, features: Text, verdict: Verdict, reveals: Int }

LoadRow is fields.Fields

fn LoadRow.new(saved: SavedLoad, trainees: [TraineeResult]) -> LoadRow {
  load = saved.load
  LoadRow {
    id: saved.id,
    name: load.name,
    features: load.features.join(" "),
    verdict: load.verdict,
    reveals: trainees.count(trainee => trainee.examples.has(saved.id)),
  }
}

pub view LoadTable(setup: Setup, trainees: [TraineeResult]) {
  var is_adding = false
  var editing_id: Text? = none
  live rows = setup.loads.map(saved => LoadRow(saved, trainees))
  live columns = [
    data_table.column("name", "Load", cell_class: "wrap"),
    data_table.column("features", "Features", sortable: false, cell_class: "wrap"),
    data_table.column("verdict", "Verdict"),
    if setup.stage == :draft {
      data_table.actions_column("Actions", width: 96)
    } else {
      data_table.column("reveals", "Trainees shown it", cell_class: "reveals-cell")
    },
  ]
  live table = data_table.table(@rows, row => row.id, @columns, data_table.Query { page_size: 100 })

  <section class="stack">
    <header>
      <hgroup>
        <h2>"Practice loads"</h2>
        <p>{tally(setup.loads)}</p>
      </hgroup>
      if setup.stage == :draft {
        <button on.click={@is_adding = true}><Icon name={icons.plus}/>"Add a load"</button>
      }
    </header>
    <data_table.Table table={@table} label="Practice loads" empty="There are no loads yet.">
      view cell(row, field) {
        saved = setup.loads.first_where(it => it.id == row.id) else return
        match field {
          "name" => <div class="stacked">
            <span class="load-name">{saved.load.name}</span>
            <small class="muted">{saved.load.reason}</small>
            <Disagreement load={saved.load} yard_rules={setup.yard_rules}/>
          </div>
          "features" => <FeatureTags features={saved.load.features}/>
          "verdict" => <VerdictBadge verdict={saved.load.verdict}/>
          "reveals" => "{row.reveals}"
          else => <LoadButtons exercise_id={setup.id} saved={saved} on.edit={@editing_id = row.id}/>
        }
      }
    </data_table.Table>
  </section>
  if @is_adding {
    <NewLoadDialog setup={setup} on.close={@is_adding = false}/>
  }
  if setup.loads.first_where(it => it.id == @editing_id) is some(saved) {
    <EditLoadDialog key={saved.id} setup={setup} saved={saved} on.close={@editing_id = none}/>
  }
}

view Disagreement(load: Load, yard_rules: Checklist?) {
  rules = yard_rules else return
  given = gate.decide(rules, load.features)
  if given != load.verdict {
    <span class="disagreement">
      <Icon name={icons.triangle_alert}/>
      "Disagrees with the yard's rules, which {given.name} it"
    </span>
  }
}

fn tally(all: [SavedLoad]) -> Text {
  if all.is_empty() {
    return "Describe a load by its features, and say what should happen to it."
  }

  Verdict.all
    .map(verdict => "{all.count(saved => saved.load.verdict == verdict)} to {verdict.name}")
    .join(", ")
}

view LoadButtons(exercise_id: Text, saved: SavedLoad, on.edit) {
  live decision = calls.deciding_on(saved)

  <span class="load-buttons">
    <button class="ghost icon small" aria-label="Edit {saved.load.name}" on.click={on.edit()}>
      <Icon name={icons.pencil}/>
    </button>
    <button
      class="ghost icon small"
      aria-label="Remove {saved.load.name}"
      on.click={
        if await dialog.confirm(
          "Remove “{saved.load.name}”?",
          accept: "Remove",
          is_destructive: true,
        ) {
          await Server.loads.remove(exercise_id, @decision.seen)
        }
      }
    >
      <Icon name={icons.trash_2}/>
    </button>
  </span>
}
