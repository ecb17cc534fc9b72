// A manager's table of how each trainee is doing in an exercise.
import fields
import extra/data_table
import widgets/relative_time { RelativeTime }
import ../../share/judging { Outcome }
import ../../share/progress { Status }
import ../../src/exercises { Setup }
import ../../src/results { TraineeResult }
import ./gap_table { NoYardRules }
import ./standing_figures { StatusBadge }

// What the table sorts a trainee by. A blank sorts last.
data TraineeRow {
  id: Text,
  name: Text,
  email: Text,
  status: Status,
  examples: Int?,
  versions: Int?,
  shortest: Int?,
  gaps: Int?,
  accepted: Int?,
  last_run: Moment?,
}

TraineeRow is fields.Fields

fn TraineeRow.new(trainee: TraineeResult) -> TraineeRow {
  standing = trainee.standing
  has_started = standing.status != :not_started
  TraineeRow {
    id: trainee.id,
    name: trainee.name,
    email: trainee.email,
    status: standing.status,
    examples: if has_started { standing.examples } else { none },
    versions: if has_started { standing.versions } else { none },
    shortest: standing.shortest,
    gaps: trainee.gaps?.all,
    accepted: trainee.gaps?.wrongly_accepted,
    last_run: trainee.last_run,
  }
}

pub view ResultsTable(setup: Setup, trainees: [TraineeResult]) {
  live rows = trainees.map(trainee => TraineeRow(trainee))
  live lacks_rules = setup.yard_rules is none
  live columns = [
    data_table.column("name", "Trainee"),
    data_table.column("status", "Status", cell_class: "card-top"),
    data_table.column("examples", "Examples needed", cell_class: "examples-cell"),
    data_table.column("versions", "Versions", cell_class: "versions-cell"),
    data_table.column("trail", "Run by run", cell_class: "wrap", has_data: false),
    data_table.column("shortest", "Shortest pass", cell_class: "shortest-cell"),
    data_table.column("gaps", "Gaps in latest pass", hidden: @lacks_rules, cell_class: "gaps-cell"),
    data_table.column(
      "accepted",
      "Gaps wrongly accepted",
      hidden: @lacks_rules,
      cell_class: "accepted-cell",
    ),
    data_table.column("last_run", "Last run"),
  ]
  live table = data_table.table(@rows, row => row.id, @columns, default_sort: "name")

  if @lacks_rules { <NoYardRules exercise_id={setup.id}/> }
  if trainees.is_empty() {
    <p class="empty">
      "No trainee has joined yet. Invite them under " <a href="/people">"People"</a> "."
    </p>
    return
  }
  <data_table.Table table={@table} label="Trainees" class="results">
    view cell(row, field) {
      trainee = trainees.first_where(it => it.id == row.id) else return
      match field {
        "name" => <div class="stacked">
          <a class="row-link" href="/manage/{setup.id}/trainees/{row.id}">{row.name}</a>
          <small class="muted">{row.email}</small>
        </div>
        "status" => <span class="tags"><StatusBadge standing={trainee.standing}/></span>
        "examples" => {
          "{@table.cell_text(row, field)}"
          if row.status == :working { <span class="muted">" so far"</span> }
        }
        "gaps" => if row.gaps is some(count) { {count.with_commas()} }
        "accepted" => if row.accepted is some(count) { {count.with_commas()} }
        "trail" => <Trail outcomes={trainee.trail}/>
        "last_run" => if row.last_run is some(at) { <RelativeTime at={at} is_past={true}/> }
        else => "{@table.cell_text(row, field)}"
      }
    }
  </data_table.Table>
  if @table.page_count > 1 { <data_table.Footer table={@table}/> }
  <p class="legend muted">
    for outcome in Outcome.all {
      <span><i class="mark-{outcome.name}"></i>{describe(outcome)}</span>
    }
  </p>
}

// One mark for each version, oldest first.
view Trail(outcomes: [Outcome]) {
  if outcomes.is_empty() { return }
  <span class="trail" role="img" aria-label={outcomes.map(it => Text(describe(it))).join(", ")}>
    for at, outcome in outcomes key at {
      <i class="mark-{outcome.name}" title="Version {at + 1}: {describe(outcome)}"></i>
    }
  </span>
}

table describe(outcome: Outcome) -> Str {
  :right            => "Passed"
  :wrongly_accepted => "Wrongly accepted a load"
  :other_mistake    => "Wrongly sorted or refused one"
}
