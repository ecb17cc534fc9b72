// How far a trainee has come in an exercise.
import ../../share/progress { Standing }

pub view StandingFigures(standing: Standing) {
  if standing.status == :not_started { return }
  <dl class="stats">
    <div>
      <dt>
        if standing.status == :passed { "Examples needed" } else { "Examples so far" }
      </dt>
      <dd>{standing.examples}</dd>
    </div>
    <div><dt>"Versions"</dt><dd>{standing.versions}</dd></div>
    if standing.shortest is some(size) {
      <div><dt>"Shortest pass"</dt><dd>{size.with_noun("rule", "rules")}</dd></div>
    }
  </dl>
}

pub view StatusBadge(standing: Standing) {
  match standing.status {
    :not_started => <span class="badge standing">"Not started"</span>
    :working => <span class="badge standing hue-1">"Working on it"</span>
    :passed => <span class="badge standing success">"Passed"</span>
  }
  if standing.passed_earlier is some(round) {
    <span class="badge passed-earlier">"Passed round {round}"</span>
  }
}
