// What came of a trainee's latest run.
import ../../share/gate { Load, Rule, Verdict }
import ../../share/judging
import ../../share/progress { Version }
import ./gate_drawing { GateDrawing }
import ./tags { FeatureTags, VerdictBadge }

pub view ResultPanel(versions: [Version], round: Int) {
  <section id="result" class="ticket" tabindex="-1" aria-label="Latest result">
    <GateDrawing
      verdict={if versions.last() is some(version) { at_the_gate(version) } else { none }}
    />
    if versions.last() is some(version) {
      if version.revealed is some(load) {
        <Mistake load={load} rules={version.rules} heading={reveal_heading(versions)}/>
      } else if version.round < round {
        <EarlierPass version={version} number={versions.size}/>
      } else {
        <Pass version={version} number={versions.size}/>
      }
    } else {
      <div class="ticket-body">
        <h2>"The first truck is waiting"</h2>
        <p>
          "Write a rule or two, and run them. They're tried on every one of the manager's practice loads, and you're shown one that they get wrong."
        </p>
        <p class="muted">"See how few examples you need before nothing is wrong."</p>
      </div>
    }
  </section>
}

// What the checklist did with the load that it got wrong. A pass lifts the barrier.
fn at_the_gate(version: Version) -> Verdict {
  if version.revealed is some(load) { gate.decide(version.rules, load.features) } else { :accept }
}

// Says whether the last of these versions cost a new example.
pub fn reveal_heading(versions: [Version]) -> Text {
  is_repeat = versions.count(version => version.revealed == versions.last()?.revealed) > 1
  "Version {versions.size} · {if is_repeat { "seen before" } else { "a new example" }}"
}

pub view OutcomeBadge(version: Version) {
  if version.revealed is some(load) {
    <MistakeBadge load={load} rules={version.rules}/>
  } else {
    <span class="badge success">"Passed"</span>
  }
}

view MistakeBadge(load: Load, rules: [Rule]) {
  live is_urgent = judging.outcome(rules, load) == :wrongly_accepted

  <span class="badge" class.danger={@is_urgent} class.warning={not @is_urgent}>
    {mistake_name(rules, load)}
  </span>
}

pub view Mistake(load: Load, rules: [Rule], heading: Str) {
  <div class="ticket-body">
    <p class="row">
      <MistakeBadge load={load} rules={rules}/>
      <span class="muted">{heading}</span>
    </p>
    <h2>{load.name}</h2>
    <FeatureTags features={load.features}/>
    <dl class="verdicts">
      <div>
        <dt>"The checklist"</dt>
        <dd><VerdictBadge verdict={gate.decide(rules, load.features)}/></dd>
        <dd class="muted">{decided_by(rules, load)}</dd>
      </div>
      <div>
        <dt>"The manager"</dt>
        <dd><VerdictBadge verdict={load.verdict}/></dd>
      </div>
    </dl>
    if not load.reason.is_blank() { <blockquote>{load.reason}</blockquote> }
  </div>
}

view Pass(version: Version, number: Int) {
  <div class="ticket-body">
    <p class="row">
      <OutcomeBadge version={version}/>
      <span class="muted">"Version {number}"</span>
    </p>
    <h2>"Every load handled right"</h2>
    <p>
      "Your checklist agrees with the manager on all of the practice loads, using {version.rules.size.with_noun("rule", "rules")}."
    </p>
    <p class="muted">
      "You can look for a shorter one. That costs you neither the pass nor any examples, though the loads that you're shown will count if a new round starts."
    </p>
  </div>
}

view EarlierPass(version: Version, number: Int) {
  <div class="ticket-body">
    <p class="muted">"Version {number}"</p>
    <h2>"Every load in round {version.round} handled right"</h2>
    <p>"It hasn't been tried on the loads that were added since."</p>
  </div>
}

// What a checklist did with a load that it got wrong.
pub fn mistake_name(rules: [Rule], load: Load) -> Str {
  match gate.decide(rules, load.features) {
    :accept => "Wrongly accepted"
    :sort => "Wrongly sorted"
    :refuse => "Wrongly refused"
  }
}

pub fn decided_by(rules: [Rule], load: Load) -> Text {
  if gate.deciding_rule(rules, load.features) is some(at) {
    "by rule {at + 1}"
  } else {
    "with no match"
  }
}
