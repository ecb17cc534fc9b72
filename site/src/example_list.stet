// Loads whose verdicts are known, each with what a checklist does to it.
import icons { Icon }
import ../../share/gate { Load, Rule }
import ./result_panel { decided_by, mistake_name }
import ./tags { FeatureTags, VerdictBadge }

pub view ExampleList(heading: Str, loads: [Load], rules: [Rule]) {
  live right = loads.count(load => gate.decide(rules, load.features) == load.verdict)

  <section class="stack examples">
    <hgroup>
      <h2>{heading}</h2>
      <p role="status">"As it stands, the checklist gets {@right} of {loads.size} right."</p>
    </hgroup>
    <ExampleCards loads={loads} rules={rules}/>
  </section>
}

pub view ExampleCards(loads: [Load], rules: [Rule]) {
  <ul>
    for at, load in loads key at { <ExampleCard load={load} rules={rules}/> }
  </ul>
}

view ExampleCard(load: Load, rules: [Rule]) {
  live is_right = gate.decide(rules, load.features) == load.verdict

  <li class="example" class.wrong={not @is_right}>
    <span class="load-name">{load.name}</span>
    <FeatureTags features={load.features}/>
    <p class="row">
      <span class="muted">"The manager says"</span>
      <VerdictBadge verdict={load.verdict}/>
    </p>
    if not load.reason.is_blank() { <p class="muted">{load.reason}</p> }
    <p class="check">
      if @is_right {
        <Icon name={icons.check}/>
        "Right, {decided_by(rules, load)}"
      } else {
        <Icon name={icons.x}/>
        "{mistake_name(rules, load)}, {decided_by(rules, load)}"
      }
    </p>
  </li>
}
