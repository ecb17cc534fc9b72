// Loads whose verdicts are known, each with what a checklist does to it.
import icons { Icon }
import ../../share/gate { Load, Rule }
import ../../share/judging
import ./result_panel { decided_by, mistake_name }
import ./tags { FeatureTags, VerdictBadge }

// `rules` is none while one is unfinished.
pub view ExampleList(heading: Str, loads: [Load], rules: [Rule]?) {
  <section class="stack examples">
    <hgroup>
      <h2>{heading}</h2>
      <p role="status">
        if rules is some(finished) {
          right = loads.count(load => judging.outcome(finished, load) == :right)
          "As it stands, the checklist gets {right} of {loads.size} right."
        } else {
          "They're tried once every rule is finished."
        }
      </p>
    </hgroup>
    <ExampleCards loads={loads} rules={rules}/>
  </section>
}

pub view ExampleCards(loads: [Load], rules: [Rule]?) {
  <ul>
    for at, load in loads key at { <ExampleCard load={load} rules={rules}/> }
  </ul>
}

view ExampleCard(load: Load, rules: [Rule]?) {
  live is_wrong = rules is some(finished) and judging.outcome(finished, load) != :right

  <li class="example" class.wrong={@is_wrong} class.untried={rules is none}>
    <span class="load-name">{load.name}</span>
    <FeatureTags features={load.features}/>
    <p class="row">
      <span class="muted">"The manager says"</span>
      <VerdictBadge verdict={load.verdict}/>
    </p>
    if not load.reason.is_blank() { <p class="muted">{load.reason}</p> }
    <p class="check">
      match rules {
        none => "Not tried yet"
        some(finished) if @is_wrong => {
          <Icon name={icons.x}/>
          "{mistake_name(finished, load)}, {decided_by(finished, load)}"
        }
        some(finished) => {
          <Icon name={icons.check}/>
          "Right, {decided_by(finished, load)}"
        }
      }
    </p>
  </li>
}
