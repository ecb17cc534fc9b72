// Lets a manager see an exercise as a trainee would. It all runs in the page, and nothing is saved.
import ../../share/judging
import ../../src/exercises { Setup }
import ./checklist_editor { ChecklistEditor }
import ./example_list { ExampleList }
import ./lines { Line, first_unfinished, how_to_finish, objection_to, rules_of }
import ./result_panel { Mistake }

pub view TryOut(setup: Setup, edit lines: List<Line>) {
  live rules = rules_of(@lines)
  live loads = setup.loads.map(saved => saved.load)
  live objection = objection_to(@lines, setup.features)

  <div class="workbench">
    <section class="stack">
      <hgroup>
        <h2>"Try a checklist"</h2>
        <p>"See what a trainee would be shown for it. Nothing here is saved."</p>
      </hgroup>
      <ChecklistEditor lines={@lines} features={setup.features} on.change={@lines = value}/>
    </section>
    <div id="result" class="ticket">
      if @objection is some(message) {
        <div class="ticket-body"><h2>"This checklist can't be run"</h2><p>{message}</p></div>
      } else if first_unfinished(@lines) is some(number) {
        <div class="ticket-body">
          <h2>"Waiting for rule {number}"</h2>
          <p>{how_to_finish}</p>
        </div>
      } else if @rules is some(rules) and judging.load_to_reveal(rules, @loads, []) is some(load) {
        <Mistake load={load} rules={rules} heading="Shown on a first run"/>
      } else {
        <div class="ticket-body">
          <h2>
            if @loads.is_empty() {
              "There are no loads to try it on"
            } else {
              "This checklist would pass"
            }
          </h2>
        </div>
      }
    </div>
  </div>
  if @objection is none and not @loads.is_empty() {
    <ExampleList heading={loads_heading(setup)} loads={@loads} rules={@rules}/>
  }
}

pub fn loads_heading(setup: Setup) -> Str {
  if setup.waiting.is_empty() { "All the loads" } else { "The loads in play" }
}
