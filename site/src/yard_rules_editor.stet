// Where a manager writes the yard's rules.
import calls { Edit }
import widgets/dialog
import ../../share/gate { Checklist }
import ../../src/exercises { Setup }
import ../../src/yard_rules
import ./checklist_editor { ChecklistEditor }
import ./example_list { ExampleList }
import ./lines { Line, lines_of, objection_to, rules_of, rules_to_send, shows }
import ./rule_list { RuleList }
import ./try_out { loads_heading }
import ./unsaved_yard_rules { Unsaved }

pub view YardRulesEditor(setup: Setup, edit unsaved: Unsaved?) {
  live saved = setup.yard_rules
  live lines = @unsaved?.lines else lines_of(@saved else [])
  live rules = rules_of(@lines)
  live is_new = not shows(@lines, @saved)
  live is_stale = @is_new and @unsaved is some(edits) and edits.was != @saved
  live objection = objection_to(@lines, setup.features)

  fn began_from() -> Checklist? {
    if @is_new and @unsaved is some(edits) { edits.was } else { @saved }
  }

  action save() {
    skip if running

    sent = copy @lines
    finished = rules_to_send(sent)
    await Server.yard_rules.set(setup.id, Edit.of(began_from(), some(copy finished)))

    // Anything that was edited while the save was on its way stays.
    @unsaved = if @lines == sent { none } else { Unsaved { was: finished, lines: @lines } }
  }

  action clear() {
    skip if running

    change = Edit.of(@saved, none)
    detail = "You'll see no gaps until you save new ones."
    if await dialog.confirm(
      "Clear the yard's rules?",
      detail,
      accept: "Clear",
      is_destructive: true,
    ) {
      await Server.yard_rules.set(setup.id, change)
      @unsaved = none
    }
  }

  <div class="workbench">
    <section class="stack">
      <hgroup>
        <h2>"The yard's rules"</h2>
        <p>
          "Write what the yard really does, to see what a passing checklist still gets wrong. These never judge a run, and no trainee sees them."
        </p>
      </hgroup>
      <ChecklistEditor
        lines={@lines}
        features={setup.features}
        on.change={@unsaved = Unsaved { was: began_from(), lines: value }}
      />
      if @objection is some(message) { <p class="alert">{message}</p> }
      <div class="row">
        <button
          class="primary"
          disabled={not @is_new or @is_stale or save.running}
          on.click={save()}
        >
          "Save the yard's rules"
        </button>
        if @is_new and @unsaved is not none {
          <button class="ghost" on.click={@unsaved = none}>"Discard edits"</button>
        } else if @saved is none {
          <span class="muted">"None are saved yet."</span>
        } else {
          <button class="ghost" on.click={clear()}>"Clear the yard's rules"</button>
          <span class="muted">"These are saved."</span>
        }
      </div>
    </section>
    if @is_stale {
      <ChangedMeanwhile saved={@saved} on.keep={@unsaved = Unsaved { was: @saved, lines: @lines }}/>
    }
  </div>
  if @objection is none and (@saved is not none or @unsaved is not none) {
    if not setup.loads.is_empty() {
      <ExampleList
        heading={loads_heading(setup)}
        loads={setup.loads.map(it => it.load)}
        rules={@rules}
      />
    }
    if not setup.waiting.is_empty() {
      <ExampleList heading="Waiting loads" loads={setup.waiting.map(it => it.load)} rules={@rules}/>
    }
  }
}

view ChangedMeanwhile(saved: Checklist?, on.keep) {
  <div class="ticket" role="alert">
    <div class="ticket-body">
      <h2>"The yard's rules have changed since you began"</h2>
      if saved is some(rules) {
        <RuleList rules={rules} earlier={rules}/>
      } else {
        <p>"They've been cleared."</p>
      }
      <button on.click={on.keep()}>"Keep my edits"</button>
    </div>
  </div>
}
