// A trainee's checklist, beside what their runs have shown them.
import icons { Icon }
import ../../share/progress
import ../../src/practice { Sheet }
import ./checklist_editor { ChecklistEditor }
import ./example_list { ExampleList }
import ./lines { Line, lines_of, rules_of, rules_to_send, shows }
import ./result_panel { ResultPanel }

// `edits` is what hasn't been run yet. With none, the editor shows the latest version.
pub view Workbench(sheet: Sheet, edits: List<Line>?, on.edit: List<Line>?, on.ran: List<Line>) {
  live latest = sheet.versions.last()?.rules
  live lines = edits else lines_of(@latest else [])
  live is_new = not shows(@lines, @latest)
  live is_new_round = sheet.versions.last() is some(version) and version.round < sheet.round
  live revealed = progress.revealed_loads(sheet.versions).reversed()

  action run() {
    skip if running

    sent = copy @lines
    await Server.practice.run(sheet.id, rules_to_send(sent))
    await on.ran(sent)
    Window.focus("result")
  }

  if @is_new_round {
    <p class="alert" role="status">"The manager has added loads. Run your checklist again."</p>
  }
  <div class="workbench">
    <section class="stack">
      <hgroup>
        <h2>"Your checklist"</h2>
        <p>"It's read from the top, and the first rule that matches decides the load."</p>
      </hgroup>
      <ChecklistEditor lines={@lines} features={sheet.features} on.change={on.edit(value)}/>
      <div class="row">
        <button
          class="primary"
          disabled={not (@is_new or @is_new_round) or run.running}
          on.click={run()}
        >
          <Icon name={icons.play}/>
          "Run the checklist"
        </button>
        if not (@is_new or @is_new_round) {
          <span class="muted">
            "This is version {sheet.versions.size}. Change it to run again."
          </span>
        } else if @is_new and @latest is not none {
          <button class="ghost" on.click={on.edit(none)}>"Discard edits"</button>
        }
      </div>
    </section>
    <ResultPanel versions={sheet.versions} round={sheet.round}/>
  </div>
  if not @revealed.is_empty() {
    <ExampleList heading="Loads you've been shown" loads={@revealed} rules={rules_of(@lines)}/>
  }
}
