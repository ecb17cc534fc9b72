// A trainee's screen for one exercise.
import json { Json }
import storage
import widgets/dialog
import ../../share/gate { Rule }
import ../../share/progress
import ../../src/practice
import ./layout { BackLink, Shell }
import ./lines { Line, lines_of, shows }
import ./standing_figures { StandingFigures, StatusBadge }
import ./tags { RoundBadge }
import ./unrun_edits
import ./version_history { VersionHistory }
import ./workbench { Workbench }

// Edits that haven't been run, which are kept on the device.
data Unrun { lines: List<Line>? = none }

Unrun is Json

view PracticeScreen(id: Text) at "/exercises/{id}" in Shell {
  live sheet = await Server.practice.sheet(id)
  live standing = progress.standing(@sheet.versions, @sheet.round)
  live unrun = storage.slot(unrun_edits.key(id), Unrun {}, area: :unsent)

  // Anything that was edited while the run was on its way stays.
  fn forget(ran: List<Line>) {
    @unrun.change(it => if it.lines == ran { it.lines = none })
  }

  fn put_in_editor(rules: List<Rule>) {
    would_lose = @unrun.value.lines is some(lines)
      and not @sheet.versions.any(version => shows(lines, version.rules))
    if would_lose {
      agreed = await dialog.confirm(
        "Replace the edits that you haven't run?",
        accept: "Replace them",
        decline: "Keep my edits",
        is_destructive: true,
      )
      if not agreed { return }
    }

    @unrun.set(Unrun { lines: lines_of(rules) })
    Window.focus("editor")
  }

  <title>{@sheet.details.title}</title>
  <BackLink href="/">"Exercises"</BackLink>
  <header class="with-figures">
    <hgroup>
      <div class="row">
        <h1>{@sheet.details.title}</h1>
        <RoundBadge round={@sheet.round}/>
        <StatusBadge standing={@standing}/>
      </div>
      <p class="briefing">{@sheet.details.briefing}</p>
    </hgroup>
    <StandingFigures standing={@standing}/>
  </header>
  if @sheet.is_open {
    <Workbench
      sheet={@sheet}
      edits={@unrun.value.lines}
      on.edit={@unrun.set(Unrun { lines: value })}
      on.ran={forget(value)}
    />
  } else {
    <p class="alert">"The manager has closed this exercise, so nothing more can be run."</p>
  }
  if not @sheet.versions.is_empty() {
    <VersionHistory heading="Your versions" versions={@sheet.versions} round={@sheet.round}>
      view more(version) {
        if @sheet.is_open {
          <button on.click={await put_in_editor(version.rules)}>
            "Put this version in the editor"
          </button>
        }
      }
    </VersionHistory>
  }
}
