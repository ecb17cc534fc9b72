// Which tabs a manager's screen for an exercise has, and which of them shows.
import ../../src/state { Stage }
import ./form_dialog

pub table Section | label: Str {
  trainees        | "Trainees"
  loads           | "Loads"
  yard_rules      | "Yard's rules"
  try_out         | "Try it"
}

// The tab in the address shows, and Trainees if it has none. But a draft has no Trainees, so Loads
// stands in for it. That outlasts the draft, since a change of tab would close a form. It ends when
// this manager picks a tab, or opens the exercise themselves with no form open.
pub helper manage_tabs(stage: Stage, in_address: Section?, on.pick: Section) {
  var loads_stands_in = false

  pub live offered = Section.all.filter(it => it != :trainees or stage != :draft)

  pub live shown = match in_address else :trainees {
    :trainees if stage == :draft or @loads_stands_in => Section.loads
    asked => asked
  }

  task outlast_draft {
    run while stage == :draft and not @loads_stands_in

    @loads_stands_in = true
  }

  pub fn pick(section: Section) {
    on.pick(section)
    @loads_stands_in = false
  }

  pub fn follow_own_opening() { @loads_stands_in = form_dialog.is_any_open }
}
