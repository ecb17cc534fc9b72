// The field in which a rule's features are picked. It works like combobox.MultiSelect, but that
// keeps its text to itself, and here the text has to be the line's.
import text_search
import widgets/combobox { Combobox }
import ../../share/gate { Condition, Feature, Rule }
import ./lines { Line, named_by, unasked, words_for }

pub view ConditionPicker(number: Int, line: Line, features: [Feature], on.change: Line) {
  var news = ""  // for a screen reader
  var is_in_field = false
  live is_marked = line.is_unfinished() and not @is_in_field
  live picked = line.rule.conditions
  live named = named_by(line.typed, features)

  // Enter picks the first, so a name that's typed in full goes there, with its opposite beside it.
  live offered = unasked(line.rule, features)
    .filter(it => it == @named or text_search.contains(words_for(it), line.typed))
    .sorted_by(it => it.feature != @named?.feature)

  // Enter then picks nothing, since it would be another feature.
  live is_already_asked = @named is some(condition) and not @offered.has(condition)

  fn pick(condition: Condition) {
    conditions = gate.Conditions.of(@picked + [condition]) else return
    @news = "Added: {words_for(condition)}"
    on.change(Line { ..line, rule: Rule { ..line.rule, conditions }, typed: "" })
  }

  fn remove(at: Size) {
    var changed = copy line
    @news = "Removed: {words_for(changed.rule.conditions.remove(at))}"
    on.change(changed)
    Window.focus("features-{number}")
  }

  // The field comes after the last chip.
  fn go_to(at: Int) {
    Window.focus(if at < @picked.size { "chip-{number}-{at}" } else { "features-{number}" })
  }

  fn press_in_field(key: KeyEvent) {
    if @picked.is_empty() or not line.typed.is_empty() { return }
    if key.key == "ArrowLeft" { go_to(@picked.size - 1) }
    if key.key == "Backspace" and not key.repeat { remove(@picked.size - 1) }
  }

  <div class="rule-conditions">
    <div class="multi-select">
      for at, condition in @picked key condition.feature {
        <span class="chip">
          "{words_for(condition)} "
          <button
            id="chip-{number}-{at}"
            type="button"
            class="chip-remove"
            tabindex="-1"
            aria-label="Remove: {words_for(condition)}"
            on.click={remove(at)}
            on.keydown.backspace={remove(at)}
            on.keydown.delete={remove(at)}
            on.keydown.left={go_to(max(at - 1, 0))}
            on.keydown.right={go_to(at + 1)}
            on.keydown.home={go_to(0)}
            on.keydown.end={go_to(@picked.size)}
          >
            "×"
          </button>
        </span>
      }
      <Combobox
        id="features-{number}"
        aria-label="Features of rule {number}"
        aria-describedby={if @is_marked { "unfinished-{number}" }}
        placeholder={if @picked.is_empty() { "any load, or pick features…" } else { "and…" }}
        text={line.typed}
        options={@offered}
        mode={if @is_already_asked { :suggest } else { :auto_highlight }}
        on.input={on.change(Line { ..line, typed: value })}
        on.pick={pick(value)}
        on.keydown={press_in_field(event)}
        on.focus={@is_in_field = true}
        on.blur={@is_in_field = false}
      >
        view row(condition) { {words_for(condition)} }
      </Combobox>
    </div>
    if @is_marked {
      <small id="unfinished-{number}" class="unfinished">"Unfinished: pick it or delete it"</small>
    }
    <span class="sr-only" aria-live="polite">{@news}</span>
  </div>
}
