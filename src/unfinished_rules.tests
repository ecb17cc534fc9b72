// Words that are typed in a rule's field, and not picked.
import test_tabs { BrowserTab, css, role }
import server/scenarios
import ../share/gate { Rule, Verdict, rule }
import ./helpers/accounts { invited }
import ./helpers/actions { try_rules, versions_of, yard_rules_of }
import ./helpers/fixtures { small_exercise, small_yard_rules }
import ./helpers/screens { add_rule, click_all }
import ./main { play }

with scenarios, test_tabs

// The numbers of the rules that are marked as unfinished.
fn marked(tab: BrowserTab) -> List<Text> {
  tab.texts(css(".rule-fields:has(.unfinished) .rule-number"))
}

test "a run is refused while a rule has words that aren't picked, and they stay" {
  set_time_limit(5m)
  play(() => {
    ((_, id), ann) = (small_exercise(), invited("ann"))
    tab = ann.open_tab("/exercises/{id}")
    add_rule(tab, ["wood"], "Sort")
    add_rule(tab, [], "Accept")
    words = each("no plaster", "plas", "glass")
    tab.type("Features of rule 2", words)
    expect marked(tab).is_empty()
    if each(false, true) {
      tab.press("tab")
      expect marked(tab) == ["2"]
    }

    // This would miss if the mark moved the button, as the field loses the focus.
    tab.point_at("Run the checklist", 20.0, 3.0)
    tab.pointer_down()
    tab.pointer_up()
    expect versions_of(ann, id).is_empty()
    expect tab.has_text(css("#notices"), "Rule 2 is unfinished.")
    expect tab.value("Features of rule 2") == words and marked(tab) == ["2"]

    tab.type("Features of rule 2", "no plaster")
    tab.click(role(:option, "no plaster"))
    tab.click("Run the checklist")
    expect versions_of(ann, id).map(it => it.rules)
      == [[rule(["wood"], :sort), rule(["no plaster"], :accept)]]
    expect tab.texts(css(".stats > div"))[0] == "Examples needed 0"
    expect marked(tab).is_empty() and not tab.screen().contains("unfinished")
  })
}

test "the yard's rules aren't saved until the words beside a picked feature are deleted" {
  play(() => {
    (manager, id) = small_exercise()
    tab = manager.open_tab("/manage/{id}?tab=yard_rules")
    add_rule(tab, ["steel"], "Refuse")
    tab.type("Features of rule 4", "wood")
    tab.click("Save the yard's rules")
    expect yard_rules_of(manager, id) == small_yard_rules()
    expect tab.has_text(css("#notices"), "Rule 4 is unfinished.")

    tab.type("Features of rule 4", each("", "  "))
    tab.click("Save the yard's rules")
    expect yard_rules_of(manager, id) == small_yard_rules() + [rule(["steel"], :refuse)]
  })
}

test "Try it marks an unfinished rule, and judges no load until it's finished" {
  play(() => {
    (manager, id) = small_exercise()
    tab = manager.open_tab("/manage/{id}?tab=try_out")
    tab.click("Add a rule")
    tab.type("Features of rule 1", "wood")
    tab.press("tab")
    expect marked(tab) == ["1"]
    expect tab.texts(css("#result h2")) == ["Waiting for rule 1"]
    expect tab.texts(css(".example .check")) == List.filled(3, "Not tried yet")

    tab.press_in("Features of rule 1", "down")
    tab.press("enter")
    tab.press("tab")
    expect marked(tab).is_empty() and tab.texts(css("#result h2")) == ["Bricks"]
    expect tab.is_visible("As it stands, the checklist gets 2 of 3 right.")
  })
}

test "no rule is said to be hidden by one that's unfinished, until its words are deleted" {
  play(() => {
    (_, id) = small_exercise()
    tab = invited("ann").open_tab("/exercises/{id}")
    add_rule(tab, [], "Accept")
    add_rule(tab, ["wood"], "Sort")
    warning = "Rule 2 is never reached, since rule 1 takes its loads first."
    expect tab.texts(css(".rule-hint")) == [warning]
    tab.type("Features of rule 1", "plas")
    tab.press("tab")
    expect marked(tab) == ["1"] and tab.count(css(".rule-hint")) == 0
    tab.type("Features of rule 1", "")
    tab.press("tab")
    expect marked(tab).is_empty() and tab.texts(css(".rule-hint")) == [warning]

    // More words in rule 2 could only narrow it, so it's still never reached.
    tab.type("Features of rule 2", "plas")
    expect tab.texts(css(".rule-hint")) == [warning]
  })
}

test "words alone are an edit, which outlasts a link, and isn't replaced or left unasked" {
  play(() => {
    ((manager, id), ann) = (small_exercise(), invited("ann"))
    _ = try_rules(ann, id, small_yard_rules())
    tab = ann.open_tab("/exercises/{id}")
    tab.type("Features of rule 2", "steel")
    tab.click("Gate Rules")
    tab.back()
    click_all(tab, ["Put this version in the editor", "Keep my edits"])
    expect on_screen(tab).map(it => it.1) == ["", "steel", ""] and marked(tab) == ["2"]
    click_all(tab, ["Put this version in the editor", "Replace them"])
    tab.reload()
    expect on_screen(tab).map(it => it.1) == ["", "", ""] and tab.is_disabled("Run the checklist")

    office = manager.open_tab("/manage/{id}?tab=yard_rules")
    office.type("Features of rule 2", "steel")
    office.click("Gate Rules")
    expect office.browser_messages() == ["Leave without saving the yard's rules?"]
  })
}

test "a press of Run while a rule is lifted puts the rule back, and runs nothing" {
  play(() => {
    ((_, id), ann) = (small_exercise(), invited("ann"))
    tab = ann.open_tab("/exercises/{id}")
    add_rule(tab, [], "Accept")
    add_rule(tab, ["wood"], "Sort")
    tab.press_in("Move rule 2", "space")
    tab.press("up")
    expect tab.bounding_box("Move rule 2").y < tab.bounding_box("Move rule 1").y
    (bench, button) = (tab.bounding_box(css(".workbench")), tab.bounding_box("Run the checklist"))
    tab.point_at(css(".workbench"), button.x - bench.x + 20.0, button.y - bench.y + 10.0)
    tab.pointer_down()
    tab.pointer_up()
    expect versions_of(ann, id).is_empty()
    expect tab.bounding_box("Move rule 1").y < tab.bounding_box("Move rule 2").y
    tab.click("Run the checklist")
    expect versions_of(ann, id).map(it => it.rules) == [[rule([], :accept), rule(["wood"], :sort)]]
  })
}

// ## Whatever is done in an editor

// Counts round the rules that there are.
type Place = Int where 0 <= it < 4

table Words | text: Str {
  whole     | "no plaster"
  part      | "ste"
  unknown   | "glass"
  spaces    | "  "
  nothing   | ""
}

type Step =
  | write(Place, Words)
  | write_and_enter(Place, Words)
  | add(Words)
  | backspace(Place)
  | choose(Place, Verdict)
  | remove(Place)
  | move_up(Place)
  | discard
  | leave_and_return
  | send

type Steps = List<Step> where 2 <= it.size <= 8

test "a checklist is run or saved just as its editor shows it, or else refused" (
  is_trainee: Bool,
  steps: Steps,
) {
  set_time_limit(5m)
  play(() => {
    // A draft takes any yard's rules, even those that get a load wrong.
    ((manager, id), ann) = (small_exercise(if is_trainee { :open } else { :draft }), invited("ann"))
    if is_trainee { _ = try_rules(ann, id, small_yard_rules()) }
    (tab, button): (BrowserTab, Str) = if is_trainee {
      (ann.open_tab("/exercises/{id}"), "Run the checklist")
    } else {
      (manager.open_tab("/manage/{id}?tab=yard_rules"), "Save the yard's rules")
    }

    var expected = small_yard_rules()
    for step in steps + [Step.send] {
      before = on_screen(tab)
      step.do_in(tab, button, is_trainee)
      if step is not :send { continue }
      if before.find_where(it => not it.1.is_blank()) is some(at) {
        expect tab.count(css("#notices"), showing: "Rule {at + 1} is unfinished.") == 1
        expect on_screen(tab) == before
        expect marked(tab).size == before.count(it => not it.1.is_blank())
      } else {
        expected = before.map(it => it.0)
      }

      saved = if is_trainee {
        versions_of(ann, id).last()?.rules
      } else {
        yard_rules_of(manager, id)
      }

      expect saved == expected
    }
  })
}

// Reads each rule from the editor, with the words in its field.
fn on_screen(tab: BrowserTab) -> List<(Rule, Text)> {
  List.filled_by(tab.count(css(".rule-fields")), at => {
    chips = tab.texts(css(".rule-fields:has(#features-{at + 1}) .chip"))
    verdict = Verdict.from_name(tab.value("Verdict of rule {at + 1}")) else panic("not a verdict")
    (rule(chips.map(it => it.cut_text(" ×").0), verdict), tab.value("Features of rule {at + 1}"))
  })
}

fn Step.do_in(self, tab: BrowserTab, button: Str, is_trainee: Bool) {
  count = tab.count(css(".rule-fields"))
  match self {
    :add(words) => {
      tab.click("Add a rule")
      tab.type("Features of rule {count + 1}", words.text)
    }
    :discard => if tab.is_visible("Discard edits") {
      tab.click("Discard edits")
      expect on_screen(tab).all(it => it.1.is_empty())
    }
    :leave_and_return => {
      before = on_screen(tab)
      if is_trainee { tab.reload() } else { click_all(tab, ["Loads", "Yard's rules"]) }
      expect on_screen(tab) == before
    }
    :send => if tab.is_enabled(button) { tab.click(button) }
    _ if count == 0 => {}
    :write(place, words) => tab.type("Features of rule {place % count + 1}", words.text)
    :write_and_enter(place, words) => {
      tab.type("Features of rule {place % count + 1}", words.text)
      tab.press("enter")
    }
    :backspace(place) => tab.press_in("Features of rule {place % count + 1}", "backspace")
    :choose(place, verdict) => tab.type("Verdict of rule {place % count + 1}", verdict.label)
    :remove(place) => tab.click("Remove rule {place % count + 1}")
    :move_up(place) => {
      tab.press_in("Move rule {place % count + 1}", "space")
      tab.press("up")
      tab.press("space")
    }
  }

  tab.focus(css("#editor"))  // An open list could cover the next step's button.
}
