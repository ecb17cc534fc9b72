// Words that are typed in a rule's field, and not picked.
import test_tabs { BrowserTab, css, role }
import server/scenarios
import ../share/gate { rule }
import ./account { joined }
import ./main { play }
import ./practice { versions_of }
import ./trainee_screens { add_rule }
import ./yard_rules { small_rules, small_yard, yard_rules_of }

with scenarios, test_tabs

// The numbers of the rules that are marked as unfinished.
fn marked(tab: BrowserTab) -> List<Text> {
  tab.texts(css(".rule-fields:has(.unfinished) .rule-number"))
}

test "a run is refused while a rule has words that aren't picked, and they stay" {
  set_time_limit(5m)
  play(() => {
    ((_, id), ann) = (small_yard(), joined("ann"))
    tab = ann.open_tab("/exercises/{id}")
    add_rule(tab, ["wood"], "Sort")
    add_rule(tab, [], "Accept")
    words = each("no plaster", "plas", "glass")
    tab.type("Features of rule 2", words)
    expect marked(tab).is_empty()
    if each(false, true) {
      tab.press("tab")
      expect marked(tab) == ["2"]
    }

    // This would miss if the mark moved the button, as the field loses the focus.
    tab.point_at("Run the checklist", 20.0, 3.0)
    tab.pointer_down()
    tab.pointer_up()
    expect versions_of(ann, id).is_empty()
    expect tab.has_text(css("#notices"), "Rule 2 is unfinished.")
    expect tab.value("Features of rule 2") == words and marked(tab) == ["2"]

    tab.type("Features of rule 2", "no plaster")
    tab.click(role(:option, "no plaster"))
    tab.click("Run the checklist")
    expect versions_of(ann, id).map(it => it.rules)
      == [[rule(["wood"], :sort), rule(["no plaster"], :accept)]]
    expect tab.texts(css(".stats > div"))[0] == "Examples needed 0"
    expect marked(tab).is_empty() and not tab.screen().contains("unfinished")
  })
}

test "the yard's rules aren't saved until the words beside a picked feature are deleted" {
  play(() => {
    (manager, id) = small_yard()
    tab = manager.open_tab("/manage/{id}?tab=yard_rules")
    add_rule(tab, ["steel"], "Refuse")
    tab.type("Features of rule 4", "wood")
    tab.click("Save the yard's rules")
    expect yard_rules_of(manager, id) == small_rules()
    expect tab.has_text(css("#notices"), "Rule 4 is unfinished.")

    tab.type("Features of rule 4", each("", "  "))
    tab.click("Save the yard's rules")
    expect yard_rules_of(manager, id) == small_rules() + [rule(["steel"], :refuse)]
  })
}

test "Try it marks an unfinished rule, and judges no load until it's finished" {
  play(() => {
    (manager, id) = small_yard()
    tab = manager.open_tab("/manage/{id}?tab=try_out")
    tab.click("Add a rule")
    tab.type("Features of rule 1", "wood")
    tab.press("tab")
    expect marked(tab) == ["1"]
    expect tab.texts(css("#result h2")) == ["Waiting for rule 1"]
    expect tab.texts(css(".example .check")) == List.filled(3, "Not tried yet")

    tab.press_in("Features of rule 1", "down")
    tab.press("enter")
    tab.press("tab")
    expect marked(tab).is_empty() and tab.texts(css("#result h2")) == ["Bricks"]
    expect tab.is_visible("As it stands, the checklist gets 2 of 3 right.")
  })
}
