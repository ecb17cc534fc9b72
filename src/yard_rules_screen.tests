// What a manager does and sees of the yard's rules through the page.
import test_tabs { css }
import server/scenarios { wait }
import ../share/gate { rule }
import ./features
import ./helpers/actions { set_yard_rules, yard_rules_of }
import ./helpers/fixtures { empty_draft, small_exercise, small_yard_rules }
import ./helpers/screens { add_rule, click_all }
import ./main { play }

with scenarios, test_tabs

test "a manager writes the yard's rules, changes them and clears them" {
  play(() => {
    (manager, id) = empty_draft()
    tab = manager.open_tab("/manage/{id}")
    tab.click("Yard's rules")
    expect tab.is_visible("None are saved yet.")
    add_rule(tab, ["wood", "no steel"], "Sort")
    tab.click("Loads")
    tab.click("Yard's rules")
    tab.click("Save the yard's rules")
    expect yard_rules_of(manager, id) == [rule(["wood", "no steel"], :sort)]
    expect tab.is_visible("These are saved.") and tab.is_disabled("Save the yard's rules")

    tab.reload()
    add_rule(tab, [], "Accept")
    tab.click("Save the yard's rules")
    expect yard_rules_of(manager, id) == [rule(["wood", "no steel"], :sort), rule([], :accept)]

    tab.click("Clear the yard's rules")
    expect yard_rules_of(manager, id) is not none
    tab.click("Clear")
    expect yard_rules_of(manager, id) is none and tab.count(css(".rule-fields")) == 0
  })
}

test "rules that are refused stay in the editor, and a link asks before losing them" {
  play(() => {
    (manager, id) = small_exercise()
    tab = manager.open_tab("/manage/{id}?tab=yard_rules")
    tab.click("Remove rule 1")
    expect tab.texts(css(".example.wrong .load-name")) == ["Ceiling"]
    tab.click("Save the yard's rules")
    expect tab.has_text(css("#notices"), "would accept “Ceiling”")
    tab.click("Gate Rules")  // A test's tab says no.
    expect tab.texts(css(".editor .chip")) == ["wood ×"]

    tab.click("Discard edits")
    expect tab.texts(css(".editor .chip")) == ["plaster ×", "wood ×"]
    tab.click("Gate Rules")
    expect tab.address() == "/"
  })
}

test "a manager's edits don't replace another's rules until they say so" {
  play(() => {
    (manager, id) = small_exercise(:draft)
    tab = manager.open_tab("/manage/{id}?tab=yard_rules")
    tab.click("Remove rule 1")
    tab.click("Loads")
    set_yard_rules(manager, id, [rule(["steel"], :sort)])
    wait(5s)
    tab.click("Yard's rules")
    tab.click("Remove rule 1")
    expect tab.texts(css("[role=alert] .rule-list .tag")) == ["steel"]
    expect tab.is_disabled("Save the yard's rules")
    tab.click("Keep my edits")
    tab.click("Save the yard's rules")
    expect yard_rules_of(manager, id) == [rule([], :accept)]
  })
}

test "rules that were saved while a manager was asked aren't cleared" {
  play(() => {
    (manager, id) = small_exercise(:draft)
    tab = manager.open_tab("/manage/{id}?tab=yard_rules")
    tab.click("Clear the yard's rules")
    set_yard_rules(manager, id, [rule(["steel"], :sort)])
    wait(5s)
    tab.click("Clear")
    expect yard_rules_of(manager, id) == [rule(["steel"], :sort)]
  })
}

test "an edit that's made while the rules are being saved stays, and can be saved next" {
  play(() => {
    (manager, id) = small_exercise(:draft)
    tab = manager.open_tab("/manage/{id}?tab=yard_rules")
    tab.click("Remove rule 1")
    tab.set_network(:late_request(5s))
    tab.click("Save the yard's rules")
    tab.click("Remove rule 1")
    wait(20s)
    expect yard_rules_of(manager, id) == small_yard_rules()[1..].list()
    tab.set_network(:ok)
    tab.click("Save the yard's rules")
    expect yard_rules_of(manager, id) == [rule([], :accept)]
  })
}

test "a draft's load that disagrees with the yard's rules is saved and marked, and blocks opening" {
  play(() => {
    (manager, id) = small_exercise(:draft)
    tab = manager.open_tab("/manage/{id}")
    expect tab.count(css(".disagreement")) == 0
    tab.click("Edit Fence")
    tab.click(css("dialog input[value=refuse]"))
    tab.click("Save")
    expect tab.texts(css("tr:has(.disagreement) .load-name")) == ["Fence"]
    expect tab.texts(css(".disagreement")) == ["Disagrees with the yard's rules, which sort it"]
    tab.click("Open to trainees")
    tab.click("Open it")
    expect tab.has_text(css("#notices"), "“Fence”") and tab.texts(css(".stage")) == ["Draft"]

    set_yard_rules(manager, id, none)
    wait(5s)
    expect tab.count(css(".disagreement")) == 0
  })
}

test "an unsaved rule about a feature that's removed stays, and has to go before anything is saved" {
  play(() => {
    (manager, id) = small_exercise(:draft)
    tab = manager.open_tab("/manage/{id}?tab=yard_rules")
    add_rule(tab, ["steel"], "Refuse")
    manager.send(Server.features.remove(id, "steel"))
    wait(5s)
    warning = "“steel” is no longer one of this exercise's features."
    expect tab.texts(css(".editor .chip")) == ["plaster ×", "wood ×", "steel ×"]
    expect tab.texts(css("main .alert")) == [warning] and tab.count(css(".example")) == 0
    tab.click("Save the yard's rules")
    expect tab.has_text(css("#notices"), warning)
    expect yard_rules_of(manager, id) == small_yard_rules()

    // Words that aren't picked don't hide the warning.
    tab.type("Features of rule 4", "plas")
    expect tab.texts(css("main .alert")) == [warning]

    tab.click("Remove rule 4")
    expect tab.count(css("main .alert")) == 0 and tab.is_visible("These are saved.")
    expect tab.texts(css(".example .load-name")) == ["Bricks", "Fence", "Ceiling"]
  })
}

test "a slow save or clearing doesn't erase what's edited after a visit to another tab" {
  play(() => {
    (manager, id) = small_exercise(:draft)
    tab = manager.open_tab("/manage/{id}?tab=yard_rules")
    presses: List<Str> =
      each(["Remove rule 3", "Save the yard's rules"], ["Clear the yard's rules", "Clear"])
    tab.set_network(:late_request(5s))
    click_all(tab, presses)
    click_all(tab, ["Loads", "Yard's rules", "Remove rule 1"])
    wait(20s)
    expect tab.texts(css(".editor .chip")) == ["wood ×"]
  })
}
