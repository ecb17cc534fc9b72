// What becomes of unsaved yard's rules when their exercise is copied.
import test_tabs { css, role }
import server/scenarios { TestClient, wait }
import ./helpers/actions { yard_rules_of }
import ./helpers/fixtures { lintels, small_exercise, small_yard_rules }
import ./helpers/screens { add_rule, click_all }
import ./home
import ./loads
import ./main { play }

with scenarios, test_tabs

fn exercise_ids(manager: TestClient) -> List<Text> {
  manager.send(Server.home.cards()).map(card => card.id)
}

test "a manager is asked before a copy loses her unsaved yard's rules, from any tab" {
  play(() => {
    (manager, id) = small_exercise()
    tab = manager.open_tab("/manage/{id}?tab=yard_rules")
    add_rule(tab, ["steel"], "Accept")
    click_all(tab, [each("Yard's rules", "Loads"), "More", "Copy to a new draft"])
    expect tab.is_visible("Copy without saving the yard's rules?")
    click_all(tab, ["Keep my edits", "Yard's rules"])
    expect exercise_ids(manager) == [id] and tab.count(css(".rule-fields")) == 4

    click_all(tab, ["More", "Copy to a new draft", "Discard and copy"])
    expect tab.texts(css("h1")) == ["Small (copy)"]
    expect exercise_ids(manager).map(it => yard_rules_of(manager, it) == small_yard_rules())
      == [true, true]

    // There are no unsaved edits now.
    click_all(tab, ["More", "Copy to a new draft"])
    expect tab.texts(css("h1")) == ["Small (copy) (copy)"] and tab.browser_messages().is_empty()
  })
}

// These two find the screen's controls by themselves, so they cover those that are added later.
test "no single press outside the editor loses unsaved yard's rules, but for Discard edits" {
  set_time_limit(5m)
  play(() => {
    (manager, id) = small_exercise(each(:draft, :open))
    tab = manager.open_tab("/manage/{id}?tab=yard_rules")
    tab.type("Features of rule 3", "steel")
    tab.press("tab")
    is_in_menu = each(false, true)
    if is_in_menu { tab.click("More") }
    controls = if is_in_menu { "[role=menuitem]" } else { ".shell :is(a, button):not(#editor *)" }
    label = each(tab.texts(css(controls)).filter(it => it is not ("" | "Discard edits")))
    tab.click(css(if label == "Exercises" { ".back" } else { controls }, text: label))
    tab.press("escape")
    tab.click("Yard's rules")
    expect tab.value("Features of rule 3") == "steel"
  })
}

test "nothing in the menu loses an edit that's made while its call is on its way" {
  set_time_limit(5m)
  play(() => {
    (manager, id) = small_exercise()
    tab = manager.open_tab("/manage/{id}?tab=yard_rules")
    tab.set_network(:late_request(5s), optional: true)
    tab.click("More")
    tab.click(each(tab.texts(role(:menuitem))))
    tab.press("escape")
    tab.click("Remove rule 1")
    wait(20s)
    expect tab.texts(css(".editor .chip")) == ["wood ×"]
  })
}

test "another manager's change doesn't stop a copy, and leaving the screen stops only the move" {
  play(() => {
    (manager, id) = small_exercise()
    tab = manager.open_tab("/manage/{id}?tab=yard_rules")
    click_all(tab, ["Remove rule 1", "More", "Copy to a new draft"])
    manager.send(Server.loads.add(id, lintels()))
    wait(5s)
    tab.click("Discard and copy")
    expect tab.texts(css("h1")) == ["Small (copy)"] and tab.count(css(".load-name")) == 4

    tab.set_network(:late_request(5s))
    click_all(tab, ["More", "Copy to a new draft"])
    tab.set_network(:ok)
    tab.click("People")
    wait(20s)
    expect tab.address() == "/people" and exercise_ids(manager).size == 3
  })
}
