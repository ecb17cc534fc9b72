// What becomes of unsaved yard's rules when their exercise is copied.
import test_tabs { BrowserTab, css, role }
import server/scenarios { TestClient, wait }
import ./main { play }
import ./round_screens { click_all }
import ./trainee_screens { add_rule }
import ./yard_rules { small_rules, small_yard, yard_rules_of }
import ./home

with scenarios, test_tabs

const with_steel: List<Text> = ["plaster ×", "wood ×", "steel ×"]

fn exercise_ids(manager: TestClient) -> List<Text> {
  manager.send(Server.home.cards()).map(card => card.id)
}

test "a manager is asked before a copy loses her unsaved yard's rules, from any tab" {
  play(() => {
    (manager, id) = small_yard()
    tab = manager.open_tab("/manage/{id}?tab=yard_rules")
    add_rule(tab, ["steel"], "Accept")
    click_all(tab, [each("Yard's rules", "Loads"), "More", "Copy to a new draft"])
    expect tab.is_visible("Copy without saving the yard's rules?")
    click_all(tab, ["Keep my edits", "Yard's rules"])
    expect exercise_ids(manager) == [id] and tab.count(css(".rule-fields")) == 4

    click_all(tab, ["More", "Copy to a new draft", "Discard and copy"])
    expect tab.texts(css("h1")) == ["Small (copy)"]
    expect exercise_ids(manager).map(it => yard_rules_of(manager, it) == small_rules())
      == [true, true]

    // There are no unsaved edits now.
    click_all(tab, ["More", "Copy to a new draft"])
    expect tab.texts(css("h1")) == ["Small (copy) (copy)"] and tab.browser_messages().is_empty()
  })
}
