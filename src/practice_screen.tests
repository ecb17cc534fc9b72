// What a trainee does and sees on their screen for an exercise.
import test_tabs { BrowserTab, css, role }
import server/scenarios { wait }
import ../share/gate { rule }
import ./helpers/accounts { invited }
import ./helpers/actions { move_to, try_rules, versions_of }
import ./helpers/fixtures { monday_exercise, monday_solution, small_exercise }
import ./helpers/screens { add_rule }
import ./main { play }

with scenarios, test_tabs

test "a trainee writes rules, is shown a mistake, and mends them until they pass" {
  play(() => {
    (_, id) = monday_exercise()
    tab = invited("ann").open_tab("/exercises/{id}")
    add_rule(tab, ["wood", "no plaster"], "Sort")
    add_rule(tab, ["no missing paperwork"], "Accept")
    tab.click("Run the checklist")
    expect tab.texts(css("#result .badge")) == ["Wrongly accepted"]
    expect tab.texts(css("#result h2")) == ["Ceiling"]
    expect tab.texts(css("#result .tag")) == ["plaster"]
    expect tab.texts(css("#result dd")) == ["Accept", "by rule 2", "Refuse"]
    expect tab.count(css(".gate.raised .lit.verdict-accept")) == 1
    expect tab.is_visible("Gypsum spoils the batch.")
      and tab.is_visible("Version 1 · a new example")
    expect tab.is_disabled("Run the checklist")

    // The new rule comes too late to help, until it's moved up.
    add_rule(tab, ["plaster"], "Refuse")
    tab.click("Run the checklist")
    expect tab.is_visible("Version 2 · seen before")
    tab.press_in("Move rule 3", "space")
    tab.press("up")
    tab.press("space")
    tab.click("Run the checklist")
    expect tab.texts(css("#result h2")) == ["Every load handled right"]
    expect tab.texts(css(".rule-list small")) == ["Moved"]
  })
}

test "a version's caption says when it ran, from just now on" {
  play(() => {
    ((_, id), ann) = (monday_exercise(), invited("ann"))
    _ = try_rules(ann, id, [rule([], :accept)])
    wait(5m)
    tab = ann.open_tab("/exercises/{id}")
    expect caption(tab) == "Ran 5 minutes ago"
    tab.click("Remove rule 1")
    tab.click("Run the checklist")

    var captions = [caption(tab)].list()
    for _ in 0..90 {
      wait(1s)
      if captions.last() != caption(tab) { captions.push(caption(tab)) }
    }

    expect captions == ["Ran just now", "Ran 1 minute ago"]
  })
}

fn caption(tab: BrowserTab) -> Text {
  Text(tab.texts(css(".version-detail hgroup p"))[0].cut_text(" · ").0)
}

test "an empty checklist refuses a load because no rule matches" {
  play(() => {
    (_, id) = monday_exercise()
    tab = invited("ann").open_tab("/exercises/{id}")
    tab.click("Run the checklist")
    expect tab.texts(css("#result .badge")) == ["Wrongly refused"]
    expect tab.texts(css("#result dd")) == ["Refuse", "with no match", "Accept"]
    expect tab.count(css(".gate:not(.raised) .lit.verdict-refuse")) == 1
  })
}

test "edits last through a reload and another device's run, until they're discarded" {
  play(() => {
    ((_, id), ann) = (monday_exercise(), invited("ann"))
    tab = ann.open_tab("/exercises/{id}")
    add_rule(tab, ["steel"], "Accept")
    add_rule(tab, ["wood"], "Sort")
    tab.click("Remove rule 1")
    tab.reload()
    _ = try_rules(ann, id, [rule(["plaster"], :accept)])
    wait(5s)
    expect tab.texts(css(".editor .chip")) == ["wood ×"]
      and tab.texts(css("#result h2")) == ["Ceiling"]
    tab.click("Discard edits")
    expect tab.texts(css(".editor .chip")) == ["plaster ×"]
  })
}

test "a press of Run makes one version, whatever the network does" {
  play(() => {
    ((_, id), ann) = (monday_exercise(), invited("ann"))
    tab = ann.open_tab("/exercises/{id}")
    add_rule(tab, [], "Accept")
    tab.set_network(each(:lost_request(1), :lost_reply(1), :repeat(5s)))
    tab.click("Run the checklist")
    wait(45s)
    expect versions_of(ann, id).size == 1 and tab.texts(css("#result h2")) == ["Fence"]
  })
}

test "a trainee whose run arrives after the exercise has closed is told so" {
  play(() => {
    ((manager, id), ann) = (monday_exercise(), invited("ann"))
    tab = ann.open_tab("/exercises/{id}")
    tab.set_network(:late_request(5s))
    tab.click("Run the checklist")
    move_to(manager, id, :closed)
    wait(20s)
    expect tab.is_visible("The manager has closed this exercise, so nothing more can be run.")
    expect not tab.is_visible("Run the checklist") and versions_of(ann, id).is_empty()
  })
}

test "the loads that a trainee has seen are checked against their edits, with no run" {
  play(() => {
    ((_, id), ann) = (monday_exercise(), invited("ann"))
    _ = try_rules(ann, id, [])
    _ = try_rules(ann, id, [rule(["plaster"], :accept)])
    _ = try_rules(ann, id, [rule([], :accept)])
    tab = ann.open_tab("/exercises/{id}")
    expect tab.texts(css(".example .load-name")) == ["Ceiling", "Bricks"]
    expect tab.texts(css(".example .verdict")) == ["Refuse", "Accept"]
    expect tab.texts(css(".example .check")) == ["Wrongly accepted, by rule 1", "Right, by rule 1"]
    expect tab.is_visible("As it stands, the checklist gets 1 of 2 right.")

    tab.type("Features of rule 1", "no pl")
    tab.click(role(:option, "no plaster"))
    expect tab.texts(css(".example .check")) == ["Right, with no match", "Right, by rule 1"]
    expect tab.is_visible("As it stands, the checklist gets 2 of 2 right.")
    expect versions_of(ann, id).size == 3
  })
}

test "a trainee is warned of a rule that's never reached" {
  play(() => {
    (_, id) = monday_exercise()
    tab = invited("ann").open_tab("/exercises/{id}")
    add_rule(tab, ["steel"], "Accept")
    add_rule(tab, ["wood"], "Sort")
    add_rule(tab, ["plaster", "wood"], "Refuse")
    expect tab.texts(css(".rule-hint"))
      == ["Rule 3 is never reached, since rule 2 takes its loads first."]
    tab.type("Features of rule 2", "no plaster")
    expect tab.count(css(".rule-hint")) == 0
  })
}

test "a trainee reads their figures and an old version, and goes on from it" {
  play(() => {
    ((_, id), ann) = (monday_exercise(), invited("ann"))
    _ = try_rules(ann, id, [rule(["plaster"], :accept)])
    _ = try_rules(ann, id, [rule(["wood", "no steel"], :sort), rule([], :accept)])
    _ = try_rules(ann, id, [])
    tab = ann.open_tab("/exercises/{id}")
    expect tab.texts(css(".stats > div")) == ["Examples so far 2", "Versions 3"]

    _ = try_rules(ann, id, monday_solution())
    _ = try_rules(ann, id, [rule([], :accept)])
    _ = try_rules(ann, id, [rule(["no plaster"], :accept)])
    wait(5s)
    expect tab.texts(css(".standing")) == ["Passed"]
    expect tab.texts(css(".stats > div"))
      == ["Examples needed 2", "Versions 6", "Shortest pass 4 rules"]
    expect tab.texts(css("[role=tab] .badge")) == [
      "Wrongly accepted", "Wrongly accepted", "Passed", "Wrongly refused", "Wrongly accepted",
      "Wrongly accepted",
    ]

    tab.click(css("[role=tab]", showing: "Version 2"))
    expect tab.texts(css(".rule-list .tags"))
      == ["plaster", "wood no steel", "Any load", "If no rule matches"]
    expect tab.texts(css(".rule-list .verdict")) == ["Accept", "Sort", "Accept", "Refuse"]
    expect tab.texts(css(".rule-list .rule-number")) == ["–", "1", "2"]
    expect tab.texts(css(".rule-list small")) == ["Removed", "New", "New"]
    expect tab.texts(css(".history .ticket h2")) == ["Ceiling"]
    expect tab.is_visible("Version 2 · seen before")
    tab.click("Put this version in the editor")
    expect tab.texts(css(".editor .chip")) == ["wood ×", "no steel ×"]
  })
}

test "an extra copy of a rule is marked New, and a copy fewer Removed, for both roles" {
  play(() => {
    ((manager, id), ann) = (small_exercise(), invited("ann"))
    (all, wood) = (rule([], :accept), rule(["wood"], :sort))
    versions: List<List<gate.Rule>> = [[all, wood], [wood, all, wood], [wood, all], [all, wood]]
    for rules in versions { _ = try_rules(ann, id, rules) }
    office = manager.open_tab("/manage/{id}")
    office.click("ann")
    for tab in [ann.open_tab("/exercises/{id}"), office] {
      expect tab.texts(css(".rule-list small")) == ["Moved"]
      tab.click(css("[role=tab]", showing: "Version 2"))
      expect tab.texts(css(".rule-list li:has(small)")) == ["1 wood New Sort"]
      tab.click(css("[role=tab]", showing: "Version 3"))
      expect tab.texts(css(".rule-list li"))
        == ["1 wood Sort", "2 Any load Accept", "– wood Removed Sort", "If no rule matches Refuse"]
    }
  })
}

test "the editor has room for its features on a phone" {
  play(() => {
    ((_, id), ann) = (monday_exercise(), invited("ann"))
    _ = try_rules(ann, id, [rule(["no missing paperwork", "wood"], :accept)])
    tab = ann.open_tab("/exercises/{id}")
    tab.resize(360, 800)
    expect not tab.overflows_horizontally(css("html"))
    expect tab.bounding_box(css(".rule-conditions")).width > 240.0
  })
}

test "a wrongly sorted load is named so, and a pass says how many rules it took" {
  play(() => {
    ((_, id), ann) = (monday_exercise(), invited("ann"))
    _ = try_rules(ann, id, [rule([], :sort)])
    tab = ann.open_tab("/exercises/{id}")
    expect tab.texts(css("#result .badge")) == ["Wrongly sorted"]
    expect tab.count(css(".gate.raised .lit.verdict-sort")) == 1
    _ = try_rules(ann, id, monday_solution())
    wait(5s)
    expect tab.has_text(css("#result"), "using 4 rules.")
  })
}

test "an edit that's made while a run is on its way stays in the editor" {
  play(() => {
    ((_, id), ann) = (monday_exercise(), invited("ann"))
    tab = ann.open_tab("/exercises/{id}")
    add_rule(tab, ["wood"], "Sort")
    tab.set_network(:late_request(5s))
    tab.click("Run the checklist")
    add_rule(tab, ["steel"], "Accept")
    wait(20s)
    expect versions_of(ann, id).map(it => it.rules.size) == [1]
    expect tab.texts(css(".editor .chip")) == ["wood ×", "steel ×"]
  })
}

test "once its edits have been run, the editor follows another device's versions" {
  play(() => {
    ((_, id), ann) = (monday_exercise(), invited("ann"))
    tab = ann.open_tab("/exercises/{id}")
    add_rule(tab, ["wood"], "Sort")
    tab.click("Run the checklist")
    _ = try_rules(ann, id, [rule(["plaster"], :accept)])
    wait(5s)
    expect tab.texts(css(".editor .chip")) == ["plaster ×"]
  })
}

test "an old version replaces edits that haven't been run only if the trainee agrees" {
  play(() => {
    ((_, id), ann) = (monday_exercise(), invited("ann"))
    _ = try_rules(ann, id, [rule(["plaster"], :accept)])
    _ = try_rules(ann, id, [rule(["wood"], :sort)])
    tab = ann.open_tab("/exercises/{id}")
    add_rule(tab, ["steel"], "Accept")
    tab.click(css("[role=tab]", showing: "Version 1"))
    tab.click("Put this version in the editor")
    expect tab.texts(css(".editor .chip")) == ["wood ×", "steel ×"]
    tab.click("Keep my edits")
    expect tab.texts(css(".editor .chip")) == ["wood ×", "steel ×"]
    tab.click("Put this version in the editor")
    tab.click("Replace them")
    expect tab.texts(css(".editor .chip")) == ["plaster ×"] and tab.is_focused(css("#editor"))

    // What's in the editor is now a version, so there's nothing to lose.
    tab.click(css("[role=tab]", showing: "Version 2"))
    tab.click("Put this version in the editor")
    expect tab.texts(css(".editor .chip")) == ["wood ×"]
  })
}

// It finds the screen's controls by itself, so it covers those that are added later. Sign out isn't
// among them, and erases the edits on purpose.
test "no single press outside the editor loses a trainee's edits, but for Discard edits" {
  set_time_limit(5m)
  play(() => {
    ((_, id), ann) = (monday_exercise(), invited("ann"))
    _ = try_rules(ann, id, [])
    _ = try_rules(ann, id, [rule(["wood"], :sort)])
    tab = ann.open_tab("/exercises/{id}")
    add_rule(tab, ["steel"], "Accept")
    controls = "main :is(a, button, [role=tab]):not(#editor *)"
    label = each(tab.texts(css(controls)).filter(it => it != "Discard edits"))
    tab.click(css(controls, text: label))
    tab.visit("/exercises/{id}")
    expect tab.texts(css(".editor .chip")) == ["wood ×", "steel ×"]
  })
}

test "whose verdict a card shows, and just when a version was run, can be read without a mouse" {
  play(() => {
    ((_, id), ann) = (monday_exercise(), invited("ann"))
    _ = try_rules(ann, id, [])
    tab = ann.open_tab("/exercises/{id}")
    expect tab.texts(css(".example .row")) == ["The manager says Accept"]
    run_at = tab.attribute(css("time"), "title") else panic("the widget gives it a title")
    expect tab.has_text(css(".version-detail"), run_at)
  })
}

test "a rule's features are picked and removed by the keys, and a screen reader is told" {
  play(() => {
    (_, id) = monday_exercise()
    tab = invited("ann").open_tab("/exercises/{id}")
    tab.click("Add a rule")
    for key in ["down", "down", "enter", "down", "enter", "down", "enter"] { tab.press(key) }
    expect tab.texts(css(".editor .chip")) == ["no wood ×", "plaster ×", "steel ×"]
    expect tab.screen().contains("Added: steel")

    moves: List<(Str, Str)> = [
      ("left", "Remove: steel"),
      ("right", "Features of rule 1"),
      ("left", "Remove: steel"),
      ("end", "Features of rule 1"),
      ("left", "Remove: steel"),
      ("home", "Remove: no wood"),
      ("left", "Remove: no wood"),
      ("right", "Remove: plaster"),
      ("delete", "Features of rule 1"),
      ("shift+tab", "Move rule 1"),
    ]
    for (key, focused) in moves {
      tab.press(key)
      expect tab.is_focused(focused)
    }

    expect tab.screen().contains("Removed: plaster")

    // A Backspace that's held down stops at the chips.
    tab.type("Features of rule 1", "m")
    tab.key_down("backspace")
    tab.key_repeat("backspace")
    tab.key_up("backspace")
    expect tab.texts(css(".editor .chip")) == ["no wood ×", "steel ×"]
    tab.press("backspace")
    expect tab.texts(css(".editor .chip")) == ["no wood ×"]
    tab.click("Remove: no wood")
    expect tab.count(css(".editor .chip")) == 0 and tab.is_focused("Features of rule 1")
  })
}
