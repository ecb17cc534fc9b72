// What both roles see of rounds.
import test_tabs { css }
import server/scenarios { kill, start, wait }
import ../share/gate { Load, load, rule }
import ./helpers/accounts { invited }
import ./helpers/actions {
  load_names, move_to, next_round, set_yard_rules, setup_of, start_round_with, try_rules,
  yard_rules_of,
}
import ./helpers/fixtures {
  Class, anns_rules, bos_rules, class_that_passed, class_with_waiting_loads, formwork, lintels,
  small_exercise, small_yard_rules,
}
import ./helpers/screens { add_rule, click_all, gap_counts, gaps_shown, run_again }
import ./home
import ./loads
import ./main { play }
import ./practice

with scenarios, test_tabs

test "until there's a second round, no screen names one" {
  play(() => {
    Class { manager, id, ann, .. } = class_with_waiting_loads()
    (office, tab) = (manager.open_tab("/manage/{id}"), ann.open_tab("/exercises/{id}"))
    office.click("ann")
    expect not office.screen().contains("ound 1") and not tab.screen().contains("ound 1")
    expect tab.is_disabled("Run the checklist") and not tab.is_visible(run_again)
  })
}

test "a manager is asked before a round starts, and then everyone is working on it again" {
  play(() => {
    Class { manager, id, .. } = class_with_waiting_loads()
    _ = invited("di")
    tab = manager.open_tab("/manage/{id}")
    tab.click("Start round 2")
    expect tab.has_text(css("dialog"), "This puts 2 waiting loads in play")
    expect not tab.has_text(css("dialog"), "for good")
    tab.click("Cancel")
    expect setup_of(manager, id).round == 1
    tab.click("Start round 2")
    tab.click("Start it")
    expect tab.texts(css(".round")) == ["Round 2"] and not tab.is_visible("Start round 3")
    expect tab.texts(css("tbody .standing"))
      == ["Working on it", "Working on it", "Working on it", "Not started"]
    expect tab.texts(css("tbody .passed-earlier")) == List.filled(3, "Passed round 1")
    expect tab.texts(css("tbody .shortest-cell")) == ["", "", "", ""]
    expect tab.texts(css("tbody .examples-cell")) == ["2 so far", "0 so far", "0 so far", ""]
    expect gap_counts(tab) == (["2", "4", "0", ""], ["0", "2", "0", ""])

    tab.click("Loads")
    expect tab.texts(css("tr:has(.round) .load-name")) == ["Stud wall", "Formwork"]
    expect tab.count(css(".waiting, .load-buttons")) == 0
    tab.visit("/")
    expect tab.texts(css(".exercise-card footer > *"))
      == ["Round 2", "Open", "5 loads · 3 started · 0 passed"]
  })
}

test "a round is refused while a waiting load disagrees, and starts once that's mended" {
  play(() => {
    Class { manager, id, .. } = class_that_passed()
    manager.send(Server.loads.add(id, Load { ..formwork(), verdict: :accept }))
    tab = manager.open_tab("/manage/{id}?tab=loads")
    click_all(tab, ["Start round 2", "Start it"])
    expect tab.has_text(css("#notices"), "would sort “Formwork”, but its verdict is accept")
    tab.click("Edit Formwork")
    tab.click(css("dialog input[value=sort]"))
    click_all(tab, ["Save", "Start round 2", "Start it"])
    expect setup_of(manager, id).round == 2
  })
}

test "a second manager who confirms on an older screen starts no further round" {
  play(() => {
    Class { manager, id, .. } = class_with_waiting_loads()
    tab = invited("mo", :manager).open_tab("/manage/{id}")
    tab.click("Start round 2")
    next_round(manager, id)
    is_more_waiting = each(false, true)
    if is_more_waiting {
      manager.send(Server.loads.add(id, load("Beams", ["steel"], :accept)))
    }

    delay = each(0s, 5s)
    wait(delay)

    // Once the page has heard that nothing is waiting, it takes its question back, and says so.
    if is_more_waiting or delay == 0s { tab.click("Start it") }
    expect setup_of(manager, id).round == 2 and tab.has_text(css("#notices"), "changed")

    if is_more_waiting {
      wait(5s)
      tab.click("Start round 3")
      tab.click("Start it")
      expect setup_of(manager, id).round == 3
    }
  })
}

test "a trainee is told to run again, and may do so unchanged" {
  play(() => {
    Class { manager, id, cy, .. } = class_with_waiting_loads()
    (tab, cards) = (cy.open_tab("/exercises/{id}"), cy.open_tab("/"))
    next_round(manager, id)
    wait(5s)
    expect cards.texts(css(".exercise-card .badge"))
      == ["Round 2", "Working on it", "Passed round 1"]
    expect tab.texts(css("header .badge")) == ["Round 2", "Working on it", "Passed round 1"]
    expect tab.texts(css(".stats > div")) == ["Examples so far 0", "Versions 1"]
    expect tab.texts(css("#result h2")) == ["Every load in round 1 handled right"]
    expect tab.is_visible(run_again) and not tab.is_visible("Discard edits")

    tab.click("Run the checklist")
    expect not tab.is_visible(run_again) and tab.is_disabled("Run the checklist")
    expect tab.texts(css("header .badge")) == ["Round 2", "Passed"]
    expect tab.texts(css(".stats > div"))
      == ["Examples needed 0", "Versions 2", "Shortest pass 3 rules"]
    expect tab.texts(css("[role=tab]")) == ["Version 2 Round 2 Passed", "Version 1 Round 1 Passed"]
    expect not invited("di").open_tab("/exercises/{id}").is_visible(run_again)
  })
}

test "the notice to run again leaves room above the heading that follows it" {
  play(() => {
    Class { manager, id, ann, .. } = class_with_waiting_loads()
    next_round(manager, id)
    tab = ann.open_tab("/exercises/{id}")
    tab.resize(each(390, 1280), 800)
    notice = tab.bounding_box(css(".alert"))
    heading = tab.bounding_box(css("h2", text: "Your checklist"))
    expect heading.y - (notice.y + notice.height) >= 24.0
  })
}

test "a trainee's unrun edits stay through a new round" {
  play(() => {
    Class { manager, id, ann, .. } = class_with_waiting_loads()
    _ = try_rules(ann, id, [rule(["wood"], :sort)])
    tab = ann.open_tab("/exercises/{id}")
    add_rule(tab, ["steel"], "Accept")
    next_round(manager, id)
    wait(5s)
    if each(false, true) { tab.reload() }
    expect tab.is_visible(run_again) and tab.texts(css(".editor .chip")) == ["wood ×", "steel ×"]
  })
}

// Ann has mended her checklist and passed again, Cy has passed unchanged, and Bo hasn't yet.
fn class_in_round_two() -> Class {
  class = class_with_waiting_loads()
  next_round(class.manager, class.id)
  expect try_rules(class.cy, class.id, small_yard_rules()) is none
  expect try_rules(class.bo, class.id, bos_rules()) == "Formwork"
  expect try_rules(class.ann, class.id, anns_rules()) == "Stud wall"
  mended = [rule(["wood", "plaster"], :refuse)] + anns_rules()
  expect try_rules(class.ann, class.id, mended) is none
  class
}

test "figures go by the current round, and each version keeps its own round's score" {
  play(() => {
    Class { manager, id, .. } = class_in_round_two()
    if each(false, true) {
      kill()
      start([])
    }

    tab = manager.open_tab("/manage/{id}")
    expect tab.texts(css("tbody .badge")) == ["Passed", "Working on it", "Passed round 1", "Passed"]
    expect tab.texts(css("tbody .versions-cell")) == ["5", "2", "2"]
    expect tab.texts(css("tbody .examples-cell")) == ["3", "1 so far", "0"]
    expect tab.texts(css("tbody .shortest-cell")) == ["4", "", "3"]
    expect gap_counts(tab) == (["0", "4", "0"], ["0", "2", "0"])

    tab.click("ann")
    tab.click("Version 3 Round 1 Passed")
    expect tab.is_visible("Version 3, in round 1") and tab.is_visible("Right on 3 of 3 loads")
    expect gaps_shown(tab) == [
      "2 gaps, 0 wrongly accepted",
      "wood plaster Sort Refuse Stud wall",
      "wood plaster steel Sort Refuse Add as a load",
    ]
    tab.click("Version 4 Round 2 Wrongly sorted")
    expect tab.is_visible("Right on 4 of 5 loads")
  })
}

test "the results fit a laptop's screen, with the gaps" {
  play(() => {
    Class { manager, id, .. } = class_in_round_two()
    wait(15m)
    tab = manager.open_tab("/manage/{id}")
    tab.resize(1280, 800)
    (table, page) = (tab.bounding_box(css("table")), tab.bounding_box(css("main > header")))
    expect table.width <= page.width + 24.0  // A table's padding hangs outside the page's column.
  })
}

// The yard's rules now sort steel, the exercise is closed, and Lintels to be sorted are waiting.
fn class_with_lintels() -> Class {
  class = class_in_round_two()
  Class { manager, id, cy, .. } = class
  expect set_yard_rules(manager, id, anns_rules()) fails e and e.message.contains("“Stud wall”")
  expect yard_rules_of(manager, id) == small_yard_rules()
  sent = (cy.send(Server.practice.sheet(id)), cy.send(Server.home.cards()))
  set_yard_rules(manager, id, sorting("steel"))
  expect (cy.send(Server.practice.sheet(id)), cy.send(Server.home.cards())) == sent
  move_to(manager, id, :closed)
  manager.send(Server.loads.add(id, Load { ..lintels(), verdict: :sort }))
  class
}

fn sorting(metal: Str) -> gate.Checklist {
  [rule(["plaster"], :refuse), rule(["wood"], :sort), rule([metal], :sort), rule([], :accept)]
}

test "new yard's rules change a pass's gaps and nothing else, and reopening starts no round" {
  play(() => {
    Class { manager, id, .. } = class_with_lintels()
    tab = manager.open_tab("/manage/{id}")
    expect tab.is_visible("Reopen it to start round 3.") and not tab.is_visible("Start round 3")
    tab.click("Reopen")
    expect tab.texts(css(".round")) == ["Round 2"] and tab.is_visible("Start round 3")
    expect load_names(manager, id).1 == ["Lintels"]

    tab.click("cy")
    expect tab.texts(css(".standing")) == ["Passed"] and tab.is_visible("Right on 5 of 5 loads")
    expect gaps_shown(tab) == ["1 gap, 1 wrongly accepted", "steel Accept Sort Lintels Waiting"]
  })
}

test "a copy starts again from a draft, with every load and the yard's rules" {
  play(() => {
    Class { manager, id, .. } = class_with_lintels()
    tab = manager.open_tab("/manage/{id}")
    click_all(tab, ["More", "Copy to a new draft"])
    copy_id = copy manager.send(Server.home.cards())[0].id
    expect tab.count(css(".load-name")) == 6 and tab.count(css(".waiting, .round")) == 0

    tab.click("Rename steel")
    tab.type("New name", "rebar")
    tab.click("Rename")
    expect yard_rules_of(manager, copy_id) == sorting("rebar")
    click_all(tab, ["Remove Formwork", "Remove", "Remove Lintels", "Remove", "Remove rebar"])
    expect tab.has_text(css("#notices"), "The yard's rules ask about “rebar”.")

    tab.click("Edit Fence")
    tab.click(css("dialog input[value=refuse]"))
    click_all(tab, ["Save", "Open to trainees", "Open it"])
    expect tab.has_text(css("#notices"), "“Fence”") and tab.texts(css(".stage")) == ["Draft"]

    click_all(tab, ["Yard's rules", "Clear the yard's rules", "Clear"])
    click_all(tab, ["Open to trainees", "Open it", "Trainees"])
    expect tab.texts(css(".stage, .round")) == ["Open"]
    expect gap_counts(tab) == ([], []) and tab.count(css(".no-yard-rules")) == 1
  })
}

test "a trainee isn't told to run again while the exercise is closed, and is once it's reopened" {
  play(() => {
    ((manager, id), ann) = (small_exercise(), invited("ann"))
    expect try_rules(ann, id, small_yard_rules()) is none
    expect try_rules(ann, id, [rule([], :accept)]) == "Fence"
    tab = ann.open_tab("/exercises/{id}")
    expect tab.texts(css("header .badge")) == ["Passed"]
    expect tab.texts(css(".stats > div"))[0] == "Examples needed 0"

    start_round_with(manager, id, [lintels()])
    move_to(manager, id, :closed)
    wait(5s)
    expect tab.texts(css("header .badge")) == ["Round 2", "Working on it", "Passed round 1"]
    expect tab.texts(css(".stats > div")) == ["Examples so far 1", "Versions 2"]
    expect tab.texts(css(".alert"))
      == ["The manager has closed this exercise, so nothing more can be run."]
    for number in [1, 2] {
      tab.click(css("[role=tab]", showing: "Version {number}"))
      expect tab.is_visible("Version {number}, in round 1")
      expect tab.count(css("#editor")) == 0 and not tab.is_visible("Put this version in the editor")
    }

    move_to(manager, id, :open)
    wait(5s)
    expect tab.texts(css(".alert")) == [run_again] and tab.is_enabled("Run the checklist")
  })
}
