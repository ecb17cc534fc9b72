// What both roles see when a round is taken back.
import test_tabs { BrowserTab, css }
import server/scenarios { TestClient, kill, start, wait }
import ../share/gate { Load, rule }
import ./helpers/accounts { invited }
import ./helpers/actions {
  set_yard_rules, setup_of, start_round_with, take_back, try_rules, yard_rules_of,
}
import ./helpers/fixtures {
  anns_rules, formwork, lintels, small_without_yard_rules, small_yard_rules, stud_wall,
}
import ./helpers/screens { add_rule, click_all, run_again }
import ./loads
import ./main { play }

with scenarios, test_tabs

// `office` is the manager's Loads tab, and `desk` is Ann's screen.
data Yard { manager: TestClient, id: Text, ann: TestClient, office: BrowserTab, desk: BrowserTab }

// Ann has passed round 1, and round 2 has started with the wrong verdict for Stud wall.
fn yard_with_a_slip() -> Yard {
  ((manager, id), ann) = (small_without_yard_rules(), invited("ann"))
  expect try_rules(ann, id, [rule([], :accept)]) == "Fence"
  expect try_rules(ann, id, anns_rules()) is none
  start_round_with(manager, id, [Load { ..stud_wall(), verdict: :accept }, lintels()])
  (office, desk) = (manager.open_tab("/manage/{id}?tab=loads"), ann.open_tab("/exercises/{id}"))
  Yard { manager, id, ann, office, desk }
}

// The slip has been put right, and Ann has run her checklist in the new round 2.
fn yard_put_right() -> Yard {
  yard = yard_with_a_slip()
  click_all(yard.office, ["More", "Take back round 2", "Take it back", "Edit Stud wall"])
  yard.office.click(css("dialog input[value=refuse]"))
  click_all(yard.office, ["Save", "Remove Lintels", "Remove", "Start round 2", "Start it"])
  wait(5s)
  yard.desk.click("Run the checklist")
  yard
}

fn waiting_names(tab: BrowserTab) -> List<Text> { tab.texts(css("tr:has(.waiting) .load-name")) }

test "a manager is asked before a round is taken back, and then a trainee has her pass again" {
  play(() => {
    Yard { manager, id, ann, office, desk } = yard_with_a_slip()
    expect desk.texts(css(".standing")) == ["Working on it"] and desk.is_visible(run_again)
    click_all(office, ["More", "Take back round 2"])
    expect office.has_text(css("dialog"), "2 loads will wait again")
    office.click("Cancel")
    expect setup_of(manager, id).round == 2

    click_all(office, ["More", "Take back round 2", "Take it back"])
    expect office.texts(css(".load-name")) == ["Stud wall", "Lintels", "Bricks", "Fence", "Ceiling"]
    expect waiting_names(office) == ["Stud wall", "Lintels"] and office.count(css(".round")) == 0
    office.visit("/")
    expect office.texts(css(".summary")) == ["3 loads and 2 waiting · 1 started · 1 passed"]

    wait(5s)
    expect not desk.is_visible(run_again) and desk.texts(css("header .badge")) == ["Passed"]
    expect not desk.screen().contains("ound 1") and not desk.screen().contains("ound 2")
    expect desk.texts(css(".stats > div"))
      == ["Examples needed 1", "Versions 2", "Shortest pass 3 rules"]
    expect desk.is_disabled("Run the checklist")
    expect try_rules(ann, id, anns_rules()) fails e and e.message.starts_with("You've just run")
  })
}

test "a round that's been put right and started again judges by its new loads" {
  play(() => {
    Yard { office, desk, .. } = yard_put_right()
    expect desk.texts(css("#result h2")) == ["Stud wall"]
    expect desk.has_text(css("#result"), "Wrongly sorted")
    expect desk.texts(css(".stats > div")) == ["Examples so far 2", "Versions 3"]
    click_all(office, ["Trainees", "ann"])
    expect office.is_visible("Version 3, in round 2") and office.is_visible("Right on 3 of 4 loads")
  })
}

test "taking back a later round leaves the one before it, and a trainee's unrun edits" {
  play(() => {
    Yard { manager, id, office, desk, .. } = yard_put_right()
    start_round_with(manager, id, [formwork()])
    manager.send(Server.loads.add(id, lintels()))
    wait(5s)
    add_rule(desk, ["steel"], "Accept")
    expect desk.is_visible(run_again)
    office.reload()
    click_all(office, ["More", "Take back round 3"])
    expect office.has_text(css("dialog"), "1 load will wait again")
    office.click("Take it back")
    wait(5s)
    if each(false, true) {
      kill()
      start([])
      for tab in [office, desk] { tab.reload() }
    }

    expect office.texts(css("header .round")) == ["Round 2"] and office.is_visible("Start round 3")
    expect waiting_names(office) == ["Formwork", "Lintels"]
    expect office.texts(css("tr .row:has(.round)")) == ["Stud wall Round 2"]
    expect not office.is_visible("Edit Stud wall") and office.is_visible("Edit Formwork")
    expect desk.texts(css(".editor .chip")) == ["wood ×", "plaster ×", "steel ×"]
    expect desk.texts(css("header .round")) == ["Round 2"] and not desk.is_visible(run_again)
  })
}

test "a manager is told why a round that's been run in stays, and the run keeps its score" {
  play(() => {
    Yard { office, .. } = yard_put_right()
    click_all(office, ["More", "Take back round 2", "Take it back"])
    expect office.has_text(css("#notices"), "A trainee has run a checklist in round 2")
    expect office.texts(css("header .round")) == ["Round 2"] and waiting_names(office) == []
    click_all(office, ["Trainees", "ann"])
    expect office.is_visible("Right on 3 of 4 loads")
  })
}

test "of two managers who confirm, only the first takes back a round, and round 1 stays" {
  play(() => {
    (manager, id) = small_without_yard_rules()
    start_round_with(manager, id, [stud_wall()])
    start_round_with(manager, id, [formwork()])
    first = manager.open_tab("/manage/{id}?tab=loads")
    second = invited("mo", :manager).open_tab("/manage/{id}")
    for tab in [first, second] { click_all(tab, ["More", "Take back round 3"]) }
    first.click("Take it back")
    wait(each(0s, 5s))
    second.click("Take it back")
    expect second.has_text(css("#notices"), "changed") and setup_of(manager, id).round == 2

    click_all(first, ["Close exercise", "More", "Take back round 2", "Take it back", "More"])
    expect first.texts(css(".stage, .round")) == ["Closed"]
    expect waiting_names(first) == ["Stud wall", "Formwork"]
    expect first.is_visible("Copy to a new draft") and not first.screen().contains("Take back")
    expect take_back(manager, id) fails e and e.kind is :invalid
  })
}

test "the yard's rules stay, and no longer have to agree with a load that's taken back" {
  play(() => {
    (manager, id) = small_without_yard_rules()
    set_yard_rules(manager, id, small_yard_rules())
    start_round_with(manager, id, [stud_wall()])
    expect set_yard_rules(manager, id, anns_rules()) fails e and e.message.contains("“Stud wall”")
    tab = manager.open_tab("/manage/{id}?tab=try_out")
    add_rule(tab, ["wood"], "Sort")
    add_rule(tab, ["plaster"], "Refuse")
    add_rule(tab, [], "Accept")
    expect tab.texts(css("#result h2")) == ["Stud wall"]

    click_all(tab, ["More", "Take back round 2", "Take it back"])
    expect yard_rules_of(manager, id) == small_yard_rules()
    expect tab.texts(css("#result h2")) == ["This checklist would pass"]
    set_yard_rules(manager, id, anns_rules())
    tab.visit("/manage/{id}?tab=loads")
    expect tab.texts(css("tr:has(.disagreement) .load-name")) == ["Stud wall"]
    click_all(tab, ["Start round 2", "Start it"])
    expect tab.has_text(css("#notices"), "“Stud wall”") and setup_of(manager, id).round == 1
  })
}

test "a take-back whose reply is lost takes back only one round" {
  play(() => {
    (manager, id) = small_without_yard_rules()
    start_round_with(manager, id, [stud_wall()])
    start_round_with(manager, id, [formwork()])
    tab = manager.open_tab("/manage/{id}")
    click_all(tab, ["More", "Take back round 3"])
    tab.set_network(:lost_reply(1))
    tab.click("Take it back")
    wait(1m)
    expect tab.texts(css(".round")) == ["Round 2"] and setup_of(manager, id).round == 2
  })
}
