// Loads that are added once an exercise has been opened.
import calls { Edit, Seen }
import test_tabs { css }
import server/scenarios
import ../share/gate { Load, load, rule }
import ./exercises
import ./helpers/accounts { invited }
import ./helpers/actions { load_names, move_to, set_yard_rules, setup_of, try_rules, yard_rules_of }
import ./helpers/fixtures { lintels, small_exercise, small_yard_rules, stud_wall }
import ./helpers/screens { add_rule }
import ./loads
import ./main { play }

with scenarios

test "a load that's added once it's opened waits, and can be edited or removed" with test_tabs {
  play(() => {
    (manager, id) = small_exercise(each(:open, :closed))
    tab = manager.open_tab("/manage/{id}?tab=loads")
    tab.click("Add a load")
    tab.type("Name", "Formwork")
    for choice in ["wood", "steel", "accept"] { tab.click(css("dialog input[value={choice}]")) }
    tab.click("Save")
    expect tab.texts(css("tr:has(.waiting) .load-name")) == ["Formwork"]
    expect tab.texts(css("tr:has(.disagreement) .load-name")) == ["Formwork"]
    expect tab.texts(css("tr:has(.load-buttons) .load-name")) == ["Formwork"]
    expect tab.texts(css("tbody .reveals-cell")) == ["", "0", "0", "0"]
    expect manager.open_tab("/").texts(css(".summary"))
      == ["3 loads and 1 waiting · 0 started · 0 passed"]

    tab.click("Edit Formwork")
    tab.click(css("dialog input[value=sort]"))
    tab.click("Save")
    expect tab.count(css(".waiting")) == 1 and tab.count(css(".disagreement")) == 0
    tab.click("Remove Formwork")
    tab.click("Remove")
    expect load_names(manager, id) == (["Bricks", "Fence", "Ceiling"], [])
  })
}

test "waiting loads are listed first, until the manager sorts the table" with test_tabs {
  play(() => {
    (manager, id) = small_exercise()
    manager.send(Server.loads.add(id, stud_wall()))
    manager.send(Server.loads.add(id, lintels()))
    tab = manager.open_tab("/manage/{id}?tab=loads")
    expect tab.texts(css(".load-name")) == ["Stud wall", "Lintels", "Bricks", "Fence", "Ceiling"]
    tab.click("Load")
    expect tab.texts(css(".load-name")) == ["Bricks", "Ceiling", "Fence", "Lintels", "Stud wall"]
    tab.click("Load")
    expect tab.texts(css(".load-name")) == ["Stud wall", "Lintels", "Fence", "Ceiling", "Bricks"]
    tab.click("Load")
    expect tab.texts(css(".load-name")) == ["Stud wall", "Lintels", "Bricks", "Fence", "Ceiling"]
  })
}

test "the loads are still listed if the column that sorted them goes" with test_tabs {
  play(() => {
    (manager, id) = small_exercise()
    tab = manager.open_tab("/manage/{id}?tab=loads")
    tab.click("Trainees shown it")
    tab.click("More")
    tab.click("Back to draft")
    expect tab.texts(css(".load-name")) == ["Bricks", "Fence", "Ceiling"]
  })
}

test "a waiting load judges nobody, even in Try it" with test_tabs {
  play(() => {
    ((manager, id), ann) = (small_exercise(), invited("ann"))
    manager.send(Server.loads.add(id, stud_wall()))
    expect try_rules(ann, id, [rule(["wood"], :sort), rule(["no plaster"], :accept)]) is none

    tab = manager.open_tab("/manage/{id}?tab=try_out")
    add_rule(tab, ["wood"], "Sort")
    add_rule(tab, ["no plaster"], "Accept")
    expect tab.texts(css("#result h2")) == ["This checklist would pass"]
    expect tab.texts(css(".example .load-name")) == ["Bricks", "Fence", "Ceiling"]
  })
}

test "a waiting load can't contradict one in play, or another that's waiting" {
  play(() => {
    (manager, id) = small_exercise()
    manager.send(Server.loads.add(id, stud_wall()))
    manager.send(Server.loads.add(id, load("Beams", ["steel"], :accept)))
    beams = copy setup_of(manager, id).waiting[1]
    (clash, twin) = each(
      (load("Lath", ["plaster", "wood"], :sort), "Stud wall"),
      (load("Shed", ["wood"], :refuse), "Fence"),
    )
    expect manager.send(Server.loads.add(id, clash)) fails e
      and e.message.starts_with("“{twin}” has the same features")
    expect manager.send(Server.loads.update(id, beams.id, Edit.of(beams.load, clash))) fails e
      and e.message.starts_with("“{twin}” has the same features")
  })
}

test "waiting loads count toward the 60, which are all listed however they're sorted"
    with test_tabs {
  play(() => {
    (manager, id) = small_exercise()
    for number in 4..=60 {
      manager.send(Server.loads.add(id, load("Load {number}", [], :accept)))
    }

    expect manager.send(Server.loads.add(id, load("One more", [], :accept))) fails e
      and e.message == "An exercise can have up to 60 loads."
    tab = manager.open_tab("/manage/{id}?tab=loads")
    tab.click("Verdict")
    expect tab.count(css(".load-name")) == 60
  })
}

test "a waiting load that disagrees blocks neither closing, reopening nor new yard's rules" {
  play(() => {
    (manager, id) = small_exercise()
    manager.send(Server.loads.add(id, Load { ..lintels(), verdict: :sort }))
    move_to(manager, id, :closed)
    set_yard_rules(manager, id, [rule(["steel"], :refuse)] + small_yard_rules())
    move_to(manager, id, :open)
    expect load_names(manager, id) == (["Bricks", "Fence", "Ceiling"], ["Lintels"])
  })
}

test "a copy, or an exercise that's put back to draft, keeps its waiting loads as its own" {
  play(() => {
    (manager, id) = small_exercise()
    manager.send(Server.loads.add(id, Load { ..lintels(), verdict: :sort }))
    copy_id = manager.send(Server.exercises.duplicate(id))
    move_to(manager, id, :draft)
    draft_id = each(id, copy_id)
    expect load_names(manager, draft_id) == (["Bricks", "Fence", "Ceiling", "Lintels"], [])
    expect yard_rules_of(manager, draft_id) == small_yard_rules()
    expect move_to(manager, draft_id, :open) fails e and e.message.contains("“Lintels”")

    disagreeing = copy setup_of(manager, draft_id).loads[3]
    manager.send(Server.loads.remove(draft_id, Seen.of(disagreeing)))
    move_to(manager, draft_id, :open)
    expect load_names(manager, draft_id) == (["Bricks", "Fence", "Ceiling"], [])
  })
}
