import tasks
import test_tabs { css }
import server/scenarios { TestClient, wait }
import ../share/gate { load }
import ./helpers/actions { FeatureChange, setup_of }
import ./helpers/fixtures { empty_draft, monday_exercise }
import ./main { play }

with scenarios

fn saved_loads(manager: TestClient, id: Str) -> List<SavedLoad> { setup_of(manager, id).loads }

test "a manager adds a load, edits it and removes it" with test_tabs {
  play(() => {
    (manager, id) = empty_draft()
    tab = manager.open_tab("/manage/{id}")
    tab.click("Add a load")
    tab.type("Name", "Stud wall")
    tab.click("plaster")
    tab.click("wood")
    tab.click("Save")
    expect saved_loads(manager, id).is_empty() and tab.count(css(".field-error")) == 1
    tab.click("Refuse")
    tab.type("Reason", "Gypsum spoils the batch.")
    tab.click("Save")
    expect tab.texts(css("tbody .load-name")) == ["Stud wall"]
    expect tab.texts(css("tbody small")) == ["Gypsum spoils the batch."]
    expect tab.texts(css("tbody .tag")) == ["wood", "plaster"]
    expect tab.texts(css("tbody .verdict")) == ["Refuse"]

    tab.click("Edit Stud wall")
    tab.click(css("dialog input[value=plaster]"))
    tab.click(css("dialog input[value=sort]"))
    tab.click("Save")
    expect saved_loads(manager, id)[0].load
      == Load { ..load("Stud wall", ["wood"], :sort), reason: "Gypsum spoils the batch." }

    tab.click("Remove Stud wall")
    tab.click("Remove")
    expect saved_loads(manager, id).is_empty()
  })
}

test "two loads with the same features can't have different verdicts" {
  play(() => {
    (manager, id) = empty_draft()
    manager.send(Server.loads.add(id, load("Shed", ["wood", "steel"], :sort)))
    manager.send(Server.loads.add(id, load("Barn", ["steel", "wood"], :sort)))
    expect manager.send(
      Server.loads.add(id, load("Hut", ["steel", "wood", "steel"], :refuse))
    ) fails e and e.message.starts_with("“Shed” has the same features and another verdict")

    barn = copy saved_loads(manager, id)[1]
    change = Edit.of(barn.load, Load { ..barn.load, verdict: :accept })
    expect manager.send(Server.loads.update(id, barn.id, change)) fails e and e.kind is :invalid
  })
}

test "of three contradicting loads that are added at once, one is saved" {
  play(() => {
    simulate(only: [], () => {
      (manager, id) = empty_draft()
      replies = tasks.map_index(3, i => {
        manager.post_call(Server.loads.add(id, load("Shed", ["wood"], gate.Verdict.all[i])))
      })

      expect replies.count(reply => reply.status() == 200) == 1
      expect saved_loads(manager, id).size == 1
    })
  })
}

test "a load isn't edited or removed from a screen that's out of date" {
  play(() => {
    (manager, id) = empty_draft()
    manager.send(Server.loads.add(id, load("Shed", ["wood"], :sort)))
    shed = copy saved_loads(manager, id)[0]
    change = Server.loads.update(id, shed.id, Edit.of(shed.load, load("Barn", [], :accept)))
    _ = manager.send(change)
    expect manager.send(change) fails e and e.code == "changed_elsewhere"
    expect manager.send(Server.loads.remove(id, Seen.of(shed))) fails e
      and e.code == "changed_elsewhere"
  })
}

test "loads have only the exercise's features, through a renaming or a removal" {
  play(() => {
    (manager, id) = empty_draft()
    expect manager.send(Server.loads.add(id, load("Window", ["glass"], :sort))) fails e
      and e.message == "“glass” is no longer one of this exercise's features."

    manager.send(Server.loads.add(id, load("Shed", ["wood", "steel"], :sort)))
    manager.send(Server.features.rename(id, "wood", "timber"))
    expect saved_loads(manager, id)[0].load.features == ["timber", "steel"]
    expect manager.send(Server.features.remove(id, "timber")) fails e
      and e.message == "“Shed” has “timber”. Take it off every load first."
  })
}

test "an exercise has up to 60 loads" {
  play(() => {
    (manager, id) = empty_draft()
    for number in 1..=60 {
      manager.send(Server.loads.add(id, load("Load {number}", [], :accept)))
    }

    expect manager.send(Server.loads.add(id, load("One more", [], :accept))) fails e
      and e.message == "An exercise can have up to 60 loads."
  })
}

test "a load can still be saved if a feature that's ticked for it is renamed" with test_tabs {
  play(() => {
    (manager, id) = empty_draft()
    tab = manager.open_tab("/manage/{id}")
    tab.click("Add a load")
    tab.type("Name", "Beams")
    tab.click("steel")
    tab.click("Sort")
    manager.send(Server.features.rename(id, "steel", "iron"))
    wait(5s)
    tab.click("iron")
    tab.click("Save")
    expect tab.is_visible("“steel” is no longer one of this exercise's features.")
    tab.click("steel (no longer a feature)")
    tab.click("Save")
    expect saved_loads(manager, id).map(it => it.load) == [load("Beams", ["iron"], :sort)]
  })
}

test "a load's form saves just the boxes that show, however the features change" with test_tabs {
  set_time_limit(5m)
  play(() => {
    (manager, id) = monday_exercise(:draft)
    tab = manager.open_tab("/manage/{id}")
    is_new = each(true, false)
    tab.click(if is_new { "Add a load" } else { "Edit Fence" })
    tab.type("Name", "Barn")
    tab.click(css("dialog input[value=sort]"))
    if is_new { tab.click(css("dialog input[value=wood]")) }
    tab.click(css("dialog input[value=steel]"))
    each(FeatureChange.all).make(manager, id)
    wait(5s)

    // The manager clears every box, and then ticks the first and the last.
    for words in tab.texts(css("dialog label:has([type=checkbox]:checked)")) {
      tab.click(css("dialog label", text: words))
    }

    offered = setup_of(manager, id).features
    wanted = [copy offered[0], copy offered[offered.size - 1]]
    for feature in wanted { tab.click(css("dialog label", text: feature)) }
    for _ in 0..2 {  // The first Save stops if the saved load has changed.
      if tab.is_visible("Keep mine") { tab.click("Keep mine") }
      if tab.is_visible("Save") { tab.click("Save") }
    }

    expect saved_loads(manager, id).first_where(it => it.load.name == "Barn")?.load.features
      == wanted
  })
}
