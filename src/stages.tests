import calls { Edit }
import test_tabs { css }
import server/scenarios
import ../share/gate { load }
import ./features
import ./helpers/actions { as_seen, move_to, setup_of }
import ./helpers/fixtures { empty_draft, monday_exercise }
import ./home
import ./loads
import ./main { play }

with scenarios

test "a manager opens an exercise, closes it, and takes it back to a draft" with test_tabs {
  play(() => {
    (manager, id) = monday_exercise(:draft)
    tab = manager.open_tab("/manage/{id}")
    expect tab.is_visible("1 to accept, 1 to sort, 3 to refuse")
    tab.click("Open to trainees")
    tab.click("Open it")
    tab.click("Loads")
    expect tab.texts(css(".stage")) == ["Open"] and not tab.is_visible("Edit Fence")
    tab.click("Close exercise")
    expect tab.texts(css(".stage")) == ["Closed"]
    tab.click("More")
    tab.click("Back to draft")
    expect tab.texts(css(".stage")) == ["Draft"] and tab.is_visible("Edit Fence")

    tab.click("More")
    tab.click("Delete draft")
    tab.click("Delete")
    expect tab.address() == "/" and manager.send(Server.home.cards()).is_empty()
  })
}

test "an exercise with no loads can't be opened, and a draft can't be closed" {
  play(() => {
    (manager, id) = empty_draft()
    expect move_to(manager, id, :open) fails e
      and e.message == "Add a load before you open the exercise."
    expect move_to(manager, id, :closed) fails e and e.message.starts_with("A draft hasn't")
  })
}

test "once it's open or closed, nothing changes an exercise's features or its loads in play" {
  play(() => {
    (manager, id) = monday_exercise()
    move_to(manager, id, each(:open, :closed))
    bricks = copy setup_of(manager, id).loads[0]
    refusals = [
      manager.post_call(Server.loads.update(id, bricks.id, Edit.of(bricks.load, bricks.load))),
      manager.post_call(Server.loads.remove(id, Seen.of(bricks))),
      manager.post_call(Server.features.add(id, "glass")),
      manager.post_call(Server.features.rename(id, "steel", "iron")),
      manager.post_call(Server.features.remove(id, "steel")),
      manager.post_call(Server.stages.delete(as_seen(manager, id))),
    ]
    expect refusals.all(reply => reply.contains("This exercise has been opened"))
  })
}

test "a draft isn't opened or deleted if a load has been added since it was seen" {
  play(() => {
    (manager, id) = monday_exercise(:draft)
    seen = as_seen(manager, id)
    manager.send(Server.loads.add(id, load("Beam", ["steel"], :sort)))
    expect manager.send(Server.stages.move(seen, :open)) fails e and e.code == "changed_elsewhere"
    expect manager.send(Server.stages.delete(seen)) fails e and e.code == "changed_elsewhere"
  })
}

test "a late Close doesn't undo a newer Reopen" {
  play(() => {
    (manager, id) = monday_exercise()
    late_close = Server.stages.move(as_seen(manager, id), :closed)
    move_to(manager, id, :closed)
    move_to(manager, id, :open)
    expect manager.send(late_close) fails e and e.code == "changed_elsewhere"
  })
}
