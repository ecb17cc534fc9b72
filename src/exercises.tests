import test_tabs { css }
import server/scenarios
import ./helpers/accounts { invited, signed_in }
import ./helpers/actions { setup_of }
import ./helpers/fixtures { empty_draft, monday_exercise }
import ./main { play }

with scenarios

test "a manager starts an exercise, but not without a title" with test_tabs {
  play(() => {
    tab = signed_in("admin").open_tab("/")
    tab.click("New exercise")
    tab.type("Title", " ")
    tab.click("Create")
    expect tab.is_visible("Enter a title of up to 80 characters.")
    tab.type("Title", "Monday's loads")
    tab.click("Create")
    expect tab.texts(css("h1")) == ["Monday's loads"]
    tab.visit("/")
    expect tab.texts(css(".exercise-card h2")) == ["Monday's loads"]
  })
}

test "a trainee can't start an exercise" {
  play(() => {
    creating = Server.exercises.create(Details { title: "Mine" })
    expect invited("ann").send(creating) fails e and e.kind is :forbidden
  })
}

test "a manager's edit doesn't overwrite another's until they say so" with test_tabs {
  play(() => {
    (manager, id) = empty_draft()
    tab = manager.open_tab("/manage/{id}")
    tab.click("More")
    tab.click("Edit title and briefing")
    tab.type("Title", "Mine")
    theirs = Edit.of(Details { title: "Monday's loads" }, Details { title: "Theirs" })
    _ = manager.send(Server.exercises.describe(id, theirs))
    tab.click("Save")
    expect setup_of(manager, id).details.title == "Theirs"
    tab.click("Keep mine")
    tab.click("Save")
    expect tab.texts(css("h1")) == ["Mine"]
  })
}

test "the sample comes as a draft that's ready to open" with test_tabs {
  play(() => {
    tab = signed_in("admin").open_tab("/")
    tab.click("Add the sample")
    expect tab.is_visible("5 to accept, 6 to sort, 7 to refuse")
    tab.click("Open to trainees")
    tab.click("Open it")
    expect tab.texts(css(".stage")) == ["Open"]
  })
}

test "a copy is a draft with the same loads in the same order" with test_tabs {
  play(() => {
    (manager, id) = monday_exercise()
    tab = manager.open_tab("/manage/{id}")
    tab.click("More")
    tab.click("Copy to a new draft")
    expect tab.texts(css("h1")) == ["Monday's loads (copy)"]
    expect tab.texts(css(".stage")) == ["Draft"]
    expect tab.texts(css(".load-name")) == ["Bricks", "Fence", "Ceiling", "Stud wall", "Stray skip"]

    tab.click("Remove Fence")
    tab.click("Remove")
    expect setup_of(manager, id).loads.size == 5
  })
}

test "a copy's title says that it's a copy, if there's room" {
  play(() => {
    manager = signed_in("admin")
    (size, ending) = each((73, " (copy)"), (74, ""))
    title = "é".repeat(size)
    id = manager.send(Server.exercises.create(Details { title }))
    copy_id = manager.send(Server.exercises.duplicate(id))
    expect setup_of(manager, copy_id).details.title == "{title}{ending}"
  })
}
