import test_tabs { css }
import server/scenarios { wait }
import ../share/gate { Verdict, rule }
import ./helpers/accounts { invited, signed_in }
import ./helpers/actions { FeatureChange, move_to, setup_of, try_rules }
import ./helpers/fixtures { empty_draft, monday_exercise }
import ./helpers/screens { add_rule }
import ./main { play }

with scenarios

test "a manager starts an exercise, but not without a title" with test_tabs {
  play(() => {
    tab = signed_in("admin").open_tab("/")
    tab.click("New exercise")
    tab.type("Title", " ")
    tab.click("Create")
    expect tab.is_visible("Enter a title of up to 80 characters.")
    tab.type("Title", "Monday's loads")
    tab.click("Create")
    expect tab.texts(css("h1")) == ["Monday's loads"]
    tab.visit("/")
    expect tab.texts(css(".exercise-card h2")) == ["Monday's loads"]
  })
}

test "a trainee can't start an exercise" {
  play(() => {
    creating = Server.exercises.create(Details { title: "Mine" })
    expect invited("ann").send(creating) fails e and e.kind is :forbidden
  })
}

test "a manager's edit doesn't overwrite another's until they say so" with test_tabs {
  play(() => {
    (manager, id) = empty_draft()
    tab = manager.open_tab("/manage/{id}")
    tab.click("More")
    tab.click("Edit title and briefing")
    tab.type("Title", "Mine")
    theirs = Edit.of(Details { title: "Monday's loads" }, Details { title: "Theirs" })
    _ = manager.send(Server.exercises.describe(id, theirs))
    tab.click("Save")
    expect setup_of(manager, id).details.title == "Theirs"
    tab.click("Keep mine")
    tab.click("Save")
    expect tab.texts(css("h1")) == ["Mine"]
  })
}

test "the sample comes as a draft that's ready to open" with test_tabs {
  play(() => {
    tab = signed_in("admin").open_tab("/")
    tab.click("Add the sample")
    expect tab.is_visible("5 to accept, 6 to sort, 7 to refuse")
    tab.click("Open to trainees")
    tab.click("Open it")
    expect tab.texts(css(".stage")) == ["Open"]
  })
}

test "a copy is a draft with the same loads in the same order" with test_tabs {
  play(() => {
    (manager, id) = monday_exercise()
    tab = manager.open_tab("/manage/{id}")
    tab.click("More")
    tab.click("Copy to a new draft")
    expect tab.texts(css("h1")) == ["Monday's loads (copy)"]
    expect tab.texts(css(".stage")) == ["Draft"]
    expect tab.texts(css(".load-name")) == ["Bricks", "Fence", "Ceiling", "Stud wall", "Stray skip"]

    tab.click("Remove Fence")
    tab.click("Remove")
    expect setup_of(manager, id).loads.size == 5
  })
}

test "a manager tries a checklist on a draft, and sees what a trainee would" with test_tabs {
  play(() => {
    (manager, id) = monday_exercise(:draft)
    tab = manager.open_tab("/manage/{id}")
    tab.click("Try it")
    expect tab.texts(css("#result h2")) == ["Bricks"]
    add_rule(tab, ["plaster"], "Accept")
    tab.click("Loads")
    tab.click("Try it")
    expect tab.texts(css("#result h2")) == ["Ceiling"]
    expect tab.is_visible("As it stands, the checklist gets 1 of 5 right.")
  })
}

test "a trial checklist isn't judged by a feature that has since been renamed" with test_tabs {
  play(() => {
    (manager, id) = monday_exercise(:draft)
    tab = manager.open_tab("/manage/{id}")
    tab.click("Try it")
    add_rule(tab, ["no wood", "no plaster", "no missing paperwork"], "Accept")
    tab.click("Loads")
    tab.click("Rename wood")
    tab.type("New name", "timber")
    tab.click("Rename")
    tab.click("Try it")
    expect tab.texts(css("#result h2")) == ["This checklist can't be run"]
    expect tab.is_visible("“wood” is no longer one of this exercise's features.")
    expect tab.count(css(".example")) == 0
  })
}

test "Try it says what a trainee's first run does, however the features change" with test_tabs {
  set_time_limit(5m)
  play(() => {
    ((manager, id), ann) = (monday_exercise(:draft), invited("ann"))
    (asked, change) = (each("wood", "no wood", "steel", "no steel"), each(FeatureChange.all))
    tab = manager.open_tab("/manage/{id}?tab=try_out")
    var rules = List<gate.Rule>()
    plan: List<(Str, Verdict)> = [
      ("plaster", :refuse),
      ("missing paperwork", :refuse),
      (asked, :sort),
      ("no steel", :accept),
    ]
    for (words, verdict) in plan {
      add_rule(tab, [words], verdict.label)
      rules.push(rule([words], verdict))
    }

    change.make(manager, id)
    move_to(manager, id, :open)
    wait(5s)
    revealed = try_rules(ann, id, rules) catch refusal {
      expect tab.has_text(css("#result"), refusal.message) and tab.count(css(".example")) == 0
      return
    }

    expect tab.texts(css("#result h2")) == [revealed else "This checklist would pass"]
  })
}

test "a copy's title says that it's a copy, if there's room" {
  play(() => {
    manager = signed_in("admin")
    (size, ending) = each((73, " (copy)"), (74, ""))
    title = "é".repeat(size)
    id = manager.send(Server.exercises.create(Details { title }))
    copy_id = manager.send(Server.exercises.duplicate(id))
    expect setup_of(manager, copy_id).details.title == "{title}{ending}"
  })
}
