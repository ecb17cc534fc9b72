import test_tabs { css, role }
import server/scenarios { TestClient, kill, start, wait }
import ../share/gate { load, rule }
import ./helpers/accounts { id_of, invited, signed_in }
import ./helpers/actions { move_to, next_round, setup_of, try_rules }
import ./helpers/fixtures { monday_exercise, monday_solution, small_exercise }
import ./loads
import ./main { play }
import ./people
import ./practice

with scenarios

// Ann sees Ceiling twice and Bricks once, and passes. Bo has seen Bricks, and Cy hasn't started.
fn busy_exercise() -> (TestClient, Text) {
  (_, id) = monday_exercise()
  (bo, ann, _) = (invited("bo"), invited("ann"), invited("cy"))
  _ = try_rules(bo, id, [])
  _ = try_rules(ann, id, [rule(["plaster"], :accept)])
  _ = try_rules(ann, id, [rule([], :accept)])
  _ = try_rules(ann, id, [])
  wait(3h)
  _ = try_rules(signed_in("ann"), id, monday_solution())
  wait(10m)
  (signed_in("admin"), id)
}

test "a manager sees how each trainee is doing, and which loads catch them out" with test_tabs {
  play(() => {
    (manager, id) = busy_exercise()
    tab = manager.open_tab("/manage/{id}")
    expect tab.texts(css("thead th")) == [
      "Trainee", "Status", "Examples needed", "Versions", "Run by run", "Shortest pass", "Last run",
    ]
    expect tab.texts(css("tbody .row-link")) == ["ann", "bo", "cy"]
    expect tab.texts(css("tbody small")) == ["ann@example.com", "bo@example.com", "cy@example.com"]
    expect tab.texts(css("tbody .standing")) == ["Passed", "Working on it", "Not started"]
    expect tab.texts(css("tbody .examples-cell")) == ["2", "1 so far", ""]
    expect tab.texts(css("tbody .versions-cell")) == ["4", "1", ""]
    expect tab.texts(css("tbody .shortest-cell")) == ["4", "", ""]
    expect tab.texts(css("tbody time")) == ["10 minutes ago", "3 hours ago"]
    marks = ["wrongly_accepted", "other_mistake", "right"]
    expect marks.map(name => tab.count(css("tbody .mark-{name}"))) == [2, 2, 1]

    tab.click(role(:tab, "Loads"))
    expect tab.texts(css("tbody .load-name"))[..3] == ["Bricks", "Fence", "Ceiling"]
    expect tab.texts(css("tbody .reveals-cell")) == ["2", "0", "1", "0", "0"]
  })
}

test "of a load that's entered twice, only the first counts as shown" with test_tabs {
  play(() => {
    ((manager, id), ann, bo) = (small_exercise(), invited("ann"), invited("bo"))
    expect try_rules(ann, id, [rule([], :accept)]) == "Fence"
    manager.send(Server.loads.add(id, load("Fence", ["wood"], :sort)))
    next_round(manager, id)
    tab = manager.open_tab("/manage/{id}?tab=loads")
    expect tab.texts(css("tbody .reveals-cell")) == ["0", "1", "0", "0"]

    expect try_rules(bo, id, [rule([], :accept)]) == "Fence"
    wait(5s)
    expect tab.texts(css("tbody .reveals-cell")) == ["0", "2", "0", "0"]
    kill()
    start([])
    tab.reload()
    for heading in [
      "Load", "Load", "Verdict", "Verdict", "Trainees shown it", "Trainees shown it",
    ] {
      tab.click(css("th button", showing: heading))
      expect tab.texts(css("tbody tr", showing: "Fence")).sorted()
        == ["Fence Round 2 wood Sort 0", "Fence wood Sort 2"]
    }
  })
}

test "the results follow a trainee's runs as they happen" with test_tabs {
  play(() => {
    ((manager, id), ann) = (monday_exercise(), invited("ann"))
    tab = manager.open_tab("/manage/{id}")
    _ = try_rules(ann, id, monday_solution())
    wait(5s)
    expect tab.texts(css("tbody .standing")) == ["Passed"]
    expect tab.texts(css("tbody .examples-cell")) == ["0"]
  })
}

test "with no trainee to list, the results point to People" with test_tabs {
  play(() => {
    (manager, id) = monday_exercise()
    tab = manager.open_tab("/manage/{id}")
    expect tab.texts(css(".empty")) == ["No trainee has joined yet. Invite them under People."]
    tab.click(css(".empty a"))
    expect tab.address() == "/people"

    tab.back()
    _ = invited("ann")
    wait(5s)
    expect tab.texts(css("tbody .row-link")) == ["ann"] and tab.count(css(".empty")) == 0
  })
}

test "someone who has left is listed only if they had started" {
  play(() => {
    (manager, id) = monday_exercise()
    (ann, _) = (invited("ann"), invited("bo"))
    _ = try_rules(ann, id, [])
    for gone in ["ann", "bo"] {
      manager.send(Server.people.set_disabled(id_of(manager, gone), true))
    }

    expect manager.send(Server.results.of_exercise(id)).map(it => it.name) == ["ann"]
  })
}

test "an exercise that's been started can't go back to a draft" with test_tabs {
  play(() => {
    (manager, id) = busy_exercise()
    tab = manager.open_tab("/manage/{id}")
    tab.click("More")
    expect tab.is_visible("Copy to a new draft") and not tab.is_visible("Back to draft")
    expect move_to(manager, id, :draft) fails e and e.message.ends_with("Copy it instead.")
  })
}

test "a trainee can't read the results, even their own, or the loads" {
  play(() => {
    ((manager, id), ann) = (monday_exercise(), invited("ann"))
    ann_id = id_of(manager, "ann")
    expect ann.send(Server.results.of_exercise(id)) fails e and e.kind is :forbidden
    expect ann.send(Server.results.of_trainee(id, ann_id)) fails e and e.kind is :forbidden
    expect setup_of(ann, id) fails e and e.kind is :forbidden
  })
}

test "a manager reads each of a trainee's versions, with all that it got wrong" with test_tabs {
  play(() => {
    (manager, id) = busy_exercise()
    tab = manager.open_tab("/manage/{id}")
    tab.click("ann")
    expect tab.texts(css(".stats > div"))
      == ["Examples needed 2", "Versions 4", "Shortest pass 4 rules"]
    expect tab.texts(css(".rule-list .verdict")) == ["Refuse", "Refuse", "Sort", "Accept", "Refuse"]
    expect tab.is_visible("Right on 5 of 5 loads")

    tab.click(css("[role=tab]", showing: "Version 3"))
    expect tab.texts(css(".ticket h2")) == ["Bricks"]
    expect tab.is_visible("Right on 3 of 5 loads")
    expect tab.texts(css(".example .load-name")) == ["Bricks", "Fence"]

    tab.back()
    tab.click("cy")
    expect tab.is_visible("cy hasn't run a checklist in this exercise.")
  })
}

// A version's own panel gives its time in full, and each mark in a trail is a version there.
test "no screen of an exercise has a tooltip, but for a time or a mark in a trail" with test_tabs {
  play(() => {
    (manager, id) = busy_exercise()
    bo_id = copy manager.send(Server.results.of_exercise(id))[0].id
    tab = match each("practice", "trainee", "trainees", "loads", "yard_rules", "try_out") {
      "practice" => signed_in("bo").open_tab("/exercises/{id}")
      "trainee" => manager.open_tab("/manage/{id}/trainees/{bo_id}")
      section => manager.open_tab("/manage/{id}?tab={section}")
    }

    expect tab.is_visible("Monday's loads")
    expect tab.count(css("main [title]:not(time, .trail *)")) == 0
  })
}

test "a trainee who becomes a manager stays in the results, and a former manager joins them" {
  play(() => {
    ((admin, id), ann, mo) = (small_exercise(), invited("ann"), invited("mo", :manager))
    _ = try_rules(ann, id, [rule([], :accept)])
    expect admin.send(Server.results.of_exercise(id)).map(it => it.name) == ["ann"]

    admin.send(Server.people.set_role(id_of(admin, "ann"), :manager))
    admin.send(Server.people.set_role(id_of(admin, "mo"), :trainee))
    results = admin.send(Server.results.of_exercise(id))
    expect results.map(it => it.name) == ["ann", "mo"]
    expect results.map(it => it.standing) == [
      Standing { status: :working, versions: 1, examples: 1, shortest: none },
      Standing { status: :not_started, versions: 0, examples: 0, shortest: none },
    ]
    expect ann.send(Server.practice.run(id, [])) fails e and e.kind is :forbidden
    expect setup_of(mo, id) fails e and e.kind is :forbidden
    expect try_rules(mo, id, []) == "Bricks"
  })
}
