// What managers see of the gaps in a pass.
import test_tabs { css }
import server/scenarios { wait }
import ../share/gate { load, rule }
import ./exercises
import ./features
import ./helpers/accounts { invited, signed_in }
import ./helpers/actions { move_to, set_yard_rules, setup_of, try_rules }
import ./helpers/fixtures {
  bos_rules, class_that_passed, empty_draft, sample_yard_rules, small_yard_rules, stud_wall,
}
import ./helpers/screens { gap_counts, gaps_shown }
import ./loads
import ./main { play }

with scenarios, test_tabs

test "a manager sees each pass's gaps, and no trainee does" {
  play(() => {
    class = class_that_passed()
    tab = class.manager.open_tab("/manage/{class.id}")
    expect tab.texts(css("tbody .examples-cell")) == ["2", "0", "0"]
    expect gap_counts(tab) == (["2", "4", "0"], ["0", "2", "0"])
    expect tab.count(css(".no-yard-rules")) == 0

    tab.click("ann")
    expect gaps_shown(tab) == [
      "2 gaps, 0 wrongly accepted",
      "wood plaster Sort Refuse Add as a load",
      "wood plaster steel Sort Refuse Add as a load",
    ]
    tab.click(css("[role=tab]", showing: "Version 2"))
    expect gaps_shown(tab).is_empty()

    tab.back()
    tab.click("bo")
    expect gaps_shown(tab) == [
      "4 gaps, 2 wrongly accepted",
      "wood steel Accept Sort Add as a load",
      "wood plaster steel Accept Refuse Add as a load",
      "steel Refuse Accept Add as a load",
      "wood plaster Sort Refuse Add as a load",
    ]

    tab.back()
    tab.click("cy")
    expect gaps_shown(tab) == ["No gaps"]

    screen = class.bo.open_tab("/exercises/{class.id}").screen()
    expect screen.contains("Passed") and not screen.contains("gap") and not screen.contains("yard")
  })
}

test "the results count the gaps of the latest pass, by the present yard's rules" {
  play(() => {
    class = class_that_passed()
    tab = class.manager.open_tab("/manage/{class.id}")
    _ = try_rules(invited("di"), class.id, [])
    _ = try_rules(class.cy, class.id, bos_rules())
    _ = try_rules(class.cy, class.id, [])
    wait(5s)
    expect gap_counts(tab) == (["2", "4", "4", ""], ["0", "2", "2", ""])
    set_yard_rules(class.manager, class.id, bos_rules())
    wait(5s)
    expect gap_counts(tab) == (["3", "0", "0", ""], ["1", "0", "0", ""])
    set_yard_rules(class.manager, class.id, none)
    wait(5s)
    expect gap_counts(tab) == ([], [])
    set_yard_rules(class.manager, class.id, small_yard_rules())
    wait(5s)
    expect gap_counts(tab) == (["2", "4", "4", ""], ["0", "2", "2", ""])
  })
}

test "with no yard's rules there are no counts, and the manager is pointed to saving some" {
  play(() => {
    class = class_that_passed()
    set_yard_rules(class.manager, class.id, none)
    tab = class.manager.open_tab("/manage/{class.id}")
    expect gap_counts(tab) == ([], [])
    if each(true, false) { tab.click("ann") }
    expect gaps_shown(tab).is_empty()
    expect tab.texts(css(".no-yard-rules"))
      == ["To see the gaps that a pass still has, save the yard's rules."]
    tab.click("the yard's rules")
    expect tab.is_visible("Save the yard's rules")
  })
}

test "a gap is added as a load, whose name then shows for everyone who has that gap" {
  play(() => {
    class = class_that_passed()
    tab = class.manager.open_tab("/manage/{class.id}")
    tab.click("ann")
    tab.click(css(".gaps tbody tr:first-child button"))
    expect tab.texts(css("dialog label:has(:checked)")) == ["wood", "plaster", "Refuse"]
    tab.type("Name", "Stud wall")

    // The screen moves on to Ann's new version, and the form stays.
    _ = try_rules(class.ann, class.id, [])
    wait(5s)
    tab.click("Save")
    expect setup_of(class.manager, class.id).waiting.map(it => it.load) == [stud_wall()]
    tab.click(css("[role=tab]", showing: "Version 3"))
    expect tab.texts(css("tbody .gap-load")) == ["Stud wall Waiting", "Add as a load"]

    tab.back()
    tab.click("bo")
    expect tab.texts(css("tbody .gap-load"))
      == ["Add as a load", "Add as a load", "Add as a load", "Stud wall Waiting"]
    tab.click(css(".gaps tbody tr:first-child button"))
    expect tab.texts(css("dialog label:has(:checked)")) == ["wood", "steel", "Sort"]
    tab.press("escape")
    expect tab.count(css("dialog")) == 0
  })
}

test "a checklist can pass the sample, and accept big slabs with suspected asbestos" {
  play(() => {
    manager = signed_in("admin")
    id = manager.send(Server.exercises.create_sample())
    move_to(manager, id, :open)
    rules = [rule(["big slabs", "no steel"], :accept)] + sample_yard_rules()
    expect try_rules(invited("ann"), id, rules) is none
    tab = manager.open_tab("/manage/{id}")
    expect gap_counts(tab) == (["30"], ["30"])
    tab.click("ann")
    expect gaps_shown(tab) == [
      "30 gaps, 30 wrongly accepted",
      "wood big slabs Accept Sort Add as a load",
      "plaster big slabs Accept Sort Add as a load",
      "big slabs suspected asbestos Accept Refuse Add as a load",
      "big slabs missing paperwork Accept Refuse Add as a load",
      "wood plaster big slabs Accept Sort Add as a load",
    ]
  })
}

test "with twelve features, a pass can have 4,095 gaps" {
  play(() => {
    (manager, id) = empty_draft()
    for usual in setup_of(manager, id).features { manager.send(Server.features.remove(id, usual)) }

    for number in 1..=12 { manager.send(Server.features.add(id, "f{number}")) }
    manager.send(Server.loads.add(id, load("Bricks", [], :accept)))
    asked = List.filled_by(12, at => "no f{at + 1}")
    set_yard_rules(manager, id, [rule(asked.map(it => it[..]), :accept)])
    move_to(manager, id, :open)
    expect try_rules(invited("ann"), id, [rule([], :accept)]) is none

    tab = manager.open_tab("/manage/{id}")
    expect gap_counts(tab) == (["4,095"], ["4,095"])
    tab.click("ann")
    expect tab.texts(css(".gaps h3")) == ["4,095 gaps, 4,095 wrongly accepted"]
    expect tab.texts(css(".gaps .tags")) == ["f1", "f2", "f3", "f4", "f5"]
  })
}
