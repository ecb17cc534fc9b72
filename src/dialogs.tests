// What happens to a manager's typing when a dialog is closed, or the exercise changes under it.
import test_tabs { BrowserTab, css }
import server/scenarios { wait }
import ../share/gate { Load }
import ./helpers/accounts { invited, signed_in }
import ./helpers/actions { move_to, setup_of }
import ./helpers/fixtures { monday_exercise, small_exercise }
import ./helpers/screens { click_all }
import ./main { play }
import ./state { Stage }

with scenarios, test_tabs

fn click_outside(tab: BrowserTab) {
  tab.point_at(css("dialog"), -60.0, 20.0)
  tab.pointer_down()
  tab.pointer_up()
}

test "a stray click beside the dialog doesn't throw away a briefing" {
  play(() => {
    tab = signed_in("admin").open_tab("/")
    tab.click("New exercise")
    tab.type("Briefing for trainees", "We crush concrete and brick.")
    click_outside(tab)
    expect tab.is_visible("Discard what you've entered?")
    tab.click("Keep editing")
    expect tab.value("Briefing for trainees") == "We crush concrete and brick."
  })
}

test "Escape closes a dialog at once if nothing was entered, and otherwise asks first" {
  set_time_limit(5m)
  play(() => {
    (manager, id) = monday_exercise(:draft)
    before = setup_of(manager, id)
    (presses, field): (List<Str>, Str) = each(
      (["Gate Rules", "New exercise"], "Title"),
      (["More", "Edit title and briefing"], "Briefing for trainees"),
      (["Add a load"], "Reason"),
      (["Edit Fence"], "Name"),
      (["Rename wood"], "New name"),
    )

    tab = manager.open_tab("/manage/{id}")
    for label in presses { tab.click(label) }
    tab.press("escape")
    expect tab.count(css("dialog")) == 0

    for label in presses { tab.click(label) }
    tab.type(field, "My words")
    tab.press("escape")
    expect tab.is_visible("Discard what you've entered?")
    tab.click("Keep editing")
    expect tab.value(field) == "My words"
    tab.press_in(field, "escape")
    tab.click("Discard")
    expect tab.count(css("dialog")) == 0 and setup_of(manager, id) == before
  })
}

fn section(tab: BrowserTab) -> Text { tab.texts(css("[role=tab][aria-selected=true]")).join(", ") }

fn enter_pallets(tab: BrowserTab) {
  tab.click("Add a load")
  tab.type("Name", "Pallets")
  click_all(tab, [css("dialog input[value=wood]"), css("dialog input[value=sort]")])
  tab.type("Reason", "Timber")
}

const pallets = Load { name: "Pallets", features: ["wood"], verdict: :sort, reason: "Timber" }

test "a load's form stays when another manager opens the draft, and the load then waits" {
  play(() => {
    ((manager, id), other) = (small_exercise(:draft), invited("bo", :manager))
    tab = manager.open_tab("/")
    tab.click(css("a", showing: "Small"))
    enter_pallets(tab)
    move_to(other, id, :open)
    wait(5s)
    expect tab.count(css("dialog"), showing: "It will wait") == 1
    tab.click("Save")
    setup = setup_of(manager, id)
    expect section(tab) == "Loads" and setup.loads.size == 3
    expect setup.waiting.map(it => it.load) == [pallets]
  })
}

test "a manager who opens a draft herself goes on to Trainees, unless she chose her tab" {
  play(() => {
    (manager, id) = small_exercise(:draft)
    (query, after) = each(("", "Trainees"), ("?tab=loads", "Loads"))
    tab = manager.open_tab("/manage/{id}{query}")
    click_all(tab, ["Open to trainees", "Open it"])
    expect section(tab) == after
  })
}

test "a manager's tab and form stay through any change of stage, however she came to Loads" {
  set_time_limit(5m)
  play(() => {
    (manager, id) = small_exercise(each(:draft, :open))
    tab = manager.open_tab("/manage/{id}{each("", "?tab=trainees", "?tab=loads")}")
    move_to(manager, id, :draft)
    wait(5s)
    has_form = each(false, true)
    if has_form { enter_pallets(tab) }
    for stage in [Stage.open, :closed, :draft, :open] {
      move_to(manager, id, stage)
      wait(5s)
      expect section(tab) == "Loads"
    }

    if has_form {
      tab.click("Save")
      expect setup_of(manager, id).waiting.map(it => it.load) == [pallets]
    }
  })
}

test "a form that she opens while her own opening is on its way stays too" {
  play(() => {
    (manager, id) = small_exercise(:draft)
    tab = manager.open_tab("/manage/{id}")
    tab.set_network(:late_request(5s))
    click_all(tab, ["Open to trainees", "Open it"])
    enter_pallets(tab)
    wait(20s)
    tab.set_network(:ok)
    tab.click("Save")
    expect setup_of(manager, id).waiting.map(it => it.load) == [pallets]
  })
}

test "any form keeps her on Loads as her opening lands, and one that has gone doesn't" {
  set_time_limit(5m)
  play(() => {
    (manager, id) = small_exercise(:draft)
    tab = manager.open_tab("/")
    tab.click(css("a", showing: "Small"))

    // This form goes with its screen, and is never closed.
    tab.click("Add a load")
    tab.back()
    tab.click(css("a", showing: "Small"))

    presses: List<Str> = each(["Add a load"], ["Rename wood"], ["More", "Edit title and briefing"])
    tab.set_network(:late_request(5s))
    click_all(tab, ["Open to trainees", "Open it"])
    click_all(tab, presses)
    is_still_open = each(false, true)
    if not is_still_open { tab.click("Cancel") }
    wait(20s)
    expect section(tab) == if is_still_open { "Loads" } else { "Trainees" }

    // Closing it later moves nobody.
    if is_still_open {
      tab.click("Cancel")
      expect section(tab) == "Loads"
    }

    tab.click("Trainees")
    expect section(tab) == "Trainees"
  })
}
