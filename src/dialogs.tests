// What happens to a manager's typing when a dialog is closed.
import test_tabs { BrowserTab, css }
import server/scenarios
import ./account { signed_in }
import ./main { play }
import ./stages { small_draft }
import ./exercises

with scenarios, test_tabs

fn click_outside(tab: BrowserTab) {
  tab.point_at(css("dialog"), -60.0, 20.0)
  tab.pointer_down()
  tab.pointer_up()
}

test "a stray click beside the dialog doesn't throw away a briefing" {
  play(() => {
    tab = signed_in("admin").open_tab("/")
    tab.click("New exercise")
    tab.type("Briefing for trainees", "We crush concrete and brick.")
    click_outside(tab)
    expect tab.is_visible("Discard what you've entered?")
    tab.click("Keep editing")
    expect tab.value("Briefing for trainees") == "We crush concrete and brick."
  })
}

test "Escape closes a dialog at once if nothing was entered, and otherwise asks first" {
  set_time_limit(5m)
  play(() => {
    (manager, id) = small_draft()
    before = manager.send(Server.exercises.setup(id))
    (presses, field): (List<Str>, Str) = each(
      (["Gate Rules", "New exercise"], "Title"),
      (["More", "Edit title and briefing"], "Briefing for trainees"),
      (["Add a load"], "Reason"),
      (["Edit Fence"], "Name"),
      (["Rename wood"], "New name"),
    )

    tab = manager.open_tab("/manage/{id}")
    for label in presses { tab.click(label) }
    tab.press("escape")
    expect tab.count(css("dialog")) == 0

    for label in presses { tab.click(label) }
    tab.type(field, "My words")
    tab.press("escape")
    expect tab.is_visible("Discard what you've entered?")
    tab.click("Keep editing")
    expect tab.value(field) == "My words"
    tab.press_in(field, "escape")
    tab.click("Discard")
    expect tab.count(css("dialog")) == 0 and manager.send(Server.exercises.setup(id)) == before
  })
}
