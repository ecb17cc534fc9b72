// What happens to a manager's typing when a dialog is closed.
import test_tabs { BrowserTab, css }
import server/scenarios
import ./account { signed_in }
import ./main { play }

with scenarios, test_tabs

fn click_outside(tab: BrowserTab) {
  tab.point_at(css("dialog"), -60.0, 20.0)
  tab.pointer_down()
  tab.pointer_up()
}

test "a stray click beside the dialog doesn't throw away a briefing" {
  play(() => {
    tab = signed_in("admin").open_tab("/")
    tab.click("New exercise")
    tab.type("Briefing for trainees", "We crush concrete and brick.")
    click_outside(tab)
    expect tab.is_visible("Discard what you've entered?")
    tab.click("Keep editing")
    expect tab.value("Briefing for trainees") == "We crush concrete and brick."
  })
}
