// What a browser shows once its sign-in has run out, and what comes back.
import test_tabs { BrowserTab, css, role }
import server/scenarios { move_clock, wait }
import ./account { sign_in_by_form }
import ./idle { asks_for_sign_in, is_refused }
import ./main { play }
import ./people { invited }
import ./stages { small_draft }
import ./exercises

with scenarios, test_tabs

// The sign-in form is all that's on the screen.
fn expect_hidden(tab: BrowserTab) {
  expect asks_for_sign_in(tab) and tab.title() == "Sign in again"
  expect not tab.overflows_horizontally(css("html"))  // This also moves the test to Chromium.
  expect not tab.is_visible(css("dialog:not(.sign-in-again)"))
  expect not tab.is_visible(css("[role=menu]"))
  for secret in ["Monday", "Bricks", "Fence", "Ceiling", "Wet skip", "Accept", "wood", "steel"] {
    expect not tab.screen().contains(secret)
  }
}

test "a manager's dialog is hidden when she walks away, and is back when she signs in" {
  set_time_limit(5m)
  play(() => {
    (manager, id) = small_draft()
    tab = manager.open_tab("/manage/{id}?tab=loads")
    tab.click("Add a load")
    tab.type("Name", "Wet skip")
    as_left = tab.screen()
    expect as_left.contains("Wet skip")
    wait(19m)
    expect tab.screen() == as_left

    wait(26m)
    expect_hidden(tab)
    expect manager.send(Server.exercises.setup(id)) fails e and e.kind is :signed_out
    sign_in_by_form(tab, "admin", "a-password")
    expect tab.value("Name") == "Wet skip"
    expect tab.screen() == as_left
  })
}

test "a menu, a question or a refusal that was left on the screen is hidden with it" {
  set_time_limit(10m)
  play(() => {
    (manager, id) = small_draft()
    tab = manager.open_tab("/manage/{id}?tab=loads")
    (press, shown) = each(
      ("More", "Delete draft"),
      ("Remove Fence", "Remove “Fence”?"),
      ("Remove wood", "Fence” has"),
    )
    tab.click(press)
    expect tab.screen().contains(shown)
    move_clock(45m)
    wait(1m)
    expect_hidden(tab)
    expect not tab.screen().contains(shown)

    // The sign-in's own errors still show.
    sign_in_by_form(tab, "admin", "a-wrong-one")
    expect tab.is_visible("Those details don't match an account.")
    expect_hidden(tab)
  })
}

test "whoever comes next sees nothing that a manager had typed, and a visitor nothing at all" {
  set_time_limit(5m)
  play(() => {
    ((manager, id), _) = (small_draft(), invited("bo", :manager))
    tab = manager.open_tab("/manage/{id}?tab=loads")
    tab.click("Add a load")
    tab.type("Name", "Wet skip")
    move_clock(45m)
    wait(1m)
    if each(false, true) {
      tab.click("Continue as a visitor")
      expect tab.is_visible("Write the Gate Rules") and not tab.screen().contains("Wet skip")
      expect not tab.is_visible("Bricks")
    }

    sign_in_by_form(tab, "bo", "a-password")
    expect tab.is_visible("Bricks") and not tab.screen().contains("Wet skip")
    tab.click("Add a load")
    expect tab.value("Name") == ""
  })
}
