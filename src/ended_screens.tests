// What a browser shows once its sign-in has run out, and what comes back.
import test_tabs { BrowserTab, css, open_tab }
import server/scenarios { kill, move_clock, start, wait }
import ./helpers/accounts { invited, is_refused }
import ./helpers/actions { setup_of }
import ./helpers/fixtures { monday_exercise }
import ./helpers/screens { add_rule, asks_for_sign_in, sign_in_by_form }
import ./main { play }

with scenarios, test_tabs

// The sign-in form is all that's on the screen.
fn expect_hidden(tab: BrowserTab) {
  expect asks_for_sign_in(tab) and tab.title() == "Sign in again"
  expect not tab.overflows_horizontally(css("html"))  // This also moves the test to Chromium.
  expect not tab.is_visible(css("dialog:not(.sign-in-again)"))
  expect not tab.is_visible(css("[role=menu]"))
  for secret in ["Monday", "Bricks", "Fence", "Ceiling", "Wet skip", "Accept", "wood", "steel"] {
    expect not tab.screen().contains(secret)
  }
}

test "a manager's dialog is hidden when she walks away, and is back when she signs in" {
  set_time_limit(5m)
  play(() => {
    (manager, id) = monday_exercise(:draft)
    tab = manager.open_tab("/manage/{id}?tab=loads")
    tab.click("Add a load")
    tab.type("Name", "Wet skip")
    as_left = tab.screen()
    expect as_left.contains("Wet skip")
    wait(19m)
    expect tab.screen() == as_left

    wait(26m)
    expect_hidden(tab)
    expect setup_of(manager, id) fails e and e.kind is :signed_out
    sign_in_by_form(tab, "admin", "a-password")
    expect tab.value("Name") == "Wet skip"
    expect tab.screen() == as_left
  })
}

test "a menu, a question or a refusal that was left on the screen is hidden with it" {
  set_time_limit(10m)
  play(() => {
    (manager, id) = monday_exercise(:draft)
    tab = manager.open_tab("/manage/{id}?tab=loads")
    (press, shown) = each(
      ("More", "Delete draft"),
      ("Remove Fence", "Remove “Fence”?"),
      ("Remove wood", "Fence” has"),
    )
    tab.click(press)
    expect tab.screen().contains(shown)
    move_clock(45m)
    wait(1m)
    expect_hidden(tab)
    expect not tab.screen().contains(shown)

    // The sign-in's own errors still show.
    sign_in_by_form(tab, "admin", "a-wrong-one")
    expect tab.is_visible("Those details don't match an account.")
    expect_hidden(tab)
  })
}

test "whoever comes next sees nothing that a manager had typed, and a visitor nothing at all" {
  set_time_limit(5m)
  play(() => {
    ((manager, id), _) = (monday_exercise(:draft), invited("bo", :manager))
    tab = manager.open_tab("/manage/{id}?tab=loads")
    tab.click("Add a load")
    tab.type("Name", "Wet skip")
    move_clock(45m)
    wait(1m)
    if each(false, true) {
      tab.click("Continue as a visitor")
      expect tab.is_visible("Write the Gate Rules") and not tab.screen().contains("Wet skip")
      expect not tab.is_visible("Bricks")
    }

    sign_in_by_form(tab, "bo", "a-password")
    expect tab.is_visible("Bricks") and not tab.screen().contains("Wet skip")
    tab.click("Add a load")
    expect tab.value("Name") == ""
  })
}

// The screen asks before unsaved rules are left, which mustn't keep it there for someone else.
test "unsaved yard's rules come back for their manager, and never show to a trainee" {
  set_time_limit(5m)
  play(() => {
    ((manager, id), _) = (monday_exercise(:draft), invited("ann"))
    tab = manager.open_tab("/manage/{id}?tab=yard_rules")
    add_rule(tab, ["steel"], "Accept")
    move_clock(45m)
    wait(1m)
    expect_hidden(tab)
    who = each("admin", "ann")
    sign_in_by_form(tab, who, "a-password")
    wait(5s)
    expect not asks_for_sign_in(tab)
    expect tab.count(css(".rule-fields")) == if who == "admin" { 1 } else { 0 }
  })
}

type Deafness = offline | behind_another | server_down

test "a screen that can't hear from the server hides itself, and comes back with its typing" {
  set_time_limit(10m)
  play(() => {
    (manager, id) = monday_exercise(:draft)
    tab = manager.open_tab("/manage/{id}?tab=loads")
    tab.click("Add a load")
    tab.type("Name", "Wet skip")
    cause = each(Deafness.all)
    match cause {
      :offline => tab.set_network(:offline)
      :behind_another => tab.hide()
      :server_down => kill()
    }

    wait(20m)
    expect not asks_for_sign_in(tab) and tab.value("Name") == "Wet skip"
    wait(25m)
    expect asks_for_sign_in(tab) and not tab.is_visible("Bricks")
    match cause {
      :offline => tab.set_network(:ok)
      :behind_another => tab.show()
      :server_down => start([])
    }

    wait(10s)
    expect asks_for_sign_in(tab) and not tab.is_visible("Bricks") and is_refused(manager)
    sign_in_by_form(tab, "admin", "a-password")
    expect not asks_for_sign_in(tab) and tab.value("Name") == "Wet skip"
  })
}

test "offline, use in one tab keeps both showing, and no press brings them back once they're hidden" {
  set_time_limit(5m)
  play(() => {
    (manager, id) = monday_exercise(:draft)
    (used, untouched) = (manager.open_tab("/"), manager.open_tab("/manage/{id}"))
    used.set_network(:offline)
    for _ in 0..4 {
      wait(15m)
      used.press("a")
    }

    expect untouched.is_visible("Bricks") and not asks_for_sign_in(used)
    wait(45m)
    for tab in [used, untouched] {
      tab.press("escape")
      tab.click("Email")
      wait(5s)
      expect asks_for_sign_in(tab) and not tab.screen().contains("Monday's loads")
    }
  })
}

test "a tab that hid itself behind another comes back for its own manager, and for nobody else" {
  set_time_limit(5m)
  play(() => {
    ((manager, id), _) = (monday_exercise(:draft), invited("bo"))
    behind = manager.open_tab("/manage/{id}")
    behind.hide()
    wait(45m)
    name = each("admin", "bo")
    front = manager.open_tab("/")
    sign_in_by_form(front, name, "a-password")
    front.press("a")
    wait(5s)
    expect behind.is_visible("Bricks") == (name == "admin")
    behind.show()
    wait(5s)
    expect behind.is_visible("Bricks") == (name == "admin")
  })
}

// That's so for a session from before the idle limit, or if the computer's clock jumps.
test "a screen that hid itself while its session lived on comes back just for its own manager" {
  set_time_limit(5m)
  play(() => {
    ((manager, id), _) = (monday_exercise(:draft), invited("bo"))
    tab = manager.open_tab("/manage/{id}?tab=loads")
    tab.click("Add a load")
    tab.type("Name", "Wet skip")
    for _ in 0..3 {
      wait(15m)
      expect not is_refused(manager)
    }

    expect asks_for_sign_in(tab)
    name = each("admin", "bo")
    always(
      () => name == "admin" or not tab.is_visible("Bricks"),
      () => {
        sign_in_by_form(tab, name, "a-password")
        wait(2s)
      },
    )

    expect not asks_for_sign_in(tab)
    if name == "admin" { expect tab.value("Name") == "Wet skip" }
  })
}

test "a visitor's screen is never hidden" {
  play(() => {
    tab = open_tab(each("/", "/forgot-password"))
    as_left = tab.screen()
    wait(2h)
    expect tab.screen() == as_left
  })
}
