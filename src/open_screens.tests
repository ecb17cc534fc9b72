// Browsers that are shared, and screens that are left open.
import test_tabs { BrowserTab, css, open_tab }
import server/scenarios { anonymous, checkpoint, move_clock, wait }
import ../share/gate { rule }
import ./helpers/accounts { id_of, invited, mailed_code, signed_in }
import ./helpers/actions { move_to, try_rules, versions_of }
import ./helpers/fixtures { monday_exercise, small_exercise }
import ./helpers/screens { add_rule, sign_in_by_form }
import ./main { play }
import ./people
import ./reset

with scenarios, test_tabs

// Ann signs in, is shown the Ceiling, and then writes a rule about steel that she doesn't run.
fn left_by_ann(id: Str) -> BrowserTab {
  tab = open_tab("/exercises/{id}")
  sign_in_by_form(tab, "ann", "a-password")
  add_rule(tab, ["plaster"], "Accept")
  tab.click("Run the checklist")
  add_rule(tab, ["steel"], "Sort")
  expect tab.texts(css(".editor .chip")) == ["plaster ×", "steel ×"]
  expect tab.texts(css("#result h2")) == ["Ceiling"]
  tab
}

fn expect_fresh_start(tab: BrowserTab, name: Str) {
  expect tab.has_text(css(".account"), name) and tab.is_visible("The first truck is waiting")
  expect tab.count(css(".rule-fields")) == 0 and not tab.screen().contains("Ceiling")
}

fn accept_invitation(tab: BrowserTab, name: Str) {
  since = checkpoint()
  signed_in("admin").send(Server.people.invite(name, "{name}@example.com", :trainee))
  follow_link(tab, mailed_code(name, since))
}

fn reset_password(tab: BrowserTab, name: Str) {
  since = checkpoint()
  anonymous().send(Server.reset.send_link("{name}@example.com"))
  follow_link(tab, mailed_code(name, since))
}

// This ends the sign-in of whoever is there.
fn follow_link(tab: BrowserTab, code: Str) {
  tab.visit("/reset#{code}")
  tab.type("Password", "a-password")
  tab.click("Set password")
  tab.click("Sign in with it")
  expect tab.is_visible("Welcome back") and not tab.is_visible("Sign out")
}

test "signing out erases the edits that weren't run, so the next trainee sees none" {
  play(() => {
    ((_, id), _, bo) = (monday_exercise(), invited("ann"), invited("bo"))
    tab = left_by_ann(id)
    other_tab = open_tab("/exercises/{id}")
    expect other_tab.texts(css(".editor .chip")) == ["plaster ×", "steel ×"]
    expect tab.stored_keys(:unsent) == ["checklist {id}"]
    tab.click("Sign out")
    expect tab.stored_keys(:local) == ["last use"]  // The visitor's page has just written that.
    sign_in_by_form(tab, "bo", "a-password")
    tab.visit("/exercises/{id}")
    expect_fresh_start(tab, "bo")
    expect not other_tab.is_visible("Ceiling") and not other_tab.is_visible(css(".editor .chip"))
    tab.click("Run the checklist")
    expect versions_of(bo, id).map(it => it.rules.size) == [0]

    tab.click("Sign out")
    sign_in_by_form(tab, "ann", "a-password")
    tab.visit("/exercises/{id}")
    expect tab.texts(css(".editor .chip")) == ["plaster ×"] and tab.stored_keys(:unsent).is_empty()
  })
}

test "if a session ends by itself, the next trainee to sign in sees none of its work" {
  play(() => {
    ((manager, id), _, bo) = (monday_exercise(), invited("ann"), invited("bo"))
    tab = left_by_ann(id)
    manager.send(Server.people.set_disabled(id_of(manager, "ann"), true))
    wait(1m)
    expect tab.is_visible("Your session has ended.") and not tab.is_visible("Ceiling")
    if each(false, true) { tab.reload() }  // Bo signs in over her screen, or on a new one.
    sign_in_by_form(tab, "bo", "a-password")
    expect_fresh_start(tab, "bo")
    tab.click("Run the checklist")
    expect versions_of(bo, id).map(it => it.rules.size) == [0]
  })
}

test "a sign-in that runs out costs a trainee no edits, whoever uses the browser meanwhile" {
  set_time_limit(5m)
  play(() => {
    ((_, id), _, _) = (monday_exercise(), invited("ann"), invited("bo"))
    tab = left_by_ann(id)
    wait(1h)
    expect tab.is_visible("Your session has ended.") and not tab.is_visible(css(".editor .chip"))
    match each("nobody", "a visitor", "bo", "a newcomer") {
      "a visitor" => tab.click("Continue as a visitor")
      "bo" => {
        sign_in_by_form(tab, "bo", "a-password")
        expect_fresh_start(tab, "bo")
        add_rule(tab, ["wood"], "Sort")
        tab.click("Sign out")
        tab.visit("/exercises/{id}")
      }
      "a newcomer" => {
        accept_invitation(tab, "cy")
        tab.visit("/exercises/{id}")
      }
      else => {}
    }

    sign_in_by_form(tab, "ann", "a-password")
    expect tab.texts(css(".editor .chip")) == ["plaster ×", "steel ×"]
  })
}

test "a mailed link ends a trainee's sign-in, and only Sign out erases her edits" {
  set_time_limit(5m)
  play(() => {
    ((_, id), _) = (small_exercise(), invited("ann"))
    tab = open_tab("/")
    come_back(tab, "ann", id)
    add_rule(tab, ["steel"], "Sort")
    accept_invitation(tab, "cy")
    come_back(tab, "cy", id)
    expect_fresh_start(tab, "cy")
    tab.click("Sign out")
    come_back(tab, "ann", id)
    expect tab.texts(css(".editor .chip")) == ["steel ×"]

    reset_password(tab, "ann")
    come_back(tab, "ann", id)
    expect tab.texts(css(".editor .chip")) == ["steel ×"]
    expect tab.value("Verdict of rule 1") == "sort"
    tab.click("Sign out")
    come_back(tab, "ann", id)
    expect_fresh_start(tab, "ann")
  })
}

fn come_back(tab: BrowserTab, name: Str, id: Str) {
  sign_in_by_form(tab, name, "a-password")
  tab.visit("/exercises/{id}")
}

test "edits that an earlier build stored come back, and don't replace later ones" {
  play(() => {
    ((_, id), ann) = (monday_exercise(), invited("ann"))
    tab = ann.open_tab("/")
    steel = `{"conditions":[{"feature":"steel","is_present":true}],"verdict":"sort"}`
    tab.store(:local, "checklist {id}", `{"lines":[{"id":1,"rule":` + steel + "}]}")
    if each(false, true) {
      accept_invitation(tab, "cy")
      sign_in_by_form(tab, "ann", "a-password")
    }

    tab.visit("/exercises/{id}")
    expect tab.texts(css(".editor .chip")) == ["steel ×"]
    add_rule(tab, ["wood"], "Sort")
    tab.reload()
    expect tab.texts(css(".editor .chip")) == ["steel ×", "wood ×"]
  })
}

test "a screen whose session has ended doesn't come back for someone who signs in beside it" {
  play(() => {
    ((manager, id), _, _) = (monday_exercise(), invited("ann"), invited("bo"))
    left = left_by_ann(id)
    manager.send(Server.people.set_disabled(id_of(manager, "ann"), true))
    wait(1m)
    beside = open_tab("/exercises/{id}")
    sign_in_by_form(beside, "bo", "a-password")
    wait(1m)
    expect_fresh_start(beside, "bo")
    expect not left.is_visible("Ceiling") and not left.is_visible(css(".editor .chip"))
  })
}

test "a screen that's left open for five days keeps its edits, and then follows and runs again" {
  set_time_limit(10m)
  play(() => {
    ((_, id), _) = (monday_exercise(), invited("ann"))
    tab = left_by_ann(id)

    // In a jump, the page's timers all run while the server's clock stands still. If the page is
    // polling then, it asks three queries every 2 seconds, and the simulation takes over 1,000 such
    // requests for a loop. Jumps of ten minutes stay under that.
    wait(24h * 5, jumps: 720)
    expect tab.is_visible("Your session has ended.") and not tab.is_visible("Ceiling")
    sign_in_by_form(tab, "ann", "a-password")
    expect tab.texts(css("h1")) == ["Monday's loads"]
    expect tab.texts(css(".editor .chip")) == ["plaster ×", "steel ×"]
    expect tab.texts(css("time")) == ["5 days ago"]
    tab.click("Run the checklist")
    expect versions_of(signed_in("ann"), id).map(it => it.rules.size) == [1, 2]
    move_to(signed_in("admin"), id, :closed)
    wait(5s)
    expect tab.is_visible("The manager has closed this exercise, so nothing more can be run.")
  })
}

test "after a month the screen hides its work until its trainee signs in again" {
  play(() => {
    ((_, id), _) = (monday_exercise(), invited("ann"))
    tab = left_by_ann(id)
    move_clock(24h * 31)
    wait(1m)
    expect tab.is_visible("Your session has ended.") and not tab.is_visible("Ceiling")
    sign_in_by_form(tab, "ann", "a-password")
    expect tab.texts(css(".editor .chip")) == ["plaster ×", "steel ×"]
  })
}

test "a screen whose session has ended stops asking, and follows again after a sign-in" {
  play(() => {
    ((manager, id), _) = (monday_exercise(), invited("ann"))
    tab = left_by_ann(id)
    manager.send(Server.people.set_disabled(id_of(manager, "ann"), true))
    wait(2m)
    since = checkpoint()
    wait(5m)
    expect not since.was_logged("status 401")

    // She signs in over this screen, or in another tab.
    manager.send(Server.people.set_disabled(id_of(manager, "ann"), false))
    sign_in_by_form(if each(false, true) { open_tab("/") } else { tab }, "ann", "a-password")
    move_to(manager, id, :closed)
    wait(5s)
    expect tab.is_visible("The manager has closed this exercise, so nothing more can be run.")
  })
}

test "a trainee's browser never receives a hidden load, or another trainee's work" {
  play(() => {
    ((manager, id), _, bo) = (monday_exercise(), invited("ann"), invited("bo"))
    tab = left_by_ann(id)
    home = open_tab("/")
    expect try_rules(bo, id, [rule(["missing paperwork"], :accept)]) == "Stray skip"
    move_to(manager, id, :closed)
    wait(5s)
    expect home.texts(css(".stage")) == ["Closed"]

    received = tab.received_text()
    expect received.contains("Ceiling")
    expect not ["Bricks", "Fence", "Stud wall", "Stray skip"].any(name => received.contains(name))
  })
}
