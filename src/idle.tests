// When a sign-in that's been left ends, and what counts as using it.
import test_tabs { css }
import server/scenarios { kill, move_clock, start, wait }
import ../share/gate { rule }
import ./helpers/accounts { invited, is_refused, signed_in }
import ./helpers/actions { try_rules, versions_of }
import ./helpers/fixtures { monday_exercise }
import ./helpers/screens { asks_for_sign_in }
import ./main { play }

with scenarios, test_tabs

test "with its only tab closed, a sign-in is there after 20 minutes and gone after 45" {
  play(() => {
    client = if each(false, true) { signed_in("admin") } else { invited("ann") }
    client.open_tab("/").close()
    away = each(19m, 20m, 45m)
    wait(away)
    tab = client.open_tab("/")
    expect asks_for_sign_in(tab) == (away == 45m) and tab.is_visible("Sign out") == (away < 45m)
    expect not tab.is_visible("Your session has ended.")  // That's for a screen that was open.
  })
}

test "an edit every 15 minutes keeps both of a trainee's tabs signed in for two hours" {
  set_time_limit(5m)
  play(() => {
    ((_, id), ann) = (monday_exercise(), invited("ann"))
    (untouched, tab) = (ann.open_tab("/"), ann.open_tab("/exercises/{id}"))
    for _ in 0..8 {
      wait(15m)
      expect not asks_for_sign_in(tab) and not asks_for_sign_in(untouched)
      tab.click("Add a rule")
    }

    tab.click("Run the checklist")
    expect versions_of(ann, id).map(it => it.rules.size) == [8]
    expect untouched.is_visible("Monday's loads")
  })
}

test "results that update by themselves end, while their manager works on another computer" {
  set_time_limit(5m)
  play(() => {
    ((first, id), ann) = (monday_exercise(), invited("ann"))
    (left, used) =
      (first.open_tab("/manage/{id}"), signed_in("admin").open_tab("/", browser: "second"))
    for runs in 1..=9 {
      wait(5m - 5s)
      _ = try_rules(ann, id, List.filled(runs, rule([], :accept)))
      used.press("shift")
      wait(5s)
      if runs <= 4 { expect left.texts(css("tbody .versions-cell")) == ["{runs}"] }
    }

    expect asks_for_sign_in(left) and not left.is_visible("ann") and is_refused(first)
    used.click("People")
    expect used.is_visible("Invite someone") and not asks_for_sign_in(used)
  })
}

type Use = key | key_in_dialog | click | touch | back | page_with_no_account | no_such_page

test "each kind of use keeps a sign-in for 20 minutes more, and for less than 45" {
  set_time_limit(10m)
  play(() => {
    (manager, id) = monday_exercise()
    kind = each(Use.all)
    tab = manager.open_tab("/people")
    tab.click("Exercises")
    if kind == :key_in_dialog { tab.click("New exercise") }
    if kind == :page_with_no_account { tab.visit("/forgot-password") }
    if kind == :no_such_page { tab.visit("/nowhere") }
    wait(19m)
    match kind {
      :key | :key_in_dialog => tab.press("a")
      :click | :page_with_no_account | :no_such_page => tab.click(css("h1"))
      :touch => tab.finger_down(css("h1"), 5.0, 5.0)
      :back => tab.back()
    }

    tab.close()
    away = each(20m, 45m)
    wait(away)
    expect is_refused(manager) == (away == 45m)
  })
}

test "a use counts from its own time, though its tab is closed before the next report" {
  play(() => {
    ann = invited("ann")
    tab = ann.open_tab("/")
    wait(59s)
    tab.press("a")
    tab.close()
    wait(20m)
    expect not is_refused(ann)
  })
}

test "a use still counts if the server restarts or crashes just after it" {
  play(() => {
    ann = invited("ann")
    tab = ann.open_tab("/")
    wait(19m)
    tab.press("a")
    if each(false, true) { kill() } else { tab.close() }
    start([])
    wait(20m)
    expect not is_refused(ann)
  })
}

test "a use while the network is down counts once it's back, but never past the 45 minutes" {
  set_time_limit(5m)
  play(() => {
    ann = invited("ann")
    tab = ann.open_tab("/")
    (before, outage, is_kept) = each((19m, 5m, true), (2m, 9m, false), (2m, 22m, false))
    wait(before)
    tab.set_network(:offline)
    tab.press("a")
    wait(outage)
    tab.set_network(:ok)
    wait((if is_kept { 20m } else { 45m }) - outage)
    expect is_refused(ann) == not is_kept
  })
}

type Event = tab_shown | network_back | restart | more_tabs | save_in_doubt

test "nothing that a page does by itself keeps its sign-in" {
  set_time_limit(10m)
  play(() => {
    (manager, id) = monday_exercise()
    event = each(Event.all)
    tab = manager.open_tab("/manage/{id}")
    match event {
      :tab_shown => tab.hide()
      :network_back => tab.set_network(:offline)
      :restart => {}
      :more_tabs => for _ in 0..3 { _ = manager.open_tab("/") }  // The fourth has to poll.
      :save_in_doubt => {
        tab.set_network(:lost_reply(1))
        tab.click("Close exercise")
        tab.set_network(:offline)
      }
    }

    wait(23m)
    match event {
      :tab_shown => tab.show()
      :network_back | :save_in_doubt => tab.set_network(:ok)
      :restart => start([])
      :more_tabs => {}
    }

    wait(22m)
    expect asks_for_sign_in(tab) and is_refused(manager)
  })
}

test "a sign-in that's always in use still ends after 30 days" {
  set_time_limit(5m)
  play(() => {
    ann = invited("ann")
    for _ in 1..(30 * 72) {
      move_clock(20m)
      expect not is_refused(ann)
    }

    move_clock(21m)
    expect is_refused(ann)
  })
}
