// Keeps a sign-in alive while its browser is being used, and notices when it's been left.
import browser
import router
import ../../share/idle
import ../../src/account

// A read that a timer sends is taken for a screen updating itself, so this is a write. It isn't a
// mutation, since the person would be warned about one that was lost.
port Site at "/" {
  report_use() at "POST /in_use"
}

var last_use = Clock.now()  // of this tab
var is_left = false

// Whether the screen has to be hidden until someone signs in.
pub live has_ended = Server.session_ended or @is_left

// The account's tabs share their last use under this key.
const use_key = "last use"

fn record_use() {
  @last_use = Clock.now()
  _ = Storage.set(:local, use_key, "{@last_use.ms()}")  // If this fails, each tab goes by its own.
}

fn has_gone_unused() -> Bool {
  since = Clock.now() - idle.hide_time
  in_any_tab = Storage.get(:local, use_key)?.to_int()
  @last_use < since and not (in_any_tab is some(ms) and ms >= since.ms())
}

// A press that comes too late, as on a laptop that has just woken, brings nothing back.
fn note_use() {
  if not Server.session_ended and not has_gone_unused() { record_use() }
}

// These capture, since a key press never bubbles out of a dialog. Scrolling isn't among them, since
// a screen that updates can scroll by itself.
task hear_presses {
  window.on_keydown(_ => note_use(), capture: true)
  window.on_pointerdown(_ => note_use(), capture: true)
  window.on_click(_ => note_use(), capture: true)  // A screen reader may send only this.
  await sleep(forever)
}

// Back and Forward open a page with no press in it.
task hear_pages {
  restart on router.url

  note_use()
}

// This starts when the page is opened, and again when the same person signs in over it.
task report {
  run while not Server.session_ended

  record_use()
  loop {
    used_at = copy @last_use
    if Clock.now() - used_at < idle.report_time {
      await Site.report_use() catch _ {}  // The next report makes up for it.
      await sleep(idle.report_gap)
    } else {
      await until @last_use != used_at
    }
  }
}

// A tab that's offline, or behind another, doesn't hear from the server that its session has ended.
// This reads the clock often, since one long sleep would stand still while the computer is asleep.
pub fn watch_for_leaving() {
  loop {
    @is_left = has_gone_unused()
    await sleep(1s)
  }
}

// Brings back a screen that hid itself while its session was still alive.
pub fn after_sign_in() {
  if not @is_left { return }
  _ = await Server.account.my_name()  // This returns only for its owner. Others get a new page.
  record_use()
}
