// Keeps a sign-in alive while its browser is being used.
import browser
import router
import ../../share/idle

// A read that a timer sends is taken for a screen updating itself, so this is a write. It isn't a
// mutation, since the person would be warned about one that was lost.
port Site at "/" {
  report_use() at "POST /in_use"
}

var last_use = Clock.now()  // of this tab

fn note_use() {
  if not Server.session_ended { @last_use = Clock.now() }
}

// Draws nothing.
pub view UseWatcher() {
  // These capture, since a key press never bubbles out of a dialog. Scrolling isn't among them,
  // since a screen that updates can scroll by itself.
  task hear_presses {
    window.on_keydown(_ => note_use(), capture: true)
    window.on_pointerdown(_ => note_use(), capture: true)
    window.on_click(_ => note_use(), capture: true)  // A screen reader may send only this.
    await sleep(forever)
  }

  // Back and Forward open a page with no press in it.
  task hear_pages {
    restart on router.url

    note_use()
  }

  task report {
    run while not Server.session_ended

    loop {
      used_at = copy @last_use
      if Clock.now() - used_at < idle.report_time {
        await Site.report_use() catch _ {}  // The next report makes up for it.
        await sleep(idle.report_gap)
      } else {
        await until @last_use != used_at
      }
    }
  }
}
