// What goes around the screens.
import avatar { Avatar }
import icons { Icon }
import router
import widgets/dialog
import widgets/toasts
import ../../src/account
import ./browser_use
import ./sign_in { SignInAgain }
import ./unrun_edits

// Goes around every screen.
pub view Layout(children: view()) {
  <title>"Write the Gate Rules"</title>
  if browser_use.has_ended { <SignInAgain/> }

  // An invisible screen keeps its typing and its scroll position.
  <div class.signed-out={browser_use.has_ended}>
    children()
    <dialog.ConfirmDialog/>
    <toasts.ToastList/>
  </div>

  // The last title wins, and the screen's may be private.
  if browser_use.has_ended { <title>"Sign in again"</title> }
}

// Goes around the screens that need no account.
pub view Doorstep(children: view()) in Layout { <main class="flow narrow">children()</main> }

// Goes around the screens that need an account.
pub view Shell(children: view()) in Layout {
  live name = await Server.account.my_name()
  live is_manager = await Server.account.is_manager()
  live section = router.segments().first() else ""

  // Otherwise a screen that's been left would be refused every 2 seconds, for as long as it's open.
  task live {
    run while not Server.session_ended

    await Server.follow_changes()
  }

  task watch {
    run while not Server.session_ended

    await browser_use.watch_for_leaving()
  }

  task upgrade { unrun_edits.move_from_local() }

  <div class="shell">
    <header>
      <a class="brand" href="/"><Icon name={icons.construction}/>"Gate Rules"</a>
      <nav>
        <a href="/" aria-current={if @section is not ("people" | "account") { "page" }}>
          <Icon name={icons.list_checks}/>
          "Exercises"
        </a>
        if @is_manager {
          <a href="/people" aria-current={if @section == "people" { "page" }}>
            <Icon name={icons.users}/>
            "People"
          </a>
        }
      </nav>
      <div class="row">
        <a class="account" href="/account" aria-label="Your account">
          <Avatar name={@name}/>
          <span class="wide-only">{@name}</span>
        </a>
        <button class="ghost" on.click={unrun_edits.erase_and_sign_out()}>"Sign out"</button>
      </div>
    </header>
    <main class="flow">children()</main>
  </div>
}

pub view BackLink(children: view(), ...a) {
  <a class="back" ...><Icon name={icons.arrow_left}/>children()</a>
}

// An input and its label. If what's typed is refused, Stet puts the reason after the label, inside
// the div.
pub view Field(label: Str, ...input) {<div><label>{label} <input .../></label></div>}
