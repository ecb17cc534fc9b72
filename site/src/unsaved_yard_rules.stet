// A manager's edits to the yard's rules, until they're saved.
import router
import ../../share/gate { Checklist }
import ./browser_use
import ./lines { Line, shows }

// `was` is what the yard's rules were when the edits began.
pub data Unsaved { was: Checklist?, lines: List<Line> }

// Returns the edits that leaving the screen would lose.
pub fn at_risk(unsaved: Unsaved?, saved: Checklist?) -> List<Line>? {
  edits = try unsaved
  if shows(edits.lines, saved) { none } else { edits.lines }
}

// This doesn't hear of `router.push`, so code that leaves that way has to ask by itself.
pub view AskBeforeLeaving() {
  // Once the sign-in has ended, whoever comes next mustn't be offered a way to stay on this screen.
  task ask {
    run while not browser_use.has_ended

    await router.ask_before_leaving("Leave without saving the yard's rules?")
  }
}
