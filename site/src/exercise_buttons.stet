// What a manager can do to an exercise as a whole, at the top of its screen.
import calls
import icons { Icon }
import router
import widgets/dialog
import widgets/menus { Menu, MenuItem }
import widgets/toasts
import ../../src/exercises { Setup }
import ../../src/stages
import ./details_forms { DetailsDialog }
import ./lines { Line }

// `at_risk` gives the edits to the yard's rules that leaving would lose. It's a function because an
// action keeps the parameters that it began with, and a copy has to look again after its wait.
pub view ExerciseButtons(setup: Setup, is_started: Bool, at_risk: fn() -> List<Line>?, on.opened) {
  live decision = calls.deciding_on(setup)
  var is_describing = false

  action open() {
    skip if running

    detail = "Once a trainee has run a checklist, its features and these loads can't be changed. You can add more loads in a new round."
    if await dialog.confirm("Open this exercise to trainees?", detail, accept: "Open it") {
      await Server.stages.move(@decision.seen, :open)
      await on.opened()
    }
  }

  action start_round() {
    skip if running

    // It's taken before asking, so that a yes to this round can't start the one after.
    (seen, round) = (@decision.seen, setup.round + 1)
    waiting = setup.waiting.size.with_noun("waiting load", "waiting loads")
    detail = "This puts {waiting} in play, and everyone has to pass again. You can take the round back until a trainee runs a checklist in it."
    if await dialog.confirm("Start round {round}?", detail, accept: "Start it") {
      await Server.stages.start_round(seen)
    }
  }

  action take_back_round() {
    skip if running

    // It's taken before asking, so that a yes to this round can't take back the one before.
    (seen, round) = (@decision.seen, setup.round)
    loads = setup.loads.count(saved => saved.round == round).with_noun("load", "loads")
    detail = "{loads} will wait again, and everyone goes back to round {round - 1}."
    if await dialog.confirm("Take back round {round}?", detail, accept: "Take it back") {
      await Server.stages.take_back_round(seen)
    }
  }

  action duplicate() {
    skip if running

    given_up = at_risk()
    if given_up is not none {
      agreed = await dialog.confirm(
        "Copy without saving the yard's rules?",
        "The copy gets only what's saved, and your edits will be lost.",
        accept: "Discard and copy",
        decline: "Keep my edits",
        is_destructive: true,
      )
      if not agreed { return }
    }

    copy_id = await Server.exercises.duplicate(setup.id)

    // Anything that was edited while the call was on its way stays.
    if at_risk() is not none and at_risk() != given_up {
      toasts.show("The copy is under Exercises. It doesn't have your edits.")
      return
    }

    toasts.show("You're now in the copy. Trainees won't see it until you open it.")
    router.push("/manage/{copy_id}")
  }

  action delete() {
    skip if running

    question = "Delete “{setup.details.title}” and its loads?"
    if await dialog.confirm(question, accept: "Delete", is_destructive: true) {
      await Server.stages.delete(@decision.seen)
      router.push("/")
    }
  }

  <div class="row">
    if not setup.waiting.is_empty() {
      if setup.stage == :open {
        <button class="primary" on.click={start_round()}>"Start round {setup.round + 1}"</button>
      } else {
        <span class="muted">"Reopen it to start round {setup.round + 1}."</span>
      }
    }
    match setup.stage {
      :draft => <button class="primary" on.click={open()}>"Open to trainees"</button>
      :open => <button on.click={await Server.stages.move(@decision.seen, :closed)}>
        "Close exercise"
      </button>
      :closed => <button on.click={await Server.stages.move(@decision.seen, :open)}>
        "Reopen"
      </button>
    }
    <Menu aria-label="More" class="icon">
      view label() { <Icon name={icons.ellipsis}/> }
      <MenuItem on.click={@is_describing = true}>"Edit title and briefing"</MenuItem>
      <MenuItem on.click={duplicate()}>"Copy to a new draft"</MenuItem>
      if setup.round > 1 {
        <MenuItem on.click={take_back_round()}>"Take back round {setup.round}"</MenuItem>
      }
      if setup.stage == :draft {
        <MenuItem on.click={delete()}>"Delete draft"</MenuItem>
      } else if not is_started {
        <MenuItem on.click={await Server.stages.move(@decision.seen, :draft)}>
          "Back to draft"
        </MenuItem>
      }
    </Menu>
  </div>
  if @is_describing {
    <DetailsDialog setup={setup} on.close={@is_describing = false}/>
  }
}
