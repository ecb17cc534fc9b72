// The first screen, which lists the exercises.
import icons { Icon }
import widgets/dialog
import ../../src/account
import ../../src/exercises
import ./layout { Field, Shell }

view HomeScreen() at "/" in Shell {
  live is_manager = await Server.account.is_manager()

  <title>"Exercises"</title>
  if @is_manager { <ManagerHome/> } else { <h1>"Exercises"</h1> }
}

view ManagerHome() {
  live summaries = Server.exercises.list()
  var is_creating = false

  <header>
    <h1>"Exercises"</h1>
    <button class="primary" on.click={@is_creating = true}>
      <Icon name={icons.plus}/>
      "New exercise"
    </button>
  </header>
  <ul class="cards">
    for summary in @summaries else [] {
      <li class="card exercise-card"><h2>{summary.details.title}</h2></li>
    }
  </ul>
  if @is_creating { <NewExerciseDialog on.close={@is_creating = false}/> }
}

view NewExerciseDialog(on.close) {
  <dialog.Dialog aria-label="Start an exercise" on.close={on.close()}>
    <form
      on.submit={
        _ = await Server.exercises.create(form)
        on.close()
      }
    >
      <h2>"Start an exercise"</h2>
      <Field label="Title" name="title" required autofocus autocomplete="off"/>
      <label>"Briefing for trainees" <textarea name="briefing"></textarea></label>
      <footer>
        <button type="button" on.click={on.close()}>"Cancel"</button>
        <button class="primary">"Create"</button>
      </footer>
    </form>
  </dialog.Dialog>
}
