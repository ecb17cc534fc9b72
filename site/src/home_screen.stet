// The first screen, which lists the exercises.
import icons { Icon }
import router
import ../../src/account
import ../../src/exercises
import ./details_forms { NewExerciseDialog }
import ./layout { Shell }

view HomeScreen() at "/" in Shell {
  live is_manager = await Server.account.is_manager()

  <title>"Exercises"</title>
  if @is_manager { <ManagerHome/> } else { <h1>"Exercises"</h1> }
}

view ManagerHome() {
  live summaries = Server.exercises.list()
  var is_creating = false

  <header>
    <h1>"Exercises"</h1>
    <div class="row">
      <button
        class="ghost"
        on.click={
          id = await Server.exercises.create_sample()
          router.push("/manage/{id}")
        }
      >
        "Add the sample"
      </button>
      <button class="primary" on.click={@is_creating = true}>
        <Icon name={icons.plus}/>
        "New exercise"
      </button>
    </div>
  </header>
  <ul class="cards">
    for summary in @summaries else [] {
      <li class="card exercise-card">
        <h2><a href="/manage/{summary.id}">{summary.details.title}</a></h2>
      </li>
    }
  </ul>
  if @is_creating { <NewExerciseDialog on.close={@is_creating = false}/> }
}
