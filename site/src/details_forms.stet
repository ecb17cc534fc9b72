// The dialogs in which a manager gives an exercise its title and its briefing.
import editing { Draft }
import router
import ../../src/exercises { Setup }
import ../../src/state { Details }
import ./form_dialog { FormDialog }
import ./layout { Field }

pub view NewExerciseDialog(on.close) {
  var draft = Draft<Details>.blank()

  <FormDialog form_id="new-exercise" label="Start an exercise" on.close={on.close()}>
    <form
      id="new-exercise"
      edits={edit @draft}
      key={1}
      on.submit={
        id = await Server.exercises.create(form)
        router.push("/manage/{id}")
      }
    >
      <h2>"Start an exercise"</h2>
      <DetailsFields details={edit @draft}/>
      <footer>
        <button type="button" on.click={on.close()}>"Cancel"</button>
        <button class="primary">"Create"</button>
      </footer>
    </form>
  </FormDialog>
}

pub view DetailsDialog(setup: Setup, on.close) {
  var draft = Draft.of(setup.details)

  <FormDialog form_id="details" label="Title and briefing" on.close={on.close()}>
    <form
      id="details"
      edits={edit @draft}
      key={setup.id}
      on.submit={
        await Server.exercises.describe(setup.id, form)
        on.close()
      }
    >
      <h2>"Title and briefing"</h2>
      <DetailsFields details={edit @draft}/>
      <footer>
        <button type="button" on.click={on.close()}>"Cancel"</button>
        <button class="primary">"Save"</button>
      </footer>
    </form>
  </FormDialog>
}

view DetailsFields(edit details: Draft<Details>) {
  <Field label="Title" value={edit @details.title} required autofocus autocomplete="off"/>
  <label>
    "Briefing for trainees"
    <textarea
      value={edit @details.briefing}
      placeholder="Set the scene, without giving the verdicts away."
    ></textarea>
  </label>
}
